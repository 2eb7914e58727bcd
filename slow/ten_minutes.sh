#!/bin/sh
# Runs the built programs for the real ten minutes, and then sends a gust. It takes 11 minutes.
# Run it in an empty folder, with PROGRAM, BIN and PORT set as they are for the scripts in test/.
set -e
export WIND_KEY=the-key-of-the-test-site
crew=127.255.255.255:$((PORT + 1))

"$BIN/listener" --listen "$crew" > shown &
listener=$!
"$PROGRAM" --listen "127.0.0.1:$PORT" --to "$crew" --stop 15 --calm 10 --state run --record holds.csv &
server=$!
trap 'kill $listener $server' EXIT
sleep 1

blow() {
  end=$(($(date +%s) + $2))
  while [ "$(date +%s)" -lt $end ]; do echo "$1"; sleep 1; done
}

{
  blow 8 598; cp shown early
  blow 8 15; blow 14 5; cp shown working
  blow 15 1; cp shown stopped
} | "$BIN/meter" --to "127.0.0.1:$PORT"

test "$(grep -c RESUME early)" = 0
tail -n 1 working | grep "RESUME (wind 14.00)"
tail -n 1 stopped | grep "too strong (wind 15.00)"
tail -n 1 early | grep "(wind 8.00, 0:0. left)"
test "$(cut -d , -f 2,3 holds.csv | tr '\n' ' ')" = "event,wind started, resumed,8.00 gust,15.00 "
