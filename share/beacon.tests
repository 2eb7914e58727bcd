const example: Beacon = Beacon {
  serial: Serial { run: 7, number: 258 },
  sent: Moment.from_ms(1),
  verdict: :resume,
}

test "a beacon's bytes, worked by hand" {
  expect encode(example) == concat([
    "WHB1",
    [0, 0, 0, 0, 0, 0, 0, 7],
    [0, 0, 0, 0, 0, 0, 1, 2],
    [0, 0, 0, 0, 0, 0, 3, 232],
    [4],
  ])
}

test "a beacon reads back" (beacon: Beacon) { expect decode(encode(beacon)) == beacon }

test "bytes of another size, kind or verdict aren't a beacon" {
  bytes = encode(example)
  expect decode(bytes[..each(0..size)]) is none
  expect decode(bytes + [0]) is none
  expect decode(concat(["WHB2", bytes[4..]])) is none
  expect decode(concat([bytes[..28], [each(0, 5, 255)]])) is none
}
