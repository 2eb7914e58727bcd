const example: Beacon = Beacon {
  serial: Serial { run: 7, number: 258 },
  sent: Moment.from_ms(1),
  verdict: :resume,
}

const counting: Beacon = Beacon {
  ..example,
  verdict: :settling,
  figures: Figures { wind: 4.2, seconds_left: 451 },
}

test "a beacon's bytes, worked by hand" {
  expect encode(example) == concat([
    "WHB2",
    [0, 0, 0, 0, 0, 0, 0, 7],
    [0, 0, 0, 0, 0, 0, 1, 2],
    [0, 0, 0, 0, 0, 0, 3, 232],
    [4],
  ])
}

test "the figures' bytes, worked by hand" {
  bare = encode(example)
  expect encode(Beacon { ..example, figures: Figures { wind: 12.5 } }) == bare + [0, 0, 4, 226]
  expect encode(counting) == concat([bare[..28], [3], [0, 0, 1, 164], [1, 195]])
}

test "a beacon reads back" (beacon: Beacon) { expect decode(encode(beacon)) == beacon }

test "bytes of another size, kind or verdict aren't a beacon" {
  bytes = encode(example)
  expect decode(bytes[..each(0..bare_size)]) is none
  expect decode(bytes + [0]) is none
  expect decode(concat(["WHB3", bytes[4..]])) is none
  expect decode(concat([bytes[..28], [each(0, 6, 255)]])) is none
}

test "figures that are cut short, too long or out of range aren't a beacon's" {
  bytes = encode(counting)
  expect decode(bytes[..each(30, 31, 32, 34)]) is none
  expect decode(bytes + [0]) is none
  expect decode(concat([bytes[..33], each<u16>(0, 601).be_bytes()])) is none
}

test "the old form is still read, with its four verdicts and no figures" {
  start = concat(["WHB1", encode(example)[4..28]])
  (code, verdict) = each<(u8, Verdict)>((1, :no_samples), (2, :windy), (3, :settling), (4, :resume))
  expect decode(start + [code]) == Beacon { ..example, verdict }
  expect decode(start + [each(0, 5, 255)]) is none
  expect decode(start + [code, 0, 0, 4, 226]) is none
}
