const example: Sample = Sample { number: 258, taken: Moment.from_ms(1), speed: 12.5 }

test "a sample's bytes, worked by hand" {
  expect encode(example)
    == concat(["WHS1", [0, 0, 0, 0, 0, 0, 1, 2], [0, 0, 0, 0, 0, 0, 3, 232], [0, 0, 4, 226]])
}

test "a sample reads back" (sample: Sample) { expect decode(encode(sample)) == sample }

test "bytes of another size or kind, or with an impossible date, aren't a sample" {
  bytes = encode(example)
  expect decode(bytes[..each(0..size)]) is none
  expect decode(bytes + [0]) is none
  expect decode(concat(["WHB1", bytes[4..]])) is none
  expect decode(concat([bytes[..12], [0x7f], bytes[13..]])) is none
}
