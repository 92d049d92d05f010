fn expect_sound(tokens: [u8]) {
  frequencies = Frequencies.of(tokens)
  expect frequencies.shares.sum() == 1 << frequencies.log
  for token, share in frequencies.shares { expect (share > 0) == tokens.has(u8(token)) }
  expect tokens.all(token => token < frequencies.shares.size)

  stored = frequencies.bytes() + [7, 8]
  (read_back, rest) = Frequencies.read(stored) else panic("a written table can be read")
  expect read_back == frequencies and rest == [7, 8]
}

test "a table, worked by hand" {
  frequencies = Frequencies.of([2, 0, 2, 2])
  expect frequencies.log == 2 and frequencies.shares == [1, 0, 3]

  // After the logarithm come the codes for 2, 1 and 4.
  expect frequencies.bytes() == [0b1_010_0010, 0b00100]
}

test "a block of one token has a table of one place" {
  expect Frequencies.of([1, 1, 1]) == Frequencies { log: 0, shares: [0, 1] }
}

test "the shares fill the table, and go to the tokens that occur" (first: u8, rest: List<u8>) {
  expect_sound([first].list() + rest)
}

test "rare tokens keep their places beside a very common one" {
  expect_sound(List.filled_by(20_000, i => if i < 256 { u8(i) } else { 9 }))
}

test "a table that's too large, overfull or never full is refused" {
  expect Frequencies.read([]) is none
  expect Frequencies.read([12, 0xff]) is none
  expect Frequencies.read([0b0_110_0000]) is none
  expect Frequencies.read(List.filled_by(99, i => if i == 0 { u8(0xf1) } else { 0xff })) is none
}
