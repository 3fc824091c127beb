fn written(n: Int) -> List<u8> {
  var bytes = List<u8>()
  put_signed(edit bytes, n)
  bytes
}

// The proofs show that the writer and the reader agree. This shows that they have the right format.
test "signed numbers, worked by hand" {
  expect written(0) == [0x00] and written(-1) == [0x01] and written(1) == [0x02]
  expect written(-64) == [0x7f] and written(64) == [0x80, 0x01]
  expect written(150) == [0xac, 0x02]
  expect written(Int.max_value()) == [0xfe, 0xff, 0xff, 0xff, 0xff, 0xff, 0xff, 0xff, 0xff, 0x01]
  expect written(Int.min_value()) == [0xff, 0xff, 0xff, 0xff, 0xff, 0xff, 0xff, 0xff, 0xff, 0x01]
}

test "a number that's cut short, padded or too large is refused" {
  expect read_signed([]) is none
  expect read_signed([0x80]) is none
  expect read_signed([0x80, 0x00]) is none
  expect read_signed([0xff, 0xff, 0xff, 0xff, 0xff, 0xff, 0xff, 0xff, 0xff, 0x02]) is none
  expect read_signed([0x80, 0x80, 0x80, 0x80, 0x80, 0x80, 0x80, 0x80, 0x80, 0x80, 0x01]) is none
}

test "reading undoes writing" (n: Int, later: List<u8>) { expect reads_back(n, later) }

test "a number has only one spelling" (input: List<u8>) {
  (n, rest) = read_signed(input) else return
  expect written(n) + rest == input
}
