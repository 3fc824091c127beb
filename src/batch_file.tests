fn paid(payee: Payee, amount_cents: Int, on: Str) -> Payment {
  Payment { payee, amount_cents, value_date: Date.parse(on) else panic("a test has a bad date") }
}

fn sample() -> Contents {
  payments: List<Payment> = [
    paid("Ann", 150, "2027-03-01"),
    paid("Bo", -1, "2027-02-27"),
    paid("é", 0, "2027-02-27"),
  ]
  Contents { batch_id: 7, total_cents: 149, payments }
}

// The proofs show that the writer and the reader agree. This shows that they have the right format.
test "a file, worked by hand" {
  header: List<u8> = ['V', 'P', 'B', '1', 14, 0xaa, 0x02, 3]
  ann: List<u8> = [0x9c, 0xc6, 0x02, 0xac, 0x02, 3, 'A', 'n', 'n']  // 2027-03-01 is day 20,878.
  bo: List<u8> = [3, 1, 2, 'B', 'o']
  accented: List<u8> = [0, 0, 2, 0xc3, 0xa9]
  expect encode(sample()) == header + ann + bo + accented
}

test "an empty batch is just a header" {
  expect encode(Contents { batch_id: 1, total_cents: 0, payments: [] })
    == concat(["VPB1", [2, 0, 0]])
}

test "the farthest dates and amounts read back, in any order" {
  payments: List<Payment> = [
    paid("a", Int.max_value(), "9999-12-31"),
    paid("b", Int.min_value(), "0000-01-01"),
    paid("c", 1, "9999-12-31"),
  ]
  contents = Contents { batch_id: 1, total_cents: 0, payments }
  expect decode(encode(contents)) == some(contents)
}

test "a file that's cut short or has more after it is refused" {
  file = encode(sample())
  expect decode(file[..each(0..file.size)]) is none
  expect decode(file + [0]) is none
}

test "a record with an impossible date or payee is refused" {
  header = concat(["VPB1", [2, 0, 1]])
  expect decode(header + [0, 0, 1, 'a']) is not none
  expect decode(header + [0xfe, 0xff, 0xff, 0xff, 0x0f, 0, 1, 'a']) is none
  expect decode(header + [0, 0, 0]) is none
  expect decode(header + [0, 0, 1, 0xff]) is none
}

test "a damaged file is refused, or is the one encoding of something else" (at: u8, byte: u8) {
  var file = encode(sample())
  file[Int(at) % file.size] = byte
  if decode(file) is some(contents) { expect encode(contents) == file }
}
