// The numbers in a batch's file. A varint holds seven bits in each byte, lowest first, and sets the
// top bit of every byte but its last. A signed number is zigzag coded first, so that 0, -1, 1
// and -2 become 0, 1, 2 and 3.
//
// std's leb128 does the arithmetic. It also reads padded numbers, which this format forbids.

import leb128

// The bytes that stand for `n`.
pub spec fn unsigned_bytes(n: u64) -> List<u8> { leb128.encoding(Int(n)) }

pub spec fn signed_bytes(n: Int) -> List<u8> {
  require Int.min_value() <= n <= Int.max_value()

  unsigned_bytes(leb128.zigzag(n))
}

// A varint has one to ten bytes. Only its last has the top bit clear, and that one isn't zero
// unless it's the only byte.
pub spec fn is_well_formed(bytes: [u8]) -> Bool {
  1 <= bytes.size <= 10
    and every i in 0..bytes.size - 1 { bytes[i] >= 0x80 }
    and bytes[bytes.size - 1] < 0x80
    and (bytes.size == 1 or bytes[bytes.size - 1] != 0)
}

pub fn put_unsigned(edit out: List<u8>, n: u64) {
  claim out == old out + unsigned_bytes(n)
  claim is_well_formed(out[old out.size..])

  proof always_well_formed(n)
  leb128.put(edit out, n)
}

pub fn put_signed(edit out: List<u8>, n: Int) {
  claim out == old out + signed_bytes(n)
  claim is_well_formed(out[old out.size..])

  put_unsigned(edit out, leb128.zigzag(n))
}

// Returns the number at the start of `input`, and the bytes after it. Returns none if the number is
// cut short, is padded, or has over 64 bits.
pub fn read_unsigned(input: [u8]) -> (u64, [u8])? {
  claim every n: u64 {
    if input.starts_with(unsigned_bytes(n)) {
      result is some(found) and found.0 == n and input == unsigned_bytes(n) + found.1
    }
  }

  prove every n: u64 {
    if input.starts_with(unsigned_bytes(n)) {
      leb128.end(input, 0) == unsigned_bytes(n).size
        and leb128.first(input) == n
        and is_well_formed(unsigned_bytes(n))
    }
  } by {
    always_well_formed(n)
  }

  var size = 0
  n = try leb128.read(input, edit size)
  if size > 1 and input[size - 1] == 0 { return none }
  (n, input[size..])
}

pub fn read_signed(input: [u8]) -> (Int, [u8])? {
  claim every n: Int {
    if Int.min_value() <= n <= Int.max_value() and input.starts_with(signed_bytes(n)) {
      result is some(found) and found.0 == n and input == signed_bytes(n) + found.1
    }
  }

  (code, rest) = try read_unsigned(input)
  (leb128.from_zigzag(code), rest)
}

// Every 64-bit number is read back as it was written, whatever follows it.
pub fn reads_back(n: Int, later: [u8]) -> Bool {
  claim result

  var bytes = List<u8>()
  put_signed(edit bytes, n)
  bytes.extend(later)
  (found, rest) = read_signed(bytes) else return false
  found == n and rest == later
}

pub proof fn always_well_formed(n: u64) { claim is_well_formed(unsigned_bytes(n)) }
