fn padded(text: Str) -> Text { text + " ".repeat(number_room) }

fn expect_plain_digits(number: u64) {
  var out = [u8(0); number_room]
  length = write_number(edit out, number)
  expect out[..length] == "{number}".bytes
  expect read_number(padded("{number}")) == (number, length)
}

test "numbers of any length are written and read as plain ones are" (bits: u64, shift: u8) {
  expect_plain_digits((bits *% 0x9e37_79b9_7f4a_7c15) >> (shift % 64))
}

test "numbers at the edges of each length are written and read as plain ones are" {
  expect_plain_digits(u64(10).pow(each(0..20)) - u64(each(0, 1)))
  expect_plain_digits(u64.max_value())
}

test "what isn't a u64 has no length" {
  text = each("", "x1", "-1", "18446744073709551616", "99999999999999999999", "1".repeat(21))
  expect read_number(padded(text)).1 == 0
}

test "only a digit continues a number" {
  for byte in 0..256 {
    for length in 1..20 {
      text = concat(["1".repeat(length), [u8(byte)], padded("")])
      expect read_number(text).1 == length + Int(u8(byte).is_digit())
    }
  }
}
