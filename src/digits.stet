// Decimal digits, eight to a word. The first digit is in the lowest byte, as it is in a text.

pub const ascii_zeros: u64 = 0x3030_3030_3030_3030

const powers_of_ten: [u64; 8] = [1, 10, 100, 1000, 10_000, 100_000, 1_000_000, 10_000_000]
const eight_digits: u64 = 100_000_000

// Reading or writing a number may touch this many bytes, however short the number is.
pub const number_room = 24

// `values` is text with `ascii_zeros` taken off by xor. This sets a bit in each byte that's over 9.
pub inline fn non_digits(values: u64) -> u64 {
  (((values & 0x7f7f_7f7f_7f7f_7f7f) + 0x7676_7676_7676_7676) | values) & 0x8080_8080_8080_8080
}

// The multiplications push what they don't need off the top of the word.
inline fn join(values: u64) -> u64 {
  pairs = ((values *% 2561) >> 8) & 0x00ff_00ff_00ff_00ff
  fours = ((pairs *% 6_553_601) >> 16) & 0x0000_ffff_0000_ffff
  (fours *% 42_949_672_960_001) >> 32
}

// Returns the number that the word begins with, and its length. The word has a non-digit.
inline fn leading_number(values: u64) -> (u64, Int) {
  length = non_digits(values).trailing_zeros() / 8
  (join((values <<% 8) <<% (56 - 8 * length)), length)
}

// Returns the number that the text begins with, and its length. That's 0 unless there are 1 to 20
// digits that fit a u64.
pub inline fn read_number(text: [u8]) -> (u64, Int) {
  require text.size >= number_room

  first = text.load_le64(0) ^ ascii_zeros
  if non_digits(first) != 0 { return leading_number(first) }

  second = text.load_le64(8) ^ ascii_zeros
  if non_digits(second) != 0 {
    (low, length) = leading_number(second)
    return (join(first) * powers_of_ten[length] + low, 8 + length)
  }

  third = text.load_le64(16) ^ ascii_zeros
  if non_digits(third) & 0xff_ffff_ffff == 0 { return (0, 0) }
  (low, length) = leading_number(third)
  high = join(first) * eight_digits + join(second)
  scaled = high.checked_mul(powers_of_ten[length]) else return (0, 0)
  number = scaled.checked_add(low) else return (0, 0)
  (number, 16 + length)
}

// The reverse of `join`. It divides all the lanes of a word at once, by 100 and then by 10.
inline fn split(number: u64) -> u64 {
  require number < eight_digits

  fours = (number / 10_000) | ((number % 10_000) << 32)
  hundreds = ((fours * 10_486) >> 20) & 0x7f_0000_007f
  pairs = hundreds | ((fours - 100 * hundreds) << 16)
  tens = ((pairs * 103) >> 10) & 0x000f_000f_000f_000f
  tens | ((pairs - 10 * tens) << 8)
}

// Leaves out the zeros at the front, and returns the length.
inline fn write_short_number(edit out: [u8], number: u64) -> Int {
  require out.size >= 8, number < eight_digits

  values = split(number)
  zeros = (values | (1 << 56)).trailing_zeros() / 8
  out.store_le64(0, (values | ascii_zeros) >> (8 * zeros))
  8 - zeros
}

// Returns the length.
pub inline fn write_number(edit out: [u8], number: u64) -> Int {
  require out.size >= number_room

  if number < eight_digits { return write_short_number(edit out, number) }

  high = number / eight_digits
  var length = 0
  if high < eight_digits {
    length = write_short_number(edit out, high)
  } else {
    length = write_short_number(edit out, high / eight_digits)
    out.store_le64(length, split(high % eight_digits) | ascii_zeros)
    length += 8
  }

  out.store_le64(length, split(number % eight_digits) | ascii_zeros)
  length + 8
}
