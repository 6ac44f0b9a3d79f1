// Noticing that the files aren't as they were written.
import bytes { Bytes }
import crc

pub data Damaged { problem: LogLine }

// Reports the problem as damage, unless the condition is true.
pub fn insist(condition: Bool, problem: Literal) {
  if not condition { fail Damaged { problem: "{problem}" } }
}

// A checksum and a length come before the payload.
pub const seal_size = 8

// The seed says where the bytes belong, so that they're refused if they turn up elsewhere.
pub fn seal(payload: [u8], seed: u32) -> List<u8> {
  var sealed = concat([[u8(0); seal_size], payload])
  seal_in_place(edit sealed, seed)
  sealed
}

// The payload is all that follows the room for the seal.
pub fn seal_in_place(edit sealed: [u8], seed: u32) {
  require sealed.size >= seal_size

  sealed.store_le32(0, checksum(sealed[seal_size..], seed))
  sealed.store_le32(4, u32(sealed.size - seal_size))
}

// The size that a seal gives for itself and its payload.
pub fn sealed_size(sealed: [u8]) -> Size? { seal_size + Int(try sealed.le32(4)) }

// Returns the payload, or none if it's damaged. Any bytes after it are ignored.
pub fn unseal(sealed: [u8], seed: u32) -> [u8]? {
  payload = try sealed.slice(seal_size, try sealed_size(sealed))
  if sealed.le32(0) == checksum(payload, seed) { payload } else { none }
}

pub fn decode_sealed<T: Bytes<bytes.Anywhere> + Owned>(sealed: [u8], seed: u32) -> T? {
  bytes.try_decode<T>(try unseal(sealed, seed))
}

// This covers the length too, or runs of zeros of different lengths could have the same checksum.
fn checksum(payload: [u8], seed: u32) -> u32 {
  of_seed = crc.crc32c(0, seed.le_bytes())
  with_length = crc.crc32c(of_seed, u32(payload.size).le_bytes())
  crc.crc32c(with_length, payload)
}

// SplitMix64's last step.
pub inline fn mix(word: u64) -> u64 {
  once = (word ^ (word >> 30)) *% 0xbf58_476d_1ce4_e5b9
  twice = (once ^ (once >> 27)) *% 0x94d0_49bb_1331_11eb
  twice ^ (twice >> 31)
}
