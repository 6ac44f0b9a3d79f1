// Noticing that the files aren't as they were written.
import crc

pub data Damaged { problem: LogLine }

// A checksum and a length come before the payload.
pub const seal_size = 8

// The seed says where the bytes belong, so that they're refused if they turn up elsewhere.
pub fn seal(payload: [u8], seed: u32) -> List<u8> {
  var sealed = List<u8>()
  sealed.put_le32(checksum(payload, seed))
  sealed.put_le32(u32(payload.size))
  sealed.extend(payload)
  sealed
}

// Returns the payload, or none if it's damaged. Any bytes after it are ignored.
pub fn unseal(sealed: [u8], seed: u32) -> [u8]? {
  payload = try sealed.slice(seal_size, seal_size + Int(try sealed.le32(4)))
  if sealed.le32(0) == checksum(payload, seed) { payload } else { none }
}

// This covers the length too, or runs of zeros of different lengths could have the same checksum.
fn checksum(payload: [u8], seed: u32) -> u32 {
  of_seed = crc.crc32c(0, seed.le_bytes())
  with_length = crc.crc32c(of_seed, u32(payload.size).le_bytes())
  crc.crc32c(with_length, payload)
}
