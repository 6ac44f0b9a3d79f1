test "a seal opens only if it's whole and in its place" (payload: List<u8>, seed: u32, at: u16) {
  var sealed = seal(payload, seed)
  expect unseal(sealed + [7], seed) == payload[..]
  expect unseal(sealed, seed ^ 1) is none

  position = Int(at) % sealed.size
  expect unseal(sealed[..position], seed) is none
  sealed[position] ^= 0x10
  expect unseal(sealed, seed) is none
}

expect unseal([0; 16], 0) is none

test "a damaged length is noticed, even if the payload is all zeros" {
  var sealed = seal([0; 16], u32.max_value())
  sealed[4] = 0
  expect unseal(sealed, u32.max_value()) is none
}
