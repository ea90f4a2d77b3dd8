// A hash that shows whether two builds gave the same bytes. The scripts in test/ use it too.

// To hash several pieces in turn, pass the hash so far as `start`.
pub fn hash_of(bytes: [u8], start: u64 = 0) -> u64 {
  var hash = start
  for byte in bytes { hash = (hash ^ byte) *% 0x100_0000_01b3 }
  hash
}
