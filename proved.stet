// The rules that take more than one call to state. The package's users can't import this file.

import ./coder/wire
import ./smalldict { Dictionary }

// If some bytes decode, then they're refused wherever they're cut short.
pub proof fn cut_is_refused(dictionary: Dictionary, encoded: [u8], max_bytes: Size, size: Size) {
  require dictionary.decode(encoded, max_bytes) succeeds, size < encoded.size

  claim dictionary.decode(encoded[..size], max_bytes) fails :truncated

  wire.cut_is_truncated(dictionary.bytes, encoded, size)
}
