// The rules that take more than one call to state. The package's users can't import this file.

import ./coder/wire
import ./smalldict { Dictionary }

// A message comes back exactly, to a receiver that has only the dictionary's bytes, and any limit
// that the message fits.
pub fn comes_back(sender: Dictionary, message: [u8], max_bytes: Size) -> Bool {
  require message.size <= max_bytes

  claim never panics
  claim terminates
  claim succeeds and result

  receiver = Dictionary.new(sender.bytes)
  receiver.decode(sender.encode(message), max_bytes) == message
}

// It does so through buffers too, and they keep what they had.
pub fn comes_back_in_buffers(
  sender: Dictionary,
  message: [u8],
  sent: [u8],
  received: [u8],
) -> Bool {
  claim never panics
  claim terminates
  claim succeeds and result

  var encoded = copy sent, decoded = copy received
  sender.encode_into(message, edit encoded)
  Dictionary.new(sender.bytes).decode_into(encoded[sent.size..], edit decoded, message.size)
  encoded[..sent.size] == sent
    and decoded[..received.size] == received
    and decoded[received.size..] == message
}

// If some bytes decode, then they're refused wherever they're cut short.
pub proof fn cut_is_refused(dictionary: Dictionary, encoded: [u8], max_bytes: Size, size: Size) {
  require dictionary.decode(encoded, max_bytes) succeeds, size < encoded.size

  claim dictionary.decode(encoded[..size], max_bytes) fails :truncated

  wire.cut_is_truncated(dictionary.bytes, encoded, size)
}
