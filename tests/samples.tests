// Samples that several test files train on.

import codec
import random

pub fn id_messages(count: Size, seed: Int) -> List<List<u8>> {
  var rng = random.new(seed)
  List.filled_by(count, _ => concat(["request_id={codec.hex(rng.bytes(16))} status=ok"]))
}

pub fn views(messages: [List<u8>]) -> List<[u8]> { messages.map(message => message[..]) }
