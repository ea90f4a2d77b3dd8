// Samples that several test files train on.

import codec
import random

pub fn id_messages(count: Size, seed: Int) -> List<List<u8>> {
  var rng = random.new(seed)
  List.filled_by(count, _ => concat(["request_id={codec.hex(rng.bytes(16))} status=ok"]))
}

pub fn readings(count: Size, seed: Int) -> List<List<u8>> {
  var rng = random.new(seed)
  List.filled_by(count, _ => {
    var reading = copy "SENSOR01".bytes
    for _ in 0..12 { reading.put_le32(F32(19.0 + 2.0 * rng.float()).bits()) }
    reading
  })
}

pub fn views(messages: [List<u8>]) -> List<[u8]> { messages.map(message => message[..]) }
