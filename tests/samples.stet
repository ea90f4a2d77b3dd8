// Makes the samples that the tests share. It isn't a .tests file, so that the scripts in test/ can
// import it too.

import codec
import random

pub fn views(messages: [List<u8>]) -> List<[u8]> { messages.map(message => message[..]) }

// Returns the first `count` byte values, in order.
pub fn byte_values(count: Size = 256) -> List<u8> { List.filled_by(count, byte => u8(byte)) }

pub fn id_messages(count: Size, seed: Int) -> List<List<u8>> {
  var rng = random.new(seed)
  List.filled_by(count, _ => concat(["request_id={codec.hex(rng.bytes(16))} status=ok"]))
}

pub fn text_readings(count: Size, seed: Int) -> List<List<u8>> {
  var rng = random.new(seed)
  List.filled_by(count, _ => {
    room = ["kitchen", "greenhouse", "workshop"][rng.below(3)]
    concat(["sensor=thermometer room={room} temperature={rng.below(400)} unit=decicelsius ok"])
  })
}

pub fn binary_readings(count: Size, seed: Int) -> List<List<u8>> {
  var rng = random.new(seed)
  List.filled_by(count, _ => {
    var reading = copy "SENSOR01".bytes
    for _ in 0..12 { reading.put_le32(F32(19.0 + 2.0 * rng.float()).bits()) }
    reading
  })
}

// Every hundredth of these is the same long message, and those hold most of the bytes.
pub fn few_long_samples() -> List<List<u8>> {
  var rng = random.new(1)
  long = List.filled_by(20_000, _ => u8('a' + rng.below(26)))
  List.filled_by(1000, n => if n % 100 == 0 { long } else { concat(["heartbeat ok"]) })
}
