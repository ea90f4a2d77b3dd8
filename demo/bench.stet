// Times training, indexing, encoding and decoding, and checks that every message comes back.

import cli
import io
import smalldict { Dictionary, SubstringSize }
import ./events { events }

// Times the package on made-up events, or on your own messages.
data Bench {
  file: cli.File?,        // one message on each line
  events: Size = 10_000,  // how many events to make up, if there's no file
  budget: Size = 16_384,
  stretch_size: Size = smalldict.Options {}.stretch_size,
  substring_size: SubstringSize = smalldict.Options {}.substring_size,
} where stretch_size >= substring_size, "--stretch-size is below --substring-size"

Bench is cli.Cli { file as "FILE" }

fn main() -> u8 {
  bench = cli.read<Bench>("bench") catch e { return cli.report(e) }
  lines = if bench.file is some(file) {
    io.read(file.path())
  } else {
    events(bench.events, 1).join("\n").into_bytes()
  }

  messages = lines.lines()
  options = smalldict.Options {
    stretch_size: bench.stretch_size,
    substring_size: bench.substring_size,
  }

  start = Clock.monotonic()
  trained = smalldict.train(messages, bench.budget, options)
  trained_at = Clock.monotonic()
  dictionary = Dictionary.new(trained.dictionary.bytes)
  indexed_at = Clock.monotonic()
  Console.print("held out  {trained.savings}")
  Console.print("train     {(trained_at - start).ms()} ms for {messages.size} samples")
  Console.print(
    "index     {(indexed_at - trained_at).micros()} us for {dictionary.bytes.size} bytes"
  )
  time_coder(dictionary, messages)
  0
}

fn time_coder(dictionary: Dictionary, messages: [[u8]]) {
  encoded = messages.map(message => dictionary.encode(message))
  for index, message in messages {
    if dictionary.decode(encoded[index]) != message { panic("a message didn't come back") }
  }

  time_each(
    "encode",
    messages,
    (index, edit buffer) => dictionary.encode_into(messages[index], edit buffer),
  )
  time_each(
    "decode",
    messages,
    (index, edit buffer) => dictionary.decode_into(encoded[index], edit buffer),
  )
}

// Prints the time of the best pass over all the messages.
fn time_each<E>(name: Str, messages: [[u8]], work: fn(Size, edit List<u8>) fails E) fails E {
  var buffer = List<u8>(), seconds = F64.infinity()
  deadline = Clock.monotonic() + 200ms
  while Clock.monotonic() < deadline {
    start = Clock.monotonic()
    for index in 0..messages.size {
      buffer.clear()
      work(index, edit buffer)
    }

    seconds = min(seconds, (Clock.monotonic() - start).float_seconds())
  }

  nanoseconds = seconds * 1e9 / F64(messages.size)
  speed = F64(messages.sum(message => message.size)) / seconds / 1e6
  Console.print("{name}    {nanoseconds.to_fixed(0)} ns a message, {speed.to_fixed(0)} MB/s")
}
