// Times training, loading, encoding and decoding with both kinds of dictionary, and checks that
// every message comes back.

import cli
import io
import smalldict { CompactDictionary, Dictionary, Options, Savings, SubstringSize }
import ./events { events }

// Times the package on made-up events, or on your own messages.
data Bench {
  file: cli.File?,        // one message on each line
  events: Size = 10_000,  // how many events to make up, if there's no file
  budget: Size = 16_384,
  choose_budget: Bool = false,  // let training choose how much of the budget to use
  stretch_size: Size = Options {}.stretch_size,
  substring_size: SubstringSize = Options {}.substring_size,
} where stretch_size >= substring_size, "--stretch-size is below --substring-size"

Bench is cli.Cli { file as "FILE" }

fn main() -> u8 {
  bench = cli.read<Bench>("bench") catch e { return cli.report(e) }
  lines = if bench.file is some(file) {
    io.read(file.path())
  } else {
    events(bench.events, 1).join("\n").into_bytes()
  }

  messages = lines.lines()
  options = Options {
    stretch_size: bench.stretch_size,
    substring_size: bench.substring_size,
    choose_budget: bench.choose_budget,
  }

  time_plain(messages, bench.budget, options)
  time_compact(messages, bench.budget, options)
  0
}

fn time_plain(messages: [[u8]], budget: Size, options: Options) {
  (trained, training) = timed(() => smalldict.train(messages, budget, options))
  (dictionary, indexing) = timed(() => Dictionary.new(trained.dictionary.bytes))
  Console.print("plain")
  if options.choose_budget {
    Console.print("budget    {trained.budget} chosen, of {budget} bytes")
  }

  print_setup(trained.savings, training, messages.size, indexing, dictionary.bytes.size)
  time_coder(
    messages,
    (message, edit buffer) => dictionary.encode_into(message, edit buffer),
    (encoded, edit buffer, size) => dictionary.decode_into(encoded, edit buffer, size),
  )
}

fn time_compact(messages: [[u8]], budget: Size, options: Options) {
  (trained, training) = timed(() => smalldict.train_compact(messages, budget, options))
  (dictionary, indexing) = timed(() => CompactDictionary.new(trained.dictionary.bytes))
  Console.print("\ncompact")
  if options.choose_budget {
    Console.print("budget    {trained.budget} chosen, of {budget} bytes")
  }

  print_setup(trained.savings, training, messages.size, indexing, dictionary.bytes.size)
  time_coder(
    messages,
    (message, edit buffer) => dictionary.encode_into(message, edit buffer),
    (encoded, edit buffer, size) => dictionary.decode_into(encoded, edit buffer, size),
  )
}

fn timed<T, E>(work: fn() -> T fails E) -> (T, Duration) fails E {
  start = Clock.monotonic()
  value = work()
  (value, Clock.monotonic() - start)
}

fn print_setup(
  savings: Savings,
  training: Duration,
  samples: Size,
  indexing: Duration,
  size: Size,
) {
  Console.print("held out  {savings}")
  Console.print("train     {training.ms()} ms for {samples} samples")
  Console.print("index     {indexing.micros()} us for {size} bytes")
}

fn time_coder<E>(
  messages: [[u8]],
  encode: fn([u8], edit List<u8>),
  decode: fn([u8], edit List<u8>, Size) fails E,
) fails E {
  var encoded = List.filled(messages.size, List<u8>())
  for index, message in messages {
    var decoded = List<u8>()
    encode(message, edit encoded[index])
    decode(encoded[index], edit decoded, message.size)
    if decoded != message { panic("a message didn't come back") }
  }

  time_each("encode", messages, (index, edit buffer) => encode(messages[index], edit buffer))
  time_each(
    "decode",
    messages,
    (index, edit buffer) => decode(encoded[index], edit buffer, messages[index].size),
  )
}

// Prints the time of the best pass over all the messages.
fn time_each<E>(name: Str, messages: [[u8]], work: fn(Size, edit List<u8>) fails E) fails E {
  var buffer = List<u8>(), seconds = F64.infinity()
  deadline = Clock.monotonic() + 200ms
  while Clock.monotonic() < deadline {
    start = Clock.monotonic()
    for index in 0..messages.size {
      buffer.clear()
      work(index, edit buffer)
    }

    seconds = min(seconds, (Clock.monotonic() - start).float_seconds())
  }

  nanoseconds = seconds * 1e9 / F64(messages.size)
  speed = F64(messages.sum(message => message.size)) / seconds / 1e6
  Console.print("{name}    {nanoseconds.to_fixed(0)} ns a message, {speed.to_fixed(0)} MB/s")
}
