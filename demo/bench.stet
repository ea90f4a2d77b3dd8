// Times training, loading, encoding and decoding with both kinds of dictionary, and checks that
// every message comes back.

import cli
import io
import smalldict { CompactDictionary, Dictionary, Options, Savings, SubstringSize }
import ./events { events }

// Times the package on made-up events, or on your own messages.
data Bench {
  file: cli.File?,        // one message on each line
  events: Size = 10_000,  // how many events to make up, if there's no file
  budget: Size = 16_384,
  choose_budget: Bool = false,  // let training choose how much of the budget to use
  stretch_size: Size = Options {}.stretch_size,
  substring_size: SubstringSize = Options {}.substring_size,
} where stretch_size >= substring_size, "--stretch-size is below --substring-size"

Bench is cli.Cli { file as "FILE" }

fn main() -> u8 {
  bench = cli.read<Bench>("bench") catch e { return cli.report(e) }
  lines = if bench.file is some(file) {
    io.read(file.path())
  } else {
    events(bench.events, 1).join("\n").into_bytes()
  }

  messages = lines.lines()
  options = Options {
    stretch_size: bench.stretch_size,
    substring_size: bench.substring_size,
    choose_budget: bench.choose_budget,
  }

  for kind in Kind.all { time_kind(kind, messages, bench.budget, options) }
  0
}

table Kind | heading: Str {
  plain    | "plain"
  compact  | "\ncompact"
}

data Training { saved: List<u8>, savings: Savings, budget: Size }

fn train(kind: Kind, messages: [[u8]], budget: Size, options: Options) -> Training {
  match kind {
    :plain => {
      trained = smalldict.train(messages, budget, options)
      Training { saved: trained.dictionary.bytes, savings: trained.savings, budget: trained.budget }
    }
    :compact => {
      trained = smalldict.train_compact(messages, budget, options)
      Training { saved: trained.dictionary.bytes, savings: trained.savings, budget: trained.budget }
    }
  }
}

type Coder = plain(Dictionary) | compact(CompactDictionary)

fn Coder.new(kind: Kind, saved: [u8]) -> Coder {
  match kind {
    :plain => :plain(Dictionary.new(saved))
    :compact => :compact(CompactDictionary.new(saved))
  }
}

fn Coder.encode_into(self, message: [u8], edit buffer: List<u8>) {
  match self {
    :plain(dictionary) => dictionary.encode_into(message, edit buffer)
    :compact(dictionary) => dictionary.encode_into(message, edit buffer)
  }
}

fn Coder.decode_into(self, encoded: [u8], edit buffer: List<u8>, size: Size) {
  match self {
    :plain(dictionary) => dictionary.decode_into(encoded, edit buffer, size)
    :compact(dictionary) => dictionary.decode_into(encoded, edit buffer, size)
  }
}

fn time_kind(kind: Kind, messages: [[u8]], budget: Size, options: Options) {
  (trained, training) = timed(() => train(kind, messages, budget, options))
  (coder, indexing) = timed(() => Coder.new(kind, trained.saved))
  Console.print(kind.heading)
  if options.choose_budget {
    Console.print("budget    {trained.budget} chosen, of {budget} bytes")
  }

  Console.print("held out  {trained.savings}")
  Console.print("train     {training.ms()} ms for {messages.size} samples")
  Console.print("index     {indexing.micros()} us for {trained.saved.size} bytes")
  time_coder(coder, messages)
}

fn timed<T, E>(work: fn() -> T fails E) -> (T, Duration) fails E {
  start = Clock.monotonic()
  value = work()
  (value, Clock.monotonic() - start)
}

fn time_coder(coder: Coder, messages: [[u8]]) {
  var encoded = List.filled(messages.size, List<u8>())
  for index, message in messages {
    var decoded = List<u8>()
    coder.encode_into(message, edit encoded[index])
    coder.decode_into(encoded[index], edit decoded, message.size)
    if decoded != message { panic("a message didn't come back") }
  }

  time_each(
    "encode",
    messages,
    (index, edit buffer) => coder.encode_into(messages[index], edit buffer),
  )
  time_each(
    "decode",
    messages,
    (index, edit buffer) => coder.decode_into(encoded[index], edit buffer, messages[index].size),
  )
}

// Prints the time of the best pass over all the messages.
fn time_each<E>(name: Str, messages: [[u8]], work: fn(Size, edit List<u8>) fails E) fails E {
  var buffer = List<u8>(), seconds = F64.infinity()
  deadline = Clock.monotonic() + 200ms
  while Clock.monotonic() < deadline {
    start = Clock.monotonic()
    for index in 0..messages.size {
      buffer.clear()
      work(index, edit buffer)
    }

    seconds = min(seconds, (Clock.monotonic() - start).float_seconds())
  }

  nanoseconds = seconds * 1e9 / F64(messages.size)
  speed = F64(messages.sum(message => message.size)) / seconds / 1e6
  Console.print("{name}    {nanoseconds.to_fixed(0)} ns a message, {speed.to_fixed(0)} MB/s")
}
