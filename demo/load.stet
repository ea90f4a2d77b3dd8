// Times the package on a service's traffic, as an ordinary caller would use it.
//
// It also prints hashes of the dictionary and of the encoded messages, so that two builds can be
// compared.

import cli
import smalldict { Dictionary }
import ./hashing { hash_of }
import ./traffic { Traffic }

// Trains on made-up traffic, and then encodes and decodes new messages, one call for each.
data Load { samples: Size = 200_000, budget: Size = 65_536, messages: Size = 5_000_000 }

Load is cli.Cli

// The messages are made up in batches, so that they don't count as the package's memory.
const batch_size = 1000

fn main() -> u8 {
  load = cli.read<Load>("load") catch e { return cli.report(e) }
  var traffic = Traffic.new(1)
  bytes = trained_bytes(traffic.messages(load.samples), load.budget)

  start = Clock.monotonic()
  dictionary = Dictionary.new(bytes)
  Console.print("index     {(Clock.monotonic() - start).micros()} us")

  var encoding = 0s, decoding = 0s, hash: u64 = 0
  for done in 0..load.messages by batch_size {
    messages = traffic.messages(min(batch_size, load.messages - done))
    started = Clock.monotonic()
    encoded = messages.map(message => dictionary.encode(message))
    encoded_at = Clock.monotonic()
    decoded = encoded.map(message => dictionary.decode(message, max_bytes: 10_000))
    decoding += Clock.monotonic() - encoded_at
    encoding += encoded_at - started
    for index, message in messages {
      if decoded[index] != message.bytes { panic("a message didn't come back") }
      hash = hash_of(encoded[index], hash)
    }
  }

  Console.print("encode    {encoding.ms()} ms")
  Console.print("decode    {decoding.ms()} ms")
  Console.print("hashes    {hash_of(bytes).hex(16)} {hash.hex(16)}")
  0
}

fn trained_bytes(texts: [Text], budget: Size) -> List<u8> {
  samples = texts.map(text => text.bytes)
  start = Clock.monotonic()
  trained = smalldict.train(samples, budget)
  Console.print("held out  {trained.savings}")
  Console.print("train     {(Clock.monotonic() - start).ms()} ms")
  trained.dictionary.bytes
}
