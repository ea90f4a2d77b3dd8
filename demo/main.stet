// Trains dictionaries of several sizes, and then sends a new message with one of them.

import smalldict
import ./events { events }

fn main() {
  texts = events(5000, 1)
  samples = texts.map(text => text.bytes)
  Console.print("Savings on the samples that were held out of training:")
  for budget in [0, 64, 256, 1024, 4096, 16_384] {
    Console.print(
      "{"{budget}".pad_start(7)}-byte budget: {smalldict.train(samples, budget).savings}"
    )
  }

  // The receiver gets the dictionary's bytes once, and after that just the encoded messages.
  sender = smalldict.train(samples, budget: 4096).dictionary
  receiver = smalldict.Dictionary.new(sender.bytes)
  for message in events(2, 2) {
    encoded = sender.encode(message)
    decoded = receiver.decode(encoded, max_bytes: 10_000)
    Console.print("\nA new message of {message.size} bytes was sent in {encoded.size}:")
    Console.print(decoded.utf8_lossy())
  }
}
