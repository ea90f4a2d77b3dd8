// Trains a shared dictionary on sample messages, and encodes small messages as copies from it.

pub module

import ./coder/dictionary as coder
import ./coder/wire

pub type Dictionary = coder.Dictionary
pub type DecodeError = wire.DecodeError
pub type TooLarge = coder.TooLarge
