// Trains a shared dictionary on sample messages, and encodes small messages as copies from it.

pub module

import ./coder/wire

pub type DecodeError = wire.DecodeError
