// The words that a user sees for each failure.

import smalldict { DecodeError, LoadError, TooFewSamples, TooLarge }

test "each failure of training shows as its words" {
  expect "{TooFewSamples {}}" == "training needs at least two samples, since one has to be held out"
  expect "{TooLarge {}}"
    == "a dictionary, and the samples that it's trained on, must be under 4 GiB"
}

test "each failure of loading shows as its words" {
  expect "{LoadError.not_compact}" == "these bytes don't start as a compact dictionary does"
  expect "{LoadError.truncated}" == "the compact dictionary is incomplete"
  expect "{LoadError.bad_code}" == "the compact dictionary's codes are damaged"
}

test "each failure of decoding shows as its words" {
  expect "{DecodeError.truncated}" == "the encoded message is incomplete"
  expect "{DecodeError.bad_count}" == "the encoded message has an impossibly large count"
  expect "{DecodeError.outside_dictionary}"
    == "the encoded message copies from outside this dictionary"
  expect "{DecodeError.trailing_bytes}" == "there's more data after the encoded message"
  expect "{DecodeError.over_limit}" == "the message is longer than max_bytes"
}
