#!/bin/sh
# Checks that the benchmark shows each kind's chosen budget, but only when it's asked to choose.
set -e
messages=$(mktemp)
trap 'rm -f "$messages"' EXIT

# The message has 100 bytes, and a compact dictionary needs some more for its codes.
yes "$(seq -s '' 10 59)" | head -n 100 > "$messages"
test "$(stet run demo/bench.stet -- --choose-budget "$messages" | grep chosen)" = \
"budget    128 chosen, of 16384 bytes
budget    256 chosen, of 16384 bytes"
test "$(stet run demo/bench.stet -- "$messages" | grep -o '^[a-z]*' | paste -s -d ' ' -)" = \
  "plain held train index encode decode compact held train index encode decode"
