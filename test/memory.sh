#!/bin/sh
# Checks that training takes little memory, however many samples there are.
set -e
folder=$(mktemp -d)
trap 'rm -rf "$folder"' EXIT
stet build test/memory/main.stet -o "$folder/memory"

# The arguments are a shape, a count, the most bytes for each byte, and the plain dictionary's hash.
check() {
  hash=$("$folder/memory" --kind plain --shape "$1" --count "$2" --limit "$3")
  test "$hash" = "$4"
  "$folder/memory" --kind compact --shape "$1" --count "$2" --limit "$3"
}

check padded 100000 12 06caf80a32cbe4ae
check padded 105000 12 78408a1554fccc54
check padded 200000 12 e11a898b17dc9258
check padded 205000 12 01de01a3b540bdf3
check padded-twice 50000 12 4da1137f27bdf78c
check padded-twice 52000 12 eeca04d303504996

# This is README.md's limit.
check rare-cycles 100000 35 af08f9c98781f924
