#!/bin/sh
# JavaScript and Wasm have far less stack and memory than a native program, and the same limits.
set -e

if ! command -v node > /dev/null; then
  echo "node isn't installed" > "$SKIP_FILE"
  exit 0
fi

for file in tests/stack.tests tests/default_limits.tests; do
  stet test "$file" --js
  stet test "$file" --wasm
done

built=$(mktemp -d)
trap 'rm -r "$built"' EXIT
stet build test/memory.stet --js "$built"
node --max-old-space-size=64 "$built/memory.js" 64

stet build test/long_numbers.stet --js "$built"
if ! node --max-old-space-size=128 "$built/long_numbers.js"; then
  echo "If the heap filled up, long numbers have become slow. See test/long_numbers.stet." >&2
  exit 1
fi
