#!/bin/sh
# Checks that JavaScript keeps digits in typed arrays, and that max_work limits those too.
set -e

if ! command -v node > /dev/null; then
  echo "node isn't installed" > "$SKIP_FILE"
  exit 0
fi

built=$(mktemp -d)
trap 'rm -r "$built"' EXIT
stet build test/long_numbers.stet --js "$built"
if ! node --max-old-space-size=128 "$built/long_numbers.js"; then
  echo "If the heap filled up, long numbers have become slow. See test/long_numbers.stet." >&2
  exit 1
fi

stet build slow/typed_arrays/memory.stet --js "$built"
node --max-old-space-size=64 "$built/memory.js" 64
