#!/bin/sh
# JavaScript and Wasm have far less stack and memory than a native program, and the same limits.
set -e

if ! command -v node > /dev/null; then
  echo "node isn't installed" > "$SKIP_FILE"
  exit 0
fi

for file in tests/stack.tests tests/default_limits.tests; do
  stet test "$file" --js
  stet test "$file" --wasm
done

built=$(mktemp -d)
trap 'rm -r "$built"' EXIT
stet build test/memory.stet --js "$built"
node --max-old-space-size=64 "$built/memory.js" 64
