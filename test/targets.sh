#!/bin/sh
# JavaScript and Wasm have far less stack than a native program, and accept the same texts.
set -e

if ! command -v node > /dev/null; then
  echo "node isn't installed" > "$SKIP_FILE"
  exit 0
fi

stet test tests/stack.tests --js
stet test tests/stack.tests --wasm
