#!/bin/sh
# Measures the times and memory that README.md gives, and fails if any call ends the process. Run it
# from the project's top, with native, js or wasm as its argument. js takes about 20 minutes.
# JavaScript has two ways to keep digits, so run `js typed_arrays` too.
set -e

built=$(mktemp -d)
trap 'rm -r "$built"' EXIT

# Node 22's WASI sometimes crashes in a program that uses much memory, unless fast calls are off.
wasi="node --no-warnings --no-turbo-fast-api-calls slow/wasi.cjs"

sources="slow/defaults.stet test/memory.stet"
if [ "$2" = typed_arrays ]; then sources="slow/typed_arrays/*.stet"; fi

for source in $sources; do
  program="$built/$(basename "$source" .stet).$1"
  case "$1" in
    native) stet build "$source" -o "$program"; runner= ;;
    js) stet build "$source" --js "$built"; runner="node --max-old-space-size=2048" ;;
    wasm) stet build "$source" --target wasm32-wasip1 -o "$program"; runner=$wasi ;;
    *) echo "usage: $0 native|js|wasm [typed_arrays]" >&2; exit 2 ;;
  esac
done

for job in $($runner "$built/defaults.$1"); do
  /usr/bin/time -f "$job: %e s, %M KB" $runner "$built/defaults.$1" "$job"
done

/usr/bin/time -f "all of those: %e s, %M KB" $runner "$built/memory.$1" 2048
