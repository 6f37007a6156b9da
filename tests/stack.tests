// Uses the deepest texts. test/targets.sh also runs this file as JavaScript and as Wasm, where a
// recursion through their exponents would overflow the stack.

import ordinals { Ordinal, parse }

const depth = 100_000

type Shape = chain | scaled | before_a_term | forked

// A written form whose exponents are nested `depth` deep. The last of the deepest is `tip`.
fn Shape.written(self, tip: Int) -> Text {
  match self {
    :chain => nested("w^{tip}", ")", depth - 1)
    :scaled => nested("w^{tip}", ")*2", depth - 1)
    :before_a_term => nested("w^{tip}", ") + 1", depth - 1)
    :forked => "w^({nested("w^9", ")", depth - 2)}) + w^({nested("w^{tip}", ")", depth - 2)})"
  }
}

fn nested(inner: Str, closing: Str, levels: Size) -> Text {
  "w^(".repeat(levels) + inner + closing.repeat(levels)
}

test "the deepest texts can be used without a panic" {
  set_time_limit(120s)
  shape = each(Shape.all)
  ordinal = parse(shape.written(2), depth)
  same = parse(shape.written(2), depth)
  larger = parse(shape.written(3), depth)
  expect ordinal == same and ordinal != larger
  expect ordinal.compare(same) == 0 and ordinal.compare(larger) == -1
  expect "{ordinal}" == shape.written(2)

  // A small Set may not hash its items.
  var seen = Set.of(List.filled_by(100, n => Ordinal.from_int(n)))
  seen.extend([ordinal, same, larger])
  expect seen.size == 102
}
