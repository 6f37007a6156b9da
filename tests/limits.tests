// Short or ordinary inputs that come near the default limits. test/targets.sh also runs this file
// as JavaScript and as Wasm, where the test runner's heap is 2 GB.

import ordinals { parse, parse_expression, parse_measure }

// Returns "w^count*coefficient + … + w^1*coefficient".
fn falling_powers(count: Size, coefficient: Int = 1) -> Text {
  List.filled_by(count, n => "w^{count - n}*{coefficient}").join(" + ")
}

test "a long list of large items is measured, nested either way" {
  set_time_limit(300s)
  (opening, closing) = each(("cons(a, ", ")"), ("cons(", ", a)"))
  list = parse_expression(opening.repeat(100_000) + "a" + closing.repeat(100_000))
  measure = parse_measure("a = [{falling_powers(40)}]\ncons(x, y) = x + y")
  expect measure.ordinal_of(list) == parse(falling_powers(40, 100_001))
}
