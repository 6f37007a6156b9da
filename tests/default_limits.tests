// Short or ordinary inputs that come near the default limits. test/targets.sh also runs this file
// as JavaScript and as Wasm, where the test runner's heap is 2 GB.

import ordinals {
  FailedRule, Ordinal, TooLarge, from_tuple, parse, parse_expression, parse_measure, parse_rules,
}
import /test/helpers/inputs { nested, squared }

// Returns "w^count*coefficient + … + w^1*coefficient".
fn falling_powers(count: Size, coefficient: Int = 1) -> Text {
  List.filled_by(count, n => "w^{count - n}*{coefficient}").join(" + ")
}

test "a long list of large items is measured, nested either way" {
  set_time_limit(300s)
  (opening, closing) = each(("cons(a, ", ")"), ("cons(", ", a)"))
  list = parse_expression(nested(opening, "a", 100_000, closing))
  measure = parse_measure("a = [{falling_powers(40)}]\ncons(x, y) = x + y")
  expect measure.ordinal_of(list) == parse(falling_powers(40, 100_001))
}

test "a short measure that makes many wide values is read" {
  set_time_limit(300s)
  factors = List.filled_by(16, n => "[w^{1 << n} + 1]").join("*")
  expect parse_measure("a = {factors}{"*2".repeat(60)}").floor
    == from_tuple(List.filled(1 << 16, 1 << 60))
}

test "a rule that makes many long polynomials is checked" {
  set_time_limit(300s)
  measure = parse_measure("a = 1\nsq(x) = x*x\nf(x) = x{"*1".repeat(30_000)}")
  rules = parse_rules("f({squared("?x", 8)}) -> a")
  expect measure.check_rules(rules) fails FailedRule {
    number: 1,
    reason: :constants(Ordinal.one(), Ordinal.one()),
  }
}

test "a short power whose terms are long is refused" {
  set_time_limit(300s)
  base = each("w^({falling_powers(5)} + 1) + 1", "w^({falling_powers(100)}) + 1")
  expect parse(base).pow(parse("999999")) fails TooLarge { max_size: 1_000_000 }
}

test "the longest power of w + 1 is given" {
  set_time_limit(300s)
  expect parse("w + 1").pow(parse("999999")).terms().size == 1_000_000
  expect parse("w + 1").pow(parse("1000000")) fails TooLarge { max_size: 1_000_000 }
}

test "a short power is refused wherever its length comes from" {
  set_time_limit(300s)
  wide = falling_powers(3000)
  (base, exponent) = each(
    ("w + 1", "w + 999999"),
    ("w + {"9".repeat(5000)}", "999999"),
    ("w^({wide}) + {wide}", "2"),
    ("w^w^({wide})", copy wide),
  )

  expect parse(base).pow(parse(exponent)) fails TooLarge { max_size: 1_000_000 }
}
