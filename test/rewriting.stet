// Measures and checks the largest inputs, and some that ask for far too much. It prints how long
// each took.

import ordinals {
  Expression, Ordinal, TooMuchWork, from_tuple, parse, parse_expression, parse_measure, parse_rules,
}
import ./helpers/inputs { nested, squared }
import ./helpers/timing { timed }

const size = 100_000

fn measured(measure: Str, expression: Str) -> Ordinal {
  parse_measure(measure).ordinal_of(parse_expression(expression))
}

fn passes(measure: Str, rules: Str) -> Bool {
  parse_measure(measure).check_rules(parse_rules(rules))
  true
}

fn try_large() {
  count = Ordinal.from_int(size)
  list = nested("cons(a, ", "a", size)
  counting = "a = 0\ncons(x, y) = x + y + 1"
  timed("long list", () => measured(counting, list) == count)
  timed(
    "long list, long answer",
    () => measured("a = 0\ncons(x, y) = x + 10*y + 1", list) == parse("1".repeat(size)),
  )
  timed("deep rule", () => {
    side = nested("cons(?x, ", "?y", size)
    passes(counting, "cons(a, {side}) -> {side}")
  })

  timed("many rules", () => passes(counting, "cons(?x, ?y) -> ?y\n".repeat(size)))

  item = from_tuple(List.filled(20, 1))
  timed("long list of large items", () => {
    measured("a = [{item}]\ncons(x, y) = x + y", list) == from_tuple(List.filled(20, size + 1))
  })

  names = List.filled_by(size, n => "x{n}")
  wide = "a = 1\nf({names.join(", ")}) = {names.join(" + (")}{")".repeat(size - 1)}"
  timed("many children", () => measured(wide, "f(a{", a".repeat(size - 1)})") == count)
  timed(
    "many labels",
    () => measured(names.map(name => "{name} = {name[1..]}").join("\n"), "x7") == parse("7"),
  )

  tower = "w^".repeat(size) + "2"
  timed("deep constant", () => measured("a = 1\nf(x) = x*[{tower}]", "f(a)") == parse(tower))
  ones = from_tuple(List.filled(1000, 1))
  timed(
    "natural product",
    () => ones.natural_product(ones) == from_tuple(List.filled_by(1999, n => min(n + 1, 1999 - n))),
  )
}

fn refused<T, E>(job: Str, work: fn() -> T fails E | TooMuchWork) {
  timed("refused {job}", () => {
    _ = work() catch TooMuchWork(_) { return true }
    false
  })
}

fn try_too_large() {
  for leaf in ["2", "3", "[w + 1]", "[w^w + w + 1]"] {
    squaring = "a = {leaf}\nsq(x) = x*x"
    refused("squares of {leaf}", () => measured(squaring, squared("a", 60)))
    refused("squares of {leaf} + x", () => passes(squaring, "{squared("?x", 60)} -> ?x"))
  }

  factors = List.filled_by(60, n => "[w^{1 << n} + 1]")
  half = factors[..10].join("*")
  refused("doubling terms", () => parse_measure("a = {factors.join("*")}"))
  refused(
    "many products",
    () => measured("a = 1\nf(x) = x + 0*(({half})*({half}))", nested("f(", "a", size)),
  )
  refused("many sums", () => parse_measure("a = {factors[..16].join("*")}{" + 1".repeat(size)}"))
  refused(
    "a term for each item",
    () => measured("a = 0\nf(x) = [w]*x + 1", nested("f(", "a", size)),
  )
  refused(
    "ten sums for each digit",
    () => measured("a = 0\ncons(x, y) = x{" + y".repeat(10)} + 1", nested("cons(a, ", "a", size)),
  )
  refused(
    "a long formula at each level",
    () => measured("a = 1\nf(x) = x{"*x".repeat(size)}", nested("f(", "a", size)),
  )

  variables = List.filled_by(size, n => "f(?x{n}, ").join("") + "a" + ")".repeat(size)
  refused("a sum of variables", () => passes("a = 1\nf(x, y) = x + y", "{variables} -> a"))
  refused("a product of variables", () => passes("a = 1\nf(x, y) = x*y", "{variables} -> a"))

  var doubled = Expression("a")
  for _ in 0..100 { doubled = Expression("f", [doubled, doubled]) }
  refused("shared parts", () => parse_measure("a = 0\nf(x, y) = x + y").ordinal_of(doubled))
}

fn main() {
  try_large()
  try_too_large()
}
