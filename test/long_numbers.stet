// Long numbers have to be quick in JavaScript. They are if Stet keeps their digits in typed arrays,
// and take two to four times as long if it keeps them as BigInts. It chooses once for a whole
// program, from all the code that the program can reach.
//
// A clock can't tell the two apart on a busy machine, but node's heap can, since a typed array's
// items lie outside it. So test/typed_arrays.sh runs this with a heap that's too small for BigInts.

import bytes
import json
import ordinals {
  Descent, Expression, FailedRule, Ordinal, check_descent, from_bag, from_ordinal_tuple, from_tree,
  from_tuple, parse, parse_expression, parse_measure, parse_rules,
}
import ./helpers/inputs { chain, nested, squared }
import ./helpers/timing { timed }

fn measured(measure: Str, expression: Str) -> Text {
  "{parse_measure(measure).ordinal_of(parse_expression(expression))}"
}

fn try_long_answers() {
  timed("long list", () => {
    list = nested("cons(a, ", "a", 30_000)
    measured("a = 0\ncons(x, y) = x + 10*y + 1", list) == "1".repeat(30_000)
  })

  for (digits, times) in [(5000, 500), (300_000, 1)] {
    timed("read and print {digits} digits", () => {
      List.filled(times, "7".repeat(digits)).all(text => "{parse(text)}" == text)
    })
  }

  timed("power", () => {
    power = "{parse("3").pow(parse("630929"))}"
    power.size == 301_030 and power.starts_with("43263238117926066688")
  })

  timed("squares", () => {
    square = measured("a = 3\nsq(x) = x*x", squared("a", 19))
    square.size == 250_149 and square.starts_with("88796216698878930735")
  })
}

// One function can slow all the others, so this reaches every public one.
fn try_every_call() {
  digits = "7".repeat(5000)
  long = parse(digits)
  (zero, one, omega) = (Ordinal.zero(), Ordinal.one(), Ordinal.omega())
  limit = omega.mul(long)
  pair = limit.add(long)
  timed("looking inside", () => {
    long.to_nat() is some(number)
      and Ordinal.from_nat(number) == long
      and long.to_int() is none
      and long.is_finite()
      and limit.is_limit()
      and pair.terms().count(term => term.exponent.is_zero()) == 1
  })

  timed("order and keys", () => pair.compare(limit) == 1 and Set.of([pair, limit, pair]).size == 2)
  timed("arithmetic", () => {
    pair.checked_sub(limit) == long
      and pair.div_rem(omega)?.quotient == long
      and omega.pow(long) == Ordinal.omega_to(long)
      and one.natural_sum(omega).natural_product(long) == pair
  })

  timed("tuples, bags and trees", () => {
    from_ordinal_tuple([long, long]) == pair
      and from_tuple([1, 0]) == omega
      and from_bag([zero, long]) == Ordinal.omega_to(long).add(one)
      and from_tree(chain(2)) == omega
  })

  timed("descent", () => {
    check_descent([pair, limit, long])
    var descent = Descent(pair)
    descent.step_to(long)
    descent.current == long
  })

  timed("saving", () => {
    json.try_decode<Ordinal>(json.encode(pair)) == pair
      and bytes.try_decode<Ordinal>(bytes.encode(pair)) == pair
  })

  measure = parse_measure("a = {digits}")
  timed("measuring", () => measure.ordinal_of(Expression("a")) == long)
  timed("rules", () => {
    rules = parse_rules("a -> a")

    // This has to be caught, since a program gets BigInts if its `main` can fail with it.
    measure.check_rules(rules) catch FailedRule(problem) {
      return "{rules[0]}" == "a -> a" and "{problem}".contains(digits)
    }

    false
  })
}

// These take 60 MB as typed arrays, and 250 MB as BigInts.
fn try_holding_many() {
  timed("hold many", () => {
    long = parse("7".repeat(50_000))
    multiples = List.filled_by(3000, n => long.mul(Ordinal.from_int(n)))
    multiples.count(multiple => long.is_less_than(multiple)) == 2998
  })
}

fn main() {
  try_long_answers()
  try_every_call()
  try_holding_many()
}
