// Long numbers have to be quick in JavaScript. They are if Stet keeps their digits in typed arrays,
// and take two to four times as long if it keeps them as BigInts. It chooses once for a whole
// program, from all the code that the program can reach.
//
// A clock can't tell the two apart on a busy machine, but node's heap can, since a typed array's
// items lie outside it. So test/targets.sh runs this with a heap that's too small for the BigInts.

import ordinals { Ordinal, parse, parse_expression, parse_measure }
import ./helpers/inputs { nested, squared }
import ./helpers/timing { timed }

fn measured(measure: Str, expression: Str) -> Text {
  "{parse_measure(measure).ordinal_of(parse_expression(expression))}"
}

fn try_long_answers() {
  timed("long list", () => {
    list = nested("cons(a, ", "a", 30_000)
    measured("a = 0\ncons(x, y) = x + 10*y + 1", list) == "1".repeat(30_000)
  })

  for (digits, times) in [(5000, 500), (300_000, 1)] {
    timed("read and print {digits} digits", () => {
      List.filled(times, "7".repeat(digits)).all(text => "{parse(text)}" == text)
    })
  }

  timed("power", () => {
    power = "{parse("3").pow(parse("630929"))}"
    power.size == 301_030 and power.starts_with("43263238117926066688")
  })

  timed("squares", () => {
    square = measured("a = 3\nsq(x) = x*x", squared("a", 19))
    square.size == 250_149 and square.starts_with("88796216698878930735")
  })
}

// These take 60 MB as typed arrays, and 250 MB as BigInts.
fn try_holding_many() {
  timed("hold many", () => {
    long = parse("7".repeat(50_000))
    multiples = List.filled_by(3000, n => long.mul(Ordinal.from_int(n)))
    multiples.count(multiple => long.is_less_than(multiple)) == 2998
  })
}

fn main() {
  try_long_answers()
  try_holding_many()
}
