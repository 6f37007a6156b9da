// The costliest calls that we've found under the default limits. With no argument it lists them,
// and with a name it makes that call, so that slow/defaults.sh can measure each by itself.

import ordinals { TooLarge, TooMuchWork, parse, parse_measure, parse_rules }
import /test/helpers/inputs { nested, squared }

type Job =
  | deep_sums
  | long_sums
  | long_products
  | wide_products
  | many_monomials
  | held_terms
  | held_digits
  | held_monomials
  | wide_power
  | long_power
  | deep_power
  | wide_exponent_power

data UnknownJob { name: Text }

fn check(leaf: Str, formula: Str, left: Str) {
  measure = parse_measure("one = 1\nsq(x) = x*x\nmul(x, y) = x*y\na = {leaf}\nf(x) = {formula}")
  measure.check_rules(parse_rules("{left} -> one"))
}

fn Job.run(self) {
  tower = "w^".repeat(100_000) + "2"
  long = "9".repeat(50_000)
  wide = List.filled_by(16, n => "[w^{1 << n} + 1]").join("*")
  polynomial = "mul({squared("?x", 5)}, mul({squared("?y", 5)}, {squared("?z", 5)}))"
  chain = "x" + "*3".repeat(1000)
  match self {
    :deep_sums => check("[{tower}]", "x + x", nested("f(", "a", 1000))
    :long_sums => check(long, nested("x + x + (", "x", 10_000), nested("f(", "a", 1000))
    :long_products => check(long, nested("3*x + (", "x", 10_000), nested("f(", "a", 1000))
    :wide_products => check(wide, chain, "f(a)")
    :many_monomials => check("1", chain, "f({polynomial})")
    :held_terms => check(wide, nested("3*x + (", "x", 100), "f(a)")
    :held_digits => check(long, nested("x + x + (", "x", 20_000), "f(a)")
    :held_monomials => check("1", nested("3*x + (", "x", 100), "f({polynomial})")
    :wide_power => _ = parse("w + 1").pow(parse("999999"))
    :long_power => _ = parse("3").pow(parse("999999"))
    :deep_power => _ = parse("{tower} + 1").pow(parse("999999"))
    :wide_exponent_power => {
      sum = List.filled_by(995, n => "w^{995 - n}").join(" + ")
      _ = parse("w^w^({sum}) + 1").pow(parse("{sum} + 9"))
    }
  }
}

pub fn run() {
  name = Env.args().first() else return Console.print(Job.all.map(job => "{job}").join(" "))
  job = Job.from_name("{name}") else fail UnknownJob { name: "{name}" }
  job.run() catch TooMuchWork(_) | TooLarge(_) { return Console.print("refused") }
  Console.print("answered")
}

fn main() { run() }
