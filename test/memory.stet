// Tries to fill the heap with each kind of large value, in each way that a call can hold many. Each
// rule is sound, so it has to pass or be refused as too much work.
//
// The argument is the heap in megabytes. The limit is in proportion, so that 2048 gets the default.
// test/targets.sh runs this under node with a small heap, and slow/defaults.sh with a full one.

import ordinals { TooMuchWork, default_max_work, parse_measure, parse_rules }
import ./helpers/inputs { nested }

// What a value has many of.
type Bulk =
  | terms
  | wide_exponents
  | deep_exponents
  | long_coefficients
  | huge_coefficients
  | monomials
  | infinite_monomials
  | variables

// Where copies of a value wait while others are made.
type Holder = chain | sums | products | children

data NothingRefused { bulk: Bulk }

// The expression that doubles a value's size for the nth time.
fn Bulk.doubler(self, n: Size) -> Text {
  match self {
    :terms | :deep_exponents | :long_coefficients | :huge_coefficients => "power{n}"
    :wide_exponents => "tower{n}"
    :monomials | :infinite_monomials => nested("square(", "?x", n)
    :variables => "?x{n}"
  }
}

fn Bulk.seed(self) -> Text {
  match self {
    :deep_exponents => "w^".repeat(100) + "2"
    :long_coefficients => "9".repeat(150)
    :huge_coefficients => "9".repeat(5000)
    :infinite_monomials => "w"
    else => "3"
  }
}

// The label `hold`, and an expression that gives it this many copies of `value`.
fn Holder.holding(self, value: Str, copies: Size) -> (Text, Text) {
  formula = match self {
    :chain => "x" + "*2".repeat(copies)
    :sums => nested("x + x + (", "x", copies)
    :products => nested("2*x + (", "x", copies)
    :children => {
      names = List.filled_by(copies, n => "x{n}")
      values = names.map(_ => copy value)
      return ("hold({names.join(", ")}) = {names.join(" + ")}", "hold({values.join(", ")})")
    }
  }

  ("hold(x) = {formula}", "hold({value})")
}

fn is_refused(bulk: Bulk, holder: Holder, doublings: Size, megabytes: Size) -> Bool {
  var labels = "zero = 0\nseed = [{bulk.seed()}]\nsquare(x) = x*x\ngrow(x, y) = x*(y + 1) + y"
  var value = "seed"
  for n in 0..doublings {
    labels.add("\npower{n} = [w^{1 << n}]\ntower{n} = [w^w^{n}]")
    value = "grow({value}, {bulk.doubler(n)})"
  }

  // 5,000 terms for each megabyte are more than fit. With many more copies, the rule's text
  // wouldn't be short.
  (hold, left) = holder.holding(value, min((5000 * megabytes) >> doublings, 2500))
  measure = parse_measure("{labels}\n{hold}")
  max_work = default_max_work / 2048 * megabytes
  measure.check_rules(parse_rules("{left} -> zero"), max_work) catch TooMuchWork(_) { return true }
  false
}

pub fn run() {
  megabytes = Env.args().first()?.to_int() else 64
  for bulk in Bulk.all {
    var refusals = 0, slowest = 0s
    for doublings in 0..20 {
      if not [1, 16, 128, 512, 1024].has((8 << doublings) / megabytes) { continue }
      for holder in Holder.all {
        start = Clock.monotonic()
        if is_refused(bulk, holder, doublings, megabytes) { refusals += 1 }
        slowest = max(slowest, Clock.monotonic() - start)
      }
    }

    if refusals == 0 { fail NothingRefused { bulk } }
    Console.print("{bulk}: {refusals} refused, and the slowest call took {slowest.ms()} ms")
  }
}

fn main() { run() }
