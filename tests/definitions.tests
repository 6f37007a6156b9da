// Checks the arithmetic against its definitions by transfinite recursion, which say nothing of
// normal forms. Each operation takes one step at a successor, and the least upper bound at a limit.

import ordinals { Ordinal }
import ./samples { Sample, small_world }

type Operation = add | mul | pow

fn Operation.apply(self, a: Ordinal, b: Ordinal) -> Ordinal {
  match self {
    :add => a.add(b)
    :mul => a.mul(b)
    :pow => a.pow(b)
  }
}

// Returns item n of the usual sequence that rises to a limit. For a successor, it's the one before.
fn approach(ordinal: Ordinal, n: Size) -> Ordinal {
  var sum = Ordinal.zero()
  for at, term in ordinal.terms() {
    is_last = at == ordinal.terms().size - 1
    count = Size(term.coefficient.to_u64() else panic("coefficients are small here"))
    sum = sum.add(copies(term.exponent, if is_last { count - 1 } else { count }))
    if is_last and not term.exponent.is_zero() {
      sum = sum.add(copies(approach(term.exponent, n), if is_limit(term.exponent) { 1 } else { n }))
    }
  }

  sum
}

fn copies(exponent: Ordinal, count: Size) -> Ordinal {
  Ordinal.omega_to(exponent).mul(Ordinal.from_int(count))
}

fn is_limit(ordinal: Ordinal) -> Bool {
  ordinal.terms().last() is some(last) and not last.exponent.is_zero()
}

fn check_definitions(a: Ordinal, b: Ordinal) {
  one = Ordinal.one()
  zero = Ordinal.zero()
  expect a.add(zero) == a and a.mul(zero) == zero and a.pow(zero) == one
  expect a.add(b.add(one)) == a.add(b).add(one)
  expect a.mul(b.add(one)) == a.mul(b).add(a)
  expect a.pow(b.add(one)) == a.pow(b).mul(a)
  if not is_limit(b) or not one.is_less_than(a) { return }

  // The answers on the way to b stay below the answer at b, and overtake what's below that.
  for operation in Operation.all {
    at_limit = operation.apply(a, b)
    on_the_way = operation.apply(a, approach(b, 30))
    expect is_limit(at_limit) and on_the_way.is_less_than(at_limit)
    expect approach(at_limit, 5).is_less_than(on_the_way)
  }
}

test "the definitions hold for all small pairs" {
  world = small_world()
  for a in world {
    for b in world { check_definitions(a, b) }
  }
}

test "the definitions hold" (a: Sample, b: Sample) { check_definitions(a.ordinal(), b.ordinal()) }
