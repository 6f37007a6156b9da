// Ordinals that are deep enough to be stored in towers behave as any others do.

import ordinals { Ordinal, parse }
import ./model { plain }
import ./samples { Sample }

// These are on both sides of the depth at which towers begin.
type Floor = Int where 90 <= it <= 110
type Stretch = Int where 0 <= it <= 8

// Makes an ordinal deep, and keeps its order. Each 0 in it gets `floor` levels, and each sum gets
// `stretch` more.
fn deepened(ordinal: Ordinal, floor: Floor, stretch: Stretch) -> Ordinal {
  var sum = Ordinal.zero()
  for term in ordinal.terms() {
    power = Ordinal.omega_to(deepened(term.exponent, floor, stretch))
    sum = sum.add(power.mul(Ordinal.from_nat(term.coefficient)))
  }

  for _ in 0..if sum.is_zero() { floor } else { stretch } { sum = Ordinal.omega_to(sum) }
  sum
}

test "deep ordinals compare as shallow ones do" (
  a: Sample,
  b: Sample,
  floor: Floor,
  stretch: Stretch,
) {
  order = a.ordinal().compare(b.ordinal())
  ours = deepened(a.ordinal(), floor, stretch)
  theirs = deepened(b.ordinal(), floor, stretch)
  expect ours.compare(theirs) == order and (ours == theirs) == (order == 0)
  expect Set.of([ours, theirs, parse("{ours}")]).size == if order == 0 { 1 } else { 2 }
}

test "deep arithmetic agrees with the model" (a: Sample, b: Sample, floor: Floor) {
  ours = deepened(a.ordinal(), floor, 0).add(b.ordinal())
  theirs = deepened(b.ordinal(), floor, 0).add(a.ordinal())
  expect plain(ours.add(theirs)) == plain(ours).add(plain(theirs))
  expect plain(ours.mul(theirs)) == plain(ours).mul(plain(theirs))
  expect ours.mul(theirs).div_rem(ours)?.quotient == theirs
}

test "a deep ordinal gives back each exponent that it was built from" {
  var ordinal = Ordinal.one(), exponents = List<Ordinal>()
  for level in 0..400 {
    exponents.push(ordinal)
    ordinal = Ordinal.omega_to(ordinal).add(Ordinal.from_int(level))
  }

  for exponent in reverse exponents {
    ordinal = ordinal.terms()[0].exponent
    expect ordinal == exponent
  }
}
