import big { Nat }
import ordinals { Ordinal, TooLarge, from_tuple, parse }
import system
import ./model { plain }
import ./samples { LargeSample, Sample, small_world }

test "worked powers" {
  (base, exponent, power) = each(
    ("0", "0", "1"),
    ("0", "w", "0"),
    ("1", "w + 99999999999999999999", "1"),
    ("2", "100", "1267650600228229401496703205376"),
    ("2", "w", "w"),
    ("2", "w + 3", "w*8"),
    ("2", "w^2", "w^w"),
    ("3", "w^w + w*2 + 2", "w^(w^w + 2)*9"),
    ("w", "w + 1", "w^(w + 1)"),
    ("w*2", "2", "w^2*2"),
    ("w + 1", "3", "w^3 + w^2 + w + 1"),
    ("w + 1", "w", "w^w"),
    ("w^w + 2", "w + 1", "w^(w^2 + w) + w^(w^2)*2"),
    ("w^2*2 + w*3 + 4", "3", "w^6*2 + w^5*3 + w^4*8 + w^3*3 + w^2*8 + w*3 + 4"),
    ("w^2*2 + w*3 + 4", "w + 2", "w^(w + 4)*2 + w^(w + 3)*3 + w^(w + 2)*8 + w^(w + 1)*3 + w^w*4"),
    ("w^2*2 + w*3", "3", "w^6*2 + w^5*3"),
    ("w^2 + w", "100000000000000000000", "w^200000000000000000000 + w^199999999999999999999"),
  )

  expect parse(base).pow(parse(exponent)) == parse(power)
}

test "powers agree with the model on all small pairs" {
  world = small_world()
  for a in world {
    for b in world { expect plain(a.pow(b)) == plain(a).pow(plain(b)) }
  }
}

test "powers agree with the model" (a: Sample, b: Sample) {
  for base in [a.ordinal(), Ordinal.from_int(3)] {
    expect plain(base.pow(b.ordinal())) == plain(base).pow(plain(b.ordinal()))
  }
}

test "a power that nothing could hold is refused" {
  expect parse(each("2", "w + 1"))
    .pow(parse(each("", "w + ") + "18446744073709551616")) fails TooLarge { .. }
}

test "the failure names the limit" {
  expect "{TooLarge { max_size: 10 }}"
    == "the power needs more terms or bits than max_size, which is 10"
}

test "a limit can be raised to a very long number" {
  long = parse("1" + "0".repeat(200_000))
  expect Ordinal.omega().pow(long, max_size: 1) == Ordinal.omega_to(long)
}

test "max_size counts a power's terms or bits" {
  base = parse(each("2", "w + 1"))
  expect base.pow(parse("9"), max_size: 10) succeeds
  expect base.pow(parse("10"), max_size: 10) fails TooLarge { max_size: 10 }
  expect parse("w^2 + w + 1").pow(parse("4"), max_size: 9).terms().size == 9
  expect parse("w^2 + w + 1").pow(parse("4"), max_size: 8) fails _
}

// Takes the edge from the size of the real answer.
fn check_edge_of_terms(base: Ordinal, exponent: Ordinal) {
  if base.is_finite() or exponent.is_zero() { return }
  power = base.pow(exponent)
  edge = if base.is_limit() { 1 } else { power.terms().size }
  expect base.pow(exponent, max_size: edge) == power
  expect base.pow(exponent, max_size: edge - 1) fails TooLarge { max_size: edge - 1 }
}

test "max_size has an exact edge for all small infinite bases" {
  exponent = parse(each("1", "2", "7", "w", "w + 1", "w^w + 5"))
  for base in small_world() { check_edge_of_terms(base, exponent) }
}

test "max_size has an exact edge for an infinite base" (a: Sample, b: Sample) {
  check_edge_of_terms(a.ordinal(), b.ordinal())
}

test "max_size has an exact edge for a finite base" {
  bits = each(1, 2, 3, 63, 64, 65)
  least = Nat.from_u64(1).shl(bits)
  most = least.shl(1).to_integer().sub_int(1).magnitude
  number = each(least, most)
  base = Ordinal.from_nat(number)
  count = each(1, 2, 9)
  exponent = parse(each("", "w + ") + "{count}")
  edge = number.pow(count).bit_length()
  expect base.pow(exponent, max_size: edge) == base.pow(exponent)
  expect base.pow(exponent, max_size: edge - 1) fails TooLarge { max_size: edge - 1 }
}

test "a power that's 0 or 1 is never refused" {
  base = parse(each("0", "1"))
  expect base.pow(parse(each("1", "w + 99999999999999999999")), max_size: 0) == base
  expect parse(each("0", "9", "w + 1")).pow(Ordinal.zero(), max_size: 0) == Ordinal.one()
}

test "a power of a power multiplies the exponents" (a: Sample, b: Sample, c: Sample) {
  expect a.ordinal().pow(b.ordinal()).pow(c.ordinal())
    == a.ordinal().pow(b.ordinal().mul(c.ordinal()))
}

test "a finite base's power is refused once its coefficient has too many bits" {
  three = parse("3")
  expect three.pow(parse("63"), max_size: 100) == parse("1144561273430837494885949696427")
  expect three.pow(parse("w + 63"), max_size: 100) == parse("w*1144561273430837494885949696427")
  expect three.pow(parse(each("64", "99", "w + 64")), max_size: 100) fails TooLarge {
    max_size: 100,
  }
}

test "max_size is a million, unless the caller passes more" {
  two = parse("2")
  expect two.pow(parse("999999")).to_nat() == Nat.from_u64(1).shl(999_999)
  expect two.pow(parse("1000000")) fails TooLarge { max_size: 1_000_000 }
  expect two.pow(parse("1000000"), max_size: 1_000_001).to_nat() == Nat.from_u64(1).shl(1_000_000)
}

test "a huge power is refused by default, without being attempted" {
  (base, exponent) = each(("9", "387420489"), ("2", "1000000000000"), ("w + 1", "1000000000000"))
  expect parse(base).pow(parse(exponent)) fails TooLarge { max_size: 1_000_000 }
}

test "large operands are allowed if their power is small" {
  trillion = parse("1000000000000")
  expect parse("1000").pow(Ordinal.omega(), max_size: 1) == Ordinal.omega()
  expect parse("1000").pow(Ordinal.omega(), max_size: 0) fails TooLarge { max_size: 0 }
  expect Ordinal.omega().pow(trillion, max_size: 1) == parse("w^1000000000000")
  expect Ordinal.one().pow(trillion, max_size: 0) == Ordinal.one()
}

test "a short power's long terms don't count against a small max_size" {
  rest = "w^4 + w^3 + w^2 + w + 1"
  base = parse("w^(w^5 + {rest}) + 1")
  expect base.pow(parse("2"), max_size: 3) == parse("w^(w^5*2 + {rest}) + w^(w^5 + {rest}) + 1")
  expect base.pow(parse("2"), max_size: 2) fails TooLarge { max_size: 2 }
}

// Each factor adds a length of 1,000 to the 1 of the last term, by its exponent's width, by its
// depth, or by its digits.
test "an infinite base's power may be a million long, or twice max_size" {
  set_time_limit(120s)
  base = each(
    Ordinal.omega_to(from_tuple(List.filled(500, 1))),
    parse("w^".repeat(999) + "2"),
    Ordinal.omega().mul(Ordinal.from_nat(Nat.from_u64(1).shl(998 * 64 - 1))),
  ).add(Ordinal.one())

  expect base.pow(parse("999"), max_size: 1000).terms().size == 1000
  expect base.pow(parse("1000"), max_size: 500_000) fails TooLarge { max_size: 500_000 }
  expect base.pow(parse("1000"), max_size: 500_001).terms().size == 1001
}

test "length limits even a first power, but no power of a finite base" {
  set_time_limit(120s)

  // Its length is 1,200,000.
  long = Ordinal.omega_to(from_tuple(List.filled(600_000, 1)))
  expect long.pow(Ordinal.one(), max_size: 600_000) == long
  expect long.pow(Ordinal.one(), max_size: 599_999) fails TooLarge { max_size: 599_999 }
  expect parse("2").pow(long, max_size: 1) == Ordinal.omega_to(long)
}

test "a power is the product of its factors, whatever their size" (a: LargeSample) {
  set_time_limit(120s)
  base = a.ordinal()
  expect base.pow(parse("w + 3"), system.no_limit)
    == base.pow(Ordinal.omega(), system.no_limit).mul(base).mul(base).mul(base)
}
