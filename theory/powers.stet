// Ordinal powers, and their laws.

import ./division { quotient_of }
import ./forms { Form, finite, is_less, is_limit, is_normal, omega, omega_to, one }
import ./natural { coefficient_of }
import ./products { one_changes_nothing, times, times_is_associative, times_is_normal }
import ./sums { minus, plus }

// The product of n copies of a.
pub spec fn repeated(a: Form, n: Int) -> Form {
  if n <= 0 { one() } else { times(a, repeated(a, n - 1)) }
}

// If b is w*q + n, then a^b is (a^w)^q * a^n.
pub spec fn raised(a: Form, b: Form) -> Form {
  if b == :zero { return one() }
  if a == :zero or a == one() { return a }
  times(limit_power(a, omegas(b)), repeated(a, units(b)))
}

pub spec fn omegas(b: Form) -> Form { quotient_of(b, omega()) }

pub spec fn units(b: Form) -> Int {
  if minus(b, times(omega(), omegas(b))) is :term(_, n, _) { n } else { 0 }
}

spec fn limit_power(a: Form, q: Form) -> Form { omega_to(times(limit_exponent(a), q)) }

// For an a above 1, a^w is w to this power.
pub spec fn limit_exponent(a: Form) -> Form {
  if a is :term(e, _, _) and e != :zero { times(e, omega()) } else { one() }
}

pub proof fn repeated_is_normal(a: Form, n: Int) {
  require is_normal(a)
  claim is_normal(repeated(a, n))

  if n > 0 {
    repeated_is_normal(a, n - 1)
    times_is_normal(a, repeated(a, n - 1))
  }
}

// w^start, times n copies of a.
pub spec fn repeated_after(start: Form, a: Form, n: Int) -> Form {
  times(omega_to(start), repeated(a, n))
}

// What's left of a without its infinite terms.
pub spec fn finite_part(a: Form) -> Form {
  if a is :term(e, _, rest) and e != :zero { finite_part(rest) } else { a }
}

pub proof fn multiple_has_no_finite_part(q: Form) {
  claim finite_part(times(omega(), q)) == :zero

  if q is :term(_, _, rest) { multiple_has_no_finite_part(rest) }
}

// One step of raising by taking off the last factor.
pub proof fn peeling(start: Form, a: Form, n: Int, scale: Int) {
  spec front = repeated_after(start, a, n)

  require is_normal(start), is_normal(a), n >= 0

  claim is_normal(front)
  claim times(repeated_after(start, a, n + 1), finite(scale))
    == times(front, times(a, finite(scale)))
  claim if a is :term(e, _, _) {
    front is :term(g, _, _) and g == plus(start, times(e, finite(n)))
  }

  repeated_is_normal(a, n)
  repeated_adds(a, n, 1)
  one_changes_nothing(a)
  times_is_normal(omega_to(start), repeated(a, n))

  // Regroup twice, to move the last factor over to the scale.
  times_is_associative(omega_to(start), repeated(a, n), a)
  times_is_associative(front, a, finite(scale))
  if a is :term(e, _, _) { first_exponent_of_repeated(a, e, n) }
}

pub proof fn first_exponent_of_repeated(a: Form, e: Form, n: Int) {
  require is_normal(a), a is :term(first, _, _) and first == e, n >= 0
  claim repeated(a, n) is :term(g, _, _) and g == times(e, finite(n))

  if n > 0 { first_exponent_of_repeated(a, e, n - 1) }
}

pub proof fn exponents_add(a: Form, b: Form, c: Form) {
  require is_normal(a), is_normal(b), is_normal(c)
  claim raised(a, plus(b, c)) == times(raised(a, b), raised(a, c))

  if is_less(one(), a) {
    parts_rebuild(b)
    parts_rebuild(c)
    parts_of_sum(omegas(b), units(b), omegas(c), units(c))
    product_of_parts(a, omegas(b), units(b), omegas(c), units(c))
  } else {
    prove a == :zero or a == one()
  }
}

// If c is b + gap, then a^c is a^b * a^gap, and a^gap is more than 1.
pub proof fn raised_keeps_order(a: Form, b: Form, c: Form) {
  require is_normal(a), is_normal(b), is_normal(c), is_less(one(), a)
  claim if is_less(b, c) { is_less(raised(a, b), raised(a, c)) }

  if is_less(b, c) {
    gap = minus(c, b)
    forms.order_is_total(b, c)
    sums.plus_undoes_minus(c, b)
    exponents_add(a, b, gap)
    raised_is_above_one(a, b)

    // So multiplying by a^gap goes higher.
    raised_is_above_one(a, gap)
    products.times_keeps_order(raised(a, b), one(), raised(a, gap))
  }
}

proof fn raised_is_above_one(a: Form, b: Form) {
  require is_normal(a), is_normal(b), is_less(one(), a)
  claim is_normal(raised(a, b)) and (b == :zero or is_less(one(), raised(a, b)))

  parts_rebuild(b)
  limit_power_is_normal(a, omegas(b))
  repeated_is_normal(a, units(b))
  repeated_is_above_one(a, units(b))
  times_is_normal(limit_power(a, omegas(b)), repeated(a, units(b)))
  product_is_above_one(limit_power(a, omegas(b)), repeated(a, units(b)))
}

proof fn repeated_is_above_one(a: Form, n: Int) {
  require is_normal(a), is_less(one(), a)
  claim n <= 0 or is_less(one(), repeated(a, n))

  if n > 0 { repeated_is_above_one(a, n - 1) }
}

proof fn product_is_above_one(a: Form, b: Form) {
  require is_normal(a), is_normal(b), a != :zero, b != :zero
  claim if is_less(one(), a) or is_less(one(), b) { is_less(one(), times(a, b)) }
}

pub proof fn first_power(a: Form) {
  require is_normal(a)
  claim raised(a, one()) == a
}

// w*q + n
pub spec fn from_parts(q: Form, n: Int) -> Form { plus(times(omega(), q), finite(n)) }

pub proof fn parts_rebuild(b: Form) {
  require is_normal(b)
  claim is_normal(omegas(b)) and units(b) >= 0 and from_parts(omegas(b), units(b)) == b

  division.quotient_is_normal(b, omega())
  division.quotient_fits(b, omega())
  times_is_normal(omega(), omegas(b))
  sums.plus_undoes_minus(b, times(omega(), omegas(b)))
  below_omega_is_finite(minus(b, times(omega(), omegas(b))))
}

pub proof fn units_are_the_finite_term(b: Form) {
  require is_normal(b)
  claim units(b) >= 0 and units(b) == coefficient_of(b, :zero)

  parts_rebuild(b)
  finite_term_of_parts(omegas(b), units(b))
}

proof fn finite_term_of_parts(q: Form, n: Int) {
  require n >= 0
  claim coefficient_of(from_parts(q, n), :zero) == n

  if q is :term(_, _, rest) { finite_term_of_parts(rest, n) }
}

pub proof fn below_omega_is_finite(a: Form) {
  require is_normal(a), is_less(a, omega())
  claim a == :zero or (a is :term(_, n, _) and a == finite(n))
}

// The first number's units are absorbed, unless the second is finite.
proof fn parts_of_sum(p: Form, m: Int, q: Form, n: Int) {
  spec sum = plus(from_parts(p, m), from_parts(q, n))
  spec count = if q == :zero { m + n } else { n }

  require is_normal(p), is_normal(q), m >= 0, n >= 0

  claim omegas(sum) == plus(p, q) and units(sum) == count

  sums.plus_is_associative(times(omega(), p), finite(m), from_parts(q, n))
  prove plus(finite(m), from_parts(q, n)) == from_parts(q, count)
  sums.plus_is_associative(times(omega(), p), times(omega(), q), finite(count))
  products.times_distributes(omega(), p, q)
  sums.plus_is_normal(p, q)
  division.quotient_is_unique(omega(), plus(p, q), finite(count))
}

// The powers absorb one another just as their exponents do.
proof fn product_of_parts(a: Form, p: Form, m: Int, q: Form, n: Int) {
  spec count = if q == :zero { m + n } else { n }

  require is_normal(a), is_less(one(), a), is_normal(p), is_normal(q), m >= 0, n >= 0

  claim times(times(limit_power(a, p), repeated(a, m)), times(limit_power(a, q), repeated(a, n)))
    == times(limit_power(a, plus(p, q)), repeated(a, count))

  limit_power_is_normal(a, p)
  repeated_is_normal(a, m)
  second = times(limit_power(a, q), repeated(a, n))
  times_is_normal(limit_power(a, q), repeated(a, n))
  times_is_associative(limit_power(a, p), repeated(a, m), second)
  prove times(repeated(a, m), second) == times(limit_power(a, q), repeated(a, count)) by {
    if q == :zero {
      one_changes_nothing(repeated(a, count))
      repeated_adds(a, m, n)
    } else {
      limit_power_absorbs(a, m, q)
    }
  }

  times_is_associative(limit_power(a, p), limit_power(a, q), repeated(a, count))
  products.times_distributes(limit_exponent(a), p, q)
}

proof fn limit_power_is_normal(a: Form, q: Form) {
  require is_normal(a), is_normal(q)
  claim is_normal(limit_exponent(a)) and is_normal(limit_power(a, q))

  if a is :term(e, _, _) { times_is_normal(e, omega()) }
}

proof fn repeated_adds(a: Form, m: Int, n: Int) {
  require is_normal(a), m >= 0, n >= 0
  claim times(repeated(a, m), repeated(a, n)) == repeated(a, m + n)

  repeated_is_normal(a, n)
  one_changes_nothing(repeated(a, n))
  if m > 0 {
    repeated_adds(a, m - 1, n)
    times_is_associative(a, repeated(a, m - 1), repeated(a, n))
  }
}

proof fn limit_power_absorbs(a: Form, n: Int, q: Form) {
  require is_normal(a), is_normal(q), a != :zero, q != :zero
  claim times(repeated(a, n), limit_power(a, q)) == limit_power(a, q)

  if n > 0 {
    limit_power_absorbs(a, n - 1, q)

    // Regrouping leaves just one factor to absorb.
    limit_power_is_normal(a, q)
    repeated_is_normal(a, n - 1)
    times_is_associative(a, repeated(a, n - 1), limit_power(a, q))
    if a is :term(e, _, _) { multiples_absorb(e, q) }
  }
}

// e + e*w*q is e*w*q, since 1 + w*q is w*q.
proof fn multiples_absorb(e: Form, q: Form) {
  spec multiple = times(times(e, omega()), q)

  require is_normal(e), is_normal(q), q != :zero

  claim plus(e, multiple) == multiple

  times_is_associative(e, omega(), q)
  times_is_normal(omega(), q)
  products.times_distributes(e, one(), times(omega(), q))
  prove plus(one(), times(omega(), q)) == times(omega(), q)
}
