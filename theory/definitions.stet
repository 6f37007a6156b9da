// Why the formulas for normal forms are the usual arithmetic. That's defined by what it does at 0,
// at the next ordinal and at a limit, where it takes the least bound of its answers on the way
// there.

import big { power }
import ./division { quotient_of }
import ./forms {
  Form, finite, is_less, is_limit, is_normal, omega, omega_to, one, order_is_total,
  order_is_transitive,
}
import ./powers { from_parts, limit_exponent, omegas, raised, repeated, units }
import ./products { times, times_is_normal }
import ./sizes
import ./sums { minus, plus }

pub spec fn next(a: Form) -> Form { plus(a, one()) }

// Whether a is an ordinal on the way to b.
pub spec fn precedes(a: Form, b: Form) -> Bool { is_normal(a) and is_less(a, b) }

pub proof fn nothing_comes_before_next(a: Form, b: Form) {
  require is_normal(a), is_normal(b)
  claim is_less(a, next(a)) and not is_limit(next(a))
  claim if is_less(a, b) { next(a) == b or is_less(next(a), b) }

  if a is :term(_, _, a_rest) {
    nothing_comes_before_next(a_rest, if b is :term(_, _, b_rest) { b_rest } else { b })
  }
}

pub spec fn previous(a: Form) -> Form {
  :term(e, c, rest) = a else return a
  if e == :zero { finite(c - 1) } else { :term(e, c, previous(rest)) }
}

pub proof fn has_previous(a: Form) {
  require is_normal(a), a != :zero, not is_limit(a)
  claim is_normal(previous(a)) and next(previous(a)) == a

  if a is :term(e, _, rest) and e != :zero { has_previous(rest) }
}

// Each of these three gives an operand with which a's sum, product or power is more than c.
pub spec fn addend_past(a: Form, c: Form) -> Form {
  if is_less(c, a) { :zero } else { next(minus(c, a)) }
}

pub spec fn factor_past(a: Form, c: Form) -> Form { next(quotient_of(c, a)) }

pub spec fn exponent_past(a: Form, c: Form) -> Form {
  :term(g, k, _) = c else return :zero
  from_parts(
    quotient_of(g, limit_exponent(a)),
    count_past(a, remainder_of(g, limit_exponent(a)), k),
  )
}

// Enough copies of a that their product passes every ordinal that begins with w^r*k.
spec fn count_past(a: Form, r: Form, k: Int) -> Int {
  if a is :term(e, _, _) and e != :zero and factor_past(e, r) is :term(_, n, _) { n } else { k }
}

spec fn remainder_of(a: Form, b: Form) -> Form { minus(a, times(b, quotient_of(a, b))) }

pub proof fn plus_is_continuous(a: Form, limit: Form, c: Form) {
  require is_normal(a), is_normal(limit), is_limit(limit), precedes(c, plus(a, limit))
  claim precedes(addend_past(a, c), limit) and is_less(c, plus(a, addend_past(a, c)))

  if not is_less(c, a) {
    gap = minus(c, a)
    sums.plus_undoes_minus(c, a)
    sums.plus_keeps_order(a, gap, limit)
    nothing_comes_before_next(gap, limit)
    sums.plus_is_normal(gap, one())
  }
}

pub proof fn times_is_continuous(a: Form, limit: Form, c: Form) {
  require is_normal(a), is_normal(limit), is_limit(limit), precedes(c, times(a, limit))
  claim precedes(factor_past(a, c), limit) and is_less(c, times(a, factor_past(a, c)))

  q = quotient_of(c, a)
  dividing_below(a, limit, c)
  nothing_comes_before_next(q, limit)
  sums.plus_is_normal(q, one())
  products.times_distributes(a, q, one())
  sums.plus_keeps_order(times(a, q), remainder_of(c, a), a)
}

// What's below a*b is a*q + r, for a q below b and an r below a.
proof fn dividing_below(a: Form, b: Form, c: Form) {
  spec q = quotient_of(c, a)
  spec r = remainder_of(c, a)

  require is_normal(a), is_normal(b), precedes(c, times(a, b))

  claim precedes(q, b) and precedes(r, a) and is_normal(times(a, q)) and plus(times(a, q), r) == c

  division.quotient_is_normal(c, a)
  division.quotient_fits(c, a)
  times_is_normal(a, q)
  sums.plus_undoes_minus(c, times(a, q))
  order_is_total(q, b)
  if is_less(b, q) {
    products.times_keeps_order(a, b, q)
    order_is_transitive(c, times(a, b), times(a, q))
  }
}

pub proof fn raised_is_continuous(a: Form, limit: Form, c: Form) {
  require is_normal(a), is_normal(limit), is_limit(limit), precedes(c, raised(a, limit))
  claim precedes(exponent_past(a, c), limit) and is_less(c, raised(a, exponent_past(a, c)))

  if c is :term(g, k, rest) {
    step = limit_exponent(a)
    raised_to_limit(a, limit)
    dividing_below(step, omegas(limit), g)
    p = quotient_of(g, step)
    r = remainder_of(g, step)
    n = count_past(a, r, k)
    copies_pass(a, times(step, p), r, k, rest)
    raised_to_parts(a, p, n)
    division.quotient_outweighs_remainder(omega(), p, finite(n), omegas(limit), :zero)
  }
}

proof fn raised_to_limit(a: Form, limit: Form) {
  require is_less(one(), a), is_normal(limit), is_limit(limit)
  claim is_normal(omegas(limit)) and times(omega(), omegas(limit)) == limit
  claim raised(a, limit) == omega_to(times(limit_exponent(a), omegas(limit)))

  powers.parts_rebuild(limit)
}

proof fn raised_to_parts(a: Form, p: Form, n: Int) {
  require is_less(one(), a), is_normal(p), n >= 0
  claim is_normal(from_parts(p, n))
  claim raised(a, from_parts(p, n)) == times(omega_to(times(limit_exponent(a), p)), repeated(a, n))

  times_is_normal(omega(), p)
  sums.plus_is_normal(times(omega(), p), finite(n))
  division.quotient_is_unique(omega(), p, finite(n))
}

proof fn copies_pass(a: Form, shift: Form, r: Form, k: Int, rest: Form) {
  spec n = count_past(a, r, k)

  require is_normal(a), is_less(one(), a), is_normal(shift), precedes(r, limit_exponent(a)), k > 0

  claim n > 0 and is_less(:term(plus(shift, r), k, rest), times(omega_to(shift), repeated(a, n)))

  if a is :term(:zero, base, _) {
    prove a == finite(base) and r == :zero
    sizes.repeated_number(base, k)
    power_passes_exponent(base, k)
  } else if a is :term(e, _, _) {
    times_is_continuous(e, omega(), r)
    powers.below_omega_is_finite(factor_past(e, r))
    powers.first_exponent_of_repeated(a, e, n)
    sums.plus_keeps_order(shift, r, times(e, finite(n)))
  }
}

proof fn power_passes_exponent(base: Int, n: Int) {
  require base >= 2
  claim power(base, n) > n

  if n > 0 { power_passes_exponent(base, n - 1) }
}
