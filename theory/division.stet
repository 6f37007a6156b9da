// Ordinal division, and why it undoes multiplication.

import ./forms { Form, finite, is_less, is_normal, one, order_is_total, order_is_transitive }
import ./products { times }
import ./sums { minus, plus }

// Each term of a that's above b's first gives one term of the quotient.
pub spec fn quotient_of(a: Form, b: Form) -> Form {
  :term(e, c, a_rest) = a else return :zero
  :term(f, d, b_rest) = b else return :zero
  if d <= 0 or is_less(e, f) { return :zero }
  if e != f { return :term(minus(e, f), c, quotient_of(a_rest, b)) }
  finite(if c % d == 0 and is_less(a_rest, b_rest) { c / d - 1 } else { c / d })
}

pub proof fn quotient_is_normal(a: Form, b: Form) {
  require is_normal(a), is_normal(b)
  claim is_normal(quotient_of(a, b))
  claim if quotient_of(a, b) is :term(g, _, _) {
    a is :term(e, _, _) and b is :term(f, _, _) and plus(f, g) == e
  }

  if a is :term(e, _, a_rest) and b is :term(f, _, _) and not is_less(e, f) {
    sums.plus_undoes_minus(e, f)
    quotient_is_normal(a_rest, b)
    if quotient_of(a_rest, b) is :term(next, _, _) { sums.plus_keeps_order(f, next, minus(e, f)) }
  }
}

// The quotient's copies of b fit in a, and leave too little for another.
pub proof fn quotient_fits(a: Form, b: Form) {
  require is_normal(a), is_normal(b), b != :zero
  claim not is_less(a, times(b, quotient_of(a, b)))
  claim is_less(minus(a, times(b, quotient_of(a, b))), b)

  if a is :term(e, c, a_rest) and b is :term(f, d, b_rest) {
    if e == f {
      finite_quotient_fits(e, c, a_rest, d, b_rest)
    } else if not is_less(e, f) {
      sums.plus_undoes_minus(e, f)
      quotient_fits(a_rest, b)
    }
  }
}

// The same, where a and b begin with the same exponent.
proof fn finite_quotient_fits(e: Form, c: Int, a_rest: Form, d: Int, b_rest: Form) {
  spec a = Form.term(e, c, a_rest)
  spec b = Form.term(e, d, b_rest)

  require is_normal(a), is_normal(b)

  claim not is_less(a, times(b, quotient_of(a, b)))
  claim is_less(minus(a, times(b, quotient_of(a, b))), b)

  if c % d == 0 and not is_less(a_rest, b_rest) {
    sums.plus_undoes_minus(a_rest, b_rest)
    if a_rest is :term(next, _, _) and minus(a_rest, b_rest) is :term(g, _, _) {
      order_is_transitive(g, next, e)
    }
  }
}

// No other quotient and remainder rebuild the same dividend.
pub proof fn quotient_is_unique(b: Form, q: Form, r: Form) {
  spec a = plus(times(b, q), r)

  require is_normal(b), is_normal(q), is_normal(r), is_less(r, b)

  claim quotient_of(a, b) == q and minus(a, times(b, q)) == r

  products.times_is_normal(b, q)
  sums.plus_is_normal(times(b, q), r)
  found = quotient_of(a, b)
  left = minus(a, times(b, found))
  quotient_is_normal(a, b)
  quotient_fits(a, b)
  sums.plus_undoes_minus(a, times(b, found))
  order_is_total(q, found)
  if is_less(q, found) { quotient_outweighs_remainder(b, q, r, found, left) }
  if is_less(found, q) { quotient_outweighs_remainder(b, found, left, q, r) }
  sums.plus_keeps_order(times(b, q), r, left)
}

// If high is low + gap, then b*high is b*low + b*gap, and b*gap is more than any remainder.
pub proof fn quotient_outweighs_remainder(b: Form, low: Form, r: Form, high: Form, s: Form) {
  require is_normal(b), is_normal(low), is_normal(r), is_normal(high), is_normal(s)
  require is_less(r, b), is_less(low, high)
  claim is_less(plus(times(b, low), r), plus(times(b, high), s))

  gap = minus(high, low)
  order_is_total(low, high)
  sums.plus_undoes_minus(high, low)
  products.times_is_normal(b, low)
  if gap != one() { products.times_keeps_order(b, one(), gap) }
  order_is_transitive(r, b, times(b, gap))
  sums.plus_keeps_order(times(b, gap), :zero, s)
  order_is_transitive(r, times(b, gap), plus(times(b, gap), s))
  products.times_distributes(b, low, gap)
  sums.plus_is_associative(times(b, low), times(b, gap), s)
  sums.plus_is_normal(times(b, gap), s)
  sums.plus_keeps_order(times(b, low), r, plus(times(b, gap), s))
}
