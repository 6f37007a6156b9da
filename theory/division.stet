// Ordinal division, and why it undoes multiplication.

import ./forms { Form, finite, is_less, is_normal, order_is_total, order_is_transitive }
import ./products { times }
import ./sums { minus, plus }

// Each term of a that's above b's first gives one term of the quotient.
pub spec fn quotient_of(a: Form, b: Form) -> Form {
  :term(e, c, a_rest) = a else return :zero
  :term(f, d, b_rest) = b else return :zero
  if d <= 0 or is_less(e, f) { return :zero }
  if e != f { return :term(minus(e, f), c, quotient_of(a_rest, b)) }
  finite(if c % d == 0 and is_less(a_rest, b_rest) { c / d - 1 } else { c / d })
}

pub proof fn quotient_is_normal(a: Form, b: Form) {
  require is_normal(a), is_normal(b)
  claim is_normal(quotient_of(a, b))
  claim if quotient_of(a, b) is :term(g, _, _) {
    a is :term(e, _, _) and b is :term(f, _, _) and plus(f, g) == e
  }

  if a is :term(e, _, a_rest) and b is :term(f, _, _) and not is_less(e, f) {
    sums.plus_undoes_minus(e, f)
    quotient_is_normal(a_rest, b)
    if quotient_of(a_rest, b) is :term(next, _, _) { sums.plus_keeps_order(f, next, minus(e, f)) }
  }
}

// The quotient's copies of b fit in a, and leave too little for another.
pub proof fn quotient_fits(a: Form, b: Form) {
  require is_normal(a), is_normal(b), b != :zero
  claim not is_less(a, times(b, quotient_of(a, b)))
  claim is_less(minus(a, times(b, quotient_of(a, b))), b)

  if a is :term(e, c, a_rest) and b is :term(f, d, b_rest) {
    if e == f {
      finite_quotient_fits(e, c, a_rest, d, b_rest)
    } else if not is_less(e, f) {
      sums.plus_undoes_minus(e, f)
      quotient_fits(a_rest, b)
      prove times(b, quotient_of(a, b)) == :term(e, c, times(b, quotient_of(a_rest, b)))
    }
  }
}

// The same, where a and b begin with the same exponent.
proof fn finite_quotient_fits(e: Form, c: Int, a_rest: Form, d: Int, b_rest: Form) {
  spec a = Form.term(e, c, a_rest)
  spec b = Form.term(e, d, b_rest)

  require is_normal(a), is_normal(b)

  claim not is_less(a, times(b, quotient_of(a, b)))
  claim is_less(minus(a, times(b, quotient_of(a, b))), b)

  if c % d == 0 and not is_less(a_rest, b_rest) {
    sums.plus_undoes_minus(a_rest, b_rest)
    if a_rest is :term(next, _, _) and minus(a_rest, b_rest) is :term(g, _, _) {
      order_is_transitive(g, next, e)
    }
  }
}
