// Ordinal multiplication, and its laws.

import ./forms { Form, is_less, is_normal, one, order_is_total }
import ./sums { minus, plus }

// An infinite term of b sees only a's first exponent, and a finite one scales a's first term.
pub spec fn times(a: Form, b: Form) -> Form {
  :term(e, c, a_rest) = a else return :zero
  :term(f, d, b_rest) = b else return :zero
  if f == :zero { :term(e, c * d, a_rest) } else { :term(plus(e, f), d, times(a, b_rest)) }
}

pub proof fn times_is_normal(a: Form, b: Form) {
  require is_normal(a), is_normal(b)
  claim is_normal(times(a, b))

  if a is :term(e, _, _) and b is :term(f, _, b_rest) {
    times_is_normal(a, b_rest)
    sums.plus_is_normal(e, f)
    if b_rest is :term(next, _, _) { sums.plus_keeps_order(e, next, f) }
  }
}

pub proof fn one_changes_nothing(a: Form) {
  require is_normal(a)
  claim times(one(), a) == a and times(a, one()) == a

  if a is :term(_, _, rest) { one_changes_nothing(rest) }
}

pub proof fn times_distributes(a: Form, b: Form, c: Form) {
  require is_normal(a), is_normal(b), is_normal(c)
  claim times(a, plus(b, c)) == plus(times(a, b), times(a, c))

  if a is :term(e, _, _) and b is :term(f, _, b_rest) and c is :term(g, _, _) {
    sums.plus_keeps_order(e, f, g)
    times_distributes(a, b_rest, c)
  }
}

pub proof fn times_is_associative(a: Form, b: Form, c: Form) {
  require is_normal(a), is_normal(b), is_normal(c)
  claim times(times(a, b), c) == times(a, times(b, c))

  if a is :term(e, _, _) and b is :term(f, _, _) and c is :term(g, _, c_rest) {
    sums.plus_is_associative(e, f, g)
    times_is_associative(a, b, c_rest)
  }
}

// If c is b + gap, then a*c is a*b + a*gap.
pub proof fn times_keeps_order(a: Form, b: Form, c: Form) {
  require is_normal(a), is_normal(b), is_normal(c), a != :zero, is_less(b, c)
  claim is_less(times(a, b), times(a, c))

  gap = minus(c, b)
  order_is_total(b, c)
  sums.plus_undoes_minus(c, b)
  times_distributes(a, b, gap)

  // a*gap isn't 0, so adding it goes higher.
  times_is_normal(a, b)
  times_is_normal(a, gap)
  sums.plus_keeps_order(times(a, b), :zero, times(a, gap))
}
