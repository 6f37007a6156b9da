// Ordinal addition, the subtraction that undoes it, and their laws.

import ./forms { Form, is_below_power, is_less, is_normal, order_is_total, order_is_transitive }

// The terms of a that are smaller than b's first are absorbed.
pub spec fn plus(a: Form, b: Form) -> Form {
  :term(f, d, b_rest) = b else return a
  :term(e, c, a_rest) = a else return b
  if e == f { return :term(e, c + d, b_rest) }
  if is_less(e, f) { b } else { :term(e, c, plus(a_rest, b)) }
}

// What's left of a after its beginning b, if b is at most a.
pub spec fn minus(a: Form, b: Form) -> Form {
  claim if a == b { result == :zero }

  :term(e, c, a_rest) = a else return a
  :term(f, d, b_rest) = b else return a
  if e != f { a } else if c != d { :term(e, c - d, a_rest) } else { minus(a_rest, b_rest) }
}

pub proof fn plus_is_normal(a: Form, b: Form) {
  require is_normal(a), is_normal(b)
  claim is_normal(plus(a, b))

  if a is :term(e, _, a_rest) and b is :term(f, _, _) {
    order_is_total(e, f)
    plus_is_normal(a_rest, b)
  }
}

pub proof fn plus_is_associative(a: Form, b: Form, c: Form) {
  claim plus(plus(a, b), c) == plus(a, plus(b, c))

  if a is :term(e, _, a_rest) and b is :term(f, _, _) and c is :term(g, _, _) {
    order_is_total(e, f)
    order_is_transitive(e, f, g)
    plus_is_associative(a_rest, b, c)
  }
}

proof fn plus_is_rising(a: Form, b: Form, c: Form) {
  require is_normal(a), is_normal(b), is_normal(c), is_less(b, c)
  claim is_less(plus(a, b), plus(a, c))

  if a is :term(e, _, a_rest) and c is :term(g, _, _) {
    plus_is_rising(a_rest, b, c)
    if b is :term(f, _, _) { order_is_transitive(e, f, g) }
  }
}

pub proof fn plus_keeps_order(a: Form, b: Form, c: Form) {
  require is_normal(a), is_normal(b), is_normal(c)
  claim is_less(plus(a, b), plus(a, c)) == is_less(b, c)
  claim (plus(a, b) == plus(a, c)) == (b == c)

  order_is_total(b, c)
  order_is_total(plus(a, b), plus(a, c))
  if is_less(b, c) { plus_is_rising(a, b, c) }
}

pub proof fn plus_undoes_minus(a: Form, b: Form) {
  require is_normal(a), is_normal(b), not is_less(a, b)
  claim is_normal(minus(a, b)) and plus(b, minus(a, b)) == a
  claim if a is :term(e, _, _) {
    minus(a, b) is :zero or (minus(a, b) is :term(g, _, _) and (g == e or is_less(g, e)))
  }

  if a is :term(e, c, a_rest) and b is :term(f, d, b_rest) {
    order_is_total(e, f)
    if e == f and c == d {
      plus_undoes_minus(a_rest, b_rest)
      if a_rest is :term(next, _, _) and minus(a, b) is :term(g, _, _) {
        order_is_transitive(g, next, e)
        order_is_total(g, e)
      }
    }
  }
}
