// The natural sum. Its laws come from reading a form as a count for each exponent.

import ./forms {
  Form, is_below_power, is_less, is_normal, is_signed, order_is_total, order_is_transitive,
}

pub spec fn coefficient_of(a: Form, exponent: Form) -> Int {
  :term(e, c, rest) = a else return 0
  (if e == exponent { c } else { 0 }) + coefficient_of(rest, exponent)
}

// The natural sum keeps every term of both.
pub spec fn merged(a: Form, b: Form) -> Form {
  :term(e, c, a_rest) = a else return b
  :term(f, d, b_rest) = b else return a
  if e == f { return :term(e, c + d, merged(a_rest, b_rest)) }
  if is_less(f, e) { :term(e, c, merged(a_rest, b)) } else { :term(f, d, merged(a, b_rest)) }
}

pub spec fn agree_above(a: Form, b: Form, exponent: Form) -> Bool {
  every higher: Form {
    if is_less(exponent, higher) { coefficient_of(a, higher) == coefficient_of(b, higher) }
  }
}

pub proof fn merged_is_normal(a: Form, b: Form) {
  require is_normal(a), is_normal(b)

  about merged(a, b)
  claim is_normal(merged(a, b))

  if a is :term(e, _, a_rest) and b is :term(f, _, b_rest) {
    order_is_total(e, f)
    if e == f {
      merged_is_normal(a_rest, b_rest)
    } else if is_less(f, e) {
      merged_is_normal(a_rest, b)
    } else {
      merged_is_normal(a, b_rest)
    }
  }
}

pub proof fn merged_is_signed(a: Form, b: Form) {
  require is_signed(a), is_signed(b)

  about merged(a, b)
  claim is_signed(merged(a, b))

  if a is :term(e, _, a_rest) and b is :term(f, _, b_rest) {
    order_is_total(e, f)
    merged_is_signed(a_rest, b_rest)
    merged_is_signed(a_rest, b)
    merged_is_signed(a, b_rest)
  }
}

pub proof fn nothing_above(a: Form, bound: Form, exponent: Form) {
  require is_normal(a), is_below_power(a, bound), not is_less(exponent, bound)
  claim coefficient_of(a, exponent) == 0

  if a is :term(e, _, rest) {
    order_is_transitive(exponent, e, bound)
    nothing_above(rest, e, exponent)
  }
}

// The highest exponent at which two forms have different coefficients, if a is the smaller.
pub spec fn highest_difference(a: Form, b: Form) -> Form {
  :term(f, d, b_rest) = b else return :zero
  if a is :term(e, c, a_rest) and e == f and c == d {
    highest_difference(a_rest, b_rest)
  } else {
    f
  }
}

pub proof fn smaller_has_fewer(a: Form, b: Form) {
  spec exponent = highest_difference(a, b)

  require is_normal(a), is_normal(b), is_less(a, b)

  claim coefficient_of(a, exponent) < coefficient_of(b, exponent) and agree_above(a, b, exponent)

  if b is :term(f, d, b_rest) {
    if a is :term(e, c, a_rest) and e == f and c == d {
      smaller_has_fewer(a_rest, b_rest)
    } else {
      prove every higher: Form {
        if higher == f or is_less(f, higher) {
          coefficient_of(b_rest, higher) == 0
            and coefficient_of(a, higher) == if a is :term(e, c, _) and e == higher { c } else { 0 }
        }
      } by {
        order_is_total(f, higher)
        nothing_above(b_rest, f, higher)
        if a is :term(e, _, a_rest) { order_is_transitive(higher, e, f) }
      }

      prove every higher: Form {
        if is_less(f, higher) {
          coefficient_of(a, higher) == 0 and coefficient_of(b, higher) == 0
        }
      }
    }
  }
}

pub proof fn fewer_is_smaller(a: Form, b: Form, exponent: Form) {
  require is_normal(a), is_normal(b), agree_above(a, b, exponent)
  require coefficient_of(a, exponent) < coefficient_of(b, exponent)
  claim is_less(a, b)

  order_is_total(a, b)
  if is_less(b, a) {
    smaller_has_fewer(b, a)
    order_is_total(exponent, highest_difference(b, a))
  }
}

pub proof fn coefficients_decide(a: Form, b: Form) {
  require is_normal(a), is_normal(b)
  require every exponent: Form { coefficient_of(a, exponent) == coefficient_of(b, exponent) }
  claim a == b

  order_is_total(a, b)
  if is_less(a, b) { smaller_has_fewer(a, b) }
  if is_less(b, a) { smaller_has_fewer(b, a) }
}

// All that the laws below need to know about a natural sum.
pub proof fn merging(a: Form, b: Form) {
  require is_normal(a), is_normal(b)
  claim is_normal(merged(a, b))
  claim every exponent: Form {
    coefficient_of(merged(a, b), exponent)
      == coefficient_of(a, exponent) + coefficient_of(b, exponent)
  }
}

pub proof fn merged_is_commutative(a: Form, b: Form) {
  claim merged(a, b) == merged(b, a)

  if a is :term(e, _, a_rest) and b is :term(f, _, b_rest) {
    order_is_total(e, f)
    merged_is_commutative(a_rest, b_rest)
    merged_is_commutative(a_rest, b)
    merged_is_commutative(a, b_rest)
  }
}

pub proof fn merged_is_associative(a: Form, b: Form, c: Form) {
  claim merged(merged(a, b), c) == merged(a, merged(b, c))
  decreases forms.weight(a) + forms.weight(b) + forms.weight(c)

  if a is :term(e, _, a_rest) and b is :term(f, _, b_rest) and c is :term(g, _, c_rest) {
    order_is_total(e, f)
    order_is_transitive(e, f, g)
    higher = if is_less(e, f) { f } else { e }
    highest = if is_less(higher, g) { g } else { higher }
    merged_is_associative(
      if e == highest { a_rest } else { a },
      if f == highest { b_rest } else { b },
      if g == highest { c_rest } else { c },
    )
  }
}

pub proof fn merged_keeps_order(a: Form, b: Form, c: Form) {
  require is_normal(a), is_normal(b), is_normal(c), is_less(b, c)
  claim is_less(merged(a, b), merged(a, c))

  merging(a, b)
  merging(a, c)
  smaller_has_fewer(b, c)
  fewer_is_smaller(merged(a, b), merged(a, c), highest_difference(b, c))
}
