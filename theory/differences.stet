// Differences of ordinals, such as w - 2, which are to the ordinals as integers are to counts.
//
// A rule is checked with floor + x for each variable. But the natural sum of 2 and an ordinal is
// never w, so for that to cover every expression, x has to range over these.

import ./forms { Form, is_less, is_normal, is_signed, order_is_total, order_of }
import ./natural { merged, merged_is_commutative, merged_keeps_order }
import ./natural_products {
  multiplied, multiplied_is_commutative, scaled_by, scaled_distributes, sums_regroup,
}

// The sign of the first coefficient that isn't 0.
pub spec fn sign_of(a: Form) -> Int {
  claim -1 <= result <= 1

  :term(_, c, rest) = a else return 0
  if c > 0 { 1 } else if c < 0 { -1 } else { sign_of(rest) }
}

pub spec fn negated(a: Form) -> Form { scaled_by(:zero, -1, a) }

pub spec fn difference(a: Form, b: Form) -> Form { merged(a, negated(b)) }

// Compares two signed forms. They're level if they differ only in terms whose coefficient is 0.
pub spec fn signed_order(a: Form, b: Form) -> Int {
  opaque

  claim -1 <= result <= 1

  sign_of(difference(a, b))
}

pub proof fn sign_of_sum(a: Form, b: Form) {
  claim if sign_of(a) == 0 { sign_of(merged(a, b)) == sign_of(b) }
  claim if sign_of(b) == 0 or sign_of(b) == sign_of(a) { sign_of(merged(a, b)) == sign_of(a) }

  if a is :term(_, _, a_rest) and b is :term(_, _, b_rest) {
    sign_of_sum(a_rest, b_rest)
    sign_of_sum(a_rest, b)
    sign_of_sum(a, b_rest)
  }
}

proof fn scaled_by_zero(e: Form, a: Form) { claim sign_of(scaled_by(e, 0, a)) == 0 }

proof fn first_terms_multiply(a: Form, b: Form) {
  require is_signed(a), is_signed(b)
  claim if a is :term(e, c, _) and b is :term(f, d, _) {
    multiplied(a, b) is :term(exponent, coefficient, _)
      and exponent == merged(e, f)
      and coefficient == c * d
  }

  if a is :term(e, _, rest) and b is :term(f, _, _) and rest is :term(g, _, _) {
    first_terms_multiply(rest, b)
    natural_products.sums_keep_order(g, f, e, f)
  }
}

pub proof fn sign_of_product(a: Form, b: Form) {
  require is_signed(a), is_signed(b)
  claim sign_of(multiplied(a, b)) == sign_of(a) * sign_of(b)

  multiplied_is_commutative(a, b)
  if a is :term(e, c, a_rest) and b is :term(f, d, b_rest) {
    if c == 0 {
      sign_of_product(a_rest, b)
      scaled_by_zero(e, b)
      sign_of_sum(scaled_by(e, 0, b), multiplied(a_rest, b))
    } else if d == 0 {
      sign_of_product(a, b_rest)
      sign_of_sum(scaled_by(f, 0, a), multiplied(b_rest, a))
    } else {
      first_terms_multiply(a, b)
    }
  }
}

pub proof fn signed_order_extends_order(a: Form, b: Form) {
  require is_normal(a), is_normal(b)
  claim signed_order(a, b) == order_of(a, b)

  if a is :term(e, _, a_rest) and b is :term(f, _, b_rest) {
    order_is_total(e, f)
    signed_order_extends_order(a_rest, b_rest)
  }
}

pub proof fn is_level_with_itself(a: Form) {
  claim signed_order(a, a) == 0

  if a is :term(_, _, rest) { is_level_with_itself(rest) }
}

pub proof fn signed_order_is_transitive(a: Form, b: Form, c: Form) {
  claim if signed_order(a, b) >= 0 and signed_order(b, c) >= 0 {
    signed_order(a, c) == max(signed_order(a, b), signed_order(b, c))
  }

  is_level_with_itself(b)
  merged_is_commutative(b, negated(c))
  sums_regroup(a, negated(b), negated(c), b)
  sign_of_sum(difference(a, b), difference(b, c))
  sign_of_sum(difference(a, c), difference(b, b))
}

pub proof fn signed_order_reverses(a: Form, b: Form) {
  claim signed_order(a, b) == -signed_order(b, a)

  is_level_with_itself(a)
  is_level_with_itself(b)
  merged_is_commutative(b, negated(a))
  merged_is_commutative(b, negated(b))
  sums_regroup(a, negated(b), negated(a), b)
  sign_of_sum(difference(a, b), difference(b, a))
  sign_of_sum(difference(a, a), difference(b, b))
}

pub proof fn comparing_sums(a: Form, b: Form, c: Form, d: Form) {
  require is_signed(c), is_signed(d)
  claim if signed_order(a, c) >= 0 and signed_order(b, d) >= 0 {
    signed_order(merged(a, b), merged(c, d)) == max(signed_order(a, c), signed_order(b, d))
  }

  scaled_distributes(:zero, -1, c, d)
  sums_regroup(a, b, negated(c), negated(d))
  sign_of_sum(difference(a, c), difference(b, d))
}

pub proof fn comparing_products(a: Form, b: Form, factor: Form) {
  require is_signed(a), is_signed(b), is_signed(factor)
  claim signed_order(multiplied(a, factor), multiplied(b, factor))
    == signed_order(a, b) * sign_of(factor)

  natural_products.scaled_product(:zero, -1, b, factor)
  natural_products.sums_multiply(a, negated(b), factor)
  sign_of_product(difference(a, b), factor)
}

pub proof fn products_stay_level(a: Form, b: Form, c: Form, d: Form) {
  require is_signed(a), is_signed(b), is_signed(c), is_signed(d)
  require signed_order(a, c) == 0, signed_order(b, d) == 0
  claim signed_order(multiplied(a, b), multiplied(c, d)) == 0

  comparing_products(a, c, b)
  comparing_products(b, d, c)
  multiplied_is_commutative(b, c)
  signed_order_is_transitive(multiplied(a, b), multiplied(c, b), multiplied(c, d))
}

pub proof fn adding_the_difference(a: Form, floor: Form) {
  require is_signed(a)
  claim signed_order(merged(floor, difference(a, floor)), a) == 0

  sums_regroup(:zero, floor, a, negated(floor))
  is_level_with_itself(floor)
  comparing_sums(a, difference(floor, floor), a, :zero)
}

pub proof fn one_more_is_greater(a: Form, b: Form) {
  require is_signed(b)
  claim if signed_order(a, merged(b, forms.one())) >= 0 { signed_order(a, b) > 0 }

  is_level_with_itself(b)
  comparing_sums(b, forms.one(), b, :zero)
  signed_order_is_transitive(a, merged(b, forms.one()), b)
}
