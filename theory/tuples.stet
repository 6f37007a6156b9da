// The ordinals of tuples, and why they keep the tuples' own order.

import ./forms { Form, finite, is_below_power, is_less, is_normal, omega_to, order_is_total }
import ./products { times }
import ./sums { minus, plus }

// (a, b, c) is w^2*a + w*b + c.
pub spec fn tuple_form(parts: [Int]) -> Form {
  claim is_normal(result) and is_below_power(result, finite(parts.size))

  if parts.size == 0 { return :zero }
  rest = tuple_form(parts[1..])
  if parts[0] > 0 { :term(finite(parts.size - 1), parts[0], rest) } else { rest }
}

pub spec fn is_smaller_tuple(a: [Int], b: [Int]) -> Bool {
  if a.size == 0 or b.size == 0 { return false }
  if a[0] == b[0] { is_smaller_tuple(a[1..], b[1..]) } else { a[0] < b[0] }
}

pub proof fn tuple_order_is_exact(a: [Int], b: [Int]) {
  require a.size == b.size, every part in a { part >= 0 }, every part in b { part >= 0 }
  claim is_less(tuple_form(a), tuple_form(b)) == is_smaller_tuple(a, b)
  claim (tuple_form(a) == tuple_form(b)) == (a == b)

  if a.size > 0 { tuple_order_is_exact(a[1..], b[1..]) }
}

// The same formula for parts that are ordinals, with the ordinary product and sum.
pub spec fn ordinal_tuple_form(parts: [Form]) -> Form {
  if parts.size == 0 { return :zero }
  plus(times(omega_to(finite(parts.size - 1)), parts[0]), ordinal_tuple_form(parts[1..]))
}

pub spec fn are_finite(parts: [Form]) -> Bool {
  every part in parts { is_normal(part) and part is :zero | :term(:zero, _, :zero) }
}

// Each finite part is a term of its own, unless it's 0.
pub proof fn finite_parts_are_terms(parts: [Form]) {
  claim if are_finite(parts) {
    is_normal(ordinal_tuple_form(parts))
      and is_below_power(ordinal_tuple_form(parts), finite(parts.size))
  }

  claim if are_finite(parts) and parts.size > 0 {
    rest = ordinal_tuple_form(parts[1..])
    ordinal_tuple_form(parts)
      == if parts[0] is :term(_, c, _) { :term(finite(parts.size - 1), c, rest) } else { rest }
  }

  if parts.size > 0 { finite_parts_are_terms(parts[1..]) }
}

pub proof fn numbers_agree(numbers: [Int], parts: [Form]) {
  require parts.size == numbers.size, every at in 0..parts.size { parts[at] == finite(numbers[at]) }
  claim ordinal_tuple_form(parts) == tuple_form(numbers)

  if parts.size > 0 { numbers_agree(numbers[1..], parts[1..]) }
}

pub spec fn is_smaller_ordinal_tuple(a: [Form], b: [Form]) -> Bool {
  if a.size == 0 or b.size == 0 { return false }
  if a[0] == b[0] { is_smaller_ordinal_tuple(a[1..], b[1..]) } else { is_less(a[0], b[0]) }
}

// If b is a + gap, then w^e*b is w^e*a + w^e*gap, and no rest that's below w^e makes up for that.
proof fn higher_place_decides(e: Form, a: Form, a_rest: Form, b: Form, b_rest: Form) {
  require is_normal(e), is_normal(a), is_normal(a_rest), is_normal(b), is_normal(b_rest)
  require is_less(a, b), is_below_power(a_rest, e)
  claim is_less(plus(times(omega_to(e), a), a_rest), plus(times(omega_to(e), b), b_rest))

  gap = minus(b, a)
  order_is_total(a, b)
  sums.plus_undoes_minus(b, a)
  products.times_distributes(omega_to(e), a, gap)
  products.times_is_normal(omega_to(e), a)
  shared = times(omega_to(e), a)
  gain = times(omega_to(e), gap)
  sums.plus_is_associative(shared, gain, b_rest)
  sums.plus_is_normal(gain, b_rest)
  sums.plus_keeps_order(shared, a_rest, plus(gain, b_rest))
  if gap is :term(f, _, _) { sums.plus_keeps_order(e, :zero, f) }
  if a_rest is :term(g, _, _) and gain is :term(h, _, _) { forms.order_is_transitive(g, e, h) }

  // The gap isn't 0, so the gain is at least w^e.
  prove is_less(a_rest, gain)
  forms.order_is_transitive(a_rest, gain, plus(gain, b_rest))
}

pub proof fn ordinal_tuple_order_is_exact(a: [Form], b: [Form]) {
  require a.size == b.size
  require a.size == 0 or (is_normal(a[0]) and are_finite(a[1..]))
  require b.size == 0 or (is_normal(b[0]) and are_finite(b[1..]))
  claim is_less(ordinal_tuple_form(a), ordinal_tuple_form(b)) == is_smaller_ordinal_tuple(a, b)
  claim (ordinal_tuple_form(a) == ordinal_tuple_form(b)) == (a == b)

  if a.size == 0 { return }
  e = finite(a.size - 1)
  a_rest = ordinal_tuple_form(a[1..])
  b_rest = ordinal_tuple_form(b[1..])
  finite_parts_are_terms(a[1..])
  finite_parts_are_terms(b[1..])
  order_is_total(a[0], b[0])
  order_is_total(ordinal_tuple_form(a), ordinal_tuple_form(b))
  if a[0] == b[0] {
    ordinal_tuple_order_is_exact(a[1..], b[1..])
    products.times_is_normal(omega_to(e), a[0])
    sums.plus_keeps_order(times(omega_to(e), a[0]), a_rest, b_rest)
  } else if is_less(a[0], b[0]) {
    higher_place_decides(e, a[0], a_rest, b[0], b_rest)
  } else {
    higher_place_decides(e, b[0], b_rest, a[0], a_rest)
  }
}
