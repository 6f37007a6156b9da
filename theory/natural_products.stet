// The natural product, and the laws that let it and the natural sum be used as in school algebra.

import ./forms {
  Form, is_below_power, is_less, is_normal, is_signed, one, order_is_total, order_is_transitive,
}
import ./natural { merged, merged_is_associative, merged_is_commutative, merged_keeps_order }

// The natural product of w^e*c and b.
pub spec fn scaled_by(e: Form, c: Int, b: Form) -> Form {
  :term(f, d, rest) = b else return :zero
  :term(merged(e, f), c * d, scaled_by(e, c, rest))
}

// The natural product multiplies each term of a by each term of b.
pub spec fn multiplied(a: Form, b: Form) -> Form {
  :term(e, c, rest) = a else return :zero
  merged(scaled_by(e, c, b), multiplied(rest, b))
}

pub spec fn is_at_most(a: Form, b: Form) -> Bool { a == b or is_less(a, b) }

pub proof fn first_term_stays(e: Form, c: Int, a: Form, b: Form) {
  require is_below_power(merged(a, b), e)
  claim is_below_power(a, e) and merged(:term(e, c, a), b) == :term(e, c, merged(a, b))

  if b is :term(g, _, _) {
    if a is :term(f, _, _) {
      order_is_total(f, g)
      order_is_transitive(f, g, e)
    }
  }
}

pub proof fn sums_regroup(a: Form, b: Form, c: Form, d: Form) {
  claim merged(merged(a, b), merged(c, d)) == merged(merged(a, c), merged(b, d))

  merged_is_associative(a, b, merged(c, d))
  merged_is_commutative(b, c)
  merged_is_associative(c, b, d)
}

pub proof fn sums_keep_order(a: Form, b: Form, c: Form, d: Form) {
  require is_normal(a), is_normal(b), is_normal(c), is_normal(d), is_at_most(a, c), is_at_most(b, d)
  claim (a == c and b == d) or is_less(merged(a, b), merged(c, d))

  if b != d { merged_keeps_order(a, b, d) }
  merged_is_commutative(a, d)
  order_is_transitive(merged(a, b), merged(a, d), merged(c, d))
}

pub proof fn scaled_is_normal(e: Form, c: Int, b: Form) {
  require is_normal(e), c > 0, is_normal(b)

  about scaled_by(e, c, b)
  claim is_normal(scaled_by(e, c, b))

  if b is :term(f, _, rest) {
    scaled_is_normal(e, c, rest)
    if rest is :term(g, _, _) { merged_keeps_order(e, g, f) }
  }
}

pub proof fn multiplied_is_normal(a: Form, b: Form) {
  require is_normal(a), is_normal(b)

  about multiplied(a, b)
  claim is_normal(multiplied(a, b))

  if a is :term(_, _, rest) { multiplied_is_normal(rest, b) }
}

pub proof fn scaled_is_signed(e: Form, c: Int, b: Form) {
  require is_normal(e), is_signed(b)

  about scaled_by(e, c, b)
  claim is_signed(scaled_by(e, c, b))

  if b is :term(f, _, rest) {
    scaled_is_signed(e, c, rest)
    if rest is :term(g, _, _) { merged_keeps_order(e, g, f) }
  }
}

pub proof fn multiplied_is_signed(a: Form, b: Form) {
  require is_signed(a), is_signed(b)

  about multiplied(a, b)
  claim is_signed(multiplied(a, b))

  if a is :term(_, _, rest) { multiplied_is_signed(rest, b) }
}

pub proof fn scaled_distributes(e: Form, c: Int, a: Form, b: Form) {
  require is_normal(e), is_signed(a), is_signed(b)
  claim scaled_by(e, c, merged(a, b)) == merged(scaled_by(e, c, a), scaled_by(e, c, b))

  if a is :term(f, _, a_rest) and b is :term(g, _, b_rest) {
    order_is_total(f, g)
    order_is_total(merged(e, f), merged(e, g))
    if f == g {
      scaled_distributes(e, c, a_rest, b_rest)
    } else if is_less(g, f) {
      merged_keeps_order(e, g, f)
      scaled_distributes(e, c, a_rest, b)
    } else {
      scaled_distributes(e, c, a, b_rest)
    }
  }
}

pub proof fn multiplied_distributes(a: Form, b: Form, c: Form) {
  require is_signed(a), is_signed(b), is_signed(c)
  claim multiplied(a, merged(b, c)) == merged(multiplied(a, b), multiplied(a, c))

  if a is :term(e, n, rest) {
    multiplied_distributes(rest, b, c)
    scaled_distributes(e, n, b, c)
    sums_regroup(scaled_by(e, n, b), scaled_by(e, n, c), multiplied(rest, b), multiplied(rest, c))
  }
}

proof fn multiplied_by_term(a: Form, e: Form, c: Int) {
  require is_signed(a), is_normal(e)
  claim multiplied(a, :term(e, c, :zero)) == scaled_by(e, c, a)

  if a is :term(f, d, rest) {
    multiplied_by_term(rest, e, c)
    merged_is_commutative(e, f)
  }
}

pub proof fn multiplied_by_zero(a: Form) { claim multiplied(a, :zero) == :zero }

pub proof fn multiplied_is_commutative(a: Form, b: Form) {
  require is_signed(a), is_signed(b)
  claim multiplied(a, b) == multiplied(b, a)

  multiplied_by_zero(a)
  if b is :term(e, c, rest) {
    multiplied_is_commutative(a, rest)
    multiplied_distributes(a, :term(e, c, :zero), rest)
    multiplied_by_term(a, e, c)
  }
}

pub proof fn multiplied_by_one(a: Form) {
  require is_signed(a)
  claim multiplied(one(), a) == a and multiplied(a, one()) == a

  multiplied_is_commutative(a, one())
  if a is :term(_, _, rest) { multiplied_by_one(rest) }
}

pub proof fn sums_multiply(a: Form, b: Form, c: Form) {
  require is_signed(a), is_signed(b), is_signed(c)
  claim multiplied(merged(a, b), c) == merged(multiplied(a, c), multiplied(b, c))

  multiplied_distributes(c, a, b)
  multiplied_is_commutative(c, merged(a, b))
}

proof fn scaled_twice(e: Form, c: Int, f: Form, d: Int, a: Form) {
  require is_normal(e), is_normal(f), is_signed(a)
  claim scaled_by(e, c, scaled_by(f, d, a)) == scaled_by(merged(e, f), c * d, a)

  if a is :term(g, _, rest) {
    scaled_twice(e, c, f, d, rest)
    merged_is_associative(e, f, g)
  }
}

pub proof fn scaled_product(e: Form, c: Int, a: Form, b: Form) {
  require is_normal(e), is_signed(a), is_signed(b)
  claim scaled_by(e, c, multiplied(a, b)) == multiplied(scaled_by(e, c, a), b)

  if a is :term(f, d, rest) {
    scaled_product(e, c, rest, b)
    scaled_distributes(e, c, scaled_by(f, d, b), multiplied(rest, b))
    scaled_twice(e, c, f, d, b)
  }
}

pub proof fn multiplied_is_associative(a: Form, b: Form, c: Form) {
  require is_signed(a), is_signed(b), is_signed(c)
  claim multiplied(multiplied(a, b), c) == multiplied(a, multiplied(b, c))

  if a is :term(e, n, rest) {
    multiplied_is_associative(rest, b, c)
    sums_multiply(scaled_by(e, n, b), multiplied(rest, b), c)
    scaled_product(e, n, b, c)
  }
}

proof fn scaled_keeps_order(e: Form, c: Int, a: Form, b: Form) {
  require is_normal(e), c > 0, is_normal(a), is_normal(b), is_less(a, b)
  claim is_less(scaled_by(e, c, a), scaled_by(e, c, b))

  if a is :term(f, m, a_rest) and b is :term(g, n, b_rest) {
    if f != g {
      merged_keeps_order(e, f, g)
    } else if m == n {
      scaled_keeps_order(e, c, a_rest, b_rest)
    }
  }
}

pub proof fn multiplied_keeps_order(a: Form, b: Form, c: Form) {
  require is_normal(a), is_normal(b), is_normal(c), a != :zero, is_less(b, c)
  claim is_less(multiplied(a, b), multiplied(a, c)) and is_less(multiplied(b, a), multiplied(c, a))

  multiplied_is_commutative(a, b)
  if a is :term(e, n, rest) {
    scaled_keeps_order(e, n, b, c)
    if rest != :zero { multiplied_keeps_order(rest, b, c) }
    sums_keep_order(
      scaled_by(e, n, b),
      multiplied(rest, b),
      scaled_by(e, n, c),
      multiplied(rest, c),
    )
  }
}

pub proof fn products_keep_order(a: Form, b: Form, c: Form, d: Form) {
  require is_normal(a), is_normal(b), is_normal(c), is_normal(d), is_at_most(a, c), is_at_most(b, d)
  claim if c == :zero or d == :zero or (a == c and b == d) {
    multiplied(a, b) == multiplied(c, d)
  } else {
    is_less(multiplied(a, b), multiplied(c, d))
  }

  if a != :zero and b != d { multiplied_keeps_order(a, b, d) }
  if d != :zero and a != c { multiplied_keeps_order(d, a, c) }
  order_is_transitive(multiplied(a, b), multiplied(a, d), multiplied(c, d))
}

// Adding b never takes a below a bound, and nor does multiplying by it, unless it's 0.
pub proof fn bounds_are_kept(bound: Form, a: Form, b: Form) {
  require is_normal(a), is_normal(b)
  claim merged(a, b) == merged(b, a) and multiplied(a, b) == multiplied(b, a)
  claim if is_at_most(bound, a) {
    is_at_most(bound, merged(a, b)) and (b == :zero or is_at_most(bound, multiplied(a, b)))
  }

  merged_is_commutative(a, b)
  multiplied_is_commutative(a, b)
  sums_keep_order(a, :zero, a, b)
  if b != :zero {
    multiplied_by_one(a)
    products_keep_order(a, one(), a, b)
    order_is_transitive(bound, a, multiplied(a, b))
  }
}
