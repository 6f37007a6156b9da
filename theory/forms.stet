// Cantor normal forms as mathematics, with no lists or limbs. The package's claims say what its
// code does in these terms. Nothing in this folder is compiled.

// `:term(e, c, rest)` stands for w^e*c + rest.
pub spec type Form = zero | term(Form, Int, Form)

// The first term that differs decides, by its exponent and then by its coefficient.
pub spec fn is_less(a: Form, b: Form) -> Bool {
  claim if result { a != b }

  :term(f, d, b_rest) = b else return false
  :term(e, c, a_rest) = a else return true
  if e != f { is_less(e, f) } else if c != d { c < d } else { is_less(a_rest, b_rest) }
}

pub spec fn order_of(a: Form, b: Form) -> Int {
  if is_less(a, b) { -1 } else if a == b { 0 } else { 1 }
}

// How many parts a form has, which shows that a loop over them ends.
pub spec fn weight(a: Form) -> Int {
  claim result > 0

  if a is :term(e, _, rest) { weight(e) + 1 + weight(rest) } else { 1 }
}

// Whether a is less than w^exponent.
pub spec fn is_below_power(a: Form, exponent: Form) -> Bool {
  :term(e, _, _) = a else return true
  is_less(e, exponent)
}

// At every level, the exponents fall and the coefficients are positive.
pub spec fn is_normal(a: Form) -> Bool {
  :term(e, c, rest) = a else return true
  is_normal(e) and c > 0 and is_below_power(rest, e) and is_normal(rest)
}

// Like a normal form, except that its own coefficients may be 0 or negative. The natural sum and
// product keep their algebra on these, which theory/differences.stet relies on.
pub spec fn is_signed(a: Form) -> Bool {
  claim if is_normal(a) { result }

  :term(e, _, rest) = a else return true
  is_normal(e) and is_below_power(rest, e) and is_signed(rest)
}

// Whether a is neither 0 nor one more than another ordinal.
pub spec fn is_limit(a: Form) -> Bool {
  :term(e, _, rest) = a else return false
  if rest == :zero { e != :zero } else { is_limit(rest) }
}

pub spec fn finite(n: Int) -> Form {
  if n > 0 { :term(:zero, n, :zero) } else { :zero }
}

pub spec fn one() -> Form { finite(1) }

pub spec fn omega_to(exponent: Form) -> Form { :term(exponent, 1, :zero) }

pub spec fn omega() -> Form { omega_to(one()) }

pub proof fn order_by_parts(a: Form, b: Form) {
  claim if a is :term(e, c, a_rest) and b is :term(f, d, b_rest) {
    order_of(a, b)
      == if e != f {
        order_of(e, f)
      } else if c < d {
        -1
      } else if c > d {
        1
      } else {
        order_of(a_rest, b_rest)
      }
  }
}

pub proof fn order_is_total(a: Form, b: Form) {
  claim a == b or is_less(a, b) or is_less(b, a)
  claim not (is_less(a, b) and is_less(b, a))

  if a is :term(e, _, a_rest) and b is :term(f, _, b_rest) {
    order_is_total(e, f)
    order_is_total(a_rest, b_rest)
  }
}

pub proof fn order_is_transitive(a: Form, b: Form, c: Form) {
  claim if is_less(a, b) and is_less(b, c) { is_less(a, c) }

  if a is :term(e, _, a_rest) and b is :term(f, _, b_rest) and c is :term(g, _, c_rest) {
    order_is_transitive(e, f, g)
    order_is_transitive(a_rest, b_rest, c_rest)
  }
}
