// The written form of an ordinal.

import ./forms { Form, omega, one }

pub spec fn written(a: Form) -> [u8] {
  :term(e, c, rest) = a else return "0"
  written_term(e, c) + written_rest(rest)
}

// The terms that follow another, each after a plus sign.
pub spec fn written_rest(rest: Form) -> [u8] {
  if rest == :zero { "" } else { " + " + written(rest) }
}

pub spec fn written_term(e: Form, c: Int) -> [u8] {
  if e == :zero { return written_number(c) }
  "w" + written_exponent(e) + written_coefficient(c)
}

pub spec fn written_exponent(e: Form) -> [u8] {
  if e == one() { return "" }
  if is_bare(e) { "^" + written(e) } else { "^(" + written(e) + ")" }
}

pub spec fn written_coefficient(c: Int) -> [u8] {
  if c == 1 { "" } else { "*" + written_number(c) }
}

pub spec fn written_number(n: Int) -> [u8] { decimal(max(n, 0)) }

// Whether an exponent needs no parentheses.
pub spec fn is_bare(e: Form) -> Bool { e is :zero | :term(:zero, _, _) or e == omega() }
