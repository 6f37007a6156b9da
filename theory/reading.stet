// The grammar that `parse` reads, and why it undoes writing. Each text here has lost its leading
// spaces, and `levels` is how many more exponents may be nested.

import ./forms { Form, finite, is_below_power, is_less, is_normal, omega, omega_to, one }
import ./writing {
  is_bare, written, written_coefficient, written_exponent, written_number, written_rest,
  written_term,
}

const digits = ascii_set("0123456789")
const spaces = ascii_set_where(c => c.is_space())

// What was read, and the text that comes after it.
pub spec data Reading { form: Form, rest: List<u8> }
pub spec data TermReading { exponent: Form, coefficient: Int, rest: List<u8> }
pub spec data NumberReading { value: Int, rest: List<u8> }

// The ordinal that a whole text spells, if any.
pub spec fn meaning(text: [u8], levels: Int) -> Form? {
  sum = try read_sum(trimmed(text), levels, none)
  if sum.rest.size == 0 { sum.form } else { none }
}

// Reads terms whose exponents fall, starting below `bound` if there is one.
pub spec fn read_sum(text: [u8], levels: Int, bound: Form?) -> Reading? {
  claim if result is some(sum) { sum.rest.size <= text.size }
  decreases (max(levels, 0), 2, text.size)

  term = try read_term(text, levels)
  is_kept = term.coefficient != 0
  if is_kept and bound is some(last) and not is_less(term.exponent, last) { return none }
  others = if after(term.rest, "+") is some(next) {
    try read_sum(next, levels, if is_kept { some(term.exponent) } else { bound })
  } else {
    Reading { form: :zero, rest: term.rest }
  }

  if not is_kept { return others }
  Reading { form: :term(term.exponent, term.coefficient, others.form), rest: others.rest }
}

pub spec fn read_term(text: [u8], levels: Int) -> TermReading? {
  claim if result is some(term) { term.rest.size <= text.size }
  decreases (max(levels, 0), 1, 0)

  next = after_either(text, "w", "ω") else {
    number = try read_number(text)
    return TermReading { exponent: :zero, coefficient: number.value, rest: number.rest }
  }

  exponent = try read_exponent(next, levels)
  coefficient = try read_coefficient(exponent.rest)
  TermReading { exponent: exponent.form, coefficient: coefficient.value, rest: coefficient.rest }
}

pub spec fn read_exponent(text: [u8], levels: Int) -> Reading? {
  claim if result is some(exponent) { exponent.rest.size <= text.size }
  decreases (max(levels, 0), 0, 0)

  raised = after(text, "^") else return Reading { form: one(), rest: text }
  if levels <= 0 { return none }
  if after_either(raised, "w", "ω") is some(next) {
    inner = try read_exponent(next, levels - 1)
    return Reading { form: omega_to(inner.form), rest: inner.rest }
  }

  if after(raised, "(") is some(inside) {
    sum = try read_sum(inside, levels - 1, none)
    return Reading { form: sum.form, rest: try after(sum.rest, ")") }
  }

  number = try read_number(raised)
  Reading { form: finite(number.value), rest: number.rest }
}

pub spec fn read_coefficient(text: [u8]) -> NumberReading? {
  number = after_either(text, "*", "·") else return NumberReading { value: 1, rest: text }
  read_number(number)
}

pub spec fn read_number(text: [u8]) -> NumberReading? {
  opaque

  claim if result is some(number) { number.rest.size <= text.size }

  end = text.skip(0, digits)
  if end == 0 { return none }
  NumberReading { value: value_of_digits(text[..end], 10), rest: trimmed(text[end..]) }
}

// What follows a token, if the text begins with it.
pub spec fn after(text: [u8], token: [u8]) -> List<u8>? {
  opaque

  claim if result is some(rest) { rest.size <= text.size - token.size }
  claim if result is not none and token.size > 0 { text[0] == token[0] }

  if text.starts_with(token) { trimmed(text[token.size..]) } else { none }
}

pub spec fn after_either(text: [u8], token: [u8], other: [u8]) -> List<u8>? {
  after(text, token) else after(text, other)
}

pub spec fn trimmed(text: [u8]) -> List<u8> {
  claim result.size <= text.size

  text[text.skip(0, spaces)..]
}

// How deeply the written form's exponents are nested.
pub spec fn nesting(a: Form) -> Int {
  claim result >= 0

  :term(e, _, rest) = a else return 0
  max(if e == :zero or e == one() { 0 } else { 1 + nesting(e) }, nesting(rest))
}

pub proof fn reading_undoes_writing(a: Form, levels: Int) {
  require is_normal(a)
  claim if nesting(a) <= levels { meaning(written(a), levels) == some(a) }

  if nesting(a) <= levels { sum_reads_back(a, [], levels, none) }
}

pub proof fn nesting_fits_in_text(a: Form) {
  claim nesting(a) <= written(a).size

  if a is :term(e, _, rest) {
    nesting_fits_in_text(e)
    nesting_fits_in_text(rest)
  }
}

pub proof fn forms_are_written_differently(a: Form, b: Form) {
  require is_normal(a), is_normal(b)
  claim (written(a) == written(b)) == (a == b)

  reading_undoes_writing(a, nesting(a) + nesting(b))
  reading_undoes_writing(b, nesting(a) + nesting(b))
}

// The writer follows a sum with nothing or a parenthesis, and a term with those or a plus sign.
spec fn can_follow_sum(rest: [u8]) -> Bool { rest.size == 0 or rest[0] == ')' }

spec fn can_follow_term(rest: [u8]) -> Bool {
  can_follow_sum(rest) or (rest.size > 1 and rest[0] == ' ' and rest[1] == '+')
}

spec fn can_follow_exponent(rest: [u8]) -> Bool { can_follow_term(rest) or rest[0] == '*' }

proof fn sum_reads_back(a: Form, rest: [u8], levels: Int, bound: Form?) {
  require is_normal(a), nesting(a) <= levels, can_follow_sum(rest)
  require if bound is some(last) { is_below_power(a, last) }
  claim read_sum(written(a) + rest, levels, bound) == some(Reading { form: a, rest })
  decreases (max(levels, 0), 2, written(a).size)

  if a is :term(e, c, others) {
    next = written_rest(others) + rest
    prove written(a) + rest == written_term(e, c) + next
    term_reads_back(e, c, next, levels)
    if others != :zero {
      prove next == " + " + (written(others) + rest)
      plus_reads_back(written(others) + rest)
      sum_reads_back(others, rest, levels, some(e))
    }
  }
}

proof fn term_reads_back(e: Form, c: Int, rest: [u8], levels: Int) {
  require is_normal(e), c >= 0, nesting(omega_to(e)) <= levels, can_follow_term(rest)
  claim read_term(written_term(e, c) + rest, levels)
    == some(TermReading { exponent: e, coefficient: c, rest: trimmed(rest) })
  decreases (max(levels, 0), 1, 0)

  if e != :zero {
    next = written_coefficient(c) + rest
    token_reads_back("w", written_exponent(e) + next)
    exponent_reads_back(e, next, levels)
    coefficient_reads_back(c, rest)
  }
}

proof fn exponent_reads_back(e: Form, rest: [u8], levels: Int) {
  spec text = written_exponent(e) + rest

  require is_normal(e), e != :zero, nesting(omega_to(e)) <= levels, can_follow_exponent(rest)

  claim read_exponent(trimmed(text), levels) == some(Reading { form: e, rest: trimmed(rest) })

  decreases (max(levels, 0), 0, 0)

  if e == one() {
    // Nothing was written, and what follows can't be taken for an exponent.
    prove after(trimmed(rest), "^") is none
  } else if is_bare(e) {
    prove trimmed(text) == "^" + (written(e) + rest)
    token_reads_back("^", written(e) + rest)
    written_is_trimmed(e, rest)
    if e is :term(:zero, n, _) {
      prove written(e) == written_number(n)
      number_reads_back(n, rest)
    } else {
      prove written(e) == "w"
      token_reads_back("w", rest)
      exponent_reads_back(one(), rest, levels - 1)
    }
  } else {
    inside = written(e) + (")" + rest)
    prove trimmed(text) == "^" + ("(" + inside)
    token_reads_back("^", "(" + inside)
    prove trimmed("(" + inside) == "(" + inside
    token_reads_back("(", inside)
    written_is_trimmed(e, ")" + rest)
    sum_reads_back(e, ")" + rest, levels - 1, none)
    token_reads_back(")", rest)
  }
}

proof fn coefficient_reads_back(c: Int, rest: [u8]) {
  require c >= 0, can_follow_term(rest)
  claim read_coefficient(trimmed(written_coefficient(c) + rest))
    == some(NumberReading { value: c, rest: trimmed(rest) })

  if c != 1 { number_reads_back(c, rest) }
}

proof fn number_reads_back(n: Int, rest: [u8]) {
  spec text = written_number(n) + rest

  require n >= 0, can_follow_exponent(rest)

  claim read_number(text) == some(NumberReading { value: n, rest: trimmed(rest) })
  claim trimmed(text) == text and '0' <= text[0] <= '9'
}

proof fn plus_reads_back(rest: [u8]) {
  require trimmed(rest) == rest
  claim after(trimmed(" + " + rest), "+") == some(rest)
}

proof fn token_reads_back(token: [u8], rest: [u8]) {
  claim after(token + rest, token) == some(trimmed(rest))
}

proof fn written_is_trimmed(a: Form, rest: [u8]) {
  claim trimmed(written(a) + rest) == written(a) + rest
}
