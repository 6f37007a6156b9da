// Ties the lists of terms that the code works on to the forms that the claims speak of.

part of ordinals

// The only place that builds an Ordinal.
fn of_terms(take terms: List<Term>) -> Ordinal {
  proved require is_normal(form_of(terms))
  claim result.form() == form_of(old terms)

  Ordinal { sum: Frozen.of(terms) }
}

spec fn form_of(terms: [Term]) -> Form {
  if terms.size == 0 { return :zero }
  :term(form_of(terms[0].exponent.sum.value), terms[0].coefficient.value(), form_of(terms[1..]))
}

proof fn first_term(terms: [Term], at: Int) {
  require 0 <= at < terms.size
  claim form_of(terms[at..])
    == :term(terms[at].exponent.form(), terms[at].coefficient.value(), form_of(terms[at + 1..]))

  prove terms[at..][1..] == terms[at + 1..]
}

// What `is_normal` asks, term by term.
spec fn are_falling(terms: [Term]) -> Bool {
  (every term in terms { term.coefficient.value() > 0 }) and every at in 1..terms.size {
    is_less(terms[at].exponent.form(), terms[at - 1].exponent.form())
  }
}

proof fn falling_is_normal(terms: [Term]) {
  require are_falling(terms)
  claim is_normal(form_of(terms))

  if terms.size > 0 { falling_is_normal(terms[1..]) }
}

proof fn form_decides_terms(a: [Term], b: [Term]) {
  claim (a == b) == (form_of(a) == form_of(b))

  if a.size > 0 and b.size > 0 {
    form_decides_terms(a[0].exponent.sum.value, b[0].exponent.sum.value)
    a[0].coefficient.equals_by_value(b[0].coefficient)
    form_decides_terms(a[1..], b[1..])
    prove a == [a[0]] + a[1..] and b == [b[0]] + b[1..]
  }
}

// Two ordinals are `==` exactly when they have the same form.
pub proof fn Ordinal.equals_by_form(self, other: Ordinal) {
  claim (self == other) == (@form() == other.form())

  form_decides_terms(@sum.value, other.sum.value)
}
