// Ties the lists of terms that the code works on to the forms that the claims speak of.

part of ordinals

// The only place that builds an Ordinal.
fn of_terms(take terms: List<Term>) -> Ordinal {
  proved require is_normal(form_of(terms))
  claim result.form() == form_of(old terms)

  Ordinal { sum: Frozen.of(terms) }
}

// Returns the ordinal that has the terms of `front`, and then those of `back` from `at` on.
fn joined(take front: List<Term>, back: Ordinal, at: Size) -> Ordinal {
  require at <= back.terms().size
  proved require is_normal(followed_by(front, back.tail(at)))
  claim result.form() == followed_by(old front, back.tail(at))

  proof joining(front, back.terms()[at..])
  front.extend(back.terms()[at..])
  of_terms(front)
}

spec fn form_of(terms: [Term]) -> Form {
  if terms.size == 0 { return :zero }
  :term(form_of(terms[0].exponent.sum.value), terms[0].coefficient.value(), form_of(terms[1..]))
}

// The form of the terms from `at` on.
spec fn Ordinal.tail(self, at: Int) -> Form {
  opaque
  if 0 <= at <= @sum.size { form_of(@sum.value[at..]) } else { :zero }
}

spec fn Term.before(self, rest: Form) -> Form {
  :term(@exponent.form(), @coefficient.value(), rest)
}

// Lets a loop say that the terms it has built, followed by the work that's left, are the answer.
spec fn followed_by(terms: [Term], rest: Form) -> Form {
  if terms.size == 0 { rest } else { terms[0].before(followed_by(terms[1..], rest)) }
}

proof fn Ordinal.split_at(self, at: Int) {
  require 0 <= at <= @sum.size
  claim is_normal(@tail(at)) and is_normal(@tail(at + 1)) and @tail(0) == @form()
  claim @tail(at) == if at < @sum.size { @sum.value[at].before(@tail(at + 1)) } else { :zero }
  decreases at

  if at > 0 { @split_at(at - 1) }
}

proof fn pushing(terms: [Term], term: Term, rest: Form) {
  claim followed_by(terms + [term], rest) == followed_by(terms, term.before(rest))

  if terms.size > 0 { pushing(terms[1..], term, rest) }
}

proof fn joining(front: [Term], back: [Term]) {
  claim form_of(front + back) == followed_by(front, form_of(back))

  if front.size > 0 { joining(front[1..], back) }
}

// What `is_normal` asks, term by term.
spec fn are_falling(terms: [Term]) -> Bool {
  (every term in terms { term.coefficient.value() > 0 }) and every at in 1..terms.size {
    is_less(terms[at].exponent.form(), terms[at - 1].exponent.form())
  }
}

proof fn falling_is_normal(terms: [Term]) {
  require are_falling(terms)
  claim is_normal(form_of(terms))

  if terms.size > 0 { falling_is_normal(terms[1..]) }
}

pub proof fn Ordinal.counting_terms(self) {
  claim term_count(@form()) == @terms().size

  counting(@sum.value)
}

proof fn counting(terms: [Term]) {
  claim term_count(form_of(terms)) == terms.size

  if terms.size > 0 { counting(terms[1..]) }
}

proof fn last_term_decides_limit(terms: [Term]) {
  claim forms.is_limit(form_of(terms))
    == (terms.last() is some(last) and last.exponent.form() != :zero)

  if terms.size > 0 { last_term_decides_limit(terms[1..]) }
}

proof fn form_decides_terms(a: [Term], b: [Term]) {
  claim (a == b) == (form_of(a) == form_of(b))

  if a.size > 0 and b.size > 0 {
    form_decides_terms(a[0].exponent.sum.value, b[0].exponent.sum.value)
    a[0].coefficient.equals_by_value(b[0].coefficient)
    form_decides_terms(a[1..], b[1..])
  }
}

// Two ordinals are `==` exactly when they have the same form.
pub proof fn Ordinal.equals_by_form(self, other: Ordinal) {
  claim (self == other) == (@form() == other.form())

  form_decides_terms(@sum.value, other.sum.value)
}
