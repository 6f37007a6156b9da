// Ties the lists of terms that the code works on to the forms that the claims speak of.

part of ordinals

spec fn form_of(terms: [Term]) -> Form {
  if terms.size == 0 { return :zero }
  :term(terms[0].exponent.form(), terms[0].coefficient.value(), form_of(terms[1..]))
}

// The form of the terms from `at` on.
spec fn Ordinal.tail(self, at: Int) -> Form {
  opaque
  if not (0 <= at <= @term_count()) { return :zero }
  tower = @tower else return form_of(@terms_with_gap()[at..])
  gap = tower.first.level.gap
  filled(@terms_with_gap()[at..], gap - at, @exponent(gap).form())
}

spec fn Term.before(self, rest: Form) -> Form {
  :term(@exponent.form(), @coefficient.value(), rest)
}

// Lets a loop say that the terms it has built, followed by the work that's left, are the answer.
spec fn followed_by(terms: [Term], rest: Form) -> Form {
  if terms.size == 0 { rest } else { terms[0].before(followed_by(terms[1..], rest)) }
}

proof fn Ordinal.split_at(self, at: Int) {
  require 0 <= at <= @term_count()
  claim is_normal(@tail(at)) and is_normal(@tail(at + 1)) and @tail(0) == @form()
  claim @tail(at)
    == if at < @term_count() {
      :term(@exponent(at).form(), @coefficient(at).value(), @tail(at + 1))
    } else {
      :zero
    }

  decreases at

  if at > 0 { @split_at(at - 1) }
}

proof fn Ordinal.listing(self, terms: [Term], at: Int) {
  require form_of(terms) == @form(), 0 <= at <= terms.size, terms.size == @term_count()
  claim form_of(terms[at..]) == @tail(at)
  decreases at

  @split_at(max(at - 1, 0))
  if at > 0 { @listing(terms, at - 1) }
}

proof fn pushing(terms: [Term], term: Term, rest: Form) {
  claim followed_by(terms + [term], rest) == followed_by(terms, term.before(rest))

  if terms.size > 0 { pushing(terms[1..], term, rest) }
}

proof fn joining(front: [Term], back: [Term]) {
  claim form_of(front + back) == followed_by(front, form_of(back))

  if front.size > 0 { joining(front[1..], back) }
}

// What `is_normal` asks, term by term.
spec fn are_falling(terms: [Term]) -> Bool {
  (every term in terms { term.coefficient.value() > 0 }) and every at in 1..terms.size {
    is_less(terms[at].exponent.form(), terms[at - 1].exponent.form())
  }
}

proof fn falling_is_normal(terms: [Term]) {
  require are_falling(terms)
  claim is_normal(form_of(terms))

  if terms.size > 0 { falling_is_normal(terms[1..]) }
}

pub proof fn Ordinal.counting_terms(self) {
  claim term_count(@form()) == @terms().size

  @counting(0)
}

proof fn Ordinal.counting(self, at: Int) {
  require 0 <= at <= @term_count()
  claim term_count(@tail(at)) == @term_count() - at and @tail(0) == @form()
  decreases @term_count() - at

  if at < @term_count() { @counting(at + 1) }
}

proof fn last_term_decides_limit(terms: [Term]) {
  claim forms.is_limit(form_of(terms))
    == (terms.last() is some(last) and last.exponent.form() != :zero)

  if terms.size > 0 { last_term_decides_limit(terms[1..]) }
}

proof fn last_term_is_the_finite_part(terms: [Term]) {
  require is_normal(form_of(terms))
  claim finite_part(form_of(terms))
    == if terms.last() is some(last) and last.exponent.form() == :zero {
      forms.finite(last.coefficient.value())
    } else {
      :zero
    }

  if terms.size > 0 { last_term_is_the_finite_part(terms[1..]) }
}

// Whether the two have the same terms from `start` on.
spec fn agree_from(a: Ordinal, b: Ordinal, start: Size) -> Bool {
  a.term_count() == b.term_count() and every at in start..a.term_count() {
    a.exponent(at) == b.exponent(at) and a.coefficient(at) == b.coefficient(at)
  }
}

proof fn form_decides_terms(a: Ordinal, b: Ordinal, at: Size, form: Form) {
  require at <= a.term_count(), at <= b.term_count(), a.tail(at) == form, b.tail(at) == form
  claim agree_from(a, b, at)

  a.split_at(at)
  b.split_at(at)
  if form is :term(exponent, _, rest) {
    a.exponent(at).split_at(0)
    b.exponent(at).split_at(0)
    form_decides_terms(a.exponent(at), b.exponent(at), 0, exponent)
    terms_decide_storage(a.exponent(at), b.exponent(at))
    a.coefficient(at).equals_by_value(b.coefficient(at))
    form_decides_terms(a, b, at + 1, rest)
  }
}

proof fn terms_decide_storage(a: Ordinal, b: Ordinal) {
  require agree_from(a, b, 0)
  claim a == b

  // The exponents' ranks decide where any gap is, and the exponent there has the rest of the tower.
  if a.tower is some(tower) {
    gap = tower.first.level.gap
    prove a.exponent(gap) == b.exponent(gap)
  }
}

// Two ordinals are `==` exactly when they have the same form.
pub proof fn Ordinal.equals_by_form(self, other: Ordinal) {
  claim (self == other) == (@form() == other.form())

  if @form() == other.form() {
    other.split_at(0)
    form_decides_terms(self, other, 0, @form())
    terms_decide_storage(self, other)
  }
}
