// Looks at an ordinal's terms, and joins them into new ordinals. All other code sees an ordinal
// through this file, and needn't know how src/towers.stet stores it.
//
// `term_count`, `exponent` and `coefficient` never copy a list, while `terms` has to if there's a
// tower. So call `terms` only where every term goes into the answer, which costs as much anyway.
// Code that may stop early, or that builds no terms, goes by position.
//
// No function may return a `read` of a Nat, a Term or a list of terms, since that slows every long
// number in a JavaScript program. test/long_numbers.stet checks this.

part of ordinals

inline fn Ordinal.term_count(self) -> Size { @terms_with_gap().size }

// This is inline so that the number isn't copied for a caller that only reads it.
inline fn Ordinal.coefficient(self, at: Size) -> Nat {
  require at < @term_count()

  @terms_with_gap()[at].coefficient
}

fn Ordinal.exponent(self, at: Size) -> Ordinal {
  require at < @term_count()

  if @tower is some(tower) and tower.first.level.gap == at {
    proof filler_is_normal(@terms_with_gap(), at, under(tower.popped(), form_of(@sum.value)))
    return Ordinal { ..self, tower: tower.popped() }
  }

  @terms_with_gap()[at].exponent
}

// Returns the terms of the normal form, largest first. Zero has none.
pub fn Ordinal.terms(self) -> Frozen<List<Term>> {
  claim form_of(result.value) == @form() and result.size == @term_count()
  claim every at in 0..result.size {
    result[at].exponent.form() == @exponent(at).form()
      and result[at].coefficient == @coefficient(at)
  }

  tower = @tower else return @sum
  gap = tower.first.level.gap
  var terms = copy @terms_with_gap()
  terms[gap].exponent = @exponent(gap)
  proof filling(@terms_with_gap(), gap, terms[gap].exponent.form(), terms)
  Frozen.of(terms)
}

// Returns the terms, unless the ordinal is deep enough to have a tower. It's inline, since
// JavaScript would otherwise allocate a slice for each comparison.
inline fn Ordinal.shallow_terms(self) -> [Term]? {
  if @tower is none { @sum.value } else { none }
}

pub fn Ordinal.is_zero(self) -> Bool {
  claim result == (@form() == :zero)

  // The sum inside a tower is always deep itself, so only 0 has an empty one.
  @sum.is_empty()
}

pub fn Ordinal.is_finite(self) -> Bool {
  claim result == (@form() is :zero | :term(:zero, _, _))

  first = @sum.first() else return true
  @tower is none and first.exponent.is_zero()
}

// Returns true for an ordinal such as w or w^2 + w, which isn't 0 and has none just before it.
pub fn Ordinal.is_limit(self) -> Bool {
  claim result == forms.is_limit(@form())

  proof last_term_decides_limit(@terms())
  not @is_zero() and not @exponent(@term_count() - 1).is_zero()
}

// Returns the number that this ordinal ends in, which is 0 for a limit.
fn Ordinal.finite_term(self) -> Nat {
  claim forms.finite(result.value()) == finite_part(@form())

  proof last_term_is_the_finite_part(@terms())
  if @is_zero() or @is_limit() { Nat.zero() } else { @coefficient(@term_count() - 1) }
}

// Returns the ordinal that has the terms of `front`, and then those of `back` from `at` on.
fn joined(take front: List<Term>, back: Ordinal, at: Size) -> Ordinal {
  require at <= back.term_count()
  proved require is_normal(followed_by(front, back.tail(at)))
  claim result.form() == followed_by(old front, back.tail(at))

  terms = back.terms()
  proof back.listing(terms, at)
  proof joining(front, terms[at..])
  front.extend(terms[at..])
  of_terms(front)
}
