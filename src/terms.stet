// Looks at an ordinal's terms, and joins them into new ordinals.

part of ordinals

fn Ordinal.exponent(self, at: Size) -> Ordinal {
  require at < @outline().size

  if @tower is some(tower) and tower.first.level.gap == at {
    proof filler_is_normal(@outline(), at, under(tower.popped(), form_of(@sum.value)))
    return Ordinal { ..self, tower: tower.popped() }
  }

  @outline()[at].exponent
}

// Returns the terms of the normal form, largest first. Zero has none.
pub fn Ordinal.terms(self) -> Frozen<List<Term>> {
  claim form_of(result.value) == @form() and result.size == @outline().size
  claim every at in 0..result.size {
    result[at].exponent.form() == @exponent(at).form()
      and result[at].coefficient == @outline()[at].coefficient
  }

  tower = @tower else return @sum
  gap = tower.first.level.gap
  var terms = copy @outline()
  terms[gap].exponent = @exponent(gap)
  proof filling(@outline(), gap, terms[gap].exponent.form(), terms)
  Frozen.of(terms)
}

pub fn Ordinal.is_zero(self) -> Bool {
  claim result == (@form() == :zero)

  @sum.is_empty()
}

pub fn Ordinal.is_finite(self) -> Bool {
  claim result == (@form() is :zero | :term(:zero, _, _))

  first = @sum.first() else return true
  @tower is none and first.exponent.is_zero()
}

// Returns true for an ordinal such as w or w^2 + w, which isn't 0 and has none just before it.
pub fn Ordinal.is_limit(self) -> Bool {
  claim result == forms.is_limit(@form())

  proof last_term_decides_limit(@terms())
  not @is_zero() and not @exponent(@outline().size - 1).is_zero()
}

// Returns the number that this ordinal ends in, which is 0 for a limit.
fn Ordinal.finite_term(self) -> Nat {
  claim forms.finite(result.value()) == finite_part(@form())

  proof last_term_is_the_finite_part(@terms())
  if @outline().last() is some(last) and @exponent(@outline().size - 1).is_zero() {
    last.coefficient
  } else {
    Nat.zero()
  }
}

// Returns the ordinal that has the terms of `front`, and then those of `back` from `at` on.
fn joined(take front: List<Term>, back: Ordinal, at: Size) -> Ordinal {
  require at <= back.outline().size
  proved require is_normal(followed_by(front, back.tail(at)))
  claim result.form() == followed_by(old front, back.tail(at))

  terms = back.terms()
  proof back.listing(terms, at)
  proof joining(front, terms[at..])
  front.extend(terms[at..])
  of_terms(front)
}
