// Addition, and the subtraction that undoes it.

part of ordinals

// Returns this ordinal followed by the other. Order matters: 1 + w is w, but w + 1 is larger.
pub fn Ordinal.add(self, other: Ordinal) -> Ordinal {
  claim result.form() == plus(@form(), other.form())

  lead = other.terms().first() else return self
  proof other.split_at(0)
  proof sums.plus_is_normal(@form(), other.form())
  var terms = List<Term>()
  for at, term in @terms() {
    invariant plus(@form(), other.form()) == followed_by(terms, plus(@tail(at), other.form()))

    proof @split_at(at)
    order = term.exponent.compare(lead.exponent)
    if order < 0 { return joined(terms, other, 0) }
    if order == 0 {
      merged = Term { exponent: term.exponent, coefficient: term.coefficient.add(lead.coefficient) }
      proof pushing(terms, merged, other.tail(1))
      terms.push(merged)
      return joined(terms, other, 1)
    }

    proof pushing(terms, term, plus(@tail(at + 1), other.form()))
    terms.push(term)
  }

  joined(terms, other, 0)
}

// Returns what has to be added to `start` to make this ordinal, or none if `start` is larger. So
// (w + 5) less w is 5, while w less 5 is still w.
pub fn Ordinal.checked_sub(self, start: Ordinal) -> Ordinal? {
  claim (result is none) == is_less(@form(), start.form())
  claim if result is some(rest) { rest.form() == minus(@form(), start.form()) }

  if @is_less_than(start) { return none }
  proof sums.plus_undoes_minus(@form(), start.form())
  taken = start.terms()
  for at, term in @terms() {
    invariant at <= taken.size and not is_less(@tail(at), start.tail(at))
    invariant minus(@form(), start.form()) == minus(@tail(at), start.tail(at))

    proof @split_at(at)
    proof start.split_at(at)
    if at == taken.size or term.exponent.compare(taken[at].exponent) != 0 {
      return joined([], self, at)
    }

    coefficient = term.coefficient.checked_sub(taken[at].coefficient) else never
    if not coefficient.is_zero() {
      return joined([Term { exponent: term.exponent, coefficient }], self, at + 1)
    }
  }

  Ordinal.zero()
}
