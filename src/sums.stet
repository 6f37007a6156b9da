// Addition, and the subtraction that undoes it.

part of ordinals

// Returns this ordinal followed by the other. Order matters: 1 + w is w, but w + 1 is larger.
pub fn Ordinal.add(self, other: Ordinal) -> Ordinal {
  claim result.form() == plus(@form(), other.form())

  if other.is_zero() { return self }
  lead = other.exponent(0)
  proof other.split_at(0)
  proof sums.plus_is_normal(@form(), other.form())
  var terms = List<Term>()

  // Terms that are below the other's first are absorbed, so they're never listed or visited.
  for at in 0..@term_count() {
    invariant plus(@form(), other.form()) == followed_by(terms, plus(@tail(at), other.form()))

    proof @split_at(at)
    exponent = @exponent(at)
    order = exponent.compare(lead)
    if order < 0 { return joined(terms, other, 0) }
    if order == 0 {
      merged = Term { exponent, coefficient: @coefficient(at).add(other.coefficient(0)) }
      proof pushing(terms, merged, other.tail(1))
      terms.push(merged)
      return joined(terms, other, 1)
    }

    kept = Term { exponent, coefficient: @coefficient(at) }
    proof pushing(terms, kept, plus(@tail(at + 1), other.form()))
    terms.push(kept)
  }

  joined(terms, other, 0)
}

// Returns what has to be added to `start` to make this ordinal, or none if `start` is larger. So
// (w + 5) less w is 5, while w less 5 is still w.
pub fn Ordinal.checked_sub(self, start: Ordinal) -> Ordinal? {
  claim (result is none) == is_less(@form(), start.form())
  claim if result is some(rest) { rest.form() == minus(@form(), start.form()) }

  if @is_less_than(start) { return none }
  proof sums.plus_undoes_minus(@form(), start.form())
  for at in 0..@term_count() {
    invariant minus(@form(), start.form()) == minus(@tail(at), start.tail(at))

    proof @split_at(at)
    proof start.split_at(at)
    exponent = @exponent(at)
    if at == start.term_count() or exponent.compare(start.exponent(at)) != 0 {
      return joined([], self, at)
    }

    coefficient = @coefficient(at).checked_sub(start.coefficient(at)) else never
    if not coefficient.is_zero() {
      return joined([Term { exponent, coefficient }], self, at + 1)
    }
  }

  Ordinal.zero()
}
