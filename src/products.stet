// Multiplication.

part of ordinals

// Returns `other` copies of this ordinal, end to end. Order matters: 2*w is w, but w*2 is w + w.
pub fn Ordinal.mul(self, other: Ordinal) -> Ordinal {
  claim result.form() == times(@form(), other.form())

  if @is_zero() { return self }
  lead = @exponent(0)
  proof @split_at(0)
  proof products.times_is_normal(@form(), other.form())
  var terms = List<Term>()
  for at, term in other.terms() {
    invariant times(@form(), other.form()) == followed_by(terms, times(@form(), other.tail(at)))

    proof other.split_at(at)
    if term.exponent.is_zero() {
      scaled = Term { exponent: lead, coefficient: @coefficient(0).mul(term.coefficient) }
      proof pushing(terms, scaled, @tail(1))
      terms.push(scaled)
      return joined(terms, self, 1)
    }

    raised = Term { exponent: lead.add(term.exponent), coefficient: term.coefficient }
    proof pushing(terms, raised, times(@form(), other.tail(at + 1)))
    terms.push(raised)
  }

  proof joining(terms, [])
  of_terms(terms)
}
