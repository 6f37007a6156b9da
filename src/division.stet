// Division with a remainder.

part of ordinals

pub data Division { quotient: Ordinal, remainder: Ordinal }

// Returns how many copies of the divisor fit end to end in this ordinal, and what's left after
// them. It returns none if the divisor is 0.
pub fn Ordinal.div_rem(self, divisor: Ordinal) -> Division? {
  claim (result is none) == divisor.is_zero()
  claim if result is some(found) {
    plus(times(divisor.form(), found.quotient.form()), found.remainder.form()) == @form()
      and is_less(found.remainder.form(), divisor.form())
  }

  claim if result is some(found) {
    found.quotient.form() == quotient_of(@form(), divisor.form())
      and found.remainder.form() == minus(@form(), times(divisor.form(), found.quotient.form()))
  }

  if divisor.is_zero() { return none }
  quotient = @quotient(divisor)
  covered = divisor.mul(quotient)
  proof division.quotient_fits(@form(), divisor.form())
  proof sums.plus_undoes_minus(@form(), covered.form())
  remainder = @checked_sub(covered) else never
  Division { quotient, remainder }
}

fn Ordinal.quotient(self, divisor: Ordinal) -> Ordinal {
  require not divisor.is_zero()
  claim result.form() == quotient_of(@form(), divisor.form())

  lead = divisor.exponent(0)
  proof divisor.split_at(0)
  proof division.quotient_is_normal(@form(), divisor.form())
  var terms = List<Term>()

  // Each term goes into the quotient or the remainder, so listing them all wastes nothing.
  for at, term in @terms() {
    invariant quotient_of(@form(), divisor.form())
      == followed_by(terms, quotient_of(@tail(at), divisor.form()))

    proof @split_at(at)
    exponent = term.exponent.checked_sub(lead) else return joined(terms, Ordinal.zero(), 0)
    proof sums.plus_undoes_minus(term.exponent.form(), lead.form())
    if exponent.is_zero() {
      last = @finite_quotient(at, divisor)
      proof last.split_at(0)
      return joined(terms, last, 0)
    }

    lowered = Term { exponent, coefficient: term.coefficient }
    proof pushing(terms, lowered, quotient_of(@tail(at + 1), divisor.form()))
    terms.push(lowered)
  }

  proof joining(terms, [])
  of_terms(terms)
}

// Returns how often the divisor fits in the terms from `at` on, which begin with its exponent.
fn Ordinal.finite_quotient(self, at: Size, divisor: Ordinal) -> Ordinal {
  require at < @term_count(), not divisor.is_zero()
  proved require @exponent(at).form() == divisor.exponent(0).form()
  claim result.form() == quotient_of(@tail(at), divisor.form())

  proof @split_at(at)
  proof divisor.split_at(0)
  copies = @coefficient(at).div_rem(divisor.coefficient(0)) else never

  // If the first terms divide exactly, the last copy only fits if its smaller terms do.
  if copies.remainder.is_zero() and joined([], self, at + 1).is_less_than(joined([], divisor, 1)) {
    return Ordinal.from_nat(copies.quotient.checked_sub(Nat.from_u64(1)) else never)
  }

  Ordinal.from_nat(copies.quotient)
}
