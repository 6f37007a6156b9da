// The natural sum, which is also called the Hessenberg sum.

part of ordinals

// Adds the two as if they were polynomials in w, so order doesn't matter and nothing is absorbed.
// Use it to combine the measures of independent parts, since it falls whenever either of them does.
pub fn Ordinal.natural_sum(self, other: Ordinal) -> Ordinal {
  claim result.form() == merged(@form(), other.form())

  proof natural.merging(@form(), other.form())
  ours = @terms()
  theirs = other.terms()
  var terms = List<Term>(), i: Size = 0, j: Size = 0
  while i < ours.size and j < theirs.size {
    invariant merged(@form(), other.form()) == followed_by(terms, merged(@tail(i), other.tail(j)))
    decreases ours.size + theirs.size - i - j

    proof @split_at(i)
    proof other.split_at(j)
    proof forms.order_is_total(ours[i].exponent.form(), theirs[j].exponent.form())
    order = ours[i].exponent.compare(theirs[j].exponent)
    term = if order == 0 {
      Term {
        exponent: ours[i].exponent,
        coefficient: ours[i].coefficient.add(theirs[j].coefficient),
      }
    } else if order > 0 {
      ours[i]
    } else {
      theirs[j]
    }

    if order >= 0 { i += 1 }
    if order <= 0 { j += 1 }
    proof pushing(terms, term, merged(@tail(i), other.tail(j)))
    terms.push(term)
  }

  proof @split_at(i)
  proof other.split_at(j)
  if i < ours.size { joined(terms, self, i) } else { joined(terms, other, j) }
}
