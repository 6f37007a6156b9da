// The natural sum and product, which are also named after Hessenberg.

part of ordinals

// Adds the two as if they were polynomials in w, so order doesn't matter and nothing is absorbed.
// Use it to combine the measures of independent parts, since it falls whenever either of them does.
pub fn Ordinal.natural_sum(self, other: Ordinal) -> Ordinal {
  claim result.form() == merged(@form(), other.form())

  proof natural.merging(@form(), other.form())
  ours = @terms()
  theirs = other.terms()
  var terms = List<Term>(), i: Size = 0, j: Size = 0
  while i < ours.size and j < theirs.size {
    invariant merged(@form(), other.form()) == followed_by(terms, merged(@tail(i), other.tail(j)))
    decreases ours.size + theirs.size - i - j

    proof @split_at(i)
    proof other.split_at(j)
    proof forms.order_is_total(ours[i].exponent.form(), theirs[j].exponent.form())
    order = ours[i].exponent.compare(theirs[j].exponent)
    term = if order == 0 {
      Term {
        exponent: ours[i].exponent,
        coefficient: ours[i].coefficient.add(theirs[j].coefficient),
      }
    } else if order > 0 {
      ours[i]
    } else {
      theirs[j]
    }

    if order >= 0 { i += 1 }
    if order <= 0 { j += 1 }
    proof pushing(terms, term, merged(@tail(i), other.tail(j)))
    terms.push(term)
  }

  proof @split_at(i)
  proof other.split_at(j)
  if i < ours.size { joined(terms, self, i) } else { joined(terms, other, j) }
}

// Multiplies the two as if they were polynomials in w, and adds exponents by the natural sum. Order
// doesn't matter, and it falls whenever either factor does, unless the other is 0.
pub fn Ordinal.natural_product(self, other: Ordinal) -> Ordinal {
  claim result.form() == multiplied(@form(), other.form())

  proof natural_products.multiplied_is_commutative(@form(), other.form())
  if @term_count() <= other.term_count() {
    other.times_terms(@terms())
  } else {
    @times_terms(other.terms())
  }
}

fn Ordinal.times_terms(self, factors: [Term]) -> Ordinal {
  proved require is_normal(form_of(factors))
  claim result.form() == multiplied(form_of(factors), @form())
  decreases factors.size

  if factors.is_empty() { return Ordinal.zero() }
  if factors.size == 1 { return @times_term(factors[0]) }

  // Merging halves copies each term log n times, where a running total would copy it n times.
  middle = factors.size / 2
  proof halves_merge(factors, middle)
  proof natural_products.sums_multiply(
    form_of(factors[..middle]),
    form_of(factors[middle..]),
    @form(),
  )
  @times_terms(factors[..middle]).natural_sum(@times_terms(factors[middle..]))
}

fn Ordinal.times_term(self, factor: Term) -> Ordinal {
  spec e = factor.exponent.form()
  spec c = factor.coefficient.value()

  proved require c > 0
  claim result.form() == scaled_by(e, c, @form())

  proof natural_products.scaled_is_normal(e, c, @form())
  proof @split_at(0)
  var terms = List<Term>()
  for at, term in @terms() {
    invariant scaled_by(e, c, @form()) == followed_by(terms, scaled_by(e, c, @tail(at)))

    proof @split_at(at)
    product = Term {
      exponent: factor.exponent.natural_sum(term.exponent),
      coefficient: factor.coefficient.mul(term.coefficient),
    }

    proof pushing(terms, product, scaled_by(e, c, @tail(at + 1)))
    terms.push(product)
  }

  proof joining(terms, [])
  of_terms(terms)
}

proof fn halves_merge(terms: [Term], middle: Int) {
  require is_normal(form_of(terms)), 0 <= middle <= terms.size
  claim is_normal(form_of(terms[..middle])) and is_normal(form_of(terms[middle..]))
  claim merged(form_of(terms[..middle]), form_of(terms[middle..])) == form_of(terms)

  if middle > 0 {
    halves_merge(terms[1..], middle - 1)
    natural_products.first_term_stays(
      terms[0].exponent.form(),
      terms[0].coefficient.value(),
      form_of(terms[1..][..middle - 1]),
      form_of(terms[middle..]),
    )
  }
}
