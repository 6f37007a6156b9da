// Turns a tuple into an ordinal that falls when the tuple does.

part of ordinals

// A negative number could keep falling forever, so it has no ordinal.
pub data NegativePart { index: Size, value: Int }

NegativePart is Shown {
  fn text(self) -> Text {
    "the tuple's part at index {@index} is {@value}, which is negative"
  }
}

// Returns w^2*a + w*b + c for (a, b, c), and likewise for any length. Tuples of one length compare
// by their first difference, so when one part falls, the later ones may grow by any amount.
pub fn from_tuple(parts: [Int]) -> Ordinal fails NegativePart {
  claim fails == parts.any(value => value < 0)
  claim if succeeds { result.form() == tuple_form(parts) }
  claim if fails NegativePart { index, value } {
    parts.find_where(part => part < 0) == some(index) and value == parts[index]
  }

  var terms = List<Term>()
  for index, value in parts {
    invariant tuple_form(parts) == followed_by(terms, tuple_form(parts[index..]))

    if value < 0 { fail NegativePart { index, value } }
    if value == 0 { continue }
    exponent = Ordinal.from_int(parts.size - 1 - index)
    term = Term { exponent, coefficient: Nat.from_u64(u64(value)) }
    proof pushing(terms, term, tuple_form(parts[index + 1..]))
    terms.push(term)
  }

  proof joining(terms, [])
  of_terms(terms)
}

// An infinite part would reach into the place of the one before it, so that (0, w) would be level
// with (1, 0). Only the first part has nothing before it.
pub data InfinitePart { index: Size, value: Ordinal }

InfinitePart is Shown {
  fn text(self) -> Text {
    "the tuple's part at index {@index} is {@value}, but only the first may be infinite"
  }
}

// Like `from_tuple`, for parts that are ordinals. The first may be any ordinal, such as a bag's,
// and the others may be numbers of any size.
pub fn from_ordinal_tuple(parts: [Ordinal]) -> Ordinal fails InfinitePart {
  spec all = forms_of(parts)

  claim fails == any index in 1..parts.size { not parts[index].is_finite() }
  claim if succeeds { result.form() == ordinal_tuple_form(all) }
  claim if fails InfinitePart { index, value } {
    1 <= index < parts.size
      and value.form() == parts[index].form()
      and not value.is_finite()
      and every earlier in 1..index { parts[earlier].is_finite() }
  }

  first = parts.first() else return Ordinal.zero()

  // Each later part is one term. Adding them one at a time would take n^2 steps.
  var terms = List<Term>()
  for index in 1..parts.size {
    invariant if tuples.are_finite(all[index..]) {
      tuples.are_finite(all[1..])
        and ordinal_tuple_form(all[1..]) == followed_by(terms, ordinal_tuple_form(all[index..]))
    }

    coefficient = parts[index].to_nat() else fail InfinitePart { index, value: parts[index] }
    proof tuples.finite_parts_are_terms(all[index..])
    if coefficient.is_zero() { continue }
    term = Term { exponent: Ordinal.from_int(parts.size - 1 - index), coefficient }
    proof pushing(terms, term, ordinal_tuple_form(all[index + 1..]))
    terms.push(term)
  }

  proof joining(terms, [])
  proof tuples.finite_parts_are_terms(all[1..])
  Ordinal.omega_to(Ordinal.from_int(parts.size - 1)).mul(first).add(of_terms(terms))
}
