// Powers.

part of ordinals

// A power would have more than `max_size` terms, a coefficient of more than that many bits, or more
// length than that allows.
pub data TooLarge { max_size: Size }

TooLarge is Shown {
  fn text(self) -> Text {
    "the power needs more terms or bits than max_size, which is {@max_size}"
  }
}

pub const default_max_size = 1_000_000

// Whatever is written in under a million bytes has no more length than this.
const always_allowed_length = 1_000_000

// Returns this ordinal to a power. So 2^w is w, and 0^0 is 1.
//
// A short exponent can ask for a huge answer: where it ends in n, a base of 2 needs n + 1 bits, and
// w + 1 needs n + 1 terms. It fails if that's more than `max_size`, after at most a few times the
// work of a power that just fits.
//
// An infinite base's power also fails if its length is over twice `max_size`, and over a million.
// Length counts the terms at every level, and one more for each full 64 bits of a coefficient.
pub fn Ordinal.pow(self, exponent: Ordinal, max_size: Size = default_max_size) -> Ordinal
    fails TooLarge {
  claim if succeeds { result.form() == raised(@form(), exponent.form()) }
  claim fails == is_too_large(@form(), exponent.form(), max_size)
  claim if fails TooLarge { max_size: named } { named == max_size }

  if exponent.is_zero() { return Ordinal.one() }
  if @is_zero() or @compare(Ordinal.one()) == 0 { return self }

  // If the exponent is w*q + n, the power is (self^w)^q * self^n.
  Division { quotient, remainder } = exponent.div_rem(Ordinal.omega()) else never
  proof powers.below_omega_is_finite(remainder.form())
  count = remainder.to_nat() else never
  proof powers.units_are_the_finite_term(exponent.form())
  prove count.value() == powers.units(exponent.form())
  proof sizes.least_size_of_power(@form(), exponent.form(), max_size)
  growth = count.mul(Nat.from_u64(u64(@growth_per_factor())))
  if growth.compare(Nat.from_u64(u64(max_size))) >= 0 { fail TooLarge { max_size } }

  if not @is_finite() {
    proof sizes.start_is_shorter(@form(), quotient.form(), count.value())
    return @repeat_after(@start_of_power(quotient, max_size), count, max_size)
  }

  // A number's power may still be too long, but it has under twice `max_size` bits, so count them.
  prove sizes.leading_bits(repeated(@form(), count.value())) < 2 * max_size
  product = @repeat(count)
  if product.terms()[0].coefficient.bit_length() > max_size { fail TooLarge { max_size } }
  proof products.one_changes_nothing(quotient.form())
  Ordinal.omega_to(quotient).mul(product)
}

// How many terms each further factor adds to a power of this ordinal, or at least how many bits.
fn Ordinal.growth_per_factor(self) -> Size {
  require not @is_zero()
  claim result == sizes.growth(@form())

  proof @counting_terms()
  if @is_finite() { return @terms()[0].coefficient.bit_length() - 1 }
  if @is_limit() { 0 } else { @outline().size - 1 }
}

// This ordinal to the power w*quotient is a power of w. Returns its exponent.
fn Ordinal.start_of_power(self, quotient: Ordinal, max_size: Size) -> Ordinal fails TooLarge {
  spec start = times(powers.limit_exponent(@form()), quotient.form())

  require not @is_finite()

  claim if succeeds { result.form() == start }
  claim if fails TooLarge { max_size: named } {
    named == max_size and length(start) > sizes.max_length(max_size)
  }

  lead = @exponent(0)
  proof @split_at(0)
  proof lead.split_at(0)
  proof products.times_is_associative(lead.form(), forms.omega(), quotient.form())
  proof powers.multiple_has_no_finite_part(quotient.form())
  var draft = Draft(max_size)
  draft.push_product(proof_only(lead.form()), lead.exponent(0), Ordinal.omega().mul(quotient))
  proof products.times_is_normal(lead.form(), times(forms.omega(), quotient.form()))
  proof joining(draft.terms, [])
  of_terms(draft.terms)
}

// Multiplies w^start by `count` copies of this infinite ordinal.
//
// The last copy's infinite terms make the first terms of the answer. All that's left is then the
// product of the other factors, times that copy's finite part.
fn Ordinal.repeat_after(self, start: Ordinal, count: Nat, max_size: Size) -> Ordinal
    fails TooLarge {
  spec whole = powers.repeated_after(start.form(), @form(), count.value())

  require not @is_finite()

  claim if succeeds {
    result.form() == whole and length(whole) <= sizes.max_length(max_size)
  }

  claim if fails TooLarge { max_size: named } {
    named == max_size and length(whole) > sizes.max_length(max_size)
  }

  lead = @exponent(0)
  units = @finite_term()
  var draft = Draft(max_size), left = count, last = self
  spec var scale = 1
  proof @split_at(0)
  proof powers.peeling(start.form(), @form(), count.value(), 1)
  proof products.one_changes_nothing(whole)
  while not last.is_zero() and left.checked_sub(Nat.from_u64(1)) is some(others) {
    invariant draft.max_size == max_size and left.value() <= count.value()
    invariant scale == (if left.value() == count.value() { 1 } else { units.value() })
    invariant last.form() == times(@form(), forms.finite(scale))
    invariant whole == followed_by(
      draft.terms,
      times(powers.repeated_after(start.form(), @form(), left.value()), forms.finite(scale)),
    )
    decreases left.value()

    spec front = powers.repeated_after(start.form(), @form(), others.value())
    proof powers.peeling(start.form(), @form(), others.value(), scale)
    draft.push_product(proof_only(front), start.add(lead.mul(Ordinal.from_nat(copy others))), last)
    if left.compare(count) == 0 { last = @mul(Ordinal.from_nat(copy units)) }
    left = others
    spec scale = units.value()
  }

  coefficient = if count.is_zero() { Nat.from_u64(1) } else { units }
  prove scale == coefficient.value() and (scale == 0 or left.value() == 0)
  prove powers.repeated_after(start.form(), @form(), 0) == forms.omega_to(start.form())
  prove whole
    == followed_by(draft.terms, if scale == 0 { :zero } else { :term(start.form(), scale, :zero) })
  if not coefficient.is_zero() {
    term = Term { exponent: start, coefficient }
    proof pushing(draft.terms, term, :zero)
    proof lengths_add(draft.terms, term.before(:zero))
    draft.push(term)
  }

  proof joining(draft.terms, [])
  proof lengths_add(draft.terms, :zero)
  of_terms(draft.terms)
}

// Returns the number that this ordinal ends in, which is 0 for a limit.
fn Ordinal.finite_term(self) -> Nat {
  claim forms.finite(result.value()) == finite_part(@form())

  proof last_term_is_the_finite_part(@terms())
  if @outline().last() is some(last) and @exponent(@outline().size - 1).is_zero() {
    last.coefficient
  } else {
    Nat.zero()
  }
}

proof fn last_term_is_the_finite_part(terms: [Term]) {
  require is_normal(form_of(terms))
  claim finite_part(form_of(terms))
    == if terms.last() is some(last) and last.exponent.form() == :zero {
      forms.finite(last.coefficient.value())
    } else {
      :zero
    }

  if terms.size > 0 { last_term_is_the_finite_part(terms[1..]) }
}

// Multiplies `count` copies of this number.
fn Ordinal.repeat(self, count: Nat) -> Ordinal {
  claim result.form() == repeated(@form(), count.value())
  claim terminates

  var product = Ordinal.one(), square = self, left = count
  proof powers.repeated_is_normal(@form(), count.value())
  proof products.one_changes_nothing(repeated(@form(), count.value()))
  while not left.is_zero() {
    invariant times(product.form(), repeated(square.form(), left.value()))
      == repeated(@form(), count.value())
    decreases left.value()

    proof powers.halving(product.form(), square.form(), left.value())
    if left.is_odd() { product = product.mul(square) }
    left = left.shr(1)

    // The square after the last would be twice the size of the answer.
    if not left.is_zero() { square = square.mul(square) }
  }

  product
}
