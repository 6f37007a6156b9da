// Powers.

part of ordinals

// A power would have more than `max_size` terms, a coefficient of more than that many bits, or more
// length than that allows.
pub data TooLarge { max_size: Size }

TooLarge is Shown {
  fn text(self) -> Text {
    "the power needs more terms or bits than max_size, which is {@max_size}"
  }
}

pub const default_max_size = 1_000_000

// Returns this ordinal to a power. So 2^w is w, and 0^0 is 1.
//
// A short exponent can ask for a huge answer: where it ends in n, a base of 2 needs n + 1 bits, and
// w + 1 needs n + 1 terms. It fails if that's more than `max_size`, after at most a few times the
// work of a power that just fits.
//
// An infinite base's power also fails if its length is over twice `max_size`, and over a million.
// Length counts the terms at every level, and one more for each full 64 bits of a coefficient.
pub fn Ordinal.pow(self, exponent: Ordinal, max_size: Size = default_max_size) -> Ordinal
    fails TooLarge {
  claim if succeeds { result.form() == raised(@form(), exponent.form()) }
  claim fails == is_too_large(@form(), exponent.form(), max_size)
  claim if fails TooLarge { max_size: named } { named == max_size }

  if exponent.is_zero() { return Ordinal.one() }
  if @is_zero() or @compare(Ordinal.one()) == 0 { return self }
  if @to_nat() is some(base) { return finite_power(base, exponent, max_size) }
  @infinite_power(exponent, max_size)
}

// The exponent w*omegas + count. A base to that power is (base^w)^omegas, which is a power of w,
// followed by `count` factors of the base.
type SplitExponent { omegas: Ordinal, count: Nat }

fn split_exponent(exponent: Ordinal) -> SplitExponent {
  claim result.omegas.form() == powers.omegas(exponent.form())
  claim result.count.value() == powers.units(exponent.form())

  Division { quotient, remainder } = exponent.div_rem(Ordinal.omega()) else never
  SplitExponent { omegas: quotient, count: remainder.to_nat() else never }
}

// Whether `count` factors outgrow `max_size`, if a power starts at 1 and each adds `growth`.
fn outgrows(count: Nat, growth: Size, max_size: Size) -> Bool {
  claim result == (count.value() * growth >= max_size)

  count.mul(Nat.from_u64(u64(growth))).compare(Nat.from_u64(u64(max_size))) >= 0
}

// A number to the power w is w, so the answer is the one term w^omegas*base^count.
fn finite_power(base: Nat, exponent: Ordinal, max_size: Size) -> Ordinal fails TooLarge {
  spec number = forms.finite(base.value())

  proved require base.value() > 1 and not exponent.is_zero()

  claim if succeeds { result.form() == raised(number, exponent.form()) }
  claim fails == is_too_large(number, exponent.form(), max_size)
  claim if fails TooLarge { max_size: named } { named == max_size }
  claim terminates

  SplitExponent { omegas, count } = split_exponent(exponent)
  proof powers.units_are_the_finite_term(exponent.form())
  proof sizes.least_size_of_power(number, exponent.form(), max_size)
  least_bits_per_factor = base.bit_length() - 1
  if outgrows(count, least_bits_per_factor, max_size) { fail TooLarge { max_size } }

  // It may still have too many bits, but under twice `max_size`, so work it out and count them.
  coefficient = base.pow(Size(count.to_u64() else never))

  // This is why a refusal can't cost much more than an answer.
  prove coefficient.bit_length() < 2 * max_size
  if coefficient.bit_length() > max_size { fail TooLarge { max_size } }
  proof products.one_changes_nothing(omegas.form())
  of_terms([Term { exponent: omegas, coefficient }])
}

fn Ordinal.infinite_power(self, exponent: Ordinal, max_size: Size) -> Ordinal fails TooLarge {
  proved require not @is_finite() and not exponent.is_zero()

  claim if succeeds { result.form() == raised(@form(), exponent.form()) }
  claim fails == is_too_large(@form(), exponent.form(), max_size)
  claim if fails TooLarge { max_size: named } { named == max_size }

  SplitExponent { omegas, count } = split_exponent(exponent)
  proof powers.units_are_the_finite_term(exponent.form())
  if outgrows(count, @terms_per_factor(), max_size) { fail TooLarge { max_size } }
  proof sizes.start_is_shorter(@form(), omegas.form(), count.value())
  @repeat_after(@start_of_power(omegas, max_size), count, max_size)
}

// How many terms each further factor adds to a power of this infinite ordinal.
fn Ordinal.terms_per_factor(self) -> Size {
  require not @is_finite()
  claim result == sizes.growth(@form())

  proof @counting_terms()
  if @is_limit() { 0 } else { @term_count() - 1 }
}

// This infinite ordinal to the power w*omegas is w^start. Returns that `start`.
fn Ordinal.start_of_power(self, omegas: Ordinal, max_size: Size) -> Ordinal fails TooLarge {
  spec start = times(powers.limit_exponent(@form()), omegas.form())

  require not @is_finite()

  claim if succeeds { result.form() == start }
  claim if fails TooLarge { max_size: named } {
    named == max_size and length(start) > sizes.max_length(max_size)
  }

  lead = @exponent(0)
  proof @split_at(0)
  proof lead.split_at(0)
  proof products.times_is_associative(lead.form(), forms.omega(), omegas.form())
  proof powers.multiple_has_no_finite_part(omegas.form())
  var draft = Draft(max_size)
  draft.push_product(proof_only(lead.form()), lead.exponent(0), Ordinal.omega().mul(omegas))
  proof products.times_is_normal(lead.form(), times(forms.omega(), omegas.form()))
  draft.finish()
}

// Multiplies w^start by `count` factors of this infinite ordinal.
//
// It works back from the last factor, whose infinite terms make the first terms of the answer. The
// rest of the answer is the product of the earlier factors, times the last one's finite term.
fn Ordinal.repeat_after(self, start: Ordinal, count: Nat, max_size: Size) -> Ordinal
    fails TooLarge {
  spec whole = repeated_after(start.form(), @form(), count.value())

  require not @is_finite()

  claim if succeeds {
    result.form() == whole and length(whole) <= sizes.max_length(max_size)
  }

  claim if fails TooLarge { max_size: named } {
    named == max_size and length(whole) > sizes.max_length(max_size)
  }

  var draft = Draft(max_size)
  var earlier = count.checked_sub(Nat.from_u64(1))
    else return draft.finish_with(Term { exponent: start, coefficient: Nat.from_u64(1) })

  lead = @exponent(0)
  proof @split_at(0)
  proof products.one_changes_nothing(@form())
  proof powers.peeling(start.form(), @form(), earlier.value(), 1)
  spec all_but_last = repeated_after(start.form(), @form(), earlier.value())
  draft.push_product(proof_only(all_but_last), lead_after(start, lead, earlier), self)

  // A limit has no finite term, so that's the whole answer.
  finite_term = @finite_term()
  if finite_term.is_zero() { return draft.finish() }

  // Each earlier factor takes in the finite term after it, and then ends in the same one itself.
  scaled_factor = @mul(Ordinal.from_nat(copy finite_term))
  while earlier.checked_sub(Nat.from_u64(1)) is some(fewer) {
    invariant whole == followed_by(
      draft.terms,
      times(repeated_after(start.form(), @form(), earlier.value()), finite_part(@form())),
    )
    decreases earlier.value()

    spec front = repeated_after(start.form(), @form(), fewer.value())
    proof powers.peeling(start.form(), @form(), fewer.value(), finite_term.value())
    draft.push_product(proof_only(front), lead_after(start, lead, fewer), scaled_factor)
    earlier = fewer
  }

  prove repeated_after(start.form(), @form(), earlier.value()) == forms.omega_to(start.form())
  prove whole == followed_by(draft.terms, :term(start.form(), finite_term.value(), :zero))
  draft.finish_with(Term { exponent: start, coefficient: finite_term })
}

// The first exponent of w^start times `count` factors, each of whose own is `lead`.
fn lead_after(start: Ordinal, lead: Ordinal, count: Nat) -> Ordinal {
  claim result.form() == plus(start.form(), times(lead.form(), forms.finite(count.value())))

  start.add(lead.mul(Ordinal.from_nat(copy count)))
}
