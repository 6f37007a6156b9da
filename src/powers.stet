// Powers.

part of ordinals

// A power would have more than `max_size` terms, or a coefficient of more than that many bits.
pub data TooLarge { max_size: Size }

TooLarge is Shown {
  fn text(self) -> Text {
    "the power needs more terms or bits than max_size, which is {@max_size}"
  }
}

pub const default_max_size = 1_000_000

// Returns this ordinal to a power. So 2^w is w, and 0^0 is 1.
//
// A short exponent can ask for a huge answer: where it ends in n, a base of 2 needs n + 1 bits, and
// w + 1 needs n + 1 terms. It fails if that's more than `max_size`, after at most a few times the
// work of a power that just fits. It doesn't limit how long each term is.
pub fn Ordinal.pow(self, exponent: Ordinal, max_size: Size = default_max_size) -> Ordinal
    fails TooLarge {
  claim if succeeds { result.form() == raised(@form(), exponent.form()) }
  claim fails == is_too_large(@form(), exponent.form(), max_size)
  claim if fails TooLarge { max_size: named } { named == max_size }

  if exponent.is_zero() { return Ordinal.one() }
  if @is_zero() or @compare(Ordinal.one()) == 0 { return self }

  // If the exponent is w*q + n, the power is (self^w)^q * self^n.
  Division { quotient, remainder } = exponent.div_rem(Ordinal.omega()) else never
  proof powers.below_omega_is_finite(remainder.form())
  count = remainder.to_nat() else never
  proof powers.units_are_the_finite_term(exponent.form())
  prove count.value() == powers.units(exponent.form())
  proof sizes.least_size_of_power(@form(), exponent.form(), max_size)
  growth = count.mul(Nat.from_u64(u64(@growth_per_factor())))
  if growth.compare(Nat.from_u64(u64(max_size))) >= 0 { fail TooLarge { max_size } }

  // A number's power may still be too long, but it has under twice `max_size` bits, so count them.
  prove if @is_finite() {
    sizes.leading_bits(repeated(@form(), count.value())) < 2 * max_size
  }

  product = @repeat(count)
  if @is_finite() and product.terms()[0].coefficient.bit_length() > max_size {
    fail TooLarge { max_size }
  }

  Ordinal.omega_to(@limit_exponent().mul(quotient)).mul(product)
}

// How many terms each further factor adds to a power of this ordinal, or at least how many bits.
fn Ordinal.growth_per_factor(self) -> Size {
  require not @is_zero()
  claim result == sizes.growth(@form())

  proof @counting_terms()
  if @is_finite() { return @terms()[0].coefficient.bit_length() - 1 }
  if @is_limit() { 0 } else { @terms().size - 1 }
}

fn Ordinal.limit_exponent(self) -> Ordinal {
  claim result.form() == powers.limit_exponent(@form())

  if @is_finite() { Ordinal.one() } else { @terms()[0].exponent.mul(Ordinal.omega()) }
}

// Multiplies `count` copies of this ordinal.
fn Ordinal.repeat(self, count: Nat) -> Ordinal {
  claim result.form() == repeated(@form(), count.value())
  claim terminates

  // A limit's powers stay short, so its count may be far too long to take a bit at a time.
  if @is_limit() and count.checked_sub(Nat.from_u64(1)) is some(others) {
    proof powers.repeated_limit(@form(), @terms()[0].exponent.form(), others.value())
    return Ordinal.omega_to(@terms()[0].exponent.mul(Ordinal.from_nat(others))).mul(self)
  }

  var product = Ordinal.one(), square = self, left = count
  proof powers.repeated_is_normal(@form(), count.value())
  proof products.one_changes_nothing(repeated(@form(), count.value()))
  while not left.is_zero() {
    invariant times(product.form(), repeated(square.form(), left.value()))
      == repeated(@form(), count.value())
    decreases left.value()

    proof powers.halving(product.form(), square.form(), left.value())
    if left.is_odd() { product = product.mul(square) }
    left = left.shr(1)

    // The square after the last would be twice the size of the answer.
    if not left.is_zero() { square = square.mul(square) }
  }

  product
}
