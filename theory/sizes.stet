// How large a power is, and so which ones `pow` refuses.

import big { bit_size, power }
import ./forms { Form, finite, is_less, is_limit, is_normal, omega_to, one }
import ./natural { coefficient_of }
import ./powers { raised, repeated, repeated_is_normal, units }
import ./products { times }
import ./sums { plus }
import ./writing { written }

pub spec fn term_count(a: Form) -> Int {
  claim result >= 0

  if a is :term(_, _, rest) { 1 + term_count(rest) } else { 0 }
}

// The bits in the first coefficient.
pub spec fn leading_bits(a: Form) -> Int {
  if a is :term(_, c, _) { bit_size(c) } else { 0 }
}

// Counts the terms at every level, and one more for each full 64 bits of a coefficient.
pub spec fn length(a: Form) -> Int {
  claim result >= 0

  if a is :term(e, c, rest) { 1 + bit_size(c) / 64 + length(e) + length(rest) } else { 0 }
}

pub spec fn max_length(max_size: Int) -> Int { max(2 * max_size, 1_000_000) }

pub spec fn fits(a: Form, max_size: Int) -> Bool {
  term_count(a) <= max_size and leading_bits(a) <= max_size
}

// How many terms each further factor of a adds to a power, or at least how many bits.
pub spec fn growth(a: Form) -> Int {
  if a is :term(:zero, _, _) { return leading_bits(a) - 1 }
  if is_limit(a) { 0 } else { term_count(a) - 1 }
}

// The rule by which `pow` refuses a^b.
pub spec fn is_too_large(a: Form, b: Form, max_size: Int) -> Bool {
  has_too_many_terms_or_bits(a, b, max_size) or is_too_long(a, b, max_size)
}

// "Long" always refers to `length`, which only limits an infinite base's powers.
pub spec fn is_too_long(a: Form, b: Form, max_size: Int) -> Bool {
  a is :term(e, _, _) and e != :zero and length(raised(a, b)) > max_length(max_size)
}

// Terms count if a is infinite, and bits if it's finite.
pub spec fn has_too_many_terms_or_bits(a: Form, b: Form, max_size: Int) -> Bool {
  if not is_less(one(), a) or b == :zero { return false }
  n = coefficient_of(b, :zero)
  if a is :term(:zero, c, _) { bit_size(power(c, n)) > max_size } else { n * growth(a) >= max_size }
}

// Why `pow` can refuse a power that's far too large before it does any work.
pub proof fn least_size_of_power(a: Form, b: Form, max_size: Int) {
  spec n = coefficient_of(b, :zero)

  require is_normal(a), is_less(one(), a), b != :zero, n >= 0

  claim if n * growth(a) >= max_size { is_too_large(a, b, max_size) }
  claim if a is :term(:zero, c, _) {
    repeated(a, n) == finite(power(c, n)) and bit_size(power(c, n)) <= 2 * n * growth(a) + 1
  }

  if a is :term(:zero, c, _) {
    repeated_number(c, n)
    bits_of_power(c, n)
  }
}

// A power that fits never has too many terms or bits, and any other does.
pub proof fn size_of_power(a: Form, b: Form, max_size: Int) {
  require is_normal(a), is_normal(b)
  claim if has_too_many_terms_or_bits(a, b, max_size) { not fits(raised(a, b), max_size) }
  claim if max_size > 0 and not has_too_many_terms_or_bits(a, b, max_size) {
    term_count(raised(a, b)) <= if is_limit(a) { term_count(a) } else { max_size }
  }

  claim if max_size > 0
      and not has_too_many_terms_or_bits(a, b, max_size)
      and a is :zero | :term(:zero, _, _) {
    leading_bits(raised(a, b)) <= max_size
  }

  claim if a is :term(:zero, _, _) and is_less(one(), a) and b != :zero {
    has_too_many_terms_or_bits(a, b, max_size) == (leading_bits(raised(a, b)) > max_size)
  }

  if is_less(one(), a) and b != :zero {
    n = units(b)
    powers.units_are_the_finite_term(b)
    repeated_is_normal(a, n)
    shifting_keeps_size(times(powers.limit_exponent(a), powers.omegas(b)), repeated(a, n))
    if a is :term(:zero, c, _) {
      repeated_number(c, n)
      bits_of_power(c, n)
    } else {
      terms_of_repeated(a, n)
    }
  }
}

// Why `pow` can refuse a power if just the start of its first exponent is too long.
pub proof fn start_is_shorter(a: Form, q: Form, n: Int) {
  spec start = times(powers.limit_exponent(a), q)

  require is_normal(a), is_normal(q), n >= 0, a is :term(first, _, _) and first != :zero

  claim length(start) <= length(powers.repeated_after(start, a, n))

  if a is :term(e, _, _) {
    limit = times(forms.omega(), q)
    products.times_is_associative(e, forms.omega(), q)
    products.times_is_normal(forms.omega(), q)
    products.times_distributes(e, limit, finite(n))
    powers.multiple_has_no_finite_part(q)
    powers.peeling(start, a, n, 1)
    units_only_lengthen(e, limit, n)
  }
}

proof fn units_only_lengthen(e: Form, limit: Form, n: Int) {
  require powers.finite_part(limit) == :zero
  claim length(times(e, limit)) <= length(times(e, plus(limit, finite(n))))

  if limit is :term(_, _, rest) { units_only_lengthen(e, rest, n) }
}

// Only a lone w has more length than it has bytes, and a plus sign makes up for that.
pub proof fn length_fits_in_text(a: Form) {
  claim length(a) <= written(a).size + 1

  if a is :term(e, c, rest) {
    length_fits_in_text(e)
    length_fits_in_text(rest)
    bits_fit_in_digits(max(c, 0))
  }
}

proof fn bits_fit_in_digits(n: Int) {
  require n >= 0
  claim bit_size(n) <= 4 * decimal(n).size
  decreases n

  if n >= 10 { bits_fit_in_digits(n / 10) }
  big.bit_size_is_monotonic(n / 16, n / 10)
}

proof fn terms_of_product(a: Form, b: Form) {
  require is_normal(a), is_normal(b), a != :zero, b != :zero
  claim term_count(times(a, b)) == term_count(b) + if is_limit(b) { 0 } else { term_count(a) - 1 }
  claim is_limit(times(a, b)) == (is_limit(a) or is_limit(b))

  if b is :term(_, _, rest) and rest != :zero { terms_of_product(a, rest) }
}

proof fn terms_of_repeated(a: Form, n: Int) {
  require is_normal(a), a != :zero, n >= 0
  claim repeated(a, n) != :zero and is_limit(repeated(a, n)) == (is_limit(a) and n > 0)
  claim term_count(repeated(a, n))
    == 1 + (if is_limit(a) { min(n, 1) } else { n }) * (term_count(a) - 1)

  if n > 0 {
    terms_of_repeated(a, n - 1)
    repeated_is_normal(a, n - 1)
    terms_of_product(a, repeated(a, n - 1))
  }
}

proof fn shifting_keeps_size(e: Form, a: Form) {
  require is_normal(a)
  claim term_count(times(omega_to(e), a)) == term_count(a)
  claim leading_bits(times(omega_to(e), a)) == leading_bits(a)

  if a is :term(_, _, rest) { shifting_keeps_size(e, rest) }
}

pub proof fn repeated_number(c: Int, n: Int) {
  require c > 0
  claim repeated(finite(c), n) == finite(power(c, n))

  if n > 0 { repeated_number(c, n - 1) }
}

proof fn bits_of_power(c: Int, n: Int) {
  spec least = n * (bit_size(c) - 1)

  require c >= 2, n >= 0

  claim least < bit_size(power(c, n)) <= 2 * least + 1

  bits = bit_size(c) - 1
  big.bit_size_lower_bound(c)
  big.bit_size_upper_bound(c)
  power_is_between(c, bits, n)
  if bit_size(power(c, n)) <= least { big.power_of_two_is_monotonic(bit_size(power(c, n)), least) }
  big.bit_size_at_most(power(c, n), 2 * least + 1)
}

proof fn power_is_between(c: Int, bits: Int, n: Int) {
  require bits >= 0, n >= 0, power(2, bits) <= c <= power(2, 2 * bits)
  claim power(2, n * bits) <= power(c, n) <= power(2, 2 * n * bits)

  if n > 0 {
    power_is_between(c, bits, n - 1)
    big.exponents_add(2, bits, (n - 1) * bits)
    big.exponents_add(2, 2 * bits, 2 * (n - 1) * bits)
  }
}
