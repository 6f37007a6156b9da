// Ordinal powers, and their laws.

import ./division { quotient_of }
import ./forms { Form, finite, is_less, is_normal, omega, omega_to, one }
import ./products { one_changes_nothing, times, times_is_associative, times_is_normal }
import ./sums { minus, plus }

// The product of n copies of a.
pub spec fn repeated(a: Form, n: Int) -> Form {
  if n <= 0 { one() } else { times(a, repeated(a, n - 1)) }
}

// If b is w*q + n, then a^b is (a^w)^q * a^n.
pub spec fn raised(a: Form, b: Form) -> Form {
  if b == :zero { return one() }
  if a == :zero or a == one() { return a }
  q = quotient_of(b, omega())
  n = if minus(b, times(omega(), q)) is :term(_, c, _) { c } else { 0 }
  times(omega_to(times(limit_exponent(a), q)), repeated(a, n))
}

// For an a above 1, a^w is w to this power.
pub spec fn limit_exponent(a: Form) -> Form {
  if a is :term(e, _, _) and e != :zero { times(e, omega()) } else { one() }
}

pub proof fn repeated_is_normal(a: Form, n: Int) {
  require is_normal(a)
  claim is_normal(repeated(a, n))

  if n > 0 {
    repeated_is_normal(a, n - 1)
    times_is_normal(a, repeated(a, n - 1))
  }
}

proof fn repeated_square(a: Form, n: Int) {
  require is_normal(a), n >= 0
  claim repeated(times(a, a), n) == repeated(a, 2 * n)

  if n > 0 {
    repeated_square(a, n - 1)
    repeated_is_normal(a, 2 * n - 2)
    times_is_associative(a, a, repeated(a, 2 * n - 2))
    prove repeated(a, 2 * n - 1) == times(a, repeated(a, 2 * n - 2))
  }
}

// One step of raising by squaring.
pub proof fn halving(product: Form, a: Form, n: Int) {
  require is_normal(product), is_normal(a), n >= 0
  claim times(product, repeated(a, n))
    == times(if n % 2 == 1 { times(product, a) } else { product }, repeated(times(a, a), n / 2))

  repeated_square(a, n / 2)
  repeated_is_normal(a, n - 1)
  times_is_associative(product, a, repeated(a, n - 1))
}
