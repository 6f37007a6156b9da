// The values that a rule's variables may take, and what a product of variables then comes to.

import ./differences { sign_of, sign_of_product }
import ./forms { Form, is_normal, is_signed, one }
import ./natural { coefficient_of, merged }
import ./natural_products {
  multiplied, multiplied_by_one, multiplied_is_associative, multiplied_is_commutative,
}

// How far above the floor each variable is.
pub spec data Point { heights: List<Form> }

// Every variable is at the floor.
pub spec fn origin() -> Point { Point { heights: [] } }

// A height that's missing or negative counts as 0, so a claim can be about every Point.
pub spec fn Point.height(self, variable: Int) -> Form {
  claim is_signed(result) and sign_of(result) >= 0

  height = @heights.get(variable) else return :zero
  if is_signed(height) and sign_of(height) >= 0 { height } else { :zero }
}

pub spec fn power_of(a: Form, n: Int) -> Form {
  claim if is_signed(a) { is_signed(result) }

  if n <= 0 { one() } else { multiplied(a, power_of(a, n - 1)) }
}

// `variables` has the term w^i*n if variable i occurs n times.
pub spec fn Point.product_of(self, variables: Form) -> Form {
  claim is_signed(result)

  :term(i, n, rest) = variables else return one()
  multiplied(power_of(@height(coefficient_of(i, :zero)), n), @product_of(rest))
}

pub proof fn products_regroup(a: Form, b: Form, c: Form, d: Form) {
  require is_signed(a), is_signed(b), is_signed(c), is_signed(d)
  claim multiplied(multiplied(a, b), multiplied(c, d))
    == multiplied(multiplied(a, c), multiplied(b, d))

  multiplied_is_associative(a, b, multiplied(c, d))
  multiplied_is_commutative(b, c)
  multiplied_is_associative(c, b, d)
}

proof fn powers_multiply(a: Form, m: Int, n: Int) {
  require is_signed(a), m >= 0, n >= 0
  claim power_of(a, m + n) == multiplied(power_of(a, m), power_of(a, n))

  multiplied_by_one(power_of(a, n))
  if m > 0 {
    powers_multiply(a, m - 1, n)
    multiplied_is_associative(a, power_of(a, m - 1), power_of(a, n))
  }
}

pub proof fn Point.products_multiply(self, a: Form, b: Form) {
  require is_normal(a), is_normal(b)
  claim @product_of(merged(a, b)) == multiplied(@product_of(a), @product_of(b))

  multiplied_by_one(@product_of(a))
  multiplied_by_one(@product_of(b))
  if a is :term(i, m, a_rest) and b is :term(j, n, b_rest) {
    x = @height(coefficient_of(i, :zero))
    y = @height(coefficient_of(j, :zero))
    if i == j {
      @products_multiply(a_rest, b_rest)
      powers_multiply(x, m, n)
      products_regroup(power_of(x, m), power_of(x, n), @product_of(a_rest), @product_of(b_rest))
    } else if forms.is_less(j, i) {
      @products_multiply(a_rest, b)
      multiplied_is_associative(power_of(x, m), @product_of(a_rest), @product_of(b))
    } else {
      @products_multiply(a, b_rest)
      multiplied_is_commutative(@product_of(a), @product_of(b_rest))
      multiplied_is_associative(power_of(y, n), @product_of(b_rest), @product_of(a))
    }
  }
}

proof fn power_is_not_negative(a: Form, n: Int) {
  require is_signed(a), sign_of(a) >= 0
  claim sign_of(power_of(a, n)) >= 0

  if n > 0 {
    power_is_not_negative(a, n - 1)
    sign_of_product(a, power_of(a, n - 1))
  }
}

pub proof fn Point.product_is_not_negative(self, variables: Form) {
  claim sign_of(@product_of(variables)) >= 0

  if variables is :term(i, n, rest) {
    x = @height(coefficient_of(i, :zero))
    @product_is_not_negative(rest)
    power_is_not_negative(x, n)
    sign_of_product(power_of(x, n), @product_of(rest))
  }
}
