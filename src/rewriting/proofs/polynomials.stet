// What a polynomial comes to at a point, and why its arithmetic agrees with that.

part of ordinals

spec fn Monomial.value_at(self, point: Point) -> Form {
  opaque

  claim is_signed(result)

  multiplied(@coefficient.form(), point.product_of(@variables.form()))
}

spec fn total_at(monomials: [Monomial], point: Point) -> Form {
  claim is_signed(result)

  last = monomials.last() else return :zero
  merged(total_at(monomials[..monomials.size - 1], point), last.value_at(point))
}

spec fn Polynomial.value_at(self, point: Point) -> Form { total_at(@monomials.value, point) }

spec fn is_sum(sum: [Monomial], a: [Monomial], b: [Monomial]) -> Bool {
  every point: Point {
    total_at(sum, point) == merged(total_at(a, point), total_at(b, point))
  }
}

spec fn is_product(product: [Monomial], a: [Monomial], b: [Monomial]) -> Bool {
  every point: Point {
    total_at(product, point) == multiplied(total_at(a, point), total_at(b, point))
  }
}

// Whether a is at least b, wherever their variables are.
spec fn covers(a: [Monomial], b: [Monomial]) -> Bool {
  every point: Point { signed_order(total_at(a, point), total_at(b, point)) >= 0 }
}

proof fn Monomial.simple_values(self, point: Point) {
  claim if @variables.form() == :zero { @value_at(point) == @coefficient.form() }
  claim if @variables.form() != :zero and point.heights.size == 0 { @value_at(point) == :zero }

  natural_products.multiplied_by_one(@coefficient.form())
  natural_products.multiplied_by_zero(@coefficient.form())
}

proof fn Monomial.value_of_variable(self, variable: Size, point: Point) {
  require @variables.form() == forms.omega_to(forms.finite(variable)),
    @coefficient.form() == forms.one()
  claim @value_at(point) == point.height(variable)

  natural_products.multiplied_by_one(point.height(variable))
  prove points.power_of(point.height(variable), 1) == point.height(variable)
  prove natural.coefficient_of(forms.finite(variable), :zero) == variable
}

// One pass of `add_monomials`, which takes `next` from ours, from theirs, or from both on a tie.
proof fn adding_next(
  sum: [Monomial],
  next: Monomial,
  ours: [Monomial],
  i: Size,
  theirs: [Monomial],
  j: Size,
  order: Int,
) {
  spec i_after = if order <= 0 { i + 1 } else { i }
  spec j_after = if order >= 0 { j + 1 } else { j }

  require i_after <= ours.size, j_after <= theirs.size, is_sum(sum, ours[..i], theirs[..j])
  require if order == 0 {
    next.variables.form() == ours[i].variables.form()
      and next.variables.form() == theirs[j].variables.form()
      and next.coefficient.form()
        == merged(ours[i].coefficient.form(), theirs[j].coefficient.form())
  } else {
    identical(next, if order < 0 { ours[i] } else { theirs[j] })
  }

  claim every point: Point {
    total_at(sum + [next], point)
      == merged(total_at(ours[..i_after], point), total_at(theirs[..j_after], point))
  } by {
    a: Form = if order <= 0 { ours[i].value_at(point) } else { :zero }
    b: Form = if order >= 0 { theirs[j].value_at(point) } else { :zero }
    if order == 0 {
      natural_products.sums_multiply(
        ours[i].coefficient.form(),
        theirs[j].coefficient.form(),
        point.product_of(next.variables.form()),
      )
    }

    prove next.value_at(point) == merged(a, b)
    natural_products.sums_regroup(total_at(ours[..i], point), total_at(theirs[..j], point), a, b)
  }
}

proof fn totals_split(monomials: [Monomial], middle: Size, point: Point) {
  require middle <= monomials.size
  claim total_at(monomials, point)
    == merged(total_at(monomials[..middle], point), total_at(monomials[middle..], point))

  last = monomials.size - 1
  if middle <= last {
    totals_split(monomials[..last], middle, point)
    natural.merged_is_associative(
      total_at(monomials[..middle], point),
      total_at(monomials[middle..last], point),
      monomials[last].value_at(point),
    )
  }
}

proof fn factors_swap(a: [Monomial], b: [Monomial]) {
  claim every point: Point {
    multiplied(total_at(a, point), total_at(b, point))
      == multiplied(total_at(b, point), total_at(a, point))
  } by {
    natural_products.multiplied_is_commutative(total_at(a, point), total_at(b, point))
  }
}

proof fn halves_multiply(ours: [Monomial], middle: Size, theirs: [Monomial]) {
  require middle <= ours.size
  claim every point: Point {
    multiplied(total_at(ours, point), total_at(theirs, point)) == merged(
      multiplied(total_at(ours[..middle], point), total_at(theirs, point)),
      multiplied(total_at(ours[middle..], point), total_at(theirs, point)),
    )
  } by {
    totals_split(ours, middle, point)
    natural_products.sums_multiply(
      total_at(ours[..middle], point),
      total_at(ours[middle..], point),
      total_at(theirs, point),
    )
  }
}

proof fn multiplying_each(product: [Monomial], factor: Monomial, others: [Monomial], point: Point) {
  require product.size == others.size
  require every at in 0..others.size {
    product[at].variables.form() == merged(factor.variables.form(), others[at].variables.form())
      and product[at].coefficient.form()
        == multiplied(factor.coefficient.form(), others[at].coefficient.form())
  }

  claim total_at(product, point) == multiplied(factor.value_at(point), total_at(others, point))

  natural_products.multiplied_by_zero(factor.value_at(point))
  if others.last() is some(other) {
    last = others.size - 1
    multiplying_each(product[..last], factor, others[..last], point)
    point.products_multiply(factor.variables.form(), other.variables.form())
    points.products_regroup(
      factor.coefficient.form(),
      other.coefficient.form(),
      point.product_of(factor.variables.form()),
      point.product_of(other.variables.form()),
    )
    prove product[last].value_at(point) == multiplied(factor.value_at(point), other.value_at(point))
    natural_products.multiplied_distributes(
      factor.value_at(point),
      total_at(others[..last], point),
      other.value_at(point),
    )
  }
}

proof fn Monomial.covering(self, coefficient: Form, point: Point) {
  require is_normal(coefficient), not is_less(@coefficient.form(), coefficient)
  claim signed_order(@value_at(point), multiplied(coefficient, point.product_of(@variables.form())))
    >= 0

  point.product_is_not_negative(@variables.form())
  differences.signed_order_extends_order(@coefficient.form(), coefficient)
  differences.comparing_products(
    @coefficient.form(),
    coefficient,
    point.product_of(@variables.form()),
  )
}

proof fn covering_with_a_spare(ours: [Monomial], i: Int, needed: [Monomial]) {
  require 0 <= i < ours.size, covers(ours[..i], needed)
  claim every point: Point {
    signed_order(total_at(ours[..i + 1], point), total_at(needed, point)) >= 0
  } by {
    ours[i].covering(:zero, point)
    differences.comparing_sums(
      total_at(ours[..i], point),
      ours[i].value_at(point),
      total_at(needed, point),
      :zero,
    )
  }
}

proof fn covering_with_the_rest(ours: [Monomial], i: Int, needed: [Monomial]) {
  require 0 <= i <= ours.size, covers(ours[..i], needed)
  claim covers(ours, needed)
  decreases ours.size - i

  if i < ours.size {
    covering_with_a_spare(ours, i, needed)
    covering_with_the_rest(ours, i + 1, needed)
  }
}

proof fn covering_one_more(ours: [Monomial], i: Size, needed: [Monomial], j: Size) {
  require i < ours.size, j < needed.size, covers(ours[..i], needed[..j])
  require ours[i].variables.form() == needed[j].variables.form()
  require not is_less(ours[i].coefficient.form(), needed[j].coefficient.form())
  claim every point: Point {
    signed_order(total_at(ours[..i + 1], point), total_at(needed[..j + 1], point)) >= 0
  } by {
    ours[i].covering(needed[j].coefficient.form(), point)
    differences.comparing_sums(
      total_at(ours[..i], point),
      ours[i].value_at(point),
      total_at(needed[..j], point),
      needed[j].value_at(point),
    )
  }
}
