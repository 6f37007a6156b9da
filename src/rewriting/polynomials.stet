// Polynomials in a rule's variables, whose coefficients are ordinals under the natural sum and
// product.

part of ordinals

// A coefficient times a product of variables. That product is kept as an ordinal, which has the
// term w^i*n if variable i occurs n times. So the natural sum multiplies two, 0 is the product of
// none, and no power can overflow.
type Monomial { variables: Ordinal, coefficient: Ordinal }

// The monomials' `variables` rise, and no coefficient is 0.
type Polynomial {
  monomials: Frozen<List<Monomial>>,

  // How much of each coefficient was built.
  built: Built,
  cost: Cost,
}

fn Polynomial.new(take monomials: List<Monomial>, built: Built, edit budget: Budget) -> Polynomial
    fails TooMuchWork {
  claim if succeeds { identical(result.monomials.value, old monomials) }

  var cost = Cost { words: words_per_term }
  for monomial in monomials {
    if not monomial.variables.is_zero() { cost = budget.price(cost, monomial.variables, :terms) }
    cost = budget.price(cost, monomial.coefficient, built)
  }

  budget.spend(steps_per_visit + cost.steps)
  budget.hold(cost.words)
  Polynomial { monomials: Frozen.of(monomials), built, cost }
}

fn Polynomial.of_constant(constant: Ordinal, edit budget: Budget) -> Polynomial fails TooMuchWork {
  claim if succeeds {
    every point: Point { result.value_at(point) == constant.form() }
  }

  if constant.is_zero() { return Polynomial([], built: :nothing, edit budget) }
  monomial = Monomial { variables: Ordinal.zero(), coefficient: constant }
  prove every point: Point { monomial.value_at(point) == constant.form() } by {
    monomial.simple_values(point)
  }

  Polynomial([monomial], built: :nothing, edit budget)
}

fn Polynomial.of_variable(variable: Size, edit budget: Budget) -> Polynomial fails TooMuchWork {
  claim if succeeds {
    every point: Point { result.value_at(point) == point.height(variable) }
  }

  variables = Ordinal.omega_to(Ordinal.from_int(variable))
  monomial = Monomial { variables, coefficient: Ordinal.one() }
  prove every point: Point { monomial.value_at(point) == point.height(variable) } by {
    monomial.value_of_variable(variable, point)
  }

  Polynomial([monomial], built: :terms, edit budget)
}

fn Polynomial.constant(self) -> Ordinal {
  claim result.form() == @value_at(origin())

  var constant = Ordinal.zero()
  for at, monomial in @monomials {
    invariant constant.form() == total_at(@monomials.value[..at], origin())

    proof monomial.simple_values(origin())
    if monomial.variables.is_zero() { constant = constant.natural_sum(monomial.coefficient) }
  }

  constant
}

fn Polynomial.add(self, other: Polynomial, edit budget: Budget) -> Polynomial fails TooMuchWork {
  claim if succeeds {
    is_sum(result.monomials.value, @monomials.value, other.monomials.value)
  }

  @check_room_to_combine(other, budget)
  built: Built = if @built is :exponents or other.built is :exponents { :exponents } else { :terms }
  Polynomial(add_monomials(@monomials, other.monomials), built, edit budget)
}

fn Polynomial.mul(self, other: Polynomial, edit budget: Budget) -> Polynomial fails TooMuchWork {
  claim if succeeds {
    is_product(result.monomials.value, @monomials.value, other.monomials.value)
  }

  budget.pay_for_product(@cost, other.cost)
  @check_room_to_combine(other, budget)
  product = if @monomials.size <= other.monomials.size {
    multiply_monomials(@monomials, other.monomials)
  } else {
    proof factors_swap(@monomials.value, other.monomials.value)
    multiply_monomials(other.monomials, @monomials)
  }

  Polynomial(product, built: :exponents, edit budget)
}

// A sum or a product is only paid for once it's built, so first see that there's about enough room.
fn Polynomial.check_room_to_combine(self, other: Polynomial, budget: Budget) fails TooMuchWork {
  budget.check_room(max(@cost.words, other.cost.words))
}

// Returns the first of `needed`'s monomials whose coefficient is smaller here, and that
// coefficient.
fn Polynomial.first_shortfall(self, needed: Polynomial) -> (Monomial, Ordinal)? {
  claim if result is none { covers(@monomials.value, needed.monomials.value) }

  ours = @monomials.value
  theirs = needed.monomials.value
  var next: Size = 0
  for at, monomial in theirs {
    // Each of ours pays for at most one of theirs, and none is ever negative.
    invariant next <= ours.size and covers(ours[..next], theirs[..at])

    while next < ours.size and ours[next].variables.is_less_than(monomial.variables) {
      proof covering_with_a_spare(ours, next, theirs[..at])
      next += 1
    }

    if next == ours.size or ours[next].variables.compare(monomial.variables) != 0 {
      return (monomial, Ordinal.zero())
    }

    found = ours[next].coefficient
    if found.is_less_than(monomial.coefficient) { return (monomial, found) }
    proof covering_one_more(ours, next, theirs, at)
    next += 1
  }

  proof covering_with_the_rest(ours, next, theirs)
  none
}

fn add_monomials(ours: [Monomial], theirs: [Monomial]) -> List<Monomial> {
  claim is_sum(result, ours, theirs)

  var sum = List<Monomial>(), i: Size = 0, j: Size = 0
  while i < ours.size or j < theirs.size {
    invariant i <= ours.size and j <= theirs.size and is_sum(sum, ours[..i], theirs[..j])
    decreases ours.size + theirs.size - i - j

    order = if i == ours.size {
      1
    } else if j == theirs.size {
      -1
    } else {
      ours[i].variables.compare(theirs[j].variables)
    }

    monomial = if order == 0 {
      Monomial { ..ours[i], coefficient: ours[i].coefficient.natural_sum(theirs[j].coefficient) }
    } else if order < 0 {
      ours[i]
    } else {
      theirs[j]
    }

    proof adding_next(sum, monomial, ours, i, theirs, j, order)
    sum.push(monomial)
    if order <= 0 { i += 1 }
    if order >= 0 { j += 1 }
  }

  sum
}

fn multiply_monomials(ours: [Monomial], theirs: [Monomial]) -> List<Monomial> {
  claim is_product(result, ours, theirs)
  decreases ours.size

  if ours.is_empty() { return [] }
  if ours.size == 1 {
    product = theirs.map(monomial => ours[0].mul(monomial))
    prove every point: Point {
      total_at(product, point) == multiplied(total_at(ours, point), total_at(theirs, point))
    } by {
      multiplying_each(product, ours[0], theirs, point)
    }

    return product
  }

  middle = ours.size / 2
  proof halves_multiply(ours, middle, theirs)
  add_monomials(
    multiply_monomials(ours[..middle], theirs),
    multiply_monomials(ours[middle..], theirs),
  )
}

fn Monomial.mul(self, other: Monomial) -> Monomial {
  Monomial {
    variables: @variables.natural_sum(other.variables),
    coefficient: @coefficient.natural_product(other.coefficient),
  }
}
