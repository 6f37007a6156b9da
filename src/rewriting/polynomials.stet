// Polynomials in a rule's variables, whose coefficients are ordinals under the natural sum and
// product.

part of ordinals

// A coefficient times a product of variables. That product is kept as an ordinal, which has the
// term w^i*n if variable i occurs n times. So the natural sum multiplies two, 0 is the product of
// none, and no power can overflow.
type Monomial { variables: Ordinal, coefficient: Ordinal }

// The monomials' `variables` rise, and no coefficient is 0. `words` is what a Budget counts it as.
type Polynomial { monomials: Frozen<List<Monomial>>, words: Size }

fn Polynomial.new(take monomials: List<Monomial>, edit budget: Budget) -> Polynomial
    fails TooMuchWork {
  budget.spend(steps_per_visit, words_per_term)
  held = budget.held
  for monomial in monomials {
    budget.pay_for(monomial.variables)
    budget.pay_for(monomial.coefficient)
  }

  Polynomial { monomials: Frozen.of(monomials), words: budget.held - held }
}

fn Polynomial.of_constant(constant: Ordinal, edit budget: Budget) -> Polynomial fails TooMuchWork {
  if constant.is_zero() { return Polynomial([], edit budget) }
  Polynomial([Monomial { variables: Ordinal.zero(), coefficient: constant }], edit budget)
}

fn Polynomial.of_variable(variable: Size, edit budget: Budget) -> Polynomial fails TooMuchWork {
  variables = Ordinal.omega_to(Ordinal.from_int(variable))
  Polynomial([Monomial { variables, coefficient: Ordinal.one() }], edit budget)
}

fn Polynomial.constant(self) -> Ordinal {
  var constant = Ordinal.zero()
  for monomial in @monomials {
    if monomial.variables.is_zero() { constant = constant.natural_sum(monomial.coefficient) }
  }

  constant
}

fn Polynomial.add(self, other: Polynomial, edit budget: Budget) -> Polynomial fails TooMuchWork {
  Polynomial(add_monomials(@monomials, other.monomials), edit budget)
}

fn Polynomial.mul(self, other: Polynomial, edit budget: Budget) -> Polynomial fails TooMuchWork {
  budget.pay_for_product(@words, other.words)
  product = if @monomials.size <= other.monomials.size {
    multiply_monomials(@monomials, other.monomials)
  } else {
    multiply_monomials(other.monomials, @monomials)
  }

  Polynomial(product, edit budget)
}

// Returns the first of `needed`'s monomials whose coefficient is smaller here, and that
// coefficient.
fn Polynomial.first_shortfall(self, needed: Polynomial) -> (Monomial, Ordinal)? {
  ours = @monomials.value
  var next: Size = 0
  for monomial in needed.monomials {
    while next < ours.size and ours[next].variables.is_less_than(monomial.variables) { next += 1 }
    if next == ours.size or ours[next].variables.compare(monomial.variables) != 0 {
      return (monomial, Ordinal.zero())
    }

    found = ours[next].coefficient
    if found.is_less_than(monomial.coefficient) { return (monomial, found) }
    next += 1
  }

  none
}

fn add_monomials(ours: [Monomial], theirs: [Monomial]) -> List<Monomial> {
  var sum = List<Monomial>(), i: Size = 0, j: Size = 0
  while i < ours.size or j < theirs.size {
    order = if i == ours.size {
      1
    } else if j == theirs.size {
      -1
    } else {
      ours[i].variables.compare(theirs[j].variables)
    }

    monomial = if order == 0 {
      Monomial { ..ours[i], coefficient: ours[i].coefficient.natural_sum(theirs[j].coefficient) }
    } else if order < 0 {
      ours[i]
    } else {
      theirs[j]
    }

    sum.push(monomial)
    if order <= 0 { i += 1 }
    if order >= 0 { j += 1 }
  }

  sum
}

fn multiply_monomials(ours: [Monomial], theirs: [Monomial]) -> List<Monomial> {
  decreases ours.size

  if ours.is_empty() { return [] }
  if ours.size == 1 { return theirs.map(monomial => ours[0].mul(monomial)) }
  middle = ours.size / 2
  add_monomials(
    multiply_monomials(ours[..middle], theirs),
    multiply_monomials(ours[middle..], theirs),
  )
}

fn Monomial.mul(self, other: Monomial) -> Monomial {
  Monomial {
    variables: @variables.natural_sum(other.variables),
    coefficient: @coefficient.natural_product(other.coefficient),
  }
}
