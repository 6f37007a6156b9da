// Works out an expression's ordinal under a measure.

part of ordinals

// The label has `found` children, and the measure gives it `expected`, or doesn't define it.
pub data Misfit { label: Text, found: Size, expected: Size? }

Misfit is Shown {
  fn text(self) -> Text {
    expected = @expected else return "the measure doesn't define {@label}"
    "{@label} has {@found.with_noun("child", "children")}, but the measure gives it {expected}"
  }
}

// Applies the label's formula to the children's ordinals. If the measure doesn't fit the
// expression, it names the first label that's at fault.
pub fn Measure.ordinal_of(
  self,
  expression: Expression,
  max_work: Size = default_max_work,
) -> Ordinal fails Misfit | TooMuchWork {
  var budget = Budget { max_work }
  @check_fit(expression, edit budget)
  @polynomial_of(expression, edit budget).constant()
}

// This needs a budget too, since an expression that shares its parts can have any number of labels.
fn Measure.check_fit(self, expression: Expression, edit budget: Budget) fails Misfit | TooMuchWork {
  var pending: List<Expression> = [expression]
  while pending.pop() is some(next) {
    budget.spend(steps_per_visit + next.label.size)
    if next.variable is not none { continue }
    expected = @formulas.get(next.label)?.children.size
    found = next.children.size
    if expected != found { fail Misfit { label: next.label, found, expected } }
    for child in reverse next.children { pending.push(child) }
  }
}

// An expression, what the budget held when it was reached, and its first few children's
// polynomials.
type Visit { expression: Expression, held_before: Size, children: List<Polynomial> = [] }

// Multiplies out an expression that fits, with floor + x for each variable x.
fn Measure.polynomial_of(self, expression: Expression, edit budget: Budget) -> Polynomial
    fails TooMuchWork {
  var visit = Visit { expression, held_before: budget.held }, parents = List<Visit>()
  loop {
    if visit.expression.children.get(visit.children.size) is some(child) {
      parents.push(replace(edit visit, Visit { expression: child, held_before: budget.held }))
      continue
    }

    polynomial = @finish(visit, edit budget)
    budget.keep_only(polynomial.words, since: visit.held_before)
    visit = parents.pop() else return polynomial
    visit.children.push(polynomial)
  }
}

fn Measure.finish(self, visit: Visit, edit budget: Budget) -> Polynomial fails TooMuchWork {
  if visit.expression.variable is some(variable) {
    floor = Polynomial.of_constant(@floor, edit budget)
    return floor.add(Polynomial.of_variable(variable, edit budget), edit budget)
  }

  formula = @formulas.get(visit.expression.label) else never
  formula.apply(visit.children, edit budget)
}
