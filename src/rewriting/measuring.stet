// Works out an expression's ordinal under a measure.

part of ordinals

// The label has `found` children, and the measure gives it `expected`, or doesn't define it.
pub data Misfit { label: Text, found: Size, expected: Size? }

Misfit is Shown {
  fn text(self) -> Text {
    expected = @expected else return "the measure doesn't define {@label}"
    "{@label} has {@found.with_noun("child", "children")}, but the measure gives it {expected}"
  }
}

// Applies the label's formula to the children's ordinals. If the measure doesn't fit the
// expression, it names the first label that's at fault.
pub fn Measure.ordinal_of(
  self,
  expression: Expression,
  max_work: Size = default_max_work,
) -> Ordinal fails Misfit | TooMuchWork {
  claim if succeeds { @fits(expression) and result.form() == @form_of(expression) }
  claim if fails Misfit { .. } { not @fits(expression) }

  var budget = Budget { max_work }
  @check_fit(expression, edit budget)
  @polynomial_of(expression, edit budget).constant()
}

// This needs a budget too, since an expression that shares its parts can have any number of labels.
fn Measure.check_fit(self, expression: Expression, edit budget: Budget) fails Misfit | TooMuchWork {
  claim if succeeds { @fits(expression) }
  claim if fails Misfit { .. } { not @fits(expression) }

  var pending: List<Expression> = [expression]
  loop {
    invariant @fits(expression) == every part in pending { @fits(part) }

    next = pending.pop() else return
    budget.spend(steps_per_visit + next.label.size)
    if next.variable is not none { continue }
    expected = @formulas.get(next.label)?.children.size
    found = next.children.size
    if expected != found { fail Misfit { label: next.label, found, expected } }
    pending.append(next.children.reversed())
  }
}

// An expression, what the budget held when it was reached, and its first few children's
// polynomials.
type Visit { expression: Expression, held_before: Size, children: List<Polynomial> = [] }

// Multiplies out an expression that fits, with floor + x for each variable x.
fn Measure.polynomial_of(self, expression: Expression, edit budget: Budget) -> Polynomial
    fails TooMuchWork {
  proved require @fits(expression)
  claim if succeeds { @expands(expression, result) }

  var visit = Visit { expression, held_before: budget.held }, parents = List<Visit>()
  loop {
    invariant @is_right_so_far(visit) and @is_path(expression, parents, visit.expression)

    if visit.expression.children.get(visit.children.size) is some(child) {
      parents.push(replace(edit visit, Visit { expression: child, held_before: budget.held }))
      continue
    }

    polynomial = @finish(visit, edit budget)
    budget.keep_only(polynomial.words, since: visit.held_before)
    visit = parents.pop() else return polynomial
    visit.children.push(polynomial)
  }
}

fn Measure.finish(self, visit: Visit, edit budget: Budget) -> Polynomial fails TooMuchWork {
  proved require @is_right_so_far(visit) and visit.children.size == visit.expression.children.size
  claim if succeeds { @expands(visit.expression, result) }

  if visit.expression.variable is some(variable) {
    floor = Polynomial.of_constant(@floor, edit budget)
    return floor.add(Polynomial.of_variable(variable, edit budget), edit budget)
  }

  formula = @formulas.get(visit.expression.label) else never
  prove every point: Point {
    values_at(visit.children, point) == @children_at(visit.expression, point)
  }

  formula.apply(visit.children, edit budget)
}
