// Works out an expression's ordinal under a measure.

part of ordinals

// The label has `found` children, and the measure gives it `expected`, or doesn't define it.
pub data Misfit { label: Text, found: Size, expected: Size? }

Misfit is Shown {
  fn text(self) -> Text {
    expected = @expected else return "the measure doesn't define {@label}"
    "{@label} has {@found.with_noun("child", "children")}, but the measure gives it {expected}"
  }
}

// Applies the label's formula to the children's ordinals. If the measure doesn't fit the
// expression, it names the first label that's at fault.
pub fn Measure.ordinal_of(
  self,
  expression: Expression,
  max_work: Size = default_max_work,
) -> Ordinal fails Misfit | TooMuchWork {
  claim if succeeds { @fits(expression) and result.form() == @form_of(expression) }
  claim if fails Misfit { .. } { not @fits(expression) }

  var budget = Budget { max_work }
  @check_fit(expression, edit budget)
  @polynomial_of(expression, edit budget).constant()
}

// This needs a budget too, since an expression that shares its parts can have any number of labels.
fn Measure.check_fit(self, expression: Expression, edit budget: Budget) fails Misfit | TooMuchWork {
  claim if succeeds { @fits(expression) }
  claim if fails Misfit { .. } { not @fits(expression) }

  var pending: List<Expression> = [expression]
  loop {
    invariant @fits(expression) == every part in pending { @fits(part) }

    next = pending.pop() else return
    budget.spend(steps_per_visit + next.label.size)
    if next.variable is not none { continue }
    expected = @formulas.get(next.label)?.children.size
    found = next.children.size
    if expected != found { fail Misfit { label: next.label, found, expected } }
    pending.append(next.children.reversed())
  }
}

// An expression, the position of its tallest child, and the polynomials of the children that have
// had their turns, in that order.
type Visit { expression: Expression, tallest: Size, children: List<Polynomial> = [] }
  claim @tallest < max(@expression.children.size, 1)

fn Visit.new(expression: Expression) -> Visit {
  Visit { expression, tallest: expression.children.find_max_by(child => child.height) else 0 }
}

// The tallest child trades turns with the first. Otherwise a list that's nested to the right would
// hold every item's value until its end was reached.
fn Visit.child_at_turn(self, turn: Size) -> Size {
  if turn == 0 { @tallest } else if turn == @tallest { 0 } else { turn }
}

// Multiplies out an expression that fits, with floor + x for each variable x.
fn Measure.polynomial_of(self, expression: Expression, edit budget: Budget) -> Polynomial
    fails TooMuchWork {
  proved require @fits(expression)
  claim if succeeds { @expands(expression, result) }

  var visit = Visit(expression), parents = List<Visit>()
  loop {
    invariant @is_right_so_far(visit) and @is_path(expression, parents, visit.expression)

    if visit.expression.children.get(visit.child_at_turn(visit.children.size)) is some(child) {
      parents.push(replace(edit visit, Visit(child)))
      continue
    }

    if visit.tallest > 0 { visit.children.swap(0, visit.tallest) }
    polynomial = @finish(visit.expression, visit.children, edit budget)
    visit = parents.pop() else return polynomial
    visit.children.push(polynomial)
  }
}

// Makes an expression's polynomial from its children's, which it takes over.
fn Measure.finish(
  self,
  expression: Expression,
  children: [Polynomial],
  edit budget: Budget,
) -> Polynomial fails TooMuchWork {
  proved require @fits(expression) and children.size == expression.children.size
  proved require every at, child in children { @expands(expression.children[at], child) }
  claim if succeeds { @expands(expression, result) }

  if expression.variable is some(variable) {
    floor = Polynomial.of_constant(@floor, edit budget)
    excess = Polynomial.of_variable(variable, edit budget)
    sum = floor.add(excess, edit budget)
    budget.free(floor.cost)
    budget.free(excess.cost)
    return sum
  }

  formula = @formulas.get(expression.label) else never
  prove every point: Point {
    values_at(children, point) == @children_at(expression, point)
  }

  formula.apply(children, edit budget)
}
