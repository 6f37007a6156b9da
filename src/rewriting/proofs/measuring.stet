// What an expression comes to under a measure.

part of ordinals

// Whether the measure defines each of the expression's labels, with that number of children.
pub spec fn Measure.fits(self, expression: Expression) -> Bool {
  if expression.variable is not none { return true }
  formula = @formulas.get(expression.label) else return false
  formula.children.size == expression.children.size
    and every child in expression.children.value { @fits(child) }
}

// The expression's ordinal, however large it is.
pub spec fn Measure.form_of(self, expression: Expression) -> Form {
  @value_at(expression, origin())
}

spec fn Measure.value_at(self, expression: Expression, point: Point) -> Form {
  if expression.variable is some(variable) { return merged(@floor.form(), point.height(variable)) }
  formula = @formulas.get(expression.label) else return :zero
  formula.value(expression.children.value.map(child => @value_at(child, point)))
}

spec fn Measure.children_at(self, expression: Expression, point: Point) -> [Form] {
  expression.children.value.map(child => @value_at(child, point))
}

// Whether the expression multiplies out to `polynomial`.
spec fn Measure.expands(self, expression: Expression, polynomial: Polynomial) -> Bool {
  opaque
  every point: Point { polynomial.value_at(point) == @value_at(expression, point) }
}

spec fn Measure.is_right_so_far(self, visit: Visit) -> Bool {
  @fits(visit.expression)
    and visit.children.size <= visit.expression.children.size
    and every at, child in visit.children {
      @expands(visit.expression.children[visit.child_at_turn(at)], child)
    }
}

// Whether each of the parents is waiting for the next one's expression, and the last for `current`.
spec fn Measure.is_path(self, root: Expression, parents: [Visit], current: Expression) -> Bool {
  parent = parents.last() else return identical(current, root)
  @is_right_so_far(parent)
    and parent.children.size < parent.expression.children.size
    and identical(parent.expression.children[parent.child_at_turn(parent.children.size)], current)
    and @is_path(root, parents[..parents.size - 1], parent.expression)
}

pub proof fn Measure.nothing_is_below_the_floor(self, expression: Expression) {
  require @fits(expression)
  claim is_normal(@form_of(expression)) and is_at_most(@floor.form(), @form_of(expression))

  if expression.variable is none and @formulas.get(expression.label) is some(formula) {
    prove every child in expression.children.value {
      is_normal(@form_of(child)) and is_at_most(@floor.form(), @form_of(child))
    } by {
      @nothing_is_below_the_floor(child)
    }

    children = @children_at(expression, origin())
    formula.stays_normal(formula.parts.size - 1, children)
    if children.size > 0 {
      formula.is_at_least_its_child(formula.parts.size - 1, 0, children, @floor.form())
      forms.order_is_transitive(@floor.form(), children[0], formula.value(children))
    }
  }
}
