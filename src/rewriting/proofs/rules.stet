// What it means to use a rule, and why one that passes the check lowers whatever it's used on.

part of ordinals

// Whether `expression` is the rule's `side`, with `bindings[n]` in place of each variable n.
spec fn is_instance(expression: Expression, side: Expression, bindings: [Expression]) -> Bool {
  if side.variable is some(variable) {
    return variable < bindings.size and identical(expression, bindings[variable])
  }

  has_same_top(expression, side) and every at in 0..side.children.size {
    is_instance(expression.children[at], side.children[at], bindings)
  }
}

spec fn has_same_top(a: Expression, b: Expression) -> Bool {
  a.label == b.label and a.variable == b.variable and a.children.size == b.children.size
}

// Whether one use of the rule, anywhere in `before`, gives `after`.
pub spec fn Rule.rewrites(
  self,
  before: Expression,
  after: Expression,
  bindings: [Expression],
) -> Bool {
  if is_instance(before, @left, bindings) and is_instance(after, @right, bindings) { return true }
  has_same_top(before, after) and any at in 0..before.children.size {
    differ_only_at(before, after, at)
      and @rewrites(before.children[at], after.children[at], bindings)
  }
}

spec fn differ_only_at(a: Expression, b: Expression, at: Int) -> Bool {
  a.children.size == b.children.size and every other in 0..a.children.size {
    other == at or identical(a.children[other], b.children[other])
  }
}

// What the check establishes: the left side is the greater, wherever the variables are.
pub spec fn Measure.lowers(self, rule: Rule) -> Bool {
  opaque
  @fits(rule.left) and @fits(rule.right) and every point: Point {
    signed_order(@value_at(rule.left, point), @value_at(rule.right, point)) > 0
  }
}

// The point at which each variable has its binding's ordinal.
spec fn Measure.point_of(self, bindings: [Expression]) -> Point {
  Point {
    heights: bindings.map(binding => differences.difference(@form_of(binding), @floor.form())),
  }
}

proof fn Measure.measuring_an_instance(
  self,
  expression: Expression,
  side: Expression,
  bindings: [Expression],
) {
  spec point = @point_of(bindings)

  require @fits(side), is_instance(expression, side, bindings)
  require every binding in bindings { @fits(binding) }

  claim @fits(expression) and are_level(@value_at(side, point), @form_of(expression))

  if side.variable is some(variable) {
    @nothing_is_below_the_floor(expression)
    forms.order_is_total(@form_of(expression), @floor.form())
    differences.signed_order_extends_order(@form_of(expression), @floor.form())
    differences.adding_the_difference(@form_of(expression), @floor.form())
  } else if @formulas.get(side.label) is some(formula) {
    prove every at in 0..side.children.size {
      @fits(expression.children[at])
        and are_level(@value_at(side.children[at], point), @form_of(expression.children[at]))
    } by {
      @measuring_an_instance(expression.children[at], side.children[at], bindings)
    }

    formula.stays_level(
      formula.parts.size - 1,
      @children_at(side, point),
      @children_at(expression, origin()),
    )
  }
}

proof fn Measure.rewriting_the_top_lowers(
  self,
  rule: Rule,
  before: Expression,
  after: Expression,
  bindings: [Expression],
) {
  require @lowers(rule), every binding in bindings { @fits(binding) }
  require is_instance(before, rule.left, bindings), is_instance(after, rule.right, bindings)
  claim @fits(after) and is_less(@form_of(after), @form_of(before))

  left = @value_at(rule.left, @point_of(bindings))
  right = @value_at(rule.right, @point_of(bindings))
  @measuring_an_instance(before, rule.left, bindings)
  @measuring_an_instance(after, rule.right, bindings)
  differences.signed_order_reverses(@form_of(before), left)
  differences.signed_order_is_transitive(@form_of(before), left, right)
  differences.signed_order_is_transitive(@form_of(before), right, @form_of(after))
  @nothing_is_below_the_floor(before)
  differences.signed_order_extends_order(@form_of(before), @form_of(after))
  forms.order_is_total(@form_of(before), @form_of(after))
}

pub proof fn Measure.rewriting_lowers(
  self,
  rule: Rule,
  before: Expression,
  after: Expression,
  bindings: [Expression],
) {
  require @lowers(rule), rule.rewrites(before, after, bindings)
  require @fits(before), every binding in bindings { @fits(binding) }
  claim @fits(after) and is_less(@form_of(after), @form_of(before))

  if is_instance(before, rule.left, bindings) and is_instance(after, rule.right, bindings) {
    @rewriting_the_top_lowers(rule, before, after, bindings)
  } else {
    prove every at in 0..before.children.size {
      if differ_only_at(before, after, at)
          and rule.rewrites(before.children[at], after.children[at], bindings) {
        @fits(after) and is_less(@form_of(after), @form_of(before))
      }
    } by {
      @rewriting_lowers(rule, before.children[at], after.children[at], bindings)
      @lowering_a_child(before, after, at)
    }
  }
}

proof fn Measure.lowering_a_child(self, before: Expression, after: Expression, at: Int) {
  require has_same_top(before, after),
    0 <= at < before.children.size,
    differ_only_at(before, after, at)
  require @fits(before), @fits(after.children[at])
  require is_less(@form_of(after.children[at]), @form_of(before.children[at]))
  claim @fits(after) and is_less(@form_of(after), @form_of(before))

  prove @fits(after)

  if @formulas.get(before.label) is some(formula) {
    low = @children_at(after, origin())
    high = @children_at(before, origin())
    prove every child in 0..low.size {
      is_normal(low[child])
        and is_at_most(@floor.form(), low[child])
        and is_normal(high[child])
        and is_at_most(@floor.form(), high[child])
    } by {
      @nothing_is_below_the_floor(after.children[child])
    }

    formula.keeps_order(formula.parts.size - 1, at, low, high, @floor.form())
  }
}
