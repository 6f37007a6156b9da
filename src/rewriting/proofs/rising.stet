// Why the formulas that a measure accepts really rise with each child, from the floor up.

part of ordinals

spec fn Formula.is_positive(self, at: Int, floor: Form) -> Bool {
  decreases max(at, 0)

  part = @parts.get(at) else return false
  match part {
    :constant(constant) => constant.form() != :zero
    :child(_) => floor != :zero
    :sum(a, b) => @is_positive(a, floor) or @is_positive(b, floor)
    :product(a, b) => @is_positive(a, floor) and @is_positive(b, floor)
  }
}

spec fn Formula.rises(self, at: Int, child: Int, floor: Form) -> Bool {
  decreases max(at, 0)

  part = @parts.get(at) else return false
  match part {
    :constant(_) => false
    :child(named) => named == child
    :sum(a, b) => @rises(a, child, floor) or @rises(b, child, floor)
    :product(a, b) => (@rises(a, child, floor)
        and (@is_positive(b, floor) or @rises(b, child, floor)))
      or (@is_positive(a, floor) and @rises(b, child, floor))
  }
}

spec fn Formula.always_rises(self, floor: Form) -> Bool {
  every child in 0..@children.size { @rises(@parts.size - 1, child, floor) }
}

spec fn is_floor_of(formulas: Map<Text, Formula>, floor: Form) -> Bool {
  every _, formula in formulas {
    formula.children.size > 0 or is_at_most(floor, formula.value([]))
  }
}

// All that the trend says is true of the part at `at`. One that was moved out says nothing.
spec fn Formula.has_trend(self, at: Int, trend: Trend, floor: Form) -> Bool {
  (not trend.is_positive or @is_positive(at, floor)) and every child: Size {
    if trend.rising.has(child) { @rises(at, child, floor) }
  }
}

spec fn Formula.accepts(self, children: [Form], floor: Form) -> Bool {
  children.size == @children.size
    and every child in children { is_normal(child) and is_at_most(floor, child) }
}

proof fn Formula.stays_positive(self, at: Int, children: [Form], floor: Form) {
  require 0 <= at < @parts.size, @accepts(children, floor)
  claim if @is_positive(at, floor) { @value_of_part(at, children) != :zero }
  claim is_normal(@value_of_part(at, children))
  decreases at

  if @parts[at] is :sum(a, b) | :product(a, b) {
    @stays_positive(a, children, floor)
    @stays_positive(b, children, floor)
  }
}

// This is why no expression is below the floor.
proof fn Formula.is_at_least_its_child(self, at: Int, child: Int, children: [Form], floor: Form) {
  require 0 <= at < @parts.size, 0 <= child < children.size, @accepts(children, floor)
  claim if @rises(at, child, floor) { is_at_most(children[child], @value_of_part(at, children)) }
  decreases at

  if @parts[at] is :sum(a, b) | :product(a, b) {
    @is_at_least_its_child(a, child, children, floor)
    @is_at_least_its_child(b, child, children, floor)
    @stays_positive(a, children, floor)
    @stays_positive(b, children, floor)
    natural_products.bounds_are_kept(
      children[child],
      @value_of_part(a, children),
      @value_of_part(b, children),
    )
    natural_products.bounds_are_kept(
      children[child],
      @value_of_part(b, children),
      @value_of_part(a, children),
    )
  }
}

proof fn Formula.keeps_order(self, at: Int, child: Int, low: [Form], high: [Form], floor: Form) {
  require 0 <= at < @parts.size, @accepts(low, floor), @accepts(high, floor)
  require 0 <= child < low.size, is_less(low[child], high[child])
  require every other in 0..low.size { other == child or low[other] == high[other] }
  claim is_at_most(@value_of_part(at, low), @value_of_part(at, high))
  claim if @rises(at, child, floor) { is_less(@value_of_part(at, low), @value_of_part(at, high)) }
  decreases at

  if @parts[at] is :sum(a, b) | :product(a, b) {
    @keeps_order(a, child, low, high, floor)
    @keeps_order(b, child, low, high, floor)
    @stays_positive(a, low, floor)
    @stays_positive(b, low, floor)
    @stays_normal(a, high)
    (low_a, low_b) = (@value_of_part(a, low), @value_of_part(b, low))
    (high_a, high_b) = (@value_of_part(a, high), @value_of_part(b, high))
    natural_products.sums_keep_order(low_a, low_b, high_a, high_b)
    natural_products.products_keep_order(low_a, low_b, high_a, high_b)
  }
}

proof fn lowering_the_floor(new: Form, was: Form) {
  require not is_less(was, new)
  claim every leaf: Form {
    if is_at_most(was, leaf) { is_at_most(new, leaf) }
  }
}
