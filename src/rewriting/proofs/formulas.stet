// What a formula comes to, for given values of its children.

part of ordinals

spec fn are_well_formed(parts: [Part], child_count: Int) -> Bool {
  every at, part in parts { part.is_allowed_at(at, child_count) }
}

spec fn Part.is_allowed_at(self, at: Int, child_count: Int) -> Bool {
  match self {
    :constant(_) => true
    :child(child) => child < child_count
    :sum(a, b) | :product(a, b) => a < at and b < at
  }
}

spec fn Operands.are_before(self, end: Int) -> Bool {
  (if @before_plus is some(at) { at < end } else { true })
    and if @before_times is some(at) { at < end } else { true }
}

spec fn Formula.value(self, children: [Form]) -> Form { @value_of_part(@parts.size - 1, children) }

spec fn Formula.value_of_part(self, at: Int, children: [Form]) -> Form {
  decreases max(at, 0)

  part = @parts.get(at) else return :zero
  match part {
    :constant(constant) => constant.form()
    :child(child) => children.get(child) else :zero
    :sum(a, b) => merged(@value_of_part(a, children), @value_of_part(b, children))
    :product(a, b) => multiplied(@value_of_part(a, children), @value_of_part(b, children))
  }
}

spec fn values_at(polynomials: [Polynomial], point: Point) -> [Form] {
  polynomials.map(polynomial => polynomial.value_at(point))
}

// Whether the part at `at` multiplies out to `polynomial`.
spec fn Formula.expands(self, at: Int, children: [Polynomial], polynomial: Polynomial) -> Bool {
  every point: Point {
    polynomial.value_at(point) == @value_of_part(at, values_at(children, point))
  }
}

proof fn Formula.stays_normal(self, at: Int, children: [Form]) {
  require 0 <= at < @parts.size, every child in children { is_normal(child) }
  claim is_normal(@value_of_part(at, children))
  decreases at

  if @parts[at] is :sum(a, b) | :product(a, b) {
    @stays_normal(a, children)
    @stays_normal(b, children)
  }
}

spec fn are_level(a: Form, b: Form) -> Bool {
  is_signed(a) and is_signed(b) and signed_order(a, b) == 0
}

proof fn Formula.stays_level(self, at: Int, ours: [Form], theirs: [Form]) {
  require 0 <= at < @parts.size, ours.size == theirs.size
  require every child in 0..ours.size { are_level(ours[child], theirs[child]) }
  claim are_level(@value_of_part(at, ours), @value_of_part(at, theirs))
  decreases at

  differences.is_level_with_itself(@value_of_part(at, ours))
  if @parts[at] is :sum(a, b) | :product(a, b) {
    @stays_level(a, ours, theirs)
    @stays_level(b, ours, theirs)
    (our_a, our_b) = (@value_of_part(a, ours), @value_of_part(b, ours))
    (their_a, their_b) = (@value_of_part(a, theirs), @value_of_part(b, theirs))
    differences.comparing_sums(our_a, our_b, their_a, their_b)
    differences.products_stay_level(our_a, our_b, their_a, their_b)
  }
}
