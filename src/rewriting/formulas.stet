// The formula that a measure gives a label, such as 2*x + y + 1.

part of ordinals

// A sum or a product holds the positions of two earlier parts, which no other part uses.
type Part = constant(Ordinal) | child(Size) | sum(Size, Size) | product(Size, Size)

// The last part is the whole formula. It's kept flat, so that no parentheses are too deep for the
// stack, and isn't multiplied out, since that could make it huge.
type Formula { children: List<Text>, parts: List<Part> }
  claim @parts.size > 0 and are_well_formed(@parts, @children.size)

// This takes over the children, and frees each of them unless it's the answer.
fn Formula.apply(self, children: [Polynomial], edit budget: Budget) -> Polynomial
    fails TooMuchWork {
  proved require children.size == @children.size
  claim if succeeds { @expands(@parts.size - 1, children, result) }

  var values = List<Polynomial?>()
  for at, part in @parts {
    invariant values.size == at and every done in 0..at {
      if values[done] is some(value) { @expands(done, children, value) }
    }

    value = match part {
      :constant(constant) => Polynomial.of_constant(constant, edit budget)
      :child(child) => {
        budget.spend(steps_per_visit)
        children[child]
      }
      :sum(a, b) => operand(values, a).add(operand(values, b), edit budget)
      :product(a, b) => operand(values, a).mul(operand(values, b), edit budget)
    }

    if part is :sum(a, b) | :product(a, b) {
      @free_operand(a, edit values, edit budget)
      @free_operand(b, edit values, edit budget)
    }

    values.push(value)
  }

  for at, child in children {
    if not @is_just_child(at) { budget.free(child.cost) }
  }

  operand(values, values.size - 1)
}

fn Formula.is_just_child(self, at: Size) -> Bool {
  @parts.last() is some(:child(child)) and child == at
}

fn operand(values: [Polynomial?], at: Size) -> Polynomial {
  require at < values.size

  values[at] else panic("each part of a formula is used once")
}

// Frees a part's value once it's been used. A child's has to wait, since other parts may need it.
fn Formula.free_operand(self, at: Size, edit values: List<Polynomial?>, edit budget: Budget) {
  require at < values.size <= @parts.size

  if @parts[at] is not :child(_) { budget.free(operand(values, at).cost) }
  values[at] = none
}

// Within one pair of parentheses, the parts that are waiting for what follows a `+` and a `*`.
type Operands { before_plus: Size? = none, before_times: Size? = none }

// `children` has each child's name and position.
fn read_formula(edit input: scan.Scanner, children: Map<Text, Size>) -> Formula fails ParseError {
  proved require every _, child in children { child < children.size }

  var parts = List<Part>(), waiting = Operands {}, outer = List<Operands>()
  loop {
    invariant are_well_formed(parts, children.size) and waiting.are_before(parts.size)
    invariant every operands in outer { operands.are_before(parts.size) }

    if input.eat_token("(") {
      outer.push(replace(edit waiting, Operands {}))
      continue
    }

    parts.push(read_factor(edit input, children))
    while not waiting.eat_operator(edit input, edit parts) {
      invariant are_well_formed(parts, children.size) and waiting.are_before(parts.size)
      invariant parts.size > 0 and every operands in outer { operands.are_before(parts.size) }

      waiting = outer.pop() else return Formula { children: children.keys(), parts }
      if not input.eat_token(")") { fail input.error("expected `+`, `*` or `)`") }
    }
  }
}

// Joins the factor that ends `parts` to what was waiting for it, and sees whether another follows.
fn Operands.eat_operator(edit self, edit input: scan.Scanner, edit parts: List<Part>) -> Bool {
  proved require parts.size > 0 and @are_before(parts.size)
  claim parts.size >= old parts.size and @are_before(parts.size)

  if @before_times.take() is some(left) { parts.push(:product(left, parts.size - 1)) }
  if input.eat_token("*") {
    @before_times = parts.size - 1
    return true
  }

  if @before_plus.take() is some(left) { parts.push(:sum(left, parts.size - 1)) }
  if input.eat_token("+") {
    @before_plus = parts.size - 1
    return true
  }

  false
}

fn read_factor(edit input: scan.Scanner, children: Map<Text, Size>) -> Part fails ParseError {
  proved require every _, child in children { child < children.size }
  claim if succeeds { result.is_allowed_at(0, children.size) }

  start = token_start(edit input)
  if input.eat("[") {
    inside = input.offset()
    constant = parse(input.eat_until(']')) catch problem {
      fail placed_in_whole(problem, input, inside)
    }

    input.expect_token("]")
    return :constant(constant)
  }

  if Nat.parse_decimal(input.eat_while(digits), system.no_limit) is some(number) {
    return :constant(Ordinal.from_nat(number))
  }

  name = read_name(edit input, "expected a child's name, a number, `[` or `(`")
  :child(children.get(name) else fail input.error_at(start, "{name} isn't a child's name"))
}
