// The formula that a measure gives a label, such as 2*x + y + 1.

part of ordinals

// A sum or a product holds the positions of two earlier parts.
type Part = constant(Ordinal) | child(Size) | sum(Size, Size) | product(Size, Size)

// The last part is the whole formula. It's kept flat, so that no parentheses are too deep for the
// stack, and isn't multiplied out, since that could make it huge.
type Formula { children: List<Text>, parts: List<Part> }

fn Formula.apply(self, children: [Polynomial], edit budget: Budget) -> Polynomial
    fails TooMuchWork {
  var values = List<Polynomial>()
  for part in @parts {
    value = match part {
      :constant(constant) => Polynomial.of_constant(constant, edit budget)
      :child(child) => {
        budget.spend(steps_per_visit)
        children[child]
      }
      :sum(a, b) => values[a].add(values[b], edit budget)
      :product(a, b) => values[a].mul(values[b], edit budget)
    }

    values.push(value)
  }

  values[values.size - 1]
}

// Within one pair of parentheses, the parts that are waiting for what follows a `+` and a `*`.
type Operands { before_plus: Size? = none, before_times: Size? = none }

// `children` has each child's name and position.
fn read_formula(edit input: scan.Scanner, children: Map<Text, Size>) -> Formula fails ParseError {
  var parts = List<Part>(), waiting = Operands {}, outer = List<Operands>()
  loop {
    while input.eat_token("(") { outer.push(replace(edit waiting, Operands {})) }
    parts.push(read_factor(edit input, children))
    while not waiting.eat_operator(edit input, edit parts) {
      waiting = outer.pop() else return Formula { children: children.keys(), parts }
      if not input.eat_token(")") { fail input.error("expected `+`, `*` or `)`") }
    }
  }
}

// Joins the factor that ends `parts` to what was waiting for it, and sees whether another follows.
fn Operands.eat_operator(edit self, edit input: scan.Scanner, edit parts: List<Part>) -> Bool {
  if @before_times.take() is some(left) { parts.push(:product(left, parts.size - 1)) }
  if input.eat_token("*") {
    @before_times = parts.size - 1
    return true
  }

  if @before_plus.take() is some(left) { parts.push(:sum(left, parts.size - 1)) }
  if input.eat_token("+") {
    @before_plus = parts.size - 1
    return true
  }

  false
}

fn read_factor(edit input: scan.Scanner, children: Map<Text, Size>) -> Part fails ParseError {
  start = token_start(edit input)
  if input.eat("[") {
    constant = parse(input.eat_until(']')) catch problem {
      fail input.error_at(start + 1 + problem.offset, problem.message)
    }

    input.expect_token("]")
    return :constant(constant)
  }

  if Nat.parse_decimal(input.eat_while(digits), system.no_limit) is some(number) {
    return :constant(Ordinal.from_nat(number))
  }

  name = read_name(edit input, "expected a child's name, a number, `[` or `(`")
  :child(children.get(name) else fail input.error_at(start, "{name} isn't a child's name"))
}
