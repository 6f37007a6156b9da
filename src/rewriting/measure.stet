// A measure gives each label a formula, which makes its ordinal from those of its children.

part of ordinals

// `floor` is the smallest ordinal of any label that has no children.
pub type Measure { formulas: Map<Text, Formula>, pub readonly floor: Ordinal }
  claim is_floor_of(@formulas, @floor.form())
  claim every _, formula in @formulas { formula.always_rises(@floor.form()) }

// Every label has children, so the measure fits no expression.
pub data NoFloor {}

NoFloor is Shown {
  fn text(self) -> Text { "the measure needs a label that has no children" }
}

// The label's formula can stay level while this child rises, which would hide progress inside it.
pub data NotRising { label: Text, child: Text }

NotRising is Shown {
  fn text(self) -> Text {
    "the formula for {@label} doesn't always rise when {@child} does"
  }
}

// Reads one label from each line that isn't blank, such as "mul(x, y) = 2*x + y + [w^2]" or
// "a = 0". `+` and `*` are the natural sum and product. `max_work` limits finding the floor.
pub fn parse_measure(text: Str, max_work: Size = default_max_work) -> Measure
    fails ParseError | NoFloor | NotRising | TooMuchWork {
  var formulas = Map<Text, Formula>()
  read_lines(text, input => read_definition(edit input, edit formulas))
  floor = find_floor(formulas, max_work) else fail NoFloor {}
  for label, formula in formulas {
    rising = formula.rising_children(floor)
    for at, child in formula.children {
      if not rising.has(at) { fail NotRising { label, child } }
    }
  }

  Measure { formulas, floor }
}

fn read_definition(edit input: scan.Scanner, edit formulas: Map<Text, Formula>) fails ParseError {
  start = token_start(edit input)
  label = read_name(edit input, "expected a label")
  if formulas.has(label) { fail input.error_at(start, "{label} is defined twice") }
  children = read_child_names(edit input)
  input.expect_token("=")
  formulas[label] = read_formula(edit input, children)
}

// Returns each child's name and position.
fn read_child_names(edit input: scan.Scanner) -> Map<Text, Size> fails ParseError {
  claim if succeeds {
    every _, child in result { child < result.size }
  }

  var children = Map<Text, Size>()
  if not input.eat_token("(") { return children }
  loop {
    start = token_start(edit input)
    name = read_name(edit input, "expected a child's name")
    if children.has(name) { fail input.error_at(start, "two children are named {name}") }
    children[name] = children.size
    if input.eat_token(")") { return children }
    if not input.eat_token(",") { fail input.error("expected `,` or `)`") }
  }
}

// The lowest ordinal so far, whose memory is held until a lower one is found.
type Floor { ordinal: Ordinal, cost: Cost }

fn find_floor(formulas: Map<Text, Formula>, max_work: Size) -> Ordinal? fails TooMuchWork {
  claim if succeeds and result is some(lowest) { is_floor_of(formulas, lowest.form()) }

  var budget = Budget { max_work }, floor: Floor? = none
  for _, formula in formulas {
    invariant every label, other in formulas {
      _rest.has(label)
        or other.children.size > 0
        or (floor is some(lowest) and is_at_most(lowest.ordinal.form(), other.value([])))
    }

    if not formula.children.is_empty() { continue }
    polynomial = formula.apply([], edit budget)
    ordinal = polynomial.constant()
    if floor is some(lowest) {
      if lowest.ordinal.is_less_than(ordinal) {
        budget.free(polynomial.cost)
        continue
      }

      budget.free(lowest.cost)
    }

    proof lowering_the_floor(ordinal.form(), (floor?.ordinal else ordinal).form())
    floor = Floor { ordinal, cost: polynomial.cost }
  }

  floor?.ordinal
}
