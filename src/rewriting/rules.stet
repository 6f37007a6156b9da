// Rewrite rules, and the check that they stop on every input.

part of ordinals

// `variables` has each variable's name, at its number.
pub type Rule { left: Expression, right: Expression, variables: List<Text> }

pub Rule is Shown {
  fn text(self) -> Text { "{@left} -> {@right}" }
}

// Reads one rule from each line that isn't blank, such as "mul(?x, one) -> ?x".
pub fn parse_rules(text: Str) -> List<Rule> fails ParseError {
  var rules = List<Rule>()
  read_lines(text, input => rules.push(read_rule(edit input)))
  rules
}

fn read_rule(edit input: scan.Scanner) -> Rule fails ParseError {
  var variables = Map<Text, Size>()
  left = read_expression(edit input, side => read_variable(edit side, edit variables))
  input.expect_token("->")
  right = read_expression(edit input, side => read_variable(edit side, edit variables))
  Rule { left, right, variables: variables.keys() }
}

// Reads a variable if one comes next. No space may follow its `?`. A new one gets the next number.
fn read_variable(edit input: scan.Scanner, edit numbers: Map<Text, Size>) -> Expression?
    fails ParseError {
  if not input.eat_token("?") { return none }
  name = read_adjacent_name(edit input, "expected a variable's name")
  label = "?{name}"
  variable = numbers.get_or_insert(label, numbers.size)
  Expression { label, children: Frozen.of([]), variable }
}

// The first rule that doesn't pass the check. Rules are numbered from 1.
pub data FailedRule { number: Int, reason: RuleFault }

// Each pair of ordinals has the left side's first.
pub type RuleFault =
  | misfit(Misfit)
  | constants(Ordinal, Ordinal)
  | coefficients(List<Factor>, Ordinal, Ordinal)

// A variable, such as "?x", and how often it occurs in a product.
pub data Factor { variable: Text, power: Nat }

pub Factor is Shown {
  fn text(self) -> Text {
    if @power.to_u64() == 1 { @variable } else { "{@variable}^{@power}" }
  }
}

FailedRule is Shown {
  fn text(self) -> Text {
    why = match @reason {
      :misfit(misfit) => "{misfit}"
      :constants(left, right) => "the constant is {left} on the left and {right} on the right"
      :coefficients(factors, left, right) => {
        product = factors.map(factor => "{factor}").join("*")
        "the coefficient of {product} is {left} on the left and {right} on the right"
      }
    }

    "rule {@number} fails: {why}"
  }
}

// If this passes, each use of a rule lowers the ordinal of any expression that the measure fits, so
// rewriting one has to stop. Rules that fail may still stop, and may pass under another measure.
//
// It puts floor + x for each variable x, and multiplies out both sides. The left then needs a
// greater constant, and at least as large a coefficient for each product of variables.
pub fn Measure.check_rules(self, rules: [Rule], max_work: Size = default_max_work)
    fails FailedRule | TooMuchWork {
  claim if succeeds {
    every rule in rules { @lowers(rule) }
  }

  var budget = Budget { max_work }
  for at, rule in rules {
    if @find_fault(rule, edit budget) is some(reason) { fail FailedRule { number: at + 1, reason } }
  }
}

fn Measure.find_fault(self, rule: Rule, edit budget: Budget) -> RuleFault? fails TooMuchWork {
  claim if succeeds and result is none { @lowers(rule) }

  @check_fit(rule.left, edit budget) catch Misfit(misfit) { return :misfit(misfit) }
  @check_fit(rule.right, edit budget) catch Misfit(misfit) { return :misfit(misfit) }
  left = @polynomial_of(rule.left, edit budget)
  right = @polynomial_of(rule.right, edit budget)

  // With 1 added to the right, the constants can be compared like any other coefficients.
  one = Polynomial.of_constant(Ordinal.one(), edit budget)
  needed = right.add(one, edit budget)
  prove every point: Point {
    if signed_order(left.value_at(point), needed.value_at(point)) >= 0 {
      signed_order(left.value_at(point), right.value_at(point)) > 0
    }
  } by {
    differences.one_more_is_greater(left.value_at(point), right.value_at(point))
  }

  // Nothing more is built for this rule.
  budget.free(left.cost)
  budget.free(right.cost)
  budget.free(one.cost)
  budget.free(needed.cost)
  (monomial, found) = try left.first_shortfall(needed)
  if monomial.variables.is_zero() { return :constants(found, right.constant()) }
  :coefficients(monomial.factors(rule.variables), found, monomial.coefficient)
}

fn Monomial.factors(self, names: [Text]) -> List<Factor> {
  @variables.terms().reversed().map(term => {
    if term.exponent.to_int() is some(number) and names.get(number) is some(variable) {
      return Factor { variable, power: term.coefficient }
    }

    panic("a rule's polynomials have only its own variables")
  })
}
