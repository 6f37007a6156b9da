// Tries the check against a plain model of its rule, and against real rewriting.

import ordinals {
  Expression, FailedRule, Ordinal, parse, parse_expression, parse_measure, parse_rules,
}
import random

// A coefficient times some variables, which have a letter each, in order.
data Product { variables: List<u8>, coefficient: Ordinal }

// The model never collects like terms.
data Products { all: List<Product> }

fn constant(ordinal: Ordinal) -> Products {
  Products { all: [Product { variables: [], coefficient: ordinal }] }
}

fn Products.add(self, other: Products) -> Products { Products { all: @all + other.all } }

fn Products.mul(self, other: Products) -> Products {
  var all = List<Product>()
  for a in @all {
    for b in other.all {
      coefficient = a.coefficient.natural_product(b.coefficient)
      all.push(Product { variables: (a.variables + b.variables).sorted(), coefficient })
    }
  }

  Products { all }
}

fn Products.coefficient(self, variables: [u8]) -> Ordinal {
  var sum = Ordinal.zero()
  for product in @all {
    if product.variables == variables { sum = sum.natural_sum(product.coefficient) }
  }

  sum
}

table Formula | text: Str {
  sum         | "x + y"
  counting    | "x + y + 1"
  weighted    | "2*x + y + 1"
  product     | "(x + 1)*(y + 1)"
  square      | "x*x + y"
  infinite    | "x + [w]*y + [w^2 + 1]"
}

fn Formula.apply(self, x: Products, y: Products) -> Products {
  one = constant(Ordinal.one())
  match self {
    :sum => x.add(y)
    :counting => x.add(y).add(one)
    :weighted => x.add(x).add(y).add(one)
    :product => x.add(one).mul(y.add(one))
    :square => x.mul(x).add(y)
    :infinite => x.add(constant(Ordinal.omega()).mul(y)).add(constant(parse("w^2 + 1")))
  }
}

// A measure for a leaf `a`, and for `f` and `g`, which have two children.
data Model { floor: Ordinal, f: Formula, g: Formula }

// Returns a random side of a rule, and what it multiplies out to.
fn Model.draw_side(self, edit rng: random.Rng, depth: Int) -> (Text, Products) {
  pick = rng.below(if depth == 0 { 3 } else { 9 })
  if pick == 0 { return ("a", constant(@floor)) }
  if pick <= 2 {
    name = if pick == 1 { "x" } else { "y" }
    variable = Product { variables: name.bytes, coefficient: Ordinal.one() }
    return ("?{name}", constant(@floor).add(Products { all: [variable] }))
  }

  (first, x) = @draw_side(edit rng, depth - 1)
  (second, y) = @draw_side(edit rng, depth - 1)
  (label, formula) = if pick % 2 == 0 { ("f", @f) } else { ("g", @g) }
  ("{label}({first}, {second})", formula.apply(x, y))
}

// Fills in a side's variables, and puts it inside a larger expression.
fn in_context(side: Str, x: Str, y: Str) -> Expression {
  parse_expression("f(g(b, {side.replace("?x", x).replace("?y", y)}), a)")
}

// Returns whether the rule passed.
fn Model.try_a_rule(self, edit rng: random.Rng) -> Bool {
  measure = parse_measure("b = [w^w + 3]\na = [{@floor}]\nf(x, y) = {@f.text}\ng(x, y) = {@g.text}")
  (before, left) = @draw_side(edit rng, 2)
  (after, right) = @draw_side(edit rng, 2)
  has_greater_constant = right.coefficient("").is_less_than(left.coefficient(""))
  measure.check_rules(parse_rules("{before} -> {after}")) catch FailedRule(failed) {
    if failed.reason is :coefficients(factors, ours, theirs) {
      variables = factors.flat_map(factor => letters(factor)).sorted()
      expect has_greater_constant and ours.is_less_than(theirs)
      expect ours == left.coefficient(variables) and theirs == right.coefficient(variables)
    } else {
      expect not has_greater_constant
      expect failed.reason == :constants(left.coefficient(""), right.coefficient(""))
    }

    return false
  }

  expect has_greater_constant
  for Product { variables, .. } in right.all {
    expect not left.coefficient(variables).is_less_than(right.coefficient(variables))
  }

  for (x, y) in [("a", "a"), ("a", "b"), ("b", "a"), ("g(b, a)", "f(a, a)")] {
    expect measure.ordinal_of(in_context(after, x, y))
      .is_less_than(measure.ordinal_of(in_context(before, x, y)))
  }

  true
}

fn letters(factor: ordinals.Factor) -> List<u8> {
  power = factor.power.to_u64() else panic("the model only has small powers")
  factor.variable[1..].repeat(Size(power)).into_bytes()
}

test "the check agrees with the model, and a rule that passes lowers what it rewrites" {
  set_time_limit(120s)
  floor = parse(each("0", "1", "2", "w + 1"))
  f = each(Formula.all)
  var rng = random.new(u64(Int(f))), verdicts = Set<Bool>()
  for g in Formula.all {
    for _ in 0..50 { _ = verdicts.add(Model { floor, f, g }.try_a_rule(edit rng)) }
  }

  expect verdicts.has(true) and verdicts.has(false)
}
