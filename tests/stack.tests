// Uses the deepest texts that are accepted by default. test/targets.sh also runs this file as
// JavaScript and as Wasm, where a recursion through their exponents would overflow the stack.

import json
import ordinals {
  Expression, InfinitePart, Ordinal, ParseError, Tree, check_descent, from_bag, from_ordinal_tuple,
  from_tree, parse, parse_expression, parse_measure, parse_rules,
}
import /test/helpers/inputs { chain, nested }

const depth = 100_000

type Shape = chain | scaled | before_a_term | forked

// A written form whose exponents are nested `depth` deep. The last of the deepest is `tip`.
fn Shape.written(self, tip: Int) -> Text {
  match self {
    :chain => nested("w^(", "w^{tip}", depth - 1)
    :scaled => nested("w^(", "w^{tip}", depth - 1, closing: ")*2")
    :before_a_term => nested("w^(", "w^{tip}", depth - 1, closing: ") + 1")
    :forked => "{nested("w^(", "w^9", depth - 1)} + {nested("w^(", "w^{tip}", depth - 1)}"
  }
}

fn check_usable(text: Str, written: Str, larger_text: Str) {
  ordinal = parse(text)
  same = json.decode<Ordinal>(json.encode(text))
  larger = parse(larger_text)
  expect ordinal == same and ordinal != larger
  expect ordinal.compare(same) == 0 and ordinal.compare(larger) == -1
  expect "{ordinal}" == written and json.encode(same) == json.encode(written)

  // A small Set may not hash its items.
  var seen = Set.of(List.filled_by(100, n => Ordinal.from_int(n)))
  seen.extend([ordinal, same, larger])
  expect seen.size == 102
}

test "the deepest texts can be used without a panic" {
  set_time_limit(120s)
  shape = each(Shape.all)
  check_usable(shape.written(2), shape.written(2), shape.written(3))
}

test "so can the deepest one that has no parentheses" {
  set_time_limit(120s)
  check_usable("w^".repeat(depth) + "2", Shape.chain.written(2), "w^".repeat(depth) + "3")
}

// Each fork starts a new tower, so this is the shape that's deepest in memory for its length.
test "so can a text that forks again and again" {
  set_time_limit(120s)
  var text = "w^2"
  for _ in 0..9 {
    branch = nested("w^(", text, 127)
    text = "w^({branch} + 1) + w^({branch})"
  }

  check_usable(text, text, "{text} + 1")
}

test "a tuple with a deep part is measured, or refused" {
  set_time_limit(120s)
  deep = parse(Shape.chain.written(2))
  expect from_ordinal_tuple([deep, Ordinal.one()]) == deep.add(Ordinal.one())
  expect from_ordinal_tuple([Ordinal.one(), deep]) fails InfinitePart { index: 1, value: deep }
}

test "a deep expression is read, printed and measured" {
  set_time_limit(120s)
  (opening, closing) = each(("try(", ")"), ("cons(a, ", ")"), ("snoc(", ", a)"))
  text = nested(opening, "done", depth, closing)
  expression = parse_expression(text)
  expect "{expression}" == text
  measure = parse_measure("done = 0\na = 1\ntry(x) = x + 1\ncons(x, y) = x + y\nsnoc(x, y) = x + y")
  expect measure.ordinal_of(expression) == Ordinal.from_int(depth)
  expect parse_expression("f({text}") fails ParseError { .. }
}

test "a long list is built in code" {
  set_time_limit(120s)
  var list = Expression("nil")
  for _ in 0..depth { list = Expression("cons", [Expression("a"), list]) }
  expect "{list}" == nested("cons(a, ", "nil", depth)
}

test "a deep formula is read and applied" {
  set_time_limit(120s)
  measure = parse_measure("a = 0\nf(x) = {nested("(1 + ", "x", depth)}")
  expect measure.ordinal_of(parse_expression("f(a)")) == Ordinal.from_int(depth)
}

test "a deep rule is read and checked" {
  set_time_limit(120s)
  rules = parse_rules("{nested("try(", "?x", depth)} -> ?x")
  expect parse_measure("done = 0\ntry(x) = x + 1").check_rules(rules) succeeds
}

test "a deep tree is measured" {
  set_time_limit(120s)
  (nodes, bytes) = each((4, 7), (10_000, 39_991), (depth, 399_991))
  var tower = Ordinal.zero()
  for _ in 0..nodes { tower = Ordinal.omega_to(tower) }
  expect from_tree(chain(nodes)) == tower and "{tower}".size == bytes
}

test "a tree with two deep branches falls when one gets shorter" {
  set_time_limit(120s)
  branch = chain(depth)
  before = from_tree(Tree { children: [branch, branch] })
  after = from_tree(Tree { children: [branch, chain(depth - 1)] })
  expect before == Ordinal.omega_to(from_tree(branch)).mul(Ordinal.from_int(2))
  expect check_descent([before, after]) succeeds
}

// Where the rest of a deep tree stands among a node's children.
type Branching = alone | first | between | last

test "no tree is too deep, whichever children lead down it" {
  set_time_limit(120s)
  pattern = each([Branching.first], [:between], [:last], copy Branching.all[..])
  var tree = Tree {}, ordinal = Ordinal.zero()
  for level in 0..depth {
    (siblings, at) = match pattern[level % pattern.size] {
      :alone => (0, 0)
      :first => (1, 0)
      :between => (2, 1)
      :last => (1, 1)
    }

    var children = List.filled(siblings, chain(1))
    children.insert(at, tree)
    tree = Tree { children }
    ordinal = from_bag(List.filled(siblings, Ordinal.one()) + [ordinal])
  }

  expect from_tree(tree) == ordinal
}
