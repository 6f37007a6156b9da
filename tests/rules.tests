import ordinals { FailedRule, ParseError, TooMuchWork, parse_measure, parse_rules }
import /test/helpers/inputs { squared }
import ./samples { regrouping }

const regroup = "mul(mul(?x, ?y), ?z) -> mul(?x, mul(?y, ?z))"

fn verdict(measure: Str, rules: Str) -> Text {
  parse_measure(measure).check_rules(parse_rules(rules)) catch FailedRule(e) { return "{e}" }
  "passes"
}

test "regrouping passes, and swapping doesn't" {
  expect verdict(regrouping, regroup) == "passes"
  expect verdict(regrouping, "{regroup}\n\nmul(?x, ?y) -> mul(?y, ?x)")
    == "rule 2 fails: the constant is 1 on the left and 1 on the right"
}

test "a rule can't bring in a new variable" {
  expect verdict(regrouping, "mul(?x, a) -> ?y")
    == "rule 1 fails: the coefficient of ?y is 0 on the left and 1 on the right"
}

test "distributing needs a floor of 2" {
  formulas = "add(x, y) = x + y + 1\nmul(x, y) = x*y"
  distribute = "mul(?x, add(?y, ?z)) -> add(mul(?x, ?y), mul(?x, ?z))"
  expect verdict("a = 2\n{formulas}", distribute) == "passes"
  expect verdict("a = 1\n{formulas}", distribute)
    == "rule 1 fails: the constant is 3 on the left and 3 on the right"
}

test "differentiation passes" {
  measure = "t = 2\none = 2\nadd(x, y) = x + y\nmul(x, y) = x + y\nd(x) = x*x"
  rules = """
    d(t) -> one
    d(add(?x, ?y)) -> add(d(?x), d(?y))
    d(mul(?x, ?y)) -> add(mul(?y, d(?x)), mul(?x, d(?y)))
    """
  expect verdict(measure, rules) == "passes"
}

test "an infinite constant pays for any number of tries, but not for doubling" {
  measure = "done = 0\ntry(x) = x + 1\nmirror(x) = x + [w]\ntwice(x) = 2*x"
  expect verdict(measure, "mirror(?x) -> try(try(try(?x)))\ntry(?x) -> ?x") == "passes"
  expect verdict(measure, "mirror(?x) -> twice(?x)")
    == "rule 1 fails: the coefficient of ?x is 1 on the left and 2 on the right"
}

test "a failing product is named with its powers" {
  measure = "a = 0\nf(x, y) = x + y + [w]*x*x*y + 1\ng(x, y) = x + y + [w + 1]*x*x*y"
  expect verdict(measure, "f(?b, ?a) -> g(?b, ?a)")
    == "rule 1 fails: the coefficient of ?b^2*?a is w on the left and w + 1 on the right"
}

test "each rule has its own variables" {
  measure = "a = 0\nf(x, y) = x + y + 1\ng(x, y) = x + y + x*y"
  expect verdict(measure, "f(?a, ?b) -> ?a\nf(?b, ?a) -> g(?a, ?b)")
    == "rule 2 fails: the coefficient of ?b*?a is 0 on the left and 1 on the right"
}

test "a label that doesn't fit fails the first rule that has it" {
  expect verdict(regrouping, each("neg(?x) -> ?x", "a -> neg(a)", "neg(a) -> b\na -> a"))
    == "rule 1 fails: the measure doesn't define neg"
  expect verdict(regrouping, "{regroup}\nmul(?x) -> ?x")
    == "rule 2 fails: mul has 1 child, but the measure gives it 2"
}

expect verdict(regrouping, each("", "\n \r\n")) == "passes"

test "repeated squaring is too large, which isn't a rule that fails" {
  set_time_limit(120s)
  expect verdict("a = 2\nsq(x) = x*x", "{squared("?x", 60)} -> ?x") fails TooMuchWork { .. }
}

test "a check stops at the first rule that fails or is too large" {
  set_time_limit(120s)
  measure = "a = 2\nsq(x) = x*x"
  failing = "sq(?x) -> sq(?x)"
  too_large = "{squared("?x", 60)} -> ?x"
  expect verdict(measure, "{failing}\n{too_large}")
    == "rule 1 fails: the constant is 4 on the left and 4 on the right"
  expect verdict(measure, "{too_large}\n{failing}") fails TooMuchWork { .. }
}

test "a variable's power may be too large for an Int" {
  expect verdict("a = 0\nsq(x) = x*x\ns(x) = x + 1", "s(?x) -> {squared("?x", 64)}")
    == "rule 1 fails: the coefficient of ?x^18446744073709551616 is 0 on the left and 1 on the right"
}

test "one limit covers all the rules" {
  measure = parse_measure(regrouping)
  rules = parse_rules("{regroup}\n".repeat(1000))
  expect measure.check_rules(rules[..1], max_work: 1_000_000) succeeds
  expect measure.check_rules(rules, max_work: 1_000_000) fails TooMuchWork { max_work: 1_000_000 }
  expect measure.check_rules(rules, max_work: 20_000_000) succeeds
}

fn reread(text: Str) -> Text {
  parse_rules(text).map(rule => "{rule}").join("; ") catch e { "{e.line}:{e.column}" }
}

test reread {
  "f( ?x,a )->?x\r\n\r\n?X_1->b" => "f(?x, a) -> ?x; ?X_1 -> b"
  "a -> b\n\n  a b"              => "3:5"
  "a ->\nb"                      => "1:5"
  "a - > b"                      => "1:3"
  "a -> b -> c"                  => "1:8"
  "?x(a) -> a"                   => "1:3"
  "f(? x) -> a"                  => "1:4"
  "f(?1) -> a"                   => "1:4"
}
