import ordinals { Expression, NotAName, ParseError, parse_expression }

test "an expression prints in one form, however it was spaced" {
  text = each("mul(a, a)", "mul( a,a )", " mul\t(\r\n  a ,\n  a\n)\n")
  expect "{parse_expression(text)}" == "mul(a, a)"
}

test "an expression can be built in code, and taken apart" {
  built =
    Expression("mul", [Expression("mul", [Expression("a"), Expression("B_2")]), Expression("c")])
  expect "{built}" == "mul(mul(a, B_2), c)"
  read = parse_expression("{built}")
  expect read.label == "mul" and read.children.map(child => "{child}") == ["mul(a, B_2)", "c"]
}

test "a label has to be a name" {
  label = each("", "1a", "_a", "a b", " a", "?x", "f(a)", "é", "aé")
  expect Expression(label) fails NotAName { .. }
}

fn refusal(text: Str) -> Text {
  "{parse_expression(text)}" catch e { "{e.line}:{e.column}" }
}

test refusal {
  "mul(a,"        => "1:7"
  ""              => "1:1"
  "a()"           => "1:3"
  "f(a,)"         => "1:5"
  "f(a b)"        => "1:5"
  "f(a))"         => "1:5"
  "f(a"           => "1:4"
  "f(\n  a,\n 1)" => "3:2"
  "f(?x)"         => "1:3"
  "aé"            => "1:2"
}
