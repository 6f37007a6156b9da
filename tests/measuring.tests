import ordinals {
  Expression, Measure, Misfit, NoFloor, NotRising, ParseError, TooMuchWork, parse_expression,
  parse_measure,
}
import /test/helpers/inputs { squared }
import ./samples { regrouping }

const retrying = "done = 0\ntry(x) = x + 1\nmirror(x) = x + [w]\ntwice(x) = 2*x"
const squaring = "a = 2\nsq(x) = x*x"

fn measured(measure: Str, expression: Str) -> Text {
  "{parse_measure(measure).ordinal_of(parse_expression(expression))}" catch problem { "{problem}" }
}

test measured {
  regrouping, "mul(mul(a, a), a)"                       => "3"
  regrouping, "mul(a, mul(a, a))"                       => "2"
  retrying, "mirror(try(mirror(done)))"                 => "w*2 + 1"
  squaring, "sq(sq(sq(sq(sq(sq(a))))))"                 => "18446744073709551616"
  "a = 1 + 2*3 + 4", "a"                                => "11"
  "a = (1 + 2)*(3 + 4*(5 + 6))*2", "a"                  => "282"
  "a = 1 + 2*[ ω^2·3 + 1 ]", "a"                        => "w^2*6 + 3"
  "\r\n a=007\r\n\t\r\nf( w,a )=w*[w]+a\r\n", "f(a, a)" => "w*7 + 7"
  regrouping, "mul(a, b)"                               => "the measure doesn't define b"
  regrouping, "mul(a)"                                  => "mul has 1 child, but the measure gives it 2"
  regrouping, "mul(mul(a, a(b, c)), d)"                 => "a has 2 children, but the measure gives it 0"
}

test "each child keeps its place, whichever is tallest" {
  measure = "a = 1\nb = 2\ns(x) = x + 1\nf(x, y, z) = [w^2]*x + [w]*y + z"
  expect measured(measure, "f(a, b, s(s(b)))") == "w^2 + w*2 + 4"
  expect measured(measure, "f(a, s(s(b)), b)") == "w^2 + w*4 + 2"
  expect measured(measure, "f(p, a, s(q))") == "the measure doesn't define p"
}

test "the floor is the smallest ordinal of a label without children" {
  expect "{parse_measure("a = [w]\nb = 2 + 3\nf(x) = x\nc = 7").floor}" == "5"
  expect parse_measure(each("f(x) = x + 1", "", " \n")) fails NoFloor {}
}

test "a fault in the text comes first, then a missing floor, then a formula that doesn't rise" {
  expect parse_measure("f(x) = 1\ng(x) = )") fails ParseError { line: 2, column: 8, .. }
  expect parse_measure("f(x) = 1") fails NoFloor {}
  expect parse_measure("f(x) = 1\na = 0") fails NotRising { label: "f", child: "x" }
}

fn refusal(text: Str) -> Text {
  _ = parse_measure(text) catch ParseError(e) { return "{e.line}:{e.column} {e.message}" }
  "accepted"
}

test refusal {
  "a = 0\na = 1"          => "2:1 a is defined twice"
  "a = 0\n\n a(x) = x"    => "3:2 a is defined twice"
  "a = 0\nf(x, x) = x"    => "2:6 two children are named x"
  "a = 0\nf(x) = x + w"   => "2:12 w isn't a child's name"
  "a = 0\nb = a"          => "2:5 a isn't a child's name"
  "a = [1 + w]"           => "1:10 each term needs a smaller exponent than the one before it"
  "a = 0\r\nb = [ω] + []" => "2:12 expected a number or w"
  "a = 1 +\r\n2"          => "1:8 expected a child's name, a number, `[` or `(`"
  "a = -1"                => "1:5 expected a child's name, a number, `[` or `(`"
  "a = (1"                => "1:7 expected `+`, `*` or `)`"
  "a() = 0"               => "1:3 expected a child's name"
  "f(x y) = 0"            => "1:5 expected `,` or `)`"
  "a = [w\n]"             => "1:7 expected `]`"
  "a 0"                   => "1:3 expected `=`"
  "a = 1)"                => "1:6 expected the end of the line"
  "a = 0 b = 1"           => "1:7 expected the end of the line"
}

test "repeated squaring is too large" {
  expect parse_measure(squaring).ordinal_of(parse_expression(squared("a", 60))) fails TooMuchWork {
    max_work: 2_000_000_000,
  }
}

test "a label that doesn't fit is named, even after a part that's too large" {
  measure = parse_measure("{squaring}\nadd(x, y) = x + y")
  expect measure.ordinal_of(parse_expression("add({squared("a", 60)}, b)")) fails Misfit {
    label: "b",
    ..,
  }
}

test "the caller chooses the limit" {
  measure = parse_measure(squaring)
  squares = parse_expression(squared("a", 16))
  expect measure.ordinal_of(squares, max_work: 100_000) fails TooMuchWork { max_work: 100_000 }

  expect measure.ordinal_of(squares, max_work: 1_000_000).to_nat()?.bit_length() == 65_537
  expect parse_measure("a = 1{" * [w + 1]".repeat(50)}", max_work: 100_000) fails TooMuchWork {
    max_work: 100_000,
  }
}

test "an expression that shares its parts can't get around the limit" {
  var doubled = Expression("a")
  for _ in 0..100 { doubled = Expression("mul", [doubled, doubled]) }
  expect parse_measure(regrouping).ordinal_of(doubled, max_work: 100_000) fails TooMuchWork { .. }
}

// Which of a cell's children is the rest of the list.
type Link = first | middle | last

fn linked(item: Str, links: [Link]) -> Expression {
  var list = copy item
  for link in links {
    list = match link {
      :first => "cell({list}, {item}, {item})"
      :middle => "cell({item}, {list}, {item})"
      :last => "cell({item}, {item}, {list})"
    }
  }

  parse_expression(list)
}

// Returns a limit that's enough, and is at most a quarter above the least that is.
fn work_needed(measure: Measure, expression: Expression) -> Size {
  var max_work: Size = 10_000
  loop {
    _ = measure.ordinal_of(expression, max_work) catch TooMuchWork(_) {
      max_work += max_work / 4
      continue
    }

    return max_work
  }
}

test "how a list is nested doesn't decide whether it's too much work" (links: [Link; 30]) {
  measure =
    parse_measure("a = [w^3 + w^2 + w]\nb = 2*[w + 1]\nf(x) = x*x\ncell(x, y, z) = x + y + z")
  item = each("a", "b", "f(b)")
  leftward = linked(item, List.filled(links.size, Link.first))
  expect measure.ordinal_of(linked(item, links), work_needed(measure, leftward))
    == measure.ordinal_of(leftward)
}
