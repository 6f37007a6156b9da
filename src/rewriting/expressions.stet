// Expressions, and their text. Nothing here recurses, so none is too deep for the stack.

part of ordinals

// A label with ordered children, such as mul(mul(a, b), c). Its copies share their memory.
//
// It has no `==`, since that would recurse. Compare two by their texts.
pub type Expression {
  pub readonly label: Text,
  pub readonly children: Frozen<List<Expression>>,

  // The number of a variable such as ?x. Only a Rule's sides have those, and it keeps them private.
  variable: Size? = none,

  // How many levels lie below this one.
  height: Size = 0,
}
  claim @variable is none or @children.size == 0

// An expression with this label couldn't be read back from its text.
pub data NotAName { label: Text }

NotAName is Shown {
  fn text(self) -> Text {
    "the label \"{@label}\" isn't an ASCII letter followed by any letters, digits or underscores"
  }
}

pub fn Expression.new(label: Str, take children: List<Expression> = []) -> Expression
    fails NotAName {
  if not is_name(label) { fail NotAName { label } }
  labeled(label, children)
}

fn labeled(take label: Text, take children: List<Expression>) -> Expression {
  height = height_over(children)
  Expression { label, children: Frozen.of(children), height }
}

fn height_over(children: [Expression]) -> Size {
  tallest = children.max_by(child => child.height) else return 0
  Size.of(tallest.height + 1) else panic("each level takes memory, so no height reaches 2^56")
}

pub Expression is Shown {
  fn text(self) -> Text {
    var out = copy @label

    // Each list of children that's being written, and how many of them have been begun.
    var open: List<(Frozen<List<Expression>>, Size)> = [(@children, 0)]
    while open.pop() is some((children, at)) {
      if children.get(at) is some(child) {
        out.add(if at == 0 { "(" } else { ", " })
        out.add(child.label)
        open.push((children, at + 1))
        open.push((child.children, 0))
      } else if at > 0 {
        out.add(")")
      }
    }

    out
  }
}

// Reads a text such as "mul(mul(a, b), c)", at any depth. Spaces between its parts are ignored.
pub fn parse_expression(text: Str) -> Expression fails ParseError {
  var input = scan.new(text)
  expression = read_expression(edit input, _ => none)
  input.expect_end()
  expression
}

// A label whose `)` hasn't been read yet.
type OpenLabel { label: Text, children: List<Expression> = [] }

fn read_expression(
  edit input: scan.Scanner,
  eat_variable: fn(edit scan.Scanner) -> Expression? fails ParseError,
) -> Expression fails ParseError {
  var open = List<OpenLabel>()
  loop {
    var finished = if eat_variable(edit input) is some(variable) {
      variable
    } else {
      label = read_name(edit input, "expected a label")
      if input.eat_token("(") {
        open.push(OpenLabel { label })
        continue
      }

      labeled(label, [])
    }

    loop {
      var parent = open.pop() else return finished
      parent.children.push(finished)
      if input.eat_token(",") {
        open.push(parent)
        break
      }

      if not input.eat_token(")") { fail input.error("expected `,` or `)`") }
      finished = labeled(parent.label, parent.children)
    }
  }
}
