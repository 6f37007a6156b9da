import ordinals { NotRising, parse_measure }

fn verdict(measure: Str) -> Text {
  _ = parse_measure(measure) catch NotRising(e) { return "{e.label} {e.child}" }
  "rises"
}

test verdict {
  "a = 0\nadd(x, y) = x + y + 1\nmul(x, y) = x*y" => "mul x"
  "a = 1\nadd(x, y) = x + y + 1\nmul(x, y) = x*y" => "rises"
  "a = 1\nmul(y, x) = x*y\nb = 0*[w]"             => "mul y"
  "a = 1\nf(x, y) = x + 0*y"                      => "f y"
  "a = 1\ng(x) = [w]\nf(x) = 1"                   => "g x"
  "a = 0\nsq(x) = x*x"                            => "rises"
  "a = 0\nf(x, y) = (x + y)*(y + x)"              => "rises"
  "a = 0\nf(x, y, z) = x*y + x + z"               => "f y"
}

expect "{NotRising { label: "f", child: "y" }}"
  == "the formula for f doesn't always rise when y does"

// A formula, and its values with both children at the floor, with x one higher, and with y one
// higher.
data Probe { text: Text, values: List<Int> }

// Every formula that has this many of 0, 1, x and y.
fn probes(floor: Int, size: Int) -> List<Probe> {
  if size == 1 {
    return [
      Probe { text: "0", values: [0, 0, 0] },
      Probe { text: "1", values: [1, 1, 1] },
      Probe { text: "x", values: [floor, floor + 1, floor] },
      Probe { text: "y", values: [floor, floor, floor + 1] },
    ]
  }

  var all = List<Probe>()
  for left_size in 1..size {
    for a in probes(floor, left_size) {
      for b in probes(floor, size - left_size) {
        sums = List.filled_by(3, at => a.values[at] + b.values[at])
        products = List.filled_by(3, at => a.values[at] * b.values[at])
        all.push(Probe { text: "({a.text} + {b.text})", values: sums })
        all.push(Probe { text: "({a.text}*{b.text})", values: products })
      }
    }
  }

  all
}

test "a small formula is refused exactly when raising a child leaves it level" {
  floor = each(0, 1)
  for probe in probes(floor, each(1..=4)) {
    (lowest, with_x, with_y) = (probe.values[0], probe.values[1], probe.values[2])
    expected = if with_x == lowest { "f x" } else if with_y == lowest { "f y" } else { "rises" }
    expect verdict("a = {floor}\nf(x, y) = {probe.text}") == expected
  }
}
