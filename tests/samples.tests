// Ordinals for the other tests to try.

import ordinals { Ordinal, parse }

// Every ordinal whose coefficients are at most 2, and whose exponents are 0, 1, w or w + 1.
pub fn small_world() -> List<Ordinal> {
  List.filled_by(81, n => {
    parse("w^(w + 1)*{n / 27} + w^w*{n / 9 % 3} + w*{n / 3 % 3} + {n % 3}")
  })
}

// A generated recipe for an ordinal. Its exponents are nested up to three deep, and there are so
// few small ones that two samples often share some.
pub data Sample { picks: [u8; 24] }

pub fn Sample.ordinal(self) -> Ordinal {
  var picks = copy @picks[..]
  draw(edit picks, 3)
}

fn draw(edit picks: List<u8>, depth: Int) -> Ordinal {
  pick = picks.pop() else return Ordinal.zero()
  if depth == 0 { return Ordinal.from_int(pick % 3) }
  var exponents = List<Ordinal>()
  for _ in 0..pick % 5 {
    exponents.push(draw(edit picks, Int(picks.pop() else 0) % depth))
  }

  exponents.sort_with((a, b) => b.is_less_than(a))
  var sum = Ordinal.zero()
  for exponent in exponents { sum = sum.add(Ordinal.omega_to(exponent)) }
  sum
}

test "a sample's written form reads back" (sample: Sample) {
  expect parse("{sample.ordinal()}") == sample.ordinal()
}
