// Ordinals and other inputs for the other tests to try.

import big { Nat }
import ordinals { Ordinal, parse }

// There are so few of these that generated lists of them often tie.
pub type Digit = Int where 0 <= it <= 2

// A measure that falls when a product is regrouped to the right.
pub const regrouping = "a = 0\nmul(x, y) = 2*x + y + 1"

// Every ordinal whose coefficients are at most 2, and whose exponents are 0, 1, w or w + 1.
pub fn small_world() -> List<Ordinal> {
  List.filled_by(81, n => {
    parse("w^(w + 1)*{n / 27} + w^w*{n / 9 % 3} + w*{n / 3 % 3} + {n % 3}")
  })
}

// A generated recipe for an ordinal. Its exponents are nested up to three deep, and there are so
// few small ones that two samples often share some.
pub data Sample { picks: [u8; 24] }

pub fn Sample.ordinal(self) -> Ordinal {
  var picks = copy @picks[..]
  draw(edit picks, 3)
}

fn draw(edit picks: List<u8>, depth: Int) -> Ordinal {
  pick = picks.pop() else return Ordinal.zero()
  if depth == 0 { return Ordinal.from_int(pick % 3) }
  var exponents = List<Ordinal>()
  for _ in 0..pick % 5 {
    exponents.push(draw(edit picks, Int(picks.pop() else 0) % depth))
  }

  exponents.sort_with((a, b) => b.is_less_than(a))
  var sum = Ordinal.zero()
  for exponent in exponents { sum = sum.add(Ordinal.omega_to(exponent)) }
  sum
}

// A generated recipe for an ordinal that's too large for the model. It may have hundreds of levels,
// and its numbers lie at the edges of Ints, limbs and decimal digits.
pub data LargeSample { moves: List<Move> }

// Each move starts a new ordinal, changes the latest one, or adds that to the one before.
pub type Move = start(Edge) | scale(Edge) | raise(Height) | merge
pub type Height = Int where 1 <= it <= 40

// The number base^power + offset.
pub data Edge { base: Base, power: Power, offset: Offset }
pub type Power = Int where 0 <= it <= 40
pub type Offset = Int where -1 <= it <= 1

pub table Base | value: u64 {
  digit        | 10
  half_limb    | 1 << 32
  int          | 1 << 63
}

pub fn LargeSample.ordinal(self) -> Ordinal {
  var earlier = List<Ordinal>(), latest = Ordinal.one()
  for move in @moves {
    match move {
      :start(edge) => earlier.push(replace(edit latest, edge.ordinal()))
      :scale(edge) => latest = latest.mul(edge.ordinal())
      :raise(height) => for _ in 0..height { latest = Ordinal.omega_to(latest) }
      :merge => latest = latest.natural_sum(earlier.pop() else Ordinal.one())
    }
  }

  for other in earlier { latest = latest.natural_sum(other) }
  latest
}

fn Edge.ordinal(self) -> Ordinal {
  Ordinal.from_nat(Nat.from_u64(@base.value).pow(@power).to_integer().add_int(@offset).magnitude)
}

test "a sample's written form reads back" (sample: Sample) {
  expect parse("{sample.ordinal()}") == sample.ordinal()
}
