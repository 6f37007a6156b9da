// Whatever can be saved has to read back, however deep it is. This tries each way of nesting.

import bytes
import ordinals { Ordinal, parse }

// A writer or a reader that recursed would overflow even a native stack.
const height = 1_000_000

// How an exponent stands in its sum. With `twins`, the reader has to compare two deep ones.
type Nesting = alone | scaled | before_a_term | twins

data LostOrdinal { nesting: Nesting }

fn Nesting.ordinal(self, levels: Size) -> Ordinal {
  one = Ordinal.one()
  var ordinal = one, previous = one
  for _ in 0..levels {
    previous = ordinal
    power = Ordinal.omega_to(ordinal)
    ordinal = match self {
      :alone | :twins => power
      :scaled => power.mul(Ordinal.from_int(2))
      :before_a_term => power.add(one)
    }
  }

  if self is :twins { ordinal.add(previous) } else { ordinal }
}

fn main() {
  for nesting in Nesting.all {
    ordinal = nesting.ordinal(height)
    is_back = bytes.try_decode<Ordinal>(bytes.encode(ordinal)) == ordinal
      and parse("{ordinal}", height) == ordinal
    if not is_back { fail LostOrdinal { nesting } }
    Console.print("{nesting}: saved and read back {height} levels")
  }
}
