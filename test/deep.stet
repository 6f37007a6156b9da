// Whatever can be saved has to read back. Saving recurses into exponents, so how deep it can go
// depends on the build. This finds that edge for each way of nesting, and reads from there.

import bytes
import ordinals { Ordinal, parse }
import tasks

// README.md promises 100,000 levels. This is more, since a frame's size varies between builds.
const height = 150_000

// Where the search stops, if saving never fails.
const max_height = 3_000_000

// How an exponent stands in its sum. With `twins`, the reader has to compare two deep ones.
type Nesting = alone | scaled | before_a_term | twins

data LostOrdinal { nesting: Nesting, levels: Size }

fn Nesting.ordinal(self, levels: Size) -> Ordinal {
  one = Ordinal.one()
  var ordinal = one, previous = one
  for _ in 0..levels {
    previous = ordinal
    power = Ordinal.omega_to(ordinal)
    ordinal = match self {
      :alone | :twins => power
      :scaled => power.mul(Ordinal.from_int(2))
      :before_a_term => power.add(one)
    }
  }

  if self is :twins { ordinal.add(previous) } else { ordinal }
}

// Fails with a StopReport if the ordinal is too deep to save.
fn save_and_read(nesting: Nesting, levels: Size) {
  ordinal = nesting.ordinal(levels)
  (saved, text) = tasks.isolated(() => (bytes.encode(ordinal), "{ordinal}"))
  is_back = tasks.isolated(() => {
    bytes.try_decode<Ordinal>(saved) == ordinal and parse(text, levels) == ordinal
  }) catch _ {
    false
  }

  if not is_back { fail LostOrdinal { nesting, levels } }
}

fn main() {
  for nesting in Nesting.all {
    var levels: Size = height
    save_and_read(nesting, levels)
    while levels < max_height {
      deeper = levels + levels / 4
      save_and_read(nesting, deeper) catch tasks.StopReport(_) { break }
      levels = deeper
    }

    Console.print("{nesting}: saved and read back {levels} levels")
  }
}
