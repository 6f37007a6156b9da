// A slow, plain model of the ordinals, which shares no code with the package. It has no
// coefficients: w*2 + 1 is w^1 + w^1 + w^0.

import ordinals { Ordinal }

// The sum of w^p for each p in `powers`, which never rise.
pub data Plain { powers: List<Plain> = [] }

pub fn Plain.is_less(self, other: Plain) -> Bool {
  for at, theirs in other.powers {
    ours = @powers.get(at) else return true
    if ours != theirs { return ours.is_less(theirs) }
  }

  false
}

pub fn Plain.add(self, other: Plain) -> Plain {
  var powers = copy @powers
  for power in other.powers {
    powers.retain(earlier => not earlier.is_less(power))
    powers.push(power)
  }

  Plain { powers }
}

pub fn plain(ordinal: Ordinal) -> Plain {
  var powers = List<Plain>()
  for term in ordinal.terms() {
    count = term.coefficient.to_u64() else panic("the model only has small coefficients")
    powers.grow_by(Size(count), plain(term.exponent))
  }

  Plain { powers }
}
