// A slow, plain model of the ordinals, which shares no code with the package. It has no
// coefficients: w*2 + 1 is w^1 + w^1 + w^0.

import ordinals { Ordinal }

// The sum of w^p for each p in `powers`, which never rise.
pub data Plain { powers: List<Plain> = [] }

pub fn Plain.is_less(self, other: Plain) -> Bool {
  for at, theirs in other.powers {
    ours = @powers.get(at) else return true
    if ours != theirs { return ours.is_less(theirs) }
  }

  false
}

pub fn Plain.add(self, other: Plain) -> Plain {
  var powers = copy @powers
  for power in other.powers {
    powers.retain(earlier => not earlier.is_less(power))
    powers.push(power)
  }

  Plain { powers }
}

// Adds a copy of self for each 1 in other. For a higher power, the copies' limit is a power of w.
pub fn Plain.mul(self, other: Plain) -> Plain {
  var product = Plain {}
  highest = @powers.first() else return product
  for power in other.powers {
    product = product.add(
      if power.powers.is_empty() { self } else { Plain { powers: [highest.add(power)] } }
    )
  }

  product
}

pub fn Plain.natural_product(self, other: Plain) -> Plain {
  of_powers(@powers.flat_map(p => other.powers.map(q => of_powers(p.powers + q.powers))))
}

// Multiplies by self^(w^p) for each w^p in the exponent.
pub fn Plain.pow(self, exponent: Plain) -> Plain {
  var product = omega_to(Plain {})
  for power in exponent.powers { product = product.mul(@to_omega_to(power)) }
  product
}

// Returns self^(w^p).
fn Plain.to_omega_to(self, p: Plain) -> Plain {
  if p.powers.is_empty() { return self }
  if not @is_finite() { return omega_to(@powers[0].mul(omega_to(p))) }
  if @powers.size < 2 { return self }

  // A number uses up one w of the exponent to reach w, which an infinite p doesn't miss.
  omega_to(omega_to(if p.is_finite() { Plain { powers: p.powers[1..] } } else { p }))
}

fn Plain.is_finite(self) -> Bool { @powers.all(power => power.powers.is_empty()) }

fn omega_to(power: Plain) -> Plain { Plain { powers: [power] } }

// The sum of w^p for each p, largest first.
pub fn of_powers(take powers: List<Plain>) -> Plain {
  powers.sort_with((a, b) => b.is_less(a))
  Plain { powers }
}

pub fn plain(ordinal: Ordinal) -> Plain {
  var powers = List<Plain>()
  for term in ordinal.terms() {
    count = term.coefficient.to_u64() else panic("the model only has small coefficients")
    powers.grow_by(Size(count), plain(term.exponent))
  }

  Plain { powers }
}
