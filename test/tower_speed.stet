// An ordinal is stored differently from about 100 levels down. That mustn't make anything slow.

import ordinals { Ordinal, from_bag, from_tuple, parse }
import ./helpers/timing { timed }

data SlowWhenDeep { job: Text, levels: Size }

// Gives `is_right` towers on both sides of that depth, each with a sum of it and 100,000 other
// terms. The margin is wide enough for a busy machine.
fn try_depths(job: Str, is_right: fn(Ordinal, Ordinal) -> Bool) {
  var shallow: Duration? = none
  for levels in [98, 99, 100] {
    tower = parse("w^".repeat(levels) + "2")
    wide = tower.add(from_tuple(List.filled(100_000, 1)))
    start = Clock.monotonic()
    timed("{job}, {levels} levels", () => is_right(tower, wide))
    time = Clock.monotonic() - start
    if time > (shallow else time) * 10 + 2s { fail SlowWhenDeep { job, levels } }
    shallow = shallow else time
  }
}

// Each call that needs only a few of a wide operand's terms.
type Glance = add | subtract | multiply | divide | raise | compare | classify | nest

fn Glance.is_right(self, tower: Ordinal, wide: Ordinal) -> Bool {
  omega = Ordinal.omega()
  higher = Ordinal.omega_to(tower)
  match self {
    :add => wide.add(higher) == higher
    :subtract => higher.checked_sub(wide) == higher
    :multiply => wide.mul(omega) == tower.mul(omega)
    :divide => higher.div_rem(wide)?.quotient == higher
    :raise => (wide.pow(omega) == tower.pow(omega)) catch _ { false }
    :compare => tower.is_less_than(wide) and wide.is_less_than(higher)
    :classify => not wide.is_limit() and wide.to_nat() is none
    :nest => Ordinal.omega_to(wide).is_limit()
  }
}

fn main() {
  for glance in Glance.all {
    try_depths(glance.name, (tower, wide) => {
      List.filled_by(3000, _ => glance.is_right(tower, wide)).all(is_right => is_right)
    })
  }

  try_depths("product and division", (tower, wide) => {
    a = Ordinal.omega_to(wide)
    b = from_bag(List.filled_by(20_000, n => Ordinal.omega_to(tower).add(Ordinal.from_int(n))))
    a.mul(b) == b
      and b.div_rem(a) is some(found)
      and found.quotient == b
      and found.remainder.is_zero()
  })
}
