// Finds the children that a formula always rises with, without doing its arithmetic.
//
// A rise is only ever lost by multiplying it by 0. No part falls when a child rises, so the worst
// case is that all the other children are at the floor.

part of ordinals

// Whether a part is above 0 when every child is at the floor, and the children that it rises with.
type Trend { is_positive: Bool = false, rising: Set<Size> = Set() }

fn Formula.rising_children(self, floor: Ordinal) -> Set<Size> {
  claim every child: Size {
    if result.has(child) { @rises(@parts.size - 1, child, floor.form()) }
  }

  var trends = List<Trend>()
  for at, part in @parts {
    invariant trends.size == at
      and every done in 0..at { @has_trend(done, trends[done], floor.form()) }

    // Each part is used once, so its Set is moved out and not copied.
    trend = match part {
      :constant(constant) => Trend { is_positive: not constant.is_zero() }
      :child(child) => Trend { is_positive: not floor.is_zero(), rising: Set.of([child]) }
      :sum(a, b) => trends[a].move_out().add(trends[b].move_out())
      :product(a, b) => trends[a].move_out().mul(trends[b].move_out())
    }

    prove @has_trend(at, trend, floor.form())
    trends.push(trend)
  }

  trends[trends.size - 1].rising
}

fn Trend.move_out(edit self) -> Trend { replace(edit self, Trend {}) }

fn Trend.add(take self, take other: Trend) -> Trend {
  is_positive = @is_positive or other.is_positive
  var larger = take @rising, smaller = take other.rising
  if larger.size < smaller.size { swap(edit larger, edit smaller) }
  larger.add_all(smaller)
  Trend { is_positive, rising: larger }
}

fn Trend.mul(take self, take other: Trend) -> Trend {
  if @is_positive and other.is_positive { return @add(other) }
  if @is_positive { return other }
  if other.is_positive { return self }

  // Both start at 0, so a child has to lift both, as x does in x*x.
  var rising = take @rising
  rising.retain(child => other.rising.has(child))
  Trend { is_positive: false, rising }
}
