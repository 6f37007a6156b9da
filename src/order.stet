// Comparison.

part of ordinals

// Returns -1, 0 or 1, as this ordinal is less than, equal to or greater than the other.
pub fn Ordinal.compare(self, other: Ordinal) -> Int {
  claim result == order_of(@form(), other.form())
  claim terminates
  decreases @rank

  // Recursion is several times faster, and without towers it goes no deeper than the rank.
  if @tower is not none or other.tower is not none { return compare_deep(self, other) }
  ours = @sum.value
  theirs = other.sum.value
  for at in 0..min(ours.size, theirs.size) {
    invariant order_of(@form(), other.form()) == order_of(@tail(at), other.tail(at))

    proof @split_at(at)
    proof other.split_at(at)
    by_exponent = ours[at].exponent.compare(theirs[at].exponent)
    if by_exponent != 0 { return by_exponent }
    by_coefficient = ours[at].coefficient.compare(theirs[at].coefficient)
    if by_coefficient != 0 { return by_coefficient }
  }

  (ours.size - theirs.size).sign()
}

pub fn Ordinal.is_less_than(self, other: Ordinal) -> Bool {
  claim result == is_less(@form(), other.form())

  @compare(other) < 0
}

// Two sums, whose terms from `at` on are still to be compared.
type Comparison { ours: Ordinal, theirs: Ordinal, at: Size }
  claim @at <= @ours.outline().size and @at <= @theirs.outline().size

fn compare_deep(a: Ordinal, b: Ordinal) -> Int {
  claim result == order_of(a.form(), b.form())
  claim terminates

  var pending: List<Comparison> = [Comparison { ours: a, theirs: b, at: 0 }], if_tied = 0
  loop {
    invariant verdict(pending, if_tied) == order_of(a.form(), b.form())
    decreases pending.sum(pair => forms.weight(pair.ours.tail(pair.at)))

    Comparison { ours, theirs, at } = pending.pop() else return if_tied
    proof ours.split_at(at)
    proof theirs.split_at(at)
    if at == ours.outline().size or at == theirs.outline().size {
      by_size = (ours.outline().size - theirs.outline().size).sign()
      if by_size != 0 { return by_size }
      continue
    }

    by_coefficient = ours.outline()[at].coefficient.compare(theirs.outline()[at].coefficient)
    if by_coefficient == 0 {
      pending.push(Comparison { ours, theirs, at: at + 1 })
    } else {
      // Only these terms' exponents can overrule their coefficients.
      pending.clear()
      if_tied = by_coefficient
    }

    pending.push(Comparison { ours: ours.exponent(at), theirs: theirs.exponent(at), at: 0 })
  }
}

// The last comparison that isn't a tie decides.
spec fn verdict(pending: [Comparison], if_tied: Int) -> Int {
  Comparison { ours, theirs, at } = pending.last() else return if_tied
  order = order_of(ours.tail(at), theirs.tail(at))
  if order != 0 { order } else { verdict(pending[..pending.size - 1], if_tied) }
}
