// Comparison.

part of ordinals

// Returns -1, 0 or 1, as this ordinal is less than, equal to or greater than the other.
pub fn Ordinal.compare(self, other: Ordinal) -> Int {
  claim result == order_of(@form(), other.form())
  claim terminates
  decreases @rank

  // Recursion is several times faster, and without towers it goes no deeper than the rank.
  ours = @shallow_terms() else return compare_deep(self, other)
  theirs = other.shallow_terms() else return compare_deep(self, other)
  for at in 0..min(ours.size, theirs.size) {
    invariant order_of(@form(), other.form()) == order_of(@tail(at), other.tail(at))

    proof @split_at(at)
    proof other.split_at(at)
    by_exponent = ours[at].exponent.compare(theirs[at].exponent)
    if by_exponent != 0 { return by_exponent }
    by_coefficient = ours[at].coefficient.compare(theirs[at].coefficient)
    if by_coefficient != 0 { return by_coefficient }
  }

  (ours.size - theirs.size).sign()
}

pub fn Ordinal.is_less_than(self, other: Ordinal) -> Bool {
  claim result == is_less(@form(), other.form())

  @compare(other) < 0
}

// Two sums, whose terms from `at` on are still to be compared.
type Comparison { ours: Ordinal, theirs: Ordinal, at: Size }
  claim @at <= @ours.term_count() and @at <= @theirs.term_count()

// The first comparison that isn't a tie decides, or else `answer` does. This isn't a List, since
// one could fill up, and then a caller's proof couldn't rely on `compare` to return.
type Comparisons = answer(Int) | next(Comparison, Comparisons)

fn compare_deep(a: Ordinal, b: Ordinal) -> Int {
  claim result == order_of(a.form(), b.form())
  claim terminates
  claim never panics

  var pending = Comparisons.next(Comparison { ours: a, theirs: b, at: 0 }, :answer(0))
  loop {
    invariant verdict(pending) == order_of(a.form(), b.form())
    decreases work_of(pending)

    (Comparison { ours, theirs, at }, later) = match take pending {
      :answer(order) => return order
      :next(first, later) => (first, later)
    }

    proof ours.split_at(at)
    proof theirs.split_at(at)

    // With `==`, a build would keep a guard on each coefficient's position.
    if at >= ours.term_count() or at >= theirs.term_count() {
      by_size = (ours.term_count() - theirs.term_count()).sign()
      if by_size != 0 { return by_size }
      pending = later
      continue
    }

    by_coefficient = ours.coefficient(at).compare(theirs.coefficient(at))

    // If the coefficients differ, only these terms' exponents can overrule them.
    rest: Comparisons = if by_coefficient == 0 {
      :next(Comparison { ours, theirs, at: at + 1 }, later)
    } else {
      :answer(by_coefficient)
    }

    proof ours.exponent(at).split_at(0)
    proof theirs.exponent(at).split_at(0)
    proof forms.order_by_parts(ours.tail(at), theirs.tail(at))
    pending =
      :next(Comparison { ours: ours.exponent(at), theirs: theirs.exponent(at), at: 0 }, rest)
  }
}

spec fn verdict(pending: Comparisons) -> Int {
  match pending {
    :answer(order) => order
    :next(Comparison { ours, theirs, at }, later) => {
      order = order_of(ours.tail(at), theirs.tail(at))
      if order != 0 { order } else { verdict(later) }
    }
  }
}

spec fn work_of(pending: Comparisons) -> Int {
  claim result >= 0

  :next(first, later) = pending else return 0
  forms.weight(first.ours.tail(first.at)) + work_of(later)
}
