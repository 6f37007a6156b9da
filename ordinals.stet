// Ordinals in Cantor normal form, for measuring progress in processes that have no numeric bound.
//
// An ordinal is a sum such as w^w + w^2*3 + 5, where w is the first infinite one. No run of
// ordinals can fall forever, so a process whose measure falls at every step has to stop.

pub module

// This has each `never` proved unreachable, so that no answer rests on a test made at run time.
must only panic explicitly

part src/terms, src/proofs/terms, src/towers, src/order, src/trees, src/descent
part src/notation, src/writer, src/grammar
part src/sums
part src/products
part src/division
part src/powers, src/drafts
part src/natural
part src/tuples, src/bags
part src/rewriting/scanning, src/rewriting/expressions
part src/rewriting/polynomials, src/rewriting/budget
part src/rewriting/formulas, src/rewriting/rising, src/rewriting/measure, src/rewriting/measuring
part src/rewriting/rules
part src/rewriting/proofs/polynomials, src/rewriting/proofs/formulas, src/rewriting/proofs/rising
part src/rewriting/proofs/measuring, src/rewriting/proofs/rules

import big { Nat }
import scan
import system
import ./theory/bags { bag_form }
import ./theory/differences { signed_order }
import ./theory/division { quotient_of }
import ./theory/forms { is_less, is_normal, is_signed, order_of }
import ./theory/natural { merged }
import ./theory/natural_products { is_at_most, multiplied, scaled_by }
import ./theory/points { Point, origin }
import ./theory/powers { finite_part, raised, repeated_after }
import ./theory/products { times }
import ./theory/reading {
  NumberReading, Reading, TermReading, meaning, read_exponent, read_number, read_sum, read_term,
}
import ./theory/sizes { is_too_large, length, term_count }
import ./theory/sums { minus, plus }
import ./theory/tuples { ordinal_tuple_form, tuple_form }
import ./theory/writing { written, written_rest }

// An ordinal as mathematics, which only claims can use.
pub type Form = forms.Form

pub type Natural = Int where it >= 0

// Stands for w^exponent*coefficient.
pub data Term { exponent: Ordinal, coefficient: Nat }

// An ordinal below epsilon-zero. It never changes, and its copies share their memory.
pub type Ordinal {
  rank: Size,

  // A deep ordinal is `sum` inside each of these levels. See src/towers.stet.
  tower: Frozen<Tower>?,
  sum: Frozen<List<Term>>,
}
  claim is_normal(under(@tower, form_of(@sum.value)))
  claim @rank == top_rank(@sum.value) + 1 and not has_gap(@sum.value)
  claim if @tower is some(tower) { @rank >= min_tower_rank and tower.is_below(@rank) }

// Each ordinal has one normal form, and one way to store it, so equal fields mean equal values.
Ordinal is Equal

// The form that this ordinal stands for.
pub spec fn Ordinal.form(self) -> Form { under(@tower, form_of(@sum.value)) }

pub spec fn forms_of(items: [Ordinal]) -> [Form] { items.map(item => item.form()) }

pub fn Ordinal.zero() -> Ordinal {
  claim result.form() == :zero

  of_terms([])
}

pub fn Ordinal.one() -> Ordinal {
  claim result.form() == forms.one()

  Ordinal.from_int(1)
}

// Returns w, the first infinite ordinal.
pub fn Ordinal.omega() -> Ordinal {
  claim result.form() == forms.omega()

  Ordinal.omega_to(Ordinal.one())
}

pub fn Ordinal.from_int(n: Natural) -> Ordinal {
  claim result.form() == forms.finite(n)

  Ordinal.from_nat(Nat.from_u64(u64(n)))
}

pub fn Ordinal.from_nat(take n: Nat) -> Ordinal {
  claim result.form() == forms.finite((old n).value())

  if n.is_zero() { return Ordinal.zero() }
  of_terms([Term { exponent: Ordinal.zero(), coefficient: n }])
}

// Returns w^exponent.
pub fn Ordinal.omega_to(exponent: Ordinal) -> Ordinal {
  claim result.form() == :term(exponent.form(), 1, :zero)

  of_terms([Term { exponent, coefficient: Nat.from_u64(1) }])
}

// Returns the ordinal as a number, or none if it's infinite.
pub fn Ordinal.to_nat(self) -> Nat? {
  claim (result is not none) == @is_finite()
  claim if result is some(n) { @form() == forms.finite(n.value()) }

  if @is_zero() { return Nat.zero() }
  if @is_finite() { @coefficient(0) } else { none }
}

// Returns the ordinal as an Int, or none if it's infinite or too large for one.
pub fn Ordinal.to_int(self) -> Int? {
  claim (result is none) == is_less(forms.finite(Int.max_value()), @form())
  claim if result is some(n) { n >= 0 and @form() == forms.finite(n) }

  (try @to_nat()).to_integer().to_int()
}
