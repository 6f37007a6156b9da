// The laws that the package's users rely on, each about the functions that they call. This file is
// only here for its proofs.

import ./ordinals { Ordinal }
import ./theory/forms

// Any two ordinals compare one way, and `compare` calls them equal only if they're `==`.
pub proof fn comparison_is_total(a: Ordinal, b: Ordinal) {
  claim a.compare(b) == -b.compare(a)
  claim (a.compare(b) == 0) == (a == b)

  a.equals_by_form(b)
  forms.order_is_total(a.form(), b.form())
}

pub proof fn comparison_is_transitive(a: Ordinal, b: Ordinal, c: Ordinal) {
  claim if a.is_less_than(b) and b.is_less_than(c) { a.is_less_than(c) }

  forms.order_is_transitive(a.form(), b.form(), c.form())
}
