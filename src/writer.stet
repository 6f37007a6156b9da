// Writes an ordinal's text. It doesn't recurse, so no ordinal is too deep for the stack.

part of ordinals

// What's still to be written: a sum's terms from some position on, or a `)` and the coefficient
// that follows it.
type Unwritten = terms(Ordinal, Size) | closing(Nat)

fn write_sum(edit out: Text, ordinal: Ordinal) {
  claim out == old out + written(ordinal.form())

  var pending: List<Unwritten> = [:terms(ordinal, 0)]
  loop {
    invariant out + text_of(pending) == old out + written(ordinal.form())
    decreases steps_of(pending)

    part = pending.pop() else return
    match part {
      :terms(sum, at) => write_term(edit out, edit pending, sum, at)
      :closing(coefficient) => {
        out.add(")")
        write_coefficient(edit out, coefficient)
      }
    }
  }
}

// Writes the sum's term at `at` as far as any parenthesis, and adds all that follows to `pending`.
fn write_term(edit out: Text, edit pending: List<Unwritten>, sum: Ordinal, at: Size) {
  spec whole = Unwritten.terms(sum, at)

  claim out + text_of(pending) == old out + whole.spelling() + text_of(old pending)
  claim steps_of(pending) < whole.steps() + steps_of(old pending)

  if at == 0 and sum.is_zero() { out.add("0") }
  if at >= sum.term_count() { return }
  proof sum.split_at(at)
  exponent = sum.exponent(at)
  if at > 0 { out.add(" + ") }
  pending.push(:terms(sum, at + 1))
  if is_bare(exponent) {
    write_bare_term(edit out, exponent, sum.coefficient(at))
  } else {
    out.add("w^(")
    pending.push(:closing(sum.coefficient(at)))
    proof exponent.split_at(0)
    pending.push(:terms(exponent, 0))
  }
}

// A number or w needs no parentheses.
fn is_bare(exponent: Ordinal) -> Bool {
  claim result == writing.is_bare(exponent.form())

  if exponent.is_finite() { return true }
  exponent.term_count() == 1
    and exponent.coefficient(0).to_u64() == 1
    and exponent.exponent(0).to_int() == 1
}

fn write_bare_term(edit out: Text, exponent: Ordinal, coefficient: Nat) {
  proved require writing.is_bare(exponent.form())
  claim out == old out + writing.written_term(exponent.form(), coefficient.value())

  if exponent.is_zero() {
    out.add(coefficient.decimal())
    return
  }

  out.add("w")
  if exponent.to_nat() is some(number) {
    if number.to_u64() != 1 { out.add("^{number}") }
  } else {
    out.add("^w")
  }

  write_coefficient(edit out, coefficient)
}

fn write_coefficient(edit out: Text, coefficient: Nat) {
  claim out == old out + writing.written_coefficient(coefficient.value())

  if coefficient.to_u64() != 1 { out.add("*{coefficient}") }
}

spec fn Unwritten.spelling(self) -> [u8] {
  match self {
    :terms(sum, at) => if at == 0 { written(sum.form()) } else { written_rest(sum.tail(at)) }
    :closing(coefficient) => ")" + writing.written_coefficient(coefficient.value())
  }
}

// The last part is written first.
spec fn text_of(pending: [Unwritten]) -> [u8] {
  next = pending.last() else return ""
  next.spelling() + text_of(pending[..pending.size - 1])
}

// No part takes the writer more passes than this.
spec fn Unwritten.steps(self) -> Int {
  if self is :terms(sum, at) { 2 * forms.weight(sum.tail(at)) } else { 1 }
}

spec fn steps_of(pending: [Unwritten]) -> Int { pending.sum(part => part.steps()) }
