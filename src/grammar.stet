// Ties the reader's state to the grammar that its claims speak of.

part of ordinals

// A Scanner keeps its comment syntax private, so this compares it with one that has none.
spec fn skips_only_spaces(input: scan.Scanner) -> Bool {
  opaque
  identical(input, scanner_at(input.text, input.offset()))
}

fn scanner_at(text: Str, offset: Size) -> scan.Scanner {
  var input = scan.new(text)
  _ = input.eat(text.first_bytes(offset))
  input
}

spec fn Reader.unread(self) -> [u8] { reading.trimmed(@input.rest) }

spec fn Ordinal.reading(self, rest: [u8]) -> Reading { Reading { form: @form(), rest } }

spec fn Term.reading(self, rest: [u8]) -> TermReading {
  TermReading { exponent: @exponent.form(), coefficient: @coefficient.value(), rest }
}

// How many more exponents may be nested in a term that begins here.
spec fn Reader.levels(self) -> Int { @max_depth - @open.size }

// What the grammar makes of the whole text, given all that has been read so far.
spec fn Reader.outcome(self, next: Next) -> Reading? {
  match next {
    :term(sum) => finish_sum(@open, sum_after(sum.terms, @unread(), @levels()), @max_depth)
    :exponent => finish_exponent(@open, read_exponent(@unread(), @levels() + 1), @max_depth)
    :close(ordinal) => finish_exponent(@open, some(ordinal.reading(@unread())), @max_depth)
  }
}

// Goes on from the innermost sum to the end of the outermost.
spec fn finish_sum(open: [OpenPower], found: Reading?, max_depth: Int) -> Reading? {
  decreases (open.size, 1)

  sum = try found
  if open.size == 0 { return sum }
  finish_exponent(
    open,
    some(Reading { form: sum.form, rest: try reading.after(sum.rest, ")") }),
    max_depth,
  )
}

// Goes on from the innermost open w's exponent to the end of the outermost sum.
spec fn finish_exponent(open: [OpenPower], found: Reading?, max_depth: Int) -> Reading? {
  decreases (open.size, 0)

  exponent = try found
  power = open.last() else return exponent
  outer = open[..open.size - 1]
  :in_sum(sum, _) = power else return finish_exponent(
    outer,
    some(Reading { form: forms.omega_to(exponent.form), rest: exponent.rest }),
    max_depth,
  )

  coefficient = try reading.read_coefficient(exponent.rest)
  term = TermReading {
    exponent: exponent.form,
    coefficient: coefficient.value,
    rest: coefficient.rest,
  }

  finish_sum(outer, sum_from(sum.terms, term, max_depth - outer.size), max_depth)
}

// The sum that begins with these terms, and goes on with those that the text begins with.
spec fn sum_after(terms: [Term], text: [u8], levels: Int) -> Reading? {
  opaque

  claim if terms.size == 0 { result == read_sum(text, levels, none) }
  claim result
    == if read_term(text, levels) is some(term) { sum_from(terms, term, levels) } else { none }

  others = try read_sum(text, levels, last_exponent(terms))
  Reading { form: followed_by(terms, others.form), rest: others.rest }
}

// The same, where the next term has been read.
spec fn sum_from(terms: [Term], term: TermReading, levels: Int) -> Reading? {
  opaque

  bound = last_exponent(terms)
  is_kept = term.coefficient != 0
  if is_kept and bound is some(last) and not is_less(term.exponent, last) { return none }
  others = if reading.after(term.rest, "+") is some(next) {
    try read_sum(next, levels, if is_kept { some(term.exponent) } else { bound })
  } else {
    Reading { form: :zero, rest: term.rest }
  }

  form: Form = if is_kept {
    :term(term.exponent, term.coefficient, others.form)
  } else {
    others.form
  }

  Reading { form: followed_by(terms, form), rest: others.rest }
}

spec fn last_exponent(terms: [Term]) -> Form? { (try terms.last()).exponent.form() }

// What one more term does to a sum.
proof fn reading_a_term(terms: [Term], term: Term, rest: [u8], levels: Int) {
  spec is_kept = term.coefficient.value() != 0
  spec kept = if is_kept { terms + [term] } else { terms }
  spec whole = sum_from(terms, term.reading(rest), levels)

  claim if is_kept
      and terms.last() is some(last)
      and not is_less(term.exponent.form(), last.exponent.form()) {
    whole is none
  } else if reading.after(rest, "+") is some(next) {
    whole == sum_after(kept, next, levels)
  } else {
    whole == some(Reading { form: form_of(kept), rest })
  }

  joining(kept, [])
  pushing(terms, term, :zero)
  prove form_of(kept) == followed_by(kept, :zero)
  prove form_of(kept) == followed_by(terms, if is_kept { term.before(:zero) } else { :zero })
  prove if reading.after(rest, "+") is none and whole is some(sum) {
    sum.form == followed_by(terms, if is_kept { term.before(:zero) } else { :zero })
  }

  prove last_exponent(terms + [term]) == some(term.exponent.form())
  prove every others: Form {
    followed_by(terms + [term], others) == followed_by(terms, term.before(others))
  }
}
