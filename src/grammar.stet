// Ties the reader's state to the grammar that its claims speak of.

part of ordinals

// A Scanner keeps its comment syntax private, so this compares it with one that has none.
spec fn skips_only_spaces(input: scan.Scanner) -> Bool {
  opaque
  identical(input, scanner_at(input.text, input.offset()))
}

fn scanner_at(text: Str, offset: Size) -> scan.Scanner {
  var input = scan.new(text)
  _ = input.eat(text.first_bytes(offset))
  input
}

spec fn Reader.unread(self) -> [u8] { reading.trimmed(@input.rest) }

spec fn Ordinal.reading(self, rest: [u8]) -> Reading { Reading { form: @form(), rest } }

spec fn Term.reading(self, rest: [u8]) -> reading.TermReading {
  reading.TermReading { exponent: @exponent.form(), coefficient: @coefficient.value(), rest }
}

// The sum that begins with these terms, and goes on with those that the text begins with.
spec fn sum_after(terms: [Term], text: [u8], levels: Int) -> Reading? {
  opaque

  claim if terms.size == 0 { result == read_sum(text, levels, none) }

  others = try read_sum(text, levels, last_exponent(terms))
  Reading { form: followed_by(terms, others.form), rest: others.rest }
}

spec fn last_exponent(terms: [Term]) -> Form? { (try terms.last()).exponent.form() }

// One pass of the loop that reads a sum.
proof fn reading_a_term(terms: [Term], term: Term, text: [u8], rest: [u8], levels: Int) {
  spec is_kept = term.coefficient.value() != 0
  spec kept = if is_kept { terms + [term] } else { terms }

  require read_term(text, levels) == some(term.reading(rest))

  claim if is_kept
      and terms.last() is some(last)
      and not is_less(term.exponent.form(), last.exponent.form()) {
    sum_after(terms, text, levels) is none
  } else if reading.after(rest, "+") is some(next) {
    sum_after(terms, text, levels) == sum_after(kept, next, levels)
  } else {
    sum_after(terms, text, levels) == some(Reading { form: form_of(kept), rest })
  }

  joining(kept, [])
  prove last_exponent(terms + [term]) == some(term.exponent.form())
  prove every others: Form {
    followed_by(terms + [term], others) == followed_by(terms, term.before(others))
  } by {
    pushing(terms, term, others)
  }
}
