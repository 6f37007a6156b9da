// Writes an ordinal in its one written form, and reads that back.

part of ordinals

// Says what's wrong with a text, and where.
pub type ParseError = scan.ParseError

// Comparing and printing recurse into exponents, so text from outside could otherwise nest them
// deeply enough to overflow the stack.
pub const default_max_depth = 1000

const digits = ascii_set("0123456789")

// JSON and other formats hold an ordinal as its written form.
pub Ordinal is Shown, FromText {
  misfit = "must be an ordinal, such as w^2*3 + 1"

  fn text(self) -> Text {
    claim result == written(@form())

    var out = ""
    write_sum(edit out, self)
    out
  }

  fn read(text: Str) -> Ordinal? {
    claim (result is none) == (meaning(text, default_max_depth) is none)
    claim if result is some(ordinal) { meaning(text, default_max_depth) == some(ordinal.form()) }

    parse(text) catch _ { return none }
  }

  fn read_saved(text: Str) -> Ordinal? {
    claim (result is none) == (meaning(text, system.no_limit) is none)
    claim if result is some(ordinal) { meaning(text, system.no_limit) == some(ordinal.form()) }

    parse(text, system.no_limit) catch _ { return none }
  }
}

fn write_sum(edit out: Text, ordinal: Ordinal) {
  claim out == old out + written(ordinal.form())

  if ordinal.is_zero() { out.add("0") }
  for at, term in ordinal.terms() {
    invariant if at == 0 and not ordinal.is_zero() {
      out == old out
    } else {
      out + written_rest(ordinal.tail(at)) == old out + written(ordinal.form())
    }

    if at > 0 { out.add(" + ") }
    write_term(edit out, term)
  }
}

fn write_term(edit out: Text, term: Term) {
  claim out == old out + writing.written_term(term.exponent.form(), term.coefficient.value())

  if term.exponent.is_zero() {
    out.add(term.coefficient.decimal())
  } else {
    write_power(edit out, term.exponent)
    if term.coefficient.to_u64() != 1 { out.add("*{term.coefficient}") }
  }
}

fn write_power(edit out: Text, exponent: Ordinal) {
  claim out == old out + "w" + written_exponent(exponent.form())

  prove every other: Ordinal { (exponent == other) == (exponent.form() == other.form()) } by {
    exponent.equals_by_form(other)
  }

  if exponent.to_int() == 1 {
    out.add("w")
  } else if exponent.is_finite() or exponent == Ordinal.omega() {
    out.add("w^")
    write_sum(edit out, exponent)
  } else {
    out.add("w^(")
    write_sum(edit out, exponent)
    out.add(")")
  }
}

// Reads a normal form, such as "w^(w + 1)*2 + w + 5". Spaces are optional, ω may stand for w and ·
// for *, and w^w^2 means w^(w^2). It fails if exponents are nested more than `max_depth` deep.
pub fn parse(text: Str, max_depth: Size = default_max_depth) -> Ordinal fails ParseError {
  claim meaning(text, max_depth) == if succeeds { some(result.form()) } else { none }

  var reader = Reader { input: scan.new(text), max_depth }
  ordinal = reader.sum(0)
  reader.input.expect_end()
  ordinal
}

// Each method's `depth` is the number of exponents that it's inside. Its claims say that it follows
// its rule of the grammar in theory/reading.stet.
type Reader { input: scan.Scanner, max_depth: Size }
  claim skips_only_spaces(@input)

// allow(deep-input): `exponent` fails at `max_depth`, which the caller chooses.
fn Reader.sum(edit self, depth: Size) -> Ordinal fails ParseError {
  spec levels = old @max_depth - depth
  spec whole = read_sum((old self).unread(), levels, none)

  claim whole == if succeeds { some(result.reading(@unread())) } else { none }
  claim terminates
  claim @max_depth == old @max_depth and @input.remaining() <= (old self).input.remaining()
  decreases (@max_depth - depth, 2)

  var terms = List<Term>()
  loop {
    // This is why the result is in normal form.
    invariant are_falling(terms)
    invariant whole == sum_after(terms, @unread(), levels)
    invariant @input.remaining() <= (old self).input.remaining()
    decreases @input.remaining()

    spec text = @unread()
    _ = @input.skip_to_token()
    prove @unread() == text
    start = @input.offset()
    term = @term(depth)
    proof reading_a_term(terms, term, text, @unread(), levels)
    if not term.coefficient.is_zero() {
      // To add these up would silently drop a term, since w + w^2 is just w^2.
      if terms.last() is some(last) and not term.exponent.is_less_than(last.exponent) {
        fail @input.error_at(start, "each term needs a smaller exponent than the one before it")
      }

      terms.push(term)
    }

    if not @eat("+") { break }
  }

  proof falling_is_normal(terms)
  of_terms(terms)
}

fn Reader.term(edit self, depth: Size) -> Term fails ParseError {
  claim read_term((old self).unread(), @max_depth - depth)
    == if succeeds { some(result.reading(@unread())) } else { none }
  claim @max_depth == old @max_depth and @input.remaining() <= (old self).input.remaining()
  decreases (@max_depth - depth, 1)

  if not @eat_omega() {
    return Term { exponent: Ordinal.zero(), coefficient: @number("expected a number or w") }
  }

  exponent = @exponent(depth)
  has_coefficient = @eat("*") or @eat("·")
  coefficient = if has_coefficient { @number("expected a number") } else { Nat.from_u64(1) }
  Term { exponent, coefficient }
}

// Reads the exponent of the w that was just read, which is 1 if none is written.
fn Reader.exponent(edit self, depth: Size) -> Ordinal fails ParseError {
  claim read_exponent((old self).unread(), @max_depth - depth)
    == if succeeds { some(result.reading(@unread())) } else { none }
  claim @max_depth == old @max_depth and @input.remaining() <= (old self).input.remaining()
  decreases (@max_depth - depth, 0)

  if not @eat("^") { return Ordinal.one() }
  if depth >= @max_depth {
    fail @input.error("exponents are nested deeper than max_depth, which is {@max_depth}")
  }

  if @eat_omega() { return Ordinal.omega_to(@exponent(depth + 1)) }
  if not @eat("(") {
    return Ordinal.from_nat(@number("expected a number, w or ("))
  }

  exponent = @sum(depth + 1)
  @expect_token(")")
  exponent
}

fn Reader.eat_omega(edit self) -> Bool { @eat("w") or @eat("ω") }

fn Reader.number(edit self, if_missing: Str) -> Nat fails ParseError {
  claim read_number((old self).unread())
    == if succeeds {
      some(NumberReading { value: result.value(), rest: @unread() })
    } else {
      none
    }

  Nat.parse_decimal(@input.eat_word(digits), system.no_limit) else fail @input.error(if_missing)
}

fn Reader.eat(edit self, token: Str) -> Bool {
  claim reading.after((old self).unread(), token) == if result { some(@unread()) } else { none }
  claim result or @unread() == (old self).unread()

  @input.eat_token(token)
}

fn Reader.expect_token(edit self, token: Str) fails ParseError {
  claim reading.after((old self).unread(), token) == if succeeds { some(@unread()) } else { none }

  @input.expect_token(token)
}
