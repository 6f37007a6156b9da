// Writes an ordinal in its one written form, and reads that back.

part of ordinals

// Says what's wrong with a text, and where.
pub type ParseError = scan.ParseError

// It's the same on every target, since comparing, printing and hashing need little stack.
pub const default_max_depth = 100_000

const digits = ascii_set("0123456789")

// JSON and other formats hold an ordinal as its written form.
pub Ordinal is Shown, FromText {
  // A format has just this one message for whatever `read` refuses.
  misfit = "must be an ordinal, such as w^2*3 + 1, with exponents nested at most 100000 deep"

  fn text(self) -> Text {
    claim result == written(@form())

    var out = ""
    write_sum(edit out, self)
    out
  }

  fn read(text: Str) -> Ordinal? {
    claim (result is none) == (meaning(text, default_max_depth) is none)
    claim if result is some(ordinal) { meaning(text, default_max_depth) == some(ordinal.form()) }

    parse(text) catch _ { return none }
  }

  fn read_saved(text: Str) -> Ordinal? {
    claim (result is none) == (meaning(text, system.no_limit) is none)
    claim if result is some(ordinal) { meaning(text, system.no_limit) == some(ordinal.form()) }

    parse(text, system.no_limit) catch _ { return none }
  }
}

// Reads a normal form, such as "w^(w + 1)*2 + w + 5". Spaces are optional, ω may stand for w and ·
// for *, and w^w^2 means w^(w^2). It fails if exponents are nested more than `max_depth` deep.
pub fn parse(text: Str, max_depth: Size = default_max_depth) -> Ordinal fails ParseError {
  claim meaning(text, max_depth) == if succeeds { some(result.form()) } else { none }
  claim terminates

  var reader = Reader { input: scan.new(text), max_depth, open: [] }
  var next = Next.term(Sum { terms: [] })
  loop {
    invariant reader.outcome(next) == read_sum(reading.trimmed(text), max_depth, none)
    invariant if next is :exponent { reader.open.size > 0 }
    decreases (reader.input.remaining(), reader.open.size, if next is :close(_) { 0 } else { 1 })

    next = match take next {
      :term(sum) => reader.begin_term(sum)
      :exponent => reader.begin_exponent()
      :close(ordinal) => {
        if reader.open.is_empty() {
          reader.input.expect_end()
          return ordinal
        }

        reader.close_power(ordinal)
      }
    }
  }
}

// `open` has each w whose exponent isn't finished, outermost first. A reader that recursed instead
// would run out of stack on ordinals that the writer can save.
//
// Each step claims that it leaves the `outcome` as it was, and only fails if that's none. So
// together they follow the grammar in theory/reading.stet.
type Reader { input: scan.Scanner, max_depth: Size, open: List<OpenPower> }
  claim skips_only_spaces(@input)

// A w either begins a term of a sum, at an offset in the text, or is the exponent of another w.
type OpenPower = in_sum(Sum, Size) | bare

// What the reader does next. `close` has a finished exponent, or the answer if no w is open.
type Next = term(Sum) | exponent | close(Ordinal)

// The terms of a sum that have been read so far.
type Sum { terms: List<Term> }
  // This is why the result is in normal form.
  claim are_falling(@terms)

// Reads a term that's a number, or the w that begins any other.
fn Reader.begin_term(edit self, take sum: Sum) -> Next fails ParseError {
  claim (old self).outcome(:term(old sum)) == if succeeds { @outcome(result) } else { none }
  claim if succeeds { @input.remaining() < (old self).input.remaining() }

  spec text = @unread()
  _ = @input.skip_to_token()
  prove @unread() == text
  start = @input.offset()
  if @eat_omega() {
    @open.push(:in_sum(sum, start))
    return :exponent
  }

  coefficient = @number("expected a number or w")
  @end_term(sum, Term { exponent: Ordinal.zero(), coefficient }, start)
}

// Starts on the exponent of the w that was just read, which is 1 if none is written.
fn Reader.begin_exponent(edit self) -> Next fails ParseError {
  proved require @open.size > 0
  claim (old self).outcome(:exponent) == if succeeds { @outcome(result) } else { none }
  claim if succeeds {
    @input.remaining() < (old self).input.remaining()
      or (result is :close(_)
        and @input.remaining() == (old self).input.remaining()
        and @open.size == old @open.size)
  }

  if not @eat("^") { return :close(Ordinal.one()) }
  if @open.size > @max_depth {
    fail @input.error("exponents are nested deeper than max_depth, which is {@max_depth}")
  }

  if @eat_omega() {
    @open.push(:bare)
    return :exponent
  }

  if @eat("(") { return :term(Sum { terms: [] }) }
  :close(Ordinal.from_nat(@number("expected a number, w or (")))
}

// Gives the innermost open w its exponent.
fn Reader.close_power(edit self, exponent: Ordinal) -> Next fails ParseError {
  proved require @open.size > 0
  claim (old self).outcome(:close(exponent)) == if succeeds { @outcome(result) } else { none }
  claim @input.remaining() <= (old self).input.remaining() and @open.size < old @open.size

  power = @open.pop() else never
  :in_sum(sum, start) = take power else return :close(Ordinal.omega_to(exponent))
  has_coefficient = @eat("*") or @eat("·")
  coefficient = if has_coefficient { @number("expected a number") } else { Nat.from_u64(1) }
  @end_term(sum, Term { exponent, coefficient }, start)
}

// Adds the term that began at `start` to its sum, and sees whether another follows.
fn Reader.end_term(edit self, take sum: Sum, take term: Term, start: Size) -> Next
    fails ParseError {
  claim finish_sum(
    old @open,
    sum_from((old sum).terms, (old term).reading((old self).unread()), (old self).levels()),
    @max_depth,
  ) == if succeeds { @outcome(result) } else { none }
  claim @input.remaining() <= (old self).input.remaining()

  proof reading_a_term(sum.terms, term, @unread(), @levels())
  var terms = take sum.terms
  if not term.coefficient.is_zero() {
    // To add these up would silently drop a term, since w + w^2 is just w^2.
    if terms.last() is some(last) and not term.exponent.is_less_than(last.exponent) {
      fail @input.error_at(start, "each term needs a smaller exponent than the one before it")
    }

    terms.push(term)
  }

  if @eat("+") { return :term(Sum { terms }) }
  if not @open.is_empty() { @expect_token(")") }
  proof falling_is_normal(terms)
  :close(of_terms(terms))
}

fn Reader.eat_omega(edit self) -> Bool { @eat("w") or @eat("ω") }

fn Reader.number(edit self, if_missing: Str) -> Nat fails ParseError {
  claim read_number((old self).unread())
    == if succeeds {
      some(NumberReading { value: result.value(), rest: @unread() })
    } else {
      none
    }

  Nat.parse_decimal(@input.eat_word(digits), system.no_limit) else fail @input.error(if_missing)
}

fn Reader.eat(edit self, token: Str) -> Bool {
  claim reading.after((old self).unread(), token) == if result { some(@unread()) } else { none }
  claim result or @unread() == (old self).unread()

  @input.eat_token(token)
}

fn Reader.expect_token(edit self, token: Str) fails ParseError {
  claim reading.after((old self).unread(), token) == if succeeds { some(@unread()) } else { none }

  @input.expect_token(token)
}
