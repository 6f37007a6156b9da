// Builds a power a term at a time, so that one with too much length is refused before it fills
// memory.

part of ordinals

// Whatever is written in under a million bytes has no more length than this.
const always_allowed_length = 1_000_000

// The first terms of an ordinal, and how much more length `max_size` has room for.
type Draft { terms: List<Term>, room: Natural, max_size: Size }
  claim @room == sizes.max_length(@max_size) - length_of(@terms)

fn Draft.new(max_size: Size) -> Draft {
  Draft { terms: [], room: max(2 * max_size, always_allowed_length), max_size }
}

fn Draft.push(edit self, take term: Term) fails TooLarge {
  claim fails == (length((old term).before(:zero)) > old @room)
  claim @max_size == old @max_size and if succeeds { identical(@terms, old @terms + [old term]) }
  claim if fails TooLarge { max_size } { max_size == @max_size }

  room = term.room_after(@room) else fail TooLarge { max_size: @max_size }
  @room = room
  @terms.push(term)
}

// Adds the terms that `factor`'s infinite ones make in `front` times `factor`. Those depend only on
// `lead`, which is `front`'s first exponent, so `front` needn't be built.
fn Draft.push_product(edit self, front: ProofOnly<Form>, lead: Ordinal, factor: Ordinal)
    fails TooLarge {
  spec whole = followed_by(old @terms, times(front, factor.form()))

  proved require front is :term(first, _, _) and first == lead.form()

  claim @max_size == old @max_size
  claim if succeeds {
    whole == followed_by(@terms, times(front, finite_part(factor.form())))
  }

  claim if fails TooLarge { max_size } {
    max_size == @max_size and length(whole) > sizes.max_length(max_size)
  }

  proof factor.split_at(0)
  for at, term in factor.terms() {
    invariant whole == followed_by(@terms, times(front, factor.tail(at)))
    invariant finite_part(factor.form()) == finite_part(factor.tail(at))

    proof factor.split_at(at)
    if term.exponent.is_zero() { return }
    product = Term { exponent: lead.add(term.exponent), coefficient: term.coefficient }
    proof pushing(@terms, product, times(front, factor.tail(at + 1)))
    proof lengths_add(@terms, times(front, factor.tail(at)))
    @push(product)
  }
}

fn Draft.finish(take self) -> Ordinal {
  spec whole = followed_by((old self).terms, :zero)

  proved require is_normal(followed_by(@terms, :zero))

  claim result.form() == whole and length(whole) <= sizes.max_length((old self).max_size)

  proof joining(@terms, [])
  proof lengths_add(@terms, :zero)
  of_terms(take @terms)
}

fn Draft.finish_with(take self, take last: Term) -> Ordinal fails TooLarge {
  spec whole = followed_by((old self).terms, (old last).before(:zero))

  proved require is_normal(followed_by(@terms, last.before(:zero)))

  claim fails == (length(whole) > sizes.max_length((old self).max_size))
  claim if succeeds { result.form() == whole }
  claim if fails TooLarge { max_size } { max_size == (old self).max_size }

  proof pushing(@terms, last, :zero)
  proof lengths_add(@terms, last.before(:zero))
  @push(last)
  @finish()
}

// Takes this term's length from `room`, or returns none as soon as that runs out.
fn Term.room_after(self, room: Natural) -> Natural? {
  spec needed = length(@before(:zero))

  claim if result is some(spare) { spare == room - needed } else { needed > room }

  var spare = room - 1 - @coefficient.bit_length() / 64
  var pending: List<Ordinal> = [@exponent]
  while spare >= 0 {
    invariant spare - pending.sum(sum => length(sum.form())) == room - needed
    decreases spare + pending.size

    sum = pending.pop() else return spare
    proof sum.split_at(0)
    for at in 0..sum.term_count() {
      invariant spare - pending.sum(other => length(other.form())) - length(sum.tail(at))
        == room - needed

      proof sum.split_at(at)
      pending.push(sum.exponent(at))
      spare -= 1 + sum.coefficient(at).bit_length() / 64
      if spare < 0 { return none }
    }
  }

  none
}

spec fn length_of(terms: [Term]) -> Int { terms.sum(term => length(term.before(:zero))) }

proof fn lengths_add(terms: [Term], rest: Form) {
  claim length(followed_by(terms, rest)) == length_of(terms) + length(rest)

  if terms.size > 0 { lengths_add(terms[1..], rest) }
}
