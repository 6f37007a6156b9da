// Builds a power a term at a time, so that one that's too long is refused before it fills memory.

part of ordinals

// The first terms of an ordinal, and how much more length `max_size` has room for.
type Draft { terms: List<Term>, room: Natural, max_size: Size }
  claim @room == sizes.max_length(@max_size) - length_of(@terms)

fn Draft.new(max_size: Size) -> Draft {
  Draft { terms: [], room: max(2 * max_size, always_allowed_length), max_size }
}

fn Draft.push(edit self, take term: Term) fails TooLarge {
  claim fails == (length((old term).before(:zero)) > old @room)
  claim @max_size == old @max_size and if succeeds { identical(@terms, old @terms + [old term]) }
  claim if fails TooLarge { max_size } { max_size == @max_size }

  room = term.room_after(@room) else fail TooLarge { max_size: @max_size }
  @room = room
  @terms.push(term)
}

// Adds the terms that `right`'s infinite ones make in `left` times `right`. Those depend only on
// `lead`, which is `left`'s first exponent, so `left` needn't be built.
fn Draft.push_product(edit self, left: ProofOnly<Form>, lead: Ordinal, right: Ordinal)
    fails TooLarge {
  spec whole = followed_by(old @terms, times(left, right.form()))

  proved require left is :term(first, _, _) and first == lead.form()

  claim @max_size == old @max_size
  claim if succeeds {
    whole == followed_by(@terms, times(left, finite_part(right.form())))
  }

  claim if fails TooLarge { max_size } {
    max_size == @max_size and length(whole) > sizes.max_length(max_size)
  }

  proof right.split_at(0)
  for at, term in right.terms() {
    invariant whole == followed_by(@terms, times(left, right.tail(at)))
    invariant finite_part(right.form()) == finite_part(right.tail(at))

    proof right.split_at(at)
    if term.exponent.is_zero() { return }
    product = Term { exponent: lead.add(term.exponent), coefficient: term.coefficient }
    proof pushing(@terms, product, times(left, right.tail(at + 1)))
    proof lengths_add(@terms, times(left, right.tail(at)))
    @push(product)
  }
}

// Takes this term's length from `room`, or returns none as soon as that runs out.
fn Term.room_after(self, room: Natural) -> Natural? {
  spec needed = length(@before(:zero))

  claim if result is some(left) { left == room - needed } else { needed > room }

  var left = room - 1 - @coefficient.bit_length() / 64
  var pending: List<Ordinal> = [@exponent]
  while left >= 0 {
    invariant left - pending.sum(sum => length(sum.form())) == room - needed
    decreases left + pending.size

    sum = pending.pop() else return left
    proof sum.split_at(0)
    for at, term in sum.outline() {
      invariant left - pending.sum(other => length(other.form())) - length(sum.tail(at))
        == room - needed

      proof sum.split_at(at)
      left -= 1 + term.coefficient.bit_length() / 64
      if left < 0 { return none }
      pending.push(sum.exponent(at))
    }
  }

  none
}

spec fn length_of(terms: [Term]) -> Int { terms.sum(term => length(term.before(:zero))) }

proof fn lengths_add(terms: [Term], rest: Form) {
  claim length(followed_by(terms, rest)) == length_of(terms) + length(rest)

  if terms.size > 0 { lengths_add(terms[1..], rest) }
}
