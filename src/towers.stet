// Stores a deep ordinal so that it's shallow in memory.
//
// `==` and hashing are built in, and recurse as deeply as a value is stored. JavaScript and Wasm
// only have stack for a thousand levels or so, and a package can't set a lower limit for them
// unless its users trust it with all their rights. So a long path of exponents is taken out of the
// ordinal's terms, and kept in balanced trees.
//
// An ordinal's rank is one more than its exponents' highest. But from `min_tower_rank` up, if just
// one exponent has that rank, the sum goes onto that exponent's tower, and keeps its rank. So each
// further rank needs two exponents that tie, and a text that's twice as long.

part of ordinals

// An ordinal that's shallower than this has no tower, so its terms never have to be rebuilt.
const min_tower_rank = 100

// A sum that lacks the exponent of its term at `gap`, and has 0 in its place.
type Level { terms: List<Term>, gap: Size } where gap < terms.size
  claim @terms[@gap].exponent.sum.size == 0

// A stack of levels, each of which is the missing exponent of the one before it. This is known as a
// skew binary list.
type Tower { first: Frozen<Block>, rest: Frozen<Tower>? }
  // The blocks get taller, except that the first two may tie. So there's one shape for each size.
  claim if @rest is some(next) { @first.height <= next.first.height and not next.has_tie() }

// A level, followed by those of two lower blocks.
type Block { height: Size, level: Level, halves: (Frozen<Block>, Frozen<Block>)? }
  claim if @halves is some((first, second)) {
    first.height == @height - 1 and second.height == @height - 1
  } else {
    @height == 0
  }

Level is Equal
Tower is Equal
Block is Equal

// The only place that makes a new Ordinal.
fn of_terms(take terms: List<Term>) -> Ordinal {
  proved require is_normal(form_of(terms))
  claim result.form() == form_of(old terms)
  decreases terms.size

  (rank, gap) = find_gap(terms)
  at = gap else return Ordinal { rank: above(rank), tower: none, sum: Frozen.of(terms) }
  inner = replace(edit terms[at].exponent, of_terms([]))
  proof filling(terms, at, inner.form(), old terms)
  Ordinal { ..inner, tower: Frozen.of(pushed(Level { terms, gap: at }, inner.tower)) }
}

// Returns the exponents' highest rank, and the position of any whose tower this sum belongs on.
fn find_gap(terms: [Term]) -> (Size, Size?) {
  claim result.0 == top_rank(terms)
  claim if result.1 is some(at) { is_gap(terms, at) } else { not has_gap(terms) }

  var rank: Size = 0, first: Size = 0, last: Size = 0
  for at, term in terms {
    invariant rank == top_rank(terms[..at])
    invariant rank == 0
      or (first <= last < at
        and terms[first].exponent.rank == rank
        and terms[last].exponent.rank == rank)

    if term.exponent.rank > rank { first = at }
    if term.exponent.rank >= rank { last = at }
    rank = max(rank, term.exponent.rank)
  }

  (rank, if rank >= min_tower_rank and first == last { some(first) } else { none })
}

// The terms as they're stored. If there's a tower, one of them has 0 in place of its exponent, so
// only src/terms.stet and its proofs may use this.
fn Ordinal.terms_with_gap(self) -> [Term] {
  if @tower is some(tower) { tower.first.level.terms } else { @sum.value }
}

fn pushed(take level: Level, tower: Frozen<Tower>?) -> Tower {
  if tower is some(Tower { first, rest: some(next) }) and first.height == next.first.height {
    block = Block { height: above(first.height), level, halves: (first, next.first) }
    return Tower { first: Frozen.of(block), rest: next.rest }
  }

  Tower { first: Frozen.of(Block { height: 0, level, halves: none }), rest: tower }
}

fn Tower.popped(self) -> Frozen<Tower>? {
  (first, second) = @first.halves else return @rest
  Frozen.of(Tower { first, rest: Frozen.of(Tower { first: second, rest: @rest }) })
}

fn above(count: Size) -> Size {
  Size.of(count + 1) else panic("each rank and height takes memory, so none reaches 2^56")
}

spec fn Tower.has_tie(self) -> Bool { @rest is some(next) and next.first.height == @first.height }

spec fn top_rank(terms: [Term]) -> Int {
  claim result >= 0 and every term in terms { term.exponent.rank <= result }

  last = terms.last() else return 0
  max(top_rank(terms[..terms.size - 1]), last.exponent.rank)
}

spec fn is_gap(terms: [Term], at: Int) -> Bool {
  0 <= at < terms.size
    and terms[at].exponent.rank >= min_tower_rank
    and every other in 0..terms.size {
      other == at or terms[other].exponent.rank < terms[at].exponent.rank
    }
}

spec fn has_gap(terms: [Term]) -> Bool {
  any at in 0..terms.size { is_gap(terms, at) }
}

// Whether every exponent that the tower holds has a lower rank.
spec fn Tower.is_below(self, rank: Int) -> Bool {
  @first.is_below(rank) and if @rest is some(next) { next.is_below(rank) } else { true }
}

spec fn Block.is_below(self, rank: Int) -> Bool {
  (every term in @level.terms { term.exponent.rank < rank })
    and if @halves is some((first, second)) {
      first.is_below(rank) and second.is_below(rank)
    } else {
      true
    }
}

// The form that the tower's levels make, if `inner` is the exponent that the last one lacks.
spec fn under(tower: Frozen<Tower>?, inner: Form) -> Form {
  if tower is some(Tower { first, rest }) { first.around(under(rest, inner)) } else { inner }
}

spec fn Block.around(self, inner: Form) -> Form {
  filler = if @halves is some((first, second)) { first.around(second.around(inner)) } else { inner }
  filled(@level.terms, @level.gap, filler)
}

spec fn filled(terms: [Term], gap: Int, filler: Form) -> Form {
  if terms.size == 0 { return :zero }
  exponent = if gap == 0 { filler } else { terms[0].exponent.form() }
  :term(exponent, terms[0].coefficient.value(), filled(terms[1..], gap - 1, filler))
}

proof fn filling(outline: [Term], gap: Int, filler: Form, terms: [Term]) {
  require terms.size == outline.size
  require every at in 0..terms.size {
    terms[at].coefficient == outline[at].coefficient
      and terms[at].exponent.form() == if at == gap { filler } else { outline[at].exponent.form() }
  }

  claim filled(outline, gap, filler) == form_of(terms)

  if terms.size > 0 { filling(outline[1..], gap - 1, filler, terms[1..]) }
}

proof fn filler_is_normal(terms: [Term], gap: Int, filler: Form) {
  require 0 <= gap < terms.size, is_normal(filled(terms, gap, filler))
  claim is_normal(filler)

  if gap > 0 { filler_is_normal(terms[1..], gap - 1, filler) }
}
