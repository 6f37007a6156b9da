// Limits the work of measuring and checking.
//
// A limit on the size of each value wouldn't be enough, since a short text can ask for a great many
// values that are each just under it.
//
// Steps are spent for good, while memory only counts as long as it's held. A Polynomial holds its
// memory from when it's made, and the function that asked for it has to pass it on or `free` it.

part of ordinals

// The answer is too large to work out in `max_work` steps. That says nothing about whether the
// rules would pass.
pub data TooMuchWork { max_work: Size }

TooMuchWork is Shown {
  fn text(self) -> Text {
    "the answer is too large to work out within max_work, which is {@max_work}"
  }
}

// A step is about the work of adding or multiplying two 64-bit words.
pub const default_max_work = 2_000_000_000

// What it costs to visit a label or a part of a formula, however small its value is.
const steps_per_visit = 128

// What it costs to make a term, apart from its digits.
const steps_per_term = 32

// The memory that a term, a list of terms or a polynomial counts as, apart from its digits.
const words_per_term = 32

// JavaScript may keep each 64 bits of a number as an object of its own.
const held_words_per_limb = 4

// This keeps a default call within a 2 GB heap in JavaScript, where each word that's counted takes
// up to 11 bytes. test/memory.stet tries it.
const steps_per_held_word = 16

// `spent` counts steps, and `held` counts the words that the call has built and is still using.
type Budget { max_work: Size, spent: Size = 0, held: Size = 0 }

// The steps that a value took to make, and the words of memory that it holds.
type Cost { steps: Size = 0, words: Size = 0 }

// How much of an ordinal this call may have built. A sum builds terms, and a product builds their
// exponents' terms too. All below that is shared with the measure's constants, so it's never held.
type Built = nothing | terms | exponents

fn Built.in_exponents(self) -> Built {
  if self is :exponents { :terms } else { :nothing }
}

// This is the limit, and the one place where memory is weighed against steps.
fn Budget.check_affordable(self, steps: Natural, words: Natural) fails TooMuchWork {
  require words <= 1 << 57

  if steps > @max_work - @spent - (@held + words) * steps_per_held_word {
    fail TooMuchWork { max_work: @max_work }
  }
}

fn Budget.spend(edit self, steps: Natural) fails TooMuchWork {
  @check_affordable(steps, words: 0)
  @spent += steps
}

// Fails unless this many more words could be held.
fn Budget.check_room(self, words: Size) fails TooMuchWork { @check_affordable(steps: 0, words) }

fn Budget.hold(edit self, words: Size) fails TooMuchWork {
  @check_room(words)
  @held += words
}

fn Budget.free(edit self, cost: Cost) {
  @held = Size.of(@held - cost.words) else panic("a value is only freed once")
}

// Returns `earlier` plus the cost of making an ordinal and holding what was built of it. Parts that
// share memory count each time, since comparing or printing it visits them each time. So there may
// be no end of them, and this fails as soon as the total is more than could be paid.
fn Budget.price(self, earlier: Cost, ordinal: Ordinal, built: Built) -> Cost fails TooMuchWork {
  var steps: Natural = earlier.steps, words: Natural = earlier.words
  var sum = ordinal, built_in_sum = built, pending = List<(Ordinal, Built)>()
  loop {
    is_held = built_in_sum is not :nothing
    if is_held {
      words += words_per_term
      @check_affordable(steps, words)
    }

    for at in 0..sum.term_count() {
      limbs = sum.coefficient(at).bit_length() / 64
      steps += steps_per_term + limbs
      if is_held { words += words_per_term + limbs * held_words_per_limb }
      @check_affordable(steps, words)
      exponent = sum.exponent(at)
      if not exponent.is_zero() { pending.push((exponent, built_in_sum.in_exponents())) }
    }

    (sum, built_in_sum) = pending.pop() else return Cost { steps, words }
  }
}

// Pays in advance for multiplying two values, which takes each step of one by each of the other.
// One term's worth is free, since multiplying by a small number costs no more than making the
// answer.
fn Budget.pay_for_product(edit self, a: Cost, b: Cost) fails TooMuchWork {
  steps = max(a.steps - steps_per_term, 0).checked_mul(max(b.steps - steps_per_term, 0))
  @spend(steps else fail TooMuchWork { max_work: @max_work })
}
