// Limits the work of measuring and checking.
//
// A limit on the size of each value wouldn't be enough, since a short text can ask for a great many
// values that are each just under it.

part of ordinals

// The answer is too large to work out in `max_work` steps. That says nothing about whether the
// rules would pass.
pub data TooMuchWork { max_work: Size }

TooMuchWork is Shown {
  fn text(self) -> Text {
    "the answer is too large to work out within max_work, which is {@max_work}"
  }
}

// A step is about the work of adding or multiplying two 64-bit words.
pub const default_max_work = 2_000_000_000

// What it costs to visit a label or a part of a formula, however small its value is.
const steps_per_visit = 128

// What a term, a list of terms or a polynomial counts as, apart from its digits.
const words_per_term = 32

// JavaScript may keep each 64 bits of a number as an object of its own.
const held_words_per_limb = 4

// This keeps a default call within a 2 GB heap in JavaScript, where each word that's counted takes
// up to 11 bytes. test/memory.stet tries it.
const steps_per_held_word = 16

// `held` counts the words that the call has built and is still using.
type Budget { max_work: Size, spent: Size = 0, held: Size = 0 }

fn Budget.spend(edit self, steps: Natural, words: Size = 0) fails TooMuchWork {
  if steps > @max_work - @spent - (@held + words) * steps_per_held_word {
    fail TooMuchWork { max_work: @max_work }
  }

  @spent += steps
  @held += words
}

// Of all that was made since `held` was `since`, only this many words are still in use.
fn Budget.keep_only(edit self, words: Size, since: Size) fails TooMuchWork {
  @held = since
  @spend(0, words)
}

fn Budget.release(edit self, words: Size) {
  @held = Size.of(@held - words) else panic("only what's held is released")
}

// A value is only paid for once it's built, so first see that there's room for about this many
// words.
fn Budget.check_room(edit self, words: Size) fails TooMuchWork {
  @spend(0, words)
  @release(words)
}

// Pays for making an ordinal, and for holding this many of its top levels. Parts that share memory
// count each time, since comparing or printing it visits them each time.
fn Budget.pay_for(edit self, ordinal: Ordinal, built_levels: Size) fails TooMuchWork {
  var sum = ordinal, levels = built_levels, pending = List<(Ordinal, Size)>()
  loop {
    if levels > 0 { @spend(0, words_per_term) }
    for at, term in sum.outline() {
      limbs = term.coefficient.bit_length() / 64
      held = if levels > 0 { words_per_term + limbs * held_words_per_limb } else { 0 }
      @spend(words_per_term + limbs, held)
      exponent = sum.exponent(at)
      if not exponent.is_zero() { pending.push((exponent, max(levels - 1, 0))) }
    }

    (sum, levels) = pending.pop() else return
  }
}

// Pays in advance for multiplying values of these sizes, which takes each word by each. One term's
// worth is free, since multiplying by a small number costs no more than the answer does to make.
fn Budget.pay_for_product(edit self, a: Size, b: Size) fails TooMuchWork {
  steps = max(a - words_per_term, 0).checked_mul(max(b - words_per_term, 0))
  @spend(steps else fail TooMuchWork { max_work: @max_work })
}
