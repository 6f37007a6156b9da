import ordinals {
  InfinitePart, Natural, NotDescending, Ordinal, check_descent, from_bag, from_ordinal_tuple,
  from_tuple, parse,
}
import ./model { Plain, plain }
import ./samples { Digit, LargeSample, Sample }

fn tuple(parts: [Str]) -> Ordinal { from_ordinal_tuple(parts.map(part => parse(part))) }

test "finite parts of any size are the coefficients" {
  expect tuple([]).is_zero() and tuple(["0", "0"]).is_zero()
  expect tuple(["0", "0", "7"]) == parse("7")
  expect tuple(["2", "0", "5"]) == parse("w^2*2 + 5")
  expect tuple(["1", "18446744073709551616"]) == parse("w + 18446744073709551616")
  expect tuple(["18446744073709551616", "1"]) == parse("w*18446744073709551616 + 1")
}

test "a tuple of one part is that part" (sample: LargeSample) {
  expect tuple(["w^w + 1"]) == parse("w^w + 1")
  expect from_ordinal_tuple([sample.ordinal()]) == sample.ordinal()
}

test "an infinite first part is multiplied from the left" {
  expect tuple(["w", "3"]) == parse("w^2 + 3")
  expect tuple(["w + 1", "3"]) == parse("w^2 + w + 3")
  expect tuple(["w^2*3 + w + 4", "1", "2"]) == parse("w^4*3 + w^3 + w^2*4 + w + 2")
  expect tuple(["w^w + 2", "5"]) == parse("w^w + w*2 + 5")
}

test "tuples of different lengths can be level if a first part is infinite" {
  expect tuple(["w"]) == Ordinal.omega() and tuple(["1", "0"]) == Ordinal.omega()
}

fn worker(jobs: [Natural], tries_left: Natural) -> Ordinal {
  bag = from_bag(jobs.map(size => Ordinal.from_int(size)))
  from_ordinal_tuple([bag, Ordinal.from_int(tries_left)])
}

test "a worker may gain tries when it splits a job, but not otherwise" {
  var run: List<Ordinal> = [worker([3], 0), worker([2, 2, 2], 1000), worker([2, 2, 2], 999)]
  expect run == [parse("w^4"), parse("w^3*3 + 1000"), parse("w^3*3 + 999")]
  expect check_descent(run) succeeds
  run.push(worker([2, 2, 2], 1000))
  expect check_descent(run) fails NotDescending { step: 3, .. }
}

test "a tuple may have 100,000 parts" {
  ordinal = from_ordinal_tuple([Ordinal.omega()] + List.filled(99_999, Ordinal.one()))
  expect ordinal.terms().size == 100_000
  text = "{ordinal}"
  expect text.starts_with("w^100000 + w^99998 + w^99997 + ") and text.ends_with(" + w^2 + w + 1")
}

test "whole numbers get the same ordinal either way" (numbers: List<Natural>) {
  expect from_ordinal_tuple(numbers.map(n => Ordinal.from_int(n)))
    == from_tuple(numbers.map(n => Int(n)))
}

test "the first infinite part after the first is named" {
  expect tuple([each("0", "1", "w^w"), "w"]) fails InfinitePart { index: 1, value: parse("w") }
  expect tuple(["w", "2", "w + 1", "w^2"]) fails InfinitePart { index: 2, value: parse("w + 1") }
  expect "{InfinitePart { index: 2, value: parse("w + 1") }}"
    == "the tuple's part at index 2 is w + 1, but only the first may be infinite"
}

test "a tuple agrees with the model's sums and products" (first: Sample, later: List<Digit>) {
  parts = [first.ordinal()] + later.map(n => Ordinal.from_int(n))
  var sum = Plain {}
  for index, part in parts {
    place = Plain { powers: [Plain { powers: List.filled(parts.size - 1 - index, Plain {}) }] }
    sum = sum.add(place.mul(plain(part)))
  }

  expect plain(from_ordinal_tuple(parts)) == sum
}

// The harm would be a descent check that passes a rise, or that stops a fall.
test "whichever triples are measured, their ordinals rise as they do" {
  rising = ["0", "1", "2", "w", "w + 1", "w*2", "w^2", "w^w", "w^w + 1", "w^(w + 1)"]
  var measured = List<Ordinal>()
  for a in rising {
    for b in rising {
      for c in rising {
        measured.push(tuple([a, b, c]) catch InfinitePart(_) { continue })
      }
    }
  }

  expect measured.size == 10 * 3 * 3
  expect check_descent(measured.reversed()) succeeds
}
