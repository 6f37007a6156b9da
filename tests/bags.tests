import ordinals { Ordinal, from_bag, parse }
import ./model { of_powers, plain }
import ./samples { Digit, Sample }

fn bag(numbers: [Digit]) -> Ordinal { from_bag(numbers.map(n => Ordinal.from_int(n))) }

test "a bag's counts are its coefficients" {
  expect bag([0, 2, 0, 1, 2, 0]) == parse("w^2*2 + w + 3")
  expect bag([]).is_zero() and bag([0]) == Ordinal.one()
}

test "a bag that only looks smaller stays level or rises" {
  expect bag([0, 1, 2]).compare(bag([2, 1, 0])) == 0
  expect bag([2]).compare(bag([1, 1, 1, 1])) == 1
  expect bag([0, 2]).compare(bag([2])) == 1
  expect bag([0]).compare(bag([])) == 1
}

test "bags compare by their items, largest first" (a: List<Digit>, b: List<Digit>) {
  expect bag(a).is_less_than(bag(b)) == (a.sorted().reversed() < b.sorted().reversed())
}

test "a bag of ordinals agrees with the model" (samples: List<Sample>) {
  items = samples.map(sample => sample.ordinal())
  expect plain(from_bag(items)) == of_powers(items.map(item => plain(item)))
}
