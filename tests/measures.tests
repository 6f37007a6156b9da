import ordinals { NegativePart, Ordinal, from_bag, from_tuple, parse }
import ./model { of_powers, plain }
import ./samples { Sample }

test "a tuple's parts are its coefficients" {
  expect from_tuple([3, 0, 7]) == parse("w^2*3 + 7")
  expect from_tuple([0, 0, 7]) == from_tuple([7])
  expect from_tuple([]).is_zero() and from_tuple([0, 0]).is_zero()
  expect from_tuple([0, Int.max_value()]).is_less_than(from_tuple([1, 0]))
}

test "the first negative part is named" {
  expect from_tuple([1, -2, -3]) fails NegativePart { index: 1, value: -2 }
  expect "{NegativePart { index: 1, value: -2 }}"
    == "the tuple's part at index 1 is -2, which is negative"
}

type Digit = Int where 0 <= it <= 2

test "tuples' ordinals compare as the tuples do" (pairs: List<(Digit, Digit)>) {
  a = pairs.map(pair => Int(pair.0))
  b = pairs.map(pair => Int(pair.1))
  expect from_tuple(a).is_less_than(from_tuple(b)) == (a < b)
}

fn bag(numbers: [Digit]) -> Ordinal { from_bag(numbers.map(n => Ordinal.from_int(n))) }

test "a bag's counts are its coefficients" {
  expect bag([0, 2, 0, 1, 2, 0]) == parse("w^2*2 + w + 3")
  expect bag([]).is_zero() and bag([0]) == Ordinal.one()
}

test "a bag that only looks smaller stays level or rises" {
  expect bag([0, 1, 2]).compare(bag([2, 1, 0])) == 0
  expect bag([2]).compare(bag([1, 1, 1, 1])) == 1
  expect bag([0, 2]).compare(bag([2])) == 1
  expect bag([0]).compare(bag([])) == 1
}

test "bags compare by their items, largest first" (a: List<Digit>, b: List<Digit>) {
  expect bag(a).is_less_than(bag(b)) == (a.sorted().reversed() < b.sorted().reversed())
}

test "a bag of ordinals agrees with the model" (samples: List<Sample>) {
  items = samples.map(sample => sample.ordinal())
  expect plain(from_bag(items)) == of_powers(items.map(item => plain(item)))
}
