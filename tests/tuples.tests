import ordinals { NegativePart, from_tuple, parse }
import ./samples { Digit }

test "a tuple's parts are its coefficients" {
  expect from_tuple([3, 0, 7]) == parse("w^2*3 + 7")
  expect from_tuple([0, 0, 7]) == from_tuple([7])
  expect from_tuple([]).is_zero() and from_tuple([0, 0]).is_zero()
  expect from_tuple([0, Int.max_value()]).is_less_than(from_tuple([1, 0]))
}

test "the first negative part is named" {
  expect from_tuple([1, -2, -3]) fails NegativePart { index: 1, value: -2 }
  expect "{NegativePart { index: 1, value: -2 }}"
    == "the tuple's part at index 1 is -2, which is negative"
}

test "tuples' ordinals compare as the tuples do" (pairs: List<(Digit, Digit)>) {
  a = pairs.map(pair => Int(pair.0))
  b = pairs.map(pair => Int(pair.1))
  expect from_tuple(a).is_less_than(from_tuple(b)) == (a < b)
}
