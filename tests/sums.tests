import ordinals { Ordinal, parse }
import ./model { of_powers, plain }
import ./samples { Sample, small_world }

test "addition absorbs smaller terms on its left" {
  (a, b, sum) = each(
    ("1", "w", "w"),
    ("w", "1", "w + 1"),
    ("w^2 + w*3 + 7", "w*2 + 1", "w^2 + w*5 + 1"),
    ("w^9*9", "w^w", "w^w"),
    ("18446744073709551615", "1", "18446744073709551616"),
  )

  expect parse(a).add(parse(b)) == parse(sum)
}

test "subtraction takes from the beginning" {
  expect parse("w + 5").checked_sub(parse("w")) == parse("5")
  expect parse("w").checked_sub(parse("5")) == parse("w")
  expect parse("w*3 + 1").checked_sub(parse("w + 9")) == parse("w*2 + 1")
  expect parse("w").checked_sub(parse("w + 1")) is none
}

test "the natural sum absorbs nothing" {
  expect parse("1").natural_sum(parse("w")) == parse("w + 1")
  expect parse("w^2 + 7").natural_sum(parse("w^w + w + 1")) == parse("w^w + w^2 + w + 8")
}

fn check_against_model(a: Ordinal, b: Ordinal) {
  expect a.is_less_than(b) == plain(a).is_less(plain(b))
  expect plain(a.add(b)) == plain(a).add(plain(b))
  expect plain(a.natural_sum(b)) == of_powers(plain(a).powers + plain(b).powers)
  expect a.add(b).checked_sub(a) == b
}

test "order and sums agree with the model on all small pairs" {
  world = small_world()
  for a in world {
    for b in world { check_against_model(a, b) }
  }
}

test "order and sums agree with the model" (a: Sample, b: Sample) {
  check_against_model(a.ordinal(), b.ordinal())
}
