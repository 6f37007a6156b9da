import ordinals { Division, Ordinal, parse }
import ./model { plain }
import ./samples { Sample, small_world }

test "worked divisions" {
  (dividend, divisor, quotient, remainder) = each(
    ("17", "5", "3", "2"),
    ("0", "w", "0", "0"),
    ("w + 5", "2", "w + 2", "1"),
    ("w*6 + 1", "w*2 + 1", "3", "0"),
    ("w*6", "w*2 + 1", "2", "w*2"),
    ("w", "w + 1", "0", "w"),
    ("w^w + w^3*2 + w + 4", "w^2 + 1", "w^w + w*2", "w + 4"),
    ("w*36893488147419103232", "w*2 + 1", "18446744073709551615", "w*2"),
  )

  expect parse(dividend).div_rem(parse(divisor))
    == Division { quotient: parse(quotient), remainder: parse(remainder) }
}

test "nothing can be divided by 0" {
  expect parse(each("0", "1", "w")).div_rem(Ordinal.zero()) is none
}

fn check_against_model(dividend: Ordinal, divisor: Ordinal) {
  if divisor.is_zero() { return }
  found = dividend.div_rem(divisor) else panic("only 0 can't divide")
  expect plain(divisor).mul(plain(found.quotient)).add(plain(found.remainder)) == plain(dividend)
  expect plain(found.remainder).is_less(plain(divisor))
}

test "the model rebuilds the dividend for all small pairs" {
  world = small_world()
  for a in world {
    for b in world { check_against_model(a, b) }
  }
}

test "the model rebuilds the dividend" (a: Sample, b: Sample) {
  check_against_model(a.ordinal(), b.ordinal())
}
