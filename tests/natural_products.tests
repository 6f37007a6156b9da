import ordinals { Ordinal, parse }
import ./model { plain }
import ./samples { Sample, small_world }

test "the natural product multiplies like polynomials, in either order" {
  (a, b, product) = each(
    ("w + 1", "w + 1", "w^2 + w*2 + 1"),
    ("2", "w", "w*2"),
    ("w^w + w", "w + 2", "w^(w + 1) + w^w*2 + w^2 + w*2"),
    ("0", "w", "0"),
    ("w*4294967296", "4294967296", "w*18446744073709551616"),
  )

  expect parse(a).natural_product(parse(b)) == parse(product)
  expect parse(b).natural_product(parse(a)) == parse(product)
}

fn check_against_model(a: Ordinal, b: Ordinal) {
  expect plain(a.natural_product(b)) == plain(a).natural_product(plain(b))
}

test "natural products agree with the model on all small pairs" {
  world = small_world()
  for a in world {
    for b in world { check_against_model(a, b) }
  }
}

test "natural products agree with the model" (a: Sample, b: Sample) {
  check_against_model(a.ordinal(), b.ordinal())
}
