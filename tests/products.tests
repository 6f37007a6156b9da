import ordinals { parse }
import ./model { plain }
import ./samples { Sample, small_world }

test "multiplication depends on order" {
  (a, b, product) = each(
    ("2", "w", "w"),
    ("w", "2", "w*2"),
    ("w + 1", "2", "w*2 + 1"),
    ("2", "w + 1", "w + 2"),
    ("w + 1", "w + 1", "w^2 + w + 1"),
    ("w", "w^w", "w^w"),
    ("w^w", "w", "w^(w + 1)"),
    ("0", "w", "0"),
    ("w", "0", "0"),
    ("w*4294967296 + 1", "4294967296", "w*18446744073709551616 + 1"),
  )

  expect parse(a).mul(parse(b)) == parse(product)
}

test "products agree with the model on all small pairs" {
  world = small_world()
  for a in world {
    for b in world { expect plain(a.mul(b)) == plain(a).mul(plain(b)) }
  }
}

test "products agree with the model" (a: Sample, b: Sample) {
  expect plain(a.ordinal().mul(b.ordinal())) == plain(a.ordinal()).mul(plain(b.ordinal()))
}
