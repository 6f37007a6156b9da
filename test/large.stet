// Runs each operation on wide, deep and long inputs, and prints how long it took.

import bytes
import json
import ordinals {
  Ordinal, check_descent, from_bag, from_ordinal_tuple, from_tree, from_tuple, parse,
}
import ./helpers/inputs { chain }
import ./helpers/timing { timed }

const width = 200_000
const height = 100_000

fn try_wide() {
  // Every coefficient is 1, so this is also (w + 1)^(width - 1).
  wide = from_tuple(List.filled(width, 1))
  items = List.filled_by(width, n => Ordinal.from_int(n * 7919 % width))
  timed("bag", () => from_bag(items) == wide)
  ones = List.filled(width, Ordinal.one())
  timed("tuple of ordinals", () => from_ordinal_tuple(ones) == wide)
  timed("tuple with a wide part", () => {
    from_ordinal_tuple([wide] + ones) == from_tuple(List.filled(2 * width, 1))
  })

  timed("power", () => parse("w + 1").pow(Ordinal.from_int(width - 1)) == wide)
  timed("written form", () => parse("{wide}") == wide)
  timed("sum", () => wide.add(wide).checked_sub(wide) == wide)
  timed("natural sum", () => wide.natural_sum(wide) == from_tuple(List.filled(width, 2)))
  timed("product and division", () => wide.mul(wide).div_rem(wide)?.quotient == wide)
  timed("descent", () => {
    check_descent(List.filled_by(width, n => from_tuple([width - n, n])))
    true
  })
}

fn try_deep() {
  tower = from_tree(chain(height))
  timed("deep comparison", () => tower.is_less_than(Ordinal.omega_to(tower)))
  timed("deep written form", () => parse("{tower}") == tower)
  timed("deep JSON", () => json.try_decode<Ordinal>(json.encode(tower)) == tower)
  timed("deep saved form", () => bytes.try_decode<Ordinal>(bytes.encode(tower)) == tower)
  timed("deep tuple", () => from_ordinal_tuple([tower, Ordinal.one()]) == tower.add(Ordinal.one()))
  timed("deep power", () => Ordinal.from_int(2).pow(tower) == Ordinal.omega_to(tower))
}

fn try_deep_tree() {
  tree = chain(1_000_000)
  timed("deep tree", () => "{from_tree(tree)}".size == 3_999_991)
}

fn try_long() {
  long = parse("1" + "0".repeat(width))
  timed("long power", () => Ordinal.from_int(10).pow(Ordinal.from_int(width)) == long)
  timed("long exponent", () => Ordinal.omega().pow(long) == Ordinal.omega_to(long))
  timed("long tuple", () => from_ordinal_tuple([long, long]) == Ordinal.omega().mul(long).add(long))
  timed("long written form", () => "{long}".size == width + 1)
}

fn is_refused(base: Str, exponent: Ordinal) -> Bool {
  _ = parse(base).pow(exponent) catch ordinals.TooLarge(_) { return true }
  false
}

// 3^630929 has a million bits. Of the powers that are worked out and then refused, 3^999999 has the
// most.
fn try_default_max_size() {
  timed("power at the limit", () => not is_refused("3", Ordinal.from_int(630_929)))
  timed("power past the limit", () => is_refused("3", Ordinal.from_int(630_930)))
  timed("slowest refusal", () => is_refused("3", Ordinal.from_int(999_999)))
  timed("power far past the limit", () => is_refused("3", parse("9".repeat(width))))
}

fn main() {
  try_wide()
  try_deep()
  try_deep_tree()
  try_long()
  try_default_max_size()
}
