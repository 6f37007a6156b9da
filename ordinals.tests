test "finite ordinals compare as numbers do, and all are below w" (m: Natural, n: Natural) {
  expect Ordinal.from_int(m).is_less_than(Ordinal.from_int(n)) == (m < n)
  expect Ordinal.from_int(m).is_less_than(Ordinal.omega())
}

test "a number too large for an Int is still below w" {
  huge = Ordinal.from_nat(Nat.from_u64(10).pow(100))
  expect Ordinal.from_int(Int.max_value()).compare(huge) == -1
  expect Ordinal.omega().compare(huge) == 1
}

test "a taller tower of powers is larger" {
  var tower = Ordinal.zero()
  for _ in 0..50 {
    taller = Ordinal.omega_to(tower)
    expect tower.compare(taller) == -1 and taller.compare(taller) == 0
    tower = taller
  }
}

test "an ordinal can be a key, however it was made" {
  seen = Set.of([Ordinal.one(), Ordinal.omega_to(Ordinal.zero()), Ordinal.omega()])
  expect seen.size == 2
}

test "a limit is infinite, and has no finite term" {
  expect parse(each("w", "w*2", "w^w + w")).is_limit()
  expect not parse(each("0", "3", "w^w + 1")).is_limit()
}

test "the largest Int converts back, and nothing above it does" {
  largest = Ordinal.from_int(Int.max_value())
  expect largest.to_int() == Int.max_value()
  expect largest.add(parse(each("1", "9223372036854775810", "w"))).to_int() is none
}
