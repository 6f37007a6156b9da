test "finite ordinals compare as numbers do, and all are below w" (m: Natural, n: Natural) {
  expect Ordinal.from_int(m).is_less_than(Ordinal.from_int(n)) == (m < n)
  expect Ordinal.from_int(m).is_less_than(Ordinal.omega())
}

test "a number too large for an Int is still below w" {
  huge = Ordinal.from_nat(Nat.from_u64(10).pow(100))
  expect Ordinal.from_int(Int.max_value()).compare(huge) == -1
  expect Ordinal.omega().compare(huge) == 1
}

test "a taller tower of powers is larger" {
  var tower = Ordinal.zero()
  for _ in 0..50 {
    taller = Ordinal.omega_to(tower)
    expect tower.compare(taller) == -1 and taller.compare(taller) == 0
    tower = taller
  }
}

test "an ordinal can be a key, however it was made" {
  seen = Set.of([Ordinal.one(), Ordinal.omega_to(Ordinal.zero()), Ordinal.omega()])
  expect seen.size == 2
}

test "a limit is infinite, and has no finite term" {
  expect parse(each("w", "w*2", "w^w + w")).is_limit()
  expect not parse(each("0", "3", "w^w + 1")).is_limit()
}

test "the largest Int converts back, and nothing above it does" {
  largest = Ordinal.from_int(Int.max_value())
  expect largest.to_int() == Int.max_value()
  expect largest.add(parse(each("1", "9223372036854775810", "w"))).to_int() is none
}

// Returns (w + x + y)^2, where x and y are the variables 0 and 1.
fn sample_square(edit budget: Budget) -> Polynomial {
  var sum = Polynomial.of_constant(Ordinal.omega(), edit budget)
  for variable in reverse 0..2 {
    sum = sum.add(Polynomial.of_variable(variable, edit budget), edit budget)
  }

  sum.mul(sum, edit budget)
}

test "a product of polynomials collects like terms, and keeps them in order" {
  var budget = Budget { max_work: default_max_work }
  square = sample_square(edit budget)
  expect square.constant() == parse("w^2")

  // The products of variables are 1, x, x^2, y, x*y and y^2.
  expect square.monomials.map(monomial => "{monomial.variables}: {monomial.coefficient}")
    == ["0: w^2", "1: w*2", "2: 1", "w: w*2", "w + 1: 2", "w*2: 1"]
}

test "arithmetic on polynomials stops when its budget runs out" {
  var budget = Budget { max_work: 10_000 }
  expect sample_square(edit budget) fails TooMuchWork { max_work: 10_000 }
}

// Memory that's never freed would have a long check refused, and a second `free` would let one fill
// the heap.
test "a side of a rule holds only its own memory, and a finished rule holds none" {
  measure = parse_measure("a = 2*[w + 1]\nsame(x) = x\nf(x, y) = x*x + (y + 1)*x + y")
  side = each("a", "?x", "same(?x)", "same(f(a, a))", "f(same(a), f(?x, ?y))")
  rule = parse_rules("{side} -> {each("a", "same(?x)")}")[0]
  var budget = Budget { max_work: default_max_work }
  left = measure.polynomial_of(rule.left, edit budget)
  expect budget.held == left.cost.words and budget.held > 0
  _ = measure.find_fault(rule, edit budget)
  expect budget.held == left.cost.words
}
