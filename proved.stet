// The laws that the package's users rely on, each about the functions that they call. This file is
// only here for its proofs. A law that builds ordinals is a function that's proved to return true.

import system
import ./ordinals {
  Expression, Measure, Ordinal, Rule, Tree, check_descent, forms_of, from_bag, from_ordinal_tuple,
  from_tree, from_tuple,
}
import ./theory/bags
import ./theory/definitions { precedes }
import ./theory/forms
import ./theory/natural
import ./theory/natural_products
import ./theory/powers
import ./theory/products
import ./theory/reading
import ./theory/shapes
import ./theory/sizes { is_too_large }
import ./theory/sums
import ./theory/tuples
import ./theory/writing { written }

// ---- Order and numbers ----

// Any two ordinals compare one way, and `compare` calls them equal only if they're `==`.
pub proof fn comparison_is_total(a: Ordinal, b: Ordinal) {
  claim a.compare(b) == -b.compare(a)
  claim (a.compare(b) == 0) == (a == b)

  a.equals_by_form(b)
  forms.order_is_total(a.form(), b.form())
}

pub proof fn comparison_is_transitive(a: Ordinal, b: Ordinal, c: Ordinal) {
  claim if a.is_less_than(b) and b.is_less_than(c) { a.is_less_than(c) }

  forms.order_is_transitive(a.form(), b.form(), c.form())
}

pub fn a_number_converts_back(n: ordinals.Natural) -> Bool {
  claim result

  Ordinal.from_int(n).to_int() == n
}

// ---- Text ----

// Equal ordinals look the same, and different ones don't.
pub fn each_ordinal_has_its_own_text(a: Ordinal, b: Ordinal) -> Bool {
  claim result == (a == b)

  proof a.equals_by_form(b)
  proof reading.forms_are_written_differently(a.form(), b.form())
  "{a}" == "{b}"
}

pub fn the_text_reads_back(a: Ordinal, max_depth: Size) -> Bool {
  claim if reading.nesting(a.form()) <= max_depth { succeeds and result }

  proof reading.reading_undoes_writing(a.form(), max_depth)
  are_equal(ordinals.parse("{a}", max_depth), a)
}

// This is how bytes and SQL rows are read, so no ordinal is too deep to get back from those.
pub fn saved_text_reads_back(a: Ordinal) -> Bool {
  claim result

  text = "{a}"
  proof reading.nesting_fits_in_text(a.form())
  proof reading.reading_undoes_writing(a.form(), system.no_limit)
  Ordinal.read_saved(text) is some(found) and are_equal(found, a)
}

// JSON and other formats of text are read by `read`.
pub fn outside_text_reads_back(a: Ordinal) -> Bool {
  claim if reading.nesting(a.form()) <= 100_000 { result }

  proof reading.reading_undoes_writing(a.form(), 100_000)
  Ordinal.read("{a}") is some(found) and are_equal(found, a)
}

// The limit is no higher than that either, and `parse` has the same one by default.
pub fn outside_text_has_one_limit(text: Str) -> (Bool, Bool) {
  spec is_allowed = reading.meaning(text, 100_000) is not none

  claim result == (is_allowed, is_allowed)

  is_read = Ordinal.read(text) is not none
  _ = ordinals.parse(text) catch _ { return (is_read, false) }
  (is_read, true)
}

// ---- The textbook definitions ----
//
// These say what sums, products and powers are at 0, at b + 1 and at a limit, without mentioning
// normal forms. So a slip that the code shared with its formula would break one. The step to b + 1
// follows from the laws for 1 here, by `addition_is_associative`, `multiplication_distributes` and
// `exponents_add`.

pub fn first_sums_and_products(a: Ordinal) -> Bool {
  claim result

  are_equal(a.add(Ordinal.zero()), a)
    and a.mul(Ordinal.zero()).is_zero()
    and are_equal(a.mul(Ordinal.one()), a)
}

pub fn first_powers(a: Ordinal, max_size: Size) -> Bool {
  claim if succeeds { result }
  claim if sizes.fits(a.form(), max_size)
      and (a.is_finite() or sizes.length(a.form()) <= sizes.max_length(max_size)) {
    succeeds
  }

  proof powers.first_power(a.form())
  are_equal(a.pow(Ordinal.zero(), max_size), Ordinal.one())
    and are_equal(a.pow(Ordinal.one(), max_size), a)
}

// These are the cases that the laws about keeping order leave out.
pub fn zero_and_one_never_grow(b: Ordinal) -> Bool {
  claim succeeds and result

  Ordinal.zero().mul(b).is_zero()
    and (b.is_zero() or Ordinal.zero().pow(b).is_zero())
    and are_equal(Ordinal.one().pow(b), Ordinal.one())
}

pub fn adding_one_gives_the_next(a: Ordinal, b: Ordinal) -> Bool {
  claim result

  proof definitions.nothing_comes_before_next(a.form(), b.form())
  next = a.add(Ordinal.one())
  a.is_less_than(next) and not next.is_limit() and (not a.is_less_than(b) or next.compare(b) <= 0)
}

pub proof fn only_zero_and_limits_follow_nothing(a: Ordinal) {
  require not a.is_zero(), not a.is_limit()
  claim any b: forms.Form { forms.is_normal(b) and definitions.next(b) == a.form() }

  definitions.has_previous(a.form())
}

// Whatever is below the answer at a limit is passed on the way to that limit.
pub proof fn sums_are_continuous(a: Ordinal, limit: Ordinal, c: Ordinal) {
  require limit.is_limit(), c.is_less_than(a.add(limit))
  claim any b: forms.Form {
    precedes(b, limit.form()) and forms.is_less(c.form(), sums.plus(a.form(), b))
  }

  definitions.plus_is_continuous(a.form(), limit.form(), c.form())
}

pub proof fn products_are_continuous(a: Ordinal, limit: Ordinal, c: Ordinal) {
  require limit.is_limit(), c.is_less_than(a.mul(limit))
  claim any b: forms.Form {
    precedes(b, limit.form()) and forms.is_less(c.form(), products.times(a.form(), b))
  }

  definitions.times_is_continuous(a.form(), limit.form(), c.form())
}

pub proof fn powers_are_continuous(a: Ordinal, limit: Ordinal, c: Ordinal, max_size: Size) {
  require limit.is_limit(), a.pow(limit, max_size) returns answer and c.is_less_than(answer)
  claim any b: forms.Form {
    precedes(b, limit.form()) and forms.is_less(c.form(), powers.raised(a.form(), b))
  }

  definitions.raised_is_continuous(a.form(), limit.form(), c.form())
}

// ---- Sums and differences ----

pub fn addition_is_associative(a: Ordinal, b: Ordinal, c: Ordinal) -> Bool {
  claim result

  proof sums.plus_is_associative(a.form(), b.form(), c.form())
  are_equal(a.add(b).add(c), a.add(b.add(c)))
}

// Progress in the last part of a sum is never lost.
pub fn addition_keeps_order(a: Ordinal, b: Ordinal, c: Ordinal) -> Bool {
  claim result == b.is_less_than(c)

  proof sums.plus_keeps_order(a.form(), b.form(), c.form())
  a.add(b).is_less_than(a.add(c))
}

pub fn addition_undoes_subtraction(a: Ordinal, start: Ordinal) -> Bool {
  claim result

  rest = a.checked_sub(start) else return a.is_less_than(start)
  proof sums.plus_undoes_minus(a.form(), start.form())
  are_equal(start.add(rest), a)
}

// ---- Products and division ----

pub fn multiplication_is_associative(a: Ordinal, b: Ordinal, c: Ordinal) -> Bool {
  claim result

  proof products.times_is_associative(a.form(), b.form(), c.form())
  are_equal(a.mul(b).mul(c), a.mul(b.mul(c)))
}

pub fn multiplication_distributes(a: Ordinal, b: Ordinal, c: Ordinal) -> Bool {
  claim result

  proof products.times_distributes(a.form(), b.form(), c.form())
  are_equal(a.mul(b.add(c)), a.mul(b).add(a.mul(c)))
}

// Progress in the last factor of a product is never lost, unless the first is 0.
pub fn multiplication_keeps_order(a: Ordinal, b: Ordinal, c: Ordinal) -> Bool {
  claim result

  if a.is_zero() or not b.is_less_than(c) { return true }
  proof products.times_keeps_order(a.form(), b.form(), c.form())
  a.mul(b).is_less_than(a.mul(c))
}

pub fn division_rebuilds_the_dividend(dividend: Ordinal, divisor: Ordinal) -> Bool {
  claim result

  found = dividend.div_rem(divisor) else return divisor.is_zero()
  are_equal(divisor.mul(found.quotient).add(found.remainder), dividend)
    and found.remainder.is_less_than(divisor)
}

// ---- Powers ----

pub fn exponents_add(a: Ordinal, b: Ordinal, c: Ordinal, max_size: Size) -> Bool {
  claim if succeeds { result }
  claim fails
    == (is_too_large(a.form(), b.form(), max_size)
      or is_too_large(a.form(), c.form(), max_size)
      or is_too_large(a.form(), sums.plus(b.form(), c.form()), max_size))

  proof powers.exponents_add(a.form(), b.form(), c.form())
  are_equal(a.pow(b.add(c), max_size), a.pow(b, max_size).mul(a.pow(c, max_size)))
}

// Progress in an exponent is never lost or made up, unless the base is 0 or 1.
pub fn powers_keep_order(a: Ordinal, b: Ordinal, c: Ordinal, max_size: Size) -> Bool {
  claim if succeeds { result }
  claim fails
    == (is_too_large(a.form(), b.form(), max_size) or is_too_large(a.form(), c.form(), max_size))

  if not Ordinal.one().is_less_than(a) { return true }
  proof powers.raised_keeps_order(a.form(), b.form(), c.form())
  proof forms.order_is_total(b.form(), c.form())
  proof forms.order_is_total(powers.raised(a.form(), b.form()), powers.raised(a.form(), c.form()))
  a.pow(b, max_size).compare(a.pow(c, max_size)) == b.compare(c)
}

// ---- Which powers are refused ----

// A power is only refused if it really has more than `max_size` terms, or a first coefficient of
// more than that many bits, or else an infinite base and too much length.
pub fn a_power_that_fits_is_given(a: Ordinal, b: Ordinal, max_size: Size) -> Bool {
  spec power = powers.raised(a.form(), b.form())

  claim if sizes.fits(power, max_size)
      and (a.is_finite() or sizes.length(power) <= max(2 * max_size, 1_000_000)) {
    result
  }

  proof sizes.size_of_power(a.form(), b.form(), max_size)
  _ = a.pow(b, max_size) catch _ { return false }
  true
}

// Length never refuses a power whose written form is under a million bytes.
pub fn length_refuses_no_short_power(a: Ordinal, b: Ordinal, max_size: Size) -> Bool {
  spec power = powers.raised(a.form(), b.form())

  claim if written(power).size < 1_000_000 {
    result == not sizes.has_too_many_terms_or_bits(a.form(), b.form(), max_size)
  }

  proof sizes.length_fits_in_text(power)
  _ = a.pow(b, max_size) catch _ { return false }
  true
}

// A limit's powers have no more terms than it does, and `max_size` holds the others down.
pub fn max_size_bounds_a_power(a: Ordinal, b: Ordinal, max_size: Size) -> Bool {
  require max_size > 0
  claim result

  proof sizes.size_of_power(a.form(), b.form(), max_size)
  power = a.pow(b, max_size) catch _ { return true }
  proof a.counting_terms()
  proof power.counting_terms()
  bits = power.terms().first()?.coefficient.bit_length() else 0
  max_terms = if a.is_limit() { a.terms().size } else { max_size }
  power.terms().size <= max_terms and (not a.is_finite() or bits <= max_size)
}

pub fn max_size_bounds_a_length(a: Ordinal, b: Ordinal, max_size: Size) -> Ordinal {
  require not a.is_finite()
  claim if succeeds { sizes.length(result.form()) <= max(2 * max_size, 1_000_000) }

  a.pow(b, max_size)
}

// This goes by the bits that the answer really has, and not by an estimate of them.
pub fn max_size_is_exact_for_a_finite_base(a: Ordinal, b: Ordinal, max_size: Size) {
  require a.is_finite(), Ordinal.one().is_less_than(a), not b.is_zero()
  claim fails == (sizes.leading_bits(powers.raised(a.form(), b.form())) > max_size)

  proof sizes.size_of_power(a.form(), b.form(), max_size)
  _ = a.pow(b, max_size)
}

pub fn max_size_is_a_million_by_default(a: Ordinal, b: Ordinal) {
  claim fails == is_too_large(a.form(), b.form(), 1_000_000)

  _ = a.pow(b)
}

// ---- The natural sum and product ----

pub fn natural_sum_ignores_order(a: Ordinal, b: Ordinal, c: Ordinal) -> Bool {
  claim result

  proof natural.merged_is_commutative(a.form(), b.form())
  proof natural.merged_is_associative(a.form(), b.form(), c.form())
  are_equal(a.natural_sum(b), b.natural_sum(a))
    and are_equal(a.natural_sum(b).natural_sum(c), a.natural_sum(b.natural_sum(c)))
}

// Progress in one part is never lost, however large the other is.
pub fn natural_sum_keeps_order(a: Ordinal, b: Ordinal, c: Ordinal) -> Bool {
  claim result

  if not b.is_less_than(c) { return true }
  proof natural.merged_keeps_order(a.form(), b.form(), c.form())
  a.natural_sum(b).is_less_than(a.natural_sum(c))
}

pub fn natural_product_ignores_order(a: Ordinal, b: Ordinal, c: Ordinal) -> Bool {
  claim result

  proof natural_products.multiplied_is_commutative(a.form(), b.form())
  proof natural_products.multiplied_is_associative(a.form(), b.form(), c.form())
  are_equal(a.natural_product(b), b.natural_product(a))
    and are_equal(a.natural_product(b).natural_product(c), a.natural_product(b.natural_product(c)))
}

pub fn natural_product_distributes(a: Ordinal, b: Ordinal, c: Ordinal) -> Bool {
  claim result

  proof natural_products.multiplied_distributes(a.form(), b.form(), c.form())
  are_equal(
    a.natural_product(b.natural_sum(c)),
    a.natural_product(b).natural_sum(a.natural_product(c)),
  )
}

// Progress in either factor is never lost, unless the other is 0.
pub fn natural_product_keeps_order(a: Ordinal, b: Ordinal, c: Ordinal) -> Bool {
  claim result

  if a.is_zero() { return a.natural_product(b).is_zero() }
  if not b.is_less_than(c) { return true }
  proof natural_products.multiplied_keeps_order(a.form(), b.form(), c.form())
  a.natural_product(b).is_less_than(a.natural_product(c))
    and b.natural_product(a).is_less_than(c.natural_product(a))
}

// Every ordinal is a natural sum of powers of w, so this and the laws above decide every product.
pub fn natural_product_adds_exponents(a: Ordinal, b: Ordinal) -> Bool {
  claim result

  are_equal(
    Ordinal.omega_to(a).natural_product(Ordinal.omega_to(b)),
    Ordinal.omega_to(a.natural_sum(b)),
  )
}

// ---- Tuples ----

// A tuple's ordinal falls, stays level or rises exactly when the tuple does, by its first
// difference from another of its length.
pub fn tuples_compare_exactly(a: [Int], b: [Int]) -> Int {
  require a.size == b.size, a.all(part => part >= 0), b.all(part => part >= 0)
  claim succeeds and (result < 0) == tuples.is_smaller_tuple(a, b)
  claim succeeds and (result == 0) == (a == b)
  claim succeeds and (result > 0) == tuples.is_smaller_tuple(b, a)

  proof tuples.tuple_order_is_exact(a, b)
  proof tuples.tuple_order_is_exact(b, a)
  compared(from_tuple(a), from_tuple(b))
}

pub fn a_leading_zero_changes_no_tuple(parts: [Int]) -> Bool {
  require parts.all(part => part >= 0)
  claim succeeds and result

  longer = [0] + parts
  are_equal(from_tuple(longer), from_tuple(parts))
}

pub fn numbers_and_ordinals_make_the_same_tuple(numbers: [Int]) -> Bool {
  require numbers.all(number => number >= 0)
  claim succeeds and result

  parts = numbers.map(number => Ordinal.from_int(number))
  proof tuples.numbers_agree(numbers, forms_of(parts))
  are_equal(from_ordinal_tuple(parts), from_tuple(numbers))
}

// No two tuples of one length are measured out of order, whatever their parts are.
pub fn ordinal_tuples_compare_exactly(a: [Ordinal], b: [Ordinal]) -> Int {
  require a.size == b.size
  claim if succeeds {
    (result < 0) == tuples.is_smaller_ordinal_tuple(forms_of(a), forms_of(b))
      and (result == 0) == (forms_of(a) == forms_of(b))
      and (result > 0) == tuples.is_smaller_ordinal_tuple(forms_of(b), forms_of(a))
  }

  claim succeeds == every at in 1..a.size { a[at].is_finite() and b[at].is_finite() }

  order = compared(from_ordinal_tuple(a), from_ordinal_tuple(b))
  proof tuples.ordinal_tuple_order_is_exact(forms_of(a), forms_of(b))
  proof tuples.ordinal_tuple_order_is_exact(forms_of(b), forms_of(a))
  order
}

// ---- Bags and trees ----

// A bag's ordinal falls or rises exactly when the bag does, in the multiset order.
pub fn bags_compare_exactly(a: [Ordinal], b: [Ordinal]) -> Int {
  claim (result < 0) == bags.is_smaller_bag(forms_of(a), forms_of(b))
  claim (result > 0) == bags.is_smaller_bag(forms_of(b), forms_of(a))

  proof bags.bag_order_is_exact(forms_of(a), forms_of(b))
  compared(from_bag(a), from_bag(b))
}

// Two bags get the same ordinal exactly when they have the same items, in any order.
pub fn bags_ignore_only_order(a: [Ordinal], b: [Ordinal]) -> Bool {
  claim result == is_permutation(forms_of(a), forms_of(b))

  proof bags.bag_ignores_order(forms_of(a), forms_of(b))
  are_equal(from_bag(a), from_bag(b))
}

pub fn replacing_an_item_lowers_a_bag(
  others: [Ordinal],
  item: Ordinal,
  smaller: [Ordinal],
) -> Bool {
  proved require every other in smaller { forms.is_less(other.form(), item.form()) }
  claim result

  proof bags.replacing_lowers(forms_of(others), item.form(), forms_of(smaller), [])
  after = others + smaller
  before = others + [item]
  from_bag(after).is_less_than(from_bag(before))
}

// A tree's ordinal falls, stays level or rises exactly when its shape does.
pub fn trees_compare_exactly(a: Tree, b: Tree) -> Int {
  claim (result < 0) == shapes.is_smaller_tree(a, b)
  claim (result == 0) == shapes.is_same_shape(a, b)
  claim (result > 0) == shapes.is_smaller_tree(b, a)

  proof shapes.shape_decides_form(a, b)
  proof shapes.tree_order_is_exact(a, b)
  compared(from_tree(a), from_tree(b))
}

pub fn pruning_lowers_a_tree(after: Tree, before: Tree) -> Bool {
  proved require ordinals.is_pruned(after, before)
  claim result

  proof ordinals.pruning_lowers(after, before)
  from_tree(after).is_less_than(from_tree(before))
}

// ---- Descent ----

// A process that comes back to an earlier state never passes the check.
pub fn a_cycle_is_caught(run: [Ordinal], first: Size, again: Size) -> Bool {
  require first < again < run.size
  claim result

  check_descent(run) catch _ { return true }
  proof later_is_less(run, first, again)
  not are_equal(run[first], run[again])
}

proof fn later_is_less(run: [Ordinal], earlier: Int, later: Int) {
  require ordinals.descends(run, run.size), 0 <= earlier < later < run.size
  claim forms.is_less(run[later].form(), run[earlier].form())

  if earlier < later - 1 {
    later_is_less(run, earlier, later - 1)
    forms.order_is_transitive(run[later].form(), run[later - 1].form(), run[earlier].form())
  }
}

// ---- Rewrite rules ----

// If rules pass the check, then using one once, anywhere in an expression that the measure fits,
// gives another that it fits, whose ordinal is lower. That holds even if they're too large to work
// out.
pub fn a_checked_rule_lowers_what_it_rewrites(
  measure: Measure,
  rules: [Rule],
  used: Size,
  bindings: [Expression],
  before: Expression,
  after: Expression,
  max_work: Size,
) -> Bool {
  proved require used < rules.size and rules[used].rewrites(before, after, bindings)
  proved require measure.fits(before) and every binding in bindings { measure.fits(binding) }
  claim if result {
    measure.fits(after) and forms.is_less(measure.form_of(after), measure.form_of(before))
  }

  measure.check_rules(rules, max_work) catch _ { return false }
  proof measure.rewriting_lowers(rules[used], before, after, bindings)
  true
}

// Rules that can rewrite an expression back to itself never pass, under any measure that fits it.
pub fn rules_that_loop_never_pass(
  measure: Measure,
  rules: [Rule],
  run: [Expression],
  steps: [Use],
  max_work: Size,
) -> Bool {
  proved require is_run(measure, rules, run, steps)
  proved require steps.size > 0 and identical(run[0], run[steps.size])
  claim result

  measure.check_rules(rules, max_work) catch _ { return true }
  proof rewriting_descends(measure, rules, run, steps, steps.size)
  false
}

// Which rule a step used, and what its variables stood for.
pub data Use { rule: Size, bindings: List<Expression> }

spec fn is_run(measure: Measure, rules: [Rule], run: [Expression], steps: [Use]) -> Bool {
  run.size == steps.size + 1 and measure.fits(run[0]) and every at, step in steps {
    step.rule < rules.size
      and rules[step.rule].rewrites(run[at], run[at + 1], step.bindings)
      and every binding in step.bindings { measure.fits(binding) }
  }
}

proof fn rewriting_descends(
  measure: Measure,
  rules: [Rule],
  run: [Expression],
  steps: [Use],
  count: Int,
) {
  require is_run(measure, rules, run, steps), 0 < count <= steps.size
  require every rule in rules { measure.lowers(rule) }
  claim measure.fits(run[count])
    and forms.is_less(measure.form_of(run[count]), measure.form_of(run[0]))

  if count > 1 { rewriting_descends(measure, rules, run, steps, count - 1) }
  step = steps[count - 1]
  measure.rewriting_lowers(rules[step.rule], run[count - 1], run[count], step.bindings)
  forms.order_is_transitive(
    measure.form_of(run[count]),
    measure.form_of(run[count - 1]),
    measure.form_of(run[0]),
  )
}

// ---- Helpers for the laws ----

fn are_equal(a: Ordinal, b: Ordinal) -> Bool {
  claim result == (a.form() == b.form())

  proof a.equals_by_form(b)
  a == b
}

fn compared(a: Ordinal, b: Ordinal) -> Int {
  claim (result < 0) == forms.is_less(a.form(), b.form())
  claim (result == 0) == (a.form() == b.form())
  claim (result > 0) == forms.is_less(b.form(), a.form())

  proof forms.order_is_total(a.form(), b.form())
  a.compare(b)
}
