// The ordinals of bags, and why they keep the bags' own order.

import ./forms { Form, is_less, is_normal, omega_to, order_is_total }
import ./natural { coefficient_of, merged }

// The natural sum of w^item for each item.
pub spec fn bag_form(items: [Form]) -> Form {
  if items.size == 0 { :zero } else { merged(omega_to(items[0]), bag_form(items[1..])) }
}

pub proof fn bag_counts(items: [Form]) {
  require every item in items { is_normal(item) }
  claim is_normal(bag_form(items))
  claim every item: Form {
    coefficient_of(bag_form(items), item) == items.count_of(item)
  }

  if items.size > 0 {
    bag_counts(items[1..])
    natural.merging(omega_to(items[0]), bag_form(items[1..]))
  }
}

pub proof fn bags_merge(a: [Form], b: [Form]) {
  require every item in a + b { is_normal(item) }
  claim bag_form(a + b) == merged(bag_form(a), bag_form(b))

  bag_counts(a)
  bag_counts(b)
  bag_counts(a + b)
  natural.merging(bag_form(a), bag_form(b))
  natural.coefficients_decide(bag_form(a + b), merged(bag_form(a), bag_form(b)))
}

pub proof fn bag_ignores_order(a: [Form], b: [Form]) {
  require every item in a + b { is_normal(item) }
  claim (bag_form(a) == bag_form(b)) == is_permutation(a, b)

  bag_counts(a)
  bag_counts(b)
  if is_permutation(a, b) { natural.coefficients_decide(bag_form(a), bag_form(b)) }
}

// The multiset order: a has fewer of the largest item that the two don't have equally often.
pub spec fn is_smaller_bag(a: [Form], b: [Form]) -> Bool {
  any item in b { has_fewer_at(a, b, item) }
}

pub spec fn has_fewer_at(a: [Form], b: [Form], item: Form) -> Bool {
  a.count_of(item) < b.count_of(item) and every other in a + b {
    if is_less(item, other) { a.count_of(other) == b.count_of(other) }
  }
}

pub proof fn bag_order_is_exact(a: [Form], b: [Form]) {
  require every item in a + b { is_normal(item) }
  claim is_less(bag_form(a), bag_form(b)) == is_smaller_bag(a, b)

  bag_counts(a)
  bag_counts(b)
  if is_less(bag_form(a), bag_form(b)) {
    natural.smaller_has_fewer(bag_form(a), bag_form(b))
    highest = natural.highest_difference(bag_form(a), bag_form(b))
    prove b.has(highest) and has_fewer_at(a, b, highest)
  } else if b.first_where(item => has_fewer_at(a, b, item)) is some(item) {
    natural.fewer_is_smaller(bag_form(a), bag_form(b), item)
  }
}

// Replacing an item by any number of smaller ones lowers a bag.
pub proof fn replacing_lowers(front: [Form], item: Form, smaller: [Form], back: [Form]) {
  require is_normal(item), every other in front + smaller + back { is_normal(other) }
  require every other in smaller { is_less(other, item) }
  claim is_less(bag_form(front + smaller + back), bag_form(front + [item] + back))

  bag_counts(front + smaller + back)
  bag_counts(front + [item] + back)
  prove every higher: Form {
    if is_less(item, higher) { smaller.count_of(higher) == 0 }
  } by {
    order_is_total(item, higher)
  }

  natural.fewer_is_smaller(bag_form(front + smaller + back), bag_form(front + [item] + back), item)
}
