// Turns a bag of ordinals into one that falls when the bag does.

part of ordinals

// Returns the natural sum of w^item for each item. Their order doesn't matter, and it falls when an
// item is removed, or is replaced by any number of smaller ones.
pub fn from_bag(items: [Ordinal]) -> Ordinal {
  claim result.form() == bag_form(forms_of(items))
  decreases items.size

  if items.is_empty() { return Ordinal.zero() }
  if items.size == 1 { return Ordinal.omega_to(items[0]) }

  // Merging halves takes n log n steps, where adding one item at a time would take n^2.
  middle = items.size / 2
  proof bags.bags_merge(forms_of(items[..middle]), forms_of(items[middle..]))
  from_bag(items[..middle]).natural_sum(from_bag(items[middle..]))
}
