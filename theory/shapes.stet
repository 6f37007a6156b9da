// How trees compare, said without ordinals, and why their ordinals compare in just that way.

import ../ordinals { Tree, tree_form }
import ./forms { Form, is_less, is_normal }
import ./bags { has_fewer_at, is_smaller_bag }

// Whether the two have as many children of each shape, in any order.
pub spec fn is_same_shape(a: Tree, b: Tree) -> Bool {
  decreases (max(size_of(a), size_of(b)), 0)

  every child in a.children + b.children { copies(a.children, child) == copies(b.children, child) }
}

// Whether a has fewer children of the largest shape that the two don't have equally often.
pub spec fn is_smaller_tree(a: Tree, b: Tree) -> Bool {
  decreases (max(size_of(a), size_of(b)), 0)

  any child in b.children { has_fewer_of(a, b, child) }
}

spec fn has_fewer_of(a: Tree, b: Tree, shape: Tree) -> Bool {
  decreases (max(max(size_of(a), size_of(b)) - 1, size_of(shape)), 1)

  copies(a.children, shape) < copies(b.children, shape) and every other in a.children + b.children {
    if is_smaller_tree(shape, other) { copies(a.children, other) == copies(b.children, other) }
  }
}

// How many of the trees have this shape.
spec fn copies(trees: [Tree], shape: Tree) -> Int {
  decreases (max(node_count(trees), size_of(shape)), 1 + trees.size)

  if trees.size == 0 { return 0 }
  (if is_same_shape(trees[0], shape) { 1 } else { 0 }) + copies(trees[1..], shape)
}

spec fn size_of(tree: Tree) -> Int { 1 + node_count(tree.children) }

spec fn node_count(trees: [Tree]) -> Int {
  claim result >= 0 and every tree in trees { node_count(tree.children) < result }

  if trees.size == 0 { 0 } else { 1 + node_count(trees[0].children) + node_count(trees[1..]) }
}

spec fn tree_forms(trees: [Tree]) -> [Form] { trees.map(tree => tree_form(tree)) }

pub proof fn shape_decides_form(a: Tree, b: Tree) {
  claim is_same_shape(a, b) == (tree_form(a) == tree_form(b))
  decreases (max(size_of(a), size_of(b)), 0)

  ours = tree_forms(a.children)
  theirs = tree_forms(b.children)
  children_are_normal(a)
  bags.bag_ignores_order(ours, theirs)
  both = a.children + b.children
  prove every child in both {
    copies(a.children, child) == ours.count_of(tree_form(child))
      and copies(b.children, child) == theirs.count_of(tree_form(child))
  } by {
    counting_copies(a.children, child)
    counting_copies(b.children, child)  // Counting shapes is counting ordinals, in both trees.
  }

  if is_same_shape(a, b) {
    prove every at, form in ours + theirs {
      form == tree_form(both[at]) and ours.count_of(form) == theirs.count_of(form)
    }
  }
}

proof fn counting_copies(trees: [Tree], shape: Tree) {
  claim copies(trees, shape) == tree_forms(trees).count_of(tree_form(shape))
  decreases (max(node_count(trees), size_of(shape)), 1 + trees.size)

  if trees.size > 0 {
    shape_decides_form(trees[0], shape)
    counting_copies(trees[1..], shape)
  }
}

pub proof fn tree_order_is_exact(a: Tree, b: Tree) {
  claim is_smaller_tree(a, b) == is_less(tree_form(a), tree_form(b))
  decreases max(size_of(a), size_of(b))

  ours = tree_forms(a.children)
  theirs = tree_forms(b.children)
  children_are_normal(a)
  children_are_normal(b)
  bags.bag_order_is_exact(ours, theirs)
  both = a.children + b.children
  prove every child in both {
    copies(a.children, child) == ours.count_of(tree_form(child))
      and copies(b.children, child) == theirs.count_of(tree_form(child))
  } by {
    counting_copies(a.children, child)
    counting_copies(b.children, child)
  }

  prove every at, child in both { (ours + theirs)[at] == tree_form(child) }
  prove every child in b.children {
    has_fewer_at(ours, theirs, tree_form(child)) == has_fewer_of(a, b, child)
  } by {
    prove every other in both {
      is_smaller_tree(child, other) == is_less(tree_form(child), tree_form(other))
    } by {
      tree_order_is_exact(child, other)
    }
  }
}

proof fn children_are_normal(tree: Tree) {
  claim every form in tree_forms(tree.children) { is_normal(form) }

  prove every child in tree.children { is_normal(tree_form(child)) } by {
    ordinals.tree_is_normal(child)
  }
}
