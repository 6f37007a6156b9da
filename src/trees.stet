// Turns the shape of a tree into an ordinal.

part of ordinals

pub data Tree { children: List<Tree> = [] }

// Returns the bag of the children's ordinals, so a leaf is 0. It falls when any subtree is removed,
// even if the branch that lost it is then copied any number of times, as in the hydra game.
//
// A tree of your own needn't be converted: call `from_bag` on its children's ordinals.
pub fn from_tree(tree: Tree) -> Ordinal {
  claim result.form() == tree_form(tree)

  // This doesn't recurse, so that no tree is too deep for the stack.
  var branch = Branch { children: tree.children }, parents = List<Branch>()
  loop {
    invariant branch.is_right_so_far() and leads_to(tree.children, parents, branch.children)

    if branch.children.get(branch.measured.size) is some(child) {
      parents.push(replace(edit branch, Branch { children: child.children }))
      continue
    }

    ordinal = from_bag(branch.measured)
    prove forms_of(branch.measured) == branch.children.map(child => tree_form(child))
    branch = parents.pop() else return ordinal
    branch.measured.push(ordinal)
  }
}

// A node's children, and the ordinals of the first few.
type Branch { children: [Tree], measured: List<Ordinal> = [] }

spec fn Branch.is_right_so_far(self) -> Bool {
  @measured.size <= @children.size
    and every at, ordinal in @measured { ordinal.form() == tree_form(@children[at]) }
}

// Whether each of the parents is waiting for the next one's node, and the last for `current`'s.
spec fn leads_to(root: [Tree], parents: [Branch], current: [Tree]) -> Bool {
  parent = parents.last() else return identical(current, root)
  parent.is_right_so_far()
    and parent.measured.size < parent.children.size
    and identical(parent.children[parent.measured.size].children[..], current)
    and leads_to(root, parents[..parents.size - 1], parent.children)
}

pub spec fn tree_form(tree: Tree) -> Form { bag_form(tree.children.map(child => tree_form(child))) }

// Whether one child of `before` was replaced by any number of pruned versions of itself. With none,
// the child is just removed.
pub spec fn is_pruned(after: Tree, before: Tree) -> Bool {
  any at in 0..before.children.size { is_pruned_at(after, before, at) }
}

spec fn is_pruned_at(after: Tree, before: Tree, at: Int) -> Bool {
  end = at + 1 + after.children.size - before.children.size
  0 <= at < before.children.size
    and at <= end
    and after.children[..at] == before.children[..at]
    and after.children[end..] == before.children[at + 1..]
    and every child in after.children[at..end] { is_pruned(child, before.children[at]) }
}

pub proof fn tree_is_normal(tree: Tree) {
  claim is_normal(tree_form(tree))

  prove every child in tree.children { is_normal(tree_form(child)) } by { tree_is_normal(child) }

  bags.bag_counts(tree.children.map(child => tree_form(child)))
}

pub proof fn pruning_lowers(after: Tree, before: Tree) {
  require is_pruned(after, before)
  claim is_less(tree_form(after), tree_form(before))

  new = after.children.map(child => tree_form(child))
  was = before.children.map(child => tree_form(child))
  prove every child in after.children { is_normal(tree_form(child)) } by { tree_is_normal(child) }
  prove every at in 0..was.size {
    if is_pruned_at(after, before, at) { is_less(bag_form(new), bag_form(was)) }
  } by {
    end = at + 1 + new.size - was.size
    prove every child in after.children[at..end] { is_less(tree_form(child), was[at]) } by {
      pruning_lowers(child, before.children[at])
    }

    prove new[..at] == was[..at] and new[end..] == was[at + 1..]
    bags.replacing_lowers(new[..at], was[at], new[at..end], new[end..])
  }
}
