import ordinals { Tree, from_tree, parse }
import ./model { Plain, of_powers, plain }

fn node(take children: List<Tree>) -> Tree { Tree { children } }

test "small trees have their usual ordinals" {
  leaf = Tree {}
  expect from_tree(leaf).is_zero()
  expect from_tree(node([leaf, leaf])) == parse("2")
  expect from_tree(node([node([node([node([leaf])])])])) == parse("w^(w^w)")
  expect from_tree(node([leaf, node([leaf, leaf]), node([node([leaf])])])) == parse("w^w + w^2 + 1")
}

test "reordering a tree leaves it level, and deepening it raises it, even if it loses nodes" {
  leaf = Tree {}
  twig = node([leaf])
  tree = from_tree(node([leaf, node([leaf, twig])]))
  expect from_tree(node([node([twig, leaf]), leaf])).compare(tree) == 0
  expect from_tree(node([node([node([twig])])])).compare(tree) == 1
}

// Puts each node's children in order, which leaves only the tree's shape.
fn shape(tree: Tree) -> Plain { of_powers(tree.children.map(child => shape(child))) }

test "a tree's ordinal keeps its whole shape, and nothing else" (tree: Tree) {
  expect plain(from_tree(tree)) == shape(tree)
}

// Follows the picks down to a subtree and removes it. Each branch on the way there is then copied.
fn pruned(tree: Tree, picks: [u8]) -> Tree {
  var children = copy tree.children
  pick = Int(picks.first() else 0)
  at = pick % children.size
  child = children.remove(at)
  if picks.size > 1 and not child.children.is_empty() {
    for _ in 0..=pick % 3 { children.insert(at, pruned(child, picks[1..])) }
  }

  Tree { children }
}

test "pruning lowers a tree, however much grows back" (tree: Tree, picks: [u8; 4]) {
  if tree.children.is_empty() { return }
  claim ordinals.is_pruned(pruned(tree, picks), tree)
  expect from_tree(pruned(tree, picks)).is_less_than(from_tree(tree))
}
