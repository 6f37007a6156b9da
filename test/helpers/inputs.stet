// Builds deep inputs, for the tests and for the scripts in test/ and slow/.

import ordinals { Tree }

// Returns `inner`, inside this many levels of `opening` and `closing`.
pub fn nested(opening: Str, inner: Str, levels: Size, closing: Str = ")") -> Text {
  opening.repeat(levels) + inner + closing.repeat(levels)
}

// Returns the expression sq(…sq(inner)…).
pub fn squared(inner: Str, times: Size) -> Text { nested("sq(", inner, times) }

// Returns a leaf with this many nodes above it, each of which has one child.
pub fn chain(nodes: Size) -> Tree {
  var tree = Tree {}
  for _ in 0..nodes { tree = Tree { children: [tree] } }
  tree
}
