// A tour of the package: some arithmetic, a nested retry with and without a bug, and a hydra.

import ordinals { Descent, Ordinal, Tree, check_descent, from_tree, from_tuple, parse }

fn show_arithmetic() {
  a = parse("w*2 + 1")
  b = parse("w^2 + 3")
  Console.print("Arithmetic, with a = {a} and b = {b}")
  Console.print("  a + b = {a.add(b)}")
  Console.print("  b + a = {b.add(a)}")
  Console.print("  natural sum = {a.natural_sum(b)}")
  Console.print("  a * b = {a.mul(b)}")
  Console.print("  b * a = {b.mul(a)}")
  Console.print("  2 ^ a = {Ordinal.from_int(2).pow(a)}")
  if b.mul(a).div_rem(a) is some(found) {
    Console.print("  b * a = a * ({found.quotient}) + {found.remainder}")
  }
}

// Each mirror says how many tries it allows, so nothing bounds the total in advance. The bug is to
// go back to a mirror whose tries have run out.
fn retry(has_bug: Bool) {
  var mirrors_left = 2, tries_left = 1
  var descent = Descent.new(from_tuple([mirrors_left, tries_left]))
  while mirrors_left > 0 or tries_left > 0 {
    if tries_left > 0 {
      tries_left -= 1
    } else {
      if not has_bug { mirrors_left -= 1 }
      tries_left = 3 - mirrors_left
    }

    descent.step_to(from_tuple([mirrors_left, tries_left]))
    Console.print("  step {descent.steps}: {descent.current}")
  }
}

// Cuts off the last head. Unless it grew from the root, its branch then gains two copies.
fn cut_head(edit hydra: Tree) {
  var branch = hydra.children.pop() else return
  neck = branch.children.last() else return
  copies = if neck.children.is_empty() { 3 } else { 1 }
  cut_head(edit branch)
  hydra.children.grow_by(copies, branch)
}

fn fight_hydra() {
  var hydra = Tree {}
  for _ in 0..3 { hydra = Tree { children: [hydra] } }
  var run: List<Ordinal> = [from_tree(hydra)]
  while not hydra.children.is_empty() {
    cut_head(edit hydra)
    run.push(from_tree(hydra))
  }

  check_descent(run)
  Console.print("A hydra that grows back still dies, after {run.size - 1} cuts")
  Console.print("  {run.first_items(5).map(measure => "{measure}").join(" > ")} > ...")
}

fn main() {
  show_arithmetic()
  Console.print("A nested retry, measured by (mirrors left, tries left)")
  retry(has_bug: false)
  Console.print("The same retry, with a bug that would make it loop forever")
  retry(has_bug: true) catch ordinals.NotDescending(problem) { Console.print("  {problem}") }
  fight_hydra()
}
