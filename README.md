# ordinals
This package helps you show that a process has to stop, even when no number bounds its steps, as with a rewrite or a nested retry.

It does that with ordinals, which count on past infinity. They're written in Cantor normal form, as in `w^w + w^2*3 + 5`, where `w` is the first infinite one. No run of them can fall forever, so a process has to stop if each of its steps lowers an ordinal. You can [check a process's steps](#checking-that-a-process-descends) as it runs, or [check rewrite rules](#showing-that-rewrite-rules-stop) once for every input.

Add the package with `stet add DIR local/ordinals`, where DIR is this folder.

## Checking that a process descends
Turn each state of your process into an ordinal, and give those to a `Descent`, which fails at the first step that doesn't lower it. If you already have the whole run, call `check_descent`.

```stet
import local/ordinals { Descent, check_descent, from_tuple, parse }

fn main() {
  // (mirrors left, tries left): a new mirror may allow any number of tries.
  var descent = Descent.new(from_tuple([2, 0]))
  descent.step_to(from_tuple([1, 1000]))
  Console.print("{descent.current}")  // w + 1000

  a = parse("w + 1")
  Console.print("{a.mul(a)}")  // w^2 + w + 1

  check_descent([parse("w^2"), a, a]) catch problem {
    Console.print("{problem}")  // step 2 doesn't decrease: it goes from w + 1 to w + 1
  }
}
```

For a longer tour, with a buggy retry and a hydra, run `stet run demo/main.stet`.

## Working with ordinals
| Call | What it does |
|-|-|
| `Ordinal.zero()`, `one()`, `omega()`, `from_int(n)`, `from_nat(n)`, `omega_to(a)` | Make an ordinal. Coefficients are `big.Nat`s, so nothing overflows. `from_int` panics on a negative number. |
| `"{a}"`, `parse(text)` | Write and read the normal form. JSON and bytes hold the same text. |
| `a == b`, `a.is_less_than(b)`, `a.compare(b)` | Compare. An ordinal can also be a Map's key. |
| `a.terms()`, `is_zero()`, `is_finite()`, `is_limit()`, `to_int()`, `to_nat()` | Look inside. `terms()` gives a `Frozen` list, which it may have to build for an ordinal that's 100 or more deep. |
| `a.add(b)`, `a.mul(b)`, `a.pow(b)` | Add, multiply and raise. Order matters: `1 + w`, `2*w` and `2^w` are all `w`. |
| `a.checked_sub(b)` | Gives the `r` for which `b + r` is `a`, or none if `b` is larger. |
| `a.div_rem(b)` | Divides on the left. It gives the `q` and `r < b` for which `b*q + r` is `a`, or none if `b` is 0. |
| `a.natural_sum(b)` | Adds like polynomials, in either order. Use it for independent parts of a process. |
| `a.natural_product(b)` | Multiplies like polynomials, in either order, and adds exponents by the natural sum. |
| `from_tuple([a, b, c])` | Gives `w^2*a + w*b + c`, and the like for any length. It fails on a negative part. |
| `from_ordinal_tuple([a, b, c])` | Does the same for [parts that are ordinals](#a-tuple-of-ordinals), by the ordinary product and sum. It fails on an infinite part after the first. |
| `from_bag(items)` | Gives the natural sum of `w^item` for each ordinal in the list. |
| `from_tree(tree)` | Gives the bag of the children's ordinals, so a leaf is 0 and only the tree's shape counts. For a tree type of your own, call `from_bag` on those. |
| `check_descent(run)` | Fails with the first step that doesn't decrease, and its two ordinals. |
| `Descent.new(start)`, `step_to(next)` | Make the same check while the process runs. |

Every version of this package saves the same text. So if Stet asks after an upgrade whether your saved ordinals still read as they did, answer with the `stet accept` command that it prints for `:same`.

## A tuple of ordinals
A tuple's first part may be any ordinal, such as a bag's or an expression's. The others may be numbers of any size.

```stet
import local/ordinals { Descent, Natural, Ordinal, from_bag, from_ordinal_tuple }

// (bag of jobs left, tries left): splitting a job may allow any number of tries.
fn state(job_sizes: [Natural], tries_left: Natural) -> Ordinal {
  jobs = from_bag(job_sizes.map(size => Ordinal.from_int(size)))
  from_ordinal_tuple([jobs, Ordinal.from_int(tries_left)])
}

fn main() {
  var descent = Descent.new(state([3], 0))  // w^4
  descent.step_to(state([2, 2, 2], 1000))
  descent.step_to(state([2, 2, 2], 999))
  Console.print("{descent.current}")  // w^3*3 + 999
}
```

- **Only the first part may be infinite.** A later one fails with `InfinitePart`, which has its `index` and `value`. The formula would make `(0, w)` level with `(1, 0)`, and `(0, w^2)` higher, so a descent check could pass a step that rises.
- Keep a run's tuples to one length if their first part can be infinite, since `(w)` and `(1, 0)` are both `w`.

## Showing that rewrite rules stop
An *expression* is a label with any children, such as `mul(a, a)`. A *measure* gives each label a formula, which makes its ordinal from those of its children. If the rules pass the check, then each use of one lowers the ordinal of any expression that the measure fits, so rewriting has to stop.

```stet
import local/ordinals { FailedRule, parse_expression, parse_measure, parse_rules }

fn main() {
  measure = parse_measure("a = 0\nmul(x, y) = 2*x + y + 1")
  for text in ["mul(mul(a, a), a)", "mul(a, mul(a, a))"] {
    Console.print("{measure.ordinal_of(parse_expression(text))}")  // 3, and then 2
  }

  regroup = "mul(mul(?x, ?y), ?z) -> mul(?x, mul(?y, ?z))"
  measure.check_rules(parse_rules(regroup))
  Console.print("regrouping always stops")

  swap = "mul(?x, ?y) -> mul(?y, ?x)"
  measure.check_rules(parse_rules("{regroup}\n{swap}")) catch FailedRule(problem) {
    Console.print("{problem}")  // rule 2 fails: the constant is 1 on the left and 1 on the right
  }
}
```

**Rules that fail may still stop.** A failure only says that this check can't show it with this measure, so try another.

| Call | What it does |
|-|-|
| `parse_expression(text)`, `Expression.new(label, children)` | Read or build an expression. A label is an ASCII letter, followed by any letters, digits or underscores. |
| `"{e}"`, `e.label`, `e.children` | Print one, or look inside. There's no `==`, which would overflow the stack on a deep one, so compare texts, and use those as keys. |
| `parse_measure(text)` | Reads one label's formula from each line. `measure.floor` is the smallest ordinal of a label without children. |
| `measure.ordinal_of(e)` | Applies the label's formula to the children's ordinals. It fails with `Misfit` on an unknown label or a wrong number of children. |
| `parse_rules(text)` | Reads one `LEFT -> RIGHT` from each line. A variable such as `?x` stands for any expression. |
| `measure.check_rules(rules)` | Fails with `FailedRule`, which has the first failing rule's `number`, from 1. Its `reason` is a misfit, or else the two constants, or else a product of variables and its two coefficients. |

- A formula has its children's names, whole numbers, ordinals in brackets such as `[w^2 + 1]`, `+`, `*` and parentheses. `+` and `*` are the natural sum and product.
- A measure needs a label without children, or it fails with `NoFloor`. Each formula has to rise whenever one child does, for all children from the floor up, or it fails with `NotRising`. So `x*y` needs a floor above 0.
- The check puts floor + x for each variable x, and multiplies out both sides. A rule passes exactly when its left side has the greater constant, and at least the right's coefficient for each product of variables.
- Blank lines are skipped. Malformed text fails with a `ParseError`, which has its line and column. So does a label that's defined twice, a child's name that's repeated, or a name that isn't a child's.

## Limits
A short input can ask for an enormous answer, so there are three limits. Each is an argument that you can pass, and each is the same in native, JavaScript and Wasm builds.

| Limit | Default | Calls that take it | What it counts | Failure |
|-|-|-|-|-|
| `max_size` | 1,000,000 | `pow` | A power's terms, bits and length | `TooLarge` |
| `max_work` | 2,000,000,000 | `parse_measure`, `ordinal_of`, `check_rules` | The steps and memory of one call | `TooMuchWork` |
| `max_depth` | 100,000 | `parse` | How deeply exponents are nested | `ParseError` |

**If a call is refused,** catch the failure. It says nothing about whether your process stops, and if you can afford the answer, you can call again with a higher limit. A refusal can take as long as an answer, so pass a lower limit if you can't wait.

```stet
import local/ordinals { TooLarge, parse }

fn main() {
  (base, exponent) = (parse("w + 1"), parse("3"))
  power = base.pow(exponent, max_size: 3) catch TooLarge(problem) {
    Console.print("{problem}")  // the power needs more terms or bits than max_size, which is 3
    base.pow(exponent, max_size: 4)
  }

  Console.print("{power}")  // w^3 + w^2 + w + 1
}
```

### The size of a power
A finite base's power is refused if its coefficient needs more than `max_size` bits. An infinite base's is refused if it multiplies out to more than `max_size` terms. A refusal costs at most a few times what a power at the limit does.

An infinite base's power is also refused if its *length* is over twice `max_size`, or a million if that's more. Length counts the terms at every level, and one more for each full 64 bits of a coefficient. So `w^2 + 1` has a length of 3, for its two terms and its exponent's one. Length never refuses a power whose written form is under a million bytes.

### The work of a measure
A step is about one operation on 64 bits, and the memory that's in use counts too. Repeated squaring soon runs out of steps. `parse_measure` can run out too, since it works out the floor.

Each `+` and `*` costs at least the size of its result, so how long a list can be depends on its formula, but not on which way it's nested. With 100,000 items, the default is enough for `x + y` on items of 40 terms whose sum stays at 40, and for `x + 10*y + 1`, which adds a digit each time. It isn't enough if that's spelled as a sum of ten `y`, or if each item adds a term.

### The depth of an ordinal
Whatever the default `max_depth` allows can be compared, printed and used as a key on every target. JavaScript and Wasm have little stack, though, so there your own code should walk an outside ordinal's exponents in a loop.

Reading JSON always has the default limit, though writing it has none, so save a deeper ordinal as bytes. Reading bytes has no limit, so forged bytes can hold an ordinal that overflows the stack in any code of yours that recurses through its `terms()`. **Take ordinals from strangers as text or JSON.**

### What has no limit
- Reading a text takes memory in proportion to its length, which no limit counts. **Limit the length of outside text yourself.**
- Trees, expressions, rules and formulas may be of any depth, on any target.
- Printing and `natural_product` take as long as they need.
- Sharing memory saves no time. A comparison can take as long as writing the ordinal out, and a tree or an expression that shares its parts costs as much to measure or print as one that doesn't.

### Time and memory on each target
Under the defaults, this is the most that we found one call of `parse_measure`, `ordinal_of`, `check_rules` or `pow` to need, by slow/defaults.sh.

| Target | Time | The process's memory |
|-|-|-|
| Native | 14 seconds | 0.3 GB |
| Wasm, under node | 25 seconds | 0.7 GB |
| JavaScript, under node | 3 minutes | 1.6 GB |

**For JavaScript, node needs a heap of 2 GB,** as `--max-old-space-size=2048` gives it, and more if your own data is large. A process that makes many of the largest calls in a row can grow to 2 GB.

**In JavaScript, your own code can make long numbers two to four times slower,** since Stet chooses how to keep digits once for a whole program. We know of two causes: a `main` that can fail with `FailedRule`, and a function that returns a `read` of a `big.Nat`, a `Term` or a list of terms.

**For a Wasm program under node 22's WASI, pass `--no-turbo-fast-api-calls`.** Without that flag, a large call can crash node. The figures for Wasm were measured with it.

## What's proved
These hold for every call that returns, so they don't rule out running out of stack or memory. They assume the claims of Stet's own libraries. The laws are in proved.stet, and the mathematics behind them is in theory/.

**Order and text**
- Every ordinal is in normal form. Any two compare in exactly one way, comparison is transitive, and it agrees with `==`.
- Two ordinals have the same text exactly when they're equal. `parse` reads that text back, if it's within `max_depth`. So does the reader that JSON uses, up to 100,000 levels and no further, and the one for saved bytes, at any depth.
- `parse` accepts just the texts that the grammar in theory/reading.stet does, with the same meaning.
- `to_int` gives the ordinal's exact value, and gives none only for one that's above the largest Int.

**Arithmetic**
- Sums, products and powers meet their textbook definitions: at 0, at `b + 1`, and at a limit, where the answer is the least bound of those on the way there.
- Sums and products are associative, and `a*(b + c)` is `a*b + a*c`. If `b < c`, then `a + b < a + c`, and `a*b < a*c` unless `a` is 0. Adding undoes subtracting.
- `pow` only refuses a power that really has more than `max_size` terms, or a first coefficient of more than that many bits, or else an infinite base and too much length. Length refuses no power whose written form is under a million bytes.
- A finite base's power, unless it's 0 or 1, is refused exactly when its coefficient has more than `max_size` bits.
- With a positive `max_size`, any power that `pow` gives has at most that many terms. The exception is a limit base, such as `w^2 + w`, whose powers have no more terms than it does.
- Any power of an infinite base that `pow` gives is within the limit on length, which is 2,000,000 by default.
- Where `pow` gives an answer, `a^0` is 1, `a^1` is `a`, and `a^(b + c)` is `a^b * a^c`. If `a` is above 1, then `a^b` and `a^c` compare just as `b` and `c` do.
- Any ordinal can be divided by any but 0. The divisor times the quotient plus the remainder is the dividend, and the remainder is less than the divisor.
- The natural sum ignores order and grouping, and falls when either part does.
- The natural product ignores order and grouping, distributes over the natural sum, and falls when either factor does, unless the other is 0. It multiplies powers of `w` by taking the natural sum of their exponents.

**Tuples, bags, trees and descent**
- The ordinal of a tuple, a bag or a tree falls, stays level or rises exactly when that value does, in these orders:
  - Tuples of one length compare by their first difference. That covers every tuple that `from_tuple` or `from_ordinal_tuple` accepts. A leading zero changes nothing in a tuple of numbers.
  - Two bags are level if they have the same items, in any order. Otherwise, take the largest item that they don't have equally often. The bag with fewer of it is smaller.
  - Trees compare as the bags of their children do.
- `from_tuple` refuses exactly the tuples with a negative part, and `from_ordinal_tuple` those with an infinite part after the first. Each names the first such part.
- Any answer of `from_ordinal_tuple` is `w^2*a + w*b + c`, or the like for its length. Whole numbers that aren't negative get the same ordinal from both calls.
- Replacing an item by any number of smaller ones lowers a bag. Removing a subtree lowers a tree, even if the branches that lost it are then copied.
- A descent check passes exactly the runs that fall at every step, and otherwise names the first step that doesn't. A run that repeats an ordinal never passes.

**Rewrite rules**

A measure *fits* an expression if it defines each of its labels, with that number of children. src/rewriting/proofs/ has the exact definitions.
- If rules pass the check, then using one once, anywhere in an expression that the measure fits, gives another that it fits, with a lower ordinal. The variables may stand for any expressions that it fits. Rules that can rewrite such an expression back to itself never pass.
- Where `ordinal_of` gives an answer, that's the label's formula applied to the children's ordinals, and isn't below the floor. It only answers if the measure fits, and only fails with `Misfit` if it doesn't.

These proofs begin once a measure, rules and expressions have been read, so reading their text is only tested. They also don't promise an answer: they'd allow any measure or rule to be refused, and any call, even of `ordinal_of`, to fail with `TooMuchWork`. Nor do they show that `max_work` limits time or memory.

## What's only tested
Tests check each of these on chosen or generated inputs, and no proof covers them.

**Ordinals**
- Order, sums, natural sums, products, powers, division, tuples of ordinals, bags and trees agree with a slow, plain model.
- The written form is the usual notation, and other spellings, such as `ω^2·3`, mean what they should. The proofs only hold the code to the rules in theory/.
- An ordinal survives the whole trip through JSON or bytes, and one with a million levels reads back from bytes. The proofs stop at the text that those formats are given and hand back.
- Equal ordinals are the same key in a Map or a Set.
- Failures have the right wording, and a `ParseError` points to the right place.

**Rewrite rules**
- Expressions, measures and rules are read and printed as described, and the floor is some label's ordinal.
- The check passes every rule that it should, and gives the right reason for the others, as a plain model does.
- A measure is only refused when it should be, and `Misfit` names the right label.

**Time, stack and memory**
- Inputs of 200,000 terms or digits, a million bits or 100,000 levels are answered. Nothing is proved about time, including that of a refusal by `pow`.
- The deepest texts can be compared, printed and used as keys without running out of stack, natively and as JavaScript and Wasm in node.
- Trees, expressions, rules and formulas 100,000 deep work on those three targets, and a tree a million deep works natively.
- `max_work` and `max_size` stop what's too large before it fills node's heap, and the default `max_work` measures the lists above.
- In JavaScript, no call of this package makes a program keep its digits in the slow way.
- An ordinal's depth doesn't make arithmetic on a wide one much slower.

That no run of ordinals falls forever is a classical theorem, which isn't proved here. And a descent check only covers the run that it sees, so it doesn't prove that your process stops on other inputs.
