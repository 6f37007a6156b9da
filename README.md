# ordinals
Ordinals in Cantor normal form, for showing that a rewrite or a nested retry has to stop. They count on past infinity, as in `w^w + w^2*3 + 5`, where `w` is the first infinite one, and yet no run of them can fall forever. So give each state of your process an ordinal, and check that every step lowers it. For rewrite rules, you can [check the rules themselves](#showing-that-rewrite-rules-stop), which covers every input.

Add the package with `stet add DIR local/ordinals`, where DIR is this folder.

```stet
import local/ordinals { Descent, check_descent, from_tuple, parse }

fn main() {
  // (mirrors left, tries left): a new mirror may allow any number of tries.
  var descent = Descent.new(from_tuple([2, 0]))
  descent.step_to(from_tuple([1, 1000]))
  Console.print("{descent.current}")  // w + 1000

  a = parse("w + 1")
  Console.print("{a.mul(a)}")  // w^2 + w + 1

  check_descent([parse("w^2"), a, a]) catch problem {
    Console.print("{problem}")  // step 2 doesn't decrease: it goes from w + 1 to w + 1
  }
}
```

For a longer tour, with a buggy retry and a hydra, run `stet run demo/main.stet`.

| Call | What it does |
|-|-|
| `Ordinal.zero()`, `one()`, `omega()`, `from_int(n)`, `from_nat(n)`, `omega_to(a)` | Make an ordinal. Coefficients are `big.Nat`s, so nothing overflows. `from_int` panics on a negative number. |
| `"{a}"`, `parse(text)` | Write and read the normal form. JSON and bytes hold the same text. |
| `a == b`, `a.is_less_than(b)`, `a.compare(b)` | Compare. An ordinal can also be a Map's key. |
| `a.terms()`, `is_zero()`, `is_finite()`, `is_limit()`, `to_int()`, `to_nat()` | Look inside. `terms()` gives a `Frozen` list, which it may have to build for an ordinal that's 100 or more deep. |
| `a.add(b)`, `a.mul(b)`, `a.pow(b)` | Order matters: `1 + w`, `2*w` and `2^w` are all `w`. |
| `a.checked_sub(b)` | The `r` for which `b + r` is `a`, or none if `b` is larger. |
| `a.div_rem(b)` | The `q` and `r < b` for which `b*q + r` is `a`, or none if `b` is 0. |
| `a.natural_sum(b)` | Adds like polynomials, in either order. Use it for independent parts of a process. |
| `a.natural_product(b)` | Multiplies like polynomials, in either order, and adds exponents by the natural sum. |
| `from_tuple([a, b, c])` | `w^2*a + w*b + c`, for any length. It fails on a negative part. |
| `from_ordinal_tuple([a, b, c])` | The same, for [parts that are ordinals](#a-tuple-of-ordinals), by the ordinary product and sum. It fails on an infinite part after the first. |
| `from_bag(items)` | The natural sum of `w^item` for each ordinal in the list. |
| `from_tree(tree)` | The bag of the children's ordinals. For a tree type of your own, call `from_bag` on those. |
| `check_descent(run)` | Fails with the first step that doesn't decrease, and its two ordinals. |
| `Descent.new(start)`, `step_to(next)` | The same check, made while the process runs. |

Every version of this package saves the same text. So if Stet asks after an upgrade whether your saved ordinals still read as they did, answer with the `stet accept` command that it prints for `:same`.

## A tuple of ordinals
A tuple's first part may be any ordinal, such as a bag's or an expression's. The others may be numbers of any size.

```stet
import local/ordinals { Descent, Natural, Ordinal, from_bag, from_ordinal_tuple }

// (bag of jobs left, tries left): splitting a job may allow any number of tries.
fn state(job_sizes: [Natural], tries_left: Natural) -> Ordinal {
  jobs = from_bag(job_sizes.map(size => Ordinal.from_int(size)))
  from_ordinal_tuple([jobs, Ordinal.from_int(tries_left)])
}

fn main() {
  var descent = Descent.new(state([3], 0))  // w^4
  descent.step_to(state([2, 2, 2], 1000))
  descent.step_to(state([2, 2, 2], 999))
  Console.print("{descent.current}")  // w^3*3 + 999
}
```

- **Only the first part may be infinite.** A later one fails with `InfinitePart`, which has its `index` and `value`. The formula would make `(0, w)` level with `(1, 0)`, and `(0, w^2)` higher, so a descent check could pass a step that rises.
- Keep a run's tuples to one length if their first part can be infinite, since `(w)` and `(1, 0)` are both `w`.

## Showing that rewrite rules stop
Give each label a formula. If the rules pass the check, then each use of one lowers the ordinal of any expression that the measure fits, so rewriting has to stop.

```stet
import local/ordinals { FailedRule, parse_expression, parse_measure, parse_rules }

fn main() {
  measure = parse_measure("a = 0\nmul(x, y) = 2*x + y + 1")
  for text in ["mul(mul(a, a), a)", "mul(a, mul(a, a))"] {
    Console.print("{measure.ordinal_of(parse_expression(text))}")  // 3, and then 2
  }

  regroup = "mul(mul(?x, ?y), ?z) -> mul(?x, mul(?y, ?z))"
  measure.check_rules(parse_rules(regroup))
  Console.print("regrouping always stops")

  swap = "mul(?x, ?y) -> mul(?y, ?x)"
  measure.check_rules(parse_rules("{regroup}\n{swap}")) catch FailedRule(problem) {
    Console.print("{problem}")  // rule 2 fails: the constant is 1 on the left and 1 on the right
  }
}
```

**Rules that fail may still stop.** A failure only says that this check can't show it with this measure, so try another.

| Call | What it does |
|-|-|
| `parse_expression(text)`, `Expression.new(label, children)` | Read or build an expression. A label is an ASCII letter, followed by any letters, digits or underscores. |
| `"{e}"`, `e.label`, `e.children` | Print one, or look inside. There's no `==`, which would overflow the stack on a deep one, so compare texts, and use those as keys. |
| `parse_measure(text)` | Reads one label's formula from each line. `measure.floor` is the smallest ordinal of a label without children. |
| `measure.ordinal_of(e)` | Applies the label's formula to the children's ordinals. It fails with `Misfit` on an unknown label or a wrong number of children. |
| `parse_rules(text)` | Reads one `LEFT -> RIGHT` from each line. A variable such as `?x` stands for any expression. |
| `measure.check_rules(rules)` | Fails with `FailedRule`, which has the first failing rule's `number`, from 1. Its `reason` is a misfit, or else the two constants, or else a product of variables and its two coefficients. |

- A formula has its children's names, whole numbers, ordinals in brackets such as `[w^2 + 1]`, `+`, `*` and parentheses. `+` and `*` are the natural sum and product.
- A measure needs a label without children, or it fails with `NoFloor`. Each formula has to rise whenever one child does, for all children from the floor up, or it fails with `NotRising`. So `x*y` needs a floor above 0.
- The check puts floor + x for each variable x, and multiplies out both sides. A rule passes exactly when its left side has the greater constant, and at least the right's coefficient for each product of variables.
- Blank lines are skipped. Malformed text fails with a `ParseError`, which has its line and column. So does a label that's defined twice, a child's name that's repeated, or a name that isn't a child's.

## Sizes
- `ordinal_of` and `check_rules` fail with `TooMuchWork` if the answer is too large to work out in `max_work` steps, as repeated squaring soon is. So does `parse_measure`, in finding the floor. **The default is 2,000,000,000** for each call, so pass more if you want more. A step is about one operation on 64 bits, and the memory that's in use counts too.
- Trees, expressions, rules and formulas have no limit on depth, on any target.
- Each `+` and `*` costs at least the size of its result, so how long a list can be depends on its formula, but not on which way it's nested. With 100,000 items, the default `max_work` is enough for `x + y` on items of 40 terms whose sum stays at 40, and for `x + 10*y + 1`, which adds a digit each time. It isn't enough if that's spelled as a sum of ten `y`, or if each item adds a term.
- An expression that you build from shared parts costs as much to measure or print as one that isn't. Printing and `natural_product` have no limit.
- `pow` fails with `TooLarge` if a finite base's power needs more than `max_size` bits in its coefficient, or an infinite base's multiplies out to more than that many terms. The default is 1,000,000, so pass more if you want more. A refusal costs at most a few times what a power at the limit does.
- An infinite base's power also fails with `TooLarge` if its *length* is over **twice `max_size`, or a million if that's more.** Length counts the terms at every level, and one more for each full 64 bits of a coefficient. So `w^2 + 1` has a length of 3, for its two terms and its exponent's one. That never refuses a power whose written form is under a million bytes.
- `parse` refuses exponents that are nested over 100,000 deep, unless you pass another `max_depth`. Reading JSON always has that limit, though writing it doesn't, so save a deeper ordinal as bytes. Limit the length of outside text yourself.
- The limit is 100,000 in native, JavaScript and Wasm builds alike. On each, whatever it allows can be compared, printed and used as a key.
- Reading bytes has no limit on depth, so forged bytes can hold an ordinal that overflows the stack in any code of yours that recurses through its `terms()`. Take ordinals from strangers as text or JSON.
- JavaScript and Wasm have little stack, so there walk an outside ordinal's exponents in a loop.
- A comparison can take as long as writing the ordinal out, even where its parts share memory. So a tree of your own that shares subtrees costs as much as one that doesn't.

Each limit is the same on every target. Under the defaults, this is the most that we found one call of `parse_measure`, `ordinal_of`, `check_rules` or `pow` to need, by slow/defaults.sh. A refusal can take as long as an answer, so pass a lower limit if you can't wait.

| Target | Time | The process's memory |
|-|-|-|
| Native | 14 seconds | 0.3 GB |
| Wasm, under node | 25 seconds | 0.7 GB |
| JavaScript, under node | 3 minutes | 1.6 GB |

**Node needs a heap of 2 GB,** as `--max-old-space-size=2048` gives it, and more if your own data is large. Reading a text takes memory in proportion to its length, which no limit counts, so limit the length of outside text yourself.

## What's proved
These hold for every call that returns, so they don't rule out running out of stack or memory. They assume the claims of Stet's own libraries. The laws are in proved.stet, and the mathematics behind them is in theory/.

**Order and text**
- Every ordinal is in normal form. Any two compare in exactly one way, comparison is transitive, and it agrees with `==`.
- Two ordinals have the same text exactly when they're equal. `parse` reads that text back, if it's within `max_depth`. So does the reader that JSON uses, up to 100,000 levels and no further, and the one for saved bytes, at any depth.
- `parse` accepts just the texts that the grammar in theory/reading.stet does, with the same meaning.
- `to_int` gives the ordinal's exact value, and gives none only for one that's above the largest Int.

**Arithmetic**
- Sums, products and powers meet their textbook definitions: at 0, at `b + 1`, and at a limit, where the answer is the least bound of those on the way there.
- Sums and products are associative, and `a*(b + c)` is `a*b + a*c`. If `b < c`, then `a + b < a + c`, and `a*b < a*c` unless `a` is 0. Adding undoes subtracting.
- `pow` only refuses a power that really has more than `max_size` terms, or a first coefficient of more than that many bits, or else an infinite base and too much length. Length refuses no power whose written form is under a million bytes.
- A finite base's power, unless it's 0 or 1, is refused exactly when its coefficient has more than `max_size` bits.
- With a positive `max_size`, any power that `pow` gives has at most that many terms. The exception is a limit base, such as `w^2 + w`, whose powers have no more terms than it does.
- Any power of an infinite base that `pow` gives is within the limit on length, which is 2,000,000 by default.
- Where `pow` gives an answer, `a^0` is 1, `a^1` is `a`, and `a^(b + c)` is `a^b * a^c`. If `a` is above 1, then `a^b` and `a^c` compare just as `b` and `c` do.
- Any ordinal can be divided by any but 0. The divisor times the quotient plus the remainder is the dividend, and the remainder is less than the divisor.
- The natural sum ignores order and grouping, and falls when either part does.
- The natural product ignores order and grouping, distributes over the natural sum, and falls when either factor does, unless the other is 0. It multiplies powers of `w` by taking the natural sum of their exponents.

**Measures**
- The ordinal of a tuple, a bag or a tree falls, stays level or rises exactly when that value does, in these orders:
  - Tuples of one length compare by their first difference. That covers every tuple that `from_tuple` or `from_ordinal_tuple` accepts. A leading zero changes nothing in a tuple of numbers.
  - Two bags are level if they have the same items, in any order. Otherwise, take the largest item that they don't have equally often. The bag with fewer of it is smaller.
  - Trees compare as the bags of their children do.
- `from_tuple` refuses exactly the tuples with a negative part, and `from_ordinal_tuple` those with an infinite part after the first. Each names the first such part.
- Any answer of `from_ordinal_tuple` is `w^2*a + w*b + c`, or the like for its length. Whole numbers that aren't negative get the same ordinal from both calls.
- Replacing an item by any number of smaller ones lowers a bag. Removing a subtree lowers a tree, even if the branches that lost it are then copied.
- A descent check passes exactly the runs that fall at every step, and otherwise names the first step that doesn't. A run that repeats an ordinal never passes.

**Rewrite rules**

A measure *fits* an expression if it defines each of its labels, with that number of children. src/rewriting/proofs/ has the exact definitions.
- If rules pass the check, then using one once, anywhere in an expression that the measure fits, gives another that it fits, with a lower ordinal. The variables may stand for any expressions that it fits. Rules that can rewrite such an expression back to itself never pass.
- Where `ordinal_of` gives an answer, that's the label's formula applied to the children's ordinals, and isn't below the floor. It only answers if the measure fits, and only fails with `Misfit` if it doesn't.

These proofs begin once a measure, rules and expressions have been read, so reading their text is only tested. They also don't promise an answer: they'd allow any measure or rule to be refused, and any call, even of `ordinal_of`, to fail with `TooMuchWork`. Nor do they show that `max_work` limits time or memory.

## What's only tested
- That expressions, measures and rules are read and printed as described, and that the floor is some label's ordinal.
- That the check passes every rule that it should, and gives the right reason for the others, against a plain model. That a measure is only refused when it should be, and that `Misfit` names the right label.
- That trees, expressions, rules and formulas 100,000 deep work natively and as JavaScript and Wasm, and a tree a million deep natively.
- That `max_work` and `max_size` stop what's too large before it fills node's heap, and that the default `max_work` measures the lists above.
- That an ordinal's depth doesn't make arithmetic on a wide one much slower.
- The whole trip through JSON or bytes. The proofs stop at the text that those formats are given and hand back.
- That the written form is the usual notation, and that other spellings, such as `ω^2·3`, mean what they should. The proofs only hold the code to the rules in theory/.
- That equal ordinals are the same key in a Map or a Set.
- The wording of failures, and where a `ParseError` points.
- That order, sums, natural sums, products, powers, division, tuples of ordinals, bags and trees agree with a slow, plain model.
- That the deepest texts can be compared, printed and used as keys without running out of stack, natively and as JavaScript and Wasm in node.
- That an ordinal with a million levels reads back from bytes.
- Large inputs: 200,000 terms or digits, a million bits, and 100,000 levels. Nothing is proved about time, including that of a refusal by `pow`.

That no run of ordinals falls forever is a classical theorem, which isn't proved here. And a descent check only covers the run that it sees, so it doesn't prove that your process stops on other inputs.
