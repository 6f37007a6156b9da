# ordinals
Ordinals in Cantor normal form, for showing that a rewrite or a nested retry has to stop. They count on past infinity, as in `w^w + w^2*3 + 5`, where `w` is the first infinite one, and yet no run of them can fall forever. So give each state of your process an ordinal, and check that every step lowers it.

Add the package with `stet add DIR local/ordinals`, where DIR is this folder.

```stet
import local/ordinals { Descent, check_descent, from_tuple, parse }

fn main() {
  // (mirrors left, tries left): a new mirror may allow any number of tries.
  var descent = Descent.new(from_tuple([2, 0]))
  descent.step_to(from_tuple([1, 1000]))
  Console.print("{descent.current}")  // w + 1000

  a = parse("w + 1")
  Console.print("{a.mul(a)}")  // w^2 + w + 1

  check_descent([parse("w^2"), a, a]) catch problem {
    Console.print("{problem}")  // step 2 doesn't decrease: it goes from w + 1 to w + 1
  }
}
```

For a longer tour, with a buggy retry and a hydra, run `stet run demo/main.stet`.

| Call | What it does |
|-|-|
| `Ordinal.zero()`, `one()`, `omega()`, `from_int(n)`, `from_nat(n)`, `omega_to(a)` | Make an ordinal. Coefficients are `big.Nat`s, so nothing overflows. |
| `"{a}"`, `parse(text)` | Write and read the normal form. JSON holds the same text. |
| `a == b`, `a.is_less_than(b)`, `a.compare(b)` | Compare. An ordinal can also be a Map's key. |
| `a.terms()`, `is_zero()`, `is_finite()`, `is_limit()`, `to_int()`, `to_nat()` | Look inside. |
| `a.add(b)`, `a.mul(b)`, `a.pow(b)` | Order matters: `1 + w`, `2*w` and `2^w` are all `w`. |
| `a.checked_sub(b)` | The `r` for which `b + r` is `a`, or none if `b` is larger. |
| `a.div_rem(b)` | The `q` and `r < b` for which `b*q + r` is `a`, or none if `b` is 0. |
| `a.natural_sum(b)` | Adds like polynomials, in either order. Use it for independent parts of a process. |
| `from_tuple([a, b, c])` | `w^2*a + w*b + c`, for any length. It fails on a negative part. |
| `from_bag(items)` | The natural sum of `w^item` for each ordinal in the list. |
| `from_tree(tree)` | The bag of the children's ordinals. For a tree type of your own, call `from_bag` on those. |
| `check_descent(run)` | Fails with the first step that doesn't decrease, and its two ordinals. |
| `Descent.new(start)`, `step_to(next)` | The same check, made while the process runs. |

## Sizes
- `pow` fails with `TooLarge` for an answer that no list could hold, such as `2^(2^64)`. A smaller one can still fill your memory, so pass `max_size` if the exponent comes from outside.
- `parse` refuses exponents that are nested over 1,000 deep, unless you pass a larger `max_depth`. Reading JSON always has that limit. Limit the length of outside text yourself.
- Trees and exponents are walked by recursion. A native program has stack for 100,000 levels, and panics somewhere above that.

## What's proved
These hold for every call that returns. The laws are in proved.stet, and the mathematics behind them is in theory/.
- Every ordinal is in normal form. Any two compare in exactly one way, comparison is transitive, and it agrees with `==`.
- Sums and products are associative, and `a*(b + c)` is `a*b + a*c`. If `b < c`, then `a + b < a + c`, and `a*b < a*c` unless `a` is 0. Adding undoes subtracting.
- Where `pow` gives an answer, `a^0` is 1, `a^1` is `a`, and `a^(b + c)` is `a^b * a^c`.
- Any ordinal can be divided by any but 0. The divisor times the quotient plus the remainder is the dividend, and the remainder is less than the divisor.
- The natural sum ignores order and grouping, and falls when either part does.
- Tuples of one length are ordered by their first difference. Two bags get the same ordinal exactly when they have the same items, in any order, and replacing an item by any number of smaller ones lowers a bag. Removing a subtree lowers a tree, even if the branches that lost it are then copied.
- A descent check passes exactly the runs that fall at every step, and otherwise names the first step that doesn't. A run that repeats an ordinal never passes.

## What's only tested
- That each ordinal has its own written form, which reads back, and the wording of failures.
- When `pow` fails with `TooLarge`.
- That the arithmetic meets its definitions at limits, and that order, sums, products, division, bags and trees agree with a slow, plain model.
- Large inputs: 200,000 terms or digits, and 10,000 levels.

That no run of ordinals falls forever is a classical theorem, which isn't proved here. And a check only covers the run that it sees, so it doesn't prove that your process stops on other inputs.
