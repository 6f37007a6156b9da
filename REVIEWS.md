# Reviews

## 2027-01-07, of e097b1b
Two bugs, both about `max_work`. No wrong ordinal or verdict turned up.

**Tried:** 85,000 calls against a separate Python model, covering arithmetic, divisions built from known answers, ties, both kinds of tuple, bags, descent, saving, measures, and each rule's verdict and reason. They had coefficients at the edges of machine words, and depths around 100. Also 300,000 damaged texts, none of which panicked, and 11,000 calls of those two kinds as JavaScript and Wasm. Then odd text and its error positions, some 50 wide or deep inputs with their times and memory, and README.md's three examples in an outside project.

### Bugs
1. **A measure of 312 bytes ends the whole process in JavaScript.**
   - Input, in a test that's run by `stet test FILE --js`, with `set_time_limit(150s)`:
     ```stet
     factors = List.filled_by(16, n => "[w^{1 << n} + 1]").join("*")
     expect parse_measure("a = {factors}{"*2".repeat(60)}") fails TooMuchWork { .. }
     ```
   - Right answer: `TooMuchWork`, as a native build (in 0.5 s) and Wasm give, or else the measure. Rule 13 in NOTES.md says that no text of a measure or rules causes a panic on any target, and README.md says that `max_work` counts memory too.
   - What it did: after about 20 s, node aborted with "JavaScript heap out of memory", which a caller can't catch. The test runner's heap is 2 GB, and no larger one was tried.
   - `check_rules` does the same after 40 s. The measure is `a = 1`, `sq(x) = x*x` and `f(x) = x` followed by 30,000 of `*1`. The rule is `f(sq(…sq(?x)…)) -> a`, with eight `sq`.

2. **The default `max_work` refuses some lists of 100,000 items that README.md says it measures.** This is minor, since the refusal is reported.
   - Input: `cons(a, cons(a, … a))` with 100,000 of `cons`, under `a = [w^40 + w^39 + … + w]` and `cons(x, y) = x + y`.
   - Right answer: `w^40*100001 + … + w*100001`. README.md says that the default "measures a list of 100,000 items, even if each adds a digit to the answer, but not if each adds a term", and here the answer stays at 40 terms.
   - What it did: `TooMuchWork`, after 0.2 s. The same list nested to the left, `cons(cons(…, a), a)`, gets that answer in 0.3 s.
   - It also refuses `a = 0` with `cons(x, y) = x + y + … + y + 1`, with ten `y`, where each item adds one digit. Written as `x + 10*y + 1`, that's measured.

### For the owner to decide
README.md or NOTES.md names each of these gaps. This is what they come to.
- **A pair such as (tries left, bag of jobs) can't be measured.** The ticket asks for the formula on any ordinals, but `(0, w)` and `(w^w, w)` fail with `InfinitePart`. The reason in NOTES.md is sound: the formula would make `(0, w)` level with `(1, 0)`.
- **Tuples of mixed lengths get no warning.** The run `(w^2)`, `(1, 0)` passes a descent check, though it rises if the shorter tuple is read with a zero in front, as a tuple of numbers is.
- **A refusal can take far longer than README.md's two seconds.** Take `a = [w^w^…^2]`, 100,000 deep, with `f(x) = x + x`, and an expression of 1,000 nested `f`. It's refused after 10 s natively, 27 s as Wasm and 84 s as JavaScript.
- **A refusal can use 1.6 GB,** as `a = ` with 50,000 nines and then 100,000 of `+1` does natively. README.md gives no figure for memory.
- **A list that adds a term for each item is refused long before 100,000.** Under `a = 0` and `f(x) = [w]*x + 1`, 1,300 levels take 0.1 s, and 1,400 are too much work.
- **`max_size` doesn't bound memory.** `(w^(w^1000 + … + w) + 1)^5000` is far inside the default, and took 1.5 GB to work out, print and read back.
- **Shared parts make comparison exponential.** Start from 0 and 1, and 42 times take the bag of the last two ordinals. Comparing the result with itself takes 8 s, and each further step takes 1.6 times as long.
- **`from_tree` panics on a deep tree outside native builds:** on a chain of 5,000 as Wasm, and of 10,000 as JavaScript.
- **JSON writes an ordinal that's 100,001 deep without complaint,** and then refuses to read it.
- **Forged bytes can overflow a caller's stack.** An ordinal 3,000,000 deep was read, printed and compared, but a caller's recursion through its `terms()` panicked.

## 2027-01-08, of 4834aff
One minor bug, about speed. No wrong ordinal or verdict turned up. The code hasn't changed since the review above, so its two bugs are still open.

**Tried,** where that review didn't look:
- 144,000 measures and 45,000 texts of rules, about half of them malformed, against separate readers written in Python. They agreed on what's refused and on which line, on `NotRising`, and on finite values. Each rule that passed fell at the numbers that were put into it.
- 2,000 products, differences and divisions with coefficients of thousands of digits, built from known answers, natively and as JavaScript and Wasm.
- The package inside a library that Python and node call, with 200,000 terms or children, expressions a million deep, and Sets of ordinals that are nearly alike. Ordinals 100,000 deep also worked on a thread with 256 KB of stack.
- Deep inputs in tasks and parallel loops, one measure shared by several threads, CSV, and JSON keys that spell one ordinal in two ways.
- Five earlier versions, which all save a sample as today's does, and an upgrade from the oldest by README.md's `:same` advice. `stet prove deps` passes in an importer, and `stet release` in the package.
- Forging an `Expression`, a `Measure` or a `Descent` from outside, by `..` or through a format, which doesn't compile.

### Bugs
1. **One more level of depth makes `mul` 1,400 times slower, and `div_rem` 140 times.** This is minor, since the answers are right and the input is unusual: it has to be both wide and about 100 deep.
   - Input, in a native `stet build`:
     ```stet
     tower = parse("w^".repeat(99) + "2")
     a = Ordinal.omega_to(tower.add(from_tuple(List.filled(100_000, 1))))
     b = from_bag(List.filled_by(20_000, n => Ordinal.omega_to(tower).add(Ordinal.from_int(n))))
     product = a.mul(b)
     division = b.div_rem(a)
     ```
   - Right answer: `b` as the product and as the quotient, in under a second. With 98 in place of 99, the two calls take 0.03 s and 0.5 s, and the operands and answers are hardly any smaller.
   - What it did: it gave those answers after 44 s and 76 s. The time grows with the 100,000 times the 20,000, and no limit applies to either call.

### For the owner to decide
README.md names each of these gaps, or the limit behind it.
- **A short power ends the whole process in JavaScript.** `w^(w^5 + w^4 + w^3 + w^2 + w + 1) + 1` to the power 999999 is within the default `max_size`. Node, with its default heap of 4 GB, aborted after 66 s with "JavaScript heap out of memory". Native and Wasm builds answer in about 3 s, with 1.2 GB. README.md's advice is to limit the length of outside operands, but these are 37 and 6 bytes, so it takes a lower `max_size`.
- **The earlier review's first bug depends on node's heap.** With 4 GB, both of its inputs fail properly with `TooMuchWork`, after 9 s and 22 s, but the process grows to over 5 GB.
- **`from_tree` has less stack in a native library than README.md's 100,000 levels for a program.** Called from Python, it panics on a chain of 58,000, or of 6,700 on a thread with 1 MB. README.md only warns of JavaScript and Wasm.
- **A rule with 16 variables can be too much work.** Under `a = 2` and `mul(x, y) = x*y`, the default refuses `mul(?x0, mul(?x1, … mul(?x15, a)…)) -> a`, and passes it with 15. A plain sum is refused at about 2,150 variables.
- **`natural_product` has no limit, and takes 15 s** to square `w^6000 + w^5999 + … + w`, though the answer has only 11,999 terms.
