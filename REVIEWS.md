# Reviews

## 2027-01-07, of e097b1b
Two bugs, both about `max_work`. No wrong ordinal or verdict turned up.

**Tried:** 85,000 calls against a separate Python model, covering arithmetic, divisions built from known answers, ties, both kinds of tuple, bags, descent, saving, measures, and each rule's verdict and reason. They had coefficients at the edges of machine words, and depths around 100. Also 300,000 damaged texts, none of which panicked, and 11,000 calls of those two kinds as JavaScript and Wasm. Then odd text and its error positions, some 50 wide or deep inputs with their times and memory, and README.md's three examples in an outside project.

### Bugs
1. **A measure of 312 bytes ends the whole process in JavaScript.**
   - Input, in a test that's run by `stet test FILE --js`, with `set_time_limit(150s)`:
     ```stet
     factors = List.filled_by(16, n => "[w^{1 << n} + 1]").join("*")
     expect parse_measure("a = {factors}{"*2".repeat(60)}") fails TooMuchWork { .. }
     ```
   - Right answer: `TooMuchWork`, as a native build (in 0.5 s) and Wasm give, or else the measure. Rule 13 in NOTES.md says that no text of a measure or rules causes a panic on any target, and README.md says that `max_work` counts memory too.
   - What it did: after about 20 s, node aborted with "JavaScript heap out of memory", which a caller can't catch. The test runner's heap is 2 GB, and no larger one was tried.
   - `check_rules` does the same after 40 s. The measure is `a = 1`, `sq(x) = x*x` and `f(x) = x` followed by 30,000 of `*1`. The rule is `f(sq(…sq(?x)…)) -> a`, with eight `sq`.

2. **The default `max_work` refuses some lists of 100,000 items that README.md says it measures.** This is minor, since the refusal is reported.
   - Input: `cons(a, cons(a, … a))` with 100,000 of `cons`, under `a = [w^40 + w^39 + … + w]` and `cons(x, y) = x + y`.
   - Right answer: `w^40*100001 + … + w*100001`. README.md says that the default "measures a list of 100,000 items, even if each adds a digit to the answer, but not if each adds a term", and here the answer stays at 40 terms.
   - What it did: `TooMuchWork`, after 0.2 s. The same list nested to the left, `cons(cons(…, a), a)`, gets that answer in 0.3 s.
   - It also refuses `a = 0` with `cons(x, y) = x + y + … + y + 1`, with ten `y`, where each item adds one digit. Written as `x + 10*y + 1`, that's measured.

### For the owner to decide
README.md or NOTES.md names each of these gaps. This is what they come to.
- **A pair such as (tries left, bag of jobs) can't be measured.** The ticket asks for the formula on any ordinals, but `(0, w)` and `(w^w, w)` fail with `InfinitePart`. The reason in NOTES.md is sound: the formula would make `(0, w)` level with `(1, 0)`.
- **Tuples of mixed lengths get no warning.** The run `(w^2)`, `(1, 0)` passes a descent check, though it rises if the shorter tuple is read with a zero in front, as a tuple of numbers is.
- **A refusal can take far longer than README.md's two seconds.** Take `a = [w^w^…^2]`, 100,000 deep, with `f(x) = x + x`, and an expression of 1,000 nested `f`. It's refused after 10 s natively, 27 s as Wasm and 84 s as JavaScript.
- **A refusal can use 1.6 GB,** as `a = ` with 50,000 nines and then 100,000 of `+1` does natively. README.md gives no figure for memory.
- **A list that adds a term for each item is refused long before 100,000.** Under `a = 0` and `f(x) = [w]*x + 1`, 1,300 levels take 0.1 s, and 1,400 are too much work.
- **`max_size` doesn't bound memory.** `(w^(w^1000 + … + w) + 1)^5000` is far inside the default, and took 1.5 GB to work out, print and read back.
- **Shared parts make comparison exponential.** Start from 0 and 1, and 42 times take the bag of the last two ordinals. Comparing the result with itself takes 8 s, and each further step takes 1.6 times as long.
- **`from_tree` panics on a deep tree outside native builds:** on a chain of 5,000 as Wasm, and of 10,000 as JavaScript.
- **JSON writes an ordinal that's 100,001 deep without complaint,** and then refuses to read it.
- **Forged bytes can overflow a caller's stack.** An ordinal 3,000,000 deep was read, printed and compared, but a caller's recursion through its `terms()` panicked.
