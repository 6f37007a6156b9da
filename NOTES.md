# Notes

## Rules that must always hold
1. Every ordinal has one written form: equal ordinals look the same, and different ones don't.
2. Any two ordinals can be compared, and the answers never contradict each other.
3. Sums, products and powers are exact, and respect the order of their operands.
4. The natural sum ignores order. The natural product ignores order and grouping, distributes over the natural sum, and falls when either factor does, unless the other is 0.
5. The divisor times the quotient plus the remainder is exactly the dividend, and the remainder is less than the divisor.
6. A finite base's power, unless it's 0 or 1, is refused exactly when its coefficient needs more than `max_size` bits.
7. A tuple, a bag or a tree that gets smaller gets a smaller ordinal, and one that doesn't, doesn't. A tuple of whole numbers, none of them negative, gets the same ordinal whether its parts are given as numbers or as ordinals.
8. A descent check passes only a run that falls at every step, and otherwise names the first step that doesn't.
9. If rules pass the check, then using any of them once, anywhere in any expression that the measure fits, lowers that expression's ordinal.
10. A saved ordinal reads back: from bytes at any depth, and from JSON if it's nested up to 100,000 deep.
11. On any target, no tree is too deep to measure, no text or JSON that's accepted by default is too deep to compare, print or use as a key, and no text of an expression, a measure or rules causes a panic.
12. With the default limits, no short measure, rule, expression or power ends the process on any target, given a 2 GB heap. It's answered exactly, or refused in a way that the caller can catch.

## Other rules
These are the ones that neither SPEC.md nor README.md gives.

**Ordinals and their text**
- The ordinals are those below epsilon-zero, which are the ones that nested sums of powers of `w` can write.
- The written form is ASCII. It leaves out `^1` and `*1`, and puts an exponent in parentheses unless it's a number or `w`.
- `parse` also accepts `ω`, `·`, ASCII spaces, tabs and line breaks between its parts, leading zeros, `^0`, `^1`, `*1`, terms that are 0, and `w^w^2` for `w^(w^2)`. It does no arithmetic, so it refuses `1 + w` and `w + w`.
- JSON has one message for any text that it refuses as an ordinal, and that gives the limit on depth.

**Powers**
- 0^0 is 1. A power that's 0 or 1 is never refused, and a `max_size` of 0 refuses all others.
- Apart from length, `max_size` only counts what the exponent's finite part multiplies out, and it doesn't count the terms of a limit base's power.
- The limit on length is exact, and covers every power of an infinite base, even a limit's or a first power. Its `TooLarge` names `max_size`, as any other does.

**Tuples and descent**
- The `index` of a tuple's refused part counts from 0.
- Steps are numbered from 1: step n leads from `run[n - 1]` to `run[n]`.
- A run with fewer than two ordinals passes the descent check, and a run needn't end at 0.
- A step that a `Descent` refuses changes nothing, and isn't counted.

**Expressions, measures and rules**
- A label with no children has no parentheses, so `a()` is malformed. So are `? x`, `?x(a)`, and a variable outside a rule.
- Tabs count as spaces, and lines may end in CR LF. A lone expression may span lines, but a rule or a label's formula may not.
- Building an expression in code fails if its label isn't a name.
- A child may be called `w`, or have a label's name. Only inside brackets is `w` the ordinal.
- A measure's faults are reported in this order: the first in its text, then a missing floor, then the first label whose formula doesn't rise.
- The label that a measure doesn't fit is the first in reading order. It's looked for before any arithmetic on that expression or rule.
- Each rule has its own variables. A failing product lists them in the order in which the rule first uses them.
- All the rules of one check share its `max_work`, and it stops at the first rule that fails or is too large.
- The memory that `max_work` counts is what the call has built and still needs. The measure's own constants are free.
