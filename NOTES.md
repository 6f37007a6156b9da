# Notes

## Rules that must always hold
1. Every ordinal has one written form: equal ordinals look the same, and different ones don't.
2. Any two ordinals can be compared, and the answers never contradict each other.
3. Sums, products and powers are exact, and respect the order of their operands. The natural sum ignores it.
4. The divisor times the quotient plus the remainder is exactly the dividend, and the remainder is less than the divisor.
5. A tuple, a bag or a tree that gets smaller gets a smaller ordinal, and one that doesn't, doesn't.
6. A descent check passes only a run that falls at every step, and otherwise names the first step that doesn't.
7. An ordinal that was saved as bytes reads back.
8. A finite base's power, unless it's 0 or 1, is refused exactly when its coefficient needs more than `max_size` bits.
9. An ordinal that's nested up to 100,000 deep reads back from the JSON that was written for it.
10. No text or JSON that's accepted by default is too deep to compare, print or use as a key, on any target.
11. The natural product ignores order and grouping, distributes over the natural sum, and falls when either factor does, unless the other is 0.
12. If rules pass the check, then using any of them once, anywhere in any expression that the measure fits, lowers that expression's ordinal.
13. No text of an expression, a measure or rules causes a panic, on any target.
14. A tuple of whole numbers, none of them negative, gets the same ordinal whether its parts are given as numbers or as ordinals.
15. With the default limits, no short measure, rule, expression or power ends the process on any target, given a 2 GB heap. It's answered exactly, or refused in a way that the caller can catch.
16. No tree is too deep to measure, on any target.

## Other rules
- Division is left division: the divisor times the quotient, in that order, plus the remainder.
- `from_tree` measures only a tree's shape. A leaf is 0, and labels and the order of children don't count.
- `parse` does no arithmetic, so it refuses `1 + w` and `w + w`.
- Steps are numbered from 1: step n leads from `run[n - 1]` to `run[n]`.
- Reading bytes has no limit on depth, since whatever was saved has to read back.
- JSON has one message for any text that it refuses as an ordinal, and that gives the limit on depth.
- A tree that shares subtrees may cost as much as one that doesn't.
- The ordinals are those below epsilon-zero, which are the ones that nested sums of powers of `w` can write.
- The written form is ASCII. It leaves out `^1` and `*1`, and puts an exponent in parentheses unless it's a number or `w`.
- `parse` also accepts `ω`, `·`, ASCII spaces, tabs and line breaks between its parts, leading zeros, `^0`, `^1`, `*1`, terms that are 0, and `w^w^2` for `w^(w^2)`.
- 0^0 is 1.
- Apart from length, `max_size` only counts what a power's finite part multiplies out: terms for an infinite base that isn't a limit, and the coefficient's bits for a finite one. A power that's 0 or 1 is never refused, and a `max_size` of 0 refuses all others.
- The limit on length is exact, and covers every power of an infinite base, even a limit's or a first power. It fails with the same `TooLarge`, which names `max_size`.
- A shorter tuple is measured as if it had zeros in front, unless its first part is infinite. Then it only compares with tuples of its own length, since (w) and (1, 0) are both w.
- A tuple's later parts have to be finite, even if only zeros come before them. The first that isn't is named, by its index from 0.
- A run with fewer than two ordinals passes the descent check, and a run needn't end at 0.
- A step that a `Descent` refuses changes nothing, and isn't counted.
- The limit on depth is the same on every target, though that costs some speed.
- A label with no children has no parentheses, so `a()` is malformed. So are `? x`, `?x(a)`, and a variable outside a rule.
- Tabs count as spaces, and lines may end in CR LF. A lone expression may span lines, but a rule or a label's formula may not.
- Building an expression in code fails if its label isn't a name.
- A child may be called `w`, or have a label's name. Only inside brackets is `w` the ordinal.
- A measure's faults are reported in this order: the first in its text, then a missing floor, then the first label whose formula doesn't rise.
- Reading a measure works out its floor, so that too can fail as too large.
- The label that a measure doesn't fit is the first in reading order. It's looked for before any arithmetic on that expression or rule.
- Each rule has its own variables. A failing product lists them in the order in which the rule first uses them.
- `max_work` covers a whole call, and not each rule. A check stops at the first rule that fails or is too large.
- The memory that `max_work` counts is what the call has built and still needs. The measure's own constants are free.
