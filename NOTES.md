# Notes

## Open questions
- **Is one depth limit on every target worth some speed?** A package can't give JavaScript and Wasm a lower limit unless each program that imports it marks it `trusted`. So deep ordinals are stored in a way that's safe on all targets (src/towers.stet), which makes work on small ones 10 to 30% slower, and on very deep ones several times slower. If asking for that trust is acceptable, a limit for each target would win this back.

## Rules that must always hold
1. Every ordinal has one written form: equal ordinals look the same, and different ones don't.
2. Any two ordinals can be compared, and the answers never contradict each other.
3. Sums, products and powers are exact, and respect the order of their operands. The natural sum ignores it.
4. The divisor times the quotient plus the remainder is exactly the dividend, and the remainder is less than the divisor.
5. A tuple, a bag or a tree that gets smaller gets a smaller ordinal, and one that doesn't, doesn't.
6. A descent check passes only a run that falls at every step, and otherwise names the first step that doesn't.
7. An ordinal that was saved as bytes reads back.
8. A finite base's power, unless it's 0 or 1, is refused exactly when its coefficient needs more than `max_size` bits.
9. An ordinal that's nested up to 100,000 deep reads back from the JSON that was written for it.
10. No text or JSON that's accepted by default is too deep to compare, print or use as a key, on any target.

## Other rules
- Division is left division: the divisor times the quotient, in that order, plus the remainder.
- `from_tree` measures only a tree's shape. A leaf is 0, and labels and the order of children don't count.
- `parse` does no arithmetic, so it refuses `1 + w` and `w + w`.
- Steps are numbered from 1: step n leads from `run[n - 1]` to `run[n]`.
- Reading bytes has no limit on depth, since whatever was saved has to read back.
- JSON has one message for any text that it refuses as an ordinal, and that gives the limit on depth.
- A tree that shares subtrees may cost as much as one that doesn't.
- The ordinals are those below epsilon-zero, which are the ones that nested sums of powers of `w` can write.
- The written form is ASCII. It leaves out `^1` and `*1`, and puts an exponent in parentheses unless it's a number or `w`.
- `parse` also accepts `ω`, `·`, ASCII spaces, tabs and line breaks between its parts, leading zeros, `^0`, `^1`, `*1`, terms that are 0, and `w^w^2` for `w^(w^2)`.
- 0^0 is 1.
- `max_size` only counts what a power's finite part multiplies out: terms for an infinite base that isn't a limit, and the coefficient's bits for a finite one. It doesn't count memory. A power that's 0 or 1 is never refused, and a `max_size` of 0 refuses all others.
- A shorter tuple is measured as if it had zeros in front.
- A run with fewer than two ordinals passes the descent check, and a run needn't end at 0.
- A step that a `Descent` refuses changes nothing, and isn't counted.
