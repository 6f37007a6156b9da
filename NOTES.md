# Notes

## Open questions
SPEC.md is a short brief. These are the choices that were made where it's silent.

- **Which side does division work on?** "The divisor times the quotient plus the remainder" is read in that order, which is left division. The other side doesn't always have an answer.
- **Which ordinal is a tree?** A leaf is 0, and any other node is the bag of its children, as in the hydra game. Labels and the order of children don't count.
- **Should `parse` do arithmetic?** It doesn't. It refuses `1 + w` and `w + w`, because adding up terms that are out of order would silently drop some.
- **Should reading bytes limit depth?** It doesn't, so that whatever was saved reads back. The cost is that forged bytes can hold an ordinal with a million levels, which JSON would refuse. Printing, comparing or hashing that panics on the stack, and so may reading it, if it's a key or has two such exponents.
- **Should JSON read back all that it writes?** It doesn't. An ordinal nested over 1,000 deep, such as that of a chain of 1,003 branches, is written without complaint, and then even `json.decode_saved` says that it "must be an ordinal". JSON has one reader for saved and outside text, so a higher limit would apply to strangers too.
- **Should comparing be quick for trees that share subtrees?** It isn't. If each of 45 nodes has the two before it as children, one comparison takes over 20 seconds, and each further node adds 60%. Avoiding that would take another representation, which keeps just one copy of each exponent.
- **How are steps numbered?** From 1: step n leads from `run[n - 1]` to `run[n]`.

## Rules that must always hold
1. Every ordinal has one written form: equal ordinals look the same, and different ones don't.
2. Any two ordinals can be compared, and the answers never contradict each other.
3. Sums, products and powers are exact, and respect the order of their operands. The natural sum ignores it.
4. The divisor times the quotient plus the remainder is exactly the dividend, and the remainder is less than the divisor.
5. A tuple, a bag or a tree that gets smaller gets a smaller ordinal, and one that doesn't, doesn't.
6. A descent check passes only a run that falls at every step, and otherwise names the first step that doesn't.
7. An ordinal that was saved as bytes reads back.
8. A finite base's power, unless it's 0 or 1, is refused exactly when its coefficient needs more than `max_size` bits.

## Other rules
- The ordinals are those below epsilon-zero, which are the ones that nested sums of powers of `w` can write.
- The written form is ASCII. It leaves out `^1` and `*1`, and puts an exponent in parentheses unless it's a number or `w`.
- `parse` also accepts `ω`, `·`, ASCII spaces, tabs and line breaks between its parts, leading zeros, `^0`, `^1`, `*1`, terms that are 0, and `w^w^2` for `w^(w^2)`.
- 0^0 is 1.
- `max_size` only counts what a power's finite part multiplies out: terms for an infinite base that isn't a limit, and the coefficient's bits for a finite one. It doesn't count memory. A power that's 0 or 1 is never refused, and a `max_size` of 0 refuses all others.
- A shorter tuple is measured as if it had zeros in front.
- A run with fewer than two ordinals passes the descent check, and a run needn't end at 0.
- A step that a `Descent` refuses changes nothing, and isn't counted.
