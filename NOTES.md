# Notes

## Open questions
SPEC.md is a short brief. These are the choices that were made where it's silent.

- **Which side does division work on?** "The divisor times the quotient plus the remainder" is read in that order, which is left division. The other side doesn't always have an answer.
- **Which ordinal is a tree?** A leaf is 0, and any other node is the bag of its children, as in the hydra game. Labels and the order of children don't count.
- **How are steps numbered?** From 1: step n leads from `run[n - 1]` to `run[n]`.

## Rules that must always hold
1. Every ordinal has one written form: equal ordinals look the same, and different ones don't.
2. Any two ordinals can be compared, and the answers never contradict each other.
3. Sums, products and powers are exact, and respect the order of their operands. The natural sum ignores it.
4. The divisor times the quotient plus the remainder is exactly the dividend, and the remainder is less than the divisor.
5. A tuple, a bag or a tree that gets smaller gets a smaller ordinal, and one that doesn't, doesn't.
6. A descent check passes only a run that falls at every step, and otherwise names the first step that doesn't.
