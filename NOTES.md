# Notes

## Open questions about the spec
- **Is intrinsic value per share or per contract?** The desk takes it per share, as clearing houses do: closing price less strike for a call, the reverse for a put, and never below zero.
- **May the threshold be zero?** By the spec's rule, every worthless contract would then count as in the money and be exercised. The desk refuses a threshold under one cent.
- **What if a position shrinks after its instruction was accepted?** The instruction then covers only what is still held, and is marked as reduced. If the position grows back, it covers more again, up to what the holder asked for.
- **Does the summary print by itself before the cutoff?** No. The clerk asks for it, before or after the cutoff, and it says how much time is left.

## Rules that must always hold
1. No account's instructed contracts in a series ever exceed its long position in that series.
2. A new instruction for the same account and series replaces the earlier one. It never adds to it, and never touches another.
3. A contract is in the money exactly when its intrinsic value, in cents, is at least the threshold.
4. No instruction is accepted or withdrawn after the cutoff.
5. An instruction is only accepted if it's contrary: do-not-exercise in the money, and exercise-anyway otherwise.
6. No instruction is replaced unless the clerk has said yes to replacing that very instruction.
7. An instruction that the desk has called accepted isn't lost, by a crash or by another clerk's entry.
