# Notes

## Open questions about the spec
None.

## Rules that must always hold
1. No account's instructed contracts in a series ever exceed its long position in that series.
2. A new instruction for the same account and series replaces the earlier one. It never adds to it, and never touches another.
3. A contract is in the money exactly when its intrinsic value, in cents, is at least the threshold.
4. No instruction is accepted or withdrawn after the cutoff, even by an undo.
5. An instruction is only accepted if it's contrary: do-not-exercise in the money, and exercise-anyway otherwise. That goes for one that an undo brings back too.
6. Neither an instruction nor clearing.csv is replaced unless the clerk has said yes to that very change.
7. An entry or an undo is on disk, where every desk can read it, before it's called accepted or done. No crash loses it, even during a later entry, and nor does another clerk's entry or undo.
8. A save adds one row, for the accepted entry, and keeps every byte that instructions.csv held.
9. When the desk says `Undone`, the position has just the instruction that it had before that entry, or none, and no other position has changed.
10. An open desk never shows, summarizes or adds to a record that has lost an entry which that desk has seen.
11. No figure comes from a file whose last line is unfinished.
12. Neither Tab nor `show` ever offers a series that contradicts a whole series that was typed, a whole strike and the right after it, or a right that comes after the search's first word and isn't a whole series' underlying.
13. A series that the account holds long, and that expires on the day, is always found by its own name.
14. The summary lists each standing instruction once, and its counts and totals never exceed the long positions. If it says that the desk is closed, it has every entry that was accepted.
15. A position's exercised, lapsed and undecided contracts add up to its long position, and no contract that an instruction covers goes against it.
16. Shares, cash and totals are exact. A command that can't give one exactly fails.
17. clearing.csv is written whole or not at all. When it's called written or up to date, it's on disk, the cutoff has passed, and each series has its total from `outcome`, with every accepted instruction counted.
18. Neither an entry nor `clearing` waits while other desks read or print. They wait only for another desk's entry or `clearing`, and for the instant in which a reader takes the folder's lock after the cutoff and lets it go.

## Other rules

Instructions:
- Intrinsic value is per share: the closing price less the strike for a call, the reverse for a put, and never below zero.
- A position has one instruction at a time, for one contract or more.
- An entry at the cutoff's very instant is in time. Its time is the machine's clock after the clerk's confirmation, just before the save. There is no opening time.
- If a position shrinks, its instruction covers only what is still held, and is marked as reduced. If it grows back, the instruction covers more again, up to what the holder asked for.
- An accepted instruction stands if the cutoff, the threshold or a price is changed later. If it no longer changes what happens, it's marked as no longer contrary.
- An instruction can be withdrawn while its underlying has no closing price.
- The summary prints only on request, before or after the cutoff. It gives the cutoff, and says whether the desk is open or closed.

Typing:
- A command isn't understood if its account or underlying isn't one ASCII word.
- Enter never completes a partly typed series.
- A paste of several lines isn't understood, and none of it is carried out.
- In piped input, an answer that's neither yes nor no counts as a no, and is then run as the next command.
- A yes is refused if another clerk has changed the instruction since the question was asked.
- Only lines typed on a terminal go into the history, which the folder's clerks share. Trouble with that file is reported, and stops nothing.

Searching:
- A whole series has its expiry in full, and may end in any beginning of its right, such as `pu`. Any words around it have to match that series too.
- A whole strike is compared by its value, so `150`, `150.0` and `0150` are the same. One that no series could have, such as `150.005`, finds nothing.

Undoing:
- Any later entry for the position stops an undo, even one that leaves the same instruction standing, or that was itself undone.
- An entry or an undo whose save failed counts as a later entry if it reached instructions.csv all the same.
- If the day's expiry has been changed since the entry, its undo is refused, as typing the same change would be.
- With nothing to undo, `undo` says so without reading any file, even after the cutoff.

The day's files:
- While a file is missing or bad, commands that need its figures fail, and old figures aren't used.
- A file is refused whole if it lacks a required column, lists a position or a price twice, has a negative amount or position, or has a fraction of a cent. A required column's heading has to be in lower case, and an empty file lacks them all.
- A threshold under one cent is refused, since at zero every worthless contract would be exercised.
- A file that's cut inside a character is refused as cut short.
- A long position or a multiplier may be written as `10.0`.
- A multiplier belongs to its row, so two accounts may have different ones in a series. clearing.csv counts contracts, whatever their multipliers.

instructions.csv:
- Entries for an expiry other than the day's are kept, and an open desk notices their loss, but they give no instruction.
- A new row leaves other people's columns empty. Only spaces and tabs around the headings are ignored.
- A damaged file stops the desk from opening, and is never written over. An account or an underlying there that isn't one ASCII word is damage.
- A desk has seen the entries that the file held when it opened. It takes in nothing from a file that has lost an entry, and an entry whose save failed counts only once it's read there.
- If an entry is lost while `--summary` runs, it says so on standard error and exits with 2, as for a damaged file.
- Once the file has 64 KB, a desk's second save in a row leaves the spare. No figure is ever read from the spare, and it's used again only by the desk that left it, while nothing else has touched instructions.csv.

`outcome` and `clearing`:
- `outcome` prints no figures if a row's shares or cents, or an account's net cents, don't fit in 64 bits. That doesn't stop `clearing`, whose totals are never too large.
- A series with no closing price stops `clearing` even if instructions cover all of its contracts.
- `clearing` reports a bad file or a lost entry before it refuses anything, and after a yes its other refusals come before the one for a change.
- clearing.csv is compared byte for byte. A line that has only moved, or has another line ending, is shown as going and coming.
- A yes is refused even if the change to clearing.csv is that another clerk has written the very text that was agreed to.
- A clearing.csv that can't be read is never written over.
