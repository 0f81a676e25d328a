# Notes

## Open questions about the spec
- May the desk take a file's size and times as proof that it hasn't changed? Most of a long list's time goes on reading the four files again for each entry, and it grows with positions.csv. Trusting those would save that, but can miss an edit, so for now every byte is compared.

## Rules that must always hold
1. No account's instructed contracts in a series ever exceed its long position in that series.
2. A new instruction for the same account and series replaces the earlier one. It never adds to it, and never touches another.
3. A contract is in the money exactly when its intrinsic value, in cents, is at least the threshold.
4. No instruction is accepted or withdrawn after the cutoff, even by an undo.
5. An instruction is only accepted if it's contrary: do-not-exercise in the money, and exercise-anyway otherwise. That goes for one that an undo brings back too.
6. No instruction is replaced unless the clerk has said yes to replacing that very instruction.
7. An instruction that the desk has called accepted isn't lost, by a crash or by another clerk's entry or undo.
8. Neither Tab nor `show` ever offers a series that contradicts a whole strike, a right after it, or a whole series that was typed.
9. A series that the account holds long, and that expires on the day, is always found by its own name.
10. A save adds one row, for the accepted entry, and keeps every byte that instructions.csv held.
11. The summary lists each standing instruction once, and its counts and totals never exceed the long positions.
12. A summary that says the desk is closed has every entry that was accepted.
13. Neither an entry nor `clearing` waits while other desks read or print. They wait only for another desk's entry or `clearing`, and for one instant of a reader's: after the cutoff, it takes the folder's lock and lets it go at once, and if it's suspended just then, they wait until it resumes or ends.
14. An open desk never shows, summarizes or adds to a record that has lost an entry which that desk has seen.
15. A right that's typed after a search's first word, other than as a whole series' underlying, is never contradicted.
16. A position's exercised, lapsed and undecided contracts add up to its long position, and no contract that an instruction covers goes against it.
17. When clearing.csv is called written or up to date, the cutoff has passed, and each series has its total from `outcome`, with every accepted instruction counted.
18. clearing.csv is never replaced without a yes to those very changes.
19. clearing.csv is written whole or not at all, and is called written only once it's on disk.
20. Shares, cash and totals are exact. A command that can't give one exactly fails.
21. When the desk says `Undone`, the position has just the instruction that it had before that entry, or none, and no other position has changed.
22. An undo is on disk before it's called done, so every desk sees it.
23. No figure comes from a file whose last line is unfinished.
24. An entry that's called accepted is on disk, and every desk can read it, even after a crash during a later entry.

## Other rules
- Intrinsic value is per share: the closing price less the strike for a call, the reverse for a put, and never below zero.
- A threshold under one cent is refused, since at zero every worthless contract would be exercised.
- If a position shrinks after its instruction was accepted, the instruction covers only what is still held, and is marked as reduced. If the position grows back, it covers more again, up to what the holder asked for.
- The summary prints only on request, before or after the cutoff. It gives the cutoff, and says whether the desk is open or closed.
- An entry at the cutoff's very instant is in time. Its time is the machine's clock after the clerk's confirmation, just before the save. There is no opening time.
- The day's files are read again for each command. While one is missing or bad, commands that need the figures fail, and old figures aren't used.
- An accepted instruction stands if the cutoff, the threshold or a price is changed later. If it no longer changes what happens, it's marked as no longer contrary.
- A series whose underlying has no closing price can't be instructed, but its instruction can be withdrawn.
- A position has one instruction at a time, for one contract or more. Contracts that it doesn't cover follow the automatic rule.
- Accounts and underlyings are single ASCII words, and a command with any other isn't understood. Case is ignored, in instructions.csv too, and they're shown and saved in capitals.
- A file that's cut inside a character is refused as cut short too. An empty one has no last line, and is refused for its missing header.
- A file is refused whole if it lists a position or a price twice, has a negative amount or position, or has a fraction of a cent.
- Enter never completes a partly typed series.
- A paste of several lines isn't understood, and none of it is carried out. A list of commands has to be piped in.
- In a search, a whole series has its expiry in full, and may end in any beginning of its right, such as `pu`. Any words around it have to match that series too.
- A whole strike is compared by its value, so `150`, `150.0` and `0150` are the same. One that no series could have, such as `150.005`, finds nothing.
- A strike and a right may be one word, such as `40c`. That also finds an underlying that begins so, as `3p` does 3PL, unless it ends a whole series. After the first word, it finds only that right either way.
- Tab searches the positions as the desk last read them, when it opened or for a command.
- Anything but a yes keeps the earlier instruction. In piped input, a line that's neither yes nor no is then run as the next command.
- A yes is refused if another clerk has changed the instruction since the question was asked.
- An undo is refused once instructions.csv has a later entry for that position, even one that leaves the same instruction standing, or that was itself undone.
- An entry whose save failed is never the one that `undo` takes back. If it reached instructions.csv all the same, it counts as a later entry, and so does an undo whose save failed.
- If the day's expiry has been changed since the entry, its undo is refused, as typing the same change would be.
- With nothing to undo, `undo` says so without reading any file, even after the cutoff.
- Saved entries for an expiry other than the day's are kept, but don't count.
- instructions.csv may have its columns in any order, and others beside them, which a new row leaves empty. Only spaces and tabs around its headings are ignored, and an entry fails if its row couldn't be read under them.
- Once instructions.csv has 64 KB, a desk's second save in a row leaves a hidden `.instructions.csv.spare`. No figure is ever read from it, and it's used again only by the desk that left it, while nothing else has touched instructions.csv.
- A damaged instructions.csv stops the desk from opening, and is never written over. An account or an underlying there that isn't one ASCII word is damage.
- A desk has seen the entries that instructions.csv held when it opened, and other expiries' entries count too. It takes in nothing from a file that has lost an entry, and an entry whose save failed counts only once it's read there.
- If an entry is lost while `--summary` runs, it says so on standard error and exits with 2, as for a damaged file.
- Only lines typed on a terminal go into the history, which the folder's clerks share. Trouble with that file is reported, and stops nothing.
- A multiplier is read as a long position is, so `10.0` is 10. Only its heading may be in another case: a required column that's headed so is missing.
- A multiplier belongs to its row, so two accounts may have different ones in a series. clearing.csv counts contracts, whatever their multipliers.
- `outcome` fails, and prints no figures, if a row's shares or cents, or an account's net cents, don't fit in 64 bits. That doesn't stop `clearing`, whose totals are never too large.
- A series with no closing price stops `clearing` even if instructions cover all of its contracts.
- `clearing` reports a bad file or a lost entry before it refuses anything, and after a yes its other refusals come before the one for a change.
- clearing.csv is compared byte for byte. A line that has only moved, or has another line ending, is shown as going and coming.
- A yes is refused if clearing.csv has changed, even if another clerk has written the very text that was agreed to.
- A clearing.csv that can't be read is never written over.
