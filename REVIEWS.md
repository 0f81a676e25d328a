# Reviews

## 2027-01-07, at 9aa14ea

One bug, of speed. Below, X is `dne A100 ACME 2030-01-18 150 call`, on the sample day.

### What was tried

All of it was on the built program.

- **Undo:** twice, after an equal replacement, in place of an answer, with another desk's entry before and during its question, and after changes to the position, the price and the expiry.
- **Sharing:** six desks that enter, withdraw and undo on the same two positions, 200 kills at random moments, and a folder or a link to it that's swapped under an open desk. No accepted entry was lost.
- **Files:** a byte-order mark, CR LF and bare CR, stray quotes, repeated and unnamed columns, files cut short, links, odd cutoffs, names with commas and quotes, and the largest figures.
- **Input and output:** a real terminal with Tab, Up, Ctrl-C and Ctrl-D, a pipe or a file under a terminal, odd searches, the desk's output piped into itself, and a full output device.
- **Size:** `clearing` on 500,000 series, over a file that's reversed, sorted or shuffled, takes under 2 s.

### Bugs

**1. A long piped list takes minutes, so entries that were handed over in time can miss the cutoff.**

Input: 20,000 first instructions, which is as many as test/large.sh gives "a large firm's day". README.md says that commands can be piped in, and gives no limit. In a copy of sample/ named `day`:

    { echo account,underlying,expiry,strike,right,long
      seq 20000 | sed 's/.*/A&,ACME,2030-01-18,150,call,10/'; } > day/positions.csv
    seq 20000 | sed 's/.*/dne A& ACME 2030-01-18 150 call 3/' | tmp/main day

The right answer: all are accepted in seconds, in a time that grows about as the list does. On the same disk, a plain loop that rereads the whole file, adds a row and syncs it, 20,000 times, takes 4.5 s.

What it did: all were accepted, but each doubling of the list took about four times as long.

| Lines | 2,500 | 5,000 | 10,000 | 20,000 |
|-|-|-|-|-|
| Time | 3.5 s | 12 s | 50 s | 163 s |

With the cutoff a minute after the start, 7,865 of the 20,000 got `Refused: the cutoff has passed.`

### For the owner to decide

Each of these was seen. None breaks SPEC.md, and most are gaps that README.md or NOTES.md names, but they could hurt a user. The first five give wrong figures with no warning.

1. **A new desk trusts whatever instructions.csv holds.** Should it notice any of these?
   - Enter X 4, delete the file, and run `clearing` in a new desk after the cutoff, with a price for COIL. The four contracts are exercised.
   - Enter X 10, and cut the file's last two bytes. The summary says `do not exercise 1`.
   - Enter X 4, replace it with X 6, and sort the rows newest first. The 4 stands, though its time is the earlier.
   - A row added by hand, with a time after the cutoff, counts in clearing.csv.
2. **A day's file that's cut short can pass for whole,** as it might while it's being copied in. If prices.csv ends `ACME,15` in place of `ACME,150.01`, `clearing` exercises the 150 puts and lets the calls lapse. If positions.csv has only its header, it writes a file with no series. Should a last line with no line ending be refused?
3. **A column headed `Multiplier` is ignored.** With 10 there, `outcome` gives 1,000 shares for ten contracts, and not 100. Should such a heading be read, or refused?
4. **`clearing` doesn't mention instructions that have been overtaken.** Enter X 4, and then rename A100 in positions.csv. All ten contracts are exercised, and only the summary shows `do not exercise 0 (reduced from 4)`. Should `clearing` warn?
5. **clearing.csv goes stale in silence.** Write it, move the cutoff later and enter X 4. That's accepted with no word about the file, which still exercises all 12.
6. **A desk that's suspended during its save can make others miss the cutoff.** An entry made 8 s before the cutoff waited until that desk ended, and was then refused.
7. **One row that the day doesn't need can stop the desk.** A close of `0.0042` for a stock that nobody holds keeps it from opening. So does a short position, written as `-1`.
8. **Links mostly don't work, and README.md doesn't say so.** If prices.csv is a link to a file outside the folder, the desk doesn't open, and tells the clerk to edit package.stet. If instructions.csv is a link within the folder, every entry fails with "enter it again".
9. **In a piped list, `undo` can reach further back than was meant.** X 4, X 6, `undo` and `y` leave no instruction. The `undo` comes where an answer is expected, so it declines the 6 and then takes back the 4. The exit code is 1.
10. **The two open questions in NOTES.md behave as it says.** If X 4 is withdrawn by mistake after the price has fallen, nothing can bring it back until the price is corrected. An undo can also print `"do not exercise 8" stands again` for a position that's now 0.
