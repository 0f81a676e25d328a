# Reviews

## 2027-01-07, at 9aa14ea

One bug, of speed. Below, X is `dne A100 ACME 2030-01-18 150 call`, on the sample day.

### What was tried

All of it was on the built program.

- **Undo:** twice, after an equal replacement, in place of an answer, with another desk's entry before and during its question, and after changes to the position, the price and the expiry.
- **Sharing:** six desks that enter, withdraw and undo on the same two positions, 200 kills at random moments, and a folder or a link to it that's swapped under an open desk. No accepted entry was lost.
- **Files:** a byte-order mark, CR LF and bare CR, stray quotes, repeated and unnamed columns, files cut short, links, odd cutoffs, names with commas and quotes, and the largest figures.
- **Input and output:** a real terminal with Tab, Up, Ctrl-C and Ctrl-D, a pipe or a file under a terminal, odd searches, the desk's output piped into itself, and a full output device.
- **Size:** `clearing` on 500,000 series, over a file that's reversed, sorted or shuffled, takes under 2 s.

### Bugs

**1. A long piped list takes minutes, so entries that were handed over in time can miss the cutoff.**

Input: 20,000 first instructions, which is as many as test/large.sh gives "a large firm's day". README.md says that commands can be piped in, and gives no limit. In a copy of sample/ named `day`:

    { echo account,underlying,expiry,strike,right,long
      seq 20000 | sed 's/.*/A&,ACME,2030-01-18,150,call,10/'; } > day/positions.csv
    seq 20000 | sed 's/.*/dne A& ACME 2030-01-18 150 call 3/' | tmp/main day

The right answer: all are accepted in seconds, in a time that grows about as the list does. On the same disk, a plain loop that rereads the whole file, adds a row and syncs it, 20,000 times, takes 4.5 s.

What it did: all were accepted, but each doubling of the list took about four times as long.

| Lines | 2,500 | 5,000 | 10,000 | 20,000 |
|-|-|-|-|-|
| Time | 3.5 s | 12 s | 50 s | 163 s |

With the cutoff a minute after the start, 7,865 of the 20,000 got `Refused: the cutoff has passed.`

### For the owner to decide

Each of these was seen. None breaks SPEC.md, and most are gaps that README.md or NOTES.md names, but they could hurt a user. The first five give wrong figures with no warning.

1. **A new desk trusts whatever instructions.csv holds.** Should it notice any of these?
   - Enter X 4, delete the file, and run `clearing` in a new desk after the cutoff, with a price for COIL. The four contracts are exercised.
   - Enter X 10, and cut the file's last two bytes. The summary says `do not exercise 1`.
   - Enter X 4, replace it with X 6, and sort the rows newest first. The 4 stands, though its time is the earlier.
   - A row added by hand, with a time after the cutoff, counts in clearing.csv.
2. **A day's file that's cut short can pass for whole,** as it might while it's being copied in. If prices.csv ends `ACME,15` in place of `ACME,150.01`, `clearing` exercises the 150 puts and lets the calls lapse. If positions.csv has only its header, it writes a file with no series. Should a last line with no line ending be refused?
3. **A column headed `Multiplier` is ignored.** With 10 there, `outcome` gives 1,000 shares for ten contracts, and not 100. Should such a heading be read, or refused?
4. **`clearing` doesn't mention instructions that have been overtaken.** Enter X 4, and then rename A100 in positions.csv. All ten contracts are exercised, and only the summary shows `do not exercise 0 (reduced from 4)`. Should `clearing` warn?
5. **clearing.csv goes stale in silence.** Write it, move the cutoff later and enter X 4. That's accepted with no word about the file, which still exercises all 12.
6. **A desk that's suspended during its save can make others miss the cutoff.** An entry made 8 s before the cutoff waited until that desk ended, and was then refused.
7. **One row that the day doesn't need can stop the desk.** A close of `0.0042` for a stock that nobody holds keeps it from opening. So does a short position, written as `-1`.
8. **Links mostly don't work, and README.md doesn't say so.** If prices.csv is a link to a file outside the folder, the desk doesn't open, and tells the clerk to edit package.stet. If instructions.csv is a link within the folder, every entry fails with "enter it again".
9. **In a piped list, `undo` can reach further back than was meant.** X 4, X 6, `undo` and `y` leave no instruction. The `undo` comes where an answer is expected, so it declines the 6 and then takes back the 4. The exit code is 1.
10. **The two open questions in NOTES.md behave as it says.** If X 4 is withdrawn by mistake after the price has fallen, nothing can bring it back until the price is corrected. An undo can also print `"do not exercise 8" stands again` for a position that's now 0.

## 2027-01-07, second review, at 7b5d914

Three more bugs, all in uncommon cases. None gave a wrong figure or lost an entry. The code hasn't changed since the review above, so its bug and its gaps stand, and the numbers here go on from its own.

### What was tried

All of it was on the built program.

- **Desks that hold each other up:** readers, piped lists and `clearing` at once on a large day, a suspended reader, and a desk whose output nobody reads. Three piped lists at once didn't hold up a fourth desk's entry.
- **The terminal:** typing ahead, also while the desk waits for the lock, a command or a paste in place of an answer, Tab's menu and Tab in mid-line, Ctrl-R, Ctrl-Z and `fg`, 20 columns, `TERM=dumb`, `| tee`, and a damaged history.
- **Ending:** SIGINT, SIGTERM and SIGHUP during a piped list, closed input and output, and a limit on file size.
- **Text:** amounts, counts and dates as spreadsheets write them, accounts such as `#1`, `NA` and `=1+1`, underlyings such as `INF`, `C`, `7203` and `^SPX`, odd names for the folder, and 4,000 generated layouts of instructions.csv, of which the desk opened 351.
- **Figures:** 400 random days agreed with a separate model on refusals, the `Accepted`, `Undone` and `Net:` lines, and clearing.csv. The changes that `clearing` lists were exact on 200,000 series.
- **Size:** `show`, `outcome` and Tab on one account with 200,000 series, Tab on 20,000 accounts, and a history of a million lines each take under a second.

### Bugs

Bugs 2 and 3 use a day whose cutoff has passed, with 20,000 instructions, as many as test/large.sh has. In a copy of sample/ named `day`:

    sed -i 's/,2030-01-18T/,2020-01-18T/' day/day.csv
    { echo account,underlying,expiry,strike,right,long
      seq 20000 | sed 's/.*/A&,ACME,2030-01-18,150,call,10/'; } > day/positions.csv
    { echo accepted_at,account,underlying,expiry,strike,right,action,contracts
      seq 20000 | sed 's/.*/2020-01-01T00:00:00Z,A&,ACME,2030-01-18,150,call,do_not_exercise,3/'
    } > day/instructions.csv

**2. A suspended desk that's only printing summaries stops `clearing`, and stops entries if the cutoff is then extended.**

Input: suspend a desk that's reading, try `clearing`, move the cutoff later, and enter an instruction.

    yes 'summary A1' | head -500 | tmp/main day > /dev/null &
    sleep 0.3; kill -STOP $!
    echo clearing | timeout 15 tmp/main day
    cp sample/day.csv day/day.csv
    printf 'dne A1 ACME 2030-01-18 150 call 5\ny\n' | timeout 15 tmp/main day

The right answer: the entry is accepted at once. Rule 13 in NOTES.md says that before the cutoff only another clerk's save can keep an entry waiting, and nobody is saving. `clearing` should finish too, since README.md's only such limit is a desk that's suspended "during its own save".

What it did: both were still `waiting for the lock on day/` when their 15 s ran out. The entry was accepted once the suspended desk had been ended. It depends on the moment of the suspension, and the first try hit it.

**3. `clearing` waits for as long as several other desks keep printing summaries.**

Input, on a machine with four cores:

    for desk in 1 2 3 4 5 6; do seq 5000 | sed 's/.*/summary A&/' | tmp/main day > /dev/null & done
    sleep 1; echo clearing | tmp/main day

The right answer: clearing.csv is written in a second or so. Alone it takes 0.04 s, each of those summaries takes about 0.01 s, and nobody is saving.

What it did: it took 55 s and 58 s in two runs, which was nearly until the six desks had finished. Three desks held it up for 3 s at most. With four it varied, from 0.1 s to over 40 s.

**4. An entry can be accepted into an instructions.csv that no desk can then read.**

Input: a file with no rows yet, whose `contracts` heading ends in a line break, as a spreadsheet's cell can. A line break before the heading, or a form feed after it, does the same. Then enter X 4.

    printf 'accepted_at,account,underlying,expiry,strike,right,action,"contracts\n"\n' > day/instructions.csv

The right answer: either the entry is accepted and then listed, or it fails and nothing is saved, as it does under the heading `Contracts`. What the desk calls accepted has to be there for the summary and for `clearing`.

What it did: it printed `Accepted: do not exercise 4.` Then `summary` failed with `an instruction needs its contracts, and a withdrawal has none`, and a new desk exited with 2. The row is in the file, and does have its 4.

### For the owner to decide

11. **One accented letter in an ignored column can stop the desk.** With a `holder` column that has `Müller` in Windows-1252, as Excel's plain CSV does, the desk doesn't open. It says that positions.csv isn't UTF-8, and gives no line.
12. **A long position or a multiplier of `100.000` is refused,** as not a whole number, though `100.0000` and `10.00` are read, and so is a strike of `150.000`. A file with three decimal places throughout can't be used.
13. **The first clerk's umask decides who else may write.** With the usual 022, the desk makes instructions.csv writable by its owner alone, so it doesn't meet README.md's condition for sharing a folder. Only the mode was seen, since a second user couldn't be tried here. Should README.md say how to set the folder up?
14. **The year alone isn't taken for the expiry's start.** On the way to typing a whole series, `ACME 2030` finds nothing, since `2030` is read as a strike. README.md can be read either way.
