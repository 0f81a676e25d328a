# Contrary Instruction Desk

When options expire, contracts that are in the money are exercised automatically, and the rest lapse. A holder who wants the opposite gives a *contrary instruction*, and an operations clerk records it at this desk before the day's cutoff.

The desk shows whether a series is in the money, accepts or refuses each instruction, and prints a summary for each account. After the cutoff it writes clearing.csv, which tells the clearing house how many contracts to exercise.

## From the sample day to clearing.csv

Build the desk, and copy the sample day. A day is a folder of CSV files.

    $ stet build
    $ cp -r sample tmp/day

Open the desk. Look at account A100's series, enter two instructions for it, and check the summary. You type what follows `desk>`, and the time that's left will differ.

    $ tmp/main tmp/day
    Expiry 2030-01-18, in the money from 0.01. The cutoff is 2030-01-18T17:30:00-05:00, in 26574h 23m 19s.
    desk> show A100
    Series                       Long   Close  Intrinsic  Status            Instruction
    ACME 2030-01-18 150.00 call    10  150.01       0.01  in the money      -
    ACME 2030-01-18 150.00 put      5  150.01       0.00  not in the money  -
    ACME 2030-01-18 155.00 call     3  150.01       0.00  not in the money  -
    BOLT 2030-01-18 42.50 put      20   42.00       0.50  in the money      -
    desk> dne A100 ACME 2030-01-18 150 call 4
    A100 ACME 2030-01-18 150.00 call: long 10, in the money (intrinsic value 0.01).
    Accepted: do not exercise 4.
    desk> exercise A100 ACME 2030-01-18 150 put 2
    A100 ACME 2030-01-18 150.00 put: long 5, not in the money (intrinsic value 0.00).
    Accepted: exercise anyway 2.
    desk> summary
    Instructions for 2030-01-18, open until 2030-01-18T17:30:00-05:00

    Account A100
    Series                       Long  Status            Instruction
    ACME 2030-01-18 150.00 call    10  in the money      do not exercise 4
    ACME 2030-01-18 150.00 put      5  not in the money  exercise anyway 2
    Total: do not exercise 4, exercise anyway 2
    desk> quit

On a real day you would now wait for the cutoff. Here, move it into the past, and add the one closing price that the sample lacks. Then write the clearing file.

    $ sed 's/,2030-01-18T/,2020-01-18T/' sample/day.csv > tmp/day/day.csv
    $ echo COIL,9.50 >> tmp/day/prices.csv
    $ tmp/main tmp/day
    Expiry 2030-01-18, in the money from 0.01. The cutoff, 2020-01-18T17:30:00-05:00, has passed.
    desk> clearing
    Wrote clearing.csv: series 6, exercised 31.
    desk> quit
    $ cat tmp/day/clearing.csv
    underlying,expiry,strike,right,long,automatic,exercised
    ACME,2030-01-18,150.00,call,12,12,8
    ACME,2030-01-18,150.00,put,5,0,2
    ACME,2030-01-18,155.00,call,3,0,0
    BOLT,2030-01-18,42.00,call,8,0,0
    BOLT,2030-01-18,42.50,put,20,20,20
    COIL,2030-01-18,10.00,put,1,1,1

The first two rows show the instructions. Only 8 of the 12 calls are exercised, and so are 2 puts that would have lapsed.

## The commands

| Command | What it does |
|-|-|
| `show ACCOUNT [SEARCH]` | Lists the account's expiring series, and which are in the money |
| `dne ACCOUNT SERIES CONTRACTS` | Says not to exercise contracts that are in the money |
| `exercise ACCOUNT SERIES CONTRACTS` | Says to exercise contracts that aren't |
| `withdraw ACCOUNT SERIES` | Takes an instruction back |
| `undo` | Takes back this desk's last `dne`, `exercise` or `withdraw` |
| `summary [ACCOUNT]` | Prints each account's instructions, or one's |
| `outcome [ACCOUNT]` | Says what will be exercised for each account, or one, and what shares and cash follow |
| `clearing` | Writes clearing.csv, once the cutoff has passed |
| `help`, `quit` | List the commands, and leave |

A series is an underlying, an expiry, a strike, and its right, which is `call` or `put` (or `c` or `p`). Accounts and underlyings are single ASCII words. Their case is ignored, in the files too, and they're shown and saved in capitals.

Tab completes commands, accounts and the account's series from part of a strike or an underlying, so `dne A100 42` and Tab gives `BOLT 2030-01-18 42.50 put`. Up and Ctrl-R recall earlier lines.

An instruction is accepted only up to the cutoff, and only if it's contrary, it's within the long position, and its series expires on the day and has a closing price. The desk asks before it replaces or withdraws an instruction, and anything but a yes keeps the earlier one.

## Undoing a slip

`undo` takes back the last entry that this desk accepted. The position goes back to the instruction that it had before, as the holder gave it, or to none. The desk asks first, unless it's undoing a withdrawal. It goes back one entry only, can't itself be undone, and has nothing to undo in a newly started desk. An undo that isn't carried out can be tried again.

It's refused:

- after the cutoff;
- if the position has had a later entry, such as another desk's;
- if the instruction that would come back is no longer contrary, or its series has no closing price.

If the position has shrunk, the instruction still comes back, and covers what is held. An undo adds a row to instructions.csv, like the entry that would make the same change, and the slip's row stays.

## What's exercised

`outcome` lists every position that's held long and expires on the day. Contracts that an instruction covers follow it. The rest are exercised if they're in the money, lapse if they aren't, and are undecided if there's no closing price. An exercised call buys shares at the strike, and a put sells them. What the account receives is positive, and what it gives is negative. Each account ends with its net shares, its net cash and any undecided contracts. If a figure is too large to be exact, the command fails.

`clearing` writes clearing.csv in the day's folder, with a row for each of those series, summed over all accounts. Its columns are `underlying`, `expiry`, `strike`, `right`, `long`, `automatic`, which is how many would be exercised with no instructions, and `exercised`. It's refused until the cutoff has passed, and while any of the series has no closing price. If the file already holds something else, the desk prints the lines that would go and come, and asks. A yes is refused if the file or the figures have changed by then.

These two commands have limits:

- Assignments on short positions aren't included.
- Every contract is taken to deliver its multiplier in shares.
- `clearing` doesn't mention an instruction whose position has shrunk or gone, so read the summary first.
- clearing.csv doesn't follow a later correction until `clearing` is run again.
- Desks take turns with clearing.csv, but other programs don't. An edit that's saved in the instant between the desk's last look and its replacement is lost.

## The day's folder

You supply three CSV files, like those in sample/. Amounts are dollars, in whole cents, and other columns are ignored. The desk reads the files again for each command, so you can correct them while it's open.

| File | Columns |
|-|-|
| day.csv | `expiry`, `cutoff` (with its UTC offset) and `threshold`, in one row |
| prices.csv | `underlying` and `close` |
| positions.csv | `account`, `underlying`, `expiry`, `strike`, `right` and `long`, and optionally `multiplier` |

If the last line of one of these, or of instructions.csv, has no line ending, the file may be cut short, and it's refused like any bad file. A file that's cut exactly between lines passes.

A contract is for 100 shares, unless its row has a `multiplier`, which is a whole number, 1 or more. That heading may be in any case, with any spaces or line breaks around it, and a file with two such columns is refused.

The desk writes `history`, clearing.csv, and instructions.csv, which has every entry that was ever accepted, with its time. For what stands now, use the summary.

## Finer points

You won't need these on a first day.

### Searching

Tab and `show` search the series that the account holds long and that expire on the day. Case is ignored, and if nothing is found, Tab leaves the line alone. Tab searches the positions as the desk last read them, when it opened or for a command, so it can be behind the file.

- A whole series, with all four words, finds that series or nothing.
- A number directly followed by `call` or `put`, or the beginning of either, is a whole strike and a right. `150 c` and `150c` find only 150.00 calls.
- A word such as `3p` also finds an underlying that begins with it, such as 3PL, unless it ends a whole series. After the first word, it finds only that right either way.
- Any other number has to begin the printed strike or the underlying. `15` finds 150.00 and 155.00, but not 105.00.
- The day's expiry may be typed, or its start, such as `2030-01`.
- `call` or `put`, or any beginning of either, finds only series with that right, so `aapl p` finds no call. As the search's first word, it also finds series whose underlying begins with it, so `c p` finds CSCO puts.
- Any other word needs its characters in order in the underlying alone, so `blt` finds BOLT.
- A strike needs a space before it. `bolt 42` finds the BOLT 42.00 series, but `bolt42` is only looked for in underlyings.

### Piped lists and exit codes

A list of commands has to be piped in, with `y` on the line after a replacement. `tmp/main tmp/day --summary` prints the summary and exits. The exit code is 0 if every line was carried out, 1 if any wasn't, and 2 if the desk couldn't start or go on. It's 101 if the output couldn't be written, and 141 if its pipe was closed. Entries may still have been saved then, so check the summary.

Each piped line is saved and answered before the next is carried out, and other desks' entries can come between them. On a four-core virtual machine with 20,000 positions, a list of 10,000 first instructions took 8 s, and one of 20,000 took 20 to 27 s. Each entry waits for the disk, and reads all the files again so that no change is missed. So larger files take longer: with 200,000 positions, the 20,000 took 105 s. Split between two desks at once, they took 53 s, so hand a list to one desk.

### Editing instructions.csv

Whenever an open desk reads instructions.csv, the file must still begin with all the entries that this desk has read there or called accepted, in the same order. It compares their times, accounts, series, actions and contracts. So you can add notes in other columns, reorder the columns, or write `a100` for `A100` and `150` for `150.00`. If an entry is gone or changed, or the file is missing, `show`, `summary`, `outcome`, `clearing`, `dne`, `exercise`, `withdraw` and `undo` fail, name the first such entry, and save nothing. The desk stays open, and works again once the entries are back.

A desk knows only what it has seen. A newly started one takes the file as it is, and can't tell that an entry was lost.

### The spare copy and links

Beside a long instructions.csv the desk keeps `.instructions.csv.spare`, a slightly older copy that makes saving quicker. That isn't a record, and may be deleted while no desk is saving. The two files change places, so a program that keeps instructions.csv open should open it afresh to see what's saved.

The folder itself may be a symbolic link. The three files that you supply may be links to files inside the folder, but no link may lead out of it. instructions.csv and clearing.csv can't be saved if they're links. A hard link to either isn't kept up to date.

### Sharing a folder

Several clerks on one machine can share a folder. They all need to be able to read and write the folder and its files, so they have to let each other write the files that the desk makes. The usual umask of 022 doesn't, but 002 and a shared group do.

Desks that read or print hold nobody up, apart from one instant: after the cutoff, a reader takes the folder's lock and lets it go at once, to be sure that no save is still under way. A desk that's suspended in that instant, or while it saves an entry or works on clearing.csv, holds up other entries and `clearing` until it resumes or ends.

## What's proved

The compiler proves these rules for every input. The proofs mostly say what the desk never does. They begin with a file's rows, once those have been read, and end with the rows to be saved, a table's cells or a report's text. Nothing shows that a file has all its lines, or is correct.

- An account's instructed contracts in a series never exceed its long position, even if that shrinks later.
- A series is in the money exactly when its intrinsic value in cents is at least the threshold.
- Nothing is accepted, withdrawn or undone after the cutoff. An instruction is accepted only on the terms under "The commands", and one that an undo brings back meets all of them but the long position. An entry is decided by the files and the clock as they are after any wait for other clerks.
- An entry is just what its line says. It takes the earlier instruction's place and changes no other, so what stands is a position's last row in instructions.csv, whatever the rows' times are.
- No instruction is replaced or withdrawn without a yes to that very change. In piped input, that's `y` or `yes` in any case, read after the question.
- An entry or an undo is called done only once it's saved. A save adds one row and keeps all that instructions.csv held. It replaces the file with a synced copy of just that text, so long as no other program changes the spare during the save.
- An open desk never uses a file whose last line has no line ending, or an instructions.csv that has lost or changed an entry which that desk has seen.
- An undo gives the position what it had before this desk's last entry, and changes no other. It's never saved over a later entry for that position. Other commands, and entries or undos that fail, don't change what can be undone.
- `show`, the summary and `outcome` read the files afresh, and give true long positions, statuses and instructions. The last two list each position that they should exactly once, and an account's totals add up its rows. They say that the desk is closed exactly when asked after the cutoff, and then first wait for any save.
- A position's exercised, lapsed and undecided contracts add up to its long position, and follow the rules under "What's exercised". Its shares and cash are exact, or the command fails.
- `clearing` is refused until the cutoff has passed and each series has a price. Its rows add up each series' contracts, from the files as they are once it has the folder's lock. The file is called written or up to date only once it has just those rows on disk. It's replaced only after a yes, and only if the desk then finds the file and the figures as they were.
- Tab and `show` offer only series that the account holds long for the day. They never contradict a whole series, a strike and its right, or a right alone, apart from the exceptions under "Searching" and a word that's a whole series' underlying. The search finds each held series by its own name, by its strike and right, by a number that begins its strike, and when nothing is typed.
- No figure overflows and no index is out of range in the desk's own code, apart from simple counters. That doesn't cover its libraries.

## What's checked as it runs

Each new row is read back under the headings of instructions.csv before it's saved, and the entry fails unless that gives just the same entry.

The desk would stop with a panic if the fuzzy library gave a match that wasn't in its list, if the summary were handed a position with no instruction or `outcome` one that isn't held, or if the CSV library refused a row of clearing.csv or left a new row of instructions.csv unfinished.

## What's only tested

- Only tests show that the desk understands a good line or file, and carries out an entry, an undo or `clearing` whenever it should.
- They cover reading and writing CSV, dates and amounts, the multiplier's heading, which other files are refused, and the exit codes.
- An open desk reads rows that are added to instructions.csv by themselves. That they read the same as in the whole file is only tested, since the CSV library proves nothing about it, and reading every row by itself would be slower.
- When an entry is lost, tests show that the desk names the right one, lets notes and other spellings pass, and works again afterwards.
- Tests cover the order and layout of what's printed, the closes and intrinsic values that are shown, the changed lines that `clearing` lists, and the wording of the opening line, the `Accepted`, `Undone` and `Net:` lines and other messages.
- They cover the rest of searching: loose words such as `blt` and `bolt42`, that `40c` and a right with no strike find all they should, that `40c` can end a whole series, other mixes of words, numbers that no strike could be, that a lone number finds nothing more, that `show` searches for all the words that were typed, and the order of what's found.
- They cover the terminal: what the line editor does with Tab's offers, completing commands and accounts, history, and which keys make a yes.
- They show that the folder stays locked until a save ends, and that no accepted instruction is lost in a crash, a power cut or a failing disk, or when clerks work at once. clearing.csv is whole in those cases too, and counts an entry whose save was still under way at the cutoff.
- They show that a desk which reads lets the lock go first, holds up no others, and never sees a row that has only reached the spare.
- They cover speed. An entry in a list makes no needless copy of instructions.csv or positions.csv, and a long list of first instructions takes at most three times as long as just reading and syncing its files does on the same machine.

The whole desk is also compared with plain models, on generated days and on hand edits of instructions.csv, and run on 200,000 positions and on piped lists of 20,000. `outcome` and `clearing` are run on 500,000, where each takes a few seconds.

## For a programmer

`stet prove --thorough` checks the proofs, and `stet test --thorough --scripts` runs the tests. NOTES.md lists the rules that a change has to keep.

src/session.stet carries out each command. It works through src/folder.stet, which reads the files by src/reading.stet, saves entries, and keeps what the desk knows in src/memory.stet. The rules for accepting an entry are in src/book.stet. The tests in src/scenes/ run the whole desk on a simulated machine, and the scripts in test/ run the built one. Those in slow/ pipe in the lists of 20,000, and can take over a minute each. Run them by hand in an empty folder, with the built desk's path in `PROGRAM`. To compare two builds' speed, run them in turn on a long record, and go by the clock. Most of an entry's time is spent waiting for memory and the disk, which a count of instructions doesn't show.
