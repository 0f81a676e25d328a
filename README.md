# Contrary Instruction Desk

On options expiration day, a clerk uses this desk to record holders' contrary instructions: not to exercise contracts that would be exercised automatically, or to exercise ones that wouldn't. It shows whether a series is in the money, accepts or refuses each instruction, and prints a summary for each account. It also says what will be exercised, and writes the clearing house's file.

## Running it

    stet build
    cp -r sample tmp/day
    tmp/main tmp/day

Then type:

    show A100 150
    dne A100 ACME 2030-01-18 150 call 4
    exercise A100 ACME 2030-01-18 150 put 2
    summary
    outcome A100
    quit

| Command | What it does |
|-|-|
| `show ACCOUNT [SEARCH]` | Lists the account's expiring series, and which are in the money |
| `dne ACCOUNT SERIES CONTRACTS` | Says not to exercise contracts that are in the money |
| `exercise ACCOUNT SERIES CONTRACTS` | Says to exercise contracts that aren't |
| `withdraw ACCOUNT SERIES` | Takes an instruction back |
| `undo` | Takes back this desk's last `dne`, `exercise` or `withdraw` |
| `summary [ACCOUNT]` | Prints each account's instructions, or one's |
| `outcome [ACCOUNT]` | Says what will be exercised for each account, or one, and what shares and cash follow |
| `clearing` | Writes clearing.csv, once the cutoff has passed |
| `help`, `quit` | List the commands, and leave |

A series is an underlying, an expiry, a strike, and `call` or `put` (or `c` or `p`). Tab completes commands, accounts and the account's series from part of a strike or an underlying, so `dne A100 42` and Tab gives `BOLT 2030-01-18 42.50 put`. Up and Ctrl-R recall earlier lines. The desk asks before it replaces or withdraws an instruction.

Tab and `show` search the series that the account holds long and that expire on the day. Case is ignored, and if nothing is found, Tab leaves the line alone.

- A whole series, with all four words, finds that series or nothing.
- A number directly followed by `call` or `put`, or the beginning of either, is a whole strike and a right. `150 c` and `150c` find only 150.00 calls.
- Any other number has to begin the printed strike or the underlying. `15` finds 150.00 and 155.00, but not 105.00.
- The day's expiry may be typed, or its start, such as `2030-01`.
- `call` or `put`, or any beginning of either, finds only series with that right, so `aapl p` finds no call. As the search's first word, it also finds series whose underlying begins with it, so `c p` finds CSCO puts.
- Any other word needs its characters in order in the underlying alone, so `blt` finds BOLT.
- A strike needs a space before it. `bolt 42` finds the BOLT 42.00 series, but `bolt42` is only looked for in underlyings.

Commands can also be piped in, with `y` on the line after a replacement. `tmp/main tmp/day --summary` prints the summary and exits. The exit code is 0 if every line was carried out, 1 if any wasn't, and 2 if the desk couldn't start or go on. It's 101 if the output couldn't be written, and 141 if its pipe was closed. Entries may still have been saved then, so check the summary.

Each piped line is saved and answered before the next is carried out, and other desks' entries can come between them. On a four-core virtual machine with 20,000 positions, a list of 10,000 first instructions took 8 s, and one of 20,000 took 20 to 27 s. Each entry waits for the disk, and reads all the files again so that no change is missed. So larger files take longer: with 200,000 positions, the 20,000 took 105 s. Split between two desks at once, they took 53 s, so hand a list to one desk.

## Undoing a slip

`undo` takes back the last entry that this desk accepted. The position goes back to the instruction that it had before, as the holder gave it, or to none. The desk asks first, unless it's undoing a withdrawal. It goes back one entry only, can't itself be undone, and has nothing to undo in a newly started desk. An undo that isn't carried out can be tried again.

It's refused:

- after the cutoff;
- if the position has had a later entry, such as another desk's;
- if the instruction that would come back is no longer contrary, or its series has no closing price.

If the position has shrunk, the instruction still comes back, and covers what is held. An undo adds a row to instructions.csv, like the entry that would make the same change, and the slip's row stays.

## What's exercised

`outcome` lists every position that's held long and expires on the day. Contracts that an instruction covers follow it. The rest are exercised if they're in the money, lapse if they aren't, and are undecided if there's no closing price. An exercised call buys shares at the strike, and a put sells them. What the account receives is positive, and what it gives is negative. Each account ends with its net shares, its net cash and any undecided contracts. If a figure is too large to be exact, the command fails.

`clearing` writes clearing.csv in the day's folder, with a row for each of those series, summed over all accounts. Its columns are `underlying`, `expiry`, `strike`, `right`, `long`, `automatic`, which is how many would be exercised with no instructions, and `exercised`. It's refused until the cutoff has passed, and while any of the series has no closing price. If the file already holds something else, the desk prints the lines that would go and come, and asks. A yes is refused if the file or the figures have changed by then.

The limits:

- Assignments on short positions aren't included.
- Every contract is taken to deliver its multiplier in shares.
- `clearing` doesn't mention an instruction whose position has shrunk or gone, so read the summary first.
- clearing.csv doesn't follow a later correction until `clearing` is run again.
- Desks take turns with clearing.csv, but other programs don't. An edit that's saved in the instant between the desk's last look and its replacement is lost.

## The day's folder

You supply three CSV files, like those in sample/. Amounts are dollars, in whole cents, and other columns are ignored.

| File | Columns |
|-|-|
| day.csv | `expiry`, `cutoff` (with its UTC offset) and `threshold`, in one row |
| prices.csv | `underlying` and `close` |
| positions.csv | `account`, `underlying`, `expiry`, `strike`, `right` and `long`, and optionally `multiplier` |

If the last line of one of these, or of instructions.csv, has no line ending, the file may be cut short, and it's refused like any bad file. A file that's cut exactly between lines passes.

A contract is for 100 shares, unless its row has a `multiplier`, which is a whole number, 1 or more. That heading may be in any case, with any spaces or line breaks around it, and a file with two such columns is refused.

The desk writes `history`, clearing.csv, and instructions.csv, which has every entry that was ever accepted, with its time. For what stands now, use the summary. Beside a long instructions.csv it also keeps `.instructions.csv.spare`, a slightly older copy that makes saving quicker. That isn't a record, and may be deleted while no desk is saving. The two files change places, so a program that keeps instructions.csv open should open it afresh to see what's saved.

The folder itself may be a symbolic link. The three files that you supply may be links to files inside the folder, but no link may lead out of it. instructions.csv and clearing.csv can't be saved if they're links. A hard link to either isn't kept up to date.

Several clerks on one machine can share a folder. They all need to be able to read and write the folder and its files, so they have to let each other write the files that the desk makes. The usual umask of 022 doesn't, but 002 and a shared group do.

Desks that read or print hold nobody up, apart from one instant: after the cutoff, a reader takes the folder's lock and lets it go at once, to be sure that no save is still under way. A desk that's suspended in that instant, or while it saves an entry or works on clearing.csv, holds up other entries and `clearing` until it resumes or ends.

Whenever an open desk reads instructions.csv, the file must still begin with all the entries that this desk has read there or called accepted, in the same order. It compares their times, accounts, series, actions and contracts. So you can add notes in other columns, reorder the columns, or write `a100` for `A100` and `150` for `150.00`. If an entry is gone or changed, or the file is missing, `show`, `summary`, `outcome`, `clearing`, `dne`, `exercise`, `withdraw` and `undo` fail, name the first such entry, and save nothing. The desk stays open, and works again once the entries are back.

A desk knows only what it has seen. A newly started one takes the file as it is, and can't tell that an entry was lost.

## What's proved

Three gaps apply throughout:

- The proofs mostly say what the desk never does. That it understands a good line or file, and carries out an entry, an undo or `clearing` whenever it should, is only tested.
- They begin with a file's rows, once those have been read, and end with the rows to be saved. Reading and writing the CSV is only tested, including that rows which are added to instructions.csv read the same by themselves as in the whole file. Nothing shows that a file has all its lines, or is correct.
- For what's printed, they stop at a table's cells or a report's text. Layout is only tested, and so is what the `Accepted`, `Undone` and `Net:` lines say.

The rules:

- An account's instructed contracts in a series never exceed its long position, even if the position shrinks later.
- A series is in the money exactly when its intrinsic value in cents is at least the threshold. So a call's strike has to be below the close, and a put's above it.
- Nothing is accepted, withdrawn or undone after the cutoff.
- An instruction is accepted only if its series expires on the day and has a price, it's contrary, and it's within the long position. One that an undo brings back has to meet all but the last.
- An accepted instruction takes the earlier one's place and changes no other. What stands for a position is its last row in instructions.csv, whatever the rows' times are.
- No figure comes from a file whose last line has no line ending.
- Accounts and underlyings are always kept as single ASCII words in capitals. So neither case nor an invisible character can make two positions of one.

Entering and saving:

- A typed entry has the account, series, advice and contracts of its line, and two lines are never run together. `show`, `summary` and `outcome` are about the account that was typed.
- Nothing is replaced or withdrawn without a yes to a question that gives the standing instruction and any new one. In piped input, a yes is `y` or `yes`, in any case, read after the question. On a terminal the default is no, and which keys make a yes is only tested.
- An entry is decided by the files and the clock as they are after any wait for other clerks. `show`, `outcome` and the summary read the files afresh too.
- An entry is saved only if it passes the rules, and is called accepted only once it's saved. Otherwise the command fails.
- A save keeps all that instructions.csv held, and adds one row. Only a missing file counts as empty, so one that can't be read is never written over.
- instructions.csv is never written in place. It's replaced by a file that was given just that text and synced, so long as no other program changes the spare during the save.
- An open desk never uses an instructions.csv that has lost or changed an entry which that desk has seen. That it names the right entry, lets notes and other spellings pass, and works again afterwards is only tested.

Undoing:

- An undo is only made for a line that's just `undo`. It's called done only once it's saved, and needs a yes if it would replace or withdraw an instruction.
- The position then has the instruction that it had before this desk's last entry, or none. No other position changes.
- No undo is saved if instructions.csv has a later entry for that position.
- A desk has nothing to undo when it starts, or after an undo. Other commands, and entries or undos that fail, don't change what can be undone.

What the clerk reads:

- A series is shown with its true status and long position, before an entry, in `show` and in the summary.
- In a table, an instruction has the contracts that were asked for and are still held. It's marked exactly when it's reduced or no longer contrary.
- The summary lists every standing instruction, or all of one account's, once and under its own account, and nothing else. An account's totals add up its rows, and together never exceed what it holds long in those series.
- The summary says that the desk is closed exactly when it's asked for after the cutoff. It then takes the folder's lock first, to wait for any save. Before the cutoff, reading takes no lock. That a reader lets it go before reading is only tested.

What's exercised:

- A position's exercised, lapsed and undecided contracts add up to its long position, and none that an instruction covers goes against it. The rest are exercised exactly when they're in the money, and undecided exactly when there's no price.
- Its shares are its exercised contracts times its row's multiplier, or 100, and its cash is those shares at the strike. They're exact, or the command fails. A call never gives shares or gets cash, and a put never does the reverse.
- `outcome` lists every position that's held long and expires on the day, or all of one account's, once and with those figures, and nothing else. An account's net figures add up its rows. It says open or closed as the summary does.
- `clearing` is refused until the cutoff has passed and each of those series has a price. Each series then has one row, which adds up its contracts over all accounts, and there are no other rows.
- Those rows come from the files as they are once `clearing` has the folder's lock. It takes no lock before the cutoff.
- clearing.csv is called written only once just those rows have been saved. It's found to be up to date only if it already held just those rows, and has been synced to disk.
- It's replaced only after a yes to its changes, and only if the desk then finds that the file and the figures are as they were. Working out which changed lines to print is only tested.

Searching:

- The search finds only series that the account holds long and that expire on the day.
- It never contradicts a whole series, or a strike and the right after it, however much of the right is typed.
- It never contradicts a right that's a word of its own, such as `p`. The exceptions are a first word that begins the underlying, and a whole series' underlying.
- A word such as `40c` finds only that strike and right, or an underlying that begins with it. After the first word it finds only that right, unless it's a whole series' underlying. At the end of a whole series it finds only that strike too.
- Any series that the account holds long for the day is found by its own name, which finds no other. It's also found by its strike and right alone, by a number that begins its strike, and by an empty search.
- `show` lists just what the search finds. That it searches for all the words that were typed is only tested.
- After a command and an account, Tab offers just what the search finds, or nothing once the series is finished. It searches the positions as the desk last read them, so it can be behind the file.

## What's checked as it runs

Each new row is read back under the headings of instructions.csv before it's saved, and the entry fails unless that gives just the same entry.

No figure overflows and no index is out of range in the desk's own code, which is proved apart from simple counters, and doesn't cover its libraries. It would stop with a panic if the fuzzy library gave a match that wasn't in its list, if the summary were handed a position with no instruction or `outcome` one that isn't held, or if the CSV library refused a row of clearing.csv.

## What's only tested

- Reading and writing CSV, dates and amounts, the multiplier's heading, which other files are refused, and the exit codes.
- The order and layout of what's printed, the closes and intrinsic values that are shown, the opening line, and the wording of other messages.
- The rest of searching: loose words such as `blt` and `bolt42`, that `40c` and a right with no strike find all they should, that `40c` can end a whole series, other mixes of words, numbers that no strike could be, that a lone number finds nothing more, and the order of what's found.
- What the line editor does with Tab's offers, completing commands and accounts, and history.
- That the folder stays locked until a save ends, and that no accepted instruction is lost in a crash, a power cut or a failing disk, or when clerks work at once.
- That desks which read don't hold up the others, and never see a row that has only reached the spare.
- That clearing.csv is whole in those cases too, and counts an entry whose save was still under way at the cutoff.

The whole desk is also compared with plain models, on generated days and on hand edits of instructions.csv, and run on 200,000 positions and on piped lists of 20,000. `outcome` and `clearing` are run on 500,000, where each takes a few seconds.
