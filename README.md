# Contrary Instruction Desk

On options expiration day, a clerk uses this desk to record holders' contrary instructions: not to exercise contracts that would be exercised automatically, or to exercise ones that wouldn't. It shows whether a series is in the money, accepts or refuses each instruction, and prints a summary for each account. It also says what will be exercised, and writes the clearing house's file.

## Running it

    stet build
    cp -r sample tmp/day
    tmp/main tmp/day

Then type:

    show A100 150
    dne A100 ACME 2030-01-18 150 call 4
    exercise A100 ACME 2030-01-18 150 put 2
    summary
    outcome A100
    quit

| Command | What it does |
|-|-|
| `show ACCOUNT [SEARCH]` | Lists the account's expiring series, and which are in the money |
| `dne ACCOUNT SERIES CONTRACTS` | Says not to exercise contracts that are in the money |
| `exercise ACCOUNT SERIES CONTRACTS` | Says to exercise contracts that aren't |
| `withdraw ACCOUNT SERIES` | Takes an instruction back |
| `undo` | Takes back this desk's last `dne`, `exercise` or `withdraw` |
| `summary [ACCOUNT]` | Prints each account's instructions, or one's |
| `outcome [ACCOUNT]` | Says what will be exercised for each account, or one, and what shares and cash follow |
| `clearing` | Writes clearing.csv, once the cutoff has passed |
| `help`, `quit` | List the commands, and leave |

A series is an underlying, an expiry, a strike, and `call` or `put` (or `c` or `p`). Tab completes commands, accounts and the account's series from part of a strike or an underlying, so `dne A100 42` and Tab gives `BOLT 2030-01-18 42.50 put`. Up and Ctrl-R recall earlier lines. The desk asks before it replaces or withdraws an instruction.

Tab and `show` search the series that the account holds long and that expire on the day. Case is ignored, and if nothing is found, Tab leaves the line alone.

- A whole series, with all four words, finds that series or nothing.
- A number directly followed by `call` or `put`, or the beginning of either, is a whole strike and a right. `150 c` and `150c` find only 150.00 calls.
- Any other number has to begin the printed strike or the underlying. `15` finds 150.00 and 155.00, but not 105.00.
- The day's expiry may be typed, or its start, such as `2030-01`.
- `call` or `put`, or any beginning of either, finds only series with that right, so `aapl p` finds no call. As the search's first word, it also finds series whose underlying begins with it, so `c p` finds CSCO puts.
- Any other word needs its characters in order in the underlying alone, so `blt` finds BOLT.
- A strike needs a space before it. `bolt 42` finds the BOLT 42.00 series, but `bolt42` is only looked for in underlyings.

Commands can also be piped in, with `y` on the line after a replacement. `tmp/main tmp/day --summary` prints the summary and exits. The exit code is 0 if every line was carried out, 1 if any wasn't, and 2 if the desk couldn't start or go on. It's 101 if the output couldn't be written, and 141 if its pipe was closed. Entries may still have been saved then, so check the summary.

## Undoing a slip

`undo` takes back the last entry that this desk accepted. The position goes back to the instruction that it had before, as the holder gave it, or to none. The desk asks first, unless it's undoing a withdrawal. It goes back one entry only, can't itself be undone, and has nothing to undo in a newly started desk. An undo that isn't carried out can be tried again.

It's refused:

- after the cutoff;
- if the position has had a later entry, such as another desk's;
- if the instruction that would come back is no longer contrary, or its series has no closing price.

If the position has shrunk, the instruction still comes back, and covers what is held. An undo adds a row to instructions.csv, like the entry that would make the same change, and the slip's row stays.

## What's exercised

`outcome` lists every position that's held long and expires on the day. Contracts that an instruction covers follow it. The rest are exercised if they're in the money, lapse if they aren't, and are undecided if there's no closing price. An exercised call buys shares at the strike, and a put sells them. What the account receives is positive, and what it gives is negative. Each account ends with its net shares, its net cash and any undecided contracts. If a figure is too large to be exact, the command fails.

`clearing` writes clearing.csv in the day's folder, with a row for each of those series, summed over all accounts. Its columns are `underlying`, `expiry`, `strike`, `right`, `long`, `automatic`, which is how many would be exercised with no instructions, and `exercised`. It's refused until the cutoff has passed, and while any of the series has no closing price. If the file already holds something else, the desk prints the lines that would go and come, and asks. A yes is refused if the file or the figures have changed by then.

The limits:

- Assignments on short positions aren't included.
- Every contract is taken to deliver its multiplier in shares.
- clearing.csv doesn't follow a later correction until `clearing` is run again.
- Desks take turns with clearing.csv, but other programs don't. An edit that's saved in the instant between the desk's last look and its replacement is lost.

## The day's folder

You supply three CSV files, like those in sample/. Amounts are dollars, in whole cents, and other columns are ignored.

| File | Columns |
|-|-|
| day.csv | `expiry`, `cutoff` (with its UTC offset) and `threshold`, in one row |
| prices.csv | `underlying` and `close` |
| positions.csv | `account`, `underlying`, `expiry`, `strike`, `right` and `long`, and optionally `multiplier` |

A contract is for 100 shares, unless its row has a `multiplier`, which is a whole number, 1 or more.

The desk writes `history`, clearing.csv, and instructions.csv, which has every entry that was ever accepted, with its time. For what stands now, use the summary.

Several clerks on one machine can share a folder. They all need to be able to read and write the folder and its files. A desk that's suspended during its own save holds up other entries until it resumes or ends.

Whenever an open desk reads instructions.csv, the file must still begin with all the entries that this desk has read there or called accepted, in the same order. It compares their times, accounts, series, actions and contracts. So you can add notes in other columns, reorder the columns, or write `a100` for `A100` and `150` for `150.00`. If an entry is gone or changed, or the file is missing, `show`, `summary`, `outcome`, `clearing`, `dne`, `exercise`, `withdraw` and `undo` fail, name the first such entry, and save nothing. The desk stays open, and works again once the entries are back.

A desk knows only what it has seen. A newly started one takes the file as it is, and can't tell that an entry was lost.

## What's proved

The rules:

- An account's instructed contracts in a series never exceed its long position, even if the position shrinks later.
- A series is in the money exactly when its intrinsic value in cents is at least the threshold. No call is in the money unless its strike is below the close, and no put unless its strike is above it.
- A typed instruction is accepted exactly when it isn't after the cutoff, its series expires on the day and has a price, it's contrary, it's within the long position, and any instruction that it replaces is the one that was expected. A withdrawal is refused after the cutoff too. An undo has to meet the same terms, apart from the long position.
- An accepted instruction takes the earlier one's place and changes no other. When the saved entries are replayed, each position has its last one.
- Accounts and underlyings are single ASCII words in capitals, whether they were typed, in the day's files or in instructions.csv. So neither case nor an invisible character can make two positions of one.

Entering and saving:

- Apart from an undo, what's entered has the account, series, advice and contracts of the line that was typed, and `show`, `summary` and `outcome` are about the account that was typed. Two lines are never run together, and an entry that isn't saved always fails. That a good line or file is understood at all is only tested.
- Nothing is replaced or withdrawn without a yes to a question that gives the earlier instruction and any new one. In piped input, a yes is `y` or `yes`, in any case, read after the question. On a terminal it's the prompt library's yes, with no as the default. Which keys that takes is only tested.
- An entry is decided by the day's files and the saved entries, as they're read after any wait for other clerks, and by a time that's read after that. `show`, `outcome` and the summary read them afresh too. The figures and entries are just those in the files' rows, and only a missing instructions.csv counts as empty.
- An open desk shows, summarizes and adds to instructions.csv only if it still begins with every entry that the desk has seen. It has seen what it read on opening, what any later read that passed this check held, and what it saved, and it never forgets one. That the right entry is named, that notes and spellings make no difference, and that the desk works again afterwards are only tested.
- An entry is saved only once the rules have passed, and is called accepted only once the save has succeeded. What's saved is all the text that instructions.csv held, and then one row for the new entry. Turning that row into CSV, in the file's own columns, and reading it back are only tested.

Undoing:

- An undo is only made for a line that's just `undo`, and is an entry like those above: it takes the same yes, and is called done only once it's saved.
- The position then has the instruction that it had before this desk's last typed entry, or none, and every other position has what it had. The `Undone` line gives that instruction.
- No undo is saved if instructions.csv has a later entry for that position.
- A newly started desk has nothing to undo, and nor has one that has just undone. No other command, and no entry or undo that fails, changes what can be undone. That an undo is carried out whenever it should be is only tested.

What the clerk reads:

- Before an entry, in `show` and in the summary, a series has its true status and long position. In the tables, an instruction has the contracts that were asked for and are still held, and is marked exactly when it's reduced or no longer contrary.
- The summary lists every standing instruction, or all of one account's, once and under its own account, and nothing else. An account's totals add up its rows, and together never exceed what it holds long in those series.
- The summary says that the desk is closed exactly when it's asked for after the cutoff, and then it has waited for the folder's lock before reading the entries. Before the cutoff, reading takes no lock.
- These proofs stop at a table's cells, and at the text that's handed over to be printed.

What's exercised:

- A position's exercised, lapsed and undecided contracts add up to its long position, and none that an instruction covers goes against it. The rest are exercised exactly when they're in the money, and undecided exactly when there's no price.
- Its shares are its exercised contracts times its row's multiplier, or 100, and its cash is those shares at the strike. They're exact, or the command fails. A call never gives shares or gets cash, and a put never does the reverse.
- `outcome` lists every position that's held long and expires on the day, or all of one account's, once and under its own account, and nothing else. Its cells have those figures, and it says open or closed as the summary does. An account's net figures add up its rows. Putting them into the `Net:` line is only tested.
- The clearing figures are refused exactly when the cutoff hasn't passed or one of those series has no price. Otherwise each series has one row, which adds up the same long and exercised contracts over all accounts, and there are no other rows. Turning the rows into CSV is only tested.
- Those figures come from the day's files and the saved entries as they're read after taking the folder's lock, and never from a record that has lost an entry that the desk has seen. The desk takes no lock for them until it has found that the cutoff has passed.
- clearing.csv is called written only once a save of just that text has succeeded. It's found to be up to date only if it held just that text, and has then been synced.
- It's replaced only after its changes were printed and the clerk said yes, with the very text that was asked about, and by a call that fails unless the file still holds what it did. Working out which lines to print is only tested.

Searching:

- The search finds only series that the account holds long and that expire on the day. None contradicts a whole series that was typed, or a strike and the right after it, however much of the right is typed. A word such as `40c` finds only that strike and right, or an underlying that begins so. Unless it's the first word or a whole series' underlying, its right is kept either way, and at the end of a whole series so is its strike.
- Nothing that it finds contradicts a right that was typed as a word of its own, unless that word is the first and begins the underlying, or is a whole series' underlying.
- It finds such a series by its own name, and then no other. It also finds it when all that's typed is the whole series in four words, its strike and right in two, a number that begins its strike, or nothing.
- `show` lists just what the search finds. So does Tab after a command and an account, unless the series has been finished, when it offers nothing.

## What's checked as it runs

No figure overflows and no index is out of range in the desk's own code, which is proved apart from simple counters, and doesn't cover its libraries. It would stop with a panic if the fuzzy library gave a match that wasn't in its list, if the summary were handed a position with no instruction or `outcome` one that isn't held, or if the CSV library refused a row of clearing.csv.

## What's only tested

- Reading and writing CSV, dates and amounts, which files are refused, and the exit codes.
- The order and layout of what's printed, the closes and intrinsic values that are shown, the opening line, and the wording of other messages.
- The rest of searching: loose words such as `blt` and `bolt42`, that `40c` and a right with no strike find all they should, that `40c` can end a whole series, other mixes of words, numbers that no strike could be, that a lone number finds nothing more, and the order of what's found.
- What the line editor does with Tab's offers, completing commands and accounts, and history.
- That the folder stays locked until a save ends, and that no accepted instruction is lost in a crash, a power cut or a failing disk, or when clerks work at once.
- That clearing.csv is whole in those cases too, and counts an entry whose save was still under way at the cutoff.

The whole desk is also compared with plain models, on generated days and on hand edits of instructions.csv, and run on 200,000 positions. `outcome` and `clearing` are run on 500,000, where each takes a few seconds.
