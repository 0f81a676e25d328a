# Contrary Instruction Desk

On options expiration day, a clerk uses this desk to record holders' contrary instructions: not to exercise contracts that would be exercised automatically, or to exercise ones that wouldn't. It shows whether a series is in the money, accepts or refuses each instruction, and prints a summary for each account.

## Running it

    stet build
    cp -r sample tmp/day
    tmp/main tmp/day

Then type:

    show A100 150
    dne A100 ACME 2030-01-18 150 call 4
    exercise A100 ACME 2030-01-18 150 put 2
    summary
    quit

| Command | What it does |
|-|-|
| `show ACCOUNT [SEARCH]` | Lists the account's expiring series, and which are in the money |
| `dne ACCOUNT SERIES CONTRACTS` | Says not to exercise contracts that are in the money |
| `exercise ACCOUNT SERIES CONTRACTS` | Says to exercise contracts that aren't |
| `withdraw ACCOUNT SERIES` | Takes an instruction back |
| `summary [ACCOUNT]` | Prints each account's instructions, or one's |
| `help`, `quit` | List the commands, and leave |

A series is an underlying, an expiry, a strike, and `call` or `put` (or `c` or `p`). Tab completes commands, accounts and the account's series from part of a strike or an underlying, so `dne A100 42` and Tab gives `BOLT 2030-01-18 42.50 put`. Up and Ctrl-R recall earlier lines. The desk asks before it replaces or withdraws an instruction.

Tab and `show` search the series that the account holds long and that expire on the day. Case is ignored, and if nothing is found, Tab leaves the line alone.

- A whole series, with all four words, finds that series or nothing.
- A number directly followed by `call` or `put`, or the beginning of either, is a whole strike and a right. `150 c` finds only 150.00 calls.
- Any other number has to begin the printed strike or the underlying. `15` finds 150.00 and 155.00, but not 105.00.
- The day's expiry may be typed, or its start, such as `2030-01`. Any other word needs its characters in order in the underlying, strike and right, so `blt` finds BOLT.

Commands can also be piped in, with `y` on the line after a replacement. `tmp/main tmp/day --summary` prints the summary and exits. The exit code is 0 if every line was carried out, 1 if any wasn't, and 2 if the desk couldn't start or go on.

## The day's folder

You supply three CSV files, like those in sample/. Amounts are dollars, in whole cents, and other columns are ignored.

| File | Columns |
|-|-|
| day.csv | `expiry`, `cutoff` (with its UTC offset) and `threshold`, in one row |
| prices.csv | `underlying` and `close` |
| positions.csv | `account`, `underlying`, `expiry`, `strike`, `right` and `long` |

The desk writes `history`, and instructions.csv, which has every entry that was ever accepted, with its time. For what stands now, use the summary. Several clerks on one machine can share a folder.

## What's proved

- An account's instructed contracts in a series never exceed its long position, even if the position shrinks later.
- A series is in the money exactly when its intrinsic value in cents is at least the threshold. No call is in the money unless its strike is below the close, and no put unless its strike is above it.
- An instruction is accepted exactly when it isn't after the cutoff, its series expires on the day and has a price, it's contrary, it's within the long position, and any instruction that it replaces is the one that was expected. A withdrawal is refused after the cutoff too.
- An accepted instruction takes the earlier one's place and changes no other. When the saved entries are replayed, each position has its last one.
- An entry is saved only once those rules have passed, by a time that's read after any wait for other clerks. It's called accepted only once the save has succeeded.
- Nothing is replaced or withdrawn unless the confirmation came back as a yes.
- The search never finds a series that contradicts a whole series that was typed, or a strike and the right after it, where the right is typed as `call`, `put`, `c` or `p`.

## What's only tested

- Reading the CSV files and noticing that they've changed, and that the saved file holds the entries that were accepted.
- Reading typed commands and yes-or-no answers, and the wording and figures of all that's printed, including the summary.
- The rest of searching: that a held series is always found by its own name, other beginnings of a right, other numbers and words, and the order of what's found.
- What Tab and `show` do with the search, other completion, and history.
- That no accepted instruction is lost in a crash, a power cut or a failing disk, or when clerks work at once.

The whole desk is also compared with a plain model on generated days, and run on 200,000 positions.
