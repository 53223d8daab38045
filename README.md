# totals

Adds up a company's books by a declared account tree, in place of an old Python function
(legacy/subtotals.py) that reads each account's parent and side from its number. It gives the same
amounts for Brazilian books, and shows where and why the old ones are wrong for Mexican books.

Build it with `stet release -o out/totals`, which needs Python 3.11 or later and a C compiler. Ship
all of out/, since the Python is in it. Then try the made-up books in examples/:

    # Move a Brazilian customer over: test that the old report matches, and save the tree.
    out/totals check examples/brazil/chart.csv examples/brazil/entries.csv
    out/totals derive examples/brazil/chart.csv > out/tree.csv
    out/totals report out/tree.csv examples/brazil/entries.csv

    # A Mexican customer's old report, the new one, and the cause of each difference.
    out/totals old examples/mexico/tree.csv examples/mexico/entries.csv
    out/totals report examples/mexico/tree.csv examples/mexico/entries.csv
    out/totals compare examples/mexico/tree.csv examples/mexico/entries.csv

Part of what the last one prints:

    Number  Account, and why it differs                 Old         New       Change
    102     Bancos                                51,250.50   92,000.50
              102.1 left by changing sides                                 40,750.00
    102.1   Cuenta de cheques                     51,250.50   40,750.00
              now shown on the credit side                               -102,501.00
              102.10 only shares the prefix                                92,000.50

    NO PLACE for 899: it isn't in the tree

If the grand total's debits and credits differ, `report`, `check` and `compare` end with a line such
as this:

    OUT OF BALANCE: debits exceed credits by 1,000.00

The exit code is 1 if the books are out of balance, an account has no place or a line differs, as in
the last two examples, and the whole output is still printed. It's 2 for input that can't be used,
and 3 if the Python fails or output is lost. `old` flags nothing: like the Python, it leaves out an
entry that falls under none of the chart's numbers, and doesn't ask whether the books balance.

If the Python raises an error, runs out of memory or is killed while it works, `check`, `compare`
and `old` print only "the old function failed" and a reason, and exit with 3. Stet's runtime decides
two cases itself. If the Python can't start at all, the exit code is 2. If the runtime's own helper
process is killed, it may be 101. Once the Python has been called, that, or any other crash of this
program, prints no message, since the runtime's messages are off from then on (src/messages.stet).

## A trial balance
`trial TREE ENTRIES FROM TO` closes a period, which includes both days:

    out/totals trial examples/mexico/tree.csv examples/mexico/entries.csv 2/12/2026 2026-12-14

Its entries need a `date` column, and may come in any order. A date, there or in the arguments, is
written `2027-01-05`, `05/01/2027` or `5/1/2027`. **With slashes, the day always comes first,** so
all three are the 5th of January. The other commands ignore dates.

**The entries must go back to the start of the books, or hold opening balances dated before FROM.**
With only the period's own export, every Opening is 0.00, and a line may change sides when it
shouldn't. `trial` says so below the table if no entry is dated before FROM, but it can't tell when
only some are missing.

The *opening report* is `report` on the entries before FROM, and the *closing report* is on those up
to TO. The table has the closing report's rows, with these columns:

| Column | What it holds |
|-|-|
| Opening | The row's balance in the opening report. A heading's is of the lines that it held then |
| Debits, Credits | The period's entries on the accounts that the row holds in the closing report |
| Moved | The earlier balance that changes of side brought in or took away, or blank if that's zero |
| Closing | The row's balance in the closing report |

A balance ends in `D` if debits exceed credits and in `C` for the reverse, whatever its section.
Lines like these follow the table, where they apply:

    MOVED 102.1: from 102 to 202
    No entries before the period, so every Opening is 0.00
    Entries after the period, left out: 2
    OUT OF BALANCE before the period: debits exceed credits by 10.00
    OUT OF BALANCE in the period: credits exceed debits by 10.00

Either of the last two gives exit code 1, even if they cancel, and so does an account with no place.

## Leaving out empty rows
`report` and `trial` take `--hide-empty`, anywhere after the command's name:

    out/totals report --hide-empty examples/mexico/tree.csv examples/mexico/entries.csv

It leaves out each row whose amounts are all zero, whether or not the account has entries. One with
equal debits and credits stays, and so does one that only carries a balance forward. These are
printed even if they're all zeros:
- the Grand total
- an account with no place, which is always flagged
- a heading with a row under it that stays, which would otherwise read as part of another heading

The columns are only as wide as what's left needs. Nothing else changes: no amount, order, indent or
note, no line before or after the table, and not the exit code. The other commands refuse it.

## The files
They're CSV in UTF-8, with a header. Blank rows are skipped, above it too. Amounts are written
`1234.50`, or `1234,50` in a file that's separated by semicolons, and have no thousands marks.

Other columns are ignored, so a tree can serve as a chart for `old` and `derive`. But `check`
refuses a chart with all six of a tree's columns, since it would test the derived tree and not that
one. To test a tree that you've edited, use `compare`.

A quoted cell may hold line breaks or separators, with one limit. **A cell with both a line break
and as many separators as stand between the header's columns, or more, gets its file refused.** Two
stray quotes, such as ditto marks, make just such a cell of the rows between them. So in a file of
four columns, a memo of several lines may have two commas, but not three.

- **Entries** have the columns `account`, `debit` and `credit`, and for `trial`, `date`.
- **A chart** has `number` and `name`.
- **A tree** has those two, and these:

| Column | What it says |
|-|-|
| `kind` | `section` for the top of the report, `line` for an account on its parent's side, or `offset` for one that reduces its parent, as depreciation does |
| `parent` | The number of the line that it's under. A section has none |
| `side` | `debit` or `credit`: the balance that it normally holds |
| `when_reversed` | Blank, or a line of the other side to move under when its balance reverses, as an overdrawn bank moves to the liabilities |

Two accounts of kind `line` that name each other in `when_reversed` are a *pair*, as IVA a favor and
IVA por pagar might be. One that has reversed goes under the other's declared parent, whether or not
the other has reversed too. Both have a place if both of their parents have one, and otherwise
neither has.

A balance is shown on its section's side, so an offset is negative. An account has no place if the
tree doesn't list it, if it needs a parent and has none, or if its `parent` or `when_reversed` leads
to a missing line or round a loop other than a pair. It's then listed with the reason, and counts in
the grand total.

## What's proved
These rules hold for any tree and entries, on runs that finish: a sum that overflowed would stop the
program. The proofs cover the figures, and which row and column each goes in. These jobs around them
are only tested:
- reading the files and the arguments, and passing them from one step of a command to the next
- writing an amount as text, with its digits, its sign and its D or C, in a table or a warning
- printing the tables, with their indents, names and notes, and choosing the exit code

Except in the part on `--hide-empty`, "shown" means shown without that option.

**The report** (src/tree.stet, report.stet, counting.stet, outline.stet and layout.stet):
- A tree is refused exactly when it contradicts itself: it lists a number twice, gives a section a
  parent, has a kind that doesn't fit the parent's side, or has a `when_reversed` on the account's
  own side.
- An account has a place exactly when it's a section or its parent has one, and its `when_reversed`,
  if any, has one too. Both lines of a pair have a place exactly when both of their parents do.
- Every account in the tree or the entries is either shown once or flagged once, and never both. A
  flag has its account's own debits and credits.
- The grand total's debits and credits are those of all the entries, each counted once. They're also
  the sum of the sections and the flags.
- Every subtotal is the account's own entries plus the lines directly under it. So an entry counts
  once in its own line and in each line above that, and in no other.
- A line is under its parent, unless its balance has reversed and it has a `when_reversed`. Then
  it's under the line named there, or in a pair, under the other's parent.
- Each line comes after its heading, and any lines in between are within that heading too.
- A line of a pair is never directly under the other, or directly under a heading whose declared
  side is wrong for its balance. That heading may itself change sides, and take the line along.
- A line's Balance is its subtotal on the side of the section that it ends up in.
- The table has a row for each line, each flag and the grand total, with the figures under their
  titles.

**The trial balance** (src/trial.stet and layout.stet):
- The opening and closing reports are the reports of the entries before FROM and up to TO. The table
  has the closing report's rows, in its order, with each figure under its title.
- A line's Opening and Closing are its balances in those reports. Its Debits and Credits are the
  period's entries on the accounts that it holds in the closing report. Its Moved is those accounts'
  balance before the period, less Opening. An account with no place has its own figures, and no
  Moved.
- On every row, Opening plus Debits, less Credits, plus Moved is Closing, taking a C as negative.
- Each row's Closing is its Opening in the next period, given the same tree and entries.
- Every entry up to TO counts exactly once in the grand total, and the rest are counted as left out.
- A line is found to have moved exactly when its heading differs between the two reports, and such
  lines are listed in the tree's order.
- It finds that no entry comes before the period exactly when none is dated before FROM, and every
  Opening is then zero.

Printing that, the MOVED lines and the count of later entries is only tested.

**Books that don't balance** (src/main.stet and layout.stet):
- `report`, `check` and `compare` warn of it exactly when all the entries' debits differ from all
  their credits.
- `trial` warns of it exactly when the entries before the period don't balance, or those in it
  don't.
- The output then ends with an OUT OF BALANCE line for each difference, which says which side is
  greater, and by exactly how much. That there's no such line otherwise is only tested.

**Leaving out empty rows,** in both tables (src/outline.stet and layout.stet):
- A line is left out exactly when `--hide-empty` is given, its amounts are all zero, and no line
  directly under it stays. So a row with an amount that isn't zero is never left out.
- Every flag and the grand total stay, and every row that stays has the same amounts as without the
  option.
- The lines that stay keep their order and level, and each still comes under its own heading.

That the option changes neither the lines around the table nor the exit code is only tested.

**Renumbering** (src/renumbering.stet) changes no line's debits, credits or Balance, and not the
grand total, in whatever order the rows of the two files then come. The same accounts are flagged,
with the same amounts. It changes no figure of a trial balance either. Both files have to be
renumbered alike, and no two accounts may get the same number.

**The old report.** Nothing is proved about the Python, or about handing it the books and matching
its answers to the lines. The proofs go by the *prefix rule,* which is what we take it to compute
(`old_amount` in src/prefixes.stet): a line adds up the entries whose numbers start with its own, on
the credit side if it starts with 2 or 3, and otherwise on the debit side.
- In a derived tree every line has a place, and its Balance is the prefix rule's amount, less any
  entries on accounts that the chart doesn't list (src/derivation.stet).
- A comparison finds a line, once, exactly when it has no place or its Balance isn't the Python's
  amount. So a line whose amount matches isn't listed, even if its accounts differ
  (src/differences.stet).
- Each cause of a difference has the right account, reason and amount, and none comes twice. If a
  line that differs has a place, every account that joined or left it with a balance is named.
- The causes add up to the difference. All that's ever UNEXPLAINED is how far the Python's amount is
  from the prefix rule's.

What `old`, `check` and `compare` print from these is only tested.

## What's checked or only tested
Checked as it runs: every sum, for overflow, and on each line that differs, the Python's amount
against the prefix rule's, with any gap printed as UNEXPLAINED. The Python runs in a sandbox.

Tested on generated input:
- Each row of a file becomes one entry or account, whatever the quoting, line endings and order of
  columns, with commas or semicolons. A bad row of entries is refused, and never skipped. A tree
  that's written out reads back the same, if its cells are within the limit above.
- A cell is refused exactly when it's over that limit. Wherever two stray quotes are put among the
  rows of a small file of each kind, every row counts or the file is refused.
- Other columns change nothing, whatever they're called. Nor do blank rows, wherever they stand,
  but for the line number in a message.
- An amount in another country's style is read as it was meant, or is refused.
- A day is read back from each of the three ways to write it.
- The real Python agrees with the prefix rule.
- What `report`, `trial`, `old` and `compare` print is read back by column, and compared with a slow
  model (src/slow.tests), as are their exit codes. The first two are run with `--hide-empty` too.
  Only these tests and examples cover turning an amount into text with its D or C, lining up and
  indenting the cells, names and notes, the order of lines under one heading, and all of the text of
  `old` and `compare` but the line on the balance.

Tested by examples: the command `check` and which charts it refuses, the reason given for a flag,
the commas in a figure, which dates are refused, the messages for bad input, a bad answer from the
Python and the ways that it can stop (test/failing.py), the limit on amounts that keeps sums from
overflowing, the columns' widths, and that other commands refuse `--hide-empty`.
