# totals

Adds up a company's books by a declared account tree, in place of an old Python function
(legacy/subtotals.py) that reads each account's parent and side from its number. It gives the same
amounts for Brazilian books, and shows where and why the old ones are wrong for Mexican books.

Build it with `stet release -o out/totals`, which needs Python 3.11 or later and a C compiler. Ship
all of out/, since the Python is in it. Then try the made-up books in examples/:

    # Move a Brazilian customer over: test that the old report matches, and save the tree.
    out/totals check examples/brazil/chart.csv examples/brazil/entries.csv
    out/totals derive examples/brazil/chart.csv > out/tree.csv
    out/totals report out/tree.csv examples/brazil/entries.csv

    # A Mexican customer's old report, the new one, and the cause of each difference.
    out/totals old examples/mexico/tree.csv examples/mexico/entries.csv
    out/totals report examples/mexico/tree.csv examples/mexico/entries.csv
    out/totals compare examples/mexico/tree.csv examples/mexico/entries.csv

Part of what the last one prints:

    Number  Account, and why it differs                 Old         New       Change
    102     Bancos                                51,250.50   92,000.50
              102.1 left by changing sides                                 40,750.00
    102.1   Cuenta de cheques                     51,250.50   40,750.00
              now shown on the credit side                               -102,501.00
              102.10 only shares the prefix                                92,000.50

    NO PLACE for 899: it isn't in the tree

The exit code is 1 if an account has no place or a line differs, as in the last two examples, and
the whole output is still printed. It's 2 for input that can't be used, and 3 if the Python fails or
output is lost.

## The files
They're CSV in UTF-8, with a header. Other columns are ignored, so a tree can serve as a chart.
Amounts are written `1234.50`, or `1234,50` in a file that's separated by semicolons.

- **Entries** have the columns `account`, `debit` and `credit`.
- **A chart** has `number` and `name`.
- **A tree** has those two, and these:

| Column | What it says |
|-|-|
| `kind` | `section` for the top of the report, `line` for an account on its parent's side, or `offset` for one that reduces its parent, as depreciation does |
| `parent` | The number of the line that it's under. A section has none |
| `side` | `debit` or `credit`: the balance that it normally holds |
| `when_reversed` | Blank, or a line of the other side to move under when its balance reverses, as an overdrawn bank moves to the liabilities |

A balance is shown on its section's side, so an offset is negative. An account has no place if the
tree doesn't list it, if it needs a parent and has none, or if its `parent` or `when_reversed` leads
to a missing line or round a loop. It's then listed with the reason, and counts in the grand total.

## What's proved
For any tree and entries, once they've been read (src/report.stet):
- The grand total's debits and credits are those of all the entries, each counted once.
- Every subtotal is the account's own entries plus the lines directly under it.
- Renumbering the accounts, with the tree's rows in the same order, changes no line's amounts and
  no grand total.
- Every account in the tree or the entries has a place or is flagged, with its own amounts.
- A line that has a place is under its parent, unless its balance has reversed and it has a
  `when_reversed`, and then it's under that.

## What's checked or only tested
Every comparison checks that the causes it lists add up to the difference from the real Python's
amount, and prints any remainder as UNEXPLAINED. Finding and naming the causes is only tested.

Tests on generated books show that a derived tree matches the Python, and that nothing is left
unexplained. They also compare the report with a slow model: which lines have a place, their order,
and the sign of each balance. Reading the files and laying out the text are tested by examples.
Nothing is proved about the Python, which runs in a sandbox. Sums are checked for overflow as
they're made.
