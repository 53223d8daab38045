# totals

`totals` adds up a company's bookkeeping entries into a report with subtotals. It replaces an old
Python function (legacy/subtotals.py), which guesses from an account's number what the account is
under, and whether it holds debits or credits. That works for Brazilian books, but it misgroups
Mexican ones. So `totals` takes both facts from a *tree* of accounts that you declare. It can also
derive a tree from the old numbering, and trace each difference from the old report.

## A first report
Build the program, which needs Python 3.11 or later and a C compiler, and run it on the made-up
books in examples/:

    stet release -o out/totals
    out/totals report examples/mexico/tree.csv examples/mexico/entries.csv

The first file is the tree, which has a row for each account:

    number,name,kind,parent,side,when_reversed
    100,Activo,section,,debit,
    102,Bancos,line,100,debit,
    102.1,Cuenta de cheques,line,102,debit,202
    102.10,Cuenta de inversión,line,102,debit,202
    150,Activo fijo,line,100,debit,
    154,Equipo de transporte,line,150,debit,
    171,Depreciación acumulada,offset,150,credit,
    200,Pasivo,section,,credit,
    202,Acreedores bancarios,line,200,credit,
    300,Capital contable,section,,credit,
    400,Ingresos,section,,credit,
    401,Ventas,line,400,credit,
    402,Devoluciones sobre ventas,offset,400,debit,
    600,Gastos,section,,debit,

The second file has the entries. It begins like this:

    date,memo,account,debit,credit
    2026-12-01,Aportación,102.1,200000.00,
    2026-12-01,Aportación,300,,200000.00
    2026-12-02,Camioneta,154,240000.00,
    2026-12-02,Camioneta,102.1,,240000.00

The command prints this report, and then a warning on standard error:

    Number  Account                          Debits     Credits     Balance
    100     Activo                       335,000.50    8,000.00  327,000.50  debit
    102       Bancos                      95,000.50    3,000.00   92,000.50
    102.10      Cuenta de inversión       95,000.50    3,000.00   92,000.50
    150       Activo fijo                240,000.00    5,000.00  235,000.00
    154         Equipo de transporte     240,000.00        0.00  240,000.00
    171         Depreciación acumulada         0.00    5,000.00   -5,000.00  offset
    200     Pasivo                       200,000.00  240,750.00   40,750.00  credit
    202       Acreedores bancarios       200,000.00  240,750.00   40,750.00
    102.1       Cuenta de cheques        200,000.00  240,750.00   40,750.00  changed sides, from 102
    300     Capital contable                   0.00  200,000.00  200,000.00  credit
    400     Ingresos                       3,000.00   95,000.50   92,000.50  credit
    401       Ventas                           0.00   95,000.50   95,000.50
    402       Devoluciones sobre ventas    3,000.00        0.00   -3,000.00  offset
    600     Gastos                         5,000.00        0.00    5,000.00  debit
    899                                      750.00        0.00              NO PLACE: it isn't in the tree
            Grand total                  543,750.50  543,750.50
    totals: the report has no place for 1 account

The checking account, 102.1, is overdrawn, so it has moved under 202, as its `when_reversed` says.
Depreciation is an offset, so it reduces its heading. The tree doesn't list account 899, so the
report flags it and still counts it in the grand total, and the exit code is 1.

To install the program elsewhere, copy all of out/, since the Python is in out/totals.foreign.

## The files
The files are CSV in UTF-8, with a header. Blank rows are skipped, above the header too. An amount
is written `1234.50`, or `1234,50` in a file that's separated by semicolons, with no thousands mark.
A quoted cell may hold separators or line breaks, within a limit that's given under Limits.

- **Entries** have the columns `account`, `debit` and `credit`. For `trial`, they also need `date`.
- **A chart** is the old package's list of accounts. It has the columns `number` and `name`.
- **A tree** has those two columns, and the four below.

| Column | What it says |
|-|-|
| `kind` | `section` for the top of the report, `line` for an account on its parent's side, or `offset` for one that reduces its parent, as depreciation does |
| `parent` | The number of the line that it's under. A section has none |
| `side` | `debit` or `credit`: the balance that it normally holds |
| `when_reversed` | Blank, or a line of the other side to move under when its balance reverses, as an overdrawn bank moves to the liabilities |

Any other columns are ignored. A tree is refused if it contradicts itself, which means that it lists
a number twice, gives a section a parent, has a kind that doesn't fit the parent's side, or has a
`when_reversed` on the account's own side.

Two accounts of kind `line` that name each other in `when_reversed` are a *pair*, as IVA a favor and
IVA por pagar might be. One that has reversed goes under the other's declared parent, whether or not
the other has reversed too.

An account has *no place* if the tree doesn't list it, if it needs a parent and has none, or if its
`parent` or `when_reversed` leads to a missing line or round a loop other than a pair. Both lines of
a pair have a place if both of their parents have one, and otherwise neither has.

## The commands
| Command | What it prints |
|-|-|
| `report TREE ENTRIES` | The report above, with each balance on its section's side |
| `trial TREE ENTRIES FROM TO` | A trial balance for a period |
| `old CHART ENTRIES` | The old function's report |
| `derive CHART` | The tree that the old numbering implies |
| `check CHART ENTRIES` | Whether that derived tree gives the old amounts |
| `compare TREE ENTRIES` | Each line that differs from the old report, and why |

| Exit code | What it means |
|-|-|
| 0 | Nothing needs attention |
| 1 | The books are out of balance, an account has no place or a line differs. The whole output is still printed |
| 2 | The input can't be used |
| 3 | Output was lost, or the Python failed. If it raises an error, runs out of memory or is killed while it works, the command prints only "the old function failed" and a reason |

If the grand total's debits and credits differ by even a cent, as they may in an extract of a few
accounts, then `report`, `check` and `compare` end with a line such as this:

    OUT OF BALANCE: debits exceed credits by 1,000.00

### Moving from the old report
For a Brazilian customer, test that the old report matches, and then save the tree and use it:

    out/totals check examples/brazil/chart.csv examples/brazil/entries.csv
    out/totals derive examples/brazil/chart.csv > out/tree.csv
    out/totals report out/tree.csv examples/brazil/entries.csv

For a Mexican customer, declare a tree, and then see what was wrong with the old report:

    out/totals old examples/mexico/tree.csv examples/mexico/entries.csv
    out/totals compare examples/mexico/tree.csv examples/mexico/entries.csv

This is part of what `compare` prints:

    Number  Account, and why it differs                 Old         New       Change
    102     Bancos                                51,250.50   92,000.50
              102.1 left by changing sides                                 40,750.00
    102.1   Cuenta de cheques                     51,250.50   40,750.00
              now shown on the credit side                               -102,501.00
              102.10 only shares the prefix                                92,000.50

A tree can serve as a chart for `old` and `derive`. But `check` refuses a chart with all six of a
tree's columns, since it would test the derived tree and not that one. To test a tree that you've
edited, use `compare`.

### A trial balance
`trial` closes a period, which includes both FROM and TO:

    out/totals trial examples/mexico/tree.csv examples/mexico/entries.csv 2/12/2026 2026-12-14

The entries may come in any order, but **they must go back to the start of the books, or hold
opening balances dated before FROM.** A date, there or in the arguments, is written `2027-01-05`,
`05/01/2027` or `5/1/2027`. **With slashes, the day always comes first,** so all three are the 5th
of January. The other commands ignore dates.

The *opening report* is `report` on the entries before FROM, and the *closing report* is on those up
to TO. The table has the closing report's rows, with these columns:

| Column | What it holds |
|-|-|
| Opening | The row's balance in the opening report. A heading's is of the lines that it held then |
| Debits, Credits | The period's entries on the accounts that the row holds in the closing report |
| Moved | The earlier balance that changes of side brought in or took away, or blank if that's zero |
| Closing | The row's balance in the closing report |

A balance ends in `D` if debits exceed credits and in `C` for the reverse, whatever its section.
Lines like these follow the table, where they apply:

    MOVED 102.1: from 102 to 202
    No entries before the period, so every Opening is 0.00
    Entries after the period, left out: 2
    OUT OF BALANCE before the period: debits exceed credits by 10.00
    OUT OF BALANCE in the period: credits exceed debits by 10.00

Either of the last two gives exit code 1, even if they cancel, and so does an account with no place.

### Leaving out empty rows
`report` and `trial` take `--hide-empty`, anywhere after the command's name. The other commands
refuse it.

    out/totals report --hide-empty examples/mexico/tree.csv examples/mexico/entries.csv

It leaves out each row whose amounts are all zero, whether or not the account has entries. A row
with equal debits and credits stays, and so does one that only carries a balance forward. The Grand
total, an account with no place and a heading with a row under it that stays are printed even if
they're all zeros.

The columns are only as wide as what's left needs. The option changes no amount, order, indent or
note, no line before or after the table, and not the exit code.

## Limits
**Reports**
- An entry on a heading has no row of its own, so the lines under that heading don't add up to it.
- An overdraft that reverses to a line which itself changes sides goes along with it. A separate
  line for overdrafts avoids that.
- If `trial` gets only the period's own entries, every Opening is 0.00, and a line may change sides
  when it shouldn't. It says so if no entry is dated before FROM, but it can't tell when only some
  are missing.

**The old numbering**
- `derive` puts 1.10 under 1.1, as the old function does.
- `check` passes on a file with no entries.
- `check` and `compare` don't list a line whose amount matches, even if its accounts differ.
- `old` flags nothing. Like the Python, it leaves out an entry that falls under none of the chart's
  numbers, and doesn't ask whether the books balance.

**Files**
- A spreadsheet may save 102.10 as 102.1, which is another account.
- A totals row with a label in `account` is read as an entry, and flagged.
- The entries' amounts, without their signs, may add up to at most 10,000,000,000,000,000.00.
- A file is refused if a cell has both a line break and at least as many separators as stand between
  the header's columns. So in a file of four columns, a memo of several lines may have two commas,
  but not three. The reason is that two stray quotes, such as ditto marks, make just such a cell of
  the rows between them.
- That limit on cells catches stray quotes among rows that are as wide as the header, and can miss
  them in a shorter row. Under `account,debit,credit,memo,ref`, the rows `4,,100,"` and `1,70,,",b`
  are read as one entry with a two-line memo.

**Running the program**
- If the program's .foreign folder is missing, or the Python can't start at all, the exit code is 2.
- If the helper process of Stet's runtime is killed, the exit code may be 101. Once the Python has
  been called, neither that nor any other crash of this program prints a message, since the
  runtime's messages are off from then on (src/messages.stet).

## What's proved
These rules hold for any tree and entries, on runs that finish. They're about the figures, and which
row and column each goes in. Reading the files and turning the figures into text are only tested, as
the next section says. "Shown" means shown without `--hide-empty`.

**The report** (src/tree.stet, report.stet, counting.stet, outline.stet and layout.stet)
- A tree is refused exactly when it contradicts itself.
- An account has a place exactly when it's a section or its parent has one, and its `when_reversed`,
  if any, has one too. Both lines of a pair have a place exactly when both of their parents do.
- Every account in the tree or the entries is either shown once or flagged once. A flag has its
  account's own debits and credits.
- Every entry counts once in the grand total, which is also the sum of the sections and the flags.
- Every subtotal is the account's own entries plus the lines directly under it, and its Balance is
  on the side of the section that it ends up in.
- A line comes under its parent, unless its balance has reversed and it has a `when_reversed`. Then
  it comes under the line named there, or in a pair, under the other's parent.
- A line of a pair is never directly under the other, or directly under a heading whose declared
  side is wrong for its balance.

**The trial balance** (src/trial.stet and layout.stet)
- The table has the rows and the figures that are described under A trial balance. An account with
  no place has its own figures, and no Moved.
- On every row, Opening plus Debits, less Credits, plus Moved is Closing, taking a C as negative.
- Each row's Closing is its Opening in the next period, given the same tree and entries.
- Every entry up to TO counts once in the grand total, and the rest are counted as left out.
- It finds exactly the lines whose heading differs between the two reports, and whether any entry
  comes before the period. If none does, every Opening is zero.

**Books that don't balance** (src/main.stet and layout.stet)
- `report`, `check` and `compare` warn exactly when all the debits differ from all the credits.
  `trial` judges the entries before the period and those in it separately.
- The output then ends with an OUT OF BALANCE line for each difference, with its side and amount.

**Leaving out empty rows** (src/outline.stet and layout.stet)
- A line is left out exactly when `--hide-empty` is given, its amounts are all zero, and no line
  directly under it stays. Every flag and the grand total stay.
- The rows that stay keep their amounts, order, level and heading.

**Renumbering** (src/renumbering.stet)
- If both files are renumbered alike, and no two accounts get the same number, then no amount in a
  report or a trial balance changes, in whatever order the rows then come. In a report, each line
  stays under the same heading, and the same accounts are flagged.

**The old report** (src/derivation.stet and differences.stet)

Nothing is proved about the Python, or about handing it the books and matching its answers to the
lines. The proofs go by the *prefix rule,* which is what we take it to compute (src/prefixes.stet).
By that rule, a line adds up the entries whose numbers start with its own. It's on the credit side
if its number starts with 2 or 3, and otherwise on the debit side.
- In a derived tree every line has a place, and its Balance is the prefix rule's amount, less any
  entries on accounts that the chart doesn't list.
- A comparison finds a line, once, exactly when it has no place or its Balance isn't the Python's
  amount.
- Each cause of a difference has the right account, reason and amount, and none comes twice. If the
  line has a place, every account that joined or left it with a balance is named.
- The causes add up to the difference. All that's ever UNEXPLAINED is how far the Python's amount is
  from the prefix rule's.

## What's checked or only tested
Two things are checked as the program runs. A sum that overflowed would stop it. And on each line
that differs, the Python's amount is compared with the prefix rule's, and any gap is printed as
UNEXPLAINED. The Python runs in a sandbox.

These jobs are only tested:
- **Reading the files and the arguments,** and passing them from one step of a command to the next.
  Generated files try the quoting, separators, line endings, columns, blank rows, stray quotes,
  amounts and dates. Each row has to be read as it was meant, or else its file has to be refused. A
  tree that's written out has to read back the same, if its cells are within the limit.
- **Printing, and choosing the exit code.** That covers an amount's digits, sign and D or C, the
  indents, names and notes, and the order of the lines under one heading. It also covers the lines
  around a table, that balanced books get no OUT OF BALANCE line, and what `old`, `check` and
  `compare` print. On generated books, the output of `report`, `trial`, `old` and `compare` is read
  back by column, and compared with a slow model (src/slow.tests), as are their exit codes.
- **That the real Python follows the prefix rule.** This is tried on generated books too.

Only examples test the command `check`, the reason given for a flag, the commas in a figure, the
columns' widths, which dates are refused, most messages for bad input, the limit on amounts, that
other commands refuse `--hide-empty`, and the ways that the Python can fail (test/failing.py).

To check all of this, run `stet prove --thorough` and then `stet test --thorough --scripts`. A
module's tests are beside it in src/, each command's are in src/commands/, and the scripts in test/
run the built program. NOTES.md has the rules that must always hold, and the finer ones.
