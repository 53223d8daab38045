# Reviews

## 2027-01-09, of f3ca7aa
One small bug, in an exit code. No wrong amount was found.

### What was tried
- 6,000 random books with pairs, offsets, loops, ties and unlisted accounts, against a model written
  apart from the program. `report` and `trial` agreed, with and without `--hide-empty`, in every
  line, column width and exit code (a flag's reason wasn't compared). On 600 of them, `compare`'s
  lines and sums agreed too, and `check` matched wherever the chart listed every account. The 24
  given cases pass.
- Odd amounts and dates, the largest amount, each separator, byte-order marks, other encodings,
  control characters, stray quotes, and the option repeated, misspelled and in several positions.
- Files that were empty, cut short, doubled, swapped, or replaced during a run; `derive` piped into
  `report`; a full disk; the program run through a link; and the Python killed or missing.
- 200,000 accounts with 5 million entries: under 2 s for `report` and `trial`, and about 20 s for
  the commands that call the Python, all within 1 GB.

### Bugs
**1. If the Python's process dies, the program panics, and exits with 101.** Minor: no figures are
printed, so nothing wrong is taken for a result.
- Input: a chart with the rows `1,A` and `2,B`, and entries with the rows `1,1,` and `2,,1` a
  million times each. Run `check` or `old`, and two seconds in, send SIGKILL to the program's
  innermost child process, as the system would if memory ran short.
- Right answer: exit code 3, and a message such as `totals: the old function failed: …`. README.md
  says "3 if the Python fails".
- What it did: exit code 101, with `stopped: Panic at std/foreign.stet:193 "A call of foreign code
  failed. …"` and a stack trace.
- Related: with totals.foreign missing, the message is clear, but `check` exits with 2, which
  README.md gives for input that can't be used.

### For the owner to decide
None of these is counted as a bug. Each follows a written rule or standard CSV, but could hurt a
user. The two questions at the top of NOTES.md are still open too, and the program does as they say.

1. **A ditto mark in a memo loses entries without a warning.** Under `account,debit,credit,memo`,
   the rows `1,100,,Venta`, `4,,100,"`, `1,70,,Otra` and `4,,70,"` give a grand total of 100.00 a
   side, and not 170.00, with exit code 0. In CSV, all that lies between the two marks is one memo.
   It takes a file that was typed by hand, or exported without quoting. Should a memo whose later
   lines look like entries be refused?
2. **`derive` keeps the old misgrouping, and `check` approves it.** With `1.1 Caixa` and `1.10
   Estoque` in a chart, Estoque becomes a line of Caixa, and every line matches (rule 6). Should
   `derive` point out a parent that ends in the middle of a group of digits?
3. **`check` passes on entries that test nothing.** With only a header for entries, the Brazilian
   chart gives "19 of 19" and exit code 0. Nor does anything notice an export that's cut between two
   transactions, or has every row twice, since it still balances. Should it say how many it read?
4. **A line that matches by chance isn't listed.** Declare 11 under 5 and 51 under 1, with a debit
   of 100.00 on each. `compare` says that every line matches, though both headings now hold other
   accounts, and will differ as soon as those amounts do.
5. **An overdrawn bank can end up among the assets.** Let bank 102 reverse to 205 Acreedores, which
   is paired with 107 Deudores. With a credit of 100.00 on 102 and a debit of 500.00 on 205, 205
   moves to the assets and takes the bank along, which shows -100.00 there and "changed sides". So
   assets and liabilities are each 100.00 less than if the bank had stayed a liability.
6. **A date that was meant otherwise lands in another period.** From a month-first export,
   `01/05/2027` is left out of January, and only counted among the later entries. The slip
   `05/01/0027` goes into Opening. The exit code is 0 for both.
7. **`old` drops an entry that's under none of the chart's numbers,** with exit code 0, as the
   Python does. SPEC.md's "never silently omitted" holds only for the other commands.

## 2027-01-09, of 32ae32b
A second look at the same code, in the release build. Two small bugs, both in which files are
accepted. No wrong amount was found. The first review's bug is still there, and shows too when the
Python runs short of memory (`check` on 2 million entries, with STET_FOREIGN_MB=300).

### What was tried
- The wording that the first review didn't compare: each flag's reason, and each cause that
  `compare` prints, with its account and amount. They agreed with a separate model on 3,000 random
  books, with amounts from a cent to hundreds of trillions.
- Every amount of up to five characters from `05.,-`, between commas and between semicolons; 2,200
  real and impossible dates; and 9,000 damaged copies of the Mexican files. None caused a panic, and
  each copy that was accepted had the grand total that Python's CSV reader gives.
- Rows before the header, totals rows, two exports joined, and invisible characters in numbers.
- The release copied to oddly named folders, with an empty environment, beside a false subtotals.py,
  with closed streams, and 40 runs at once. An interrupted run left no Python behind, and one whose
  Python was paused for 70 s finished correctly.
- 500,000 unlisted accounts, and a loop of 200,000: under 5 s. A 2.3 GB file of 25 million entries:
  under 10 s for `report` and `trial`, and 88 s for `check`, in up to 6.3 GB.

### Bugs
**1. A blank row above the header gets a good file refused.** Minor: nothing wrong is printed, but
the message sends the user looking for a column that's there.
- Input: entries with the three lines `,,` then `account,debit,credit` then `1,5,5`, as a
  spreadsheet saves a sheet whose first row is empty. Run `report` with a tree of the one section 1.
- Right answer: the report, with 5.00 a side and exit code 0. NOTES.md says "blank rows are
  skipped". The same row is skipped below the header, and a wholly empty line is skipped above it.
- What it did: `line 1: there's no column named account`, and exit code 2. The same happens with
  `;;`, with a line of spaces, and in a chart.

**2. Three decimal places are accepted if no digit comes before the mark.** Trivial: the amount is
read as it was surely meant, so NOTES.md may be the thing to change.
- Input: a debit of `.500`, or `,500` between semicolons.
- Right answer: exit code 2, as for `0.500`. NOTES.md says that an amount with "exactly three
  decimal places" is refused.
- What it did: read it as 0.50.

### For the owner to decide
None of these is counted as a bug. The first five use examples/mexico/tree.csv.

1. **`check` approves a tree without reading it.** A tree can serve as a chart, so its parents and
   sides are ignored. Add `899,Por aclarar,line,600,debit,` to the tree. With the example entries,
   `check` says "15 of 15" with exit code 0, where `compare` says "5 of 15". It still passes with a
   parent that doesn't exist. Someone who edits a derived tree and checks it again is told that all
   is well. `derive` likewise drops a tree's declarations without a word. Should they refuse a file
   with a `parent` column?
2. **`trial` on one month's export still gives the false report that it was asked for to prevent.**
   With only January's payment of 50,000.00 from 102.10 to 600, every Opening is 0.00, the
   investment account is a debt to the bank, and the exit code is 0. README.md doesn't say that the
   entries have to go back to the start of the books, or hold opening balances. Should it, or should
   `trial` say when no entry comes before FROM?
3. **An entry on a heading has no row of its own.** With debits of 500.00 on 102 and 100.00 on
   102.1, Bancos shows 600.00 over lines of 100.00 and 0.00, and nothing says why. A payment that's
   posted to 102 by mistake also escapes its bank's `when_reversed`, and can make the assets
   negative. The exit code is 0. Should such a heading get a note?
4. **A spreadsheet can merge two accounts.** One that takes `102.10` for a number saves it as
   `102.1`. With that change to the example entries, the overdraft of 40,750.00 vanishes from the
   liabilities and comes off the assets, with no warning of it. Should a tree with two such numbers
   get one?
5. **A totals row at the foot of an export is counted as an entry,** if its label is in the
   `account` column. `Total,100,100` doubles the grand total of books of 100.00. It's flagged NO
   PLACE, with exit code 1, so this is the least of them.
6. **Two stray quotes in the `account` column can make `check` take minutes.** As with the ditto
   marks above, the rows between them become one cell, here an account's number. With 20,000 rows
   between, `check` took 15 s, and with 50,000, 97 s, before it flagged that account. `compare` and
   `old` slow down too. Should a number with a line break in it be refused?
