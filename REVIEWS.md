# Reviews

## 2027-01-09, of f3ca7aa
One small bug, in an exit code. No wrong amount was found.

### What was tried
- 6,000 random books with pairs, offsets, loops, ties and unlisted accounts, against a model written
  apart from the program. `report` and `trial` agreed, with and without `--hide-empty`, in every
  line, column width and exit code (a flag's reason wasn't compared). On 600 of them, `compare`'s
  lines and sums agreed too, and `check` matched wherever the chart listed every account. The 24
  given cases pass.
- Odd amounts and dates, the largest amount, each separator, byte-order marks, other encodings,
  control characters, stray quotes, and the option repeated, misspelled and in several positions.
- Files that were empty, cut short, doubled, swapped, or replaced during a run; `derive` piped into
  `report`; a full disk; the program run through a link; and the Python killed or missing.
- 200,000 accounts with 5 million entries: under 2 s for `report` and `trial`, and about 20 s for
  the commands that call the Python, all within 1 GB.

### Bugs
**1. If the Python's process dies, the program panics, and exits with 101.** Minor: no figures are
printed, so nothing wrong is taken for a result.
- Input: a chart with the rows `1,A` and `2,B`, and entries with the rows `1,1,` and `2,,1` a
  million times each. Run `check` or `old`, and two seconds in, send SIGKILL to the program's
  innermost child process, as the system would if memory ran short.
- Right answer: exit code 3, and a message such as `totals: the old function failed: …`. README.md
  says "3 if the Python fails".
- What it did: exit code 101, with `stopped: Panic at std/foreign.stet:193 "A call of foreign code
  failed. …"` and a stack trace.
- Related: with totals.foreign missing, the message is clear, but `check` exits with 2, which
  README.md gives for input that can't be used.

### For the owner to decide
None of these is counted as a bug. Each follows a written rule or standard CSV, but could hurt a
user. The two questions at the top of NOTES.md are still open too, and the program does as they say.

1. **A ditto mark in a memo loses entries without a warning.** Under `account,debit,credit,memo`,
   the rows `1,100,,Venta`, `4,,100,"`, `1,70,,Otra` and `4,,70,"` give a grand total of 100.00 a
   side, and not 170.00, with exit code 0. In CSV, all that lies between the two marks is one memo.
   It takes a file that was typed by hand, or exported without quoting. Should a memo whose later
   lines look like entries be refused?
2. **`derive` keeps the old misgrouping, and `check` approves it.** With `1.1 Caixa` and `1.10
   Estoque` in a chart, Estoque becomes a line of Caixa, and every line matches (rule 6). Should
   `derive` point out a parent that ends in the middle of a group of digits?
3. **`check` passes on entries that test nothing.** With only a header for entries, the Brazilian
   chart gives "19 of 19" and exit code 0. Nor does anything notice an export that's cut between two
   transactions, or has every row twice, since it still balances. Should it say how many it read?
4. **A line that matches by chance isn't listed.** Declare 11 under 5 and 51 under 1, with a debit
   of 100.00 on each. `compare` says that every line matches, though both headings now hold other
   accounts, and will differ as soon as those amounts do.
5. **An overdrawn bank can end up among the assets.** Let bank 102 reverse to 205 Acreedores, which
   is paired with 107 Deudores. With a credit of 100.00 on 102 and a debit of 500.00 on 205, 205
   moves to the assets and takes the bank along, which shows -100.00 there and "changed sides". So
   assets and liabilities are each 100.00 less than if the bank had stayed a liability.
6. **A date that was meant otherwise lands in another period.** From a month-first export,
   `01/05/2027` is left out of January, and only counted among the later entries. The slip
   `05/01/0027` goes into Opening. The exit code is 0 for both.
7. **`old` drops an entry that's under none of the chart's numbers,** with exit code 0, as the
   Python does. SPEC.md's "never silently omitted" holds only for the other commands.
