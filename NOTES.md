# Notes

## Rules that must always hold
1. Every account that takes entries counts exactly once in the grand total, and a line of a pair is
   no exception. In a trial balance, that goes for every entry up to TO. A later entry is only
   counted as left out, and causes no flag or warning.
2. Renumbering accounts without changing the tree never changes an amount in a report or a trial
   balance, even if the files are then sorted again.
3. No account is silently left out. Each one, in a pair or not, is either shown once, or flagged
   once for having no place. The one exception is that `--hide-empty` leaves out empty lines that
   have a place. It never leaves out a flag, a row with an amount that isn't zero, or the heading of
   a line that it prints.
4. Every row that's printed, the Grand total included, has the same amounts with `--hide-empty` as
   without it.
5. Every subtotal is the line's own entries plus the lines that are shown under it. A trial
   balance's Opening is the opening report's subtotal, so it's of the lines that were shown there.
6. A line, in a pair or not, changes sides exactly when its balance has reversed and the tree says
   where to.
7. A tree that's derived from the old numbering gives the old report's amounts, less the entries on
   accounts that its chart doesn't list, which are flagged. With no such entries, every line
   matches.
8. Every difference from the old report is traced to the cent, or else is called unexplained.
9. `report`, `check`, `compare` and `trial` warn exactly when debits differ from credits, and give
   each exact difference. The first three judge all the entries together. `trial` judges those
   before the period and those in it separately, even if the two differences cancel.
10. On every row of a trial balance, Opening, Debits, Credits and Moved add up to Closing.
11. Each row's Closing is its Opening in the next period.
12. Two stray quotes among rows that are as wide as the header never make a row vanish: every row
    counts, or the file is refused. They can be missed in a shorter row. Under
    `account,debit,credit,memo,ref`, the rows `4,,100,"` and `1,70,,",b` are read as one entry with
    a two-line memo.
13. Blank rows change no amount, wherever they stand.

## Other rules
### Reports
- Lines are printed in the order of the tree's rows, with those that have no entries too, unless
  `--hide-empty` is given.
- A balance of zero hasn't reversed.
- A heading may change sides, and takes the lines under it along. It goes by its subtotal, which is
  taken after the lines that change sides have left it or joined it.
- A `when_reversed` that leads nowhere costs a line its place even while its balance is normal, so
  that the mistake is found before the month that it matters.
- An account outside a pair that names one of its lines in `when_reversed` goes under that line.
- In a pair with no place, each line is flagged for its own parent if that's the trouble, and if
  not, for its `when_reversed`.
- Two accounts that name each other are flagged as a loop if one is a section or an offset. So is a
  pair with a parent that could itself end up under one of the two.

### Trial balances
- `trial` checks the rows after TO like any others, so they count toward the limit on amounts.
- A line gets a MOVED line whenever its heading differs, even if it brought no balance along. If it
  left and came back within the period, it gets none. MOVED lines come in the tree's order.
- With `--hide-empty`, a MOVED line may name a line or a heading that the table leaves out.

### The old numbering
- `derive` takes the longest listed prefix for the parent, and makes a section of a number with
  none. It marks no offsets and no changes of side, since the old numbering doesn't reveal them.
- An entry on an account that the chart doesn't list is flagged, and doesn't count toward its
  prefixes. The old function does count it, so `check` finds that those lines differ.
- If the Python's process dies before the old function is called, a new one takes its place, and the
  command goes on. What the Python itself prints is discarded.

### Files
- A file's separator is the comma, semicolon, tab or bar that gives its header the needed columns.
  Each of those columns has to be there once.
- Spaces of any kind around a cell are dropped, no-break ones included. Numbers are then compared
  exactly as written: 1.1, 1.10 and 01.1 differ.
- A chart is refused if it lists a number twice.
- A row is blank if it has only spaces and its own file's separators. So `;;` gets a file with
  commas refused, above the header as below it. Messages count blank rows in their line numbers.
- The limit on a cell with a line break goes for every cell, in the header and in unused columns
  too, before its spaces are dropped. A CR alone counts as a line break. Each file is judged by its
  own separator and header, so a name that a chart allows can get its derived tree refused.
- A blank amount is zero, and a negative one is allowed. One with a fraction of a cent, exactly
  three decimal places or an exponent is refused. But `.500` is read as 0.50, since a mark with no
  digit before it can't be a thousands mark. With a sign, as in `-.500`, it's refused.
- In a date with slashes, the day and the month each have one digit or two. With dashes they have
  two. The year always has four, and there's no year 0000. A time of day is refused.
