# Notes

## Rules that must always hold
1. Every account that takes entries counts exactly once in the grand total.
2. Renumbering accounts without changing the tree never changes an amount, even if the files are
   then sorted again.
3. An account with no place in the report is flagged, and never silently left out. Each account is
   either shown once or flagged once, except that `--hide-empty` leaves out empty lines that have a
   place. It never leaves out a flag.
4. Every subtotal is the line's own entries plus the lines that are shown under it. A trial
   balance's Opening is the opening report's subtotal, so it's of the lines that were shown there.
   `--hide-empty` never leaves out the heading of a line that it prints.
5. A line changes sides when its balance reverses, and only then, and only if the tree says where
   to.
6. A tree that's derived from the old numbering gives the old report's amounts, less the entries on
   accounts that its chart doesn't list, which are flagged. With no such entries, every line
   matches.
7. Every difference from the old report is traced to the cent, or else is called unexplained.
8. `report`, `check` and `compare` warn exactly when all the entries' debits differ from all their
   credits, and give the exact difference.
9. Each line of a pair is shown once or flagged once, as in rule 3, counts once in the grand total,
   and changes sides exactly when its balance has reversed. A pair is two accounts of kind `line`
   that name each other in `when_reversed`.
10. On every row of a trial balance, Opening, Debits, Credits and Moved add up to Closing.
11. Each row's Closing is its Opening in the next period.
12. In a trial balance, every entry up to TO counts exactly once in the grand total, and renumbering
    changes no amount. A later entry is only counted as left out, and causes no flag or warning.
13. `trial` warns exactly when the entries before the period don't balance, or those in it don't,
    even if the two cancel, and gives each exact difference.
14. Every row that's printed, the Grand total included, has the same amounts with `--hide-empty` as
    without it.
15. A row with an amount that isn't zero is never left out.
16. Two stray quotes among rows that are as wide as the header never make a row vanish: every row
    counts, or the file is refused. They can be missed in a shorter row. Under
    `account,debit,credit,memo,ref`, the rows `4,,100,"` and `1,70,,",b` are read as one entry with
    a two-line memo.
17. Blank rows change no amount, wherever they stand.

## Other rules
- legacy/subtotals.py stands as the old function, and examples/ as the customers' books. The
  function takes numbers that start with 2 or 3 for credits, and all others for debits.
- The grand total is all debits and all credits, with the accounts that have no place.
- Books whose grand total is out by even a cent are printed in full, with a last line such as
  `OUT OF BALANCE: debits exceed credits by 1,000.00`, and the exit code is 1. That goes for an
  extract of a few accounts too. `old` doesn't warn.
- An entry on an account that the chart doesn't list is flagged, and doesn't count toward its
  prefixes. The old function does count it, so `check` finds that those lines differ.
- Any account may take entries, even a heading, as in the old function.
- Spaces of any kind around a cell are dropped, no-break ones included. Numbers are then compared
  exactly as written: 1.1, 1.10 and 01.1 differ.
- Lines are printed in the order of the tree's rows, with those that have no entries too, unless
  `--hide-empty` is given.
- A heading may change sides. It goes by its subtotal, and takes the lines under it along.
- A balance of zero hasn't reversed. A heading's balance is taken after the lines that change sides
  have left it or joined it.
- A `when_reversed` that leads nowhere costs a line its place even while its balance is normal, so
  that the mistake is found before the month that it matters.
- A line of a pair that has reversed goes under the other's declared parent, whether or not the
  other has reversed too. Any other account that names a line of a pair goes under that line.
- Both lines of a pair have a place exactly when both of their parents have one. Otherwise each is
  flagged for its own parent if that's the trouble, and if not, for its `when_reversed`.
- Every other loop is flagged. That includes two accounts that name each other where one is a
  section or an offset, and a pair with a parent that could itself end up under one of the two.
- A tree is refused if it lists a number twice, gives a section a parent, has a kind that doesn't
  fit its parent's side, or has a `when_reversed` on the account's own side. A chart is refused if
  it lists a number twice.
- `derive` takes the longest listed prefix for the parent, and makes a section of a number with
  none. It marks no offsets and no changes of side, since the old numbering doesn't reveal them.
- A comparison lists a line if its amount differs or it has no place. A line whose accounts differ
  but whose amount comes out the same counts as matching.
- A file's separator is the comma, semicolon, tab or bar that gives its header the needed columns.
  Each of those has to be there once.
- A row is blank if it has only spaces and its own file's separators. So `;;` gets a file with
  commas refused, above the header as below it. Messages count blank rows in their line numbers.
- The limit on a cell with a line break goes for every cell, in the header and in unused columns
  too, before its spaces are dropped. A CR alone counts as a line break. Each file is judged by its
  own separator and header, so a name that a chart allows can get its derived tree refused.
- A blank amount is zero, and a negative one is allowed. One with a fraction of a cent, a thousands
  mark, exactly three decimal places or an exponent is refused. But `.500` is read as 0.50, since a
  mark with no digit before it can't be a thousands mark. With a sign, as in `-.500`, it's refused.
- The entries' amounts, without their signs, may add up to 10,000,000,000,000,000.00.
- In a date with slashes, the day and the month each have one digit or two. With dashes they have
  two. The year always has four, and there's no year 0000. A time of day is refused.
- `trial` checks the rows after TO like any others, so they count toward the limit on amounts.
- A line gets a MOVED line whenever its heading differs, even if it brought no balance along. If it
  left and came back within the period, it gets none.
- With `--hide-empty`, a MOVED line may name a line or a heading that the table leaves out.
- If the Python's process dies before the old function is called, a new one takes its place, and the
  command goes on. What the Python itself prints is discarded.
