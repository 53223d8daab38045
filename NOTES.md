# Notes

## Open questions
- **Where are the vendor's function and the customers' books?** SPEC.md speaks of both, and neither
  was supplied. legacy/subtotals.py was written here from its description, and the books in
  examples/ are made up. The function takes numbers that start with 2 or 3 for credits, and all
  others for debits. If the real one differs, replace it, and change src/prefixes.stet to agree.
- **What is the grand total?** We take it to be all debits and all credits, as at the foot of a
  trial balance. It includes the accounts that have no place.
- **Can a heading change sides?** We assume that it can: it goes by its subtotal, and takes the
  lines under it along.
- **Should an entry on an account that the chart doesn't list count toward its prefixes?** The old
  function counts 1.1.3 toward 1 and 1.1 even if the chart lacks it. We flag it instead, since
  SPEC.md says to, so `check` finds that those lines differ. Adding it to the chart makes them
  match.
- **Does any customer export amounts with three decimal places?** We refuse those, since `1.500`
  could be 1.50 or 1500. Such a customer would need an option that says which.
- **Should two lines be able to reverse into each other,** as banks and bank loans might? Today that
  counts as a loop, so both are flagged and left out of their sections, even with normal balances,
  and each flag just points at the other. Naming the other side's heading in `when_reversed` works.
  To allow it we'd need to know where they go when both have reversed.
- **Should books that don't balance get a warning?** Today they don't, so an entries file that was
  cut short at the end of a row, or in its last cell, is reported with exit code 0. Only the grand
  total's two figures show it. A warning would also fire on any extract of a few accounts.
- **Should `compare` list a line whose accounts differ but whose amount doesn't?** If one account
  with 5.00 leaves a line and another with 5.00 joins it, the line counts as matching today, though
  it may not next month.

## Rules that must always hold
1. Every account that takes entries counts exactly once in the grand total.
2. Renumbering accounts without changing the tree never changes an amount, even if the files are
   then sorted again.
3. An account with no place in the report is flagged, and never silently left out. Each account is
   either shown once or flagged once.
4. Every subtotal is the line's own entries plus the lines that are shown under it.
5. A line changes sides when its balance reverses, and only then, and only if the tree says where
   to.
6. A tree that's derived from the old numbering gives the old report's amounts, less the entries on
   accounts that its chart doesn't list, which are flagged. With no such entries, every line
   matches.
7. Every difference from the old report is traced to the cent, or else is called unexplained.

## Other rules
- Any account may take entries, even a heading, as in the old function.
- Spaces of any kind around a cell are dropped, no-break ones included. Numbers are then compared
  exactly as written: 1.1, 1.10 and 01.1 differ.
- Lines are printed in the order of the tree's rows, with those that have no entries too.
- A balance of zero hasn't reversed. A heading's balance is taken after the lines that change sides
  have left it or joined it.
- A `when_reversed` that leads nowhere costs a line its place even while its balance is normal, so
  that the mistake is found before the month that it matters.
- A tree is refused if it lists a number twice, gives a section a parent, has a kind that doesn't
  fit its parent's side, or has a `when_reversed` on the account's own side. A chart is refused if
  it lists a number twice.
- `derive` takes the longest listed prefix for the parent, and makes a section of a number with
  none. It marks no offsets and no changes of side, since the old numbering doesn't reveal them.
- A comparison lists a line if its amount differs or it has no place. A line whose accounts differ
  but whose amount comes out the same counts as matching.
- A file's separator is the comma, semicolon, tab or bar that gives its header the needed columns.
  Each of those has to be there once, and blank rows are skipped.
- A blank amount is zero, and a negative one is allowed. One with a fraction of a cent, a thousands
  mark, exactly three decimal places or an exponent is refused. Debits and credits needn't balance.
- The entries' amounts, without their signs, may add up to 10,000,000,000,000,000.00.
