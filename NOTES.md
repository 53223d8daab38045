# Notes

## Open questions
- **Where are the vendor's function and the customers' books?** SPEC.md speaks of both, and neither
  was supplied. legacy/subtotals.py was written here from its description, and the books in
  examples/ are made up. The function takes numbers that start with 2 or 3 for credits, and all
  others for debits. If the real one differs, replace it, and change src/prefixes.stet to agree.
- **What is the grand total?** We take it to be all debits and all credits, as at the foot of a
  trial balance. It includes the accounts that have no place.
- **Can a heading change sides?** We assume that it can: it goes by its subtotal, and takes the
  lines under it along.

## Rules that must always hold
1. Every account that takes entries counts exactly once in the grand total.
2. Renumbering accounts without changing the tree never changes an amount.
3. An account with no place in the report is flagged, and never silently left out.
4. Every subtotal is the line's own entries plus the lines that are shown under it.
5. A line changes sides when its balance reverses, and only then, and only if the tree says where to.
6. A tree that's derived from the old numbering gives the old report's amounts.
7. Every difference from the old report is traced to the cent, or else is called unexplained.
