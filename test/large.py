#!/usr/bin/env python3
"""Runs every command on large books, and on a very deep tree."""
import os
import subprocess


def write(name, header, rows):
    with open(name, "w") as file:
        file.write(header + "\n")
        file.writelines(row + "\n" for row in rows)


def run(exit_code, *arguments):
    done = subprocess.run([os.environ["PROGRAM"], *arguments], capture_output=True, text=True)
    assert done.returncode == exit_code, (arguments, done.returncode, done.stderr)
    return done.stdout.splitlines()


sections = ["1", "2", "3", "4"]
groups = [f"{section}.{n:02}" for section in sections for n in range(50)]
leaves = [f"{group}.{n:03}" for group in groups for n in range(250)]
count = len(sections + groups + leaves)
write("chart", "number,name", (f"{number},Conta" for number in sections + groups + leaves))
entries = [f"{leaf},1.25,0.05" for leaf in leaves * 10]
write("extract", "account,debit,credit", entries)
write("entries", "account,debit,credit", entries + ["2,,600000"])

assert run(0, "check", "chart", "entries") == [f"Lines that match the old report: {count} of {count}"]
assert run(0, "old", "chart", "entries")[1].split() == ["1", "Conta", "150,000.00"]
header, *tree = run(0, "derive", "chart")
write("tree", header, tree)
assert run(0, "report", "tree", "entries")[-1].split() == ["Grand", "total", "625,000.00", "625,000.00"]
*_, total, warning = run(1, "report", "tree", "extract")
assert total.split() == ["Grand", "total", "625,000.00", "25,000.00"]
assert warning == "OUT OF BALANCE: debits exceed credits by 600,000.00"

# Only two of all those accounts are used.
write("few", "date,account,debit,credit", ["2026-12-31,1.49.249,3,", "2026-12-31,3.00.000,,3"])
used = ["1", "1.49", "1.49.249", "3", "3.00", "3.00.000", "Grand"]
assert [line.split()[0] for line in run(0, "report", "--hide-empty", "tree", "few")[1:]] == used
lines = run(0, "trial", "--hide-empty", "tree", "few", "1/1/2027", "31/1/2027")
assert [line.split()[0] for line in lines[2:]] == used

# With every leaf moved under section 1 or 2, every line above the leaves differs.
rows = [line.split(",") for line in tree]
for row in rows[-len(leaves):]:
    row[3] = "1" if row[4] == "debit" else "2"
write("tree", header, (",".join(row) for row in rows))
traced = run(1, "compare", "tree", "entries")
assert traced[-1] == f"Lines that match the old report: {len(leaves)} of {count}"
assert not any("UNEXPLAINED" in line for line in traced)

# Each leaf on the debit side is paired with one on the credit side, whose balance has reversed.
debits, credits = ([row for row in rows[-len(leaves):] if row[4] == side] for side in ("debit", "credit"))
for one, other in zip(debits, credits):
    one[5], other[5] = other[0], one[0]
write("tree", header, (",".join(row) for row in rows))
lines = run(0, "report", "tree", "entries")
assert sum(line.endswith("changed sides, from 2") for line in lines) == len(credits)
assert lines[1].split() == ["1", "Conta", "625,000.00", "25,000.00", "600,000.00", "debit"]
assert not any("UNEXPLAINED" in line for line in run(1, "compare", "tree", "entries"))

# The pairs have reversed by the end of January, and the books open with everything where it's declared.
opening = [f"31/12/2026,{row[0]},{amounts}" for side, amounts in ((debits, "1,"), (credits, ",1")) for row in side]
january = [f"2027-01-{1 + at % 31:02},{entry}" for at, entry in enumerate(entries + ["2,,600000"])]
write("dated", "date,account,debit,credit", january + opening + ["1/2/2027,unlisted,5,"])
lines = run(0, "trial", "tree", "dated", "1/1/2027", "31/1/2027")
assert " ".join(lines[2].split()) == "1 Conta 25,000.00 D 625,000.00 25,000.00 25,000.00 C 600,000.00 D debit"
assert lines[count + 2].split() == ["Grand", "total", "0.00", "625,000.00", "625,000.00", "0.00"]
assert lines[count + 3:-1] == [f"MOVED {row[0]}: from 2 to 1" for row in credits]
assert lines[-1] == "Entries after the period, left out: 1"

depth = 2000
chain = [f"n{n}.,,line,n{n - 1}.,debit," for n in range(depth, 0, -1)]
write("tree", header, chain + ["n0.,,section,,debit,"])
write("entries", "date,account,debit,credit", [f"2026-12-31,n{depth}.,7,"])
*lines, warning = run(1, "report", "tree", "entries")
assert lines[1].split() == ["n0.", "7.00", "0.00", "7.00", "debit"]
assert warning == "OUT OF BALANCE: debits exceed credits by 7.00"
assert run(1, "compare", "tree", "entries")[-2].endswith(f"1 of {depth + 1}")
lines = run(1, "trial", "tree", "entries", "2027-01-01", "2027-01-31")
assert lines[2].split() == ["n0.", "7.00", "D", "0.00", "0.00", "7.00", "D", "debit"]

# Every heading is empty, and stays for the sake of the deepest line.
write("entries", "account,debit,credit", [f"n{depth}.,7,", f"n{depth - 1}.,-7,"])
assert run(0, "report", "tree", "entries", "--hide-empty") == run(0, "report", "tree", "entries")
