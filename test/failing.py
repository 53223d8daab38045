#!/usr/bin/env python3
"""Stops the real Python during a run, which the simulated machine can't do."""
import os
import shutil
import subprocess
from pathlib import Path

COMMANDS = (["check", "chart"], ["compare", "tree"], ["old", "chart"])

Path("chart").write_text("number,name\n1,A\n2,B\n")
Path("tree").write_text("number,name,kind,parent,side,when_reversed\n1,A,section,,debit,\n2,B,section,,credit,\n")
Path("few").write_text("account,debit,credit\n1,1,\n2,,1\n")
Path("many").write_text("account,debit,credit\n" + "1,1,\n2,,1\n" * 1_000_000)


def expect_failure(how, program, entries, **variables):
    """Each command has to say in one line that the old function failed, and print nothing else."""
    for command in COMMANDS:
        done = subprocess.run([program, *command, entries], capture_output=True, text=True, env=os.environ | variables)
        problem = f"{command[0]}, {how}: exit code {done.returncode}\n{done.stdout}{done.stderr}"
        assert done.returncode == 3 and done.stdout == "", problem
        assert done.stderr.startswith("totals: the old function failed: ") and done.stderr.count("\n") == 1, problem


built = os.environ["PROGRAM"]
for megabytes in ("40", "80", "300"):
    expect_failure(f"in {megabytes} MB", built, "many", STET_FOREIGN_MB=megabytes)

# In a copy of the program, the old function is replaced by ones that stop in other ways.
program = shutil.copy(built, ".")
foreign = shutil.copytree(f"{built}.foreign", f"{program}.foreign", symlinks=True)
[source] = Path(foreign).glob("*/project/subtotals.py")
shutil.rmtree(source.parent / "__pycache__")
for body in (
    "raise ValueError('two\\nlines')",
    "raise MemoryError",
    "raise KeyboardInterrupt",
    "return subtotals(chart, entries)",
    "sys.exit(0)",
    "os._exit(0)",
    "os._exit(1)",
    "os.abort()",
    "os.kill(os.getpid(), signal.SIGKILL)",
    "os.kill(os.getpid(), signal.SIGSEGV)",
    "print('1.00', flush=True); traceback.print_stack(); os._exit(1)",
    "return None",
    "return {'1': 'one', '2': 'two'}",
    "return {}",
):
    source.write_text(f"import os, signal, sys, traceback\ndef subtotals(chart, entries):\n    {body}\n")
    expect_failure(body, program, "few")

# What hides the stack trace mustn't hide the program's own messages, once the Python has answered.
Path("uneven").write_text("account,debit,credit\n1,1,\n")
with open("log", "w") as log:
    assert subprocess.run([built, "check", "chart", "uneven"], stdout=log, stderr=log).returncode == 1
assert Path("log").read_text().splitlines() == [
    "Lines that match the old report: 2 of 2",
    "OUT OF BALANCE: debits exceed credits by 1.00",
    "totals: the books are out of balance",
]
with open("/dev/full", "w") as full:
    done = subprocess.run([built, "old", "chart", "few"], stdout=full, stderr=subprocess.PIPE, text=True)
assert done.returncode == 3 and done.stderr.startswith("totals: the output is incomplete: "), done
