#!/usr/bin/env python3
"""Stops the real Python during a run, which the simulated machine can't do."""
import os
import subprocess
from pathlib import Path

COMMANDS = (["check", "chart"], ["compare", "tree"], ["old", "chart"])

Path("chart").write_text("number,name\n1,A\n2,B\n")
Path("tree").write_text("number,name,kind,parent,side,when_reversed\n1,A,section,,debit,\n2,B,section,,credit,\n")
Path("many").write_text("account,debit,credit\n" + "1,1,\n2,,1\n" * 1_000_000)


def expect_failure(how, program, entries, **variables):
    """Each command has to say in one line that the old function failed, and print nothing else."""
    for command in COMMANDS:
        done = subprocess.run([program, *command, entries], capture_output=True, text=True, env=os.environ | variables)
        problem = f"{command[0]}, {how}: exit code {done.returncode}\n{done.stdout}{done.stderr}"
        assert done.returncode == 3 and done.stdout == "", problem
        assert done.stderr.startswith("totals: the old function failed: ") and done.stderr.count("\n") == 1, problem


expect_failure("in 300 MB", os.environ["PROGRAM"], "many", STET_FOREIGN_MB="300")
