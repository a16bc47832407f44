#!/usr/bin/env python3
"""Runs each command that README.md shows after a $, and expects what it shows below that."""
import pathlib
import re
import shlex
import shutil
import subprocess
import sys
import textwrap

sys.dont_write_bytecode = True
import tool

top = pathlib.Path(__file__).parent.parent
page = (top / "README.md").read_text("utf-8")
shutil.copytree(top / "example", "example")
pathlib.Path("tmp").mkdir()

for command, shown in re.findall(r"^    \$ (.*)\n((?:    [^$].*\n)*)", page, re.MULTILINE):
    run = subprocess.run(command.replace("tmp/main", shlex.quote(tool.PROGRAM)), shell=True, capture_output=True, text=True)
    expected = int("Problem" in shown), textwrap.dedent(shown), ""
    assert (run.returncode, run.stdout, run.stderr) == expected, run

assert run.stdout.endswith("found no problems.\n"), "the example has to end with a file that passes"
entry = textwrap.dedent(re.search(r"(^    #.*\n)+", page, re.MULTILINE)[0])
assert entry in pathlib.Path("tmp/foster.env").read_text(), entry
