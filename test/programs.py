"""Runs small programs in Python without a setting, and compares the outcome with `check`.

A program is a script, or a dictionary of scripts by their paths. It starts at main.py, and calls its
setting NAME. OTHER is a setting that's never set. Each script has imported os, sys and LIBRARY.
"""
import concurrent.futures
import os
import pathlib
import re
import subprocess
import sys

import tool

# The tool can't see this, so it has to allow for whatever a library might do.
LIBRARY = """\
jobs, posted = [], []
def register(job, *arguments):
    jobs.append((job, arguments))
    return job
def route(path): return register
def serve():
    for job, arguments in jobs * 5: job(*arguments)
def on_signal(handler): pass
def rows(): return ["a", "b", "a", "c", "a"]
def post(message): posted.append(message)
def expect_post(): assert posted
def send(value):
    if value is None: raise TypeError
"""
LIBRARY_NAMES = re.findall(r"^def (\w+)", LIBRARY, re.MULTILINE)


def write(folder, program, name):
    files = {"main.py": program} if isinstance(program, str) else program
    for path, source in files.items():
        file = folder / path.replace("NAME", name)
        file.parent.mkdir(parents=True, exist_ok=True)
        named = source.replace("NAME", name).replace("OTHER", f"{name}_OTHER")
        file.write_text(f"import os, sys; from library import {', '.join(LIBRARY_NAMES)}\n{named}\n")


def fails(folder, settings):
    environment = {"PYTHONPATH": os.path.abspath("library"), **settings}
    run = subprocess.run([sys.executable, "-SB", "main.py"], cwd=folder, env=environment, capture_output=True)
    return run.returncode != 0 or b"Traceback" in run.stderr


def compare(title, failing, coping=(), value="7", may_be_gap=False):
    """The check has to ask for the setting of each failing program, and of no coping one.

    With `may_be_gap`, it may instead say that a failing program may read more than was found.
    """
    pathlib.Path("library").mkdir(exist_ok=True)
    pathlib.Path("library/library.py").write_text(LIBRARY)
    programs = {f"S{number}_": program for number, program in enumerate([*failing, *coping])}
    for name, program in programs.items():
        write(pathlib.Path(title, name), program, name)

    def outcome(name):
        assert not fails(f"{title}/{name}", {name: value}), f"fails in any case: {programs[name]}"
        return fails(f"{title}/{name}", {})

    with concurrent.futures.ThreadPoolExecutor(4) as pool:
        in_python = dict(zip(programs, pool.map(outcome, programs)))

    run = tool.check({}, title)
    assert run.stdout and not run.stderr, run.stderr
    asked = set(re.findall(r"^Problem: (\w+) needs a value", run.stdout, re.MULTILINE))
    gaps = set(re.findall(rf"^  {title}/(\w+)/", run.stdout, re.MULTILINE))
    wrong = []
    for number, (name, program) in enumerate(programs.items()):
        assert in_python[name] == (number < len(failing)), f"in the wrong list: {program}"
        if name in gaps and not (may_be_gap and in_python[name]):
            wrong.append(f"a needless gap: {program!r}")
        elif name not in gaps and (name in asked) != in_python[name]:
            wrong.append(f"{'not asked for' if in_python[name] else 'asked for needlessly'}: {program!r}")
    if wrong:
        sys.exit("\n".join([*wrong, f"{title}: {len(wrong)} of {len(programs)} programs were misjudged"]))
