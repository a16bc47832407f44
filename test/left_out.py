#!/usr/bin/env python3
"""Compares the imports that are reported with the files that Python really loads.

For each way of importing a neighbor, and each choice of files to name, the import has to be
reported if Python loads a file that wasn't named, and mustn't be once they all are.
"""
import itertools
import os
import pathlib
import subprocess
import sys

sys.dont_write_bytecode = True
import tool

NEIGHBORS = {
    "config.py": "X = 1", "pkg/__init__.py": "Y = 1", "pkg/a.py": "X = 1", "plain/b.py": "X = 1",
}

IMPORTS = [
    "import config", "import os, config as c", "from config import X", "from config import *",
    "from . import config", "from .config import X", "from jobs import config", "import jobs.config",
    "import pkg", "from pkg import Y", "from pkg import *", "from pkg import a, Y",
    "from plain import b", "import plain.b", "from plain.b import X", "import config, plain.b",
    "(lambda: __import__('config'))()", "import importlib; importlib.import_module('config')",
    "import json, os.path, xml.dom.minidom",
]


def loaded_by_python():
    code = "import sys, jobs.main; print(*(getattr(m, '__file__', '') for m in sys.modules.values()))"
    run = subprocess.run([sys.executable, "-B", "-c", code], env={"PYTHONPATH": "jobs"},
                         capture_output=True, text=True, check=True)
    files = {os.path.realpath(file) for file in run.stdout.split()}
    return {name for name in NEIGHBORS if os.path.realpath(f"jobs/{name}") in files}


def check(*named):
    run = tool.check({}, *named)
    return run.returncode, run.stdout.count("jobs/main.py:1 ")


def listed(*arguments):
    run = tool.run("list", *arguments)
    run.check_returncode()
    return {name for name in NEIGHBORS if f"Read at jobs/{name}:" in run.stdout}


def main():
    for name, source in NEIGHBORS.items():
        file = pathlib.Path("jobs", name)
        file.parent.mkdir(parents=True, exist_ok=True)
        file.write_text(f"{source}\nimport os; os.getenv({name!r})")

    for line in IMPORTS:
        pathlib.Path("jobs/main.py").write_text(line)
        loaded = loaded_by_python()
        assert check("jobs") == (0, 0), line

        # Skipping the neighbors loses no setting of one that's loaded.
        skips = [word for name in NEIGHBORS for word in ["--skip", f"jobs/{name}"]]
        assert loaded <= listed("jobs", *skips) <= loaded | ({"pkg/a.py"} if line == "from pkg import *" else set()), line

        # A neighbor that has nothing to do with it makes no difference.
        others = [name for name in NEIGHBORS if name not in loaded]
        for count, extra in itertools.product(range(len(loaded) + 1), ([], others)):
            for named in itertools.combinations(sorted(loaded), count):
                answer = check("jobs/main.py", *(f"jobs/{name}" for name in [*named, *extra]))
                if answer != ((0, 0) if count == len(loaded) else (3, 1)):
                    sys.exit(f"`{line}` with {[*named, *extra]} gave (exit code, reports) {answer}")


main()
