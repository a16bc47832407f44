"""Runs small programs in Python, and compares what happens with what the tool says of them.

A program is a script, or a dictionary of scripts by their paths. It starts at main.py, and calls its
settings NAME and OTHER. A file is a dictionary of those two, with None for one that's left out.
"""
import concurrent.futures
import contextlib
import functools
import io
import os
import pathlib
import re
import subprocess
import sys

import tool

# The tool can't see this, so it has to allow for whatever a library might do.
LIBRARY = """\
jobs, posted = [], []
def register(job, *arguments):
    jobs.append((job, arguments))
    return job
def route(path): return register
def serve():
    for job, arguments in jobs * 5: job(*arguments)
def on_signal(handler): pass
def rows(): return ["a", "b", "a", "c", "a"]
def post(message): posted.append(message)
def expect_post(): assert posted
def send(value):
    if value is None: raise TypeError
"""
LIBRARY_NAMES = re.findall(r"^def (\w+)", LIBRARY, re.MULTILINE)


class Program:
    """Its folder and its settings start with a prefix of its own, so that one command can cover many."""

    def __init__(self, title, number, source, first_line):
        self.number, self.source, self.prefix = number, source, f"S{number}_"
        self.folder = pathlib.Path(title, self.prefix)
        for path, text in ({"main.py": source} if isinstance(source, str) else source).items():
            file = self.folder / self.prefixed(path)
            file.parent.mkdir(parents=True, exist_ok=True)
            file.write_text(f"{first_line}\n{self.prefixed(text)}\n", "utf-8")

    def prefixed(self, text):
        return re.sub(r"(NAME|OTHER)(?![A-Z])", rf"{self.prefix}\1", text)

    def settings(self, file):
        return {self.prefix + name: value for name, value in file.items() if value is not None}

    @functools.cached_property
    def code(self):
        return compile((self.folder / "main.py").read_text("utf-8"), "script", "exec")

    def exception(self, file):
        """Runs a single script in this process, and returns what it raises. Its `send` always works."""
        sys.argv = ["script"]
        os.environ.update(self.settings(file))
        try:
            with contextlib.redirect_stdout(io.StringIO()), contextlib.redirect_stderr(io.StringIO()):
                exec(self.code, {"send": lambda *_: True, "__name__": "__main__"})
        except (SystemExit, Exception) as exception:
            return exception
        finally:
            for name in ("NAME", "OTHER"):
                os.environ.pop(self.prefix + name, None)

    def fails_in_own_process(self, file):
        environment = {"PYTHONPATH": os.path.abspath("library"), **self.settings(file)}
        run = subprocess.run([sys.executable, "-SB", "main.py"], cwd=self.folder, env=environment, capture_output=True)
        return run.returncode != 0 or b"Traceback" in run.stderr


def compare(title, sources, files, in_python, by_tool, first_line="import os, sys", threads=1):
    """With each file, the tool has to give each program the verdict that Python does. Returns them all.

    `in_python(program, file)` gives a verdict, or None. `by_tool(settings)` gives them by prefix, for the
    programs in the folder `title`.
    """
    programs = [Program(title, number, source, first_line) for number, source in enumerate(sources)]
    verdicts, wrong = [], {}
    for file in files:
        with concurrent.futures.ThreadPoolExecutor(threads) as pool:
            expected = list(pool.map(lambda program: in_python(program, file), programs))
        said = by_tool({name: value for program in programs for name, value in program.settings(file).items()})
        verdicts += expected
        for program, verdict in zip(programs, expected):
            if said.get(program.prefix) != verdict:
                wrong[program] = f"with {file}, {said.get(program.prefix)} and not {verdict}: {program.source!r}"

    if wrong:
        sys.exit("\n".join([*wrong.values(), f"{title}: {len(wrong)} of {len(programs)} programs were misjudged"]))
    return verdicts


def compare_needs(title, failing, coping=(), value="7", may_be_gap=False):
    """The check has to ask for NAME in each program that fails without it, and in no coping one.

    With `may_be_gap`, it may instead say that a failing program may read more than was found. OTHER is
    never set, and each script has imported os, sys and LIBRARY.
    """
    pathlib.Path("library").mkdir(exist_ok=True)
    pathlib.Path("library/library.py").write_text(LIBRARY)

    def in_python(program, file):
        assert not program.fails_in_own_process({"NAME": value}), f"fails in any case: {program.source}"
        fails = program.fails_in_own_process(file)
        assert fails == (program.number < len(failing)), f"in the wrong list: {program.source}"
        return "needed" if fails else None

    def by_tool(settings):
        run = tool.check(settings, title)
        assert run.stdout and not run.stderr, run.stderr
        asked = re.findall(r"^Problem: (S\d+_)NAME needs a value", run.stdout, re.MULTILINE)
        gaps = re.findall(rf"^  {title}/(\w+)/", run.stdout, re.MULTILINE)
        return dict.fromkeys(asked, "needed") | dict.fromkeys(gaps, "needed" if may_be_gap else "a gap")

    first_line = f"import os, sys; from library import {', '.join(LIBRARY_NAMES)}"
    compare(title, [*failing, *coping], [{}], in_python, by_tool, first_line, threads=4)


def compare_refusals(title, sources, files):
    """The check has to refuse just the files that stop each script, which has imported os and sys."""
    def in_python(program, file):
        return None if program.exception(file) is None else "refused"

    def by_tool(settings):
        run = tool.check(settings, title)
        assert "Checked" in run.stdout and "may read more" not in run.stdout, run.stderr + run.stdout[-500:]
        return dict.fromkeys(re.findall(r"^Problem: .*?(S\d+_)(?:NAME|OTHER)", run.stdout, re.MULTILINE), "refused")

    verdicts = compare(title, sources, files, in_python, by_tool)
    assert set(verdicts) == {"refused", None}, f"{title} tests too little"
