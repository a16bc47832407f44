#!/usr/bin/env python3
"""Compares `check` with what really happens when Python runs generated scripts.

A script that fails has to be reported. One that doesn't depend on chance has to be reported only
if it fails, unless it has a lookup that's never reached, which the tool assumes to matter.
"""
import functools
import importlib.abc
import importlib.machinery
import itertools
import pathlib
import random
import re
import sys
import types

sys.dont_write_bytecode = True
import tool

SCRIPTS, FILES, NAMES = 300, 12, 4
VALUES = [None, None, "1", "0", "7", "yes"]

HELPERS = """\
def need(name):
    value = os.environ.get(name)
    if not value:
        raise RuntimeError(name)
    return value
def flag(name, default=False):
    value = os.getenv(name)
    if value is None:
        return default
    return value.lower() in ("1", "yes")
def typed_flag(name, default=False):
    value = os.getenv(name, default)
    if isinstance(value, (int, float)):
        return bool(value)
    return value.lower() in ("1", "yes")
def get(name, default=None):
    try:
        return os.environ[name]
    except KeyError:
        return default
class Box:
    def __init__(self, item):
        self.item = item
def marked(name, default=MARKER):
    value = os.environ.get(name, default)
    if value is MARKER:
        raise RuntimeError(name)
    return value
def marked_late(name, default=MARKER):
    if name in os.environ:
        return os.environ[name]
    if default is not MARKER:
        return default
    raise KeyError(name)
def converted(name, default=MARKER):
    value = convert(os.environ[name]) if name in os.environ else default
    if value is MARKER:
        raise RuntimeError(name)
    return value
def spelled_flag(name, default):
    value = os.getenv(name)
    if value is None:
        return default
    if value in ("1", "yes"):
        return True
    return False
def stored(name):
    value = os.getenv(name, saved())
    if value is None:
        raise RuntimeError(name)
    return value
"""

MARKERS = ["MARKER = None", "MARKER = object()", "MARKER = ...", "class MARKER: pass",
           "from dataclasses import MISSING as MARKER"]


class Writer:
    """Writes a script that reads only its own settings, so that one check can cover many."""

    def __init__(self, rng, number):
        self.rng, self.has_chance = rng, number % 2 == 1
        self.names = [f"S{number}_{letter}" for letter in "ABCD"[:NAMES]]

    def fill(self, choices, depth):
        """Picks a pattern, in which <name>, <value> and <test> stand for random parts."""
        parts = {"name": lambda: repr(self.rng.choice(self.names)),
                 "value": lambda: self.value(depth - 1), "test": lambda: self.test(depth - 1)}
        return re.sub(r"<(\w+)>", lambda found: parts[found[1]](), self.rng.choice(choices))

    def value(self, depth):
        simple = ["os.getenv(<name>)", "os.getenv(<name>, '5')", "get(<name>)", "get(<name>, '5')",
                  "os.environ[<name>]", "need(<name>)", "x", "y", "x", "y", "x", "y",
                  self.rng.choice(["marked(<name>)", "marked_late(<name>)"]), "marked(<name>, '5')"]
        conversion = self.rng.choice(["converted(<name>)", "converted(<name>, '5')",
                                      "(convert(x) if x else y)", "(convert(y) if y else '')"])
        simple += ["stored(<name>)", conversion] * self.has_chance
        compound = ["(<value> or <value>)", "(<value> or '5')", "(<value> if <test> else <value>)",
                    "Box(<value>).item", "{'k': <value>}['k']", "os.getenv(<name>, <value>)",
                    self.rng.choice(["marked(<name>, <value>)", "marked_late(<name>, <value>)"])]
        return self.fill(simple + compound if depth > 0 else simple, depth)

    def test(self, depth):
        simple = ["flag(<name>)", "flag(<name>, True)", "<name> in os.environ", "<value>",
                  "<value> == '1'", "<value> is None"] + ["chance()"] * 2 * self.has_chance
        simple += [self.rng.choice(["typed_flag(<name>)", "typed_flag(<name>, 1)",
                                    "typed_flag(<name>, 'yes')", "isinstance(<value>, str)"]),
                   self.rng.choice(["spelled_flag(<name>, True)", "spelled_flag(<name>, False)"])]
        compound = ["not (<test>)", "(<test> and <test>)", "(<test> or <test>)"]
        return self.fill(simple + compound if depth > 0 else simple, depth)

    def block(self, depth):
        lines = []
        for _ in range(self.rng.randint(1, 3)):
            if depth > 0 and self.rng.random() < 0.5:
                lines += [f"if {self.test(1)}:", *self.block(depth - 1)]
                if self.rng.random() < 0.4:
                    lines += ["else:", *self.block(depth - 1)]
                continue
            lines.append(self.fill([
                "x = <value>", "y = <value>", "x = <value>", "print(<value>)", "send(<value>)",
                "send(f'{y}/{x}')", "print(<value>.upper())", "if <test>: return",
                "if [n for n in (<name>, <name>) if not os.getenv(n)]: raise RuntimeError",
                "if x: send(x)", "for v in [x, y]: v is None or send(v)",
            ], 2))
        return ["    " + line for line in lines]

    def files(self):
        """Returns the program's sources by their paths. Python starts with main.py."""
        # A return from this function copes. giving_up.py has those from `main`, which may not.
        start = [self.rng.choice(MARKERS), HELPERS, "def job():", "    x = y = '5'"]
        return {"main.py": "\n".join([*start, *self.block(2), "job()", ""])}


def send(value):
    if "None" in str(value):
        raise TypeError


@functools.cache
def compiled(source):
    return compile(source, "script", "exec")


class Finder(importlib.abc.MetaPathFinder, importlib.abc.Loader):
    """Gives Python's own import machinery a program's files, without the time that a disk takes."""

    def __init__(self, files, names):
        self.files, self.names, self.loaded = files, names, []

    def find_spec(self, name, path=None, target=None):
        stem = name.replace(".", "/")
        for file in (f"{stem}.py", f"{stem}/__init__.py"):
            if file in self.files:
                self.loaded.append(name)
                return importlib.machinery.ModuleSpec(name, self, origin=file, is_package="__" in file)

    def exec_module(self, module):
        vars(module).update(self.names)
        exec(compiled(self.files[module.__spec__.origin]), vars(module))

    def run(self):
        sys.meta_path.insert(0, self)
        try:
            exec(compiled(self.files["main.py"]), {**self.names, "__name__": "__main__"})
        finally:
            sys.meta_path.remove(self)
            for name in self.loaded:
                sys.modules.pop(name, None)


def can_fail(files, settings, reach=None):
    tosses = sum(source.count("chance()") for source in files.values())
    for outcomes in itertools.product([False, True], repeat=min(tosses, 8)):
        chances = itertools.cycle(outcomes)
        try:
            Finder(files, {"os": types.SimpleNamespace(environ=settings, getenv=settings.get),
                           "send": send, "chance": lambda: next(chances), "print": lambda _: None,
                           "reach": reach, "saved": lambda: None, "convert": str}).run()
        except (KeyError, TypeError, AttributeError, RuntimeError):
            return True
    return False


def reaches_every_lookup(files, names):
    reached, numbers = set(), itertools.count()
    traced = {path: re.sub(r"'S\d+_\w'", lambda name: f"reach({next(numbers)}, {name[0]})", source)
              for path, source in files.items()}
    count = next(numbers)
    for values in itertools.product(set(VALUES), repeat=len(names)):
        settings = {name: value for name, value in zip(names, values) if value is not None}
        can_fail(traced, settings, lambda at, name: reached.add(at) or name)
    return len(reached) == count


def compare_generated(kind_of_writer, count):
    rng = random.Random(tool.SEED)
    writers = [kind_of_writer(rng, number) for number in range(count)]
    programs = [writer.files() for writer in writers]
    for number, files in enumerate(programs):
        for path, source in files.items():
            file = pathlib.Path("scripts", f"S{number}_", path)
            file.parent.mkdir(parents=True, exist_ok=True)
            file.write_text(source)

    is_exact = [not w.has_chance and reaches_every_lookup(p, w.names) for w, p in zip(writers, programs)]
    assert sum(is_exact) > count / 5, sum(is_exact)
    failures = 0
    for _ in range(FILES):
        drawn = {name: rng.choice(VALUES) for writer in writers for name in writer.names}
        settings = {name: value for name, value in drawn.items() if value is not None}
        run = tool.check(settings, "scripts", quote="")
        assert run.returncode == 1 and "may read more" not in run.stdout, run.stderr + run.stdout[-500:]

        # The other problems are about values that a script runs with, but misunderstands.
        fatal = re.findall(r"^Problem: .*(?:needs a value|stops with).*", run.stdout, re.MULTILINE)
        reported = {int(number) for number in re.findall(r"S(\d+)_", "\n".join(fatal))}
        for number, (writer, files) in enumerate(zip(writers, programs)):
            fails = can_fail(files, settings)
            failures += fails
            if fails != (number in reported) and (fails or is_exact[number]):
                own = {name: drawn[name] for name in writer.names}
                sys.exit(f"fails: {fails}, but reported: {not fails}, with {own}\n"
                         + "\n".join(f"# {path}\n{text.replace(HELPERS, '')}" for path, text in files.items()))

    assert 0.2 < failures / (count * FILES) < 0.8, f"{failures} runs failed, which tests too little"


if __name__ == "__main__":
    compare_generated(Writer, SCRIPTS)
