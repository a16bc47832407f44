#!/usr/bin/env python3
"""Runs scripts that use a path in Python, on real files and links, and compares that with `--run-in`.

A script that crashes, stops or gives up has to get a problem. One that skips the use and carries on
has to get at most a warning, and one that does its work has to get nothing.
"""
import contextlib
import io
import os
import pathlib
import random
import re
import shutil
import sys
import textwrap
import warnings

sys.dont_write_bytecode = True
import tool

VALUES = ["letter.txt", "forms", "forms/", "forms/letter.txt", "forms/new", "new", "gone/new", "letter.txt/new",
          "./forms/../letter.txt", "gone/../letter.txt", "to_file", "to_folder", "to_folder/../letter.txt", "broken",
          "to_new", "loop", "~", "~/letter.txt", "~/gone/new", "TOP/home", "TOP/start/letter.txt", "TOP/gone/new", " forms "]
LOOKUPS = ["os.environ['NAME']", "os.getenv('NAME', 'x')", "os.getenv('NAME_OFF', DEFAULT)", "os.getenv('NAME_OFF') or DEFAULT"]
SPELLINGS = ["v", "v.strip()", "Path(v)", "str(Path(v))", "os.path.expanduser(v)", "Path(v).expanduser()",
             "os.path.abspath(v)", "os.path.normpath(v)", "os.path.join(v, 'letter.txt')", "Path(v) / 'forms' / 'new'",
             "v + '/letter.txt'", "f'{v}/new'", "os.path.join('forms', v)", "Path('forms', v)", "v + '.txt'"]
READS = ["open(p).close()", "Path(p).read_bytes()", "Path(p).open('r+').close()", "shutil.copyfile(p, os.devnull)"]
LISTS = ["os.listdir(p)", "list(Path(p).iterdir())", "os.chdir(p)"]
WRITES = ["open(p, 'w').close()", "Path(p).write_text('')", "logging.FileHandler(p).close()", "open(p, mode='ab').close()"]
BEFORE = ["pass"] * 6 + [
    "os.makedirs('gone', exist_ok=True)", "os.chdir('forms')", "if not os.path.isdir('gone'): os.mkdir('gone')",
    "if os.getenv('NEVER'): os.makedirs('gone')", "Path('new').touch()", "if os.path.exists('never'): open('new', 'w')",
    "with contextlib.suppress(OSError): Path(p).parent.mkdir(parents=True)",
    "with contextlib.suppress(OSError): os.makedirs(p)"]
GUARDS = ["USE"] * 4 + [
    "if os.path.exists(p):\n  USE\nelse: skip()", "if os.path.isfile(p):\n  USE\nelse: skip()",
    "if not os.path.exists(p): print('none')\nUSE", "if not Path(p).exists(): sys.exit('none')\nUSE",
    "if not os.path.exists(p): print('none'); return\nUSE", "try: USE\nexcept OSError: skip()",
    "try: USE\nexcept KeyError: skip()", "try: USE\nexcept Exception: print('none'); sys.exit()",
    "try: USE\nexcept OSError: raise RuntimeError", "if os.getenv('NEVER'):\n  USE\nelse: done()"]
IMPORTS = "import contextlib, logging, os, shutil, sys\nfrom pathlib import Path\n"

top = os.path.abspath("top")
os.environ["HOME"] = f"{top}/home"
warnings.simplefilter("ignore")


def plant():
    shutil.rmtree(top, ignore_errors=True)
    for folder in ["home", "start", "start/forms", "start/forms/forms"]:
        os.makedirs(f"{top}/{folder}")
        pathlib.Path(top, folder, "letter.txt").write_text("")
    for link, target in [("to_file", "../home/letter.txt"), ("to_folder", f"{top}/start/forms/forms"),
                         ("broken", "/no-such-home/jo"), ("to_new", "forms/fresh"), ("loop", "loop")]:
        os.symlink(target, f"{top}/start/{link}")


def snapshot():
    return sorted((str(path), path.lstat().st_mtime_ns, path.lstat().st_size) for path in pathlib.Path(top).rglob("*"))


def in_python(source, name, value):
    """Returns "done", "skipped" or "failed"."""
    plant()
    outcome, here = ["failed"], os.getcwd()
    os.chdir(f"{top}/start")
    os.environ[name] = value
    with contextlib.suppress(OSError, RuntimeError, SystemExit), contextlib.redirect_stdout(io.StringIO()):
        exec(source, {"done": lambda: outcome.append("done"), "skip": lambda: outcome.append("skipped")})
    del os.environ[name]
    os.chdir(here)
    return outcome[-1]


random.seed(tool.SEED)
scripts = {}
os.mkdir("scripts")
for number in range(3000):
    name, value = f"S{number}", random.choice(VALUES).replace("TOP", top)
    lookup, spelling, before, use, guard = map(random.choice, [LOOKUPS, SPELLINGS, BEFORE, READS + LISTS + WRITES, GUARDS])
    body = f"v = {lookup}\np = {spelling}\n{before}\n" + guard.replace("USE", f"{use}; done()")
    source = f"{IMPORTS}def main():\n{textwrap.indent(body, '  ')}\nmain()\n"
    source = source.replace("NAME", name).replace("DEFAULT", repr(value))
    pathlib.Path(f"scripts/{name}.py").write_text(source)
    scripts[name] = source, value, use in WRITES, in_python(source, name, value)

plant()
settings = {name: value for name, (source, value, *_) in scripts.items() if "_OFF" not in source}
before = snapshot()
run = tool.check(settings, "scripts", "--run-in", "top/start")
assert run.returncode == 1 and not run.stderr and snapshot() == before, run.stderr
assert not re.search("gone|to_|broken|loop|home|~", run.stdout), "a part of a value is shown"

levels = {name: level for level, name in re.findall(r"^(\w+): .* for scripts/(\w+)\.py", run.stdout, re.MULTILINE)}
assert len(levels) == len(run.stdout.splitlines()) - 1
wrong = []
for name, (source, value, writes, outcome) in scripts.items():
    expected = {"done": [None], "skipped": ["Warning"], "failed": ["Problem"]}[outcome]
    if outcome == "skipped" and (writes or "isfile" in source) and "except" not in source:
        expected.append(None)  # The script's test may ask for something other than what its use needs.
    if levels.get(name) not in expected:
        wrong.append(f"{value!r} gets {levels.get(name)}, but {outcome}:\n{source.removeprefix(IMPORTS)}")

if wrong:
    sys.exit("\n".join([*wrong, f"paths: {len(wrong)} of {len(scripts)} scripts were misjudged"]))
