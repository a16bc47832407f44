#!/usr/bin/env python3
"""Skips scripts in many orders and spellings, and compares that with really deleting them."""
import os
import pathlib
import random
import sys

sys.dont_write_bytecode = True
import tool

SCRIPTS = ["jobs/a.py", "jobs/old.py", "jobs/old/b.py", "jobs/old/2016/c.py", "jobs/older/d.py", "jobs/old x/e.py",
           "far/f.py", "far/jobs/old/g.py"]
PATHS = [*SCRIPTS, "jobs", "jobs/old", "jobs/old/2016", "jobs/older", "jobs/old x", "far", "far/jobs"]
TOP = os.getcwd()


def plant(scripts):
    for number, name in enumerate(SCRIPTS):
        file = pathlib.Path(name)
        file.parent.mkdir(parents=True, exist_ok=True)
        file.unlink(missing_ok=True)
        if name in scripts:
            file.write_text("print 1" if "2016" in name else f"open(os.environ['S{number}'])\nos.getenv('P', {number})")


def spell(path):
    ways = [path, f"./{path}", path.replace("/", "//"), path.replace("/", "/./"), f"{TOP}/{path}", f"/..{TOP}/{path}",
            f"jobs/../{path}", f"../{os.path.basename(TOP)}/{path}", f"here/{path}", f"deep/../../{path}"]
    if path.startswith("jobs/old/") or path == "jobs/old":
        ways.append(path.replace("jobs/old", "deep"))
    return random.choice(ways) + random.choice(["", "/", "/."] if os.path.isdir(path) else [""])


def outcome(*arguments):
    done = tool.run(*arguments)
    return done.returncode, done.stdout, done.stderr


plant(SCRIPTS)
os.symlink(".", "here")
os.symlink("jobs/old", "deep")
pathlib.Path("f.env").write_text("S0=gone\nS2=gone\nS6=f.env\n")
random.seed(tool.SEED)
for _ in range(100):
    command = random.choice([["list"], ["template"], ["check", "f.env"], ["check", "f.env", "--run-in", "."]])
    command += [spell("jobs"), spell("far")]
    skipped = random.choices(PATHS, k=random.randint(1, 4))
    plant([name for name in SCRIPTS if not any(pathlib.Path(name).is_relative_to(path) for path in skipped)])
    expected = outcome(*command)
    plant(SCRIPTS)
    for _ in range(2):
        random.shuffle(skipped)
        arguments = command + [word for path in skipped for word in ["--skip", spell(path)]]
        if outcome(*arguments) != expected:
            sys.exit(f"{arguments} gave {outcome(*arguments)}, and not {expected}")
