#!/usr/bin/env python3
"""Plants each kind of link in a folder, and compares what's listed with where it really leads.

Each folder has a script that reads a setting of its own, so the listing shows which were searched.
"""
import itertools
import os
import pathlib
import re
import sys

sys.dont_write_bytecode = True
import tool

FOLDERS = ["jobs", "jobs/sub", "jobs/venv", "jobs/venv/bin", "shared", "shared/sub", "shared/.old", "far"]
TARGETS = [*FOLDERS, "jobs/notes", "jobs/venv/bin/python", "shared/notes", "far/notes", "jobs/gone", "far/gone"]
NAMES, SKIPPED_NAMES = ["lib", "lib.v2"], ["venv", ".lib", "node_modules"]

for number, folder in enumerate(FOLDERS):
    pathlib.Path(folder).mkdir()
    pathlib.Path(folder, "a.py").write_text(f"os.environ['S{number}']")
for file in TARGETS[len(FOLDERS):-2]:
    pathlib.Path(file).write_text("")

links = []
for number, (target, name, spell) in enumerate(itertools.product(
        TARGETS, NAMES + SKIPPED_NAMES, [os.path.abspath, lambda path: os.path.relpath(path, "jobs/any")])):
    link = pathlib.Path(f"jobs/in{number}", name)
    link.parent.mkdir()
    link.symlink_to(spell(target))
    links.append(link)

# One that leads to itself, and one that leads out by way of a link that isn't among the scripts.
for link, target in [("jobs/loop", "loop"), ("jobs/chain", "../hop"), ("hop", "far")]:
    os.symlink(target, link)
links += [pathlib.Path("jobs/loop"), pathlib.Path("jobs/chain")]


def should_be_listed(link, named, searched):
    if link.name in SKIPPED_NAMES:
        return False
    end = pathlib.Path(os.path.realpath(link))
    if end.exists() and any(end.is_relative_to(os.path.realpath(path)) for path in named):
        return end.is_dir() and end not in searched
    return "." not in link.name


wrong = []
to_shared = next(link for link in links if link.name == "lib" and link.exists() and link.samefile("shared"))
for named in [["jobs"], ["./jobs/"], ["jobs", "shared"], ["shared/sub", "jobs"], ["jobs", "far/notes"],
              ["jobs", "jobs/venv"], ["jobs", f"{to_shared}/"], [os.path.abspath(to_shared), "jobs"]]:
    run = tool.run("list", *named)
    searched = {pathlib.Path(FOLDERS[int(n)]).resolve() for n in re.findall(r"^S(\d+)$", run.stdout, re.MULTILINE)}
    assert searched and not run.stderr, run.stderr
    listed = re.findall(r"^  (\S+) is a link that wasn't followed", run.stdout, re.MULTILINE)
    expected = [str(link) for link in links if should_be_listed(link, named, searched)]
    wrong += [f"given {named}, {link} -> {os.readlink(link)} {'is' if link in listed else 'is not'} listed"
              for link in set(listed) ^ set(expected)]
    assert run.returncode == (3 if listed else 0), run.returncode

    # Doing as I'm told clears each link to a folder.
    folders = [link for link in expected if os.path.isdir(link)]
    again = tool.run("list", *named, *folders)
    assert "\nFound " in again.stdout, again.stderr
    wrong += [f"{link} is listed, though it's named" for link in folders if f"  {link} is a link" in again.stdout]

if wrong:
    sys.exit("\n".join([*wrong, f"links: {len(wrong)} were misjudged"]))
