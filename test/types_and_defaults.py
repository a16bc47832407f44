#!/usr/bin/env python3
"""Compares the types and defaults that are shown with what generated scripts do in Python.

Each script reads one setting on a few lines, and each line hands its result to `use`. Nothing here
says what a way of reading or converting should show. That's all taken from running it.
"""
import collections
import datetime
import functools
import json
import pathlib
import random
import re
import sys
import types

sys.dont_write_bytecode = True
import tool

SCRIPTS = 400

HELPERS = """\
def by_test(name, default, convert):
    value = os.getenv(name)
    if value is None:
        return default
    return convert(value)
def by_try(name, default, convert):
    try:
        return convert(os.environ[name])
    except KeyError:
        return default
def by_marker(name, convert, default=...):
    value = convert(os.environ[name]) if name in os.environ else default
    if value is ...:
        raise RuntimeError(name)
    return value
def by_blank(name, default, convert):
    value = os.getenv(name, "")
    return convert(value) if value else default
"""

# {N} is the name, and {D} a default that's written out. <…> is converted, and {F} converts.
READS = [
    "<os.getenv({N}, {D})>", "<os.environ.get({N}, default={D})>", "<(os.getenv({N}) or {D})>",
    "<(os.getenv({N}, '') or {D})>", "<os.environ[{N}]> if {N} in os.environ else {D}",
    "{D} if os.getenv({N}) is None else <os.getenv({N})>", "by_test({N}, {D}, {F})",
    "by_try({N}, {D}, {F})", "by_marker({N}, {F}, {D})", "by_marker({N}, {F})",
    "by_blank({N}, {D}, {F})", "by_test({N}, None, {F})", "<os.environ[{N}]>",
    "<os.getenv({N}, {D} if late() else {E})>", "<(os.getenv({N}) or ({D} if late() else {E}))>",
    "by_test({N}, {D} if late() else {E}, {F})",
    "<os.getenv({N}, os.environ['OTHER'] if late() else {D})>",
    "<{{**{{{N}: {D}}}, **os.environ}}[{N}]>", "<dict({{{N}: {D}}}, **os.environ).get({N})>",
    "<{{{N}: {D}, **os.environ.copy()}}.copy()[{N}]>", "<{{**os.environ, 'UNREAD': {D}}}[{N}]>",
    "(e := dict(os.environ), e.setdefault({N}, {D}), <e[{N}]>)[2]",
    "(v := os.getenv({N}, ''), use(v), <(v or {D})>)[2]",
]

CONVERSIONS = [
    "V", "V.strip()", "int(V)", "int(V.strip())", "max(1, int(V))", "timedelta(days=int(V))", "float(V)",
    "json.loads(V)", "Path(V)", "V.split(',')", "[int(p) for p in V.split(',') if p.strip()]",
    "[float(p) for p in V.split()]", "int(V, 10)", "int(V, base=10)", "json.loads(V, strict=True)",
]

# Every conversion accepts these, and makes something different of each.
DEFAULTS, OTHER = ["25", "587", "3"], "99"

TEXTS = ["7", " 7 ", "-7", "+7", "07", "1_000", "1__0", "_7", "7.5", ".5", "5.", "1e3", "1e", "0x10",
         "inf", "seven", "7s", "7,8", "7, 8,", "7,x", "7.5,8", "7 8", "7 x", "true", "True", "[1, 2]",
         '{"a": 1}', "{a: 1}", '"x"', "9" * 30, " ", "é"]


def write(rng, name):
    conversion = rng.choice(CONVERSIONS)
    lines = []
    for _ in range(rng.randint(1, 3)):
        if rng.random() < 0.2:
            conversion = rng.choice(CONVERSIONS)
        first, second = rng.sample(DEFAULTS, 2)
        read = rng.choice(READS).format(
            N=repr(name), D=repr(first), E=repr(second), F=f"lambda t: {conversion.replace('V', 't')}")
        lines.append("use(" + re.sub("<(.*)>", lambda text: conversion.replace("V", text[1]), read) + ")")
    return lines


SETTINGS, USED = collections.UserDict(), []  # Like os.environ's, its `get` takes keywords.
NAMES = {"os": types.SimpleNamespace(environ=SETTINGS, getenv=SETTINGS.get), "use": USED.append,
         "json": json, "Path": pathlib.Path, "timedelta": datetime.timedelta}
exec(HELPERS, NAMES)


@functools.cache
def compiled(line):
    return compile(line, "script", "exec")


def results(line, name, text):
    """Returns all that a line may use when the setting has this text, or None if it's refused."""
    SETTINGS.clear()
    SETTINGS.update({"OTHER": OTHER} | ({} if text is None else {name: text}))
    USED.clear()
    for is_late in (False, True):
        try:
            exec(compiled(line), NAMES | {"late": lambda: is_late})
        except ValueError:
            return None
        except (KeyError, RuntimeError, OverflowError):
            pass
    return list(USED)


def defaults_in_python(line, name):
    """Returns the texts that a line uses for an absent setting, as they are or converted."""
    used = results(line, name, None)
    return {text for text in ["", OTHER, *DEFAULTS]
            if text in used or (text and any(value in used for value in results(line, name, text)))}


# A value has to suit all of its uses, so the first of these that any line has is the setting's.
TYPES = ["a whole number", "a number", "a list of whole numbers", "a list of numbers", "JSON",
         "a list", "the path of a file or a folder", "text"]


def type_in_python(line, name):
    match results(line, name, "7")[-1]:
        case [item]:
            return {int: "a list of whole numbers", float: "a list of numbers", str: "a list"}[type(item)]
        case pathlib.Path():
            return "the path of a file or a folder"
    for text, words in [("seven", "text"), ("[7]", "JSON"), ("7.5", "a number"), ("7", "a whole number")]:
        if results(line, name, text) is not None:
            return words


def expect(name, lines, what, shown, in_python):
    if shown != in_python:
        sys.exit("\n".join([f"{what} of {name}: shown {shown}, but in Python {in_python}", *lines]))


def compare_listing(scripts):
    entries = tool.entries("scripts")
    for name, lines in scripts.items():
        entry = entries[name].replace("the value of OTHER", json.dumps(OTHER))
        expect(name, lines, "type", re.search(r"Type: ([^,.]*)", entry)[1],
               min((type_in_python(line, name) for line in lines), key=TYPES.index))

        defaults = {(json.dumps(text), f"scripts/{name}.py:{number}")
                    for number, line in enumerate(lines, 2) for text in defaults_in_python(line, name)}
        expect(name, lines, "defaults", set(re.findall(r"Default: (.*) at (.*)\.", entry)), defaults)
        expect(name, lines, "conflict", "conflict" in entry, len({text for text, _ in defaults}) > 1)


def compare_check(scripts, text):
    refused = set(re.findall(r"(S\d+) has to be", tool.check(dict.fromkeys(scripts, text), "scripts").stdout))
    for name, lines in scripts.items():
        expect(name, lines, f"refusing {text!r} as the value", name in refused,
               any(results(line, name, text) is None for line in lines))


def main():
    rng = random.Random(tool.SEED)
    scripts = {f"S{number}": write(rng, f"S{number}") for number in range(SCRIPTS)}
    pathlib.Path("scripts").mkdir()
    pathlib.Path("scripts/helpers.py").write_text(HELPERS)
    for name, lines in scripts.items():
        start = "import json, os; from datetime import timedelta; from pathlib import Path; from helpers import *"
        pathlib.Path(f"scripts/{name}.py").write_text("\n".join([start, *lines]))

    compare_listing(scripts)
    for text in TEXTS:
        compare_check(scripts, text)


main()
