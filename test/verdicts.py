"""Runs scripts in Python with each of several files, and compares what happens with `check`.

A script calls its settings NAME and OTHER, and has imported os and sys. Its `send` always works.
"""
import contextlib
import io
import os
import pathlib
import re
import sys

import tool


def stops(code):
    try:
        with contextlib.redirect_stdout(io.StringIO()), contextlib.redirect_stderr(io.StringIO()):
            exec(code, {"send": lambda *_: True, "__name__": "__main__"})
    except (SystemExit, Exception):
        return True
    return False


def compare(title, sources, files):
    """The check has to refuse just the files that stop each script. A file is a dictionary."""
    sys.argv = ["script"]
    pathlib.Path(title).mkdir()
    scripts = {}
    for number, source in enumerate(sources):
        text = "import os, sys\n" + re.sub(r"\b(NAME|OTHER)\b", rf"S{number}_\1", source) + "\n"
        pathlib.Path(title, f"s{number}.py").write_text(text)
        scripts[f"S{number}_"] = source, compile(text, "script", "exec")

    wrong, count = {}, 0
    for file in files:
        given = {name: value for name, value in file.items() if value is not None}
        settings = {start + name: value for start in scripts for name, value in given.items()}
        run = tool.check(settings, title)
        assert "Checked" in run.stdout and "may read more" not in run.stdout, run.stderr + run.stdout[-500:]
        refused = set(re.findall(r"^Problem: .*?(S\d+_)", run.stdout, re.MULTILINE))
        count += len(refused)
        for start, (source, code) in scripts.items():
            os.environ.update({start + name: value for name, value in given.items()})
            if stops(code) != (start in refused):
                wrong[source] = f"{'refused' if start in refused else 'passed'} with {file}: {source!r}"
            for name in ("NAME", "OTHER"):
                os.environ.pop(start + name, None)

    if wrong:
        sys.exit("\n".join([*wrong.values(), f"{title}: {len(wrong)} of {len(scripts)} scripts were misjudged"]))
    assert 0 < count < len(scripts) * len(files), f"{title} tests too little"
