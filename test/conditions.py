#!/usr/bin/env python3
"""Compares the check with Python on scripts that only need a setting if another passes some test.

The tool works such tests out by itself, since Python never sees the settings file. So each test is
tried on many texts, and the second setting has to be asked for just when Python would read it.
"""
import itertools
import pathlib
import re
import sys

sys.dont_write_bytecode = True
import tool

TESTS = [
    "v", "not v", "v.strip()", "v == ''", "v == 'yes'", "v != 'no'", "'yes' == v", "v in ('1', 'yes')",
    "v not in ['0', 'no', '']", "v.lower() == 'yes'", "v.upper() == 'YES'", "v.lower() == 'é'",
    "v.strip().lower() in {'yes', 'y'}", "v.strip('/') == 'a'", "v.lstrip('/') == 'a/'",
    "v.rstrip('/') == '/a'", "v.rstrip() == ' yes'", "v.lstrip() == 'yes '", "v.replace(',', '') == '10'",
    "v.startswith('y')", "v.endswith('s')", "'e' in v", "'e' not in v.lower()", "v.isdigit()", "len(v)",
    "len(v) > 1", "len(v) == 1", "bool(v) == False", "v == 1", "int(v)", "int(v) == 7", "int(v) in (1, 7)",
    "int(v) < 7", "int(v) <= 7", "int(v) > 7", "int(v) >= 7", "7 < int(v)", "7 >= int(v)", "0 < int(v) < 8",
    "float(v)", "float(v) == 7", "float(v) < 7.5", "float(v) >= 7.5", "int(float(v)) == 7",
    "v == 'yes' or v == 'no'", "v in ('yes', 'no') and v != 'no'", "v.lower() == 'yes' and v != 'yes'",
    "v in ('1', '7') and v in ('7', '8')", "v.isdigit() and int(v) > 1",
]

TEXTS = [None, "", " ", "yes", "Yes", " yes ", "no", "y", "É", "/a/", "a", "0", "1", "01", "1,0", "6", "7",
         " 7", "8", "-7", "7.0", "7.5", "7.9", "0.0", "1e1", "inf", "nan"]


def outcome(source, settings):
    """Returns "reads" if the script reads its token, "skips" if not, and "crashes" before that."""
    try:
        exec(source, {"os": type("os", (), {"environ": settings, "getenv": settings.get})})
    except KeyError:
        return "reads"
    except (ValueError, OverflowError):
        return "crashes"
    return "skips"


def main():
    sources = [f"v = os.getenv('V{number}', {default!r})\nif {test}: os.environ['TOKEN{number}']\n"
               for number, (test, default) in enumerate(itertools.product(TESTS, ["0", "7"]))]
    pathlib.Path("scripts").mkdir()
    for number, source in enumerate(sources):
        pathlib.Path(f"scripts/s{number}.py").write_text(source, "utf-8")

    wrong = []
    for text in TEXTS:
        settings = {} if text is None else {f"V{number}": text for number in range(len(sources))}
        report = tool.check(settings, "scripts").stdout
        for number, source in enumerate(sources):
            in_python = outcome(source, settings)
            if "isdigit" in source and not (text or "").isascii():
                in_python = "reads"  # The tool only knows ASCII's digits, and asks when in doubt.
            if in_python == "crashes":
                is_right = re.search(rf"^Problem: .*\b(V|TOKEN){number} ", report, re.MULTILINE)
            else:
                is_right = (f"Problem: TOKEN{number} needs a value" in report) == (in_python == "reads")
            if not is_right:
                wrong.append(f"With {text!r}, Python {in_python}, but the check disagrees:\n{source}")

    if wrong:
        sys.exit("\n".join(wrong))


main()
