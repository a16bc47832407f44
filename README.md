# Settings sheet

Finds the environment settings that a set of Python scripts reads, writes an annotated template for
them, and checks your filled-in copy. It reads the scripts and never runs them.

For each setting it gives the type, every default with its place, and whether it's required,
optional, or required only when other settings are enabled. It follows values through helpers,
classes, lists, dictionaries and imports.

## Build it

You need Python 3.11 or later, and a C compiler.

    stet build

That writes `tmp/main`, which needs the folder `tmp/main.foreign` beside it.

## Use it

Name any number of scripts, or folders to search. There's an example to try:

    tmp/main list example/rescue
    tmp/main template example/rescue --out tmp/foster.env
    tmp/main check tmp/foster.env example/rescue

The template has an entry like this for each setting:

    # Type: a whole number.
    # Optional.
    # Default: "587" at example/rescue/config.py:21.
    # Default: 25 at example/rescue/digest.py:9.
    # These defaults conflict, so it's best to set a value.
    # Read at example/rescue/config.py:21, example/rescue/digest.py:9.
    #SMTP_PORT=

Until you fill it in, the check says what's missing. It never shows a value from your file:

    Problem: line 10: FOSTER_SHEET needs a value. Without it, example/rescue/config.py:8 stops with an error.
    Problem: line 15: SMTP_HOST needs a value. Without it, example/rescue/config.py:8 stops with an error.
    Checked 10 settings, and found 2 problems.

| Exit code | Meaning |
|-|-|
| 0 | All is well, though there may be warnings. |
| 1 | The settings file has problems. |
| 2 | The command couldn't be carried out. |
| 3 | The scripts may read more settings than were found. The output says where to look. |

Only Python scripts are read, so a shell script's settings aren't found, nor those that a library
reads by itself. NOTES.md has the finer rules.

### Name the folder, if you can

The tool reads only what you name. So if you name a script as a file, and it isn't also found in a
folder that you name, each line of it that imports something that's neither among the scripts nor in
Python's standard library is listed as a place where the scripts may read more:

    example/rescue/remind.py:8 imports code that isn't among the scripts, so name the script's folder instead.

That rule goes by names, and doesn't look at the files that you left out. These are its limits:
- An installed library such as `requests` is listed too, as is an import that never runs. Naming the
  folder clears both.
- In a script that's found in a folder, an unknown import is taken for a library. If it's your own
  code from another folder, nothing says so, and you have to name that folder too.
- A neighbor with the name of a standard module, such as `secrets.py` or `email.py`, is missed. The
  standard library is that of the Python that built the tool.
- So is a neighbor with the same name as a script that you named in another folder, and a package's
  `__init__.py` if you named the module that's imported from the package.
- `import_module` and `__import__` count only if the name is written out in the call. Code that's run
  by `exec`, or as another program, doesn't count.

## How far to trust it

Python's `ast` module parses the scripts, in a sandbox, and never sees your settings file
(src/syntax.py). The rest is Stet: src/walk follows the scripts, src/infer.stet draws up the sheet,
and src/review.stet checks a file against it.

**Proved,** of whatever was found in the scripts:
- A setting is classed as optional exactly when no case was found in which it's needed.
- If a setting is absent or left blank, and your other values don't rule out a case in which it's
  needed, the check's findings include it, and its verdict isn't "good".
- The verdict isn't "good" while there's a known place where the scripts may read more.
- A setting's description has a line for each of its defaults.

**Checked by the compiler:** the only way in which the command writes a file is to create a new one,
and it runs no other program. Your file's text is private to src/filled.stet, whose functions answer
only with numbers and yes or no.

**Only tested:** finding the lookups, types, defaults and conditions; telling a marker for "no default"
from a real default; finding the places where the scripts may read more; reading your file and judging
its values; the wording of the output, and that no value appears in it. One test runs 300 generated
scripts in Python, and compares what happens with the check's answers. Another compares the imports
that are listed with the files that Python loads. The analysis can't see inside libraries or `eval`,
and when in doubt it leans toward "required".
