# Settings sheet

Finds the environment settings that a set of Python scripts reads, writes an annotated template for
them, and checks your filled-in copy. It reads the scripts and never runs them.

For each setting it gives the type, every default with its place, and whether it's required,
optional, or required only when other settings are enabled. It follows values through helpers,
classes, lists, dictionaries and imports.

## Build it

You need Python 3.11 or later, and a C compiler.

    stet build

That writes `tmp/main`, which needs the folder `tmp/main.foreign` beside it.

## Use it

Name any number of scripts, or folders to search. There's an example to try:

    tmp/main list example/rescue
    tmp/main template example/rescue --out tmp/foster.env
    tmp/main check tmp/foster.env example/rescue
    tmp/main check tmp/foster.env example/rescue --run-in example/rescue

The template has an entry like this for each setting:

    # Type: a whole number.
    # Optional.
    # Default: "587" at example/rescue/config.py:21.
    # Default: 25 at example/rescue/digest.py:9.
    # These defaults conflict, so it's best to set a value.
    # Read at example/rescue/config.py:21, example/rescue/digest.py:9.
    #SMTP_PORT=

Until you fill it in, the check says what's missing. It never shows a value from your file:

    Problem: line 10: FOSTER_SHEET needs a value. Without it, example/rescue/config.py:8 stops with an error.
    Problem: line 15: SMTP_HOST needs a value. Without it, example/rescue/config.py:8 stops with an error.
    Checked 10 settings, and found 2 problems.

| Exit code | Meaning |
|-|-|
| 0 | All is well, though there may be warnings. |
| 1 | The settings file has problems. |
| 2 | The command couldn't be carried out. |
| 3 | The scripts may read more settings than were found. The output says where to look. |

Only Python scripts are read, so a shell script's settings aren't found, nor those that a library
reads by itself. NOTES.md has the finer rules.

### Skip the scripts that you never start

Give any command `--skip PATH`, as often as you like, where PATH is a script or a folder of them:

    tmp/main list example/rescue --skip example/rescue/digest.py

Their settings, defaults, paths and complaints drop out, and nothing is printed about that. A name in your
file that only they read gets the warning for an unknown name. PATH starts at the current folder, and its
spelling doesn't matter, but `jobs/old` doesn't cover `jobs/old.py` or `jobs/older`. If it covers none of the
scripts that were found, or no script is left, the command exits with 2. The option can double the time
that a command takes.

**A skipped script still counts if one of your other scripts imports it,** since it then runs. So does all
that it imports in turn. Only its `if __name__ == "__main__"` block drops out, with the functions that nothing
else leads to. These are the limits of that:
- Its classes and decorated functions always count. So do its other functions, if any script has an attribute
  of that name, gives a module to a library, or uses `import *`, `getattr`, `globals` or the like.
- An import counts even if it never runs, and `from package import *` counts each script in the package.
- If there's no script of that name around the importer, each one elsewhere may be meant. So a skipped
  `old/twilio.py` counts if you import the library `twilio`. Renaming it clears that.
- A script isn't known to be used if it's run as another program, or imported by a name that's only known at
  run time, so don't skip those.
- A link below a skipped folder is only listed if your other scripts have its name in an import or in a
  written-out path. If they do, so is a link that leads to skipped scripts.

### Check that the files are on this computer

Give `check` the folder in which the scripts will be started, as `--run-in FOLDER`, and it also looks for
each path that comes from a setting. It only looks, and never shows a path from your file:

    Problem: DATA_DIR/letter.txt should be an existing file, for jobs/a.py:5. The default is in use.
    Problem: line 2: PHOTOS should be an existing folder, for jobs/a.py:8.
    Problem: line 3: REPORT should be a file in an existing folder, for jobs/a.py:9.
    Warning: LETTER wasn't looked for, since jobs/a.py:2 works out its path.

A relative path starts at FOLDER, or where the script has gone by `os.chdir`. A leading `~` is your home
folder only if the script expands it. Links are followed. A path that can't be looked at counts as
missing, and permissions aren't judged. These uses are recognized:

| What's needed | Uses |
|-|-|
| An existing file | `open` for reading, or in a mode that isn't known, and the same in `io`, `codecs`, `gzip`, `bz2`, `lzma`, `tarfile`, `ZipFile` and `Path`; `read_text`, `read_bytes`, `ElementTree.parse`, `fileConfig` and `ConfigParser.read`; what `shutil.copy`, `copy2` or `copyfile` copies; what's moved or renamed, which may be a folder |
| An existing folder | `os.listdir`, `scandir`, `walk` and `chdir`; `iterdir`, `glob`, `rglob` and a Path's `walk`; the part of a `glob.glob` pattern before its wildcard; what `copytree` copies; `cwd=` in `subprocess` |
| A file in an existing folder | Those ways of opening, to write or append; `write_text`, `write_bytes` and `touch`; `sqlite3.connect`, `shelve.open` and `dbm.open`; `basicConfig` and logging's file handlers; where something is copied, moved, renamed or saved by `urlretrieve` |

A path is followed through `os.path.join`, `Path`, `/`, `+`, f-strings, `expanduser`, `abspath`, `resolve`
and tidying such as `strip`, and through an argparse option's default. Written-out names are judged with
the value. If a name is only known at run time, the part before it has to be a folder. A folder that the
script is sure to make first, by `makedirs` or `mkdir`, counts as there, and so does a file that it writes
first.

You only get a warning if the script can get by:
- It tests for the path, by `exists`, `isfile`, `isdir`, `os.access` or a Path's like of those, or catches
  the error, and carries on. If it's then sure to stop, or gives up as described below, that's a problem.
  So it is if the script insists on a path that its use doesn't need, such as a database that must exist.
- The value goes to another library by a keyword with "file" or "path" in it, and nothing is there.
- It's the first argument of a library's function whose name starts with `read_` or `load_`, or has "file"
  in it, as in `pandas.read_csv(sheet)`, and nothing is there.

Those last two are also problems if the script tests for the path and stops. A value with `://` in it is a web
address, and gets neither of their warnings.

A path that can't be worked out gets a warning that it wasn't looked for. That's so of a default that
isn't written out, a relative path that's joined to something unknown such as `__file__`, one that has
been through `parent`, `with_suffix` or a library, each item of a list, and a relative path after a move
to an unknown folder, a `contextlib.chdir` or more than five moves. The warning may also name a setting that
only had a hand in a file's name.

You aren't told of these:
- A path that goes by position to a library's function with any other name, as in `Image.open(photo)` or
  `joblib.load(model)`, or that isn't its first argument. Nor one that goes by another keyword, such as `io=`.
- One that's only tested, removed, made or asked for its size.
- One that a library hands back later, as a thread does its arguments, or as an item in a loop.
- A written-out path that no setting is part of.

Another library's function is judged by its name alone. So you may be warned of a value that isn't a path,
as in `read_sql(query)` or `set_profile(name)`, or of a file that's yet to be written, as in `to_file(report)`.

And you may be told of a problem that the script wouldn't have:
- What another script, a library or a program makes first doesn't count as there. Nor does what the script
  makes under a test that the tool can't know, even if the same test guards the use.
- A test of one path doesn't excuse another, as in `open(a if exists(a) else b)` when only `b` is missing.
- After `if isdir(work): os.chdir(work)`, a relative path has to be in both folders.

The check takes about twice as long with this option. A script that's near the limit of what can be
followed may go over it, and is then listed as having too many paths to follow.

### Name the folder, if you can

The tool reads only what you name. So if you name a script as a file, and it isn't also found in a
folder that you name, each line of it that imports something that's neither among the scripts nor in
Python's standard library is listed as a place where the scripts may read more:

    example/rescue/remind.py:8 imports code that isn't among the scripts, so name the script's folder instead.

That rule goes by names, and doesn't look at the files that you left out. These are its limits:
- An installed library such as `requests` is listed too, as is an import that never runs. Naming the
  folder clears both.
- In a script that's found in a folder, an unknown import is taken for a library. If it's your own
  code from another folder, nothing says so, and you have to name that folder too.
- A neighbor with the name of a standard module, such as `secrets.py` or `email.py`, is missed. The
  standard library is that of the Python that built the tool.
- So is a neighbor with the same name as a script that you named in another folder, and a package's
  `__init__.py` if you named the module that's imported from the package.
- `import_module` and `__import__` count only if the name is written out in the call. Code that's run
  as another program doesn't count.

### Linked folders

A link in a folder that you name isn't followed. If it leads to a folder, it's listed as a place where
the scripts may read more:

    jobs/lib is a link that wasn't followed, so name it too.

It isn't listed if you name it too, if it leads to a file or to a folder that's searched anyway, or if
its name is one that's ignored, such as `venv`.

The tool can't see what a link leads to if that's missing, or outside all that you named. **A name with
no dot then counts as a folder's.** So a link to a folder that's called `lib.old` is missed, and one to a
file that's called `LICENSE` is listed.

### A script that gives up

A setting is required if its absence makes a script do nothing more than print or log, and then end,
where the script would otherwise use its value:

    Problem: TOKEN needs a value. Without it, jobs/a.py:5 ends the script early.

Ending is `sys.exit`, `exit`, `quit` or raising `SystemExit`, with no code or 0, or returning from a
function named `main`. A setting stays optional if it's only ever tested, if it has a default that isn't
empty, or if its absence only makes some other function return. No value in your file is refused for
making a script end with 0.

The source can't tell the main job from an extra, so you may be asked for more than you need:
- An extra that `main` skips by returning is required, as in `if not hook: return` after the real work.
- So is a setting whose absence only ends the script together with something that the tool can't know,
  as in `if not token and not options.dry_run: return`.
- A default doesn't excuse a setting if the script tests the bare value, or if the default is `0` or
  `False` and the script only tests whether there's a value.
- Handing a switch's text to a library, even to match a pattern, counts as using it.

And a setting is still called optional in these cases:
- The script may call a library on its way out, if only to sleep or to close a file. That's taken for
  doing the job another way. Printing and logging are known by name, such as `print`, `log` and `error`,
  and so are a few helpers, such as `join` and `now`.
- The script ends at the same place either way, as after `if token: send(token)`, even if an `else`
  prints a complaint.
- The script also ends for some words, as in `if not token or token == "changeme"`, and has put something
  in the setting's place earlier, if only to print it. That's taken for the default that it's testing.
- It's a function with another name that returns, even under `sys.exit(run())`.

### Where a setting can't be followed

The tool follows a setting through the usual ways of gathering what's missing, such as `sort`, `join`, `sum`,
`&=` and `zip`. For the rest it has one rule. **If Python itself works out a value from an absent setting,
and a test of that value can stop the script or make it give up, the setting is required:**

    missing = [n for n in ("USER", "TOKEN") if not os.getenv(n)]
    if missing[:3]: sys.exit(1)

"Python itself" is its operators, its built-in functions, the methods of its text and collections, generators,
and the parts of its library that only compute, such as `itertools`, `collections`, `re`, `json` and
`urllib.parse`. The value may come from an empty default, from a True, a False or a count that depends on
whether the setting is there, or from a list that does. Printing it, or stopping because a request or other
work failed, leaves the setting optional.

The rule doesn't know what the value means, so you may be asked for more than you need:
- It doesn't know which way the test goes. So `if cc.count("@") > 1: sys.exit(1)` requires CC, if its default is "".
- Every such setting that went into the value is required, even if the script only tests one of them.

And these are its limits, where a setting is still called optional:
- What any other library makes of a value is taken for the outcome of work, as with `validators.url(url)` or
  `Path(folder).name`. So is a value that's worked out together with such an outcome, as in `rows + extra[:3]`.
- The stop also takes something later that the tool can't know, as in `if missing[:3] and not quiet()`. A count
  that's kept in a loop over unknown items is like that.
- The exit code is unknown, so it may be 0, as in `sys.exit(report(missing))` if `report` is a library's, or in
  `while missing: sys.exit(missing.pop())`.
- The setting has a default that isn't empty, or its empty default is first joined to other text.
- It's the fallback for something unknown, as in `args.token or os.getenv("TOKEN", "")`, and the script
  gathers its absence in one list with the failures of its work.
- A library hands it to one of the script's functions, other than by `args=`, `kwargs=`, `partial`, `submit`,
  `register` or `do`.
- It's put in a library's object, and read back under another name or by another method.

### Values with several parts

If a value is split at a written-out separator and unpacked straight into a fixed number of names, as in
`host, port = value.split(":")`, it has to have that many parts. A limit on the splits counts as it does
in Python. The report never says how many parts your value has:

    Problem: line 1: SERVER has to have 2 parts, for jobs/a.py:2.

Parts aren't counted if the split is at any whitespace, or is of each item of a list, or if they first go
through a variable, a `return` or a conversion. A test such as `":" in value` is understood, but
`value.count(":") == 1` isn't, so a value that it would keep away from the split is still refused.

A part that's unpacked into a name, or taken by a written-out index, has to suit what it's converted to. That
goes for `split`, `rsplit`, `partition` and `rpartition`, and it doesn't change the setting's type:

    Problem: line 1: SEND_AT has a part that has to be a whole number, for jobs/a.py:3.

Tests of a part, and of `len(parts)`, are understood, except within each item of a list. A part isn't followed
through a slice or a comprehension, as in `h, m = value.split(":")[:2]`. And you aren't told that your value
has no part at an index, as with `SEND_AT=9` for `int(value.split(":")[1])`.

### Settings that are an option's default

A script is taken to be started with no arguments. So after `p.add_argument("--port", type=int,
default=os.getenv("PORT", "25"))`, `args.port` is PORT's value, and all that the script does with it counts.
The option's `type` counts as a conversion at the option's line. A default of `None` is still required.

That's only followed for argparse, through `add_argument` and `set_defaults`, and not for click or optparse.
An option that isn't from a setting may be anything, so what only `--sms` would need is still asked for.
Options of the same name in one program's parsers are each taken to be meant.

### What counts as a default

If a variable, or a helper's result, is made from a setting's value when that's set, and is something
else when it's absent, that something is a default, whatever the value went through on the way:

    sheet = Path(value) if value else "fosters.csv"

It's shown at the call that names the setting, or else at the line of its `if` or `try`. One such as
`ZoneInfo("UTC")` is "a value that the script works out". A helper's `True` or `False` counts as made
from the value if the value's words decide which it is.

So is what a script puts in its own environment for an absent setting, as in
`if "PORT" not in os.environ: os.environ["PORT"] = "25"`, but not what it puts there regardless of your value.

These aren't defaults: `None`, a marker, anything after a stop, an early `return False` from a function
that otherwise does its work and returns `True`, and a value that's only picked by testing the setting,
as in `"test.csv" if mode == "test" else "real.csv"`. Nor is a result that only serves as the exit code,
such as the 1 that `main` returns early under `sys.exit(main())`.

The source can't always tell converting a value from doing work with it, so the rule has limits. You may
be shown a default, and a conflict, that the author wouldn't call one:
- The result of work counts as made from the value. So the 0 in `return send_all(host) if host else 0`
  is a default. That's still so if the result is printed as well as being the exit code, if it only picks
  the code, as in `sys.exit(0 if main() else 1)`, or if nothing exits with it.
- So is what a variable held before, if it's used again or added to, as in `if name: subject += name`.
- Each variable counts by itself. If each branch assigns `host` and then `server = connect(host)`, there
  are two defaults.
- The "" in `os.getenv("A", "")` is left out if it's only a step on the way to another default. But it's
  shown too if the script uses it, or if the value goes through a library that might do work with it. So
  a function that returns `False` for a blank address, and otherwise how its request went, shows both.
- Looking the value up, as in `LEVELS[value]`, counts as converting it.

And you aren't shown these:
- A list, a dictionary or an object that's changed in place when the setting is set, as in
  `if extra: admins.append(extra)`, is the same thing either way, so it isn't a default. Nor is a
  library's object known to hold the value after a call such as `parser.read(value)`.
- What a library makes of an empty default isn't known, so `expanduser(os.getenv("A", "")) or "x"` only
  shows the "".
- In `if value == "1": return True` and then `return False`, an absent setting is just one more word
  that isn't "1". That `False` is only picked by the test.
- Words decide a `True` or `False` through comparisons, text's own methods and regular expressions. If
  another library is asked about them, its answer is taken for the outcome of work.

## How far to trust it

Python's `ast` module parses the scripts, in a sandbox, and never sees your settings file
(src/syntax.py). The rest is Stet: src/walk follows the scripts, src/infer.stet draws up the sheet,
and src/review.stet checks a file against it. src/skips.stet says which scripts are skipped. For
`--run-in`, the scripts get a second walk, and src/survey.stet has src/computer.stet look for the paths
that it finds.

The proofs start from what src/walk found, and end at the lines of the output. They cover the runs that
finish. **Finding things in the scripts is only tested,** so if a lookup, a failure or a default is
missed there, no proof brings it back. REVIEWS.md has cases that are known to be missed. Reading your file
is also only tested, and so is the last step from the command's verdict to its exit code.

**Proved,** of whatever was found:
- Every setting that's looked up has its entry in the listing, and a line for its value in the template.
- If a lookup fails or a script stops for lack of a setting, the sheet says that the setting is needed in
  that case. A setting is described as "Optional." just if the sheet has no such case.
- If a setting is absent or left blank, and your other values don't rule out a case in which it's
  needed, the report has a problem for it, and your file doesn't pass.
- If a script is sure to stop itself because of your values, your file doesn't pass. Reporting a value or a
  part of the wrong type, such as `PORT=auto`, or a switch that would be misread, is only tested.
- Every default has its line in the setting's entry. The one exception is an empty default that wasn't
  seen in use, if the same lookup has another that's shown.
- Two defaults that are different written-out texts always count as a conflict. Printing the line that
  says so is only tested. Two that the scripts work out, such as `60*60` and `30*60`, never count as one.
- Every place where the scripts may read more is in the listing and the report, and no command then
  says that all is well.
- With `--run-in`, each use of a path that your values don't rule out is looked for, unless it's excused.
  It's excused if one of its settings has another problem or a `${…}`, or if it's a default that you've
  replaced. Deciding which are excused, and seeing what's on the disk, are only tested.
- If such a path isn't seen to be there, the report has a line for it. If it can't be worked out, the
  report may have another problem instead. A web address is let off, but only where it goes to another
  library. Telling a web address is only tested.
- If a script would raise an uncaught error because such a path is missing, or is a file in place of a
  folder or the reverse, your file doesn't pass. Where the script tests for the path and stops itself,
  that's only tested.
- `--skip` covers a script just if the script is at or below where one of the paths leads, whatever their
  order. That different spellings lead to the same place, and that the covered scripts then drop out, are
  only tested.
- The check prints only its report, which is written from the sheet and the findings. The findings depend
  only on the facts below, and not otherwise on your values. So the report can show that a script refuses
  your value, but it's the same for any two passwords that the scripts only pass on.
  - Which line sets each name, and whether its value is empty or has a `${…}`.
  - Whether a switch's word means yes or no.
  - How each of the scripts' own tests and conversions comes out, whether of a value or of a part of one.
  - Which lines are malformed, repeated or unknown, with the nearest known name.
  - With `--run-in`, whether each path is there, is missing, is of the other kind, is a web address or
    can't be worked out.

**Checked by the compiler:** the only way in which the command writes a file is to create a new one,
and it runs no other program. It only looks for paths with `--run-in`, and then only asks what's at a
path and where a link leads. Unless you name your file as a script, only src/filled.stet and its part
src/computer.stet hold its text, or can name a path from it, and they can't print. package.stet lists the
functions that may be asked about the file, so a new one can't be used until it's added there.

**Checked on every call:** that a new variable in a condition isn't already in use. The proofs rely on it.

**Only tested:**
- Finding the lookups, types, defaults, failures and conditions, and the places where the scripts may
  read more. That includes which links to list, telling a marker from a default, whether an empty
  default is in use, and working out `isinstance`.
- Whether a stop depends on a setting, whether it's certain, and which setting is to blame.
- Which values keep a setting's absence where it can't be followed.
- Whether a script gives up for lack of a setting. Once that's found, it counts as a lookup that fails.
- Finding the uses of paths, working out each path, and looking for it. So is what's made first, whether
  a script carries on or stops without a path, and that each is reported once and in order.
- Which skipped scripts are imported, and which of their code only starting them would run.
- That a setting isn't asked for more often than it's needed.
- Reading your file, and working out what Python would make of each value. A test holds the answers
  about the file to numbers and yes or no. Another swaps each secret for a different one, in generated
  files and scripts, and expects exactly the same output.
- The wording of each line, including a default's value and place, and joining the lines and
  printing them for `list` and `template`.

The scripts in test/ compare the tool with what Python really does:

| Script | What's compared |
|-|-|
| against_python.py | Whether each of 300 generated scripts fails, and whether the check says so |
| with_imports.py | The same, for 120 programs whose scripts import each other |
| types_and_defaults.py | The types, defaults, places, conflicts and refused values of 400 generated scripts |
| own_defaults.py | Which values that a script puts in its own environment are defaults, and their places |
| conditions.py | How each kind of test of a value comes out, on many texts |
| parts.py | Which values can be split and unpacked |
| converted_parts.py | Which values have a part that can't be converted |
| absent.py, empty.py | Which uses of an absent setting, or of an empty default, raise an exception |
| undefined.py | The same, for a variable or an attribute that's only assigned if the setting is set |
| gathering.py | Which files stop a script that sorts, joins, counts or otherwise gathers what's missing |
| unfollowed.py | That a setting is needed if its absence goes through operations that aren't followed, to a stop |
| options.py | Which files stop a script that takes a setting as an option's default |
| replacing.py | That a setting is needed if a `try` that would replace it fails |
| exits.py, dropped_work.py | Which ways of exiting, and of catching an error, leave the work undone |
| giving_up.py | Which ways of ending with 0 leave the work undone |
| callbacks.py, round_trips.py | That a setting is needed if it's a library that calls the function or the method |
| later_turns.py | That it's needed if only a later turn of a loop or a job uses it |
| bystanders.py, namesakes.py | That a test, an unused function or a copy of a module doesn't excuse it |
| readers.py | That each way of reading a setting is found, or else reported |
| positions.py | That a lookup is found in every kind of statement and expression |
| left_out.py | The imports that are listed, the skipped scripts that count, and the files that Python loads |
| paths.py | Whether each of 3,000 scripts fails for lack of a path, on real files and links |
| skipping.py | What's left by 100 choices of skipped paths, in any order and spelling, and by deleting the scripts |
| links.py | The links that are listed, and where they really lead |

When in doubt, the analysis leans toward "required". But it can't see inside libraries, and it may
miss these:
- A library that stops the script, as `flask.abort` does, or that refuses an empty default in a way
  that NOTES.md doesn't list.
- A method that's seen to be called under some condition, and that a library also calls by itself, as
  `Thread.start` calls `run`. Its settings are only asked for under that condition.
- A use that's only reached once some state has changed twice, and an argument that's missing from
  `f(**options)` for lack of a setting.
