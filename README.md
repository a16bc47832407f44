# Settings sheet

This program helps you set up Python scripts that someone else wrote. Such scripts often take their settings,
such as a mail server or a password, from environment variables, and nothing says which ones they need. It was
made for an animal rescue whose reminder scripts had to move to a new computer after their author had left. You
don't have to know Python to use it.

It finds the settings that the scripts read, and writes a template for you to fill in. The template gives each
setting's type and defaults, and says whether it's required, optional, or required only when other settings are
enabled. The program then checks your copy. It never runs the scripts, never overwrites a file, and never shows a
value from your file.

## Set up your scripts

You need Stet, Python 3.11 or later, and a C compiler. Run `stet build` in this folder. That writes the program
to `tmp/main`, which needs the folder `tmp/main.foreign` beside it.

These steps use the scripts in example/rescue. For your own, name any number of scripts, or folders to search.

**1. Write the template.**

    $ tmp/main template example/rescue --out tmp/foster.env

It has an entry like this for each setting. To only read the entries, use `tmp/main list example/rescue`.

    # Type: a whole number.
    # Optional.
    # Default: "587" at example/rescue/config.py:21.
    # Default: 25 at example/rescue/digest.py:9.
    # These defaults conflict, so it's best to set a value.
    # Read at example/rescue/config.py:21, example/rescue/digest.py:9.
    #SMTP_PORT=

**2. Ask what's missing.**

    $ tmp/main check tmp/foster.env example/rescue
    Problem: line 10: FOSTER_SHEET needs a value. Without it, example/rescue/config.py:8 stops with an error.
    Problem: line 15: SMTP_HOST needs a value. Without it, example/rescue/config.py:8 stops with an error.
    Checked 10 settings, and found 2 problems.

**3. Fill it in.** You'd usually do that in an editor. These commands fill in the two required settings, and
turn on text messages. The check then asks for one more setting, which only text messages need.

    $ sed -i.bak -e 's/^FOSTER_SHEET=/&fosters.csv/' -e 's/^SMTP_HOST=/&mail.example.org/' tmp/foster.env
    $ echo SMS_ENABLED=yes >> tmp/foster.env
    $ tmp/main check tmp/foster.env example/rescue
    Problem: SMS_TOKEN needs a value, given what you chose for DRY_RUN and SMS_ENABLED. Without it, example/rescue/remind.py:20 passes on None.
    Checked 10 settings, and found 1 problem.

**4. Check again until the file passes.**

    $ echo SMS_TOKEN=hunter2 >> tmp/foster.env
    $ tmp/main check tmp/foster.env example/rescue
    Checked 10 settings, and found no problems.

**5. See that the files are on this computer.** If you give `--run-in` the folder in which the scripts will be
started, the check also looks for each path that comes from a setting.

    $ tmp/main check tmp/foster.env example/rescue --run-in tmp
    Problem: line 10: FOSTER_SHEET should be an existing file, for example/rescue/digest.py:5.
    Checked 10 settings, and found 1 problem.
    $ echo animal,visit,email,phone > tmp/fosters.csv
    $ tmp/main check tmp/foster.env example/rescue --run-in tmp
    Checked 10 settings, and found no problems.

A file that passes is good evidence, but it's no guarantee, so read [the limits](#limits) too.

| Exit code | Meaning |
|-|-|
| 0 | All is well, though there may be warnings. |
| 1 | The settings file has problems. |
| 2 | The command couldn't be carried out. |
| 3 | The scripts may read more settings than were found. The output says where to look. |

### If the scripts may read more

The program reads only what you name, so name the scripts' folder if you can. If you name a script as a file,
and it isn't also found in a folder that you name, the program lists each line of it that imports something
that's neither among the scripts nor in Python's standard library.

A link in a folder that you name isn't followed. If it leads to a folder, it's listed until you name it too. It
isn't listed if it leads to a file or to a folder that's searched anyway, or if its name is one that's ignored,
such as `venv`.

### Skip the scripts that you never start

Give any command `--skip PATH`, as often as you like, where PATH is a script or a folder of them, as in
`tmp/main list example/rescue --skip example/rescue/digest.py`.

Their settings, defaults, paths and complaints drop out, and nothing is printed about that. A name in your
file that only they read gets the warning for an unknown name. PATH starts at the current folder, and its
spelling doesn't matter, but `jobs/old` doesn't cover `jobs/old.py` or `jobs/older`. If it covers none of the
scripts that were found, or no script is left, the command exits with 2.

A skipped script still counts if one of your other scripts imports it, since it then runs. So does all that it
imports in turn. Only its `if __name__ == "__main__"` block drops out, with the functions that nothing else
leads to.

### What `--run-in` looks for

A relative path starts at the folder that you give, or where the script has gone by `os.chdir`. A leading `~` is
your home folder only if the script expands it. Links are followed, and a path that can't be looked at counts as
missing. These uses are recognized:

| What's needed | Uses |
|-|-|
| An existing file | `open` for reading, or in a mode that isn't known, and the same in `io`, `codecs`, `gzip`, `bz2`, `lzma`, `tarfile`, `ZipFile` and `Path`; `read_text`, `read_bytes`, `ElementTree.parse`, `fileConfig` and `ConfigParser.read`; what `shutil.copy`, `copy2` or `copyfile` copies; what's moved or renamed, which may be a folder |
| An existing folder | `os.listdir`, `scandir`, `walk` and `chdir`; `iterdir`, `glob`, `rglob` and a Path's `walk`; the part of a `glob.glob` pattern before its wildcard; what `copytree` copies; `cwd=` in `subprocess` |
| A file in an existing folder | Those ways of opening, to write or append; `write_text`, `write_bytes` and `touch`; `sqlite3.connect`, `shelve.open` and `dbm.open`; `basicConfig` and logging's file handlers; where something is copied, moved, renamed or saved by `urlretrieve` |

A path is followed through `os.path.join`, `Path`, `/`, `+`, f-strings, `expanduser`, `abspath`, `resolve`
and tidying such as `strip`, and through an argparse option's default. Written-out names are judged with
the value. If a name is only known at run time, the part before it has to be a folder. A folder that the
script is sure to make first, by `makedirs` or `mkdir`, counts as there, and so does a file that it writes
first. A path that can't be worked out gets a warning that it wasn't looked for.

A missing path is only a warning if the script may get by without it:
- It tests for the path, by `exists`, `isfile`, `isdir`, `os.access` or a Path's like of those, or catches
  the error, and carries on. If it's then sure to stop or give up, that's a problem. So it is if the script
  insists on a path that its use doesn't need, such as a database that must exist.
- The value goes to another library by a keyword with "file" or "path" in it.
- It's the first argument of a library's function whose name starts with `read_` or `load_`, or has "file"
  in it, as in `pandas.read_csv(sheet)`.

Those last two are also problems if the script tests for the path and stops. A value with `://` in it is a web
address, and gets neither of their warnings.

### How a setting is judged

The program follows values through helpers, classes, lists, dictionaries and imports. A setting is optional
only if every lookup of it can cope with its absence, and when in doubt the program leans toward "required".
These are the main rules, and NOTES.md has the finer ones.

**A setting is required if a script gives up without it.** That means that its absence makes the script do
nothing more than print or log, and then end, where it would otherwise use the value. Ending is `sys.exit`,
`exit`, `quit` or raising `SystemExit`, with no code or 0, or returning from a function named `main`. A setting
stays optional if it's only ever tested, or if it has a default that isn't empty. No value in your file is
refused for making a script end with 0.

**It's also required if Python works out a value from its absence, and a test of that value can stop the script
or make it give up,** as in `if missing[:3]: sys.exit(1)`. The program follows the usual ways of gathering
what's missing, such as `sort`, `join`, `sum`, `&=` and `zip`, and this rule is for the rest. It covers Python's
operators, its built-in functions, the methods of its text and collections, generators, and the parts of its
library that only compute, such as `itertools`, `collections`, `re`, `json` and `urllib.parse`. The value may
come from an empty default, from a True, a False or a count that depends on whether the setting is there, or
from a list that does. Printing it, or stopping because a request or other work failed, leaves the setting
optional.

**A value has to have the parts that a script expects.** If it's split at a written-out separator and unpacked
straight into a fixed number of names, as in `host, port = value.split(":")`, it has to have that many parts. A
limit on the splits counts as it does in Python. A part that's unpacked into a name, or taken by a written-out
index, has to suit what it's converted to. That goes for `split`, `rsplit`, `partition` and `rpartition`, and
it doesn't change the setting's type. Tests of a part, of `len(parts)` and of `":" in value` are understood.

**A script is taken to be started with no arguments.** So if a setting is an argparse option's default, by
`add_argument` or `set_defaults`, all that the script does with the option counts for the setting. The option's
`type` counts as a conversion at the option's line. A default of `None` is still required.

**A default is whatever takes an absent setting's place.** If a variable, or a helper's result, is made from a
setting's value when that's set, and is something else when it's absent, that something is a default, as
"fosters.csv" is in `Path(value) if value else "fosters.csv"`. It's shown at the call that names the setting, or
else at the line of its `if` or `try`. One such as `ZoneInfo("UTC")` is "a value that the script works out". A
helper's `True` or `False` counts as made from the value if the value's words decide which it is. What a script
puts in its own environment for an absent setting is a default too, but not what it puts there regardless.

These aren't defaults: `None`, a marker for "no default", anything after a stop, an early `return False` from a
function that otherwise does its work and returns `True`, and a value that's only picked by testing the setting,
as in `"test.csv" if mode == "test" else "real.csv"`. Nor is a result that only serves as the exit code, such as
the 1 that `main` returns early under `sys.exit(main())`.

## What is proved, and what is only tested

Python's `ast` module parses the scripts, in a sandbox, and never sees your settings file
(src/syntax.py). The rest is Stet: src/walk follows the scripts, src/infer.stet draws up the sheet,
and src/review.stet checks a file against it. src/skips.stet says which scripts are skipped. For
`--run-in`, the scripts get a second walk, and src/survey.stet has src/computer.stet look for the paths
that it finds.

The proofs start from what src/walk found, and end at the lines of the output. They cover the runs that
finish. **Finding things in the scripts is only tested,** so if a lookup, a failure or a default is
missed there, no proof brings it back. The limits below have the cases that are known to be missed. Reading
your file is also only tested, and so is the last step from the command's verdict to its exit code.

**These are proved,** of whatever was found:
- Every setting that's looked up has its entry in the listing, and a line for its value in the template.
- If a lookup fails or a script stops for lack of a setting, the sheet says that the setting is needed in
  that case. A setting is described as "Optional." just if the sheet has no such case.
- If a setting is absent or left blank, and your other values don't rule out a case in which it's
  needed, the report has a problem for it, and your file doesn't pass.
- If a script is sure to stop itself because of your values, your file doesn't pass. Reporting a value or a
  part of the wrong type, such as `PORT=auto`, or a switch that would be misread, is only tested.
- Every default has its line in the setting's entry. The one exception is an empty default that wasn't
  seen in use, if the same lookup has another that's shown.
- Two defaults that are different written-out texts always count as a conflict. Printing the line that
  says so is only tested. Two that the scripts work out, such as `60*60` and `30*60`, never count as one.
- Every place where the scripts may read more is in the listing and the report, and no command then
  says that all is well.
- With `--run-in`, each use of a path that your values don't rule out is looked for, unless it's excused.
  It's excused if one of its settings has another problem or a `${…}`, or if it's a default that you've
  replaced. Deciding which are excused, and seeing what's on the disk, are only tested.
- If such a path isn't seen to be there, the report has a line for it. If it can't be worked out, the
  report may have another problem instead. A web address is let off, but only where it goes to another
  library. Telling a web address is only tested.
- If a script would raise an uncaught error because such a path is missing, or is a file in place of a
  folder or the reverse, your file doesn't pass. Where the script tests for the path and stops itself,
  that's only tested.
- `--skip` covers a script just if the script is at or below where one of the paths leads, whatever their
  order. That different spellings lead to the same place, and that the covered scripts then drop out, are
  only tested.
- The check prints only its report, which is written from the sheet and the findings. The findings depend
  only on the facts below, and not otherwise on your values. So the report can show that a script refuses
  your value, but it's the same for any two passwords that the scripts only pass on.
  - Which line sets each name, and whether its value is empty or has a `${…}`.
  - Whether a switch's word means yes or no.
  - How each of the scripts' own tests and conversions comes out, whether of a value or of a part of one.
  - Which lines are malformed, repeated or unknown, with the nearest known name.
  - With `--run-in`, whether each path is there, is missing, is of the other kind, is a web address or
    can't be worked out.

**The compiler checks** that the only way in which the command writes a file is to create a new one,
and that it runs no other program. It only looks for paths with `--run-in`, and then only asks what's at a
path and where a link leads. Unless you name your file as a script, only src/filled.stet and its part
src/computer.stet hold its text, or can name a path from it, and they can't print. package.stet lists the
functions that may be asked about the file, so a new one can't be used until it's added there.

**One rule is checked on every call:** a new variable in a condition isn't already in use. The proofs rely on it.

**These are only tested:**
- Finding the lookups, types, defaults, failures and conditions, and the places where the scripts may
  read more. That includes which links to list, telling a marker from a default, whether an empty
  default is in use, and working out `isinstance`.
- Whether a stop depends on a setting, whether it's certain, and which setting is to blame.
- Which values keep a setting's absence where it can't be followed.
- Whether a script gives up for lack of a setting. Once that's found, it counts as a lookup that fails.
- Finding the uses of paths, working out each path, and looking for it. So is what's made first, whether
  a script carries on or stops without a path, and that each is reported once and in order.
- Which skipped scripts are imported, and which of their code only starting them would run.
- That a setting isn't asked for more often than it's needed.
- Reading your file, and working out what Python would make of each value. A test holds the answers
  about the file to numbers and yes or no. Another swaps each secret for a different one, in generated
  files and scripts, and expects exactly the same output.
- The wording of each line, including a default's value and place, and joining the lines and
  printing them for `list` and `template`.

`stet prove` runs the proofs, and `stet test --scripts` runs the tests. Of the scripts in test/, readme.py runs
this page's example, run.sh tries large inputs, and these compare the tool with what Python really does. Those
that draw random cases draw others if you set `SEED`.

| Script | What's compared |
|-|-|
| against_python.py | Whether each of 300 generated scripts fails, and whether the check says so |
| with_imports.py | The same, for 120 programs whose scripts import each other |
| types_and_defaults.py | The types, defaults, places, conflicts and refused values of 400 generated scripts |
| own_defaults.py | Which values that a script puts in its own environment are defaults, and their places |
| conditions.py | How each kind of test of a value comes out, on many texts |
| parts.py | Which values can be split and unpacked |
| converted_parts.py | Which values have a part that can't be converted |
| absent.py, empty.py | Which uses of an absent setting, or of an empty default, raise an exception |
| undefined.py | The same, for a variable or an attribute that's only assigned if the setting is set |
| gathering.py | Which files stop a script that sorts, joins, counts or otherwise gathers what's missing |
| unfollowed.py | That a setting is needed if its absence goes through operations that aren't followed, to a stop |
| options.py | Which files stop a script that takes a setting as an option's default |
| replacing.py | That a setting is needed if a `try` that would replace it fails |
| exits.py, dropped_work.py | Which ways of exiting, and of catching an error, leave the work undone |
| giving_up.py | Which ways of ending with 0 leave the work undone |
| callbacks.py, round_trips.py | That a setting is needed if it's a library that calls the function or the method |
| later_turns.py | That it's needed if only a later turn of a loop or a job uses it |
| bystanders.py, namesakes.py | That a test, an unused function or a copy of a module doesn't excuse it |
| readers.py | That each way of reading a setting is found, or else reported |
| positions.py | That a lookup is found in every kind of statement and expression |
| left_out.py | The imports that are listed, the skipped scripts that count, and the files that Python loads |
| paths.py | Whether each of 3,000 scripts fails for lack of a path, on real files and links |
| skipping.py | What's left by 100 choices of skipped paths, in any order and spelling, and by deleting the scripts |
| links.py | The links that are listed, and where they really lead |

## Limits

### A file may pass, and a script then fail

**Some settings aren't found.**
- Only Python scripts are read, so a shell script's settings aren't found, nor those that a library reads by itself.
- `os.system("backup $DB")` is neither a lookup nor a place to look.
- A folder's `REMIND.PY`, or a `remind.cgi` with a Python `#!` line, is left out without a word.
- A script that reads a settings file line by line into its own dictionary has no settings, so any file passes.
- If a demo imports a helper that fakes a setting, and then imports your script, that setting is hidden.
- In a script that's found in a folder, an unknown import is taken for a library. If it's your own code from
  another folder, nothing says so, and you have to name that folder too.
- If you name a script and not its folder, a neighbor with the name of a standard module, such as `secrets.py`,
  is missed. So is one with the same name as a script that you named in another folder, and a package's
  `__init__.py` if you named the module that's imported from it.
- For a script that's named like that, `import_module` and `__import__` count only if the name is written out in
  the call, and code that's run as another program doesn't count.
- If a link leads outside all that you named, or to nothing, only a name with no dot counts as a folder's. So a
  link to a folder that's called `lib.old` is missed.
- A skipped script drops out even if it's run as another program, by `runpy` or by `spec_from_file_location`. So
  it does if `import_module` is given a relative name, or one that isn't written out in the call. Don't skip
  such a script.

**Some settings are called optional, though a script needs them.**
- A library may stop the script, as `flask.abort` does, or refuse an empty default in a way that NOTES.md
  doesn't list.
- A marker is taken for a default if it's made in the parameter list and tested by `isinstance`, or if its
  `__bool__` is false and it's tested by `not`.
- A script that another imports, and that has no `"__main__"` test, only counts when it's imported, even if you
  also start it yourself.
- If a method is seen to be called under some condition, its settings are only asked for then, even if a library
  also calls it, as `Thread.start` calls `run`.
- A use may be missed if it's only reached once some state has changed twice, and so may an argument that's
  missing from `f(**options)` for lack of a setting.
- In a class with two bases, a test of an empty default is missed if Python picks the second base's method.
- Opening a part of an empty default isn't seen to fail, as in `open(os.getenv("A", "").split(":")[0])`.
- A setting isn't followed through an option of click or optparse.

**A script isn't always seen to give up.**
- If it may call a library on its way out, if only to sleep or to close a file, it's taken to do the job another
  way. Printing and logging are known by name, such as `print`, `log` and `error`, and so are a few helpers, such
  as `join` and `now`.
- It isn't giving up to end at the same place either way, as after `if token: send(token)`, even if an `else`
  prints a complaint.
- It isn't giving up to return from a function that isn't named `main`, even under `sys.exit(run())`.
- If it also ends for some words, as in `if not token or token == "changeme"`, anything that it has put in the
  setting's place earlier, if only to print it, is taken for the default that it's testing.
- `TOKEN=''` fills in a required setting, even if the script then prints "no token" and ends with 0.

**An absence can be lost where a value isn't followed.** The setting is called optional in these cases:
- Another library makes something of the value, as in `validators.url(url)` or `Path(folder).name`. That's taken
  for the outcome of work, and so is what's worked out together with it, as in `rows + extra[:3]`.
- The stop also takes something later that the program can't know, as in `if missing[:3] and not quiet()`. A
  count that's kept in a loop over unknown items is like that.
- The exit code is unknown, so it may be 0, as in `sys.exit(report(missing))` if `report` is a library's, or in
  `while missing: sys.exit(missing.pop())`.
- The setting has a default that isn't empty, or its empty default is first joined to other text.
- It's the fallback for something unknown, as in `args.token or os.getenv("TOKEN", "")`, and the script
  gathers its absence in one list with the failures of its work.
- A library hands it to one of the script's functions, other than by `args=`, `kwargs=`, `partial`, `submit`,
  `register` or `do`.
- It's put in a library's object, and read back under another name or by another method.

**Some wrong values aren't refused.**
- A value isn't checked against the script's own `Enum`, `in range(24)`, a regular expression or `strptime`, nor
  by a test that comes after arithmetic or compares two settings.
- A conversion is missed if it's `type(default)(value)`, is in a property's setter, or comes after a `yield`.
- `DAYS=5` passes if the script forgets to convert it, as in `os.getenv("DAYS", 3) > 2`.
- A blank part of a list isn't converted, so `DAYS=1,2,` passes even if the script calls `int` on every part.
- A value isn't reported for having no part at an index, as with `SEND_AT=9` for `int(value.split(":")[1])`.
- Parts aren't counted if the split is at any whitespace, or is of each item of a list, or if they first go
  through a variable, a `return` or a conversion.
- A part isn't followed through a slice or a comprehension, as in `h, m = value.split(":")[:2]`.
- The keywords of `split` only count for the number of parts. Otherwise `split(sep=",")` is taken to split at
  spaces, and `maxsplit=` is ignored, so a wrong part may pass, or a good list be refused.

**`--run-in` doesn't tell you of every missing path.**
- It misses a path that goes by position to a library's function with any other name, as in `Image.open(photo)`
  or `joblib.load(model)`, or that isn't its first argument, or that goes by another keyword, such as `io=`.
- It misses one that's only tested, removed, made or asked for its size, even if the script stops without it.
- It misses one that a library hands back later, as a thread does its arguments, or as an item in a loop.
- It misses a file for `argparse.FileType`, and a written-out path that no setting is part of.
- `REPORT=report.txt` passes where `os.makedirs(os.path.dirname(report))` fails on the empty folder name.
- Permissions aren't judged.
- A handler around the whole job that only prints or logs is carrying on, so each path in it is only a warning.
- You're only warned that a path wasn't looked for if it's a default that isn't written out, a relative path
  that's joined to something unknown such as `__file__`, one that has been through `parent`, `with_suffix` or a
  library, or each item of a list. So you are for a relative path after a move to an unknown folder, a
  `contextlib.chdir` or more than five moves.

### A file that works may not pass

**You may be asked for a setting that you don't need.**
- An extra that `main` skips by returning is required, as in `if not hook: return` after the real work.
- So is a setting whose absence only ends the script together with something that the program can't know,
  as in `if not token and not options.dry_run: return`.
- If a script gives up, a default doesn't excuse the setting where the script tests the bare value, or where the
  default is `0` or `False` and the script only tests whether there's a value.
- Handing a switch's text to a library, even to match a pattern, counts as using it.
- Where a value isn't followed, it isn't known which way a test goes. So `if cc.count("@") > 1: sys.exit(1)`
  requires CC, if its default is "". Every such setting that went into the value is required, even if the script
  only tests one of them, or only needs one, as in `next(v for v in (a, b) if v)`.
- Some switches aren't understood, so their settings are asked for even when they're off. That's so of
  `"sms" in value.split(",")`, `value.lower()[0] == "y"`, `json.loads(value)` and a test of an `Enum` member.
- An option that isn't from a setting may be anything, so what only `--sms` would need is still asked for.
  Options of the same name in one program's parsers are each taken to be meant.

**A good value may be refused.**
- A setting that's only tested and printed is taken for a flag, so `ROOM=0` is refused for `if room: print(room)`.
- One that's only printed and compared with a word such as "1", "0", "F" or "no" is taken for a switch. So even
  its own default may be refused, as `DAYS=3` is for `"day" if days == "1" else "days"`.
- A value is refused if the first of two conversions fails, as `1.5` is where a script tries `int` and then `float`.
- `value.count(":") == 1` isn't understood, so a value that it would keep away from a split is still refused. Nor
  is a test of a part understood within each item of a list.

**`--skip` may leave more than you expect.**
- A helper that only skipped scripts use has to be skipped too.
- An imported script's classes and decorated functions always count. So do its other functions, if any script
  has an attribute of that name, gives a module to a library, or uses `import *`, `getattr`, `globals` or the like.
- An import counts even if it never runs, as in a skipped script's `__main__` block, and `from package import *`
  counts each script in the package.
- If there's no script of that name around the importer, each one elsewhere may be meant. So a skipped
  `old/twilio.py` or `old/email.py` counts if you import the library of that name. Renaming it clears that.
- A link below a skipped folder is still listed if your other scripts have its name in an import or in a
  written-out path. If they do, so is a link that leads to skipped scripts.

**`--run-in` may report a path that the script wouldn't miss.**
- What another script, a library or a program makes first doesn't count as there. Nor does what the script
  makes under a test that the program can't know, even if the same test guards the use.
- A test of one path doesn't excuse another, as in `open(a if exists(a) else b)` when only `b` is missing.
- After `if isdir(work): os.chdir(work)`, a relative path has to be in both folders.
- Another library's function is judged by its name alone. So you may be warned of a value that isn't a path,
  as in `read_sql(query)` or `set_profile(name)`, or of a file that's yet to be written, as in `to_file(report)`.
- The warning that a path wasn't looked for may name a setting that only had a hand in a file's name.

**A place may be listed where the scripts read no more.**
- If you name a script and not its folder, an installed library such as `requests` is listed, as is an import
  that never runs. Naming the folder clears both.
- A link to a file that's called `LICENSE` is listed, if that's missing or outside all that you named.
- Python's syntax and standard library are those of the Python that built the program. So a script with newer
  syntax "isn't valid Python 3", and nothing says that a newer Python would help.
- "So the script was skipped", said of one that isn't Python 3, doesn't come from `--skip`.

### Some scripts are too much to follow

- A script with too many paths to follow is listed as a place where the scripts may read more, and the others
  are still read. Nine switches that each add a missing key to one list of errors are enough for that, and so is
  a package the size of Python's asyncio.
- But if it's too much to work out which settings a stop is for, the whole command ends with 2, lists nothing and
  names no script. That happens if 20 settings are tested at once, as in one `all(…)`. You can `--skip` that
  script to check the rest.
- If ten optional settings each add to one text, a command takes about ten seconds, and more can take minutes.
- Thirty settings that are all read first, and that each have their own way of giving up, take about 20 seconds.
- `--skip` and `--run-in` can each double the time that a command takes. With `--run-in`, a script that's near
  the limit may go over it.

### Some defaults are shown wrongly

**You aren't shown these.**
- Two defaults that the scripts work out, such as `60*60` and `30*60`, are never said to conflict.
- A list, a dictionary or an object that's changed in place when the setting is set, as in
  `if extra: admins.append(extra)`, is the same thing either way, so it isn't a default. Nor is a
  library's object known to hold the value after a call such as `parser.read(value)`.
- What a library makes of an empty default isn't known, so `expanduser(os.getenv("A", "")) or "x"` only
  shows the "".
- In `if value == "1": return True` and then `return False`, an absent setting is just one more word
  that isn't "1". That `False` is only picked by the test.
- Words decide a `True` or `False` through comparisons, text's own methods and regular expressions. If
  another library is asked about them, its answer is taken for the outcome of work.

**You may be shown a default, and a conflict, that the author wouldn't call one.**
- The result of work counts as made from the value. So the 0 in `return send_all(host) if host else 0`
  is a default. That's still so if the result is printed as well as being the exit code, if it only picks
  the code, as in `sys.exit(0 if main() else 1)`, or if nothing exits with it.
- So is what a variable held before, if it's used again or added to, as in `if name: subject += name`.
- Each variable counts by itself. If each branch assigns `host` and then `server = connect(host)`, there
  are two defaults.
- The "" in `os.getenv("A", "")` is left out if it's only a step on the way to another default. But it's
  shown too if the script uses it, or if the value goes through a library that might do work with it. So
  a function that returns `False` for a blank address, and otherwise how its request went, shows both.
- Looking the value up, as in `LEVELS[value]`, counts as converting it.
