# Reviews

## 2027-01-08, at 876c524
I gave the built program about 250 small cases, and ran most of their scripts in Python 3.11 to compare. They
covered common ways of reading and validating settings, `--skip` with imports, links and odd spellings,
`--run-in`, odd settings files, a template piped into the check, saving over a file or a link, and large
inputs. No value from a settings file appeared in any output, and no file was overwritten.

Each script below starts with `import os, sys` and whatever else it uses, and is in a folder `j`. "Passes" means
that `check FILE j` says "found no problems" and exits with 0.

### Bugs, worst first

**1. A setting that goes through an argparse default isn't checked any further.**

    p = argparse.ArgumentParser()
    p.add_argument("--token", default=os.getenv("TOKEN", ""))
    args = p.parse_args()
    if not args.token: p.error("need a token")

An empty file passes, and TOKEN is listed as "Optional." Python stops with 2. TOKEN should be required, by rules
2 and 3 and NOTES.md's line on empty defaults. It's the same with `sys.exit("…")` in place of `p.error`.

With `p.add_argument("--port", type=int, default=os.getenv("PORT", "25"))`, PORT is listed as text, and
`PORT=abc` passes. Python stops with "invalid int value". It should be a whole number, and a problem, since
SPEC.md infers types from conversions. It also passes if the script calls `int(args.port)` itself.

**2. `--skip` drops a script that's imported by `import_module` with a name that the source gives.**
j/old/x.py has `def go(): print(os.environ["T"])`, and j/a.py has one of these:

    importlib.import_module(".x", "old").go()

    NAME = "old.x"
    importlib.import_module(NAME).go()

    for name in ["old.x"]: importlib.import_module(name).go()

With `--skip j/old`, an empty file passes, with "Checked 0 settings". Python raises `KeyError: 'T'`. T should be
asked for, or the line listed as a place that may read more. README.md says that an imported script still counts,
unless its name is "only known at run time", and these names are written out. `import_module("old.x")` does
count. The file also passes if the script is run by `runpy.run_module("old.x", run_name="__main__")`, or loaded
by `spec_from_file_location("x", "j/old/x.py")`.

**3. Other settings that a script stops without are called optional.** With each of these an empty file passes,
and Python exits with 1. By rules 2 and 3 there should be a problem, or by rule 5 a place to look.

    token = next((v for v in (os.getenv("A"), os.getenv("B")) if v), None)
    if not token: sys.exit("set A or B")

    to = json.loads(os.getenv("TO", "[]"))
    if not to: sys.exit("set TO")

    config = types.SimpleNamespace(token=os.getenv("TOKEN", ""))   # or a collections.namedtuple
    if not config.token: sys.exit(1)

    class Config:
        def __init__(self): self.token = os.getenv("TOKEN", "")
    missing = [k for k, v in vars(Config()).items() if not v]
    if missing: sys.exit(missing)

So it is if the script validates empty defaults through `globals()[name]`, or through `dataclasses.fields` and
`getattr`. The same test of a `typing.NamedTuple`'s field is found.

**4. Values that the script's own conversion refuses are passed.** Each should be a problem, since Python raises
an error. README.md's limits are only about counting parts, and `map(int, value.split(":"))` is checked.

| Script | File |
|-|-|
| `h, m = os.environ["SEND_AT"].split(":")`, and then `int(h), int(m)` | `SEND_AT=9:30am` |
| `int(os.environ["SEND_AT"].split(":")[0])` | `SEND_AT=9am` |
| `Mode(os.getenv("MODE", "a"))`, where `Mode` is the script's own `enum.Enum` of "a" and "b" | `MODE=zz` |
| `hour = int(os.getenv("HOUR", "9"))`, and then `if hour not in range(24): sys.exit("bad hour")` | `HOUR=25` |

**5. One short script that collects its errors stops the whole command.** With each `#` line written out for
`i` from 0 to 8, j/a.py has 30 lines:

    USE_i = os.getenv("USE_i") == "1"                   # nine of these
    KEY_i = os.getenv("KEY_i")                          # then nine of these
    errors = []
    if USE_i and not KEY_i: errors.append("KEY_i")      # then nine of these
    if errors: sys.exit(", ".join(errors))

j/b.py reads `os.environ["TOKEN"]`. `list j` exits with 2, and says only "the scripts have too many paths to
follow, so try fewer at a time". It names no script, lists nothing, and says the same of j/a.py alone. Each KEY_i
should be required when its USE_i is "1", as it is with eight. At the least, NOTES.md says that such a script "is
reported, and the others are still read", which is what happens with twelve. Ten fail as nine do.

**6. A text that's built from optional settings takes minutes.**

    body = "Dear foster"
    if os.getenv("LINE_i"): body += os.getenv("LINE_i")   # one for each i
    print(body)

`list` takes 0.8 s with 8 such lines, 9 s with 10, 39 s with 16 and 131 s with 30. With 15 that are added by
f-strings and then sent by `smtplib`, it takes 33 s. It should take seconds: 25 that are appended to a list and
joined take under 2 s.

**7. A setting whose text is printed is taken for a flag, and a good file is refused.**

    room = os.getenv("ROOM")
    if room: print(f"Come to room {room}")

`ROOM=0` gets "Problem: line 1: ROOM is turned on by any value at all. To turn it off, remove the line.", and
exit code 1. Python prints "Come to room 0". ROOM should be text, and the file should pass.

### For the owner to decide
I saw each of these. README.md or NOTES.md names the first group as limits, but in each the file passes, and the
script then fails or leaves its work undone.
- A skipped script that another runs by `subprocess`, or imports by a name that's made from a setting.
- Your own module in a folder that you didn't name, or behind a link called `lib.old`. So too a neighbor called
  secrets.py, if you name the script and not its folder.
- A script that gives up by returning from a function called `run`, by sleeping before `sys.exit()`, or by
  `if token: send(token)` with an `else` that only prints. So too `flask.abort`, which I didn't run in Python.
- `parts = value.split(":")` and then `a, b = parts`, for a value with one part.
- A `Thread`'s `run` that's also called directly under a switch, and an argument missing from `f(**options)`.
- With `--run-in`, there's no word of a missing path that's only tested, as in `if not exists(p): sys.exit("…")`,
  that's a thread's argument, or that goes to `Image.open`. There's only a warning if the script tests for it and
  stops before `pandas.read_csv(p)`, or if a handler around the whole job only prints.

These ask for more than the scripts need, so a file that works may never pass:
- A skipped old/email.py still counts if a script has `import email`, though Python loads its own module. So does a
  skipped script that's only imported in another skipped script's `__main__` block. An unskipped helper's
  settings are also still asked for when only skipped scripts call it.
- `if "sms" in os.getenv("CHANNELS", "email").split(",")` requires the SMS settings for `CHANNELS=email`. A test of
  an `Enum` member, or of `value.lower()[0] == "y"`, requires them always.
- `if value.count(":") == 1` doesn't excuse a value from the split that it guards.

And no page names these:
- Two defaults that the scripts work out never conflict. `os.getenv("WAIT", 60*60)` and `os.getenv("WAIT", 30*60)`
  are both shown as "a value that the script works out", with no word of a conflict. So are `Path("a")` and
  `Path("b")`.
- With `--run-in`, `REPORT=report.txt` passes where the script calls `os.makedirs(os.path.dirname(report))` before it
  writes, though Python fails on the empty folder name. So does a missing file for `argparse.FileType("r")`.
- A folder's `REMIND.PY`, or a `remind.cgi` with a Python `#!` line, is left out without a word.
