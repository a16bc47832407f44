# Reviews
These have been mended since: the first review's bugs 1 and 3, and the first two rows of its bug 4; the second
review's bugs 1 to 3, and the two rows of its bug 8 in which the file is empty.

## 2027-01-08, at 876c524
I gave the built program about 250 small cases, and ran most of their scripts in Python 3.11 to compare. They
covered common ways of reading and validating settings, `--skip` with imports, links and odd spellings,
`--run-in`, odd settings files, a template piped into the check, saving over a file or a link, and large
inputs. No value from a settings file appeared in any output, and no file was overwritten.

Each script below starts with `import os, sys` and whatever else it uses, and is in a folder `j`. "Passes" means
that `check FILE j` says "found no problems" and exits with 0.

### Bugs, worst first

**1. A setting that goes through an argparse default isn't checked any further.**

    p = argparse.ArgumentParser()
    p.add_argument("--token", default=os.getenv("TOKEN", ""))
    args = p.parse_args()
    if not args.token: p.error("need a token")

An empty file passes, and TOKEN is listed as "Optional." Python stops with 2. TOKEN should be required, by rules
2 and 3 and NOTES.md's line on empty defaults. It's the same with `sys.exit("…")` in place of `p.error`.

With `p.add_argument("--port", type=int, default=os.getenv("PORT", "25"))`, PORT is listed as text, and
`PORT=abc` passes. Python stops with "invalid int value". It should be a whole number, and a problem, since
SPEC.md infers types from conversions. It also passes if the script calls `int(args.port)` itself.

**2. `--skip` drops a script that's imported by `import_module` with a name that the source gives.**
j/old/x.py has `def go(): print(os.environ["T"])`, and j/a.py has one of these:

    importlib.import_module(".x", "old").go()

    NAME = "old.x"
    importlib.import_module(NAME).go()

    for name in ["old.x"]: importlib.import_module(name).go()

With `--skip j/old`, an empty file passes, with "Checked 0 settings". Python raises `KeyError: 'T'`. T should be
asked for, or the line listed as a place that may read more. README.md says that an imported script still counts,
unless its name is "only known at run time", and these names are written out. `import_module("old.x")` does
count. The file also passes if the script is run by `runpy.run_module("old.x", run_name="__main__")`, or loaded
by `spec_from_file_location("x", "j/old/x.py")`.

**3. Other settings that a script stops without are called optional.** With each of these an empty file passes,
and Python exits with 1. By rules 2 and 3 there should be a problem, or by rule 5 a place to look.

    token = next((v for v in (os.getenv("A"), os.getenv("B")) if v), None)
    if not token: sys.exit("set A or B")

    to = json.loads(os.getenv("TO", "[]"))
    if not to: sys.exit("set TO")

    config = types.SimpleNamespace(token=os.getenv("TOKEN", ""))   # or a collections.namedtuple
    if not config.token: sys.exit(1)

    class Config:
        def __init__(self): self.token = os.getenv("TOKEN", "")
    missing = [k for k, v in vars(Config()).items() if not v]
    if missing: sys.exit(missing)

So it is if the script validates empty defaults through `globals()[name]`, or through `dataclasses.fields` and
`getattr`. The same test of a `typing.NamedTuple`'s field is found.

**4. Values that the script's own conversion refuses are passed.** Each should be a problem, since Python raises
an error. README.md's limits are only about counting parts, and `map(int, value.split(":"))` is checked.

| Script | File |
|-|-|
| `h, m = os.environ["SEND_AT"].split(":")`, and then `int(h), int(m)` | `SEND_AT=9:30am` |
| `int(os.environ["SEND_AT"].split(":")[0])` | `SEND_AT=9am` |
| `Mode(os.getenv("MODE", "a"))`, where `Mode` is the script's own `enum.Enum` of "a" and "b" | `MODE=zz` |
| `hour = int(os.getenv("HOUR", "9"))`, and then `if hour not in range(24): sys.exit("bad hour")` | `HOUR=25` |

**5. One short script that collects its errors stops the whole command.** With each `#` line written out for
`i` from 0 to 8, j/a.py has 30 lines:

    USE_i = os.getenv("USE_i") == "1"                   # nine of these
    KEY_i = os.getenv("KEY_i")                          # then nine of these
    errors = []
    if USE_i and not KEY_i: errors.append("KEY_i")      # then nine of these
    if errors: sys.exit(", ".join(errors))

j/b.py reads `os.environ["TOKEN"]`. `list j` exits with 2, and says only "the scripts have too many paths to
follow, so try fewer at a time". It names no script, lists nothing, and says the same of j/a.py alone. Each KEY_i
should be required when its USE_i is "1", as it is with eight. At the least, NOTES.md says that such a script "is
reported, and the others are still read", which is what happens with twelve. Ten fail as nine do.

**6. A text that's built from optional settings takes minutes.**

    body = "Dear foster"
    if os.getenv("LINE_i"): body += os.getenv("LINE_i")   # one for each i
    print(body)

`list` takes 0.8 s with 8 such lines, 9 s with 10, 39 s with 16 and 131 s with 30. With 15 that are added by
f-strings and then sent by `smtplib`, it takes 33 s. It should take seconds: 25 that are appended to a list and
joined take under 2 s.

**7. A setting whose text is printed is taken for a flag, and a good file is refused.**

    room = os.getenv("ROOM")
    if room: print(f"Come to room {room}")

`ROOM=0` gets "Problem: line 1: ROOM is turned on by any value at all. To turn it off, remove the line.", and
exit code 1. Python prints "Come to room 0". ROOM should be text, and the file should pass.

### For the owner to decide
I saw each of these. README.md or NOTES.md names the first group as limits, but in each the file passes, and the
script then fails or leaves its work undone.
- A skipped script that another runs by `subprocess`, or imports by a name that's made from a setting.
- Your own module in a folder that you didn't name, or behind a link called `lib.old`. So too a neighbor called
  secrets.py, if you name the script and not its folder.
- A script that gives up by returning from a function called `run`, by sleeping before `sys.exit()`, or by
  `if token: send(token)` with an `else` that only prints. So too `flask.abort`, which I didn't run in Python.
- `parts = value.split(":")` and then `a, b = parts`, for a value with one part.
- A `Thread`'s `run` that's also called directly under a switch, and an argument missing from `f(**options)`.
- With `--run-in`, there's no word of a missing path that's only tested, as in `if not exists(p): sys.exit("…")`,
  that's a thread's argument, or that goes to `Image.open`. There's only a warning if the script tests for it and
  stops before `pandas.read_csv(p)`, or if a handler around the whole job only prints.

These ask for more than the scripts need, so a file that works may never pass:
- A skipped old/email.py still counts if a script has `import email`, though Python loads its own module. So does a
  skipped script that's only imported in another skipped script's `__main__` block. An unskipped helper's
  settings are also still asked for when only skipped scripts call it.
- `if "sms" in os.getenv("CHANNELS", "email").split(",")` requires the SMS settings for `CHANNELS=email`. A test of
  an `Enum` member, or of `value.lower()[0] == "y"`, requires them always.
- `if value.count(":") == 1` doesn't excuse a value from the split that it guards.

And no page names these:
- Two defaults that the scripts work out never conflict. `os.getenv("WAIT", 60*60)` and `os.getenv("WAIT", 30*60)`
  are both shown as "a value that the script works out", with no word of a conflict. So are `Path("a")` and
  `Path("b")`.
- With `--run-in`, `REPORT=report.txt` passes where the script calls `os.makedirs(os.path.dirname(report))` before it
  writes, though Python fails on the empty folder name. So does a missing file for `argparse.FileType("r")`.
- A folder's `REMIND.PY`, or a `remind.cgi` with a Python `#!` line, is left out without a word.

## 2027-01-08, a second look, at d133d0b
The code hasn't changed since the review above, so I looked elsewhere, and its bugs aren't repeated here. I tried
about 400 small cases, and ran most of their scripts in Python 3.11 to compare. They covered scripts that set their
own variables, fallbacks in a `try`, ways of collecting missing names, properties, generators and inheritance, modules
of the same name, and conversions that are tried in turn. I also tried 17 common patterns with 10 to 40 settings
each, 60 uses of paths, ten packages of Python's own library, encodings, swapped arguments and a full disk.

No value from a settings file appeared in any output that I read, no file was overwritten, and nothing panicked.
As above, each script starts with its imports and is in a folder `j`, and "passes" means exit code 0.

### Bugs, worst first

**1. A script that collects its missing settings and stops has them all called optional.**

    missing = [n for n in ("USER", "TOKEN") if not os.getenv(n)]
    missing.sort()
    if missing: sys.exit(f"missing {missing}")

An empty file passes, and each is listed as an optional flag. Python exits with 1. Both should be required, by rules
2 and 3, as they are without the `sort()`. An empty file also passes with each of these, and Python exits with 1:

    missing = ", ".join(n for n in ("USER", "TOKEN") if not os.getenv(n))
    if missing: sys.exit("missing " + missing)

    ok = True
    for n in ("USER", "TOKEN"): ok &= bool(os.getenv(n))
    if not ok: sys.exit(1)

    user, token = os.getenv("USER", ""), os.getenv("TOKEN", "")
    for n, v in zip(["USER", "TOKEN"], [user, token]):
        if not v: sys.exit(n)

So it is if the names are collected by `missing.insert(0, name)` or `missing |= {name}`, or counted by `sum(1 for …)`.

**2. A `try` that may replace a setting makes it optional, though the script stops without it.**

    token = os.getenv("TOKEN")
    try: token = open("token.txt").read()
    except FileNotFoundError: pass
    if not token: sys.exit("no token")
    print(token)

With no token.txt, an empty file passes, even with `--run-in`, and Python exits with 1. TOKEN should be required, by
rules 2 and 3, as it is if the `try` is under `if not token:`. It's the same with `try: from local_settings import
TOKEN` and `except ImportError: pass`. Such a file is just what's left behind on the old computer.

**3. A default that a script puts in its own environment isn't shown, and its conflict is hidden.** j/a.py has:

    if "PORT" not in os.environ: os.environ["PORT"] = "25"
    print(int(os.environ["PORT"]))

j/b.py has `print(int(os.getenv("PORT", "587")))`. `list j` shows only the default "587", with no conflict, though
j/a.py prints 25. SPEC.md and rule 4 call for both, and for the conflict, as are shown for
`os.environ.setdefault("PORT", "25")`. The "25" is also left out under `if not os.getenv("PORT"):`, and if it comes
from a loop over a table of defaults.

**4. Testing 20 required settings at once stops the whole command.** With the 20 names written out, j/a.py has:

    NAMES = ["KEY_0", …, "KEY_19"]
    if not all(os.getenv(n) for n in NAMES): sys.exit("missing settings")

j/b.py reads `os.environ["TOKEN"]`. Given a file that sets them all, `check` exits with 2, and says only "the scripts
have too many paths to follow, so try fewer at a time". Python runs both scripts. The file should pass, as it does with
19 names. So it is with `all([KEY_0, …])`, with `not KEY_0 or not KEY_1 or …`, and with `[k for k, v in config.items()
if not v]`. It's the same message as in bug 5 above, but these scripts have no switches, and every setting is simply
required.

**5. A demo that fakes a setting through a helper hides that setting altogether.**

| Script | Text |
|-|-|
| j/a.py | `print(os.environ["TOKEN"])` |
| j/fake.py | `os.environ["TOKEN"] = "x"` |
| j/demo.py | `import fake`, and then `import a` |

`list j` says "Found 0 settings", and an empty file passes. `python j/a.py` raises `KeyError`. TOKEN should be required.
NOTES.md says that a script's own variable only excuses "its own later lookups, and those of the scripts that import
it", and j/a.py doesn't import j/fake.py. It is required if j/demo.py sets the variable itself.

**6. A setting that's compared with "1", "0", "F" or "no" is taken for a switch, and its own default is refused.**

    days = os.getenv("DAYS", "3")
    print("Due in", days, "day" if days == "1" else "days")

DAYS is listed as "yes or no", and `DAYS=3` gets "Problem: line 1: DAYS isn't spelled in a way that j/a.py:2
understands", with exit code 1. Python prints "Due in 3 days", so the file should pass. These are refused in the
same way, and each is the script's own default:

| Script | File |
|-|-|
| `print(70 if os.getenv("UNIT", "C") == "F" else 21)` | `UNIT=C` |
| `limit = os.getenv("LIMIT", "3")`, and then `print("no limit" if limit == "0" else limit)` | `LIMIT=3` |
| `mode = os.getenv("MODE", "auto")`, and then `if mode == "no": …` with an `else` | `MODE=auto` |

**7. A value is refused if the first of two conversions fails, though the script then uses it.**

    def number(v):
        try: return int(v)
        except ValueError: return float(v)
    print(number(os.getenv("HOURS", "1.5")))

`HOURS=1.5` gets "has to be a whole number", with exit code 1, and Python prints 1.5. The file should pass. NOTES.md
refuses a caught value "since it's then ignored", and this one isn't. Likewise, a helper with `try: return
json.loads(v)` and `except ValueError: return v` has `HOST=mail.example.org` refused for not being JSON.

**8. A setting isn't checked once it has been through a setter, a `yield` or `type(default)`.** Each of these passes,
and Python exits with 1. There should be a problem, by SPEC.md's types and by rules 2, 3 and 8.

| Script | File |
|-|-|
| `def setting(name, default): return type(default)(os.getenv(name, default))`, and then `setting("PORT", 25)` | `PORT=abc` |
| `self.port = os.getenv("PORT", "25")`, where the `@port.setter` does `self._port = int(value)` | `PORT=abc` |
| A property that also has a setter returns `os.getenv("TOKEN", "")`, kept in `self._token`, and the script stops if it's empty | Empty |
| Such a property returns `os.environ["SHEET"]`, which goes to `open`, with `--run-in` | `SHEET=nope.txt` |
| A `@contextmanager` yields `{"port": os.getenv("PORT", "25")}`, and the `with` block calls `int` on that entry | `PORT=x` |
| `def missing():` yields each name that isn't set, and the script stops if `list(missing())` has any | Empty |

### For the owner to decide
I saw each of these. README.md or NOTES.md names the first group, but in each the file passes, and the script then
fails or leaves its work undone.
- A script with no `"__main__"` test, that you start yourself, is only counted when another imports it. If a menu imports
  it under `MENU=1`, its required settings are only asked for then.
- `TOKEN=''` fills in a required setting, even where the script says `if not token: print("no token"); sys.exit()`.
- `DAYS=1,2,` passes where the script calls `int` on every part.
- An empty default that a library works on before the script tests it, as in `if not urlparse(url).hostname: sys.exit(1)`.
- An empty default that's passed on by `Thread(args=…)` or `functools.partial` to a function that stops without it.

No page names these, and in each the file passes and Python fails:
- A number that the script forgets to convert: `DAYS=5` for `days = os.getenv("DAYS", 3)` and then `days > 2`. The script
  only works while the setting is left out.
- A value that the script refuses by a regular expression, by `strptime`, after arithmetic, or by comparing two settings.
- A test of an empty default in a class with two bases, where Python picks the second base's method.
- Scripts that read a settings file line by line into their own dictionary have no settings, and any file passes.

And these get in the way of a file that works:
- A switch that's read by `json.loads(os.getenv("SMS", "false"))` requires its settings even for `SMS=false`.
- Thirty settings that each have their own `if not key: print("…"); sys.exit()` take 35 s, and then have too many paths
  to follow. Forty take a minute. So does Python's own asyncio package, which has 14,000 lines and one setting.
- A tool that's built with Python 3.11 says that a script "isn't valid Python 3" if it has 3.12's
  `f"{os.environ["TOKEN"]}"`. It doesn't say that a newer Python would help.
