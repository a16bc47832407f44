# Notes

## Rules that must always hold
1. Nothing that I wrote in my settings file is ever copied into any output, even an error. That includes one
   of a value's parts, how many it has, and any part of a path.
2. A setting is called optional only if every lookup of it can cope with its absence, however the scripts
   gather or pass on its value, within README.md's limits. Finding one more default never excuses a setting
   that the scripts stop without.
3. If my file leaves out a setting that the scripts need, given my other settings, the check says so.
   That includes one without which a script gives up, even if it then ends with 0.
4. I'm shown every default that a setting has, each with its place, however its value is converted,
   and no marker is passed off as one.
5. If the tool can't tell what a script reads, or has reason to think that I left out part of the
   scripts, it says so, and doesn't call my file good. That includes a linked folder that wasn't read.
6. The tool never runs my scripts, and never overwrites a file.
7. The check only looks. It never opens, makes or changes anything that a setting names, and only learns
   whether it's missing, a file or a folder. Without `--run-in`, it doesn't even look.
8. With `--run-in`, if a script would fail for lack of a path that it uses in one of the ways that
   README.md lists, I'm told.
9. The order and the spelling of the skipped paths make no difference to which scripts are skipped.

## Other rules
Finding scripts
- A folder is searched for `.py` and `.pyw` files, and files with no extension and a Python `#!` line.
  Hidden names, `venv`, `site-packages`, `node_modules` and `__pycache__` are ignored.
- The command stops with 2 at a link to a script that's missing or outside the folder, and if it finds
  neither a script nor a link to list.
- A script that isn't Python 3 is a place where the scripts may read more, and the others are still read.
- So is `exec`, `eval`, or `expandvars` of text that's only known at run time, unless the text is a
  setting's own value. Nothing that I put in my file can clear that report.

Skipping scripts with `--skip`
- A skipped script drops out even if it can't be read, or if I also name it. An unreadable folder below a
  skipped one drops out as a link does.
- A path may be a full one, or go through `..` or a link to a folder. A link to a script is a script of its
  own, so skipping either leaves the other.
- Each path that covers no script is named. That comes before the error for having no script left.

What's required
- A lookup doesn't cope if it hands `None` to a library, as in `login(user, os.getenv("PASSWORD"))`, or leaves
  it in a variable that nothing uses, in a script that nothing imports. Printing or logging it copes, unless
  that's by a format that refuses `None`, such as `%d`.
- A `None` that the script itself writes may go to a library in two cases: in place of an object, as in
  `auth = Login(user) if user else None`, and by keyword in place of a number, as in
  `timeout=int(t) if t else None`. Neither is so if it comes from a helper that's given the setting's name.
- No `None` that's there for lack of a setting may be opened, or otherwise used as a path.
- An empty default makes a setting optional, unless the script stops when it's empty, converts it to a number
  or a date, opens it, or takes a part that it lacks. A regular expression is taken not to match it. A `"[]"`
  or `"{}"` that's read as JSON is empty too, if the script stops with an error at that.
- A fallback that the script works out may be `None`. If the script tests it, and would then stop or
  give up, the setting is required. If it only uses it, the setting is optional.
- Of `A or B`, A is optional, and B is required when A isn't filled in.
- If a script skips its work without giving up, the settings that it reads after that are required only
  when it gets that far.
- `os._exit(0)` and argparse's `exit()` are ways of giving up too. Any function or method that's named
  `main` counts, whatever it returns.
- A script that gives up would have used a value if it, or code that it imports, hands that to a library,
  or prints or logs it after that point. Another program's use doesn't count, nor does a test's answer.
- If a script stops when several settings are all absent, those whose values it uses are required, and not
  mere switches or those with a default. A switch also isn't required by an error that depends on a later
  event, such as a failed send when `DRY_RUN` is unset.
- The default of an option that takes a value is no mere switch, and isn't taken for a flag if it's printed.
- An option whose `required=` comes out true for lack of a setting stops the script.
- A `try` copes only if its body just assigns or returns values. If the error comes from another
  function, the handler also has to name it, and assign or return a value. If the body calls more than
  conversions, a handler for every error has to put something other than `None` or `False` in the
  place of its result. What any other handler leaves in the setting's place is shown as a default, and
  the setting stays required.
- A `try` or a `with suppress(…)` that would replace a setting's value may fail first, and leave it as it
  was. So a file such as token.txt doesn't excuse a setting, even if it's there. Importing the name from one
  of the scripts does, if that script assigns it.
- A variable that a script puts in its own environment, by assignment or `update`, excuses its own later
  lookups, and those of the scripts that import it. It doesn't excuse the scripts that a program imports,
  since that may be a test.
- An `isinstance` test of a setting's text, or of a written-out default, against `str`, `bool`, `int`,
  `float` or a tuple of those, comes out as it does in Python. Against another class, it may go either way.

What counts as running
- A lookup counts wherever it's written, even in an annotation, a class's keywords, an `except` clause's type
  or a `raise`'s cause, and even if it seems unreachable.
- A function that's never seen to be called counts, but what it sets doesn't excuse a setting.
- So does one that's given to a library, or has a library's decorator, wherever else it's called.
  Decorators that are known only to wrap it, such as `lru_cache` and `retry`, don't count.
- So does a method of an object or a module that's given to a library, if a method of that name is
  called on something unknown. For `get`, the call has to have a name in capitals.
- A loop or a callback may run again, with whatever its first turn left behind.

Markers for "no default"
- A marker that stands in for an absent setting is judged as `None` is, and in the same words, such as
  "passes on None". A call that gives a real default, even `None`, is judged on that default.
- `object()`, `...` and `NotImplemented` are always markers. So is an empty class, or an instance of
  one, that the script tests for.
- Anything else that's imported, or named at the top of a script or a class, is a marker if the script
  tests for it with `is`, and then stops or never uses it. With `==` or `isinstance`, it has to do both. So
  one that a helper only warns about, and returns anyway, is a real default.
- Text or a number is only a marker if it's named, tested for with `is`, stopped at and never used.

Types and defaults
- If a value is converted in several ways, the strictest type is shown, and each is checked.
- A web address is labeled, and a number in a base other than 10 is shown as text. Neither is checked.
- Numbers have to be in ASCII digits, and JSON can't have `NaN`, though Python allows more.
- Of settings that are tried in turn, each defaults to the next, and only the last to the written-out value.
- In `{**DEFAULTS, **os.environ}`, each entry of the table is a setting with that default.
- A setting whose own value is the exit code keeps its default, as in `sys.exit(int(v) if v else 3)`.
- A value that's made from several settings gives its default to each of them.
- Defaults such as `"25"` and `25`, or `"no"` and `False`, don't conflict.
- A lookup in a helper is shown at the call that names the setting, but a part's conversion at its own line.

The settings file
- It has `NAME=value` lines, as a `.env` file does, in UTF-8. It may have comments, quoted values that span
  lines, and `export` followed by any run of spaces and tabs.
- `NAME=` doesn't fill in a required setting, but `NAME=''` does.
- A value with `${…}` outside single quotes isn't judged. It gets a warning, and counts as possibly
  enabling other settings.
- A value that can't be converted, has the wrong number of parts or has a part that can't be converted is a
  problem even if the script catches the `ValueError`, since the value is then ignored.
- A switch that a script would misread is a problem, such as `True` where it looks for `true`, or
  `false` where any value means on.
- An unknown name, a repeated name, an unlisted choice and a blank that hides a default are warnings. An
  unknown name is given only by its line, since it may be a piece of a password.
- Only the owner can read a saved template.

Looking for paths with `--run-in`
- Each path, as shown, is reported once: at its first problem by place, or else its first warning. A
  setting's other finding comes before those about its paths.
- A path is shown with its settings' names and its written-out text, as `DATA_DIR/SHEET` or `data/SHEET.bak`.
  It's reported with the first of those settings that my file sets.
- A default is judged if my file leaves the setting out, or blank, and the script then uses the default.
  It's written out if it's text, or `Path` of that. One that's made from another setting is that one's path.
- Anything that isn't a folder counts as a file, such as `/dev/null`.
- A database or a `basicConfig` log that's empty or `:memory:` needs no file. Where a script copies or
  moves something to may be a folder.
- `~name`, a `$NAME` that the script expands, and `~` when HOME isn't set can't be worked out.
- If a script changes into a folder that's missing, its relative paths start at the `--run-in` folder.
- What a script makes first only counts as there if it can be made.
- If a script stops or gives up without a path that its use doesn't need, the problem asks for what it
  tests for, at the line of the use.
- A test only softens a problem if it's of that path, a folder above it or something in it, and keeps the
  script from the use, or leads it to give the path to a library, which may make it. A test with an `else`
  that only prints isn't giving up.
- "File", "path", `read_` and `load_` count in any case, so `Filename` does, and so does `profile`. It's a
  function's own name that counts, and not one that the script imports it as.
- What goes to another library is also a web address if the `://` is in the default that's in use, or in the
  text that's joined to the value.
