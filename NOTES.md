# Notes

## Rules that must always hold
1. Nothing that I wrote in my settings file is ever copied into a report, not even one of a value's parts,
   or how many it has.
   No part of a path from it appears in any output, even in an error.
2. A setting is called optional only if every lookup of it can cope with its absence, however the scripts
   gather or pass on its value, within README.md's limits. Finding one more default never excuses a setting
   that the scripts stop without.
3. If my file leaves out a setting that the scripts need, given my other settings, the check says so.
   That includes one without which a script gives up, even if it then ends with 0.
4. I'm shown every default that a setting has, each with its place, however its value is converted,
   and no marker is passed off as one.
5. If the tool can't tell what a script reads, or has reason to think that I left out part of the
   scripts, it says so, and doesn't call my file good. That includes a linked folder that wasn't read.
6. The tool never runs my scripts, and never overwrites a file.
7. The check only looks. It never opens, makes or changes anything that a setting names, and only learns
   whether it's missing, a file or a folder. Without `--run-in`, it doesn't even look.
8. With `--run-in`, if a script would fail for lack of a path that it uses in one of the ways that
   README.md lists, I'm told.
9. The order and the spelling of the skipped paths make no difference to which scripts are skipped.

## Other rules
Finding scripts
- A folder is searched for `.py` and `.pyw` files, and files with no extension and a Python `#!` line.
- Hidden names, `venv`, `site-packages`, `node_modules` and `__pycache__` are ignored.
- A link to a script that's missing, or outside the folder, stops the command with 2.
- A folder with no scripts also stops it with 2, unless there's a link to list.
- A script that another imports counts only when it's imported, unless it mentions `"__main__"`.
- If no script around the importer has a module's name, each script elsewhere that has it may be meant.
- A lone script's `import secrets` isn't reported, since that's also a standard module. So the settings in
  a neighbor called secrets.py are missed unless I name the folder.
- `exec`, `eval`, or `expandvars` of text that's only known at run time, stops a file from being called
  good, unless the text is a setting's own value. Nothing that I put in my file can clear that report.
- A script that isn't Python 3, or has too many paths to follow, is reported, and the others are still read.
  But if the paths can be followed, and it's too much to work out which settings a stop is for, the whole
  command ends with 2. That's so of 20 settings in one `all(…)`.

Skipping scripts with `--skip`
- A skipped script's settings, defaults, paths and complaints drop out, and nothing says so. That includes
  one that can't be read, and one that I also name.
- A path covers a script, or every script below a folder. It may be a full path, or go through `..` or a
  link to a folder. A link to a script is a script of its own, so skipping either leaves the other.
- Each path that covers no script that was found is named, and the command stops with 2. That comes before
  the error for having no script left.
- A skipped script that's imported still counts, and so does all that it imports. What only starting it
  would run doesn't: its `if __name__ == "__main__"` block, and the functions that nothing else leads to.
- A link or an unreadable folder below a skipped folder drops out too, unless the scripts that count have
  its name in an import or in a written-out path. If they do, a link to a folder with a skipped script is
  listed as well.

What's required
- A lookup doesn't cope if it hands `None` to a library, as `login(user, os.getenv("PASSWORD"))` or an
  argparse `default=os.getenv(…)` does. Printing or logging it copes, unless that's by a format
  that refuses `None`, such as `%d`.
- It does cope if the script converts the setting to a number when it's set, itself writes `None`
  otherwise, and hands that to a library by keyword, as in `timeout=int(t) if t else None`. That isn't
  so for a `None` from a helper that's given the setting's name.
- `auth = Login(user) if user else None` copes if that `None` then goes to a library, since many want
  one, unless it's used as a path or comes from a helper that's given the setting's name.
- A script doesn't cope if it opens, or otherwise uses as a path, a `None` that it has for lack of a
  setting.
- A script that skips its work copes, unless it gives up as README.md describes. The settings that it
  reads after that are required only when it gets that far.
- `if token: send(token)`, with an `else` that only prints, isn't giving up. Nor is the same for a path.
- `os._exit(0)` and argparse's `exit()` are ways of giving up too. Any function or method that's named
  `main` counts, whatever it returns.
- A script that gives up would have used a value if it, or code that it imports, hands that to a library,
  or prints or logs it after that point. Another program's use doesn't count, nor does a test's answer.
- A fallback that the script works out may be `None`. If the script tests it, and would then stop or
  give up, the setting is required. If it only uses it, the setting is optional.
- A function that's never seen to be called, and a lookup that seems unreachable, count as running.
  But what such a function sets doesn't excuse a setting.
- So does a function that's given to a library, or has a library's decorator, wherever else it's called.
  Decorators that are known only to wrap it, such as `lru_cache` and `retry`, don't count.
- So does a method of an object or a module that's given to a library, if a method of that name is
  called on something unknown. For `get`, the call has to have a name in capitals.
- A loop or a callback may run again, with whatever its first turn left behind.
- A variable that a script puts in its own environment, by assignment or `update`, excuses its own later
  lookups, and those of the scripts that import it. It doesn't excuse the scripts that a program imports,
  since that may be a test.
- A lookup in an annotation, a class's keywords, an `except` clause's type or a `raise`'s cause counts.
- A `None` in a variable that nothing uses, in a script that nothing imports, doesn't cope.
- A `try` copes only if its body just assigns or returns values. If the error comes from another
  function, the handler also has to name it, and assign or return a value. If the body calls more than
  conversions, a handler for every error has to put something other than `None` or `False` in the
  place of its result. What any other handler leaves in the setting's place is shown as a default, and
  the setting stays required.
- A `try` or a `with suppress(…)` that would replace a setting's value may fail first, and leave it as it
  was. So a file such as token.txt doesn't excuse a setting, even if it's there. Importing the name from one
  of the scripts does, if that script assigns it.
- An option that isn't from a setting may be anything.
- An option whose `required=` comes out true for lack of a setting stops the script.
- If a script stops when several settings are all absent, those whose values it uses are required,
  and not mere switches or those with a default.
- A setting that's only ever tested isn't required by an error that also depends on a later event,
  such as a failed send when `DRY_RUN` is unset.
- An `isinstance` test of a setting's text, or of a written-out default, against `str`, `bool`, `int`,
  `float` or a tuple of those, comes out as it does in Python. Against another class, it may go either way.
- Of `A or B`, A is optional, and B is required when A isn't filled in.

Markers for "no default"
- A marker that stands in for an absent setting is judged as `None` is, and in the same words, such as
  "passes on None". A call that gives a real default, even `None`, is judged on that default.
- `object()`, `...` and `NotImplemented` are always markers. So is an empty class, or an instance of
  one, that the script tests for.
- Anything else that's imported, or named at the top of a script or a class, is a marker if the script
  tests for it with `is`, and then stops or never uses it. With `==` or `isinstance`, it has to do both.
- An imported value that a helper tests for, and then returns anyway, is a real default, even if the
  helper warns about it.
- Text or a number is only a marker if it's named, tested for with `is`, stopped at and never used.

Types and defaults (README.md says what counts as a default)
- Of settings that are tried in turn, each defaults to the next, and only the last to the written-out value.
- In `{**DEFAULTS, **os.environ}`, each entry of the table is a setting with that default.
- The `False` in `if not url: return False` is a default, if the function otherwise returns
  `post(url).status_code == 200`. The "" of `os.getenv("HOOK", "")` is shown beside it, as a conflict.
- A setting whose own value is the exit code keeps its default, as in `sys.exit(int(v) if v else 3)`.
- A value that's made from several settings gives its default to each of them.
- An empty default is a default: `os.getenv("PASSWORD", "")` is optional, unless the script then
  stops when it's empty, converts it to a number or a date, opens it, or takes a part that it lacks.
- A default of `"[]"` or `"{}"` that's read as JSON is empty, so it doesn't excuse a setting if the script
  stops with an error at that.
- A regular expression is taken not to match an empty default.
- If a value is converted in several ways, the strictest type is shown, and each is checked.
- The default of an option that takes a value isn't taken for a flag if the script prints it, and isn't
  excused as a setting that's only ever tested.
- Web addresses are labeled, but not checked. Paths are only checked with `--run-in`.
- A number in a base other than 10 is shown as text, and isn't checked.
- Numbers have to be in ASCII digits, and JSON can't have `NaN`, though Python allows more.
- A blank part of a list, as in `1,,2`, isn't converted, since scripts usually skip those.
- Defaults such as `"25"` and `25`, or `"no"` and `False`, don't conflict.
- A lookup in a helper is shown at the call that names the setting, but a part's conversion at its own line.

The settings file
- It has `NAME=value` lines, as a `.env` file does, in UTF-8. It may have `export`, comments, and
  quoted values that span lines. Any run of spaces and tabs may follow `export`.
- `NAME=` doesn't fill in a required setting, but `NAME=''` does.
- A value with `${…}` outside single quotes isn't judged. It gets a warning, and counts as possibly
  enabling other settings.
- `PORT=auto` is a problem even if the script catches the `ValueError` and uses 25, since it's then
  ignored. So is a value with the wrong number of parts, or with a part that can't be converted.
- A value isn't reported for having no part at an index that a script takes.
- A switch that a script would misread is a problem, such as `True` where it looks for `true`, or
  `false` where any value means on.
- An unknown name, a repeated name, an unlisted choice and a blank that hides a default are warnings.
- An unknown name is given only by its line, since it may be a piece of a password.
- Only the owner can read a saved template.

Looking for paths with `--run-in` (README.md has the uses and the limits)
- A path is needed under the same conditions as a number is checked. One with a setting that has another
  problem, or a `${…}`, isn't looked for.
- Each path, as shown, is reported once: at its first problem by place, or else its first warning. A
  setting's other finding comes before those about its paths.
- A path with several settings is shown with each one's name, as `DATA_DIR/SHEET`. It's reported with the
  first of them that my file sets. Other written-out text is shown too, as in `data/SHEET.bak`.
- A default is judged if my file leaves the setting out, or blank, and the script then uses the default.
  It's written out if it's text, or `Path` of that. One that's made from another setting is that one's path.
- Anything that isn't a folder counts as a file, such as `/dev/null`.
- A database or a `basicConfig` log that's empty or `:memory:` needs no file. Where a script copies or
  moves something to may be a folder.
- `~name`, a `$NAME` that the script expands, and `~` when HOME isn't set can't be worked out.
- After a script changes into a folder, its relative paths start there. If that's missing, they start at
  FOLDER.
- What a script makes only counts as there if it's sure to be made first, and can be made.
- If a script stops or gives up without a path that its use doesn't need, the problem asks for what it
  tests for, at the line of the use.
- A test only softens a problem if it's of that path, a folder above it or something in it, and keeps the
  script from the use, or leads it to give the path to a library, which may make it.
- A handler around the whole job that only prints or logs is carrying on, so each path in it is a warning.
- A keyword has "file" or "path" in it whatever its case, so `Filename` counts, and so does `profile`.
- A library's function takes a path first if its name starts with `read_` or `load_`, or has "file" in it,
  whatever its case. That's its own name, and not one that the script imports it as.
- What goes to another library is a web address, and gets no warning, if there's a `://` in the value, in the
  default that's in use or in the text that's joined to it. The uses that README.md lists still need a path.
