# Notes

## Open questions about the spec
- **Does a lookup cope if it hands `None` to a library?** The source can't tell, so the answer here
  is no: `login(user, os.getenv("PASSWORD"))` makes PASSWORD required, and so does an argparse
  `default=os.getenv(…)`. Printing or logging it copes.
- **Does a script cope if it skips its work?** Here, yes, if it returns or exits with 0. The settings
  that it reads after that are required only when it gets that far.
- **Is an empty default a default?** Yes: `os.getenv("PASSWORD", "")` is optional, because its author
  said so, unless the script then converts it to a number or stops when it's empty.
- **What form does the settings file have?** `NAME=value` lines, as in a `.env` file.

## Rules that must always hold
1. Nothing that I wrote in my settings file is ever copied into a report.
2. A setting is called optional only if every lookup of it can cope with its absence.
3. If my file leaves out a setting that the scripts need, given my other settings, the check says so.
4. I'm shown every default that a setting has, each with its place.
5. If the tool can't tell what a script reads, it says so, and doesn't call my file good.
6. The tool never runs my scripts, and never overwrites a file.

## Other rules
Finding scripts
- A folder is searched for `.py` and `.pyw` files, and files with no extension and a Python `#!` line.
- Hidden names, links to folders, `venv`, `site-packages`, `node_modules` and `__pycache__` are skipped.
- A script that another imports counts only when it's imported, unless it mentions `"__main__"`.
- A script that isn't Python 3, or has too many paths to follow, is reported, and the others are still read.

What's required
- A function that's never seen to be called, and a lookup that seems unreachable, count as running.
- A `None` in a variable that nothing uses, in a script that nothing imports, doesn't cope.
- A `try` copes only if its body just assigns or returns values. If the error comes from another
  function, the handler also has to name it, and assign or return a value.
- If a script stops when several settings are all absent, those whose values it uses are required,
  and not mere switches or those with a default.
- A setting that's only ever tested isn't required by an error that also depends on a later event,
  such as a failed send when `DRY_RUN` is unset.
- Of `A or B`, A is optional, and B is required when A isn't filled in.

Types and defaults
- If a value is converted in several ways, the strictest type is shown, and each is checked.
- Paths and web addresses are labeled, but not checked.
- Numbers have to be in ASCII digits, and JSON can't have `NaN`, though Python allows more.
- Defaults such as `"25"` and `25`, or `"no"` and `False`, don't conflict.
- A lookup in a helper is shown at the call that names the setting.

The settings file
- It's UTF-8. It may have `export`, comments, and quoted values that span lines.
- `NAME=` doesn't fill in a required setting, but `NAME=''` does.
- A value with `${…}` outside single quotes isn't judged. It gets a warning, and counts as possibly
  enabling other settings.
- A switch that a script would misread is a problem, such as `True` where it looks for `true`, or
  `false` where any value means on.
- An unknown name, a repeated name, an unlisted choice and a blank that hides a default are warnings.
- An unknown name is given only by its line, since it may be a piece of a password.
- Only the owner can read a saved template.
