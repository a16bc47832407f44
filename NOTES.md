# Notes

## Open questions about the spec
- **Does a lookup cope if it hands `None` to a library?** The source can't tell, so the answer here
  is no: `login(user, os.getenv("PASSWORD"))` makes PASSWORD required. Printing or logging it copes.
- **Is an empty default a default?** Yes: `os.getenv("PASSWORD", "")` is optional, because its author
  said so, unless the script then converts it to a number or stops when it's empty.
- **What form does the settings file have?** `NAME=value` lines, as in a `.env` file.

## Rules that must always hold
1. Nothing that I wrote in my settings file ever appears in a report.
2. A setting is called optional only if every lookup of it can cope with its absence.
3. If my file leaves out a setting that the scripts need, given my other settings, the check says so.
4. I'm shown every default that a setting has, each with its place.
5. If the tool can't tell what a script reads, it says so, and doesn't call my file good.
6. The tool never runs my scripts, and never overwrites a file.
