// These tests run `check --run-in` on a simulated machine.
import server/scenarios { CommandResult, run_command }
import ./commands { expect_output, with_files }

// Checks a script that starts in jobs, and expects these findings.
fn expect_found(script: Str, settings: Str, expected: [Str]) {
  files: List<(Str, [u8])> = [
    ("a.py", script),
    ("f.env", settings),
    ("jobs/letter.txt", ""),
    ("jobs/forms/intake.txt", ""),
    ("/home/me/notes/todo.txt", ""),
  ]
  with_files(files, () => {
    ran = run_command("check f.env a.py --run-in jobs")
    lines = ran.stdout.lines()
    expect ran.stderr == "" and lines[..lines.size - 1].join("\n") == expected.join("\n")
    expect ran.exit_code == if expected.any(line => line.starts_with("Problem")) { 1 } else { 0 }
  })
}

const no_file = "Problem: line 1: A should be an existing file, for a.py:2."
const no_folder = "Problem: line 1: A should be an existing folder, for a.py:2."
const no_room = "Problem: line 1: A should be a file in an existing folder, for a.py:2."
const worked_out = "Warning: line 1: A wasn't looked for, since a.py:2 works out its path."

// The code starts on line 2, and has the setting A in `a`.
fn expect_of_a(code: Str, value: Str, expected: [Str]) {
  expect_found("a = os.environ['A']\n{code}", "A={value}", expected)
}

test "a path that's read has to be a file" with scenarios {
  code =
    each("open(a)", "open(file=a, mode='r+')", "tarfile.open(a, 'r:xz')", "shutil.copy(a, f())")
  expect_of_a(code, each("letter.txt", "/home/me/notes/todo.txt", "forms/../letter.txt"), [])
  expect_of_a(code, each("gone", "forms", "a.py", "letter.txt/", "''"), [no_file])
}

test "a path that's listed or changed into has to be a folder" with scenarios {
  code = each("os.listdir(a)", "os.walk(top=a)", "os.chdir(a)", "subprocess.run(['ls'], cwd=a)")
  expect_of_a(code, each("forms", "forms/", ".."), [])
  expect_of_a(code, each("gone", "letter.txt"), [no_folder])
}

test "a path that's written has to be in a folder, and not be one" with scenarios {
  code = each("open(a, 'ab')", "sqlite3.connect(a)", "logging.basicConfig(filename=a)")
  expect_of_a(code, each("new", "forms/new", "letter.txt"), [])
  expect_of_a(code, each("gone/new", "forms", "letter.txt/new"), [no_room])
  expect_of_a("open(a, 'w')", each("new/", "gone/../new"), [no_room])
  expect_of_a("logging.FileHandler(a)", each("new/", "gone/../new"), [])
  expect_of_a("os.mkdir('made'); open(a)", "made/../letter.txt", [])
}

test "some outputs may be a folder, or no file at all" with scenarios {
  expect_of_a("shutil.copy('x', a)", "forms", [])
  expect_of_a(each("sqlite3.connect(a)", "logging.basicConfig(filename=a)"), "''", [])
  expect_of_a("open(a, 'w')", "''", [no_room])
}

test "the default that reaches each use is judged" with scenarios {
  script = "open(os.getenv('A', 'letter.txt'))\nopen(os.getenv('A') or 'gone')"
  default = "Problem: A should be an existing file, for a.py:2. The default is in use."
  expect_found(script, "", [default])
  expect_found(script, "A=letter.txt", [])
  expect_found("\nopen(os.getenv('A', 'gone,letter.txt').split(',')[0])", "", [default])
  expect_found("\nopen(os.getenv('A', '').strip() or 'gone')", "A=' '", [default])
  expect_found(
    "try: a = os.environ['A']; f()\nexcept KeyError: a = 'gone'\nopen(a)",
    "A=letter.txt",
    [],
  )
}

test "a path that can't be worked out gets a warning" with scenarios {
  expect_of_a(each("open(find(a))", "open(a[1:])", "sqlite3.connect(a, uri=True)"), "x", [
    worked_out,
  ])
  expect_found("\nopen(os.getenv('A', find()))", "", [worked_out.replace("line 1: ", "")])
  expect_of_a("for name in open(a): open(name.strip())", "letter.txt", [])
  expect_of_a("open(\{'x': 'gone'}[a])", "x", [])
}

test "a setting that has another problem, or a variable, isn't looked for" with scenarios {
  expect_of_a("open(a); int(a)", "gone", [
    "Problem: line 1: A has to be a whole number, for a.py:2.",
  ])
  expect_of_a("if a == 'gone': exit(1)\nopen(a)", "gone", [
    "Problem: a.py:2 stops with an error, given what you chose for A.",
  ])
  expect_of_a("open(a)", "$\{B}", [
    "Warning: line 1: A uses another variable, so its value wasn't checked.",
  ])
}

test "a path is reported once, at its first problem by place" with scenarios {
  expect_of_a("def f(): open(a)\nos.listdir(a)\nf()", "gone", [no_file])
  expect_of_a("open(f(a))\nopen(a)", "gone", [no_file.replace(":2", ":3")])
}

test "the folder to run in has to be one" with scenarios {
  with_files([("a.py", ""), ("f.env", "")], () => {
    folder = each("nowhere", "a.py")
    ran = run_command("check f.env a.py --run-in {folder}")
    expect ran.exit_code == 2 and ran.stdout == "" and ran.stderr.contains("\"{folder}\"")
  })
}

test "a path is followed through pathlib and os.path" with scenarios {
  code = each(
    "pathlib.Path(a).read_text()",
    "pathlib.Path(a.strip()).resolve().open('rb')",
    "open(str(pathlib.Path(a)).strip())",
    "open(os.path.abspath(os.path.expandvars(f'\{a}')))",
  )
  expect_of_a(code, "letter.txt", [])
  expect_of_a(code, "gone", [no_file])
}

test "a ~ is only my home folder if the script expands it" with scenarios {
  code = each("os.listdir(os.path.expanduser(a))", "pathlib.Path(a).expanduser().iterdir()")
  expect_of_a(code, each("~", "~/notes", "forms"), [])
  expect_of_a(code, "~/forms", [no_folder])
  expect_of_a(code, "~jo/notes", [worked_out])
  expect_of_a("os.listdir(a)", "~/notes", [no_folder])
  expect_found("a = os.path.expanduser(os.getenv('A', ''))\nif a: open(a)", "", [])
}

test "written-out names are judged and shown with the value" with scenarios {
  code = each(
    "open(os.path.join(a, 'intake.txt'))",
    "(pathlib.Path(a) / 'intake.txt').read_text()",
    "p = pathlib.Path(a); p /= './intake.txt'; open(p)",
    "open(pathlib.Path(a, 'intake.txt'))",
    "open(a + os.sep + 'intake' + '.txt')",
    "open(f'\{a}/intake.txt')",
    "open('%s/%s' % (a, 'intake.txt'))",
  )
  expect_of_a(code, "forms", [])
  expect_of_a(code, ".", [no_file.replace("A ", "A/intake.txt ")])
  expect_found("a = os.getenv('A', 'gone')\n{code}", "", [
    "Problem: A/intake.txt should be an existing file, for a.py:2. The default is in use.",
  ])
}

test "the part before a name that's only known at run time has to be a folder" with scenarios {
  code = each(
    "open(os.path.join(a, f(), 'x'), 'w')",
    "open(os.path.join(a, *f()))",
    "(pathlib.Path(a) / f'dog-\{f()}.jpg').with_suffix('.png').read_bytes()",
    "open(f'\{a}/dog-\{f()}.jpg')",
    "glob.glob(os.path.join(a, '*', 'x.jpg'))",
    "for p in pathlib.Path(a).glob('*'): p.read_text()",
  )
  expect_of_a(code, "forms", [])
  expect_of_a(code, each("gone", "letter.txt"), [no_folder])
  expect_of_a("open(f'\{a}/vets/\{f()}')", "forms", [no_folder.replace("A ", "A/vets ")])
}

test "a path may have several settings, and text before them" with scenarios {
  script = "\nopen(os.path.join(os.getenv('B', 'forms'), os.environ['A']))"
  expect_found(script, "A=intake.txt", [])
  expect_found(script, "A=letter.txt", [no_file.replace("A ", "B/A ")])
  expect_of_a("open('forms/' + a + '.txt')", "x", [no_file.replace("A ", "forms/A.txt ")])
  expect_of_a("open(os.getenv('B', a + '/x'))", "x", [no_file.replace("A ", "A/x ")])
}

test "what's joined to something unknown isn't looked for" with scenarios {
  code = each(
    "open(os.path.join(f(), a))",
    "open(f'\{f()}/\{a}')",
    "open(f'\{a}-\{f()}')",
    "open(os.path.join('forms', a.title()))",
    "(pathlib.Path(a).parent / 'x').open()",
    "find(a).read_text()",
    "glob.glob(a)",
    "for name in a.split(','): open(name)",
  )
  expect_of_a(code, "letter.txt", [worked_out])
  expect_of_a("open(os.path.join(f(), a))", "/gone", [no_file])
  expect_of_a("def rows(p): yield from open(p)\nfor row in rows(a): open(row)", "letter.txt", [])
  expect_found(
    "a = os.getenv('A')\nclient = connect(a) if a else other()\nclient.open('x')",
    "",
    [],
  )
  expect_of_a("for row in fetch(a): open(row['photo'])", "secret", [])
  expect_found("\nopen(os.getenv('A', pathlib.Path.home() / 'x'))", "", [
    worked_out.replace("line 1: ", ""),
  ])
}

// Expects the file A to be missed on a line of the code, as a problem or a warning.
fn expect_missed(level: Str, code: Str, value: Str = "gone") {
  line = 2 + (code.lines().find_where(text => text.contains("open(")) else 0)
  expect_of_a(code, value, [no_file.replace("Problem", level).replace(":2", ":{line}")])
}

test "a script that tests for a path and carries on only gets a warning" with scenarios {
  expect_missed(
    "Warning",
    each(
      "if os.path.exists(a): open(a)\nelse: print('none')",
      "has = pathlib.Path(a).is_file()\nfor row in rows():\n  if not has: continue\n  open(a)",
      "def load():\n  if not os.path.isfile(a): return []\n  open(a)\nload()",
      "open(a if os.path.exists(a) else 'other')",
      "if os.path.exists(a): open(a)\nelif not fetch(): exit(1)",
      "if not os.path.exists(a): send('none'); exit()\nopen(a)",
      "if not os.path.exists(a): download(a)\nopen(a)",
      "try:\n  if not os.path.exists(a): raise E\n  open(a)\nexcept E: pass",
    ),
  )
}

test "a test that doesn't keep the script from the path is no help" with scenarios {
  expect_missed("Problem", "if os.path.exists(a): open(a)", "forms")
  expect_missed(
    "Problem",
    each(
      "if not os.path.exists(a): print(a)\nopen(a)",
      "if os.path.exists('other'): open(a)",
      "if os.path.exists(a) or f(): open(a)",
    ),
  )
}

test "a test of a folder only covers the folder" with scenarios {
  code = "if os.path.isdir(a): open(a + '/x')"
  joined = no_file.replace("A ", "A/x ")
  expect_of_a(code, "gone", [joined.replace("Problem", "Warning")])
  expect_of_a(code, "forms", [joined])
  expect_of_a("if os.path.exists(p := os.path.join(a, f())): open(p)", "gone", [
    no_folder.replace("Problem", "Warning"),
  ])
}

test "a script that catches the error and carries on only gets a warning" with scenarios {
  handler = each("", " OSError", " (KeyError, FileNotFoundError)", " Exception as e")
  expect_missed("Warning", "try: send(open(a))\nexcept{handler}: print('none')")
  expect_missed("Warning", "def f(): open(a)\ntry: f()\nexcept{handler}: pass")
}

test "only the errors that are named are caught" with scenarios {
  expect_missed("Problem", "try: open(a)\nexcept KeyError: pass")
  expect_missed("Problem", "try: open(a)\nexcept FileNotFoundError: pass", "forms")
  expect_missed("Warning", "with contextlib.suppress(OSError): open(a)")
  expect_missed("Warning", "configparser.ConfigParser().read(a)")
  expect_of_a("try: sqlite3.connect(a)\nexcept OSError: pass", "gone/x", [no_room])
  expect_of_a("try: sqlite3.connect(a)\nexcept sqlite3.Error: pass", "gone/x", [
    no_room.replace("Problem", "Warning"),
  ])
}

test "stopping or giving up for lack of a path is still a problem" with scenarios {
  ending = each("exit('none')", "raise E", "print('none'); exit()", "return", "return 1")
  guard = each(
    "if not os.path.exists(a): ENDING\n  open(a)",
    "if os.path.exists(a): open(a)\n  else: ENDING",
    "try: open(a)\n  except OSError: ENDING",
    "try: f = open(a)\n  except OSError: f = None\n  if f is None: ENDING",
  )
  expect_missed("Problem", "def main():\n  {guard.replace("ENDING", ending)}\n  work()\nmain()")
}

test "a path that goes to another library by a keyword only gets a warning" with scenarios {
  code = each("load(filename=a)", "client().put(KeyPath=pathlib.Path(a))")
  expect_of_a(code, "gone", [no_file.replace("Problem", "Warning")])
  expect_of_a(code, each("letter.txt", "forms"), [])
  expect_of_a("{code}\nif not os.path.exists(a): exit(1)", "gone", [no_file])
  expect_of_a("load(a, key=a, filename=os.path.basename(a))", "gone", [])
}

test "a path that goes first to a function that's named for reading or for files gets a warning"
    with scenarios {
  code = each(
    "pandas.read_csv(a, os.getenv('B', 'gone'))",
    "print(load_workbook(pathlib.Path(a)))",
    "pandas.ExcelFile(a.strip())",
    "client().bucket.upload_file(a)",
    "rows = pandas.read_csv; rows(a)",
    "bucket().read_text(a)",
    "def rows(reader): reader.read_csv(a)",
  )
  expect_of_a(code, "gone", [no_file.replace("Problem", "Warning")])
  expect_of_a(code, each("letter.txt", "forms", "https://x.example/a"), [])
  expect_of_a("read_csv(f'\{f()}/\{a}')", "letter.txt", [worked_out])
}

test "a path gets no warning by position unless it's first, and for a library's reading function"
    with scenarios {
  code = each(
    "read(a); load(a); reader(a); thread_for(a); upload_to(a); find_path(a)",
    "files.send(a); read_csv('x').send(a)",
    "read_csv('x', a); read_csv(sep=a); read_csv(*f(), a); read_csv()",
    "read_out = slack.post; read_out(a)",
    "pathlib.Path('x').read_text(a)",
    "def read_rows(name): f() and read_rows(name)\nread_rows(a)",
  )
  expect_of_a(code, "gone", [])
}

test "a path that goes to a library is a problem if the script tests for it and stops"
    with scenarios {
  use = each("read_csv(a)", "load(path=a)")
  tested = "os.path.exists(a) or {each("exit(1)", "exit()")}; {use}"
  expect_of_a(tested, each("gone", "https://x.example"), [no_file])
  expect_of_a(tested, "letter.txt", [])
  expect_of_a("os.path.isdir(a) or exit(1); {use}", "gone", [no_file])
  expect_of_a("os.path.isdir(a) or exit(1); {use}", "letter.txt", [no_folder])
  expect_of_a("os.path.exists(a) and {use}", "gone", [no_file.replace("Problem", "Warning")])
}

test "a path that goes by position doesn't hide a problem" with scenarios {
  expect_of_a("read_csv(a)\nopen(a)", "gone", [no_file.replace(":2", ":3")])
}

test "a web address that goes to another library gets no warning" with scenarios {
  given = each("a", "pathlib.Path(a)", "pathlib.Path(a).parent", "f'\{a}/\{f()}'", "f'\{f()}/\{a}'")
  expect_of_a("load(path={given})", each("https://x.example/a", "s3://a"), [])
  expect_of_a("load(path=f'https://x.example/\{a}')", "gone", [])
  expect_found("load(path=os.getenv('A', 'https://x.example'))", "", [])
}

test "only a :// makes a web address, and only for another library" with scenarios {
  code = "load(path=os.getenv('A', 'https://x.example'))"
  expect_of_a(code, each("https:/gone", "x//gone"), [no_file.replace("Problem", "Warning")])
  expect_of_a(
    each("open(a)", "load(path=a); open(a)", "os.path.exists(a) or exit(1); load(path=a)"),
    "https://x.example",
    [no_file],
  )
}

test "a folder that the script makes first counts as there" with scenarios {
  making = each(
    "os.makedirs(os.path.dirname(a), exist_ok=True)",
    "pathlib.Path(a).parent.mkdir(parents=True)",
    "os.makedirs('new/er/still')",
    "os.mkdir('new'); os.mkdir('./new/er/')",
    "os.path.isdir('new') or os.makedirs('new/er')",
    "os.makedirs(f'new/er/\{f()}')",
    "os.mkdir('new'); pathlib.Path('new/er', f()).parent.mkdir()",
  )
  expect_of_a("{making}; open(a, 'w')", "new/er/x", [])
  expect_of_a("if os.path.exists('flag'): {making}; open(a, 'w')", "new/er/x", [])
  expect_of_a("open(a, 'w'); {making}", "new/er/x", [no_room])
}

test "what may not have been made, or can't be, doesn't count" with scenarios {
  making = each(
    "f() and os.makedirs('new/er')",
    "os.getenv('B') and os.makedirs('new/er')",
    "os.path.isdir('forms') or os.makedirs('new/er')",
    "os.mkdir('new/er')",
    "os.makedirs('new')",
  )
  expect_of_a("{making}; open(a, 'w')", "new/er/x", [no_room])
  expect_of_a("os.makedirs(a); os.listdir(a)", each("letter.txt", "letter.txt/x"), [no_folder])
}

test "a file that the script writes first counts as there" with scenarios {
  making =
    each("open(a, 'w')", "os.path.exists(a) or pathlib.Path(a).touch()", "os.replace('x', a)")
  expect_of_a("{making}; open(a)", "new", [])
  expect_of_a("{making}\nif os.path.exists(a): open(a)", "new", [])
  expect_of_a("open(a); {making}", "new", [no_file])
  expect_of_a("try: open(a, 'w')\nexcept OSError: pass\nopen(a)", "gone/x", [
    no_file.replace(":2", ":4"),
  ])
}

test "a path that the script insists on has to be there, even if its use doesn't need that"
    with scenarios {
  database = "os.path.exists(a) or exit('none'); sqlite3.connect(a)"
  expect_of_a(database, "new.db", [no_file])
  expect_of_a(database, "letter.txt", [])
  folder = "os.path.exists(a) or exit('none'); os.makedirs(a + '/b'); open(a + '/b/c', 'w')"
  expect_of_a(folder, "new", [no_folder])
  expect_of_a(folder, "forms", [])
  expect_of_a("if not os.path.exists(a): exit()", "switch", [])
}

test "a relative path starts in the folder that the script has changed into" with scenarios {
  move = each(
    "os.chdir('forms')",
    "os.chdir('..'); os.chdir('jobs/forms')",
    "os.chdir(os.getenv('B', 'forms'))",
  )
  expect_of_a("{move}; open(a)", "intake.txt", [])
  expect_of_a("{move}; open(a)", "letter.txt", [no_file])
  expect_of_a("a = os.path.abspath(a); {move}; open(a)", "letter.txt", [])
  expect_of_a("open(a); {move}", "letter.txt", [])
}

test "after a move that isn't known, only a full path is looked for" with scenarios {
  code = each("os.chdir(f()); open(a)", "os.chdir('.'); ".repeat(6) + "open(a)")
  expect_of_a(code, "letter.txt", [worked_out])
  expect_of_a(code, "/gone", [no_file])
}

test "a move that fails doesn't hide the paths that come after it" with scenarios {
  script = "\nos.chdir(os.environ['A']); open(os.environ['B'])"
  expect_found(script, "A=gone\nB=letter.txt", [no_folder])
  expect_of_a("os.mkdir('new'); os.chdir('new'); open(a)", "letter.txt", [no_file])
  expect_of_a("try: os.chdir('forms')\nexcept OSError: exit(1)\nopen(a)", "intake.txt", [])
}

test "a path is followed through an option's default" with scenarios {
  option =
    each("'-s', '--sheet-file'", "'-s', dest='sheet_file'", "'sheet_file', type=pathlib.Path")
  code = "p = argparse.ArgumentParser(); p.add_argument({option}, default=a); open(p.parse_args().sheet_file)"
  expect_of_a(code, "letter.txt", [])
  expect_of_a(code, "gone", [no_file])
  expect_of_a(code.replace(").sheet_file", ").other"), "gone", [])
}

test "a handler that stops is seen to, however many branches come before it" with scenarios {
  branches = "  if f(): os.listdir(os.getenv('B', 'forms'))\n".repeat(12)
  handler = each("exit(1)", "return")
  expect_missed(
    "Problem",
    "def main():\n try:\n{branches}  if f(): open(a)\n except Exception: {handler}\nmain()",
  )
}

// Whole reports, on scripts with several paths.

// Expects this report from a check with `--run-in`. Without that option, no path may be mentioned.
fn expect_path_report(files: [(Str, [u8])], arguments: Str, code: u8, output: Str) {
  expect_output(files, arguments, code, output)
  with_files(files, () => {
    plain = run_command(arguments.cut_text(" --run-in").0).stdout
    expect not plain.contains("should be") and not plain.contains("looked for")
  })
}

test "a moved computer's missing files are each reported once" with scenarios {
  script = """
    import os
    from pathlib import Path
    def load(path):
        with open(path) as f:
            return f.read()
    print(load(os.environ["SHEET"]))
    print(Path(os.environ["LETTER"]).read_text())
    print(os.listdir(os.environ["PHOTOS"]))
    print(open(os.environ["FORM"], "rb").read())
    print(open(os.environ["SHEET"]).readline())
    """
  files: List<(Str, [u8])> = [
    ("jobs/a.py", script),
    (
      "f.env",
      "SHEET=/no-such-home/jo/fosters.csv\nPHOTOS=letter.txt\nLETTER=letter.txt\nFORM=forms\n",
    ),
    ("jobs/letter.txt", "Dear foster\n"),
    ("jobs/forms/intake.txt", "Name:\n"),
  ]
  expect_path_report(files, "check f.env jobs --run-in jobs", 1, """
    Problem: line 4: FORM should be an existing file, for jobs/a.py:9.
    Problem: line 2: PHOTOS should be an existing folder, for jobs/a.py:8.
    Problem: line 1: SHEET should be an existing file, for jobs/a.py:4.
    Checked 4 settings, and found 3 problems.

    """)
}

test "joined paths and defaults start in the folder that's given" with scenarios {
  script = """
    import os, sys
    from pathlib import Path
    data = Path(os.getenv("DATA_DIR", "data"))
    print((data / "letter.txt").read_text())
    print((data / "fosters.csv").read_text())
    print(open(os.path.join(data, "vets", "all.csv")).read())
    print(open(os.path.join(os.environ["PHOTOS"], sys.argv[1]), "rb").read())
    """
  files: List<(Str, [u8])> = [
    ("jobs/a.py", script),
    ("f.env", "PHOTOS=pictures\n"),
    ("data/letter.txt", "Dear foster\n"),
    ("jobs/data/fosters.csv", "Rex\n"),
  ]
  expect_path_report(files, "check f.env jobs --run-in .", 1, """
    Problem: DATA_DIR/fosters.csv should be an existing file, for jobs/a.py:5. The default is in use.
    Problem: DATA_DIR/vets/all.csv should be an existing file, for jobs/a.py:6. The default is in use.
    Problem: line 1: PHOTOS should be an existing folder, for jobs/a.py:7.
    Checked 2 settings, and found 3 problems.

    """)
}

test "what's written needs a folder, which the script may make" with scenarios {
  script = """
    import logging, os, sqlite3
    logging.basicConfig(filename=os.environ["LOG_FILE"])
    db = sqlite3.connect(os.environ["DB"])
    out = os.environ["OUT_DIR"]
    os.makedirs(out, exist_ok=True)
    with open(os.path.join(out, "count.txt"), "w") as f:
        f.write("3")
    print(open(os.path.join(out, "count.txt")).read())
    open(os.environ["REPORT"], "a").write("done")
    """
  files: List<(Str, [u8])> = [
    ("jobs/a.py", script),
    ("f.env", "LOG_FILE=logs/remind.log\nDB=sent.db\nOUT_DIR=out/weekly\nREPORT=forms\n"),
    ("jobs/forms/intake.txt", "Name:\n"),
  ]
  expect_path_report(files, "check f.env jobs --run-in jobs", 1, """
    Problem: line 1: LOG_FILE should be a file in an existing folder, for jobs/a.py:2.
    Problem: line 4: REPORT should be a file in an existing folder, for jobs/a.py:9.
    Checked 4 settings, and found 2 problems.

    """)
}

test "a path is only needed if my other settings lead to it" with scenarios {
  script = """
    import os
    phones = os.getenv("PHONES", "numbers.csv")
    if os.getenv("SMS") == "1":
        print(open(phones).read())
        print(open(os.environ["SMS_KEY"]).read())
    """
  files: List<(Str, [u8])> = [
    ("jobs/a.py", script),
    ("off.env", "SMS=0\nPHONES=phones.csv\n"),
    ("on.env", "SMS=1\nPHONES=phones.csv\n"),
  ]
  expect_path_report(files, "check off.env jobs --run-in jobs", 0, """
    Checked 3 settings, and found no problems.

    """)
  expect_path_report(files, "check on.env jobs --run-in jobs", 1, """
    Problem: line 2: PHONES should be an existing file, for jobs/a.py:4.
    Problem: SMS_KEY needs a value, given what you chose for SMS. Without it, jobs/a.py:5 has nothing to fall back on.
    Checked 3 settings, and found 2 problems.

    """)
}

test "a path that a script can do without is only a warning" with scenarios {
  script = """
    import json, os, sys, gspread
    state = os.getenv("STATE", "sent.json")
    if os.path.exists(state):
        print(json.load(open(state)))
    book = gspread.service_account(filename=os.environ["CREDS"])
    sheet = os.environ["SHEET"]
    if not os.path.exists(sheet):
        sys.exit("There's no sheet")
    print(open(sheet).read())
    """
  files: List<(Str, [u8])> = [
    ("jobs/a.py", script),
    ("f.env", "SHEET=fosters.csv\nCREDS=keys/google.json\n"),
  ]
  expect_path_report(files, "check f.env jobs --run-in jobs", 1, """
    Problem: line 1: SHEET should be an existing file, for jobs/a.py:9.
    Warning: line 2: CREDS should be an existing file, for jobs/a.py:5.
    Warning: STATE should be an existing file, for jobs/a.py:4. The default is in use.
    Checked 3 settings, and found 1 problem.

    """)
}

test "a path that can't be judged says so" with scenarios {
  script = """
    import os, platformdirs
    print(open(os.getenv("LETTER", platformdirs.user_data_dir("rescue"))).read())
    print(open(os.environ["SHEET"]).read())
    print(os.listdir(os.environ["PHOTOS"]))
    """
  files: List<(Str, [u8])> = [
    ("jobs/a.py", script),
    ("f.env", "SHEET=$\{HOME}/fosters.csv\nPHOTOS=~\n"),
  ]
  expect_path_report(files, "check f.env jobs --run-in jobs", 1, """
    Problem: line 2: PHOTOS should be an existing folder, for jobs/a.py:4.
    Warning: LETTER wasn't looked for, since jobs/a.py:2 works out its path.
    Warning: line 1: SHEET uses another variable, so its value wasn't checked.
    Checked 3 settings, and found 1 problem.

    """)
}

test "a missing file that goes to another library by position gets a warning" with scenarios {
  script = """
    import os, openpyxl, pandas, slack
    from google.oauth2.service_account import Credentials
    print(pandas.read_csv(os.environ["SHEET"]))
    print(Credentials.from_service_account_file(os.environ["CREDS"]))
    print(openpyxl.load_workbook(os.environ["BOOK"]))
    print(pandas.read_csv(os.environ["FEED"]))
    print(pandas.read_csv(filepath_or_buffer=os.environ["ROTA"]))
    slack.post(os.environ["NOTE"])
    """
  settings = """
    SHEET=gone.csv
    CREDS=gone.json
    BOOK=here.xlsx
    FEED=https://example.org/a.csv
    ROTA=https://example.org/b.csv
    NOTE=hello
    """
  files: List<(Str, [u8])> = [("jobs/a.py", script), ("f.env", settings), ("jobs/here.xlsx", "x")]
  expect_path_report(files, "check f.env jobs --run-in jobs", 0, """
    Warning: line 2: CREDS should be an existing file, for jobs/a.py:4.
    Warning: line 1: SHEET should be an existing file, for jobs/a.py:3.
    Checked 6 settings, and found no problems.

    """)
}

test "a missing path that goes by position is a problem if the script stops without it"
    with scenarios {
  a = """
    import os, sys, pandas
    sheet = os.environ["SHEET"]
    if not os.path.exists(sheet):
        sys.exit("no sheet")
    print(pandas.read_csv(sheet))
    print(pandas.read_csv(os.environ["ROTA"]))
    """
  files: List<(Str, [u8])> = [("f.env", "SHEET=gone.csv\nROTA=gone.csv\n"), ("jobs/a.py", a)]
  expect_path_report(files, "check f.env jobs --run-in jobs", 1, """
    Problem: line 1: SHEET should be an existing file, for jobs/a.py:5.
    Warning: line 2: ROTA should be an existing file, for jobs/a.py:6.
    Checked 2 settings, and found 1 problem.

    """)
}

test "paths start in a setting's folder after a move, and only a caught one is a warning"
    with scenarios {
  a = """
    import contextlib, os
    os.chdir(os.environ["WORK"])
    print(open(os.environ["SHEET"]).read())
    print(open(os.environ["LETTER"]).read())
    with contextlib.suppress(OSError):
        print(open(os.environ["STATE"]).read())
    try:
        print(open(os.environ["FORM"]).read())
    except KeyError:
        print("no form")
    """
  settings = """
    WORK=data
    SHEET=fosters.csv
    LETTER=letter.txt
    STATE=sent.json
    FORM=intake.txt
    """
  files: List<(Str, [u8])> = [
    ("jobs/a.py", a),
    ("jobs/data/fosters.csv", "Rex\n"),
    ("jobs/letter.txt", "Dear foster\n"),
    ("f.env", settings),
  ]
  expect_path_report(files, "check f.env jobs --run-in jobs", 1, """
    Problem: line 5: FORM should be an existing file, for jobs/a.py:8.
    Problem: line 3: LETTER should be an existing file, for jobs/a.py:4.
    Warning: line 4: STATE should be an existing file, for jobs/a.py:6.
    Checked 5 settings, and found 2 problems.

    """)
}
