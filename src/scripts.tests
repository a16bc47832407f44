// Which scripts the commands find, and what they say of those that are missing.
import server/scenarios { CommandResult, run_command }
import ./commands { expect_output, failure, with_files }

test "a folder is searched for scripts, but not for other people's code" with scenarios {
  files: List<(Str, [u8])> = [
    ("s/remind.py", "os.environ['B']"),
    ("s/bin/nightly", "#!/usr/bin/env python3\nos.getenv('A')"),
    ("s/LICENSE", "os.environ['TEXT']"),
    ("s/.venv/x.py", "os.environ['HIDDEN']"),
    ("s/env/lib/site-packages/x.py", "os.environ['THEIRS']"),
  ]
  expected = """
    A
      Type: text.
      Optional.
      Read at s/bin/nightly:2.

    B
      Type: text.
      Required. Without it, s/remind.py:1 has nothing to fall back on.
      Read at s/remind.py:1.

    Found 2 settings.

    """
  with_files(files, () => {
    expect run_command(each("list s", "list ./s/ s/remind.py"))
      == CommandResult { stdout: expected }
  })
}

test "a gap is reported, with its own exit code" with scenarios {
  expected = """
    Found 0 settings.
    The scripts may read more settings than were found:
      old.py:1 isn't valid Python 3, so the script was skipped.

    """
  with_files([("old.py", "print 'hi'")], () => {
    expect run_command("list old.py") == CommandResult { exit_code: 3, stdout: expected }
  })
}

test "scripts that aren't there are an error" with scenarios {
  with_files([("s/notes.txt", "")], () => {
    expect run_command("list x.py") == failure("\"x.py\": no such file or folder")
    expect run_command("list s") == failure("there are no Python scripts there")
    expect run_command("list").exit_code == 2
  })
}

const left_out = "imports code that isn't among the scripts, so name the script's folder instead."

test "a file isn't called good if a script's neighbor was left out" with scenarios {
  files: List<(Str, [u8])> = [
    ("jobs/config.py", "import os\nSHEET = os.environ['FOSTER_SHEET']"),
    (
      "jobs/remind.py",
      "import csv, os\nimport config\nprint(config.SHEET, int(os.getenv('DAYS', '7')))",
    ),
    ("f.env", "DAYS=3\n"),
  ]
  with_files(files, () => {
    expect run_command("check f.env jobs/remind.py") == CommandResult {
      exit_code: 3,
      stdout: "The scripts may read more settings than were found:\n  jobs/remind.py:2 {left_out}\n"
        + "Checked 1 setting. Look at the places above before you rely on this file.\n",
    }

    expect run_command("check f.env jobs/remind.py jobs/config.py") == CommandResult {
      exit_code: 1,
      stdout: "Problem: FOSTER_SHEET needs a value. Without it, jobs/config.py:2 has nothing to fall back on.\n"
        + "Checked 2 settings, and found 1 problem.\n",
    }

    ran = run_command(each("list", "template") + " jobs/remind.py")
    expect ran.exit_code == 3 and ran.stdout.contains("  jobs/remind.py:2 {left_out}\n")
  })
}

test "the standard library isn't left out, nor is a library of a script in a folder"
    with scenarios {
  files: List<(Str, [u8])> = [
    ("a.py", "import os.path, smtplib\nfrom email.message import EmailMessage\nos.environ['A']"),
    ("jobs/a.py", "import os\nimport requests\nrequests.post(os.environ['A'])"),
    ("f.env", "A=x\n"),
  ]
  with_files(files, () => {
    named = each("a.py", "jobs", "jobs/a.py jobs", "jobs ./jobs/a.py", "jobs/../jobs/a.py jobs")
    expect run_command("check f.env {named}")
      == CommandResult { stdout: "Checked 1 setting, and found no problems.\n" }
  })
}

test "each line that imports what was left out is listed once" with scenarios {
  script = """
    import one, two
    from three import (a,
      b)
    import decouple, four
    from .five import a
    def never_called():
      if False: import six.a
    """
  other = "uses code that may read settings, and that isn't among the scripts."
  expected = """
    Found 0 settings.
    The scripts may read more settings than were found:
      a.py:1 {left_out}
      a.py:2 {left_out}
      a.py:4 {other}
      a.py:5 {other}
      a.py:7 {left_out}

    """
  with_files([("a.py", script), ("s/b.py", "import seven")], () => {
    expect run_command(each("list a.py", "list a.py s ./a.py"))
      == CommandResult { exit_code: 3, stdout: expected }
  })
}

test "a named script that the search of its folder skips still stands alone" with scenarios {
  with_files([("s/.a.py", "import one"), ("s/b.py", "import one")], () => {
    expect run_command("list s s/.a.py").stdout.ends_with("found:\n  s/.a.py:1 {left_out}\n")
  })
}

test "each kind of place where the scripts may read more keeps a file from being called good"
    with scenarios {
  a = """
    import os, sys, letters
    print(os.getenv(sys.argv[1]))
    letters.render(os.environ)
    print(os.environ["TOKEN"])
    """
  b = """
    from decouple import config
    print(config("KEY"))
    """
  c = """
    import os
    print "hello"
    """
  files: List<(Str, [u8])> = [
    ("jobs/a.py", a),
    ("jobs/b.py", b),
    ("jobs/c.py", c),
    ("f.env", "TOKEN=x\n"),
  ]
  expect_output(files, "check f.env jobs", 3, """
    The scripts may read more settings than were found:
      jobs/a.py:2 reads a setting whose name is only known when the script runs.
      jobs/a.py:3 uses the whole environment.
      jobs/b.py:1 uses code that may read settings, and that isn't among the scripts.
      jobs/c.py:2 isn't valid Python 3, so the script was skipped.
    Checked 1 setting. Look at the places above before you rely on this file.

    """)
}
