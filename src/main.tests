// These tests run the real main, and the real Python parser, on a simulated machine.
import server/scenarios { CommandResult, read_file, run_command }
import ./commands { expect_output, failure, with_files }

test "a folder is searched for scripts, but not for other people's code" with scenarios {
  files: List<(Str, [u8])> = [
    ("s/remind.py", "os.environ['B']"),
    ("s/bin/nightly", "#!/usr/bin/env python3\nos.getenv('A')"),
    ("s/LICENSE", "os.environ['TEXT']"),
    ("s/.venv/x.py", "os.environ['HIDDEN']"),
    ("s/env/lib/site-packages/x.py", "os.environ['THEIRS']"),
  ]
  expected = """
    A
      Type: text.
      Optional.
      Read at s/bin/nightly:2.

    B
      Type: text.
      Required. Without it, s/remind.py:1 has nothing to fall back on.
      Read at s/remind.py:1.

    Found 2 settings.

    """
  with_files(files, () => {
    expect run_command(each("list s", "list ./s/ s/remind.py"))
      == CommandResult { stdout: expected }
  })
}

test "a gap is reported, with its own exit code" with scenarios {
  expected = """
    Found 0 settings.
    The scripts may read more settings than were found:
      old.py:1 isn't valid Python 3, so the script was skipped.

    """
  with_files([("old.py", "print 'hi'")], () => {
    expect run_command("list old.py") == CommandResult { exit_code: 3, stdout: expected }
  })
}

test "scripts that aren't there are an error" with scenarios {
  with_files([("s/notes.txt", "")], () => {
    expect run_command("list x.py") == failure("\"x.py\": no such file or folder")
    expect run_command("list s") == failure("there are no Python scripts there")
    expect run_command("list").exit_code == 2
  })
}

const reminders = """
  host = os.environ['HOST']
  connect(host, int(os.getenv('PORT', '587')), int(os.getenv('PORT', 25)))
  if os.getenv('SMS', '').lower() == 'yes': text(os.getenv('TOKEN'))
  """

const reminders_template = """
  # Write each value after its = sign. Put it in 'single quotes' if it has a space, a # or a $.
  # A setting that starts with # is left out. To set it, remove the #.
  # Keep your filled-in copy private, since it may hold passwords.

  # ======== Required ========

  # Type: text.
  # Required. Without it, r.py:1 has nothing to fall back on.
  # Read at r.py:1.
  HOST=

  # ======== Required in some cases ========

  # Type: text.
  # Required when SMS is "yes". Without it, r.py:3 passes on None.
  # Read at r.py:3.
  #TOKEN=

  # ======== Optional ========

  # Type: a whole number.
  # Optional.
  # Default: "587" at r.py:2.
  # Default: 25 at r.py:2.
  # These defaults conflict, so it's best to set a value.
  # Read at r.py:2.
  #PORT=

  # Type: yes or no; for yes, write "yes".
  # Optional.
  # Default: "" at r.py:3.
  # Read at r.py:3.
  #SMS=

  """

test "the template is printed or saved" with scenarios {
  with_files([("r.py", reminders)], () => {
    expect run_command("template r.py") == CommandResult { stdout: reminders_template }
    expect run_command("template r.py --out new.env") == CommandResult {}
    expect read_file("new.env") == reminders_template
  })
}

test "the template never replaces a file" with scenarios {
  with_files([("r.py", reminders), ("filled.env", "HOST=x")], () => {
    expect run_command("template r.py --out filled.env").exit_code == 2
    expect read_file("filled.env") == "HOST=x"
  })
}

test "a script can't add lines to the template" with scenarios {
  with_files([("r.py", "os.getenv('A\\nB', 'x\\nC=1')")], () => {
    lines = run_command("template r.py").stdout.lines().map(line => Text(line))
    expect lines.all(line => line.is_empty() or line.starts_with("#"))
  })
}

test "the template has to be filled in, and then passes" with scenarios {
  done = reminders_template.replace("\nHOST=", "\nHOST=mail.example")
  with_files(
    [("r.py", reminders), ("blank", reminders_template), ("done", done), ("old.py", "print 1")],
    () => {
      expect run_command("check blank r.py") == CommandResult {
        exit_code: 1,
        stdout: "Problem: line 10: HOST needs a value. Without it, r.py:1 has nothing to fall back on.\n"
          + "Checked 4 settings, and found 1 problem.\n",
      }

      expect run_command("check done r.py")
        == CommandResult { stdout: "Checked 4 settings, and found no problems.\n" }
      expect run_command("check done r.py old.py").exit_code == 3
    },
  )
}

test "a settings file isn't quoted if it's damaged, or named as a script" with scenarios {
  files: List<(Str, [u8])> = [
    ("r.py", reminders),
    ("filled", "HOST=hunter2 £("),
    ("latin", concat(["HOST=hunter2", [0xa3]])),
  ]
  with_files(files, () => {
    (arguments, code) = each(("check latin r.py", 2), ("check r.py filled", 1), ("list filled", 3))
    ran = run_command(arguments)
    expect ran.exit_code == code and not (ran.stdout + ran.stderr).contains("hunter2")
  })
}

const left_out = "imports code that isn't among the scripts, so name the script's folder instead."

test "a file isn't called good if a script's neighbor was left out" with scenarios {
  files: List<(Str, [u8])> = [
    ("jobs/config.py", "import os\nSHEET = os.environ['FOSTER_SHEET']"),
    (
      "jobs/remind.py",
      "import csv, os\nimport config\nprint(config.SHEET, int(os.getenv('DAYS', '7')))",
    ),
    ("f.env", "DAYS=3\n"),
  ]
  with_files(files, () => {
    expect run_command("check f.env jobs/remind.py") == CommandResult {
      exit_code: 3,
      stdout: "The scripts may read more settings than were found:\n  jobs/remind.py:2 {left_out}\n"
        + "Checked 1 setting. Look at the places above before you rely on this file.\n",
    }

    expect run_command("check f.env jobs/remind.py jobs/config.py") == CommandResult {
      exit_code: 1,
      stdout: "Problem: FOSTER_SHEET needs a value. Without it, jobs/config.py:2 has nothing to fall back on.\n"
        + "Checked 2 settings, and found 1 problem.\n",
    }

    ran = run_command(each("list", "template") + " jobs/remind.py")
    expect ran.exit_code == 3 and ran.stdout.contains("  jobs/remind.py:2 {left_out}\n")
  })
}

test "the standard library isn't left out, nor is a library of a script in a folder"
    with scenarios {
  files: List<(Str, [u8])> = [
    ("a.py", "import os.path, smtplib\nfrom email.message import EmailMessage\nos.environ['A']"),
    ("jobs/a.py", "import os\nimport requests\nrequests.post(os.environ['A'])"),
    ("f.env", "A=x\n"),
  ]
  with_files(files, () => {
    named = each("a.py", "jobs", "jobs/a.py jobs", "jobs ./jobs/a.py", "jobs/../jobs/a.py jobs")
    expect run_command("check f.env {named}")
      == CommandResult { stdout: "Checked 1 setting, and found no problems.\n" }
  })
}

test "each line that imports what was left out is listed once" with scenarios {
  script = """
    import one, two
    from three import (a,
      b)
    import decouple, four
    from .five import a
    def never_called():
      if False: import six.a
    """
  other = "uses code that may read settings, and that isn't among the scripts."
  expected = """
    Found 0 settings.
    The scripts may read more settings than were found:
      a.py:1 {left_out}
      a.py:2 {left_out}
      a.py:4 {other}
      a.py:5 {other}
      a.py:7 {left_out}

    """
  with_files([("a.py", script), ("s/b.py", "import seven")], () => {
    expect run_command(each("list a.py", "list a.py s ./a.py"))
      == CommandResult { exit_code: 3, stdout: expected }
  })
}

test "a named script that the search of its folder skips still stands alone" with scenarios {
  with_files([("s/.a.py", "import one"), ("s/b.py", "import one")], () => {
    expect run_command("list s s/.a.py").stdout.ends_with("found:\n  s/.a.py:1 {left_out}\n")
  })
}

// Each of these lines of a script asks something else about a setting.
table Question | code: Str {
  passed_on    | "login(os.environ['A'])"
  converted    | "wait(int(os.getenv('A', '25')), json.loads(os.getenv('B', '1')))"
  listed       | "send([float(part) for part in os.getenv('B', '').split(',') if part])"
  switch       | "if os.getenv('A', '').lower() != 'no': text(os.environ['TOKEN'])"
  flag         | "if os.getenv('B'): print('dry')"
  refused      | "if os.getenv('B', 'plain') not in ('plain', 'tls'): raise E"
  chosen       | "if os.getenv('A') == 'short': print('short')"
  gap          | "os.getenv(input())"
  opened       | "open(os.path.expanduser(os.getenv('A', 'x'))); load(path=os.getenv('TOKEN', ''))"
  joined       | "open(os.path.join(os.environ['B'], 'x'), 'w'); open(find(os.environ['B']))"
}

// Each of these is a part of a settings file, with a secret in place of each *.
table Hideout | text: Str {
  plain       | "A=*"
  exported    | "export B = * # *"
  quoted      | "TOKEN=\"*\n*\""
  variable    | "B=$\{*}"
  unclosed    | "A='*"
  after_quote | "B='*' *"
  stray       | "TOKN=*"
  as_name     | "*=="
  own_line    | "*"
  comment     | "# *"
}

// These change what a line means, and not only what it holds.
fn is_syntax(c: Char) -> Bool { c is '\n' | '\r' | '\'' | '"' | '\\' | '#' | '$' | '=' }

type Few<T> = List<T> where it.size <= 6

test "nothing that's printed changes with a secret, however it's spelled" (
  questions: Few<Question>,
  hideouts: Few<Hideout>,
  letters: List<Char>,
) with scenarios {
  set_time_limit(120s)

  // Neither is a number, a word that a script knows, or anything like a setting's name.
  var secret = "9x8"
  for c in letters.filter(c => not is_syntax(c)) { secret.push_char(c) }
  form = hideouts.map(hideout => hideout.text).join("\n")
  source = questions.map(question => question.code).join("\n")
  (one, two) = (form.replace("*", secret), form.replace("*", "--HUNTER2--"))
  with_files([("r.py", source), ("one", one), ("two", two)], () => {
    ran = run_command("check one r.py")
    expect ran == run_command("check two r.py") and ran.stdout.contains("Checked ")
    looked = run_command("check one r.py --run-in .")
    expect looked == run_command("check two r.py --run-in .") and looked.stdout.contains("Checked ")
  })
}

test "a file isn't called good if a script gives up for want of a setting" with scenarios {
  script = """
    import os, sys, requests
    token = os.getenv("TOKEN")
    if not token:
        print("TOKEN is missing")
        sys.exit()
    requests.post("https://example.org", headers=\{"Authorization": token})
    """
  expect_output([("jobs/a.py", script), ("f.env", "")], "check f.env jobs", 1, """
    Problem: TOKEN needs a value. Without it, jobs/a.py:5 ends the script early.
    Checked 1 setting, and found 1 problem.

    """)
}

test "returning from main is giving up, but returning from another function isn't" with scenarios {
  script = """
    import os, logging, requests
    def notify(text):
        hook = os.getenv("SLACK_HOOK")
        if not hook:
            return
        requests.post(hook, json=\{"text": text})
    def main():
        token = os.getenv("TOKEN")
        if not token:
            logging.error("TOKEN is missing")
            return
        requests.get("https://example.org", headers=\{"Authorization": token})
        notify("done")
    if __name__ == "__main__":
        main()
    """
  expect_output([("jobs/a.py", script)], "list jobs", 0, """
    SLACK_HOOK
      Type: a web address.
      Optional.
      Read at jobs/a.py:3.

    TOKEN
      Type: text.
      Required. Without it, jobs/a.py:11 ends the script early.
      Read at jobs/a.py:8.

    Found 2 settings.

    """)
}

test "a switch may end a script, which then needs nothing more" with scenarios {
  script = """
    import os, sys, smtplib
    if os.getenv("SEND") != "1":
        sys.exit(0)
    host = os.getenv("SMTP_HOST", "")
    if not host:
        print("SMTP_HOST is missing")
        exit(0)
    smtplib.SMTP(host)
    """
  expect_output([("jobs/a.py", script)], "list jobs", 0, """
    SEND
      Type: yes or no; for yes, write "1".
      Optional.
      Read at jobs/a.py:2.

    SMTP_HOST
      Type: text.
      Required when SEND is "1". Without it, jobs/a.py:7 ends the script early.
      Default: "" at jobs/a.py:4.
      Read at jobs/a.py:4.

    Found 2 settings.

    """)
  expect_output([("jobs/a.py", script), ("f.env", "SEND=0\n")], "check f.env jobs", 0, """
    Checked 2 settings, and found no problems.

    """)
}

test "a value has to have as many parts as the script unpacks" with scenarios {
  script = """
    import os
    host, port = os.environ["SERVER"].split(":")
    user, password = os.environ["LOGIN"].split(":", 1)
    start, end = os.environ["HOURS"].split("-")
    print(host, port, user, password, start, end)
    """
  settings = "SERVER=mail\nLOGIN=ann:pass:word\nHOURS=9-12-17\n"
  expect_output([("jobs/a.py", script), ("f.env", settings)], "check f.env jobs", 1, """
    Problem: line 3: HOURS has to have 2 parts, for jobs/a.py:4.
    Problem: line 1: SERVER has to have 2 parts, for jobs/a.py:2.
    Checked 3 settings, and found 2 problems.

    """)
}

test "a number that's None when it's absent may be given to a library by keyword" with scenarios {
  script = """
    import os, time, requests
    t = os.getenv("TIMEOUT")
    timeout = int(t) if t else None
    requests.get("https://example.org", timeout=timeout)
    p = os.getenv("PAUSE")
    pause = int(p) if p else None
    time.sleep(pause)
    """
  expect_output([("jobs/a.py", script)], "list jobs", 0, """
    PAUSE
      Type: a whole number.
      Required. Without it, jobs/a.py:7 passes on None.
      Read at jobs/a.py:5.

    TIMEOUT
      Type: a whole number.
      Optional.
      Read at jobs/a.py:2.

    Found 2 settings.

    """)
}

test "an exit code isn't shown as a default" with scenarios {
  script = """
    import os, sys, mailer
    def main():
        host = os.getenv("SMTP_HOST")
        if not host:
            return 1
        tries = int(os.getenv("TRIES", "1"))
        return mailer.run(host, tries)
    sys.exit(main())
    """
  expect_output([("jobs/a.py", script)], "list jobs", 0, """
    SMTP_HOST
      Type: text.
      Required. Without it, jobs/a.py:8 stops with an error.
      Read at jobs/a.py:3.

    TRIES
      Type: a whole number.
      Optional.
      Default: "1" at jobs/a.py:6.
      Read at jobs/a.py:6.

    Found 2 settings.

    """)
}

test "a tab may follow export" with scenarios {
  script = "import os\nprint(os.environ['A'], os.environ['B'], os.environ['exported'])\n"
  expect_output(
    [("jobs/a.py", script), ("f.env", "export\tA=1\nexport \t B=2\nexported=3\n")],
    "check f.env jobs",
    0,
    """
      Checked 3 settings, and found no problems.

      """,
  )
}

// Expects this report from a check with `--run-in`. Without that option, no path may be mentioned.
fn expect_path_report(files: [(Str, [u8])], arguments: Str, code: u8, output: Str) {
  expect_output(files, arguments, code, output)
  with_files(files, () => {
    plain = run_command(arguments.cut_text(" --run-in").0).stdout
    expect not plain.contains("should be") and not plain.contains("looked for")
  })
}

test "a moved computer's missing files are each reported once" with scenarios {
  script = """
    import os
    from pathlib import Path
    def load(path):
        with open(path) as f:
            return f.read()
    print(load(os.environ["SHEET"]))
    print(Path(os.environ["LETTER"]).read_text())
    print(os.listdir(os.environ["PHOTOS"]))
    print(open(os.environ["FORM"], "rb").read())
    print(open(os.environ["SHEET"]).readline())
    """
  files: List<(Str, [u8])> = [
    ("jobs/a.py", script),
    (
      "f.env",
      "SHEET=/no-such-home/jo/fosters.csv\nPHOTOS=letter.txt\nLETTER=letter.txt\nFORM=forms\n",
    ),
    ("jobs/letter.txt", "Dear foster\n"),
    ("jobs/forms/intake.txt", "Name:\n"),
  ]
  expect_path_report(files, "check f.env jobs --run-in jobs", 1, """
    Problem: line 4: FORM should be an existing file, for jobs/a.py:9.
    Problem: line 2: PHOTOS should be an existing folder, for jobs/a.py:8.
    Problem: line 1: SHEET should be an existing file, for jobs/a.py:4.
    Checked 4 settings, and found 3 problems.

    """)
}

test "joined paths and defaults start in the folder that's given" with scenarios {
  script = """
    import os, sys
    from pathlib import Path
    data = Path(os.getenv("DATA_DIR", "data"))
    print((data / "letter.txt").read_text())
    print((data / "fosters.csv").read_text())
    print(open(os.path.join(data, "vets", "all.csv")).read())
    print(open(os.path.join(os.environ["PHOTOS"], sys.argv[1]), "rb").read())
    """
  files: List<(Str, [u8])> = [
    ("jobs/a.py", script),
    ("f.env", "PHOTOS=pictures\n"),
    ("data/letter.txt", "Dear foster\n"),
    ("jobs/data/fosters.csv", "Rex\n"),
  ]
  expect_path_report(files, "check f.env jobs --run-in .", 1, """
    Problem: DATA_DIR/fosters.csv should be an existing file, for jobs/a.py:5. The default is in use.
    Problem: DATA_DIR/vets/all.csv should be an existing file, for jobs/a.py:6. The default is in use.
    Problem: line 1: PHOTOS should be an existing folder, for jobs/a.py:7.
    Checked 2 settings, and found 3 problems.

    """)
}

test "what's written needs a folder, which the script may make" with scenarios {
  script = """
    import logging, os, sqlite3
    logging.basicConfig(filename=os.environ["LOG_FILE"])
    db = sqlite3.connect(os.environ["DB"])
    out = os.environ["OUT_DIR"]
    os.makedirs(out, exist_ok=True)
    with open(os.path.join(out, "count.txt"), "w") as f:
        f.write("3")
    print(open(os.path.join(out, "count.txt")).read())
    open(os.environ["REPORT"], "a").write("done")
    """
  files: List<(Str, [u8])> = [
    ("jobs/a.py", script),
    ("f.env", "LOG_FILE=logs/remind.log\nDB=sent.db\nOUT_DIR=out/weekly\nREPORT=forms\n"),
    ("jobs/forms/intake.txt", "Name:\n"),
  ]
  expect_path_report(files, "check f.env jobs --run-in jobs", 1, """
    Problem: line 1: LOG_FILE should be a file in an existing folder, for jobs/a.py:2.
    Problem: line 4: REPORT should be a file in an existing folder, for jobs/a.py:9.
    Checked 4 settings, and found 2 problems.

    """)
}

test "a path is only needed if my other settings lead to it" with scenarios {
  script = """
    import os
    phones = os.getenv("PHONES", "numbers.csv")
    if os.getenv("SMS") == "1":
        print(open(phones).read())
        print(open(os.environ["SMS_KEY"]).read())
    """
  files: List<(Str, [u8])> = [
    ("jobs/a.py", script),
    ("off.env", "SMS=0\nPHONES=phones.csv\n"),
    ("on.env", "SMS=1\nPHONES=phones.csv\n"),
  ]
  expect_path_report(files, "check off.env jobs --run-in jobs", 0, """
    Checked 3 settings, and found no problems.

    """)
  expect_path_report(files, "check on.env jobs --run-in jobs", 1, """
    Problem: line 2: PHONES should be an existing file, for jobs/a.py:4.
    Problem: SMS_KEY needs a value, given what you chose for SMS. Without it, jobs/a.py:5 has nothing to fall back on.
    Checked 3 settings, and found 2 problems.

    """)
}

test "a path that a script can do without is only a warning" with scenarios {
  script = """
    import json, os, sys, gspread
    state = os.getenv("STATE", "sent.json")
    if os.path.exists(state):
        print(json.load(open(state)))
    book = gspread.service_account(filename=os.environ["CREDS"])
    sheet = os.environ["SHEET"]
    if not os.path.exists(sheet):
        sys.exit("There's no sheet")
    print(open(sheet).read())
    """
  files: List<(Str, [u8])> = [
    ("jobs/a.py", script),
    ("f.env", "SHEET=fosters.csv\nCREDS=keys/google.json\n"),
  ]
  expect_path_report(files, "check f.env jobs --run-in jobs", 1, """
    Problem: line 1: SHEET should be an existing file, for jobs/a.py:9.
    Warning: line 2: CREDS should be an existing file, for jobs/a.py:5.
    Warning: STATE should be an existing file, for jobs/a.py:4. The default is in use.
    Checked 3 settings, and found 1 problem.

    """)
}

test "a path that can't be judged says so" with scenarios {
  script = """
    import os, platformdirs
    print(open(os.getenv("LETTER", platformdirs.user_data_dir("rescue"))).read())
    print(open(os.environ["SHEET"]).read())
    print(os.listdir(os.environ["PHOTOS"]))
    """
  files: List<(Str, [u8])> = [
    ("jobs/a.py", script),
    ("f.env", "SHEET=$\{HOME}/fosters.csv\nPHOTOS=~\n"),
  ]
  expect_path_report(files, "check f.env jobs --run-in jobs", 1, """
    Problem: line 2: PHOTOS should be an existing folder, for jobs/a.py:4.
    Warning: LETTER wasn't looked for, since jobs/a.py:2 works out its path.
    Warning: line 1: SHEET uses another variable, so its value wasn't checked.
    Checked 3 settings, and found 1 problem.

    """)
}

test "a missing file that goes to another library by position gets a warning" with scenarios {
  script = """
    import os, openpyxl, pandas, slack
    from google.oauth2.service_account import Credentials
    print(pandas.read_csv(os.environ["SHEET"]))
    print(Credentials.from_service_account_file(os.environ["CREDS"]))
    print(openpyxl.load_workbook(os.environ["BOOK"]))
    print(pandas.read_csv(os.environ["FEED"]))
    print(pandas.read_csv(filepath_or_buffer=os.environ["ROTA"]))
    slack.post(os.environ["NOTE"])
    """
  settings = """
    SHEET=gone.csv
    CREDS=gone.json
    BOOK=here.xlsx
    FEED=https://example.org/a.csv
    ROTA=https://example.org/b.csv
    NOTE=hello
    """
  files: List<(Str, [u8])> = [("jobs/a.py", script), ("f.env", settings), ("jobs/here.xlsx", "x")]
  expect_path_report(files, "check f.env jobs --run-in jobs", 0, """
    Warning: line 2: CREDS should be an existing file, for jobs/a.py:4.
    Warning: line 1: SHEET should be an existing file, for jobs/a.py:3.
    Checked 6 settings, and found no problems.

    """)
}

test "settings that a script collects before it stops are each asked for" with scenarios {
  a = """
    import os, sys
    missing = [n for n in ("USER", "TOKEN") if not os.getenv(n)]
    missing.sort()
    if missing:
        sys.exit(f"missing \{missing}")
    """
  b = """
    import os, sys
    missing = ", ".join(n for n in ("USER", "SHEET") if not os.getenv(n))
    if missing:
        sys.exit("missing " + missing)
    """
  c = """
    import os, sys
    ok = True
    for n in ("USER", "HOST"):
        ok &= bool(os.getenv(n))
    if not ok:
        sys.exit(1)
    """
  d = """
    import os, sys
    user, key = os.getenv("USER", ""), os.getenv("KEY", "")
    for n, v in zip(["USER", "KEY"], [user, key]):
        if not v:
            sys.exit(n)
    """
  e = """
    import os, sys
    bad = sum(1 for n in ("USER", "PHONE") if not os.getenv(n))
    if bad:
        sys.exit(1)
    """
  files: List<(Str, [u8])> = [
    ("f.env", "USER=ann\n"),
    ("jobs/a.py", a),
    ("jobs/b.py", b),
    ("jobs/c.py", c),
    ("jobs/d.py", d),
    ("jobs/e.py", e),
  ]
  expect_output(files, "check f.env jobs", 1, """
    Problem: HOST needs a value. Without it, jobs/c.py:6 stops with an error.
    Problem: KEY needs a value. Without it, jobs/d.py:5 stops with an error.
    Problem: PHONE needs a value. Without it, jobs/e.py:4 stops with an error.
    Problem: SHEET needs a value. Without it, jobs/b.py:4 stops with an error.
    Problem: TOKEN needs a value. Without it, jobs/a.py:5 stops with an error.
    Checked 6 settings, and found 5 problems.

    """)
}

test "a setting stays optional if it's only reported, or it's the work that fails" with scenarios {
  a = """
    import os
    missing = [n for n in ("CC", "FOOTER") if not os.getenv(n)]
    missing.sort()
    if missing:
        print("not set:", ", ".join(missing))
    """
  b = """
    import os, sys, requests
    r = requests.get("https://example.org", params=\{"tag": os.getenv("TAG", "")})
    if not r.ok:
        sys.exit("the request failed")
    """
  c = """
    import argparse, os
    p = argparse.ArgumentParser()
    p.add_argument("--days", type=int, default=os.getenv("DAYS", "3"))
    p.add_argument("--note", default=os.getenv("NOTE", ""))
    args = p.parse_args()
    if args.days < 1:
        p.error("too few days")
    if args.note:
        print(args.note)
    """
  files: List<(Str, [u8])> = [("f.env", ""), ("jobs/a.py", a), ("jobs/b.py", b), ("jobs/c.py", c)]
  expect_output(files, "check f.env jobs", 0, """
    Checked 5 settings, and found no problems.

    """)
}

test "a setting that's an option's default is checked further" with scenarios {
  a = """
    import argparse, os
    p = argparse.ArgumentParser()
    p.add_argument("--token", default=os.getenv("TOKEN", ""))
    p.add_argument("--port", type=int, default=os.getenv("PORT", "25"))
    p.add_argument("--days-ahead", default=os.getenv("DAYS", "3"))
    args = p.parse_args()
    days = int(args.days_ahead)
    if not args.token:
        p.error("need a token")
    print(args.token, args.port, days)
    """
  files: List<(Str, [u8])> = [("f.env", "PORT=abc\nDAYS=three\n"), ("jobs/a.py", a)]
  expect_output(files, "check f.env jobs", 1, """
    Problem: line 2: DAYS has to be a whole number, for jobs/a.py:7.
    Problem: line 1: PORT has to be a whole number, for jobs/a.py:4.
    Problem: TOKEN needs a value. Without it, jobs/a.py:9 stops with an error.
    Checked 3 settings, and found 3 problems.

    """)
}

test "a setting that a try may fail to replace is asked for" with scenarios {
  a = """
    import os, sys
    token = os.getenv("TOKEN")
    try:
        token = open("token.txt").read()
    except FileNotFoundError:
        pass
    if not token:
        sys.exit("no token")
    print(token)
    """
  b = """
    import os, sys
    KEY = os.getenv("KEY")
    try:
        from local_settings import KEY
    except ImportError:
        pass
    if not KEY:
        sys.exit("no key")
    print(KEY)
    """
  files: List<(Str, [u8])> = [("f.env", ""), ("jobs/a.py", a), ("jobs/b.py", b)]
  expect_output(files, "check f.env jobs", 1, """
    Problem: KEY needs a value. Without it, jobs/b.py:8 stops with an error.
    Problem: TOKEN needs a value. Without it, jobs/a.py:8 stops with an error.
    Checked 2 settings, and found 2 problems.

    """)
}

test "a default that a script puts in its own environment is shown" with scenarios {
  a = """
    import os
    if "PORT" not in os.environ: os.environ["PORT"] = "25"
    print(int(os.environ["PORT"]))
    """
  b = """
    import os
    print(int(os.getenv("PORT", "587")))
    """
  c = """
    import os
    os.environ["PORT"] = "2525"
    print(int(os.environ["PORT"]))
    """
  files: List<(Str, [u8])> = [("jobs/a.py", a), ("jobs/b.py", b), ("jobs/c.py", c)]
  expect_output(files, "list jobs", 0, """
    PORT
      Type: a whole number.
      Optional.
      Default: "25" at jobs/a.py:2.
      Default: "587" at jobs/b.py:2.
      These defaults conflict, so it's best to set a value.
      Read at jobs/a.py:2, jobs/a.py:3, jobs/b.py:2.

    Found 1 setting.

    """)
}

test "a part that a script can't convert is a problem" with scenarios {
  a = """
    import os
    h, m = os.environ["SEND_AT"].split(":")
    print(int(h), int(m))
    host, port = os.environ["SERVER"].split(":")
    print(host, int(port))
    print(int(os.environ["START"].split(":")[0]))
    first, last = os.environ["WINDOW"].split("-")
    print(int(first), int(last))
    """
  files: List<(Str, [u8])> = [
    ("f.env", "SEND_AT=9:30am\nSERVER=mail.example.org:587\nSTART=9am\nWINDOW=late\n"),
    ("jobs/a.py", a),
  ]
  expect_output(files, "check f.env jobs", 1, """
    Problem: line 1: SEND_AT has a part that has to be a whole number, for jobs/a.py:3.
    Problem: line 3: START has a part that has to be a whole number, for jobs/a.py:6.
    Problem: line 4: WINDOW has to have 2 parts, for jobs/a.py:7.
    Checked 4 settings, and found 3 problems.

    """)
}

test "a missing path that goes by position is a problem if the script stops without it"
    with scenarios {
  a = """
    import os, sys, pandas
    sheet = os.environ["SHEET"]
    if not os.path.exists(sheet):
        sys.exit("no sheet")
    print(pandas.read_csv(sheet))
    print(pandas.read_csv(os.environ["ROTA"]))
    """
  files: List<(Str, [u8])> = [("f.env", "SHEET=gone.csv\nROTA=gone.csv\n"), ("jobs/a.py", a)]
  expect_path_report(files, "check f.env jobs --run-in jobs", 1, """
    Problem: line 1: SHEET should be an existing file, for jobs/a.py:5.
    Warning: line 2: ROTA should be an existing file, for jobs/a.py:6.
    Checked 2 settings, and found 1 problem.

    """)
}
