// What `list` and `check` print, by subject. scripts.tests, skips.tests, template.tests and
// survey.tests run the commands too.
import server/scenarios { run_command }
import ./commands { expect_output, reminders, with_files }

// Which settings are required.

test "a file isn't called good if a script gives up for want of a setting" with scenarios {
  script = """
    import os, sys, requests
    token = os.getenv("TOKEN")
    if not token:
        print("TOKEN is missing")
        sys.exit()
    requests.post("https://example.org", headers=\{"Authorization": token})
    """
  expect_output([("jobs/a.py", script), ("f.env", "")], "check f.env jobs", 1, """
    Problem: TOKEN needs a value. Without it, jobs/a.py:5 ends the script early.
    Checked 1 setting, and found 1 problem.

    """)
}

test "returning from main is giving up, but returning from another function isn't" with scenarios {
  script = """
    import os, logging, requests
    def notify(text):
        hook = os.getenv("SLACK_HOOK")
        if not hook:
            return
        requests.post(hook, json=\{"text": text})
    def main():
        token = os.getenv("TOKEN")
        if not token:
            logging.error("TOKEN is missing")
            return
        requests.get("https://example.org", headers=\{"Authorization": token})
        notify("done")
    if __name__ == "__main__":
        main()
    """
  expect_output([("jobs/a.py", script)], "list jobs", 0, """
    SLACK_HOOK
      Type: a web address.
      Optional.
      Read at jobs/a.py:3.

    TOKEN
      Type: text.
      Required. Without it, jobs/a.py:11 ends the script early.
      Read at jobs/a.py:8.

    Found 2 settings.

    """)
}

test "a switch may end a script, which then needs nothing more" with scenarios {
  script = """
    import os, sys, smtplib
    if os.getenv("SEND") != "1":
        sys.exit(0)
    host = os.getenv("SMTP_HOST", "")
    if not host:
        print("SMTP_HOST is missing")
        exit(0)
    smtplib.SMTP(host)
    """
  expect_output([("jobs/a.py", script)], "list jobs", 0, """
    SEND
      Type: yes or no; for yes, write "1".
      Optional.
      Read at jobs/a.py:2.

    SMTP_HOST
      Type: text.
      Required when SEND is "1". Without it, jobs/a.py:7 ends the script early.
      Default: "" at jobs/a.py:4.
      Read at jobs/a.py:4.

    Found 2 settings.

    """)
  expect_output([("jobs/a.py", script), ("f.env", "SEND=0\n")], "check f.env jobs", 0, """
    Checked 2 settings, and found no problems.

    """)
}

test "a number that's None when it's absent may be given to a library by keyword" with scenarios {
  script = """
    import os, time, requests
    t = os.getenv("TIMEOUT")
    timeout = int(t) if t else None
    requests.get("https://example.org", timeout=timeout)
    p = os.getenv("PAUSE")
    pause = int(p) if p else None
    time.sleep(pause)
    """
  expect_output([("jobs/a.py", script)], "list jobs", 0, """
    PAUSE
      Type: a whole number.
      Required. Without it, jobs/a.py:7 passes on None.
      Read at jobs/a.py:5.

    TIMEOUT
      Type: a whole number.
      Optional.
      Read at jobs/a.py:2.

    Found 2 settings.

    """)
}

test "settings that a script collects before it stops are each asked for" with scenarios {
  a = """
    import os, sys
    missing = [n for n in ("USER", "TOKEN") if not os.getenv(n)]
    missing.sort()
    if missing:
        sys.exit(f"missing \{missing}")
    """
  b = """
    import os, sys
    missing = ", ".join(n for n in ("USER", "SHEET") if not os.getenv(n))
    if missing:
        sys.exit("missing " + missing)
    """
  c = """
    import os, sys
    ok = True
    for n in ("USER", "HOST"):
        ok &= bool(os.getenv(n))
    if not ok:
        sys.exit(1)
    """
  d = """
    import os, sys
    user, key = os.getenv("USER", ""), os.getenv("KEY", "")
    for n, v in zip(["USER", "KEY"], [user, key]):
        if not v:
            sys.exit(n)
    """
  e = """
    import os, sys
    bad = sum(1 for n in ("USER", "PHONE") if not os.getenv(n))
    if bad:
        sys.exit(1)
    """
  files: List<(Str, [u8])> = [
    ("f.env", "USER=ann\n"),
    ("jobs/a.py", a),
    ("jobs/b.py", b),
    ("jobs/c.py", c),
    ("jobs/d.py", d),
    ("jobs/e.py", e),
  ]
  expect_output(files, "check f.env jobs", 1, """
    Problem: HOST needs a value. Without it, jobs/c.py:6 stops with an error.
    Problem: KEY needs a value. Without it, jobs/d.py:5 stops with an error.
    Problem: PHONE needs a value. Without it, jobs/e.py:4 stops with an error.
    Problem: SHEET needs a value. Without it, jobs/b.py:4 stops with an error.
    Problem: TOKEN needs a value. Without it, jobs/a.py:5 stops with an error.
    Checked 6 settings, and found 5 problems.

    """)
}

test "a setting stays optional if it's only reported, or it's the work that fails" with scenarios {
  a = """
    import os
    missing = [n for n in ("CC", "FOOTER") if not os.getenv(n)]
    missing.sort()
    if missing:
        print("not set:", ", ".join(missing))
    """
  b = """
    import os, sys, requests
    r = requests.get("https://example.org", params=\{"tag": os.getenv("TAG", "")})
    if not r.ok:
        sys.exit("the request failed")
    """
  c = """
    import argparse, os
    p = argparse.ArgumentParser()
    p.add_argument("--days", type=int, default=os.getenv("DAYS", "3"))
    p.add_argument("--note", default=os.getenv("NOTE", ""))
    args = p.parse_args()
    if args.days < 1:
        p.error("too few days")
    if args.note:
        print(args.note)
    """
  files: List<(Str, [u8])> = [("f.env", ""), ("jobs/a.py", a), ("jobs/b.py", b), ("jobs/c.py", c)]
  expect_output(files, "check f.env jobs", 0, """
    Checked 5 settings, and found no problems.

    """)
}

test "a setting that a try may fail to replace is asked for" with scenarios {
  a = """
    import os, sys
    token = os.getenv("TOKEN")
    try:
        token = open("token.txt").read()
    except FileNotFoundError:
        pass
    if not token:
        sys.exit("no token")
    print(token)
    """
  b = """
    import os, sys
    KEY = os.getenv("KEY")
    try:
        from local_settings import KEY
    except ImportError:
        pass
    if not KEY:
        sys.exit("no key")
    print(KEY)
    """
  files: List<(Str, [u8])> = [("f.env", ""), ("jobs/a.py", a), ("jobs/b.py", b)]
  expect_output(files, "check f.env jobs", 1, """
    Problem: KEY needs a value. Without it, jobs/b.py:8 stops with an error.
    Problem: TOKEN needs a value. Without it, jobs/a.py:8 stops with an error.
    Checked 2 settings, and found 2 problems.

    """)
}

test "a setting is asked for if a slice or a thread leads to a stop, but not if work does"
    with scenarios {
  a = """
    import os, sys
    missing = [n for n in ("USER", "TOKEN") if not os.getenv(n)]
    if missing[:3]:
        sys.exit("some settings are missing")
    """
  b = """
    import os, threading, mailer
    def job(key):
        if not key:
            raise ValueError("no key")
        mailer.text(key)
    threading.Thread(target=job, args=(os.getenv("KEY", ""),)).start()
    """
  c = """
    import os, sys, mailer
    if not mailer.send(os.getenv("FOOTER", "")[:80]):
        sys.exit("the mail failed")
    """
  files: List<(Str, [u8])> = [
    ("jobs/a.py", a),
    ("jobs/b.py", b),
    ("jobs/c.py", c),
    ("f.env", "USER=ann\n"),
  ]
  expect_output(files, "check f.env jobs", 1, """
    Problem: KEY needs a value. Without it, jobs/b.py:4 stops with an error.
    Problem: TOKEN needs a value. Without it, jobs/a.py:4 stops with an error.
    Checked 4 settings, and found 2 problems.

    """)
}

// Defaults.

test "an exit code isn't shown as a default" with scenarios {
  script = """
    import os, sys, mailer
    def main():
        host = os.getenv("SMTP_HOST")
        if not host:
            return 1
        tries = int(os.getenv("TRIES", "1"))
        return mailer.run(host, tries)
    sys.exit(main())
    """
  expect_output([("jobs/a.py", script)], "list jobs", 0, """
    SMTP_HOST
      Type: text.
      Required. Without it, jobs/a.py:8 stops with an error.
      Read at jobs/a.py:3.

    TRIES
      Type: a whole number.
      Optional.
      Default: "1" at jobs/a.py:6.
      Read at jobs/a.py:6.

    Found 2 settings.

    """)
}

test "a default that a script puts in its own environment is shown" with scenarios {
  a = """
    import os
    if "PORT" not in os.environ: os.environ["PORT"] = "25"
    print(int(os.environ["PORT"]))
    """
  b = """
    import os
    print(int(os.getenv("PORT", "587")))
    """
  c = """
    import os
    os.environ["PORT"] = "2525"
    print(int(os.environ["PORT"]))
    """
  files: List<(Str, [u8])> = [("jobs/a.py", a), ("jobs/b.py", b), ("jobs/c.py", c)]
  expect_output(files, "list jobs", 0, """
    PORT
      Type: a whole number.
      Optional.
      Default: "25" at jobs/a.py:2.
      Default: "587" at jobs/b.py:2.
      These defaults conflict, so it's best to set a value.
      Read at jobs/a.py:2, jobs/a.py:3, jobs/b.py:2.

    Found 1 setting.

    """)
}

// The values in a settings file.

test "a tab may follow export" with scenarios {
  script = "import os\nprint(os.environ['A'], os.environ['B'], os.environ['exported'])\n"
  expect_output(
    [("jobs/a.py", script), ("f.env", "export\tA=1\nexport \t B=2\nexported=3\n")],
    "check f.env jobs",
    0,
    """
      Checked 3 settings, and found no problems.

      """,
  )
}

test "a value has to have as many parts as the script unpacks" with scenarios {
  script = """
    import os
    host, port = os.environ["SERVER"].split(":")
    user, password = os.environ["LOGIN"].split(":", 1)
    start, end = os.environ["HOURS"].split("-")
    print(host, port, user, password, start, end)
    """
  settings = "SERVER=mail\nLOGIN=ann:pass:word\nHOURS=9-12-17\n"
  expect_output([("jobs/a.py", script), ("f.env", settings)], "check f.env jobs", 1, """
    Problem: line 3: HOURS has to have 2 parts, for jobs/a.py:4.
    Problem: line 1: SERVER has to have 2 parts, for jobs/a.py:2.
    Checked 3 settings, and found 2 problems.

    """)
}

test "a part that a script can't convert is a problem" with scenarios {
  a = """
    import os
    h, m = os.environ["SEND_AT"].split(":")
    print(int(h), int(m))
    host, port = os.environ["SERVER"].split(":")
    print(host, int(port))
    print(int(os.environ["START"].split(":")[0]))
    first, last = os.environ["WINDOW"].split("-")
    print(int(first), int(last))
    """
  files: List<(Str, [u8])> = [
    ("f.env", "SEND_AT=9:30am\nSERVER=mail.example.org:587\nSTART=9am\nWINDOW=late\n"),
    ("jobs/a.py", a),
  ]
  expect_output(files, "check f.env jobs", 1, """
    Problem: line 1: SEND_AT has a part that has to be a whole number, for jobs/a.py:3.
    Problem: line 3: START has a part that has to be a whole number, for jobs/a.py:6.
    Problem: line 4: WINDOW has to have 2 parts, for jobs/a.py:7.
    Checked 4 settings, and found 3 problems.

    """)
}

test "a setting that's an option's default is checked further" with scenarios {
  a = """
    import argparse, os
    p = argparse.ArgumentParser()
    p.add_argument("--token", default=os.getenv("TOKEN", ""))
    p.add_argument("--port", type=int, default=os.getenv("PORT", "25"))
    p.add_argument("--days-ahead", default=os.getenv("DAYS", "3"))
    args = p.parse_args()
    days = int(args.days_ahead)
    if not args.token:
        p.error("need a token")
    print(args.token, args.port, days)
    """
  files: List<(Str, [u8])> = [("f.env", "PORT=abc\nDAYS=three\n"), ("jobs/a.py", a)]
  expect_output(files, "check f.env jobs", 1, """
    Problem: line 2: DAYS has to be a whole number, for jobs/a.py:7.
    Problem: line 1: PORT has to be a whole number, for jobs/a.py:4.
    Problem: TOKEN needs a value. Without it, jobs/a.py:9 stops with an error.
    Checked 3 settings, and found 3 problems.

    """)
}

test "parts are counted, converted and tested, however the value is split" with scenarios {
  a = """
    import os, mailer
    scheme, _, host = os.environ["RELAY"].partition(":")
    if scheme == "tls":
        mailer.secure(host, os.environ["CERT"])
    name, share = os.environ["SHARE"].rsplit("=", 1)
    print(name, float(share))
    first, second, third = os.environ["ROTA"].split(",", 2)
    print(first, second, third)
    place, port = os.environ["SERVER"].rsplit(":", 1)
    print(place, int(port))
    """
  settings = """
    RELAY=tls:mail.example.org
    SHARE=dogs=half
    ROTA=ann,bo
    SERVER=[::1]:587
    """
  files: List<(Str, [u8])> = [("jobs/a.py", a), ("f.env", settings)]
  expect_output(files, "check f.env jobs", 1, """
    Problem: CERT needs a value, given what you chose for RELAY. Without it, jobs/a.py:4 has nothing to fall back on.
    Problem: line 3: ROTA has to have 3 parts, for jobs/a.py:7.
    Problem: line 2: SHARE has a part that has to be a number, for jobs/a.py:6.
    Checked 5 settings, and found 3 problems.

    """)
}

test "a file's problems come before its warnings, and a stray line is given by its number"
    with scenarios {
  a = """
    import os, mailer
    mailer.login(os.environ["SMTP_HOST"], os.environ["SMTP_PASSWORD"])
    mailer.greet(os.getenv("GREETING", "Hello"))
    style = os.getenv("STYLE", "long")
    if style == "short":
        mailer.brief()
    elif style == "long":
        mailer.full()
    """
  settings = """
    SMTP_HOST=old.example.org
    SMTP_PASWORD=hunter2
    GREETING=
    STYLE=medium
    hunter2
    SMTP_HOST=mail.example.org
    """
  files: List<(Str, [u8])> = [("jobs/a.py", a), ("f.env", settings)]
  expect_output(files, "check f.env jobs", 1, """
    Problem: SMTP_PASSWORD needs a value. Without it, jobs/a.py:2 has nothing to fall back on.
    Problem: line 5 isn't of the form NAME=value, or its quotes don't match.
    Warning: line 3: GREETING is blank, which may replace its default. To keep the default, remove the line.
    Warning: line 4: STYLE isn't one of the choices that the scripts look for. See the template.
    Warning: line 1 is replaced by a later line with the same name.
    Warning: line 2 sets a name that the scripts don't read. Did you mean SMTP_PASSWORD?
    Checked 4 settings, and found 2 problems.

    """)
}

test "a switch that would be misread is a problem, as is a number that's out of range"
    with scenarios {
  a = """
    import os, sys, mailer
    if os.getenv("SMS", "false") == "true":
        mailer.text()
    if not os.getenv("DRY_RUN"):
        mailer.send()
    if not 1 <= int(os.getenv("PORT", "25")) <= 65535:
        sys.exit("bad port")
    """
  settings = """
    SMS=True
    DRY_RUN=false
    PORT=70000
    """
  files: List<(Str, [u8])> = [("jobs/a.py", a), ("f.env", settings)]
  expect_output(files, "check f.env jobs", 1, """
    Problem: line 2: DRY_RUN is turned on by any value at all. To turn it off, remove the line.
    Problem: line 1: SMS isn't spelled in a way that jobs/a.py:2 understands. See the template.
    Problem: jobs/a.py:7 stops with an error, given what you chose for PORT.
    Checked 3 settings, and found 3 problems.

    """)
}

// Secrets.

test "a settings file isn't quoted if it's damaged, or named as a script" with scenarios {
  files: List<(Str, [u8])> = [
    ("r.py", reminders),
    ("filled", "HOST=hunter2 £("),
    ("latin", concat(["HOST=hunter2", [0xa3]])),
  ]
  with_files(files, () => {
    (arguments, code) = each(("check latin r.py", 2), ("check r.py filled", 1), ("list filled", 3))
    ran = run_command(arguments)
    expect ran.exit_code == code and not (ran.stdout + ran.stderr).contains("hunter2")
  })
}

// Each of these lines of a script asks something else about a setting.
table Question | code: Str {
  passed_on    | "login(os.environ['A'])"
  converted    | "wait(int(os.getenv('A', '25')), json.loads(os.getenv('B', '1')))"
  listed       | "send([float(part) for part in os.getenv('B', '').split(',') if part])"
  switch       | "if os.getenv('A', '').lower() != 'no': text(os.environ['TOKEN'])"
  flag         | "if os.getenv('B'): print('dry')"
  refused      | "if os.getenv('B', 'plain') not in ('plain', 'tls'): raise E"
  chosen       | "if os.getenv('A') == 'short': print('short')"
  gap          | "os.getenv(input())"
  opened       | "open(os.path.expanduser(os.getenv('A', 'x'))); load(path=os.getenv('TOKEN', ''))"
  joined       | "open(os.path.join(os.environ['B'], 'x'), 'w'); open(find(os.environ['B']))"
}

// Each of these is a part of a settings file, with a secret in place of each *.
table Hideout | text: Str {
  plain       | "A=*"
  exported    | "export B = * # *"
  quoted      | "TOKEN=\"*\n*\""
  variable    | "B=$\{*}"
  unclosed    | "A='*"
  after_quote | "B='*' *"
  stray       | "TOKN=*"
  as_name     | "*=="
  own_line    | "*"
  comment     | "# *"
}

// These change what a line means, and not only what it holds.
fn is_syntax(c: Char) -> Bool { c is '\n' | '\r' | '\'' | '"' | '\\' | '#' | '$' | '=' }

type Few<T> = List<T> where it.size <= 6

test "nothing that's printed changes with a secret, however it's spelled" (
  questions: Few<Question>,
  hideouts: Few<Hideout>,
  letters: List<Char>,
) with scenarios {
  set_time_limit(120s)

  // Neither is a number, a word that a script knows, or anything like a setting's name.
  var secret = "9x8"
  for c in letters.filter(c => not is_syntax(c)) { secret.push_char(c) }
  form = hideouts.map(hideout => hideout.text).join("\n")
  source = questions.map(question => question.code).join("\n")
  (one, two) = (form.replace("*", secret), form.replace("*", "--HUNTER2--"))
  with_files([("r.py", source), ("one", one), ("two", two)], () => {
    ran = run_command("check one r.py")
    expect ran == run_command("check two r.py") and ran.stdout.contains("Checked ")
    looked = run_command("check one r.py --run-in .")
    expect looked == run_command("check two r.py --run-in .") and looked.stdout.contains("Checked ")
  })
}
