// These tests run `template` on a simulated machine.
import server/scenarios { CommandResult, read_file, run_command }
import ./commands { expect_output, reminders, with_files }

const reminders_template = """
  # Write each value after its = sign. Put it in 'single quotes' if it has a space, a # or a $.
  # A setting that starts with # is left out. To set it, remove the #.
  # Keep your filled-in copy private, since it may hold passwords.

  # ======== Required ========

  # Type: text.
  # Required. Without it, r.py:1 has nothing to fall back on.
  # Read at r.py:1.
  HOST=

  # ======== Required in some cases ========

  # Type: text.
  # Required when SMS is "yes". Without it, r.py:3 passes on None.
  # Read at r.py:3.
  #TOKEN=

  # ======== Optional ========

  # Type: a whole number.
  # Optional.
  # Default: "587" at r.py:2.
  # Default: 25 at r.py:2.
  # These defaults conflict, so it's best to set a value.
  # Read at r.py:2.
  #PORT=

  # Type: yes or no; for yes, write "yes".
  # Optional.
  # Default: "" at r.py:3.
  # Read at r.py:3.
  #SMS=

  """

test "the template is printed or saved" with scenarios {
  with_files([("r.py", reminders)], () => {
    expect run_command("template r.py") == CommandResult { stdout: reminders_template }
    expect run_command("template r.py --out new.env") == CommandResult {}
    expect read_file("new.env") == reminders_template
  })
}

test "the template never replaces a file" with scenarios {
  with_files([("r.py", reminders), ("filled.env", "HOST=x")], () => {
    ran = run_command("template r.py --out filled.env")
    expect ran.exit_code == 2 and ran.stdout == "" and ran.stderr.contains("filled.env")
    expect read_file("filled.env") == "HOST=x"
  })
}

test "a script can't add lines to the template" with scenarios {
  with_files([("r.py", "os.getenv('A\\nB', 'x\\nC=1')")], () => {
    lines = run_command("template r.py").stdout.lines().map(line => Text(line))
    expect lines.all(line => line.is_empty() or line.starts_with("#"))
  })
}

test "the template has to be filled in, and then passes" with scenarios {
  done = reminders_template.replace("\nHOST=", "\nHOST=mail.example")
  with_files(
    [("r.py", reminders), ("blank", reminders_template), ("done", done), ("old.py", "print 1")],
    () => {
      expect run_command("check blank r.py") == CommandResult {
        exit_code: 1,
        stdout: "Problem: line 10: HOST needs a value. Without it, r.py:1 has nothing to fall back on.\n"
          + "Checked 4 settings, and found 1 problem.\n",
      }

      expect run_command("check done r.py")
        == CommandResult { stdout: "Checked 4 settings, and found no problems.\n" }
      expect run_command("check done r.py old.py").exit_code == 3
    },
  )
}

test "the template has the settings that a class reads, and a default that's another setting"
    with scenarios {
  a = """
    import json, os, mailer
    class Config:
        def __init__(self):
            self.sender = os.getenv("SENDER").lower()
            self.reply_to = os.getenv("REPLY_TO", os.environ["ADMIN"])
            self.pause = float(os.getenv("PAUSE", "0.5"))
    config = Config()
    mailer.send(config.sender, config.reply_to, config.pause)
    if os.getenv("SMS") == "1":
        mailer.text(json.loads(os.environ["PHONES"]))
    """
  files: List<(Str, [u8])> = [("jobs/a.py", a)]
  expect_output(files, "template jobs", 0, """
    # Write each value after its = sign. Put it in 'single quotes' if it has a space, a # or a $.
    # A setting that starts with # is left out. To set it, remove the #.
    # Keep your filled-in copy private, since it may hold passwords.

    # ======== Required ========

    # Type: text.
    # Required. Without it, jobs/a.py:5 has nothing to fall back on.
    # Read at jobs/a.py:5.
    ADMIN=

    # Type: text.
    # Required. Without it, jobs/a.py:4 crashes.
    # Read at jobs/a.py:4.
    SENDER=

    # ======== Required in some cases ========

    # Type: JSON.
    # Required when SMS is "1". Without it, jobs/a.py:10 has nothing to fall back on.
    # Read at jobs/a.py:10.
    #PHONES=

    # ======== Optional ========

    # Type: a number.
    # Optional.
    # Default: "0.5" at jobs/a.py:6.
    # Read at jobs/a.py:6.
    #PAUSE=

    # Type: text.
    # Optional.
    # Default: the value of ADMIN at jobs/a.py:5.
    # Read at jobs/a.py:5.
    #REPLY_TO=

    # Type: yes or no; for yes, write "1".
    # Optional.
    # Read at jobs/a.py:9.
    #SMS=

    """)
}
