// These tests run `template` on a simulated machine.
import server/scenarios { CommandResult, read_file, run_command }
import ./commands { reminders, with_files }

const reminders_template = """
  # Write each value after its = sign. Put it in 'single quotes' if it has a space, a # or a $.
  # A setting that starts with # is left out. To set it, remove the #.
  # Keep your filled-in copy private, since it may hold passwords.

  # ======== Required ========

  # Type: text.
  # Required. Without it, r.py:1 has nothing to fall back on.
  # Read at r.py:1.
  HOST=

  # ======== Required in some cases ========

  # Type: text.
  # Required when SMS is "yes". Without it, r.py:3 passes on None.
  # Read at r.py:3.
  #TOKEN=

  # ======== Optional ========

  # Type: a whole number.
  # Optional.
  # Default: "587" at r.py:2.
  # Default: 25 at r.py:2.
  # These defaults conflict, so it's best to set a value.
  # Read at r.py:2.
  #PORT=

  # Type: yes or no; for yes, write "yes".
  # Optional.
  # Default: "" at r.py:3.
  # Read at r.py:3.
  #SMS=

  """

test "the template is printed or saved" with scenarios {
  with_files([("r.py", reminders)], () => {
    expect run_command("template r.py") == CommandResult { stdout: reminders_template }
    expect run_command("template r.py --out new.env") == CommandResult {}
    expect read_file("new.env") == reminders_template
  })
}

test "the template never replaces a file" with scenarios {
  with_files([("r.py", reminders), ("filled.env", "HOST=x")], () => {
    expect run_command("template r.py --out filled.env").exit_code == 2
    expect read_file("filled.env") == "HOST=x"
  })
}

test "a script can't add lines to the template" with scenarios {
  with_files([("r.py", "os.getenv('A\\nB', 'x\\nC=1')")], () => {
    lines = run_command("template r.py").stdout.lines().map(line => Text(line))
    expect lines.all(line => line.is_empty() or line.starts_with("#"))
  })
}

test "the template has to be filled in, and then passes" with scenarios {
  done = reminders_template.replace("\nHOST=", "\nHOST=mail.example")
  with_files(
    [("r.py", reminders), ("blank", reminders_template), ("done", done), ("old.py", "print 1")],
    () => {
      expect run_command("check blank r.py") == CommandResult {
        exit_code: 1,
        stdout: "Problem: line 10: HOST needs a value. Without it, r.py:1 has nothing to fall back on.\n"
          + "Checked 4 settings, and found 1 problem.\n",
      }

      expect run_command("check done r.py")
        == CommandResult { stdout: "Checked 4 settings, and found no problems.\n" }
      expect run_command("check done r.py old.py").exit_code == 3
    },
  )
}
