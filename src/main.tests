// These tests run the real main, and the real Python parser, on a simulated machine.
import server/scenarios { CommandResult, run_command, write_file }

fn with_files(files: [(Str, [u8])], scene: fn()) {
  scenarios.run(main, autostart: false, files: files, scene)
}

test "a folder is searched for scripts, but not for other people's code" with scenarios {
  files: List<(Str, [u8])> = [
    ("s/remind.py", "os.environ['B']"),
    ("s/bin/nightly", "#!/usr/bin/env python3\nos.getenv('A')"),
    ("s/LICENSE", "os.environ['TEXT']"),
    ("s/.venv/x.py", "os.environ['HIDDEN']"),
    ("s/env/lib/site-packages/x.py", "os.environ['THEIRS']"),
  ]
  expected = """
    A
      Type: text.
      Optional.
      Read at s/bin/nightly:2.

    B
      Type: text.
      Required. Without it, s/remind.py:1 has nothing to fall back on.
      Read at s/remind.py:1.

    Found 2 settings.

    """
  with_files(files, () => {
    expect run_command(each("list s", "list ./s/ s/remind.py"))
      == CommandResult { stdout: expected }
  })
}

test "a gap is reported, with its own exit code" with scenarios {
  expected = """
    Found 0 settings.
    The scripts may read more settings than were found:
      old.py:1 isn't valid Python 3, so the script was skipped.

    """
  with_files([("old.py", "print 'hi'")], () => {
    expect run_command("list old.py") == CommandResult { exit_code: 3, stdout: expected }
  })
}

fn failure(message: Str) -> CommandResult {
  CommandResult { exit_code: 2, stderr: "settings-sheet: {message}\n" }
}

test "scripts that aren't there are an error" with scenarios {
  with_files([("s/notes.txt", "")], () => {
    expect run_command("list x.py") == failure("\"x.py\": no such file or folder")
    expect run_command("list s") == failure("there are no Python scripts there")
    expect run_command("list").exit_code == 2
  })
}
