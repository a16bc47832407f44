// These tests run the commands with `--skip` on a simulated machine.
import file_details
import system
import server/scenarios { CommandResult, read_file, run_command }
import ./commands { failure, with_files }

fn with_experiments(scene: fn()) {
  files: List<(Str, [u8])> = [
    ("jobs/remind.py", "import os\nprint(os.environ['TOKEN'], os.getenv('PORT', '587'))"),
    ("jobs/old/tweet.py", "import os\nprint(os.environ['TWITTER_KEY'], os.getenv('PORT', '25'))"),
    ("jobs/old/2016/count.py", "print \"hello\""),
    ("f.env", "TOKEN=x\nTWITTER_KEY=y\n"),
  ]
  with_files(files, scene)
}

test "a name that only skipped scripts read is unknown, and their complaints drop out"
    with scenarios {
  expected = """
    Warning: line 2 sets a name that the scripts don't read.
    Checked 2 settings, and found no problems.

    """
  with_experiments(() => {
    expect run_command("check f.env jobs --skip jobs/old") == CommandResult { stdout: expected }
  })
}

test "skipped paths may overlap, and be spelled in any way" with scenarios {
  expected = """
    PORT
      Type: text.
      Optional.
      Default: "587" at jobs/remind.py:2.
      Read at jobs/remind.py:2.

    TOKEN
      Type: text.
      Required. Without it, jobs/remind.py:2 has nothing to fall back on.
      Read at jobs/remind.py:2.

    Found 2 settings.

    """
  arguments = each(
    "jobs --skip ./jobs/old/ --skip jobs/old/tweet.py",
    "--skip jobs/old/tweet.py --skip jobs//old jobs",
    ". --skip jobs/old/2016/.. --skip jobs/old/.",
    "jobs jobs/../jobs/old --skip jobs/old/2016 --skip ./jobs/old/tweet.py",
  )
  with_experiments(() => {
    expect run_command("list {arguments}") == CommandResult { stdout: expected }
  })
}

test "a script that's both named and skipped is skipped" with scenarios {
  expected = """
    # Write each value after its = sign. Put it in 'single quotes' if it has a space, a # or a $.
    # A setting that starts with # is left out. To set it, remove the #.
    # Keep your filled-in copy private, since it may hold passwords.

    # ======== Required ========

    # Type: text.
    # Required. Without it, jobs/remind.py:2 has nothing to fall back on.
    # Read at jobs/remind.py:2.
    TOKEN=

    # ======== Optional ========

    # Type: text.
    # Optional.
    # Default: "587" at jobs/remind.py:2.
    # Read at jobs/remind.py:2.
    #PORT=

    """
  with_experiments(() => {
    skip = each("jobs/old/tweet.py", "jobs/old")
    expect run_command("template jobs/remind.py jobs/old/tweet.py --skip {skip}")
      == CommandResult { stdout: expected }
  })
}

test "a folder doesn't cover the names that only start like it" with scenarios {
  files: List<(Str, [u8])> = [
    ("f.env", "SHEET=gone.csv\n"),
    ("jobs/old/a.py", "import os\nprint(open(os.environ['SHEET']).read(), os.environ['A'])"),
    ("jobs/old.py", "import os\nprint(os.environ['B'], os.environ['SHEET'])"),
    ("jobs/older/c.py", "import os\nprint(os.environ['C'])"),
  ]
  expected = """
    Problem: B needs a value. Without it, jobs/old.py:2 has nothing to fall back on.
    Problem: C needs a value. Without it, jobs/older/c.py:2 has nothing to fall back on.
    Checked 3 settings, and found 2 problems.

    """
  with_files(files, () => {
    expect run_command("check f.env jobs --skip jobs/old --run-in jobs")
      == CommandResult { exit_code: 1, stdout: expected }
  })
}

test "a skipped path that covers no script is named" with scenarios {
  typo = each("jobs/olf", "old", "jobs/ol", "f.env", "jobs/remind.py/x", "jobs/gone/../old")
  command = each("list", "check f.env", "template --out new.env")
  with_experiments(() => {
    expect run_command("{command} jobs --skip jobs/old --skip {typo}")
      == failure("none of the scripts is at \"{typo}\", so there's nothing to skip")
    expect read_file("new.env") is none
  })
}

test "a skipped path has to cover a script that was found" with scenarios {
  with_experiments(() => {
    expect run_command("list jobs/remind.py --skip jobs/old --skip x")
      == failure("none of the scripts is at \"jobs/old\" or \"x\", so there's nothing to skip")
    expect run_command("list jobs x.py --skip x.py") == failure("\"x.py\": no such file or folder")
  })
}

test "skipping every script is an error" with scenarios {
  with_experiments(() => {
    skip = each("jobs/old --skip jobs/remind.py", "jobs", ".", "/")
    expect run_command("list jobs --skip {skip}") == failure("there are no Python scripts there")
  })
}

// Lists jobs without jobs/old, and expects these settings. Each script there reads one of its own.
fn expect_settings(reminder: Str, expected: Str) {
  files: List<(Str, [u8])> = [
    ("jobs/remind.py", reminder),
    ("jobs/config.py", ""),
    ("jobs/old/__init__.py", "os.environ['PACKAGE']"),
    ("jobs/old/config.py", "os.environ['CONFIG']"),
    ("jobs/old/secrets.py", "os.environ['SECRETS']"),
    ("jobs/old/tweet.py", "from . import config, tweet\nos.environ['TWEET']"),
    ("jobs/old/plain/dates.py", "os.environ['DATES']"),
  ]
  with_files(files, () => {
    ran = run_command("list jobs --skip jobs/old")
    names = ran.stdout.lines().filter(line => not line.is_empty() and not line.has(' '))
    expect ran.exit_code == 0 and names.join(" ") == expected
  })
}

test "a skipped script still counts if it's imported" with scenarios {
  expect_settings(
    each(
      "import old.config",
      "from old import config as c",
      "from .old.config import *",
      "importlib.import_module('old.config')",
      "def never_called():\n  if False: import jobs.old.config",
    ),
    "CONFIG PACKAGE",
  )
  expect_settings("import old.tweet", "CONFIG PACKAGE TWEET")
  expect_settings("from old import *", "CONFIG PACKAGE SECRETS TWEET")
}

test "a skipped script counts if an import may mean it, but not if a namesake is meant"
    with scenarios {
  expect_settings("sys.path.insert(0, 'old'); import secrets", "SECRETS")
  expect_settings("sys.path.append('old'); from plain import dates", "DATES")
  expect_settings(each("import config", "from . import *", "from os import tweet"), "")
}

test "an imported script isn't taken to be started" with scenarios {
  files: List<(Str, [u8])> = [
    ("jobs/remind.py", "import tweet"),
    ("jobs/tweet.py", "def main(): open(os.environ['KEY'])\nif __name__ == '__main__': main()"),
    ("f.env", ""),
  ]
  with_files(files, () => {
    expect run_command("check f.env jobs --skip jobs/tweet.py --run-in jobs")
      == CommandResult { stdout: "Checked 0 settings, and found no problems.\n" }
  })
}

test "a file isn't called good if it lacks what an imported script needs" with scenarios {
  files: List<(Str, [u8])> = [
    ("jobs/remind.py", "import secrets\nif os.getenv('SMS'): send(secrets.TOKEN)"),
    ("jobs/secrets.py", "TOKEN = os.getenv('TOKEN')"),
    ("off.env", ""),
    ("on.env", "SMS=1"),
  ]
  with_files(files, () => {
    (file, named) = (each("off.env", "on.env"), each("jobs", "jobs/remind.py jobs/secrets.py"))
    ran = run_command("check {file} {named} --skip jobs/secrets.py")
    expect ran == run_command("check {file} {named}")
    expect ran.exit_code == if file == "on.env" { 1 } else { 0 }
  })
}

test "what can't be read only stops the command if it isn't skipped, or is imported"
    with scenarios {
  (denied, line) = each(
    ("jobs/old/tweet.py", "import old.tweet"),
    ("jobs/old/nightly", "import nightly"),
    ("jobs/old/lib", "import old.lib.dates"),
  )
  files: List<(Str, [u8])> = [
    ("jobs/a.py", ""),
    ("jobs/b.py", line),
    ("jobs/old/tweet.py", ""),
    ("jobs/old/nightly", "#!/usr/bin/python3"),
    ("jobs/old/lib/dates.py", ""),
  ]
  with_files(files, () => {
    scenarios.main_host().edit_disk(disk => {
      with Fs, Disk, FileInfo, FileControl = edit disk {
        file_details.chmod(system.any_path(denied), 0)
      }
    })

    expect run_command("list jobs --skip jobs/old --skip jobs/b.py")
      == CommandResult { stdout: "Found 0 settings.\n" }
    ran = run_command("list jobs --skip {each("jobs/old", "jobs/b.py")}")
    expect ran == failure("\"{denied}\": access is denied")
  })
}
