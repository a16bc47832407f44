// settings-sheet list SCRIPTS...
import cli
import io
import system
import ./describe
import ./infer
import ./logic { TooComplex }
import ./scripts
import ./sheet { Sheet }

// Finds the environment settings that Python scripts read. SCRIPTS are files or folders.
type Command =
  | list(scripts: Scripts)  // describe each setting

type Scripts = List<cli.File> where it.size > 0

Command is cli.Cli

table Exit   | code: u8 {
  fine       | 0
  problems   | 1
  failed     | 2
  incomplete | 3
}

type NoScripts {}

fn read_sheet(named: [cli.File]) -> Sheet {
  found = scripts.read_all(named)
  if found.is_empty() { fail NoScripts {} }
  infer.infer(found)
}

fn completeness(found: Sheet) -> Exit {
  if found.gaps.is_empty() { :fine } else { :incomplete }
}

fn run(command: Command) -> Exit {
  match command {
    :list(named) => {
      found = read_sheet(named)
      io.write_stdout(describe.listing(found))
      completeness(found)
    }
  }
}

fn main() -> u8 {
  command = cli.read<Command>("settings-sheet") catch e { return cli.report(e) }
  exit = run(command) catch e {
    message = match e {
      io.Error(error) => "{error}"
      NoScripts(_) => "there are no Python scripts there"
      TooComplex(_) => "the scripts have too many paths to follow, so try fewer at a time"
    }

    return io.report(Exit.failed.code, "settings-sheet: {system.unquoted_line(message)}")
  }

  exit.code
}
