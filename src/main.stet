// settings-sheet list SCRIPTS... [--skip PATH]...
// settings-sheet template SCRIPTS... [--skip PATH]... [--out FILE]
// settings-sheet check FILE SCRIPTS... [--skip PATH]... [--run-in FOLDER]
import cli
import io
import system
import ./describe
import ./filled
import ./infer
import ./logic { TooComplex }
import ./report
import ./review { Survey }
import ./scripts
import ./sheet { Sheet }
import ./template

// Finds the environment settings that Python scripts read. SCRIPTS are files or folders.
type Command =
  | list(scripts: Scripts, Skipping)                          // describe each setting
  | template(scripts: Scripts, Skipping, Destination)         // write a settings file to fill in
  | check(file: cli.File, scripts: Scripts, Skipping, Start)  // check a filled-in settings file

data Skipping {
  skip: List<cli.File>,  // leave out this script or folder of scripts, which is never started
}

data Destination {
  out: cli.File?,  // save it in this new file, and don't print it
}

data Start {
  run_in: cli.File?,  // also look for the paths that settings name, for scripts that start here
}

type Scripts = List<cli.File> where it.size > 0

Command is cli.Cli
Skipping is cli.Cli { skip as "--skip PATH" }
Destination is cli.Cli { out as "-o --out FILE" }
Start is cli.Cli { run_in as "--run-in FOLDER" }

table Exit   | code: u8 {
  fine       | 0
  problems   | 1
  failed     | 2
  incomplete | 3
}

type NoScripts {}

fn read_sheet(named: [cli.File], skipping: Skipping, follows_paths: Bool = false) -> Sheet {
  found = scripts.read_all(named, skipping.skip)
  if found.scripts.is_empty() and found.links.is_empty() { fail NoScripts {} }
  infer.infer(found.scripts, found.links, follows_paths)
}

fn completeness(found: Sheet) -> Exit {
  if found.gaps.is_empty() { :fine } else { :incomplete }
}

fn run(command: Command) -> Exit {
  // No command exits with 0 while there's a place where the scripts may read more.
  claim if succeeds and result is :fine {
    every read_sheet(_) returned known { known.gaps.is_empty() }
  }

  match command {
    :list(named, skipping) => {
      found = read_sheet(named, skipping)
      io.write_stdout(describe.listing(found))
      completeness(found)
    }
    :template(named, skipping, destination) => {
      found = read_sheet(named, skipping)
      if destination.out is some(file) {
        system.private_file_modes()  // It's about to be filled with passwords.
        io.save_new(file.path(), template.render(found))
      } else {
        io.write_stdout(template.render(found))
      }

      if not found.gaps.is_empty() {
        io.print_error(describe.as_lines(describe.gap_lines(found.gaps)).trim_end())
      }

      completeness(found)
    }
    :check(file, named, skipping, start) => check_file(file.path(), named, skipping, start.run_in)
  }
}

fn check_file(path: Path, named: [cli.File], skipping: Skipping, run_in: cli.File?) -> Exit {
  // The report is printed, and nothing else. It's written from the sheet and the findings alone.
  claim before io.write_stdout(text) {
    any review.findings(known, _, _) returned found { text == report.render(known, found).bytes }
  }

  claim if succeeds { io.write_stdout returned _ }
  claim never uses Stdout except [io.write_stdout]
  claim never uses Log

  // It only exits with 0 if the file was found to be good.
  claim if succeeds and result is :fine {
    any read_sheet(_) returned known {
      any filled.read(_) returned file {
        if run_in is none {
          review.verdict(known, review.findings(known, file)) is :good
        } else {
          any review.survey(_, _, _) returned looked {
            review.verdict(known, review.findings(known, file, looked)) is :good
          }
        }
      }
    }
  }

  // Nothing is looked for unless I ask.
  claim if run_in is none { review.survey never called }

  file = filled.read(path)
  known = read_sheet(named, skipping, follows_paths: run_in is not none)
  survey = if run_in is some(folder) {
    review.survey(known, file, folder.path())
  } else {
    Survey.empty()
  }

  findings = review.findings(known, file, survey)
  io.write_stdout(report.render(known, findings))
  match review.verdict(known, findings) {
    :good => :fine
    :has_problems => :problems
    :unsure => :incomplete
  }
}

fn main() -> u8 {
  // No file is ever replaced or removed, and no program is run.
  claim never uses files except [files.read, io.save_new]
  claim never uses programs

  // There's no other way to get at the settings file's text.
  claim never uses files except [filled.read, scripts.read_all, io.save_new, review.survey]

  command = cli.read<Command>("settings-sheet") catch e { return cli.report(e) }
  exit = run(command) catch e {
    message = match e {
      io.Error(error) => "{error}"
      NoScripts(_) => "there are no Python scripts there"
      scripts.NothingToSkip(typos) => "none of the scripts is at {typos.given.map(path => "\"{path}\"").join(" or ")}, so there's nothing to skip"
      TooComplex(_) => "the scripts have too many paths to follow, so try fewer at a time"
    }

    return io.report(Exit.failed.code, "settings-sheet: {system.unquoted_line(message)}")
  }

  exit.code
}
