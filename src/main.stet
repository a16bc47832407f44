// settings-sheet SCRIPT
import cli
import io
import ./syntax { Parser }

// Says whether a script is Python 3.
data Options { script: cli.File }

Options is cli.Cli { script as "SCRIPT" }

fn main() -> u8 {
  options = cli.read<Options>("settings-sheet") catch e { return cli.report(e) }
  if Parser.parse([io.read(options.script.path())]).scripts[0] is :invalid(line) {
    return io.report(1, "settings-sheet: line {line} isn't Python 3")
  }

  0
}
