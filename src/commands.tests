// Helpers for the tests that run the real main, and the real Python parser, on a simulated machine.
import server/scenarios { CommandResult, run_command }
import ./main

pub fn with_files(files: [(Str, [u8])], scene: fn()) {
  scenarios.run(main.main, autostart: false, settings: ["HOME=/home/me"], files: files, scene)
}

pub fn failure(message: Str) -> CommandResult {
  CommandResult { exit_code: 2, stderr: "settings-sheet: {message}\n" }
}

// Runs a command among these files, and expects exactly this exit code and output.
pub fn expect_output(files: [(Str, [u8])], arguments: Str, code: u8, output: Str) {
  with_files(files, () => {
    expect run_command(arguments) == CommandResult { exit_code: code, stdout: output }
  })
}

// A script with a setting that's required, one that's required in some cases, and two that aren't.
pub const reminders = """
  host = os.environ['HOST']
  connect(host, int(os.getenv('PORT', '587')), int(os.getenv('PORT', 25)))
  if os.getenv('SMS', '').lower() == 'yes': text(os.getenv('TOKEN'))
  """
