// Reads the command line, has the command carried out, and prints its outcome or its failure.
import cli
import io
import system
import zone
import ./command_line { Options }
import ./commands
import ./outcome { Exit }
import ./refusal { Refusal }
import ./storage

// Only `storage.change` writes a file, so no command can save out of turn or a part at a time.
claim never uses files except [files.read, storage.change]

fn complain(exit: Exit, message: Str) -> u8 {
  io.report(exit.code, "shade: {system.unquoted_line(message)}")
}

fn warn(warnings: [Text]) {
  for warning in warnings { io.print_error("shade: {warning}") }
}

fn main() -> u8 {
  claim storage.change.calls.size <= 1

  // A change gives each warning only once, so nothing that goes wrong after it may skip them.
  claim after commands.run(_, _) returned done { warn(done.warnings) called }

  options = cli.read<Options>("shade") catch e { return cli.report(e) }
  file: Path = if options.data is some(named) { named.path() } else { "shade.json" }
  outcome = commands.run(file, options.command) catch e {
    return match e {
      Refusal(refusal) => complain(:refused, refusal.message())
      storage.Damaged(damaged) => complain(:trouble, "the data file is damaged: {damaged.reason}")
      zone.UnknownZone(unknown) => complain(:trouble, "{unknown}")
      io.Error(cause) => complain(:trouble, "{cause}")
    }
  }

  if outcome.created_file {
    // A Path doesn't always print as it was typed.
    name: Text = if options.data is some(named) { named.text() } else { file.display() }
    warn(["started new records in {name}."])
  }

  var exit_code = outcome.exit.code
  io.write_stdout(outcome.output) catch e {
    exit_code = complain(:trouble, "the command was carried out, but its output was lost: {e}")
    if outcome.said_once is some(line) { warn([line]) }
  }

  warn(outcome.warnings)
  exit_code
}
