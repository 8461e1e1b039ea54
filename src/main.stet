// The command line of shade.
import cli
import io
import system
import ./color { Axis, Color, Lightness }
import ./names { Code }
import ./refusal { Refusal }
import ./reports
import ./rolls { Length, Roll }
import ./storage

// Picks rolls of cloth for repeat orders, without letting the color drift. Colors are CIELAB L*, a*
// and b*, and lengths are meters.
data Options {
  data: cli.File?,  // where the records are kept (default: shade.json)
  command: Command,
}

type Command =
  // enter a new roll
  | add_roll(roll: Code, l: Lightness, a: Axis, b: Axis, meters: Length, RollOptions)
  | remove_roll(roll: Code)  // take a free roll out of stock
  | rolls                    // list the free rolls

data RollOptions {
  fabric: Code?,  // the kind of cloth, if the mill weaves several
}

Options is cli.Cli { data as "--data FILE", command as "COMMAND" }
RollOptions is cli.Cli { fabric as "--fabric NAME" }

table Exit | code: u8 {
  done     | 0
  refused  | 1
  bad_file | 2
}

// What a command has to tell the user.
data Outcome { output: Text, exit: Exit = :done }

fn run(file: Path, command: Command) -> Outcome {
  match command {
    :add_roll(code, l, a, b, length, options) => {
      roll = Roll { fabric: options.fabric, color: Color { l, a, b }, length }
      _ = storage.change(file, (edit mill) => mill.add_roll(code, roll))
      Outcome { output: "Added roll {code}, {length} m.\n" }
    }
    :remove_roll(code) => {
      _ = storage.change(file, (edit mill) => mill.remove_roll(code))
      Outcome { output: "Removed roll {code}.\n" }
    }
    :rolls => Outcome { output: reports.free_rolls(storage.load(file)) }
  }
}

fn complain(exit: Exit, message: Str) -> u8 {
  io.report(exit.code, "shade: {system.unquoted_line(message)}")
}

fn main() -> u8 {
  options = cli.read<Options>("shade") catch e { return cli.report(e) }
  file: Path = if options.data is some(named) { named.path() } else { "shade.json" }
  outcome = run(file, options.command) catch e {
    return match e {
      Refusal(refusal) => complain(:refused, refusal.message())
      storage.Damaged(damaged) => complain(:bad_file, "the data file is damaged: {damaged.reason}")
      io.Error(cause) => complain(:bad_file, "{cause}")
    }
  }

  io.write_stdout(outcome.output) catch e {
    return complain(:bad_file, "the command was carried out, but its output was lost: {e}")
  }

  outcome.exit.code
}
