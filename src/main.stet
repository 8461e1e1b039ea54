// The command line of shade.
import cli
import io
import system
import time
import zone
import ./account { Approval }
import ./color { Axis, Color, Lightness, Tolerance }
import ./names { Code, Name }
import ./refusal { Refusal }
import ./reports
import ./rolls { Length, Roll }
import ./storage

// Picks rolls of cloth for repeat orders, without letting the color drift. Colors are CIELAB L*, a*
// and b*, and lengths are meters.
data Options {
  data: cli.File?,  // where the records are kept (default: shade.json)
  command: Command,
}

type Command =
  // enter a new roll
  | add_roll(roll: Code, l: Lightness, a: Axis, b: Axis, meters: Length, RollOptions)
  // take a free roll out of stock
  | remove_roll(roll: Code)
  // enter the sample that a customer approved
  | approve(customer: Name, shade: Name, l: Lightness, a: Axis, b: Axis, ApproveOptions)
  // enter an order for an approved shade
  | order(order: Code, customer: Name, shade: Name, meters: Length)
  // promise matching rolls to an order, and print its picking list
  | pick(order: Code)
  // print an order's picking list again
  | list(order: Code)
  // confirm that the picked rolls were sent today
  | ship(order: Code, ShipOptions)
  // free the rolls that were picked for an order
  | release(order: Code)
  // cancel what's left of an order
  | cancel(order: Code)
  // list the free rolls
  | rolls
  // list the open orders
  | orders
  // print the shades that a customer has received
  | history(customer: Name, shade: Name)

data RollOptions {
  fabric: Code?,  // the kind of cloth, if the mill weaves several
}

data ApproveOptions {
  tolerance: Tolerance,  // the largest color difference (ΔE*ab) that the customer accepts
  fabric: Code?,         // the kind of cloth, as entered with the rolls
  correct: Bool,         // replace a mistyped sample that hasn't been ordered yet
}

data ShipOptions {
  partial: Bool,  // ship an order that's short, and keep the rest open
}

Options is cli.Cli { data as "--data FILE", command as "COMMAND" }
RollOptions is cli.Cli { fabric as "--fabric NAME" }
ApproveOptions is cli.Cli { tolerance as "--tolerance DELTA", fabric as "--fabric NAME" }
ShipOptions is cli.Cli

table Exit | code: u8 {
  done     | 0
  refused  | 1
  trouble  | 2
  short    | 3
}

// What a command has to tell the user.
data Outcome { output: Text, exit: Exit = :done }

fn today() -> time.Date { zone.local(system.time_zone()).to_local(Clock.now()).date }

fn run(file: Path, command: Command) -> Outcome {
  match command {
    :add_roll(code, l, a, b, length, options) => {
      roll = Roll { fabric: options.fabric, color: Color { l, a, b }, length }
      _ = storage.change(file, (edit mill) => mill.add_roll(code, roll))
      Outcome { output: "Added roll {code}, {length} m.\n" }
    }
    :remove_roll(code) => {
      _ = storage.change(file, (edit mill) => mill.remove_roll(code))
      Outcome { output: "Removed roll {code}.\n" }
    }
    :approve(customer, shade, l, a, b, options) => {
      sample = Color { l, a, b }
      approval = Approval {
        customer,
        shade,
        fabric: options.fabric,
        sample,
        tolerance: options.tolerance,
      }

      _ = storage.change(file, (edit mill) => {
        if options.correct { mill.correct_approval(approval) } else { mill.approve(approval) }
      })

      Outcome { output: reports.approval_line(approval) }
    }
    :order(order, customer, shade, length) => {
      _ = storage.change(file, (edit mill) => mill.add_order(order, customer, shade, length))
      Outcome { output: "Added order {order}, {length} m.\n" }
    }
    :pick(order) => {
      picked = storage.change(file, (edit mill) => mill.pick(order))
      account = picked.account_of(order)
      list = reports.picking_list(account, order)
      missing = account.missing(order)
      if missing == 0 { return Outcome { output: list } }
      Outcome { output: "{list}SHORT: {missing} m of matching cloth is missing.\n", exit: :short }
    }
    :list(order) => {
      mill = storage.load(file)
      Outcome { output: reports.picking_list(mill.account_with_pick(order), order) }
    }
    :ship(order, options) => {
      date = today()
      shipped = storage.change(file, (edit mill) => mill.ship(order, date, options.partial))
      Outcome { output: reports.shipment_receipt(shipped.account_of(order), order) }
    }
    :release(order) => {
      _ = storage.change(file, (edit mill) => mill.release(order))
      Outcome { output: "Released the rolls of order {order}.\n" }
    }
    :cancel(order) => {
      _ = storage.change(file, (edit mill) => mill.cancel(order))
      Outcome { output: "Canceled order {order}.\n" }
    }
    :rolls => Outcome { output: reports.free_rolls(storage.load(file)) }
    :orders => Outcome { output: reports.open_orders(storage.load(file)) }
    :history(customer, shade) => {
      mill = storage.load(file)
      Outcome { output: reports.history(mill.account_for(customer, shade)) }
    }
  }
}

fn complain(exit: Exit, message: Str) -> u8 {
  io.report(exit.code, "shade: {system.unquoted_line(message)}")
}

fn main() -> u8 {
  options = cli.read<Options>("shade") catch e { return cli.report(e) }
  file: Path = if options.data is some(named) { named.path() } else { "shade.json" }
  outcome = run(file, options.command) catch e {
    return match e {
      Refusal(refusal) => complain(:refused, refusal.message())
      storage.Damaged(damaged) => complain(:trouble, "the data file is damaged: {damaged.reason}")
      zone.UnknownZone(unknown) => complain(:trouble, "{unknown}")
      io.Error(cause) => complain(:trouble, "{cause}")
    }
  }

  io.write_stdout(outcome.output) catch e {
    return complain(:trouble, "the command was carried out, but its output was lost: {e}")
  }

  outcome.exit.code
}
