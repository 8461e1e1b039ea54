// The commands and options that can be typed. The comments on them are what `--help` prints.
import cli
import ./account { Overrun }
import ./color { Axis, Lightness, Tolerance }
import ./names { Code, Name }
import ./rolls { Length }
import ./typed_input { Typed }

// Picks rolls of cloth for repeat orders, without letting the color drift. Colors are CIELAB L*, a*
// and b*, and lengths are meters.
pub data Options {
  data: cli.File?,  // where the records are kept (default: shade.json)
  command: Command,
}

pub type Command =
  // enter a new roll
  | add_roll(
    roll: Typed<Code>,
    l: Typed<Lightness>,
    a: Typed<Axis>,
    b: Typed<Axis>,
    meters: Typed<Length>,
    RollOptions,
  )
  // take a free roll out of stock
  | remove_roll(roll: Typed<Code>)
  // enter the sample that a customer approved
  | approve(
    customer: Typed<Name>,
    shade: Typed<Name>,
    l: Typed<Lightness>,
    a: Typed<Axis>,
    b: Typed<Axis>,
    ApproveOptions,
  )
  // enter an order for an approved shade
  | order(
    order: Typed<Code>,
    customer: Typed<Name>,
    shade: Typed<Name>,
    meters: Typed<Length>,
    OrderOptions,
  )
  // change an open order's length, counting what has shipped
  | amend(order: Typed<Code>, meters: Typed<Length>)
  // promise matching rolls to an order, and print its picking list
  | pick(order: Typed<Code>)
  // print an order's picking list again
  | list(order: Typed<Code>)
  // confirm that the picked rolls were sent today, or refuse if other rolls are named
  | ship(order: Typed<Code>, rolls: List<Typed<Code>>, ShipOptions)
  // free the rolls that were picked for an order
  | release(order: Typed<Code>)
  // cancel what's left of an order
  | cancel(order: Typed<Code>)
  // list the free rolls
  | rolls
  // list the open orders
  | orders
  // show how much free cloth matches each customer's next delivery
  | stock
  // print the shades that a customer has received
  | history(customer: Typed<Name>, shade: Typed<Name>)

pub data RollOptions {
  fabric: Typed<Code>?,  // the kind of cloth, if the mill weaves several
}

pub data ApproveOptions {
  tolerance: Typed<Tolerance>,  // the largest color difference (ΔE*ab) that the customer accepts
  fabric: Typed<Code>?,         // the kind of cloth, as entered with the rolls
  no_fabric: Bool,              // give the sample no fabric, where a correction would keep it
  correct: Bool,                // replace a mistyped sample that hasn't been ordered yet
} where fabric is none or not no_fabric, "--fabric and --no-fabric can't both be given"

pub data OrderOptions {
  over: Typed<Overrun>?,  // cut a roll if the order would run over by more than this
}

pub data ShipOptions {
  partial: Bool,  // ship an order that's short, and keep the rest open
}

pub Options is cli.Cli { data as "--data FILE", command as "COMMAND" }
pub RollOptions is cli.Cli { fabric as "--fabric NAME" }
pub ApproveOptions is cli.Cli { tolerance as "--tolerance DELTA", fabric as "--fabric NAME" }
pub OrderOptions is cli.Cli { over as "--over PERCENT" }
pub ShipOptions is cli.Cli
