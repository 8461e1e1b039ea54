// Carries out each command on the records, and returns what's to be printed.
import system
import time
import zone
import ./account { Account, Approval }
import ./color { Axis, Color, Lightness }
import ./command_line { ApproveOptions, Command }
import ./mill { Mill, keeps_fabrics }
import ./names { Code, Name }
import ./outcome { Outcome }
import ./reports
import ./rolls { Roll }
import ./spelling
import ./stock
import ./storage
import ./typed_input { Typed }

fn today() -> time.Date { zone.local(system.time_zone()).to_local(Clock.now()).date }

fn color_of(l: Typed<Lightness>, a: Typed<Axis>, b: Typed<Axis>) -> Color {
  Color { l: l.value, a: a.value, b: b.value }
}

// Saves a change, and adds the warnings about stock that it caused or altered.
fn change<E>(file: Path, apply: readonly fn(edit Mill) -> Outcome fails E) -> Outcome {
  saved = storage.change(file, (edit mill) => {
    known = Set.of(reports.stock_warnings(stock.outlooks(mill)))
    outcome = apply(edit mill)
    warnings = reports.stock_warnings(stock.outlooks(mill)).filter(line => not known.has(line))
    Outcome { ..outcome, warnings }
  })

  Outcome { ..saved.answer, created_file: saved.created_file }
}

fn approve(
  edit mill: Mill,
  customer: Name,
  shade: Name,
  sample: Color,
  options: ApproveOptions,
) -> Outcome {
  // A sample's fabric changes only by a correction that asks for that.
  claim if not options.correct or options.fabric is none and not options.no_fabric {
    keeps_fabrics(old mill, mill)
  }

  fabric = if options.correct and options.fabric is none and not options.no_fabric {
    mill.account_for(customer, shade).approval.fabric
  } else {
    spelling.fabric(mill, options.fabric)
  }

  approval = Approval { customer, shade, fabric, sample, tolerance: options.tolerance.value }
  if options.correct { mill.correct_approval(approval) } else { mill.approve(approval) }
  Outcome { output: reports.approval_line(approval) }
}

spec fn outdates_a_list(before: Account, after: Account) -> Bool {
  before.pick() is some(listed) and any code: Code {
    listed.rolls.has(code) != (after.pick() is some(now) and now.rolls.has(code))
  }
}

fn pick(edit mill: Mill, order: Code) -> Outcome {
  // The report ends with the exact missing length, and the exit code says whether there is one.
  spec shortage = (old mill).shortage((old mill).account_of(order), order)
  claim if succeeds {
    result.exit == if shortage > 0 { :short } else { :done }
  }

  claim if succeeds and shortage > 0 { result.output.ends_with(reports.shortage_line(shortage)) }

  claim if succeeds and mill.account_of(order).needs_caution() { result.output.contains("CAUTION") }

  // If a roll is to be cut, it ends with how.
  claim if succeeds and mill.account_of(order).planned_cut() is some(cut) {
    result.output.ends_with(reports.cut_line(cut))
  }

  // It begins by voiding the earlier list just when there was one, and a roll has come or gone.
  claim if succeeds {
    result.output.starts_with("VOID")
      == outdates_a_list((old mill).account_of(order), mill.account_of(order))
  }

  earlier = mill.account_of(order).picked_codes()
  mill.pick(order)
  account = mill.account_of(order)
  notice = reports.void_notice(order, earlier, account.picked_codes(), account.planned_cut()?.code)
  prove (notice is not none) == outdates_a_list((old mill).account_of(order), account)
  report = reports.picking_list(mill, account, order, can_pick_more: false)
  Outcome {
    output: if notice is some(line) { "{line}\n{report}" } else { report },
    said_once: notice,
    exit: if account.missing(order) > 0 { :short } else { :done },
  }
}

fn list(mill: Mill, order: Code) -> Text {
  // Until more matching cloth is free, the list ends with the exact missing length, as pick's did.
  spec missing = mill.account_of(order).missing_spec(order)
  spec has_more = any code, roll in mill.rolls {
    not mill.holders.has(code) and mill.account_of(order).matches_last_shipment(roll)
  }

  claim if succeeds and missing > 0 and not has_more {
    result.ends_with(reports.shortage_line(missing))
  }

  // After that it asks for a new pick, since the cloth may no longer be missing.
  claim if succeeds and missing > 0 and has_more {
    result.ends_with(reports.pick_again_line(missing))
  }

  claim if succeeds and mill.account_of(order).planned_cut() is some(cut) {
    result.ends_with(reports.cut_line(cut))
  }

  claim if succeeds and mill.account_of(order).needs_caution() { result.contains("CAUTION") }

  account = mill.account_with_pick(order)
  prove identical(account, mill.account_of(order))
  can_pick_more = account.missing(order) > 0 and mill.has_free_match(account)
  reports.picking_list(mill, account, order, can_pick_more)
}

pub fn run(file: Path, command: Command) -> Outcome {
  // Only `amend` can change an order's length.
  claim if command is not :amend(_, _) { Mill.amend never called }

  // Only `approve` can correct a sample.
  claim if command is not :approve(_, _, _, _, _, _) { Mill.correct_approval never called }

  match command {
    :add_roll(typed, l, a, b, length, options) => change(file, (edit mill) => {
      code = spelling.roll(mill, typed)
      fabric = spelling.fabric(mill, options.fabric)
      mill.add_roll(code, Roll { fabric, color: color_of(l, a, b), length: length.value })
      Outcome { output: "Added roll {code}, {length.value} m.\n" }
    })
    :remove_roll(typed) => change(file, (edit mill) => {
      code = spelling.roll(mill, typed)
      mill.remove_roll(code)
      Outcome { output: "Removed roll {code}.\n" }
    })
    :approve(typed_customer, typed_shade, l, a, b, options) => change(file, (edit mill) => {
      (customer, shade) = spelling.account(mill, typed_customer, typed_shade)
      approve(edit mill, customer, shade, color_of(l, a, b), options)
    })
    :order(typed, typed_customer, typed_shade, length, options) => change(file, (edit mill) => {
      order = spelling.order(mill, typed)
      (customer, shade) = spelling.account(mill, typed_customer, typed_shade)
      mill.add_order(order, customer, shade, length.value, options.over?.value)
      Outcome { output: reports.order_receipt(mill.account_of(order), order) }
    })
    :amend(typed, length) => change(file, (edit mill) => {
      order = spelling.order(mill, typed)
      old_length = mill.account_of(order).orders[order].length
      mill.amend(order, length.value)
      Outcome { output: reports.amendment_receipt(mill.account_of(order), order, old_length) }
    })
    :pick(typed) => change(file, (edit mill) => {
      order = spelling.order(mill, typed)
      pick(edit mill, order)
    })
    :ship(typed, typed_rolls, options) => {
      date = today()
      change(file, (edit mill) => {
        order = spelling.order(mill, typed)
        sent = spelling.rolls(mill, typed_rolls)
        mill.ship(order, date, options.partial, sent)
        Outcome { output: reports.shipment_receipt(mill.account_of(order), order) }
      })
    }
    :release(typed) => change(file, (edit mill) => {
      order = spelling.order(mill, typed)
      mill.release(order)
      Outcome { output: "Released the rolls of order {order}.\n" }
    })
    :cancel(typed) => change(file, (edit mill) => {
      order = spelling.order(mill, typed)
      mill.cancel(order)
      Outcome { output: "Canceled order {order}.\n" }
    })
    :list(typed) => {
      mill = storage.load(file)
      Outcome { output: list(mill, spelling.order(mill, typed)) }
    }
    :rolls => Outcome { output: reports.free_rolls(storage.load(file)) }
    :orders => Outcome { output: reports.open_orders(storage.load(file)) }
    :stock => {
      outlooks = stock.outlooks(storage.load(file))
      Outcome { output: reports.stock_table(outlooks), warnings: reports.stock_warnings(outlooks) }
    }
    :history(typed_customer, typed_shade) => {
      mill = storage.load(file)
      (customer, shade) = spelling.account(mill, typed_customer, typed_shade)
      Outcome { output: reports.history(mill.account_for(customer, shade)) }
    }
  }
}
