// The text that the commands print.
import unicode
import ./account { Account, Approval, Delivery, Order, a_cut_pick_is_covered, is_far_from }
import ./color { difference, is_within, largest_difference }
import ./cutting { Cut }
import ./mill { Mill }
import ./names { Code, sorted_list }
import ./rolls { Meters, Roll, Rolls, total_length }
import ./stock { Outlook }

fn fabric_cell(fabric: Code?) -> Text {
  if fabric is some(code) { "{code}" } else { "-" }
}

fn number_cell<D: Decimal>(number: D?) -> Text {
  if number is some(value) { value.text() } else { "-" }
}

fn measurement_cells(roll: Roll) -> List<Text> {
  ["{roll.color.l}", "{roll.color.a}", "{roll.color.b}", "{roll.length}"]
}

fn amount(rolls: Rolls) -> Text {
  "{rolls.size.with_noun("roll", "rolls")}, {total_length(rolls)} m"
}

// The first `name_columns` columns are aligned left, and the numbers after them right.
fn columns(rows: [List<Text>], name_columns: Size) -> Text {
  unicode.format_table(rows, List.filled_by(rows[0].size, at => if at < name_columns {
    unicode.Align.left
  } else {
    :right
  }))
}

pub fn approval_line(approval: Approval) -> Text {
  fabric = if approval.fabric is some(code) { " in {code}" } else { "" }
  "{approval.customer} approved {approval.shade}{fabric}: {approval.sample}, within {approval.tolerance}.\n"
}

pub fn free_rolls(mill: Mill) -> Text {
  free = mill.free_rolls()
  var rows: List<List<Text>> = [["Roll", "Fabric", "L*", "a*", "b*", "Meters"]]
  for code in free.keys().sorted() {
    var row: List<Text> = ["{code}", fabric_cell(free[code].fabric)]
    row.append(measurement_cells(free[code]))
    rows.push(row)
  }

  "{columns(rows, 2)}Free: {amount(free)}\n"
}

fn length_and_limit(order: Order) -> Text {
  at_most = if order.limit() is some(limit) { ", at most {limit} m" } else { "" }
  "{order.length} m{at_most}"
}

pub fn order_receipt(account: Account, code: Code) -> Text {
  "Added order {code}, {length_and_limit(account.orders[code])}.\n"
}

pub fn amendment_receipt(account: Account, code: Code, old_length: Meters) -> Text {
  "Changed order {code} from {old_length} m to {length_and_limit(account.orders[code])}.\n"
}

pub fn open_orders(mill: Mill) -> Text {
  var rows: List<List<Text>> = [
    ["Order", "Customer", "Shade", "Ordered", "At most", "Shipped", "Picked", "To pick"],
  ]
  for account in mill.accounts {
    for code, order in account.orders {
      if account.outstanding(code) == 0 { continue }
      rows.push([
        "{code}",
        account.approval.customer,
        account.approval.shade,
        "{order.length}",
        number_cell(order.limit()),
        "{account.shipped_length(code)}",
        "{account.picked_length(code)}",
        "{account.missing(code)}",
      ])
    }
  }

  if rows.size == 1 { "There are no open orders.\n" } else { columns(rows, 3) }
}

// A roll's difference from the previous delivery is from the furthest roll in it.
fn delivery_table(delivery: Delivery, approval: Approval, previous: read Delivery?) -> Text {
  previous_colors = if previous is some(earlier) { earlier.colors() } else { [] }
  var rows: List<List<Text>> = [
    ["Roll", "L*", "a*", "b*", "Meters", "From sample", "From previous"],
  ]
  for code in delivery.rolls.keys().sorted() {
    roll = delivery.rolls[code]
    var row: List<Text> = ["{code}"]
    row.append(measurement_cells(roll))
    row.push("{difference(roll.color, approval.sample)}")
    row.push(number_cell(largest_difference([roll.color], previous_colors)))
    rows.push(row)
  }

  columns(rows, 1)
}

fn spread_line(pick: Delivery, approval: Approval) -> Text {
  // There's a caution just when two of the rolls are further apart than the tolerance.
  claim result.starts_with("CAUTION") == any _, first in pick.rolls {
    any _, second in pick.rolls { not is_within(first.color, second.color, approval.tolerance) }
  }

  if pick.rolls.size == 1 { return "" }
  colors = pick.colors()
  spread = largest_difference(colors, colors) else panic("a pick has rolls")
  if spread <= approval.tolerance {
    "These rolls differ from one another by up to {spread}.\n"
  } else {
    "CAUTION: these rolls differ from one another by up to {spread}, which is beyond the tolerance.\n"
  }
}

fn already_sent_line(pick: Delivery, account: Account) -> Text {
  // There's a caution just when a roll is beyond the tolerance from one that its order was sent.
  claim result.starts_with("CAUTION") == any sent in account.deliveries {
    sent.order == pick.order
      and sent.shipped is not none
      and is_far_from(pick, sent, account.approval.tolerance)
  }

  largest = largest_difference(pick.colors(), account.colors_sent_for(pick.order)) else return ""
  if largest <= account.approval.tolerance { return "" }
  "CAUTION: these rolls differ from those already sent for this order by up to {largest}, "
    + "which is beyond the tolerance.\n"
}

fn list_heading(account: Account, order: Code) -> Text {
  claim result.starts_with("Picking list")

  previous = if account.last_shipment() is some(delivery) and delivery.shipped is some(date) {
    "The previous delivery was on {date}, for order {delivery.order}."
  } else {
    "This is the first delivery."
  }

  "Picking list for order {order}\n{approval_line(account.approval)}{previous}\n\n"
}

// The whole list, for both `pick` and `list`. If the order is short, `can_pick_more` says whether a
// free roll matches it. The caller says so because `pick` knows without looking through the stock.
pub fn picking_list(mill: Mill, account: Account, order: Code, can_pick_more: Bool) -> Text {
  proved require if account.pick() is some(pick) { pick.order == order }
  claim result.starts_with("Picking list")
  claim if account.needs_caution() { result.contains("CAUTION") }
  claim if account.planned_cut() is some(cut) { result.ends_with(cut_line(cut)) }
  claim if account.missing_spec(order) > 0 and not can_pick_more {
    result.ends_with(shortage_line(account.missing_spec(order)))
  }

  claim if account.missing_spec(order) > 0 and can_pick_more {
    result.ends_with(pick_again_line(account.missing_spec(order)))
  }

  var text = list_heading(account, order)
  wanted = account.outstanding(order)
  if account.pick() is some(pick) {
    text.add(delivery_table(pick, account.approval, account.last_shipment()))
    text.add("\nPicked: {amount(pick.rolls)}. The order needs {wanted} m.\n")
    text.add(spread_line(pick, account.approval))
    text.add(already_sent_line(pick, account))
    if pick.cut is some(cut) { text.add(cut_line(cut)) }
  } else {
    text.add("No free roll matches. The order needs {wanted} m.\n")
  }

  proof a_cut_pick_is_covered(account)
  missing = account.missing(order)
  if missing == 0 { return text }
  text.add(later_lines(mill, account))
  text + if can_pick_more { pick_again_line(missing) } else { shortage_line(missing) }
}

pub fn cut_line(cut: Cut) -> Text {
  "CUT: take {cut.piece_length} m from roll {cut.code} and label it {cut.piece_code}. "
    + "The other {cut.rest().length} m stays as {cut.code}.\n"
}

// Returns none if there was no earlier list, or it still holds.
pub fn void_notice(order: Code, earlier: Set<Code>, picked: Set<Code>, to_cut: Code?) -> Text? {
  claim (result is none)
    == (earlier.is_empty() or every code: Code { earlier.has(code) == picked.has(code) })
  claim if result is some(line) { line.starts_with("VOID") }

  if earlier.is_empty() or earlier == picked { return none }
  var dropped = earlier.difference(picked)
  if to_cut is some(code) { dropped.swap_remove(code) }
  put_back = if dropped.is_empty() { "" } else { " Put back: {sorted_list(dropped)}." }
  "VOID: the earlier list for order {order} no longer holds.{put_back}"
}

pub fn later_lines(mill: Mill, account: Account) -> Text {
  rests = mill.rests_for(account)
  var text = ""
  for code in rests.keys().sorted() {
    order = mill.order_with(code) else panic("a rest is held until its piece ships")
    text.add(
      "LATER: {rests[code].length} m of roll {code} will be free once order {order} ships.\n"
    )
  }

  text
}

pub fn shortage_line(missing: Meters) -> Text {
  "SHORT: {missing} m of matching cloth is missing.\n"
}

pub fn pick_again_line(missing: Meters) -> Text {
  "PICK AGAIN: {missing} m is still to pick, and more matching cloth is free now.\n"
}

pub fn shipment_receipt(account: Account, order: Code) -> Text {
  shipment = account.last_shipment() else panic("the order has just shipped")
  outstanding = account.outstanding(order)
  progress = if outstanding == 0 {
    "The order is complete."
  } else {
    "{outstanding} m is still to be sent."
  }

  receipt =
    "Shipped order {order} to {account.approval.customer}: {amount(shipment.rolls)}. {progress}\n"
  cut = shipment.cut else return receipt
  "{receipt}Roll {cut.code} is back in stock with {cut.rest().length} m.\n"
}

pub fn history(account: Account) -> Text {
  var text = approval_line(account.approval)
  if account.last_shipment() is none { text.add("Nothing has been shipped yet.\n") }
  for at, delivery in account.deliveries {
    date = delivery.shipped else continue
    text.add("\n{date}, order {delivery.order}: {amount(delivery.rolls)}\n")
    text.add(delivery_table(delivery, account.approval, account.deliveries.get(at - 1)))
  }

  text
}

pub fn stock_table(outlooks: [Outlook]) -> Text {
  var rows: List<List<Text>> = [
    ["Customer", "Shade", "Matching", "For others", "To pick", "Usual order", "Low by"],
  ]
  for outlook in outlooks {
    rows.push([
      outlook.approval.customer,
      outlook.approval.shade,
      "{outlook.matching}",
      "{outlook.for_others}",
      "{outlook.to_pick}",
      number_cell(outlook.usual_order),
      number_cell(outlook.shortfall()),
    ])
  }

  columns(rows, 2)
}

pub fn stock_warnings(outlooks: [Outlook]) -> List<Text> {
  outlooks.filter_map(outlook => {
    shortfall = try outlook.shortfall()
    supply = if outlook.for_others == 0 {
      "{outlook.matching} m matches, which is"
    } else {
      "{outlook.matching} m matches and others may take {outlook.for_others} m of it, which leaves"
    }

    "warning: {outlook.approval.shade} for {outlook.approval.customer} is running out. "
      + "{supply} {shortfall} m too little for their open orders and one more."
  })
}
