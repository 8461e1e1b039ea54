// The text that the commands print.
import unicode
import ./mill { Mill }
import ./names { Code }
import ./rolls { total_length }

fn fabric_cell(fabric: Code?) -> Text {
  if fabric is some(code) { "{code}" } else { "-" }
}

pub fn free_rolls(mill: Mill) -> Text {
  free = mill.free_rolls()
  var rows: List<List<Text>> = [["Roll", "Fabric", "L*", "a*", "b*", "Meters"]]
  for code in free.keys().sorted() {
    roll = free[code]
    color = roll.color
    rows.push([
      "{code}",
      fabric_cell(roll.fabric),
      "{color.l}",
      "{color.a}",
      "{color.b}",
      "{roll.length}",
    ])
  }

  unicode.format_table(rows, [:left, :left, :right, :right, :right, :right])
    + "Free: {free.size.with_noun("roll", "rolls")}, {total_length(free)} m\n"
}

pub fn open_orders(mill: Mill) -> Text {
  var rows: List<List<Text>> = [["Order", "Customer", "Shade", "Ordered"]]
  for account in mill.accounts {
    for code, order in account.orders {
      rows.push(["{code}", account.approval.customer, account.approval.shade, "{order.length}"])
    }
  }

  if rows.size == 1 { return "There are no open orders.\n" }
  unicode.format_table(rows, [:left, :left, :left, :right])
}
