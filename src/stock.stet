// Compares the cloth that would match each customer's next delivery with what they're likely to
// need.
import bitset { BitSet }
import ./account { Account, Approval, Delivery }
import ./mill { Mill }
import ./names { Code }
import ./rolls { Meters, Roll, Rolls }
import ./sharing { Demand }

const orders_to_be_regular = 2
const recent_orders = 3

pub data Outlook {
  approval: Approval,
  matching: Meters,      // in stock, which may match other customers too
  for_others: Meters,    // of that, what other accounts' open orders may take
  to_pick: Meters,       // for open orders
  usual_order: Meters?,  // none unless the customer is a regular
}

// Returns how much more matching cloth a regular customer needs for their open orders and one more.
// Returns none if they have enough, or aren't a regular.
pub fn Outlook.shortfall(self) -> Meters? {
  // A regular is low just when matching cloth, less what others may take, won't cover those orders.
  claim (result is not none)
    == (@usual_order is some(one_more) and @matching - @for_others < @to_pick + one_more)

  needed = @to_pick + @for_others + try @usual_order
  if @matching < needed { needed - @matching } else { none }
}

fn usual_order(account: Account) -> Meters? {
  if account.orders.size < orders_to_be_regular { return none }
  account.orders.map((_, order) => Meters(order.length)).last_items(recent_orders).max()
}

// Returns the delivery that cloth in stock has to match. A covered pick is about to become the
// previous delivery, but a short one may be swapped whole by the next pick.
fn previous_delivery(account: Account) -> read Delivery? {
  claim every roll: Roll {
    account.matches_delivery(result, roll) == is_stock_for(account, roll)
  }

  is_covered = account.pick() is some(pick) and account.missing(pick.order) == 0
  if is_covered { account.pick() } else { account.last_shipment() }
}

// The free rolls, and the rests of planned cuts. A rest is held, but counts as stock so that nobody
// dyes cloth that's about to come back.
fn rolls_in_stock(mill: Mill) -> Rolls {
  claim every code: Code {
    result.get(code)
      == if not mill.holders.has(code) or mill.plans_to_cut(code) {
        mill.rolls.get(code)
      } else {
        none
      }
  }

  mill.rolls.filter((code, _) => not mill.holders.has(code) or mill.is_rest(code))
}

// Some of the rolls in stock, by their positions, and their total length.
data Cloth { rolls: BitSet, length: Meters }

fn matching_cloth(account: Account, stock: [Roll]) -> Cloth {
  claim result.length == stock.filter(roll => is_stock_for(account, roll)).sum(roll => roll.length)

  previous = previous_delivery(account)
  var cloth = Cloth { rolls: BitSet.new(), length: 0 }
  for at, roll in stock {
    if not account.matches_delivery(previous, roll) { continue }
    cloth.rolls.add(at)
    cloth.length += roll.length
  }

  cloth
}

// A covered pick is the previous delivery. Until there is one, the cloth that counts is just what
// `Mill.pick` would accept.
spec fn is_stock_for(account: Account, roll: Roll) -> Bool {
  if account.pick() is some(pick) and account.missing_spec(pick.order) == 0 {
    account.matches_delivery(pick, roll)
  } else {
    account.matches_last_shipment(roll)
  }
}

// Returns an outlook for each account, in the same order.
pub fn outlooks(mill: Mill) -> List<Outlook> {
  claim result.size == mill.accounts.size
  claim every at, account in mill.accounts {
    result[at].matching
      == rolls_in_stock(mill)
        .values()
        .filter(roll => is_stock_for(account, roll))
        .sum(roll => roll.length)
  }

  stock = rolls_in_stock(mill).values()
  matching = mill.accounts.map(account => matching_cloth(account, stock))
  to_pick = mill.accounts.map(account => account.orders.keys().sum(order => account.missing(order)))
  demands =
    List.filled_by(matching.size, at => Demand { rolls: matching[at].rolls, to_pick: to_pick[at] })
  for_others = sharing.for_others(demands, stock)
  List.filled_by(mill.accounts.size, at => Outlook {
    approval: mill.accounts[at].approval,
    matching: matching[at].length,
    for_others: for_others[at],
    to_pick: to_pick[at],
    usual_order: usual_order(mill.accounts[at]),
  })
}
