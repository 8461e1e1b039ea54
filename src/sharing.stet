// Works out how much of each account's matching cloth the other accounts' open orders may take.
// Accounts and the rolls in stock are known here by their positions.
import bitset { BitSet }
import ./rolls { Meters, Roll }

// The rolls in stock that match an account, and how much it wants of them.
pub data Demand { rolls: BitSet, to_pick: Meters }

// `takers` is the accounts that match the roll and have something to pick.
data WantedRoll { length: Meters, takers: BitSet }

// Returns a length for each demand, in the same order.
pub fn for_others(demands: [Demand], stock: [Roll]) -> List<Meters> {
  var rolls = stock.map(roll => WantedRoll { length: roll.length, takers: BitSet.new() })
  for account, demand in demands {
    if demand.to_pick == 0 { continue }
    for at in demand.rolls.iter() { rolls[at].takers.add(account) }
  }

  List.filled_by(demands.size, account => taken_from(account, demands, rolls))
}

// Each rival takes from the rolls that it shares with this account until it has enough, as if it
// were the only one. Every change runs this, so it only visits the rivals that still want a roll,
// and doesn't compare every two accounts.
fn taken_from(account: Size, demands: [Demand], rolls: [WantedRoll]) -> Meters {
  var rivals = BitSet.of([account]).complement(demands.size)
  shared = demands[account].rolls.iter().filter(at => rolls[at].takers.has_any(rivals))
  shared_length = shared.sum(at => rolls[at].length)

  var wanted = demands.map(demand => demand.to_pick), taken: Meters = 0
  for at in shared {
    roll = rolls[at]
    if not roll.takers.has_any(rivals) { continue }
    var takers = copy roll.takers
    takers.retain_all(rivals)
    for rival in takers.iter() {
      share = min(wanted[rival], roll.length)
      wanted[rival] -= share
      taken += share
      if wanted[rival] == 0 { rivals.remove(rival) }
    }

    if taken >= shared_length { return shared_length }
  }

  taken
}
