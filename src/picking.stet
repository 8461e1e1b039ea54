// Decides which of the matching rolls an order gets.
import ./grouping { Target, closest_group }
import ./names { Code }
import ./rolls { Meters, Rolls, total_length }

// Starts with every roll, and puts back those that the order can do without, worst first. So
// however the search behaves, an order is short only if it has been given all that there is.
pub fn choose(matching: Rolls, target: Target, wanted: Meters) -> Rolls {
  claim every code, roll in result { matching.get(code) == roll }
  claim min(total_length(result), wanted) == min(total_length(matching), wanted)
  claim if total_length(result) < wanted { identical(result, matching) }

  // No roll is to spare, so cutting the surplus off any of them leaves a piece.
  claim every _, roll in result { total_length(result) - roll.length < wanted }

  var chosen = copy matching, surplus = total_length(matching) - wanted
  if surplus <= 0 { return chosen }

  codes = worst_first(matching, target, wanted)
  for at, code in codes {
    invariant surplus >= 0 and total_length(chosen) == wanted + surplus
    invariant every kept, roll in chosen { roll.length > surplus or codes[at..].has(kept) }

    if chosen.get(code) is some(roll) and roll.length <= surplus {
      surplus -= roll.length
      chosen.swap_remove(code)
    }
  }

  chosen
}

fn worst_first(matching: Rolls, target: Target, wanted: Meters) -> List<Code> {
  claim every code, _ in matching { result.has(code) }

  group = closest_group(matching, target, wanted)
  members = Set.of(group)
  matching.keys().filter(code => not members.has(code)) + group.reversed()
}
