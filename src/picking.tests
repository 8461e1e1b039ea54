import ./color { Color, Reading }
import ./rolls { Roll }

type Hundredths = Int where -100 <= it <= 100
type WholeMeters = Int where 1 <= it <= 60

const sample = Color { l: 50, a: 0, b: 0 }
const target = Target { sample, previous: [], tolerance: 1 }

fn rolls_of(stock: [(Hundredths, WholeMeters)]) -> Rolls {
  var rolls: Rolls = Map()
  for at, (hundredths, meters) in stock {
    color = Color { ..sample, a: Reading.units(hundredths) }
    rolls[Code("{at}")] = Roll { fabric: none, color, length: Meters(meters) }
  }

  rolls
}

test "a remnant is put back if the next roll covers the order alone" {
  expect choose(rolls_of([(0, 5), (1, 60), (90, 60)]), target, 60).keys() == [Code("1")]
}

test "an order gets everything, or enough with no roll to spare" (
  stock: List<(Hundredths, WholeMeters)>,
  meters: WholeMeters,
) {
  matching = rolls_of(stock)
  wanted = Meters(meters * 3)
  chosen = choose(matching, target, wanted)
  if total_length(matching) <= wanted {
    expect chosen == matching
  } else {
    expect total_length(chosen) >= wanted
    expect chosen.all((_, roll) => total_length(chosen) - roll.length < wanted)
  }
}
