import ./rolls { Length, Roll }

// A color that's `hundredths` redder than the sample.
fn redder(hundredths: Int) -> Color { Color { l: 50, a: color.Reading.units(hundredths), b: 0 } }

// Each roll is a color and a length. Returns the positions of the chosen ones, in order.
fn group_of(stock: [(Int, Length)], wanted: Meters, previous: [Int] = []) -> Text {
  var rolls: Rolls = Map()
  for at, (hundredths, length) in stock {
    rolls[Code("{at}")] = Roll { fabric: none, color: redder(hundredths), length }
  }

  target = Target { sample: redder(0), previous: previous.map(each => redder(each)), tolerance: 1 }
  closest_group(rolls, target, wanted).sorted().map(code => "{code}").join(" ")
}

test "a first delivery gets the roll nearest the sample" {
  expect group_of([(60, 50), (-10, 50), (30, 50)], 50) == "1"
}

test "a repeat moves from the previous delivery back toward the sample" {
  expect group_of([(90, 50), (60, 50), (30, 50), (-20, 50)], 50, previous: [60]) == "2"
}

test "one dye lot beats rolls on both sides of the sample" {
  expect group_of([(-30, 50), (30, 50), (40, 50), (42, 50)], 100) == "1 2"
  expect group_of([(-20, 50), (40, 50), (41, 50), (42, 50)], 150) == "1 2 3"
}

test "rolls within tolerance of one another beat a better total" {
  expect group_of([(-51, 50), (51, 50), (-100, 50)], 100, previous: [0]) == "0 2"
}

test "among equal colors, the surplus is kept small" {
  expect group_of([(0, 100), (0, 30), (0, 30)], 60) == "1 2"
  expect group_of([(0, 50), (0, 40), (0, 65)], 60) == "2"
}

test "too little cloth makes no group" {
  expect group_of([], 1) == ""
  expect group_of([(0, 50)], 50.01) == ""
}

test "a large stock still gives up its one tight lot" {
  scattered: List<(Int, Length)> = List.filled_by(600, at => (at % 200 - 100, 1))
  lot: List<(Int, Length)> = List.filled(10, (20, 50))
  group = group_of(scattered + lot, 500)
  expect every at in 600..610 { group.contains("{at}") }
}

type Hundredths = Int where -100 <= it <= 100

test "for two rolls, it finds the best pair that there is" (
  offsets: [Hundredths; 7],
  previous: Hundredths,
) {
  chosen = group_of(offsets.map(offset => (offset, 50)), 100, previous: [previous])
    .words()
    .map(word => offsets[word.to_int() else panic("a code is a position")])
  expect chosen.size == 2
  for i in 0..offsets.size {
    for j in 0..i {
      expect cost(chosen[0], chosen[1], previous) <= cost(offsets[i], offsets[j], previous)
    }
  }
}

fn cost(x: Int, y: Int, previous: Int) -> (Bool, Int) {
  from_previous = max((x - previous).abs(), (y - previous).abs())
  ((x - y).abs() > 100, (x - y).pow(2) + max(x.abs(), y.abs()).pow(2) + from_previous.pow(2))
}
