// Decides how to cut a roll, so that an order gets exactly what it still needs.
import ./names { Code, likeness }
import ./rolls { Length, Meters, Roll, Rolls }

// `roll` is the whole roll, and its rest keeps `code`.
pub data Cut { code: Code, roll: Roll, piece_code: Code, piece_length: Length }
  where piece_length < roll.length

pub fn Cut.piece(self) -> Roll { Roll { ..@roll, length: @piece_length } }

pub fn Cut.rest(self) -> Roll { Roll { ..@roll, length: @roll.length - @piece_length } }

// Shortens the chosen rolls by `surplus`, by putting a piece of the longest in its place. A pick
// has no roll to spare, so each is longer than its surplus.
pub fn cut_longest(edit chosen: Rolls, surplus: Meters, on_record: Rolls) -> Cut {
  code = chosen.keys().min_by(each => (-chosen[each].length, each)) else panic("a pick has rolls")
  roll = chosen.swap_remove(code) else panic("it's one of them")
  cut = Cut {
    code,
    roll,
    piece_code: piece_code(code, on_record),
    piece_length: roll.length - surplus,
  }

  chosen[cut.piece_code] = cut.piece()
  cut
}

// Skips a code that only looks like one on record, since `add-roll` would refuse that too.
fn piece_code(roll: Code, on_record: Rolls) -> Code {
  taken = Set.of(on_record.keys().map(code => likeness(Text(code))))
  var number = 1
  while taken.has(likeness("{roll}/{number}")) { number += 1 }
  Code("{roll}/{number}")
}
