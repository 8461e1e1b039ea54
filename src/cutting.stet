// Decides how to cut a roll, so that an order gets exactly what it still needs.
import ./names { Code, likeness }
import ./rolls { Length, Meters, Roll, Rolls, leaving_one_out, length_of, total_length }

// `roll` is the whole roll, and its rest keeps `code`.
pub data Cut { code: Code, roll: Roll, piece_code: Code, piece_length: Length }
  where piece_length < roll.length

pub fn Cut.piece(self) -> Roll { Roll { ..@roll, length: @piece_length } }

pub fn Cut.rest(self) -> Roll { Roll { ..@roll, length: @roll.length - @piece_length } }

// Cutting neither makes nor loses cloth.
pub proof fn the_parts_add_up(cut: Cut) {
  claim cut.piece().length + cut.rest().length == cut.roll.length
  claim cut.piece().color == cut.roll.color and cut.rest().color == cut.roll.color
  claim cut.piece().fabric == cut.roll.fabric and cut.rest().fabric == cut.roll.fabric
}

// The piece stands in its roll's place, and the other rolls are as they were.
pub spec fn cuts_one(before: Rolls, cut: Cut, after: Rolls) -> Bool {
  before.get(cut.code) == cut.roll
    and not after.has(cut.code)
    and after.get(cut.piece_code) == cut.piece()
    and every code: Code {
      code == cut.code or code == cut.piece_code or after.get(code) == before.get(code)
    }
}

// Shortens the chosen rolls by `surplus`, by putting a piece of the longest in its place. A pick
// has no roll to spare, so each is longer than its surplus.
pub fn cut_longest(edit chosen: Rolls, surplus: Meters, taken: Set<Code>) -> Cut {
  proved require every code, _ in chosen { taken.has(code) }
  claim cuts_one(old chosen, result, chosen) and not taken.has(result.piece_code)
  claim every code, roll in old chosen {
    roll.length < result.roll.length or roll.length == result.roll.length and result.code <= code
  }

  claim result.rest().length == surplus
  claim total_length(chosen) == total_length(old chosen) - surplus

  code = chosen.keys().min_by(each => (-chosen[each].length, each)) else panic("a pick has rolls")
  roll = chosen.swap_remove(code) else panic("it's one of them")
  cut = Cut { code, roll, piece_code: piece_code(code, taken), piece_length: roll.length - surplus }

  chosen[cut.piece_code] = cut.piece()
  cut
}

// Skips a code that only looks like one that's taken, since `add-roll` and `ship` treat them as
// one.
fn piece_code(roll: Code, taken: Set<Code>) -> Code {
  claim not taken.has(result)

  alike = Set.of(taken.map(code => likeness(Text(code))))
  var number = 1
  while alike.has(likeness("{roll}/{number}")) { number += 1 }
  Code("{roll}/{number}")
}

spec fn is_split(whole: Rolls, cut: Cut, parts: Rolls) -> Bool {
  whole.get(cut.code) == cut.roll
    and not whole.has(cut.piece_code)
    and parts.get(cut.code) == cut.rest()
    and parts.get(cut.piece_code) == cut.piece()
    and length_of(parts.entry_list()) == length_of(whole.entry_list())
    and every code: Code {
      code == cut.code or code == cut.piece_code or parts.get(code) == whole.get(code)
    }
}

pub fn Cut.split(self, edit rolls: Rolls) {
  proved require rolls.get(@code) == @roll and not rolls.has(@piece_code)
  claim is_split(old rolls, self, rolls)

  rolls[@code] = @rest()
  rolls[@piece_code] = @piece()
}

// Keeps the rolls in their order, since that breaks ties in a pick.
pub fn Cut.undo(self, edit rolls: Rolls) {
  proved require rolls.get(@code) == @rest() and rolls.get(@piece_code) == @piece()
  proved require @code != @piece_code
  claim is_split(rolls, self, old rolls)

  rolls[@code] = @roll
  proof leaving_one_out(rolls.entry_list(), @piece_code)
  prove rolls.entry_list().has(MapEntry { key: @piece_code, value: @piece() })
  rolls.retain((code, _) => code != @piece_code)
}
