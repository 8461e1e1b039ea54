import json { Json }
import ./color { Color }
import ./names { Code }

pub type Meters = Decimal(2)

// The length of a roll or an order. The upper bound keeps totals from overflowing.
pub type Length = Meters where 0 < it <= 1_000_000, "has to be from 0.01 to 1000000 meters"

// A mill that weaves only one kind of cloth can leave out the fabric.
pub data Roll { fabric: Code?, color: Color, length: Length }

pub Roll is Json

// Rolls by their codes.
pub type Rolls = Map<Code, Roll>

// Claims add up lengths with this, so that a slip in the code's sums can't be in them too.
pub spec fn length_of(rolls: [MapEntry<Code, Roll>]) -> Meters {
  rolls.sum(entry => entry.value.length)
}

pub fn total_length(rolls: Rolls) -> Meters {
  claim result == length_of(rolls.entry_list())

  rolls.values().sum(roll => roll.length)
}

// Some of the rolls are never longer than all of them.
pub proof fn a_part_is_no_longer(part: [MapEntry<Code, Roll>], whole: [MapEntry<Code, Roll>]) {
  require part.all_distinct(entry => entry.key), every entry in part { whole.has(entry) }
  claim length_of(part) <= length_of(whole)

  if part.last() is some(last) and whole.find(last) is some(at) {
    a_part_is_no_longer(part[..part.size - 1], whole.without(at))
  }
}

pub proof fn leaving_one_out(rolls: [MapEntry<Code, Roll>], code: Code) {
  require rolls.all_distinct(entry => entry.key)
  claim every left_out in rolls {
    if left_out.key == code {
      length_of(rolls.filter(entry => entry.key != code))
        == length_of(rolls) - left_out.value.length
    }
  }

  if rolls.last() is some(last) {
    earlier = rolls[..rolls.size - 1]
    leaving_one_out(earlier, code)
  }
}
