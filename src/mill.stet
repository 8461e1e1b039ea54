// Everything that the mill has on record, and the changes that can be made to it.
import json { Json }
import ./names { Code }
import ./refusal { Refusal }
import ./rolls { Roll, Rolls }

pub type Mill { pub readonly rolls: Rolls }

pub Mill is Json { is_saved = true }

pub fn Mill.new() -> Mill { Mill { rolls: Map() } }

pub fn Mill.add_roll(edit self, code: Code, roll: Roll) {
  if @rolls.has(code) { fail Refusal.roll_exists(code) }
  @rolls[code] = roll
}

pub fn Mill.remove_roll(edit self, code: Code) {
  if not @rolls.has(code) { fail Refusal.no_such_roll(code) }
  @rolls.swap_remove(code)
}
