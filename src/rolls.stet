import json { Json }
import ./color { Color }
import ./names { Code }

pub type Meters = Decimal(2)

// The length of a roll or an order. The upper bound keeps totals from overflowing.
pub type Length = Meters where 0 < it <= 1_000_000, "has to be from 0.01 to 1000000 meters"

// A mill that weaves only one kind of cloth can leave out the fabric.
pub data Roll { fabric: Code?, color: Color, length: Length }

pub Roll is Json

// Rolls by their codes.
pub type Rolls = Map<Code, Roll>

pub fn total_length(rolls: Rolls) -> Meters { rolls.values().sum(roll => roll.length) }
