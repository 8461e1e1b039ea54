import ./names { Code }

// A request that the mill's records don't allow. Nothing is saved after one.
pub type Refusal = roll_exists(Code) | no_such_roll(Code)

pub fn Refusal.message(self) -> Text {
  match self {
    :roll_exists(roll) => "roll {roll} has been entered already"
    :no_such_roll(roll) => "there's no roll {roll}"
  }
}
