import ./names { Code, Name }

// A request that the mill's records don't allow. Nothing is saved after one.
pub type Refusal =
  | roll_exists(Code)
  | no_such_roll(Code)
  | approval_exists(customer: Name, shade: Name)
  | no_such_approval(customer: Name, shade: Name)
  | approval_in_use
  | order_exists(Code)
  | no_such_order(Code)

pub fn Refusal.message(self) -> Text {
  match self {
    :roll_exists(roll) => "roll {roll} has been entered already"
    :no_such_roll(roll) => "there's no roll {roll}"
    :approval_exists(customer, shade) =>
      "{customer} has approved {shade} already. To mend a mistake, add --correct"
    :no_such_approval(customer, shade) => "{customer} hasn't approved a sample of {shade}"
    :approval_in_use => "a sample and its tolerance can't change once the shade has been ordered"
    :order_exists(order) => "order {order} has been entered already"
    :no_such_order(order) => "there's no order {order}"
  }
}
