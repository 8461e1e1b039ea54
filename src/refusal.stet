import ./names { Code, Name, sorted_list }
import ./rolls { Meters }

// A request that the mill's records don't allow. Nothing is saved after one.
pub type Refusal =
  | roll_exists(Code)
  | no_such_roll(Code)
  | roll_is_taken(roll: Code, order: Code)
  | approval_exists(customer: Name, shade: Name)
  | no_such_approval(customer: Name, shade: Name)
  | approval_in_use
  | order_exists(Code)
  | no_such_order(Code)
  | order_is_closed(Code)
  | order_is_short(order: Code, missing: Meters)
  | wrong_rolls(order: Code, not_picked: Set<Code>, not_given: Set<Code>)
  | nothing_picked(Code)
  | another_is_picked(Code)
  | already_shipped(order: Code, shipped: Meters)
  | cut_is_planned(Code)
  | beyond_new_limit(order: Code, given: Meters, limit: Meters)

pub fn Refusal.message(self) -> Text {
  match self {
    :roll_exists(roll) => "roll {roll} has been entered already"
    :no_such_roll(roll) => "there's no roll {roll}"
    :roll_is_taken(roll, order) => "roll {roll} belongs to order {order}"
    :approval_exists(customer, shade) =>
      "{customer} has approved {shade} already. To mend a mistake, add --correct"
    :no_such_approval(customer, shade) => "{customer} hasn't approved a sample of {shade}"
    :approval_in_use => "a sample and its tolerance can't change once the shade has been ordered"
    :order_exists(order) => "order {order} has been entered already"
    :no_such_order(order) => "there's no order {order}"
    :order_is_closed(order) => "order {order} has been shipped or canceled"
    :order_is_short(order, missing) =>
      "order {order} has {missing} m still to pick. To send what's picked, add --partial"
    :wrong_rolls(order, not_picked, not_given) =>
      "those aren't the rolls that are picked for order {order}"
        + sentence_about("Given but not picked", not_picked)
        + sentence_about("Picked but not given", not_given)
    :nothing_picked(order) => "no rolls are picked for order {order}"
    :another_is_picked(other) =>
      "ship or release order {other} first, since the next delivery has to match it"
    :already_shipped(order, shipped) =>
      "order {order} has to be longer than the {shipped} m that has shipped. To end it, cancel it"
    :cut_is_planned(order) => "a cut is planned for order {order}, so release it first"
    :beyond_new_limit(order, given, limit) =>
      "order {order} could then have at most {limit} m, but {given} m is picked or shipped, "
        + "so release it first"
  }
}

fn sentence_about(label: Str, rolls: Set<Code>) -> Text {
  if rolls.is_empty() { "" } else { ". {label}: {sorted_list(rolls)}" }
}
