// Finds the word on record that a typed one stands for. A word that only looks new would give a
// customer a second history, or let a roll be entered twice.
//
// Older files can hold two words that look alike. So they stay distinct in the records, and the one
// that matches exactly comes first.
import ./mill { Mill }
import ./names { Code, Name, likeness }
import ./typed_input { Typed }

pub fn roll(mill: Mill, typed: Typed<Code>) -> Code { code_among(mill.rolls.keys(), typed.value) }

// Finds each as `roll` does, but reads through the records at most once, since a shipment can have
// thousands of rolls. Codes that look alike count once, even if they aren't on record.
pub fn rolls(mill: Mill, words: [Typed<Code>]) -> Set<Code> {
  typed = words.map(word => word.value)
  if typed.all(code => mill.rolls.has(code)) { return Set.of(typed) }
  alike = (mill.rolls.keys() + typed).group_by(code => likeness(Text(code)))
  Set.of(typed.map(code => if mill.rolls.has(code) {
    code
  } else {
    alike[likeness(Text(code))][0]
  }))
}

pub fn order(mill: Mill, typed: Typed<Code>) -> Code {
  code_among(mill.accounts.flat_map(each => each.orders.keys()), typed.value)
}

pub fn fabric(mill: Mill, typed: Typed<Code>?) -> Code? {
  code = try typed?.value
  approved = mill.accounts.filter_map(each => each.approval.fabric)
  code_among(approved + mill.rolls.filter_map((_, each) => each.fabric), code)
}

fn code_among(known: [Code], typed: Code) -> Code {
  if known.has(typed) { return typed }
  wanted = likeness(Text(typed))
  known.first_where(code => likeness(Text(code)) == wanted) else typed
}

// Returns a customer and a shade.
pub fn account(mill: Mill, typed_customer: Typed<Name>, typed_shade: Typed<Name>) -> (Name, Name) {
  (customer, shade) = (typed_customer.value, typed_shade.value)
  if mill.accounts.any(each => each.approval.is_for(customer, shade)) { return (customer, shade) }
  wanted = (likeness(customer), likeness(shade))
  found = mill.accounts.first_where(
    each => (likeness(each.approval.customer), likeness(each.approval.shade)) == wanted
  ) else return (customer, shade)
  (found.approval.customer, found.approval.shade)
}
