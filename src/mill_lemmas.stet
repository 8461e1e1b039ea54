// The steps that prove that `Mill.pick` leaves exactly the shortage uncovered.
part of mill

proof fn a_pick_is_part_of_its_cloth(mill: Mill, at: Size) {
  require at < mill.accounts.size
  claim if mill.accounts[at].pick() is some(pick) {
    length_of(pick.rolls.entry_list()) <= length_of(mill.cloth_for(mill.accounts[at]))
  }

  if mill.accounts[at].pick() is some(pick) {
    prove every entry in pick.rolls.entry_list() { mill.rolls.entry_list().has(entry) }
    a_part_is_no_longer(pick.rolls.entry_list(), mill.cloth_for(mill.accounts[at]))
  }
}

proof fn dropping_a_pick_keeps_the_shortage(before: Mill, after: Mill, at: Size, order: Code) {
  require drops_pick(before, after, at)
  claim after.shortage(after.accounts[at], order) == before.shortage(before.accounts[at], order)
}

proof fn filter_twice<T: Exact>(
  items: [T],
  first: fn(T) -> Bool,
  second: fn(T) -> Bool,
  both: fn(T) -> Bool,
) {
  require every item in items { both(item) == (first(item) and second(item)) }
  claim identical(items.filter(first).filter(second), items.filter(both))

  if items.size > 0 { filter_twice(items[..items.size - 1], first, second, both) }
}

proof fn with_no_pick_the_cloth_is_free(mill: Mill, account: Account) {
  require account.pick() is none
  claim identical(
    mill.cloth_for(account),
    mill.rolls.entry_list()
      .filter(entry => not mill.holders.has(entry.key))
      .filter(entry => account.matches(entry.value)),
  )

  filter_twice(
    mill.rolls.entry_list(),
    entry => not mill.holders.has(entry.key),
    entry => account.matches(entry.value),
    entry => account.matches(entry.value)
      and (not mill.holders.has(entry.key)
        or account.pick() is some(pick) and pick.rolls.has(entry.key)),
  )
}
