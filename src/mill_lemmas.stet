// The steps that prove that `Mill.pick` leaves exactly the shortage uncovered, and that adding or
// dropping a pick keeps the holders in step with the deliveries.
part of mill

proof fn a_pick_is_part_of_its_cloth(mill: Mill, at: Size) {
  require at < mill.accounts.size
  claim if mill.accounts[at].pick() is some(pick) {
    length_of(pick.rolls.entry_list()) <= length_of(mill.cloth_for(mill.accounts[at]))
  }

  if mill.accounts[at].pick() is some(pick) {
    prove every entry in pick.rolls.entry_list() { mill.rolls.entry_list().has(entry) }
    a_part_is_no_longer(pick.rolls.entry_list(), mill.cloth_for(mill.accounts[at]))
  }
}

proof fn dropping_a_pick_keeps_the_shortage(before: Mill, after: Mill, at: Size, order: Code) {
  require drops_pick(before, after, at)
  claim after.shortage(after.accounts[at], order) == before.shortage(before.accounts[at], order)
}

proof fn filter_twice<T: Exact>(
  items: [T],
  first: fn(T) -> Bool,
  second: fn(T) -> Bool,
  both: fn(T) -> Bool,
) {
  require every item in items { both(item) == (first(item) and second(item)) }
  claim identical(items.filter(first).filter(second), items.filter(both))

  if items.size > 0 { filter_twice(items[..items.size - 1], first, second, both) }
}

proof fn with_no_pick_the_cloth_is_free(mill: Mill, account: Account) {
  require account.pick() is none
  claim identical(
    mill.cloth_for(account),
    mill.rolls.entry_list()
      .filter(entry => not mill.holders.has(entry.key))
      .filter(entry => account.matches_last_shipment(entry.value)),
  )

  filter_twice(
    mill.rolls.entry_list(),
    entry => not mill.holders.has(entry.key),
    entry => account.matches_last_shipment(entry.value),
    entry => account.matches_last_shipment(entry.value)
      and (not mill.holders.has(entry.key)
        or account.pick() is some(pick) and pick.rolls.has(entry.key)),
  )
}

// So a new piece, whose code isn't on record, can't take a held roll's or an earlier piece's.
proof fn every_used_code_is_on_record(mill: Mill) {
  claim every code, _ in mill.holders { mill.rolls.has(code) }
  claim every code: Code {
    if mill.has_had_piece(code) { mill.rolls.has(code) or mill.released_pieces.has(code) }
  }
}

spec fn changes_one_account(before: [Account], after: [Account], at: Size) -> Bool {
  at < before.size
    and after.size == before.size
    and every other, account in before { other == at or identical(after[other], account) }
}

// This lemma and the next take the new fields one by one, since they aren't a Mill until these
// claims are proved.
proof fn holders_agree_after_a_pick(
  before: Mill,
  added: Holder,
  accounts: [Account],
  rolls: Rolls,
  holders: Map<Code, Holder>,
) {
  require changes_one_account(before.accounts, accounts, added.account)

  spec was = before.accounts[added.account]
  spec now = accounts[added.account]

  // The account had no pick, and may have gained one.
  require was.pick() is none and added.delivery == was.deliveries.size
  require if now.pick() is some(pick) {
    identical(now.deliveries, was.deliveries + [pick])
  } else {
    identical(now.deliveries, was.deliveries)
  }

  // Its rolls, and the rest of its cut, are on record and held for it.
  require if now.pick() is some(pick) {
    every code, roll in pick.rolls { rolls.get(code) == roll and holders.get(code) == added }
  }

  require if now.planned_cut() is some(cut) {
    rolls.get(cut.code) == cut.rest() and holders.get(cut.code) == added
  }

  // What was held already is as it was, and nothing else is held.
  require every code, holder in before.holders {
    holders.get(code) == holder and rolls.get(code) == before.rolls.get(code)
  }

  require every code, _ in holders {
    before.holders.has(code)
      or now.pick() is some(pick) and (pick.rolls.has(code) or pick.cut?.code == code)
  }

  claim every at, account in accounts { holds_its_rolls(account, at, rolls, holders) }
  claim every at, account in accounts { holds_its_rest(account, at, rolls, holders) }
  claim every code, holder in holders { has_roll(accounts, holder, code) }
}

proof fn holders_agree_after_a_drop(
  before: Mill,
  dropped: Holder,
  accounts: [Account],
  rolls: Rolls,
  holders: Map<Code, Holder>,
) {
  require changes_one_account(before.accounts, accounts, dropped.account)

  spec was = before.accounts[dropped.account]
  spec now = accounts[dropped.account]

  // The account has lost its pick.
  require was.pick() is some(pick) and identical(now.deliveries + [pick], was.deliveries)
  require dropped.delivery == now.deliveries.size

  // What the other deliveries held is as it was, and nothing else is held.
  require every code, holder in before.holders {
    holder == dropped or holders.get(code) == holder and rolls.get(code) == before.rolls.get(code)
  }

  require every code, holder in holders { holder != dropped and before.holders.get(code) == holder }

  claim every at, account in accounts { holds_its_rolls(account, at, rolls, holders) }
  claim every at, account in accounts { holds_its_rest(account, at, rolls, holders) }
  claim every code, holder in holders { has_roll(accounts, holder, code) }
}
