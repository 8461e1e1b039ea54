// How a mill is written in its file, and what's tested as it's read back.
part of mill

pub Mill is Json { is_saved = true }

// A mill as its file has it. The reader tests these claims as they're written, and `from_stand_in`
// tests Mill's others in one pass, since comparing every two accounts would slow each command.
pub type SavedMill {
  rolls: Rolls,
  holders: Map<Code, Holder>,
  accounts: List<Account>,
  released_pieces: Set<Code> = Set(),
}
  claim every at, account in @accounts { holds_its_rolls(account, at, @rolls, @holders) }
  claim every at, account in @accounts { holds_its_rest(account, at, @rolls, @holders) }
  claim every code, holder in @holders { has_roll(@accounts, holder, code) }

// An empty `released_pieces` is left out, so that older versions of the program can read the file.
pub SavedMill is Json { omits_defaults = true }

pub Mill is StandIn {
  rejection = "has a customer's shade, or an order, in two accounts"

  fn stand_in(self) -> SavedMill {
    SavedMill {
      rolls: @rolls,
      holders: @holders,
      accounts: @accounts,
      released_pieces: @released_pieces,
    }
  }

  fn from_stand_in(take saved: SavedMill) -> Mill? {
    if repeats_a_shade(saved.accounts) or repeats_an_order(saved.accounts) { return none }
    SavedMill { rolls, holders, accounts, released_pieces } = take saved
    Mill { rolls, holders, accounts, released_pieces }
  }
}

// These tests never turn away a mill that a command has left, and they change nothing in it.
pub proof fn a_saved_mill_passes_the_tests(mill: Mill) {
  claim Mill.from_stand_in(mill.stand_in()) is some(loaded) and identical(loaded, mill)
}

fn repeats_a_shade(accounts: [Account]) -> Bool {
  claim result == not has_each_shade_once(accounts)

  shades =
    accounts.map(account => (name_key(account.approval.customer), name_key(account.approval.shade)))
  Set.of(shades).size < shades.size
}

fn repeats_an_order(accounts: [Account]) -> Bool {
  claim result == not has_each_order_once(accounts)

  var seen = Set<Code>()
  for at, account in accounts {
    invariant every order: Code {
      seen.has(order) == any earlier in 0..at { accounts[earlier].orders.has(order) }
    }

    if account.orders.any((order, _) => seen.has(order)) { return true }
    for order, _ in account.orders { seen.add(order) }
  }

  false
}
