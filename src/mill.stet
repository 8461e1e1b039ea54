// Everything that the mill has on record, and the changes that can be made to it.
part mill_format, mill_lemmas

import json { Json }
import time
import unicode { name_key }
import ./account {
  Account, Approval, Order, Overrun, a_cut_pick_is_covered, amends_one, keeps_lengths,
  keeps_percentages,
}
import ./cutting { Cut }
import ./names { Code, Name }
import ./refusal { Refusal }
import ./rolls { Length, Meters, Roll, Rolls, a_part_is_no_longer, length_of }

// The delivery that has a roll, by its position in `accounts` and in that account's `deliveries`.
pub data Holder { account: Size, delivery: Size }

// While a cut is planned, `rolls` has its piece and its rest, and the pick holds both.
pub type Mill {
  pub readonly rolls: Rolls,                // free, promised and shipped
  pub readonly holders: Map<Code, Holder>,  // a roll that isn't here is free
  pub readonly accounts: List<Account>,
  released_pieces: Set<Code>,  // the codes of pieces whose cuts were called off
}
  // Every roll in a delivery is one that was entered, and that delivery is its only holder.
  claim every at, account in @accounts { holds_its_rolls(account, at, @rolls, @holders) }
  // So is the rest of a roll that's to be cut, which is all of it but the piece.
  claim every at, account in @accounts { holds_its_rest(account, at, @rolls, @holders) }
  // No roll is held back for a delivery that doesn't have it.
  claim every code, holder in @holders { has_roll(@accounts, holder, code) }
  // A customer has one account for each shade, so its last shipment is what they last received.
  claim has_each_shade_once(@accounts)
  // An order's code is in one account.
  claim has_each_order_once(@accounts)
  claim every method { keeps_the_past(old self, self) }
  // Only a change to a picked order can take its rolls away. Each of those leaves the others alone.
  claim every pub method except [pick, release, ship, cancel] {
    keeps_other_picks(old self, self, none)
  }
  // Only a correction can change a sample's fabric.
  claim every method except [correct_approval] { keeps_fabrics(old self, self) }
  // A piece's code may be on a printed list, so it's never forgotten.
  claim every method {
    every code: Code {
      if (old self).has_had_piece(code) { @has_had_piece(code) }
    }
  }
  // Only `amend` changes an order's length, and nothing changes its percentage.
  claim every method except [amend] {
    every at, account in old @accounts { keeps_lengths(account, @accounts[at]) }
  }
  claim every method {
    every at, account in old @accounts { keeps_percentages(account, @accounts[at]) }
  }
  // Only entering or removing a roll changes how much cloth is on record.
  claim every pub method except [add_roll, remove_roll] {
    length_of(@rolls.entry_list()) == length_of((old @rolls).entry_list())
  }

spec fn has_each_shade_once(accounts: [Account]) -> Bool {
  every at, account in accounts {
    every earlier in 0..at {
      not accounts[earlier].approval.is_for(account.approval.customer, account.approval.shade)
    }
  }
}

spec fn has_each_order_once(accounts: [Account]) -> Bool {
  every at, account in accounts {
    every earlier in 0..at {
      every order, _ in account.orders { not accounts[earlier].orders.has(order) }
    }
  }
}

// An approval stays as it is once it has orders, and so does every delivery that has shipped.
spec fn keeps_the_past(before: Mill, after: Mill) -> Bool {
  before.accounts.size <= after.accounts.size and every at, account in before.accounts {
    (account.orders.is_empty() or after.accounts[at].approval == account.approval)
      and every number, delivery in account.deliveries {
        delivery.shipped is none
          or identical(after.accounts[at].deliveries.get(number), some(delivery))
      }
  }
}

pub spec fn keeps_fabrics(before: Mill, after: Mill) -> Bool {
  every at, account in before.accounts {
    at < after.accounts.size and after.accounts[at].approval.fabric == account.approval.fabric
  }
}

spec fn Mill.has_had_piece(self, code: Code) -> Bool {
  @released_pieces.has(code) or any account in @accounts {
    any delivery in account.deliveries { delivery.cut?.piece_code == code }
  }
}

// Every order but this one still has the rolls that it was promised.
spec fn keeps_other_picks(before: Mill, after: Mill, order: Code?) -> Bool {
  every at, account in before.accounts {
    if account.pick() is some(pick) and pick.order != order {
      at < after.accounts.size and identical(after.accounts[at].pick(), some(pick))
    }
  }
}

spec fn holds_its_rolls(
  account: Account,
  at: Int,
  rolls: Rolls,
  holders: Map<Code, Holder>,
) -> Bool {
  every number, delivery in account.deliveries {
    every code, roll in delivery.rolls {
      rolls.get(code) == roll
        and holders.get(code) is some(holder)
        and holder.account == at
        and holder.delivery == number
    }
  }
}

spec fn holds_its_rest(
  account: Account,
  at: Int,
  rolls: Rolls,
  holders: Map<Code, Holder>,
) -> Bool {
  if account.planned_cut() is some(cut) {
    rolls.get(cut.code) == cut.rest()
      and holders.get(cut.code) is some(holder)
      and holder.account == at
      and holder.delivery == account.deliveries.size - 1
  }
}

// No roll is promised twice: two deliveries that share a roll, or the rest of one that's still to
// be cut, are the same delivery.
pub proof fn no_roll_is_promised_twice(mill: Mill, code: Code, first: Holder, second: Holder) {
  claim if has_roll(mill.accounts, first, code) and has_roll(mill.accounts, second, code) {
    first == second
  }
}

spec fn has_roll(accounts: [Account], holder: Holder, code: Code) -> Bool {
  accounts.get(holder.account) is some(account)
    and account.deliveries.get(holder.delivery) is some(delivery)
    and (delivery.rolls.has(code) or delivery.shipped is none and delivery.cut?.code == code)
}

pub fn Mill.new() -> Mill {
  Mill { rolls: Map(), holders: Map(), accounts: [], released_pieces: Set() }
}

pub fn Mill.free_rolls(self) -> Rolls { @rolls.filter((code, _) => not @holders.has(code)) }

pub fn Mill.has_free_match(self, account: Account) -> Bool {
  claim result == any code, roll in @rolls {
    not @holders.has(code) and account.matches_last_shipment(roll)
  }

  @free_rolls().any((_, roll) => account.matches_delivery(account.last_shipment(), roll))
}

pub spec fn Mill.plans_to_cut(self, code: Code) -> Bool {
  any account in @accounts { account.planned_cut() is some(cut) and cut.code == code }
}

// Whether this is the rest of a planned cut, which will be free once its piece ships.
pub fn Mill.is_rest(self, code: Code) -> Bool {
  claim result == @plans_to_cut(code)

  holder = @holders.get(code) else return false
  @accounts[holder.account].planned_cut()?.code == code
}

// The rests that this account could have, if they were free now.
pub fn Mill.rests_for(self, account: Account) -> Rolls {
  claim every code, roll in result { @rolls.get(code) == roll }
  claim every code, roll in @rolls {
    result.has(code) == (@plans_to_cut(code) and account.matches_last_shipment(roll))
  }

  previous = account.last_shipment()
  @rolls.filter((code, roll) => @is_rest(code) and account.matches_delivery(previous, roll))
}

// Returns the order that a roll is held for, or was sent for.
pub fn Mill.order_with(self, code: Code) -> Code? {
  holder = try @holders.get(code)
  @accounts[holder.account].deliveries[holder.delivery].order
}

pub fn Mill.add_roll(edit self, code: Code, roll: Roll) {
  if @rolls.has(code) { fail Refusal.roll_exists(code) }
  @rolls[code] = roll
}

pub fn Mill.remove_roll(edit self, code: Code) {
  if not @rolls.has(code) { fail Refusal.no_such_roll(code) }
  if @order_with(code) is some(order) { fail Refusal.roll_is_taken(code, order) }
  @rolls.swap_remove(code)
}

fn Mill.find_account(self, customer: Name, shade: Name) -> Size {
  @accounts.find_where(account => account.approval.is_for(customer, shade))
    else fail Refusal.no_such_approval(customer, shade)
}

// Returns the position of the account that has this order.
fn Mill.find_order(self, order: Code) -> Size {
  @accounts.find_where(account => account.orders.has(order)) else fail Refusal.no_such_order(order)
}

fn Mill.find_open_order(self, order: Code) -> Size {
  at = @find_order(order)
  if @accounts[at].outstanding(order) == 0 { fail Refusal.order_is_closed(order) }
  at
}

// Returns the position of the account whose pick is for this order.
fn Mill.find_pick(self, order: Code) -> Size {
  at = @find_open_order(order)
  if @accounts[at].pick()?.order != order { fail Refusal.nothing_picked(order) }
  at
}

pub fn Mill.account_for(self, customer: Name, shade: Name) -> read Account {
  @accounts[@find_account(customer, shade)]
}

pub fn Mill.account_of(self, order: Code) -> read Account {
  claim succeeds == @has_order(order)
  claim every account in @accounts {
    if succeeds and account.orders.has(order) { identical(result, account) }
  }

  @accounts[@find_order(order)]
}

spec fn Mill.has_approval(self, customer: Name, shade: Name) -> Bool {
  any account in @accounts { account.approval.is_for(customer, shade) }
}

spec fn Mill.has_order(self, order: Code) -> Bool {
  any account in @accounts { account.orders.has(order) }
}

pub fn Mill.approve(edit self, approval: Approval) {
  // A customer can approve any number of shades, and each of them once.
  claim fails == (old self).has_approval(approval.customer, approval.shade)
  claim if succeeds { @accounts.last()?.approval == approval }

  if @accounts.any(account => account.approval.is_for(approval.customer, approval.shade)) {
    fail Refusal.approval_exists(approval.customer, approval.shade)
  }

  @accounts.push(Account.new(approval))
}

pub fn Mill.correct_approval(edit self, approval: Approval) {
  at = @find_account(approval.customer, approval.shade)
  @accounts[at].correct(approval)
}

pub fn Mill.add_order(
  edit self,
  order: Code,
  customer: Name,
  shade: Name,
  length: Length,
  over: Overrun? = none,
) {
  // An order needs an approved sample and a code that no customer's order has, and nothing else.
  claim succeeds == ((old self).has_approval(customer, shade) and not (old self).has_order(order))

  // It goes to the account for that customer's shade.
  claim every account in @accounts {
    if succeeds and account.approval.is_for(customer, shade) {
      account.orders.get(order) == Order { length, over }
    }
  }

  if @accounts.any(account => account.orders.has(order)) { fail Refusal.order_exists(order) }
  at = @find_account(customer, shade)
  @accounts[at].add_order(order, Order { length, over })
}

// Changes an open order's length, which counts what has shipped.
pub fn Mill.amend(edit self, order: Code, length: Length) {
  claim succeeds == any account in old @accounts {
    account.outstanding_spec(order) > 0 and account.allows_length(order, length)
  }

  claim if fails { identical(self, old self) }

  // Only that order's length changes. Every order keeps its place and its rolls.
  claim identical(@rolls, old @rolls) and identical(@holders, old @holders)
  claim @accounts.size == (old @accounts).size
  claim every at, account in old @accounts {
    if succeeds and account.orders.has(order) {
      amends_one(account, @accounts[at], order, length)
    } else {
      identical(@accounts[at], account)
    }
  }

  at = @find_open_order(order)
  @accounts[at].amend(order, length)
}

pub fn Mill.account_with_pick(self, order: Code) -> read Account { @accounts[@find_pick(order)] }

// All the matching cloth that an account's next delivery could have: the rolls that are free, and
// those in its own pick.
pub spec fn Mill.cloth_for(self, account: Account) -> [MapEntry<Code, Roll>] {
  @rolls.entry_list().filter(
    entry => account.matches_last_shipment(entry.value)
      and (not @holders.has(entry.key)
        or account.pick() is some(pick) and pick.rolls.has(entry.key))
  )
}

// What's still to ship, less all the matching cloth that the order could have.
pub spec fn Mill.shortage(self, account: Account, order: Code) -> Meters {
  max(account.outstanding_spec(order) - length_of(@cloth_for(account)), 0)
}

// Promises rolls to an order. One that's covered keeps its rolls, since its picking list may have
// been printed. One that's short chooses afresh, since a new dye lot may cover all of it.
pub fn Mill.pick(edit self, order: Code) {
  // An order is left short only if no free roll matches.
  claim if succeeds and @account_of(order).missing(order) > 0 {
    every code, roll in @rolls {
      @holders.has(code) or not @account_of(order).matches_last_shipment(roll)
    }
  }

  // What the promised rolls leave uncovered is exactly the shortage.
  claim if succeeds {
    @account_of(order).missing_spec(order)
      == (old self).shortage((old self).account_of(order), order)
  }

  // An open order can always be picked, unless another is picked for the same account.
  claim succeeds == any account in old @accounts {
    account.outstanding_spec(order) > 0
      and (account.pick() is none or account.pick()?.order == order)
  }

  claim if succeeds and @account_of(order).pick() is some(pick) { pick.order == order }

  // A new cut is of a roll as it was on record. Its piece's code wasn't in use, and was never an
  // earlier piece's.
  claim if succeeds
      and (old self).account_of(order).planned_cut() is none
      and @account_of(order).planned_cut() is some(cut) {
    (old @rolls).get(cut.code) == cut.roll
      and not (old @rolls).has(cut.piece_code)
      and not (old self).has_had_piece(cut.piece_code)
  }

  claim keeps_other_picks(old self, self, order)

  at = @find_open_order(order)
  if @accounts[at].pick() is some(pick) {
    // Whichever order ships first is the other's previous delivery, so only one can be picked.
    if pick.order != order { fail Refusal.another_is_picked(pick.order) }
    proof a_pick_is_part_of_its_cloth(self, at)
    if @accounts[at].missing(order) == 0 { return }
    proof a_cut_pick_is_covered(@accounts[at])
    prove @accounts[at].planned_cut() is none
    spec before = self
    @drop_pick(at)
    proof dropping_a_pick_keeps_the_shortage(before, self, at, order)
  }

  @add_pick(at, order)
  prove @accounts[at].orders.has(order)
  prove identical(@account_of(order), @accounts[at])
  prove identical((old self).account_of(order), (old @accounts)[at])
}

fn Mill.add_pick(edit self, at: Size, order: Code) {
  require at < @accounts.size, @accounts[at].orders.has(order), @accounts[at].pick() is none
  proved require @accounts[at].outstanding_spec(order) > 0
  claim if @accounts[at].missing(order) > 0 {
    every code, roll in @rolls {
      @holders.has(code) or not @accounts[at].matches_last_shipment(roll)
    }
  }

  claim @accounts[at].missing_spec(order) == (old self).shortage((old @accounts)[at], order)
  claim length_of(@rolls.entry_list()) == length_of((old @rolls).entry_list())
  claim if @accounts[at].planned_cut() is some(cut) {
    (old @rolls).get(cut.code) == cut.roll
      and not (old @rolls).has(cut.piece_code)
      and not (old self).has_had_piece(cut.piece_code)
  }

  claim keeps_other_picks(old self, self, none)

  proof with_no_pick_the_cloth_is_free(self, @accounts[at])
  proof every_used_code_is_on_record(self)

  free = @free_rolls()
  taken = Set.of(@rolls.keys()).union(@released_pieces)
  holder = Holder { account: at, delivery: @accounts[at].deliveries.size }
  chosen = @accounts[at].add_pick(order, free, taken)
  hold(edit @holders, chosen, holder)
  if @accounts[at].planned_cut() is some(cut) {
    cut.split(edit @rolls)
    @holders[cut.code] = holder
  }

  proof holders_agree_after_a_pick(old self, holder, @accounts, @rolls, @holders)
}

fn hold(edit holders: Map<Code, Holder>, rolls: Rolls, holder: Holder) {
  claim every code: Code {
    holders.get(code) == if rolls.has(code) { some(holder) } else { (old holders).get(code) }
  }

  for code, _ in rolls { holders[code] = holder }
}

// Only this account's pick has gone, and its rolls are free again.
spec fn drops_pick(before: Mill, after: Mill, at: Size) -> Bool {
  at < before.accounts.size
    and at < after.accounts.size
    and before.accounts[at].pick() is some(pick)
    and identical(after.rolls, before.rolls)
    and after.accounts[at].approval == before.accounts[at].approval
    and identical(after.accounts[at].orders, before.accounts[at].orders)
    and identical(after.accounts[at].deliveries + [pick], before.accounts[at].deliveries)
    and every code: Code {
      after.holders.has(code) == (before.holders.has(code) and not pick.rolls.has(code))
    }
}

// The roll is free and whole, and no roll has the piece's code.
spec fn Mill.has_whole_again(self, cut: Cut) -> Bool {
  @rolls.get(cut.code) == cut.roll and not @holders.has(cut.code) and not @rolls.has(cut.piece_code)
}

spec fn undoes_its_cut(before: Mill, after: Mill, order: Code) -> Bool {
  every account in before.accounts {
    if account.pick() is some(pick) and pick.order == order and pick.cut is some(cut) {
      after.has_whole_again(cut)
    }
  }
}

fn Mill.drop_pick(edit self, at: Size) {
  require at < @accounts.size, @accounts[at].pick() is not none
  claim if (old @accounts)[at].planned_cut() is some(cut) {
    @has_whole_again(cut)
  } else {
    drops_pick(old self, self, at)
  }

  claim length_of(@rolls.entry_list()) == length_of((old @rolls).entry_list())

  claim keeps_other_picks(old self, self, (old @accounts)[at].pick()?.order)

  dropped = Holder { account: at, delivery: @accounts[at].deliveries.size - 1 }
  if @accounts[at].planned_cut() is some(cut) {
    // The pick holds both parts, so joining them changes no other delivery's rolls.
    prove @holders.get(cut.code) == dropped and @holders.get(cut.piece_code) == dropped
    cut.undo(edit @rolls)
    @released_pieces.add(cut.piece_code)
  }

  @accounts[at].drop_pick()
  @holders.retain((_, holder) => holder != dropped)

  proof holders_agree_after_a_drop(old self, dropped, @accounts, @rolls, @holders)
}

// Frees the rolls that were picked for an order, which stays open.
pub fn Mill.release(edit self, order: Code) {
  claim if succeeds { undoes_its_cut(old self, self, order) }
  claim keeps_other_picks(old self, self, order)

  @drop_pick(@find_pick(order))
}

// Confirms that an order's pick has left. After a partial shipment, the rest of the order stays
// open. `sent` is the rolls that left, or is empty if nobody named them.
pub fn Mill.ship(
  edit self,
  order: Code,
  date: time.Date,
  may_be_partial: Bool,
  sent: Set<Code> = Set(),
) {
  // A picked order can ship if it's covered. One that's short ships only on purpose.
  claim succeeds == any account in old @accounts {
    account.outstanding_spec(order) > 0
      and account.pick() is some(pick)
      and pick.order == order
      and (may_be_partial or account.missing_spec(order) == 0)
      and (sent.is_empty() or pick.has_exactly(sent))
  }

  // If the rolls that left are named, just those are recorded, or nothing is.
  claim if succeeds and not sent.is_empty() {
    @account_of(order).last_shipment() is some(shipment) and shipment.has_exactly(sent)
  }

  claim if fails { identical(self, old self) }

  // The rolls that were picked become the shipment that the next delivery has to match.
  claim every at, account in old @accounts {
    if succeeds and account.orders.has(order) {
      identical(@accounts[at].last_shipment()?.rolls, account.pick()?.rolls)
        and @accounts[at].last_shipment()?.shipped == date
    }
  }

  // The rest of a roll that was cut is free.
  claim every account in old @accounts {
    if succeeds and account.orders.has(order) and account.planned_cut() is some(cut) {
      @rolls.get(cut.code) == cut.rest() and not @holders.has(cut.code)
    }
  }

  claim keeps_other_picks(old self, self, order)

  at = @find_pick(order)
  missing = @accounts[at].missing(order)
  if missing > 0 and not may_be_partial { fail Refusal.order_is_short(order, missing) }
  picked = @accounts[at].picked_codes()
  if not sent.is_empty() and sent != picked {
    fail Refusal.wrong_rolls(order, sent.difference(picked), picked.difference(sent))
  }

  if @accounts[at].planned_cut() is some(cut) { @holders.swap_remove(cut.code) }
  @accounts[at].ship(date)
}

pub fn Mill.cancel(edit self, order: Code) {
  claim if succeeds { undoes_its_cut(old self, self, order) }
  claim keeps_other_picks(old self, self, order)

  at = @find_open_order(order)
  if @accounts[at].pick()?.order == order { @drop_pick(at) }
  @accounts[at].cancel(order)
}
