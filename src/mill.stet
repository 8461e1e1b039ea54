// Everything that the mill has on record, and the changes that can be made to it.
import json { Json }
import ./account { Account, Approval }
import ./names { Code, Name }
import ./refusal { Refusal }
import ./rolls { Length, Roll, Rolls }

pub type Mill { pub readonly rolls: Rolls, pub readonly accounts: List<Account> }

pub Mill is Json { is_saved = true }

pub fn Mill.new() -> Mill { Mill { rolls: Map(), accounts: [] } }

pub fn Mill.add_roll(edit self, code: Code, roll: Roll) {
  if @rolls.has(code) { fail Refusal.roll_exists(code) }
  @rolls[code] = roll
}

pub fn Mill.remove_roll(edit self, code: Code) {
  if not @rolls.has(code) { fail Refusal.no_such_roll(code) }
  @rolls.swap_remove(code)
}

fn Mill.find_account(self, customer: Name, shade: Name) -> Size {
  @accounts.find_where(account => account.approval.is_for(customer, shade))
    else fail Refusal.no_such_approval(customer, shade)
}

// Returns the position of the account that has this order.
fn Mill.find_order(self, order: Code) -> Size {
  @accounts.find_where(account => account.orders.has(order)) else fail Refusal.no_such_order(order)
}

pub fn Mill.approve(edit self, approval: Approval) {
  if @accounts.any(account => account.approval.is_for(approval.customer, approval.shade)) {
    fail Refusal.approval_exists(approval.customer, approval.shade)
  }

  @accounts.push(Account.new(approval))
}

pub fn Mill.correct_approval(edit self, approval: Approval) {
  at = @find_account(approval.customer, approval.shade)
  @accounts[at].correct(approval)
}

pub fn Mill.add_order(edit self, order: Code, customer: Name, shade: Name, length: Length) {
  if @accounts.any(account => account.orders.has(order)) { fail Refusal.order_exists(order) }
  at = @find_account(customer, shade)
  @accounts[at].add_order(order, length)
}

pub fn Mill.cancel(edit self, order: Code) {
  at = @find_order(order)
  @accounts[at].cancel(order)
}
