// One customer's dealings in one shade: the sample that they approved, and what they've ordered.
import json { Json }
import ./color { Color, Tolerance }
import ./names { Code, Name, is_same_name }
import ./refusal { Refusal }
import ./rolls { Length }

pub data Approval {
  customer: Name,
  shade: Name,
  fabric: Code?,
  sample: Color,
  tolerance: Tolerance,
}

pub fn Approval.is_for(self, customer: Name, shade: Name) -> Bool {
  is_same_name(@customer, customer) and is_same_name(@shade, shade)
}

pub data Order { length: Length }

pub type Account {
  pub readonly approval: Approval,
  pub readonly orders: Map<Code, Order>,  // oldest first
}

pub Account is Json

pub fn Account.new(approval: Approval) -> Account { Account { approval, orders: Map() } }

// Mends a typing mistake. Once anything depends on the approval, a new one would let the color
// drift.
pub fn Account.correct(edit self, approval: Approval) {
  if not @orders.is_empty() { fail Refusal.approval_in_use }
  @approval = approval
}

pub fn Account.add_order(edit self, code: Code, length: Length) { @orders[code] = Order { length } }

pub fn Account.cancel(edit self, code: Code) { @orders.retain((other, _) => other != code) }
