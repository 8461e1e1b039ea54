import ./color { Axis, Color }
import ./rolls { Meters }

const sample = Color { l: 50, a: 0, b: 0 }
const today = time.Date.read("2027-01-07") else panic("that's a date")

// Acme and Brook have each approved the sample, within 1.00.
fn new_mill() -> Mill {
  var mill = Mill.new()
  for customer in ["Acme", "Brook"] {
    mill.approve(Approval { customer, shade: "navy", fabric: none, sample, tolerance: 1 })
  }

  mill
}

fn Mill.weave(edit self, code: Code, a: Axis, length: Length, fabric: Code? = none) {
  @add_roll(code, Roll { fabric, color: Color { ..sample, a }, length })
}

// Enters an order and picks it.
fn Mill.place(edit self, order: Code, length: Length, customer: Name = "Acme") {
  @add_order(order, customer, "navy", length)
  @pick(order)
}

fn Mill.picked(self, order: Code) -> List<Code> {
  pick = @account_of(order).pick() else return []
  pick.rolls.keys().sorted()
}

fn Mill.missing(self, order: Code) -> Meters { @account_of(order).missing(order) }

test "small steps can't walk the color away from the sample" {
  var mill = new_mill()
  mill.weave("R1", 0.8, 50)
  mill.weave("R2", 1.01, 50)
  mill.place("A1", 50)
  mill.ship("A1", today, false)
  mill.place("A2", 50)
  expect mill.picked("A2").is_empty() and mill.missing("A2") == 50
}

test "a roll has to match every roll of the last delivery, and no earlier one" {
  var mill = new_mill()
  mill.weave("R1", 0.1, 25)
  mill.weave("R2", 0.8, 25)
  mill.place("A1", 50)
  mill.ship("A1", today, false)

  mill.weave("R3", -0.2, 30)
  mill.weave("R4", -0.21, 30)
  mill.place("A2", 60)
  expect mill.picked("A2") == [Code("R3")] and mill.missing("A2") == 30
  expect mill.ship("A2", today, false) fails :order_is_short(_, 30)

  mill.ship("A2", today, true)
  mill.pick("A2")
  expect mill.picked("A2") == [Code("R4")] and mill.missing("A2") == 0
}

test "of two matching rolls, a repeat order gets the one that's nearer the previous delivery" {
  var mill = new_mill()
  mill.weave("R1", 0.6, 50)
  mill.place("A1", 50)
  mill.ship("A1", today, false)

  mill.weave("R2", -0.2, 50)
  mill.weave("R3", 0.3, 50)
  mill.place("A2", 50)
  expect mill.picked("A2") == [Code("R3")]
}

test "rolls that are within the customer's tolerance of one another are preferred" {
  var mill = new_mill()
  mill.weave("R1", 0, 50)
  mill.place("A1", 50)
  mill.ship("A1", today, false)

  mill.weave("R2", -0.51, 50)
  mill.weave("R3", 0.51, 50)
  mill.weave("R4", -1, 50)
  mill.place("A2", 100)
  expect mill.picked("A2") == [Code("R2"), Code("R4")]
}

test "the right color in the wrong cloth isn't picked" {
  var mill = new_mill()
  mill.weave("R1", 0, 50, fabric: "SATIN")
  mill.place("A1", 50)
  expect mill.missing("A1") == 50
}

test "a promised roll is free again only after a release or a cancellation" {
  var mill = new_mill()
  mill.weave("R1", 0, 50)
  mill.place("A1", 50)
  mill.place("B1", 20, customer: "Brook")
  expect mill.missing("B1") == 20
  expect mill.remove_roll("R1") fails :roll_is_taken(_, _)

  if each(true, false) { mill.release("A1") } else { mill.cancel("A1") }
  mill.pick("B1")
  expect mill.picked("B1") == [Code("R1")]
}

test "picking again changes a short order, and leaves a covered one" {
  var mill = new_mill()
  mill.weave("R1", 0.9, 20)
  mill.place("A1", 50)
  mill.weave("R2", -0.5, 50)
  mill.pick("A1")
  expect mill.picked("A1") == [Code("R2")] and mill.free_rolls().keys() == [Code("R1")]

  mill.weave("R3", 0, 50)
  mill.pick("A1")
  expect mill.picked("A1") == [Code("R2")]
}

test "a second order waits until its previous delivery is known" {
  var mill = new_mill()
  mill.weave("R1", 0.6, 50)
  mill.weave("R2", -0.7, 50)
  mill.place("A1", 50)
  expect mill.place("A2", 50) fails :another_is_picked(_)
  expect mill.ship("A2", today, true) fails :nothing_picked(_)

  mill.ship("A1", today, false)
  mill.pick("A2")
  expect mill.missing("A2") == 50
  expect mill.ship("A1", today, false) fails :order_is_closed(_)
}
