// Runs a mill through generated days, beside a plain model that's written from the rules in
// NOTES.md. The model can't know which matching rolls are the closest, so it judges each pick and
// then adopts it.
import json
import random
import time
import ./account { Approval }
import ./color { Color, Reading }
import ./mill { Mill }
import ./names { Code }
import ./refusal { Refusal }
import ./rolls { Meters, Roll }

// Colors are in hundredths, and lengths in whole meters.
data Point { l: Int, a: Int, b: Int }
type Place = free | promised(Int) | shipped(Int)
data ModelRoll { point: Point, meters: Int, place: Place = :free }
data ModelOrder { customer: Int, outstanding: Int }
data Customer { sample: Point, tolerance: Int, last_received: List<Point> = [] }
data Model { customers: List<Customer>, rolls: List<ModelRoll> = [], orders: List<ModelOrder> = [] }

fn is_near(p: Point, q: Point, tolerance: Int) -> Bool {
  (p.l - q.l).pow(2) + (p.a - q.a).pow(2) + (p.b - q.b).pow(2) <= tolerance.pow(2)
}

fn Customer.likes(self, point: Point) -> Bool {
  is_near(point, @sample, @tolerance)
    and @last_received.all(last => is_near(point, last, @tolerance))
}

fn Point.color(self) -> Color {
  Color { l: Reading.units(@l), a: Reading.units(@a), b: Reading.units(@b) }
}

fn Model.promised_meters(self, order: Int) -> Int {
  @rolls.filter(roll => roll.place == :promised(order)).sum(roll => roll.meters)
}

fn Model.move_rolls(edit self, order: Int, to: Place) {
  for edit roll in @rolls {
    if roll.place == :promised(order) { roll.place = to }
  }
}

fn is_allowed(action: fn() fails Refusal) -> Bool {
  action() catch _ { return false }
  true
}

fn pick(edit mill: Mill, edit model: Model, order: Int) {
  ModelOrder { customer, outstanding } = model.orders[order]
  must_wait = model.rolls.any(
    roll => roll.place is :promised(other)
      and other != order
      and model.orders[other].customer == customer
  )
  may_pick = outstanding > 0 and not must_wait
  expect is_allowed(() => mill.pick(Code("{order}"))) == may_pick
  if not may_pick or model.promised_meters(order) >= outstanding { return }

  model.move_rolls(order, :free)
  available = model.rolls
    .filter(roll => roll.place == :free and model.customers[customer].likes(roll.point))
    .sum(roll => roll.meters)
  account = mill.account_of(Code("{order}"))
  expect account.missing(Code("{order}")) == Meters(max(outstanding - available, 0))

  for at, edit roll in model.rolls {
    if account.pick() is some(chosen) and chosen.rolls.has(Code("{at}")) {
      expect roll.place == :free and model.customers[customer].likes(roll.point)
      roll.place = :promised(order)
    }
  }

  expect min(model.promised_meters(order), outstanding) == min(available, outstanding)
}

fn ship(edit mill: Mill, edit model: Model, order: Int, partial: Bool) {
  meters = model.promised_meters(order)
  may_ship = meters > 0 and (partial or meters >= model.orders[order].outstanding)
  expect is_allowed(() => mill.ship(Code("{order}"), time.date(Moment.epoch()), partial))
    == may_ship
  if not may_ship { return }

  model.customers[model.orders[order].customer].last_received =
    model.rolls.filter(roll => roll.place == :promised(order)).map(roll => roll.point)
  model.orders[order].outstanding = max(model.orders[order].outstanding - meters, 0)
  model.move_rolls(order, :shipped(order))
}

fn take_step(edit mill: Mill, edit model: Model, edit rng: random.Rng) {
  kind = rng.below(14)
  if kind < 4 {
    // On this grid, many differences are exactly at a tolerance.
    point = Point { l: 4960 + 20 * rng.below(5), a: 20 * rng.below(11) - 100, b: 20 * rng.below(3) }
    meters = 10 + 5 * rng.below(5)
    mill.add_roll(Code("{model.rolls.size}"), Roll {
      fabric: none,
      color: point.color(),
      length: Meters(meters),
    })

    return model.rolls.push(ModelRoll { point, meters })
  }

  if kind == 4 or model.orders.is_empty() {
    order = ModelOrder { customer: rng.below(2), outstanding: 5 + 5 * rng.below(16) }
    mill.add_order(
      Code("{model.orders.size}"),
      "{order.customer}",
      "navy",
      Meters(order.outstanding),
    )
    return model.orders.push(order)
  }

  order = model.orders.size - 1 - rng.below(min(model.orders.size, 4))
  match kind {
    5..=8 => pick(edit mill, edit model, order)
    9..=11 => ship(edit mill, edit model, order, partial: kind > 9)
    12 => {
      expect is_allowed(() => mill.release(Code("{order}"))) == (model.promised_meters(order) > 0)
      model.move_rolls(order, :free)
    }
    else => {
      expect is_allowed(() => mill.cancel(Code("{order}"))) == (model.orders[order].outstanding > 0)
      model.move_rolls(order, :free)
      model.orders[order].outstanding = 0
    }
  }
}

test "a mill agrees with the plain model, and its records read back" (seed: u32) {
  var model = Model {
    customers: [
      Customer { sample: Point { l: 5000, a: 0, b: 0 }, tolerance: 100 },
      Customer { sample: Point { l: 5000, a: 40, b: 20 }, tolerance: 60 },
    ],
  }

  var mill = Mill.new(), rng = random.new(seed)
  for at, customer in model.customers {
    tolerance = Reading.units(customer.tolerance)
    mill.approve(Approval {
      customer: "{at}",
      shade: "navy",
      fabric: none,
      sample: customer.sample.color(),
      tolerance,
    })
  }

  for _ in 0..150 {
    take_step(edit mill, edit model, edit rng)
    free = mill.free_rolls()
    for at, roll in model.rolls { expect free.has(Code("{at}")) == (roll.place == :free) }
  }

  expect json.encode(json.decode_saved<Mill>(json.encode(mill))) == json.encode(mill)
}
