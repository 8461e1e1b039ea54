// One customer's dealings in one shade: the sample that they approved, what they've ordered, and
// the rolls that they've been promised and sent.
//
// A spec function may look like a copy of the code that it checks. They're kept separate so that
// one slip can't change both.
import json { Json }
import time
import ./color { Color, Tolerance, is_within }
import ./cutting { Cut, cuts_one }
import ./grouping { Target }
import ./names { Code, Name, is_same_name }
import ./picking
import ./refusal { Refusal }
import ./rolls { Length, Meters, Roll, Rolls, length_of, total_length }

pub data Approval {
  customer: Name,
  shade: Name,
  fabric: Code?,
  sample: Color,
  tolerance: Tolerance,
}

pub fn Approval.is_for(self, customer: Name, shade: Name) -> Bool {
  is_same_name(@customer, customer) and is_same_name(@shade, shade)
}

pub type Percentage = Decimal(2)
pub type Overrun = Percentage where 0 <= it <= 100, "has to be from 0 to 100"

// `over` is how far the order may run over its length, or none if it has no limit.
pub data Order { length: Length, over: Overrun? = none, is_canceled: Bool = false }

// The most that all of an order's deliveries may come to.
pub fn Order.limit(self) -> Meters? {
  // It's the length plus the percentage, rounded down to 0.01 m.
  claim (result is none) == (@over is none)
  claim if result is some(limit) and @over is some(percent) {
    limit.units * 10_000 <= @length.units * (10_000 + percent.units) < (limit.units + 1) * 10_000
  }

  over = try @over
  @length + Meters.units(@length.units * over.units / 10_000)
}

// Until it has shipped, a delivery is called a pick. If a roll is cut, `rolls` has its piece.
pub data Delivery { order: Code, rolls: Rolls, cut: Cut? = none, shipped: time.Date? }

// All the cloth that's promised to an order, or has been sent for it. It's an Int, in hundredths of
// a meter, so that adding it up can't overflow as a file is read.
spec fn given_to(order: Code, deliveries: [Delivery]) -> Int {
  deliveries.sum(delivery => if delivery.order == order {
    delivery.rolls.entry_list().sum(entry => entry.value.length.units)
  } else {
    0
  })
}

pub spec fn Delivery.has_exactly(self, codes: Set<Code>) -> Bool {
  every code: Code { @rolls.has(code) == codes.has(code) }
}

pub type Account {
  pub readonly approval: Approval,
  pub readonly orders: Map<Code, Order>,    // oldest first
  pub readonly deliveries: List<Delivery>,  // oldest first
}
  // Every roll is the right cloth, and is within tolerance of the approved sample.
  claim every delivery in @deliveries {
    every _, roll in delivery.rolls {
      roll.fabric == @approval.fabric
        and is_within(roll.color, @approval.sample, @approval.tolerance)
    }
  }
  // Every roll is within tolerance of every roll in the delivery before it.
  claim every at in 1..@deliveries.size {
    every _, roll in @deliveries[at].rolls {
      every _, earlier in @deliveries[at - 1].rolls {
        is_within(roll.color, earlier.color, @approval.tolerance)
      }
    }
  }
  // That is the one that the customer last received: it has rolls, and it has shipped.
  claim every delivery in @deliveries {
    not delivery.rolls.is_empty() and @orders.has(delivery.order)
  }
  claim every at in 1..@deliveries.size { @deliveries[at - 1].shipped is not none }
  // An order is never promised or sent more than its limit, counting all its deliveries.
  // allow(slow-guard): every change already adds up each order's deliveries, for the stock warnings.
  claim every code, order in @orders {
    if order.limit() is some(limit) { given_to(code, @deliveries) <= limit.units }
  }
  // A piece stands in its roll's place.
  claim every delivery in @deliveries {
    if delivery.cut is some(cut) {
      delivery.rolls.get(cut.piece_code) == cut.piece() and not delivery.rolls.has(cut.code)
    }
  }
  // A cut is planned only for an order with a limit, and gives it exactly what was ordered.
  claim if @deliveries.last() is some(last) and last.shipped is none and last.cut is not none {
    @orders.get(last.order) is some(order)
      and order.over is not none
      and given_to(last.order, @deliveries) == order.length.units
  }
  // Only `amend` changes an order's length, and nothing changes its percentage.
  claim every method except [amend] { keeps_lengths(old self, self) }
  claim every method { keeps_percentages(old self, self) }

pub spec fn keeps_lengths(before: Account, after: Account) -> Bool {
  every code, order in after.orders {
    if before.orders.get(code) is some(was) { order.length == was.length }
  }
}

pub spec fn keeps_percentages(before: Account, after: Account) -> Bool {
  every code, order in after.orders {
    if before.orders.get(code) is some(was) { order.over == was.over }
  }
}

pub Account is Json

pub fn Account.new(approval: Approval) -> Account {
  Account { approval, orders: Map(), deliveries: [] }
}

// Returns the rolls that are promised and haven't shipped, if there are any.
pub fn Account.pick(self) -> read Delivery? {
  last = try @deliveries.last()
  if last.shipped is none { last } else { none }
}

// Rolls are cut at dispatch, so until then the pick holds the rest too.
pub fn Account.planned_cut(self) -> read Cut? {
  pick = try @pick()
  try pick.cut
}

pub fn Account.picked_codes(self) -> Set<Code> {
  claim every code: Code {
    result.has(code) == (@pick() is some(pick) and pick.rolls.has(code))
  }

  claim result.is_empty() == (@pick() is none)

  if @pick() is some(pick) { Set.of(pick.rolls.keys()) } else { Set() }
}

pub fn Account.last_shipment(self) -> read Delivery? {
  @deliveries.last_where(delivery => delivery.shipped is not none)
}

pub fn Account.picked_length(self, order: Code) -> Meters {
  if @pick() is some(pick) and pick.order == order { total_length(pick.rolls) } else { 0 }
}

pub fn Account.shipped_length(self, order: Code) -> Meters {
  @deliveries.sum(delivery => if delivery.order == order and delivery.shipped is not none {
    total_length(delivery.rolls)
  } else {
    Meters(0)
  })
}

// What `outstanding` is checked against: what was ordered, less the rolls that have been sent for
// it. Unlike `outstanding`, it's below 0 if they came to more.
pub spec fn Account.outstanding_spec(self, order: Code) -> Meters {
  entered = @orders.get(order) else return 0
  if entered.is_canceled { return 0 }
  entered.length
    - @deliveries.sum(delivery => if delivery.order == order and delivery.shipped is not none {
      length_of(delivery.rolls.entry_list())
    } else {
      Meters(0)
    })
}

// What's still to be shipped. An order is open while this is above 0.
pub fn Account.outstanding(self, order: Code) -> Meters {
  require @orders.has(order)
  claim result == max(@outstanding_spec(order), 0)

  if @orders[order].is_canceled { return 0 }
  max(@orders[order].length - @shipped_length(order), 0)
}

// The rolls that are promised to an order, and haven't been sent.
pub spec fn Account.promised(self, order: Code) -> [MapEntry<Code, Roll>] {
  if @deliveries.last() is some(last) and last.shipped is none and last.order == order {
    last.rolls.entry_list()
  } else {
    []
  }
}

// What `missing` is checked against.
pub spec fn Account.missing_spec(self, order: Code) -> Meters {
  max(@outstanding_spec(order) - length_of(@promised(order)), 0)
}

// What's still to be shipped, and has no rolls promised for it.
pub fn Account.missing(self, order: Code) -> Meters {
  require @orders.has(order)
  claim result == @missing_spec(order)

  max(@outstanding(order) - @picked_length(order), 0)
}

// A short pick is never cut.
pub proof fn a_cut_pick_is_covered(account: Account) {
  claim if account.pick() is some(pick) and pick.cut is not none {
    account.missing_spec(pick.order) == 0
  }
}

// What the brief calls "matching cloth": it matches the sample, and every roll that the customer
// last received. A pick doesn't count until it ships.
pub spec fn Account.matches_last_shipment(self, roll: Roll) -> Bool {
  roll.fabric == @approval.fabric
    and is_within(roll.color, @approval.sample, @approval.tolerance)
    and if @last_shipment() is some(previous) {
      every _, earlier in previous.rolls {
        is_within(roll.color, earlier.color, @approval.tolerance)
      }
    }
}

// Drift never leaves a customer beyond help: cloth that's dyed exactly to the sample always
// matches.
pub proof fn the_sample_always_matches(account: Account, roll: Roll) {
  claim if roll.fabric == account.approval.fabric and roll.color == account.approval.sample {
    account.matches_last_shipment(roll)
  }
}

// Whether the roll matches the sample, and every roll of `previous` if there is one.
pub fn Account.matches_delivery(self, previous: read Delivery?, roll: Roll) -> Bool {
  claim if identical(previous, @last_shipment()) { result == @matches_last_shipment(roll) }

  if roll.fabric != @approval.fabric { return false }
  if not is_within(roll.color, @approval.sample, @approval.tolerance) { return false }
  delivery = previous else return true
  delivery.rolls.all((_, earlier) => is_within(roll.color, earlier.color, @approval.tolerance))
}

// Whether one of the pick's rolls is beyond the tolerance from one of this delivery's.
pub spec fn is_far_from(pick: Delivery, other: Delivery, tolerance: Tolerance) -> Bool {
  any _, first in pick.rolls {
    any _, second in other.rolls { not is_within(first.color, second.color, tolerance) }
  }
}

// All the rolls of an order are sewn together, whether they're picked or have shipped.
pub spec fn Account.needs_caution(self) -> Bool {
  @pick() is some(pick) and any part in @deliveries {
    part.order == pick.order and is_far_from(pick, part, @approval.tolerance)
  }
}

pub fn Delivery.colors(self) -> List<Color> { @rolls.map((_, roll) => roll.color) }

// The color of each roll that has shipped for an order.
pub fn Account.colors_sent_for(self, order: Code) -> List<Color> {
  claim every sent in @deliveries {
    if sent.order == order and sent.shipped is not none {
      every _, roll in sent.rolls { result.has(roll.color) }
    }
  }

  claim every color in result {
    any sent in @deliveries {
      sent.order == order
        and sent.shipped is not none
        and any _, roll in sent.rolls { roll.color == color }
    }
  }

  @deliveries
    .filter(delivery => delivery.order == order and delivery.shipped is not none)
    .flat_map(delivery => delivery.colors())
}

fn Account.target(self) -> Target {
  previous = if @deliveries.last() is some(latest) { latest.colors() } else { [] }
  Target { sample: @approval.sample, previous, tolerance: @approval.tolerance }
}

// Mends a typing mistake. Once anything depends on the approval, a new one would let the color
// drift.
pub fn Account.correct(edit self, approval: Approval) {
  if not @orders.is_empty() { fail Refusal.approval_in_use }
  @approval = approval
}

pub fn Account.add_order(edit self, code: Code, order: Order) {
  require not @orders.has(code)

  @orders[code] = order
}

// A new length has to be more than what has shipped, with no cut planned, and its limit has to hold
// all that the order has been given.
pub spec fn Account.allows_length(self, order: Code, length: Length) -> Bool {
  entered = @orders.get(order) else return false
  given = given_to(order, @deliveries)
  length.units > given - length_of(@promised(order)).units
    and not (@pick()?.order == order and @planned_cut() is not none)
    and if Order { ..entered, length }.limit() is some(limit) { given <= limit.units }
}

// The order has its new length, and all else is as it was.
pub spec fn amends_one(before: Account, after: Account, order: Code, length: Length) -> Bool {
  after.approval == before.approval
    and identical(after.deliveries, before.deliveries)
    and after.orders.keys() == before.orders.keys()
    and every code, was in before.orders {
      after.orders.get(code) == if code == order { Order { ..was, length } } else { was }
    }
}

// The order keeps its rolls, since they may be on the loading dock. So it's refused if they'd
// go beyond its new limit.
pub fn Account.amend(edit self, order: Code, length: Length) {
  require @orders.has(order)
  claim succeeds == (old self).allows_length(order, length)
  claim if succeeds { amends_one(old self, self, order, length) } else { identical(self, old self) }

  shipped = @shipped_length(order)
  if length <= shipped { fail Refusal.already_shipped(order, shipped) }
  if @pick() is some(pick) and pick.order == order and pick.cut is not none {
    fail Refusal.cut_is_planned(order)
  }

  amended = Order { ..@orders[order], length }
  given = shipped + @picked_length(order)
  if amended.limit() is some(limit) and given > limit {
    fail Refusal.beyond_new_limit(order, given, limit)
  }

  @orders[order] = amended
}

// Chooses rolls for the order from those that are free, and returns them. If none match, there's no
// pick. If they'd go beyond its limit one is cut, and its piece gets a code that isn't `taken`.
pub fn Account.add_pick(edit self, order: Code, free: Rolls, taken: Set<Code>) -> Rolls {
  require @orders.has(order), @pick() is none
  proved require @outstanding_spec(order) > 0
  proved require every code, _ in free { taken.has(code) }
  claim every code, roll in result { free.get(code) == roll or @planned_cut()?.piece_code == code }
  claim if @planned_cut() is some(cut) {
    free.get(cut.code) == cut.roll and not taken.has(cut.piece_code)
  }

  // A roll is cut only if all of it would take the order beyond its limit.
  claim if @planned_cut() is some(cut) {
    @orders[order].limit() is some(limit)
      and given_to(order, @deliveries) + cut.rest().length.units > limit.units
  }

  claim if result.is_empty() {
    identical(@deliveries, old @deliveries)
  } else {
    identical(
      @deliveries,
      old @deliveries + [Delivery { order, rolls: result, cut: @planned_cut(), shipped: none }],
    )
  }

  claim @missing(order) == max((old self).outstanding(order) - total_length(result), 0)
  claim @missing_spec(order) == max(
    (old self).outstanding_spec(order)
      - length_of(free.entry_list().filter(entry => (old self).matches_last_shipment(entry.value))),
    0,
  )
  claim if @missing(order) > 0 { @planned_cut() is none }
  claim if @missing(order) > 0 {
    every code, roll in free { result.has(code) or not @matches_last_shipment(roll) }
  }

  previous = @last_shipment()
  matching = free.filter((_, roll) => @matches_delivery(previous, roll))
  prove total_length(matching)
    == length_of(free.entry_list().filter(entry => @matches_last_shipment(entry.value)))
  var chosen = picking.choose(matching, @target(), @outstanding(order))
  if chosen.is_empty() { return chosen }

  prove every code, roll in chosen { free.get(code) == roll }
  cut = @cut_to_limit(order, edit chosen, taken)
  @push_pick(Delivery { order, rolls: chosen, cut, shipped: none })
  chosen
}

fn Account.cut_to_limit(self, order: Code, edit chosen: Rolls, taken: Set<Code>) -> Cut? {
  require @orders.has(order), @pick() is none
  proved require @outstanding_spec(order) > 0
  proved require every code, roll in chosen { taken.has(code) and @matches_last_shipment(roll) }
  spec given = given_to(order, @deliveries)

  // There's a cut just when the whole rolls would go beyond the limit.
  claim (result is not none)
    == (@orders[order].limit() is some(limit)
      and given + total_length(old chosen).units > limit.units)
  claim if result is some(cut) {
    cuts_one(old chosen, cut, chosen)
      and not taken.has(cut.piece_code)
      and given + total_length(chosen).units == @orders[order].length.units
      and total_length(chosen) + cut.rest().length == total_length(old chosen)
      and total_length(chosen) == @outstanding(order)
  } else {
    identical(chosen, old chosen)
  }

  claim every _, roll in chosen { @matches_last_shipment(roll) }

  limit = try @orders[order].limit()
  length = total_length(chosen)
  if @shipped_length(order) + length <= limit { return none }
  cutting.cut_longest(edit chosen, length - @outstanding(order), taken)
}

fn Account.push_pick(edit self, pick: Delivery) {
  spec given = given_to(pick.order, old @deliveries) + length_of(pick.rolls.entry_list()).units
  proved require @orders.has(pick.order) and @pick() is none
  proved require pick.shipped is none and not pick.rolls.is_empty()
  proved require every _, roll in pick.rolls { @matches_last_shipment(roll) }
  proved require if @orders[pick.order].limit() is some(limit) { given <= limit.units }
  proved require if pick.cut is some(cut) {
    pick.rolls.get(cut.piece_code) == cut.piece()
      and not pick.rolls.has(cut.code)
      and @orders[pick.order].over is not none
      and given == @orders[pick.order].length.units
  }

  claim identical(@deliveries, old @deliveries + [pick])
  claim identical(@pick(), some(pick)) and @planned_cut() == pick.cut
  claim @missing_spec(pick.order)
    == max((old self).outstanding_spec(pick.order) - length_of(pick.rolls.entry_list()), 0)

  @deliveries.push(pick)
}

pub fn Account.drop_pick(edit self) {
  require @pick() is not none

  @deliveries.truncate(@deliveries.size - 1)
}

pub fn Account.ship(edit self, date: time.Date) {
  require @pick() is not none

  // What was picked is what the next delivery has to match.
  claim identical(@last_shipment()?.rolls, (old self).pick()?.rolls)

  @deliveries[@deliveries.size - 1].shipped = date
}

// An order that never had a delivery is forgotten, so that a mistyped one can be entered again.
pub fn Account.cancel(edit self, order: Code) {
  require @orders.has(order)

  if @deliveries.any(delivery => delivery.order == order) {
    @orders[order].is_canceled = true
  } else {
    @orders.retain((other, _) => other != order)
  }
}
