// One customer's dealings in one shade: the sample that they approved, what they've ordered, and
// the rolls that they've been promised and sent.
import json { Json }
import time
import ./color { Color, Tolerance, is_within }
import ./cutting { Cut }
import ./grouping { Target }
import ./names { Code, Name, is_same_name }
import ./picking
import ./refusal { Refusal }
import ./rolls { Length, Meters, Roll, Rolls, length_of, total_length }

pub data Approval {
  customer: Name,
  shade: Name,
  fabric: Code?,
  sample: Color,
  tolerance: Tolerance,
}

pub fn Approval.is_for(self, customer: Name, shade: Name) -> Bool {
  is_same_name(@customer, customer) and is_same_name(@shade, shade)
}

pub type Percentage = Decimal(2)
pub type Overrun = Percentage where 0 <= it <= 100, "has to be from 0 to 100"

// `over` is how far the order may run over its length, or none if it has no limit.
pub data Order { length: Length, over: Overrun? = none, is_canceled: Bool = false }

// The most that all of an order's deliveries may come to.
pub fn Order.limit(self) -> Meters? {
  over = try @over
  @length + Meters.units(@length.units * over.units / 10_000)
}

// Until it has shipped, a delivery is called a pick. If a roll is cut, `rolls` has its piece.
pub data Delivery { order: Code, rolls: Rolls, cut: Cut? = none, shipped: time.Date? }

// All the cloth that's promised to an order, or has been sent for it.
pub spec fn given_to(order: Code, deliveries: [Delivery]) -> Meters {
  deliveries.sum(delivery => if delivery.order == order {
    length_of(delivery.rolls.entry_list())
  } else {
    Meters(0)
  })
}

pub spec fn Delivery.has_exactly(self, codes: Set<Code>) -> Bool {
  every code: Code { @rolls.has(code) == codes.has(code) }
}

pub type Account {
  pub readonly approval: Approval,
  pub readonly orders: Map<Code, Order>,    // oldest first
  pub readonly deliveries: List<Delivery>,  // oldest first
}
  // Every roll is the right cloth, and is within tolerance of the approved sample.
  claim every delivery in @deliveries {
    every _, roll in delivery.rolls {
      roll.fabric == @approval.fabric
        and is_within(roll.color, @approval.sample, @approval.tolerance)
    }
  }
  // Every roll is within tolerance of every roll in the delivery before it.
  claim every at in 1..@deliveries.size {
    every _, roll in @deliveries[at].rolls {
      every _, earlier in @deliveries[at - 1].rolls {
        is_within(roll.color, earlier.color, @approval.tolerance)
      }
    }
  }
  // That is the one that the customer last received: it has rolls, and it has shipped.
  claim every delivery in @deliveries {
    not delivery.rolls.is_empty() and @orders.has(delivery.order)
  }
  claim every at in 1..@deliveries.size { @deliveries[at - 1].shipped is not none }
  // An order is never promised or sent more than its limit, counting all its deliveries.
  // allow(slow-guard): every change already adds up each order's deliveries, for the stock warnings.
  claim every code, order in @orders {
    if order.limit() is some(limit) { given_to(code, @deliveries) <= limit }
  }
  // A piece stands in its roll's place.
  claim every delivery in @deliveries {
    if delivery.cut is some(cut) {
      delivery.rolls.get(cut.piece_code) == cut.piece() and not delivery.rolls.has(cut.code)
    }
  }
  // A cut is planned only for an order with a limit, and gives it exactly what was ordered.
  claim if @deliveries.last() is some(last) and last.shipped is none and last.cut is not none {
    @orders.get(last.order) is some(order)
      and order.over is not none
      and given_to(last.order, @deliveries) == order.length
  }

pub Account is Json

pub fn Account.new(approval: Approval) -> Account {
  Account { approval, orders: Map(), deliveries: [] }
}

// Returns the rolls that are promised and haven't shipped, if there are any.
pub fn Account.pick(self) -> read Delivery? {
  last = try @deliveries.last()
  if last.shipped is none { last } else { none }
}

// Rolls are cut at dispatch, so until then the pick holds the rest too.
pub fn Account.planned_cut(self) -> read Cut? {
  pick = try @pick()
  try pick.cut
}

pub fn Account.picked_codes(self) -> Set<Code> {
  claim every code: Code {
    result.has(code) == (@pick() is some(pick) and pick.rolls.has(code))
  }

  claim result.is_empty() == (@pick() is none)

  if @pick() is some(pick) { Set.of(pick.rolls.keys()) } else { Set() }
}

pub fn Account.last_shipment(self) -> read Delivery? {
  @deliveries.last_where(delivery => delivery.shipped is not none)
}

pub fn Account.picked_length(self, order: Code) -> Meters {
  if @pick() is some(pick) and pick.order == order { total_length(pick.rolls) } else { 0 }
}

pub fn Account.shipped_length(self, order: Code) -> Meters {
  @deliveries.sum(delivery => if delivery.order == order and delivery.shipped is not none {
    total_length(delivery.rolls)
  } else {
    Meters(0)
  })
}

// What was ordered, less the rolls that have been sent for it. It's below 0 if they came to more.
pub spec fn Account.still_to_ship(self, order: Code) -> Meters {
  entered = @orders.get(order) else return 0
  if entered.is_canceled { return 0 }
  entered.length
    - @deliveries.sum(delivery => if delivery.order == order and delivery.shipped is not none {
      length_of(delivery.rolls.entry_list())
    } else {
      Meters(0)
    })
}

// The rolls that are promised to an order, and haven't been sent.
pub spec fn Account.promised(self, order: Code) -> [MapEntry<Code, Roll>] {
  if @deliveries.last() is some(last) and last.shipped is none and last.order == order {
    last.rolls.entry_list()
  } else {
    []
  }
}

pub spec fn Account.uncovered(self, order: Code) -> Meters {
  max(@still_to_ship(order) - length_of(@promised(order)), 0)
}

// What's still to be shipped. An order is open while this is above 0.
pub fn Account.outstanding(self, order: Code) -> Meters {
  require @orders.has(order)
  claim result == max(@still_to_ship(order), 0)

  if @orders[order].is_canceled { return 0 }
  max(@orders[order].length - @shipped_length(order), 0)
}

// What's still to be shipped, and has no rolls promised for it.
pub fn Account.missing(self, order: Code) -> Meters {
  require @orders.has(order)
  claim result == @uncovered(order)

  max(@outstanding(order) - @picked_length(order), 0)
}

// What "matching cloth" means, in the brief's words.
pub spec fn Account.matches(self, roll: Roll) -> Bool {
  roll.fabric == @approval.fabric
    and is_within(roll.color, @approval.sample, @approval.tolerance)
    and if @last_shipment() is some(previous) {
      every _, earlier in previous.rolls {
        is_within(roll.color, earlier.color, @approval.tolerance)
      }
    }
}

// Drift never leaves a customer beyond help: cloth that's dyed exactly to the sample always
// matches.
pub proof fn the_sample_always_matches(account: Account, roll: Roll) {
  claim if roll.fabric == account.approval.fabric and roll.color == account.approval.sample {
    account.matches(roll)
  }
}

// Whether the roll could be in the delivery that follows the latest one, shipped or not.
fn Account.accepts(self, roll: Roll) -> Bool {
  claim if @pick() is none { result == @matches(roll) }

  @accepts_after(@deliveries.last(), roll)
}

pub fn Account.accepts_after(self, previous: read Delivery?, roll: Roll) -> Bool {
  if roll.fabric != @approval.fabric { return false }
  if not is_within(roll.color, @approval.sample, @approval.tolerance) { return false }
  delivery = previous else return true
  delivery.rolls.all((_, earlier) => is_within(roll.color, earlier.color, @approval.tolerance))
}

pub fn Delivery.colors(self) -> List<Color> { @rolls.map((_, roll) => roll.color) }

fn Account.target(self) -> Target {
  previous = if @deliveries.last() is some(latest) { latest.colors() } else { [] }
  Target { sample: @approval.sample, previous, tolerance: @approval.tolerance }
}

// Mends a typing mistake. Once anything depends on the approval, a new one would let the color
// drift.
pub fn Account.correct(edit self, approval: Approval) {
  if not @orders.is_empty() { fail Refusal.approval_in_use }
  @approval = approval
}

pub fn Account.add_order(edit self, code: Code, order: Order) {
  require not @orders.has(code)

  @orders[code] = order
}

// Chooses rolls for the order from those that are free, and returns them. If none match, there's no
// pick. If they'd go beyond its limit one is cut, and its piece gets a code that isn't `on_record`.
pub fn Account.add_pick(edit self, order: Code, free: Rolls, on_record: Rolls) -> Rolls {
  require @orders.has(order), @pick() is none
  claim every code, roll in result { free.get(code) == roll }
  claim if result.is_empty() {
    identical(@deliveries, old @deliveries)
  } else {
    identical(@deliveries, old @deliveries + [Delivery { order, rolls: result, shipped: none }])
  }

  claim @missing(order) == max((old self).outstanding(order) - total_length(result), 0)
  claim @uncovered(order) == max(
    (old self).still_to_ship(order)
      - length_of(free.entry_list().filter(entry => (old self).matches(entry.value))),
    0,
  )
  claim if @missing(order) > 0 {
    every code, roll in free { result.has(code) or not @matches(roll) }
  }

  matching = free.filter((_, roll) => @accepts(roll))
  wanted = @outstanding(order)
  var chosen = picking.choose(matching, @target(), wanted), cut: Cut? = none
  if chosen.is_empty() { return chosen }

  length = total_length(chosen)
  if @orders[order].limit() is some(limit) and @shipped_length(order) + length > limit {
    cut = cutting.cut_longest(edit chosen, length - wanted, on_record)
  }

  @deliveries.push(Delivery { order, rolls: chosen, cut, shipped: none })
  chosen
}

pub fn Account.drop_pick(edit self) {
  require @pick() is not none

  @deliveries.truncate(@deliveries.size - 1)
}

pub fn Account.ship(edit self, date: time.Date) {
  require @pick() is not none

  // What was picked is what the next delivery has to match.
  claim identical(@last_shipment()?.rolls, (old self).pick()?.rolls)

  @deliveries[@deliveries.size - 1].shipped = date
}

// An order that never had a delivery is forgotten, so that a mistyped one can be entered again.
pub fn Account.cancel(edit self, order: Code) {
  require @orders.has(order)

  if @deliveries.any(delivery => delivery.order == order) {
    @orders[order].is_canceled = true
  } else {
    @orders.retain((other, _) => other != order)
  }
}
