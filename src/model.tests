// Runs a mill through generated days, beside a plain model that's written from the rules in
// README.md and NOTES.md. The model can't know which matching rolls are the closest, so it judges
// each pick and then adopts it.
import json
import random
import time
import ./account { Approval, Overrun, Percentage }
import ./color { Color, Reading }
import ./mill { Mill }
import ./names { Code }
import ./refusal { Refusal }
import ./reports
import ./rolls { Meters, Roll }
import ./stock

// Colors and lengths are in hundredths. A roll is known by its position, and an order by a number.
// A roll that's to be cut stays whole until its piece ships.
data Point { l: Int, a: Int, b: Int }
type Place = free | promised(order: Int) | to_cut(order: Int) | shipped | removed

data ModelRoll {
  code: Code,
  fabric: Code?,
  point: Point,
  length: Int,
  place: Place = :free,
  piece: Int? = none,
}

// One customer's one shade.
type Buyer = acme_navy | acme_red | brook_navy | brook_red
data Sample { customer: Text, shade: Text, fabric: Code?, point: Point, tolerance: Int }
data ModelOrder { code: Int, buyer: Buyer, length: Int, over: Int?, outstanding: Int }
data Shipment { order: Int, buyer: Buyer, rolls: List<Int>, date: time.Date }

data Model {
  samples: Map<Buyer, Sample> = Map(),
  rolls: List<ModelRoll> = [],
  orders: List<ModelOrder> = [],
  shipments: List<Shipment> = [],
  piece_codes: List<Code> = [],  // of every piece that was ever planned
  next_code: Int = 0,
}

fn Buyer.names(self) -> (Text, Text) {
  match self {
    :acme_navy => ("Acme", "navy")
    :acme_red => ("Acme", "red")
    :brook_navy => ("Brook", "navy")
    :brook_red => ("Brook", "red")
  }
}

fn squared_distance(p: Point, q: Point) -> Int {
  (p.l - q.l).pow(2) + (p.a - q.a).pow(2) + (p.b - q.b).pow(2)
}

fn Point.color(self) -> Color {
  Color { l: Reading.units(@l), a: Reading.units(@a), b: Reading.units(@b) }
}

fn ModelRoll.entered(self) -> Roll {
  Roll { fabric: @fabric, color: @point.color(), length: Meters.units(@length) }
}

fn ModelOrder.limit(self) -> Int? { @length * (10_000 + try @over) / 10_000 }

fn code_of(number: Int) -> Code { Code("{number}") }

// A position that has no roll yet stands for a code that isn't on record.
fn Model.roll_code(self, at: Int) -> Code { @rolls.get(at)?.code else code_of(at) }

fn Model.order(self, code: Int) -> ModelOrder? { @orders.first_where(order => order.code == code) }

fn Model.rolls_at(self, place: Place) -> List<Int> {
  List.filled_by(@rolls.size, at => at).filter(at => @rolls[at].place == place)
}

fn Model.length_of(self, rolls: [Int]) -> Int { rolls.sum(at => @rolls[at].length) }

fn Model.promised_length(self, code: Int) -> Int { @length_of(@rolls_at(:promised(code))) }

fn Model.sent_for(self, code: Int) -> List<Int> {
  @shipments.filter(shipment => shipment.order == code).flat_map(each => each.rolls)
}

fn Model.shipped_length(self, code: Int) -> Int { @length_of(@sent_for(code)) }

fn Model.picked_order(self, buyer: Buyer) -> ModelOrder? {
  @orders.first_where(order => order.buyer == buyer and @promised_length(order.code) > 0)
}

fn Model.last_received(self, buyer: Buyer) -> List<Int> {
  @shipments.last_where(shipment => shipment.buyer == buyer)?.rolls else []
}

fn Model.rolls_to_cut(self) -> List<Int> {
  @orders.flat_map(order => @rolls_at(:to_cut(order.code)))
}

// What will be left of these rolls once the planned cuts are made.
fn Model.length_left(self, rolls: [Int]) -> Int {
  @length_of(rolls) - @length_of(rolls.filter_map(at => @rolls[at].piece))
}

// Returns those of `rolls` that are close enough to the buyer's sample and to each of `previous`.
fn Model.matching(self, rolls: [Int], buyer: Buyer, previous: [Int]) -> List<Int> {
  sample = @samples[buyer]
  points = previous.map(at => @rolls[at].point) + [sample.point]
  rolls.filter(
    at => @rolls[at].fabric == sample.fabric
      and points.all(point => squared_distance(@rolls[at].point, point) <= sample.tolerance.pow(2))
  )
}

fn Model.move_rolls(edit self, code: Int, to: Place) {
  for at in @rolls_at(:promised(code)) { @rolls[at].place = to }
}

// Returns the roll that's to be cut for an order, and its piece.
fn Model.cut_for(self, code: Int) -> (Int, Int)? {
  whole = try @rolls_at(:to_cut(code)).first()
  (whole, @rolls[whole].piece else panic("it's to be cut"))
}

fn Model.plan_cut(edit self, order: ModelOrder) {
  limit = order.limit() else return
  chosen = @rolls_at(:promised(order.code))
  if order.length - order.outstanding + @length_of(chosen) <= limit { return }

  longest = chosen.map(at => @rolls[at].length).max()
  whole = chosen.filter(at => @rolls[at].length == longest).sorted_by(at => @rolls[at].code)[0]
  taken = @rolls.filter(roll => roll.place != :removed).map(roll => roll.code) + @piece_codes
  var number = 1
  while taken.has(Code("{@rolls[whole].code}/{number}")) { number += 1 }

  piece = ModelRoll {
    ..@rolls[whole],
    code: Code("{@rolls[whole].code}/{number}"),
    length: order.outstanding - @length_of(chosen.filter(at => at != whole)),
  }

  @rolls[whole].place = :to_cut(order.code)
  @rolls[whole].piece = @rolls.size
  @rolls.push(piece)
  @piece_codes.push(piece.code)
}

fn Model.free_rolls_of(edit self, code: Int) {
  if @cut_for(code) is some((whole, piece)) {
    @rolls[whole].place = :free
    @rolls[whole].piece = none
    @rolls[piece].place = :removed
  }

  @move_rolls(code, :free)
}

fn Model.to_pick(self, order: ModelOrder) -> Int {
  max(order.outstanding - @promised_length(order.code), 0)
}

// What a buyer's next delivery could be made from, for the stock figures.
fn Model.stock_for(self, buyer: Buyer) -> List<Int> {
  previous = if @picked_order(buyer) is some(picked) and @to_pick(picked) == 0 {
    @rolls_at(:promised(picked.code))
  } else {
    @last_received(buyer)
  }

  @matching(@rolls_at(:free) + @rolls_to_cut(), buyer, previous)
}

fn Model.to_pick_for(self, buyer: Buyer) -> Int {
  @orders.filter(order => order.buyer == buyer).sum(order => @to_pick(order))
}

fn Model.for_others(self, buyer: Buyer) -> Int {
  var total = 0, shared_with_any = Set<Int>()
  for other, _ in @samples {
    if other == buyer or @to_pick_for(other) == 0 { continue }
    in_both = Set.of(@stock_for(buyer)).intersection(Set.of(@stock_for(other)))
    total += min(@to_pick_for(other), @length_left(in_both.keys()))
    shared_with_any.add_all(in_both)
  }

  min(total, @length_left(shared_with_any.keys()))
}

fn hundredths(number: Int) -> Text {
  "{if number < 0 { "-" } else { "" }}{number.abs() / 100}.{(number.abs() % 100).zero_pad(2)}"
}

// The examples in command_tests/ check the layout, and how names are spelled.
fn plain_lines(text: Str) -> List<Text> {
  text.lines().map(line => line.lower_ascii().words().list().join(" ")).filter(line => line != "")
}

fn expect_stock(mill: Mill, model: Model) {
  var rows = "Customer Shade Matching For others To pick Usual order Low by\n", warnings = ""
  for buyer, _ in model.samples {
    (customer, shade) = buyer.names()
    orders = model.orders.filter(order => order.buyer == buyer)
    matching = model.length_left(model.stock_for(buyer))
    for_others = model.for_others(buyer)
    to_pick = model.to_pick_for(buyer)
    rows.add("{customer} {shade} ")
    for length in [matching, for_others, to_pick] { rows.add("{hundredths(length)} ") }
    if orders.size < 2 {
      rows.add("- -\n")
      continue
    }

    usual = orders.last_items(3).map(order => order.length).max() else panic("there are two")
    low_by = to_pick + usual + for_others - matching
    rows.add("{hundredths(usual)} {if low_by > 0 { hundredths(low_by) } else { "-" }}\n")
    if low_by <= 0 { continue }

    warnings.add("warning: {shade} for {customer} is running out. {hundredths(matching)} m matches")
    warnings.add(
      if for_others == 0 {
        ", which is"
      } else {
        " and others may take {hundredths(for_others)} m of it, which leaves"
      }
    )

    warnings.add(" {hundredths(low_by)} m too little for their open orders and one more.\n")
  }

  outlooks = stock.outlooks(mill)
  expect plain_lines(reports.stock_warnings(outlooks).join("\n")) == plain_lines(warnings)
  expect plain_lines(reports.stock_table(outlooks)) == plain_lines(rows)
}

fn expect_open_orders(mill: Mill, model: Model) {
  var rows = List<Text>()
  for buyer, _ in model.samples {
    (customer, shade) = buyer.names()
    for order in model.orders.filter(each => each.buyer == buyer and each.outstanding > 0) {
      shipped = order.length - order.outstanding
      ordered =
        "{hundredths(order.length)} {order.limit().map(limit => hundredths(limit)) else "-"}"
      lengths = [shipped, model.promised_length(order.code), model.to_pick(order)]
      progress = lengths.map(each => hundredths(each)).join(" ")
      rows.push("{order.code} {customer} {shade} {ordered} {progress}")
    }
  }

  expect plain_lines(reports.open_orders(mill))[1..] == plain_lines(rows.join("\n"))
}

// Returns the least distance that each of `firsts` is within, from each of `seconds`.
fn furthest(firsts: [Point], seconds: [Point]) -> Int {
  var distance = 0
  for first in firsts {
    for second in seconds {
      while distance * distance < squared_distance(first, second) { distance += 1 }
    }
  }

  distance
}

fn Model.points(self, rolls: [Int]) -> List<Point> { rolls.map(at => @rolls[at].point) }

fn Model.amount(self, rolls: [Int]) -> Text {
  "{rolls.size} {if rolls.size == 1 { "roll" } else { "rolls" }}, {hundredths(@length_of(rolls))} m"
}

fn Model.roll_table(self, buyer: Buyer, rolls: [Int], previous: [Int]) -> Text {
  var rows = "Roll L* a* b* Meters From sample From previous\n"
  for at in rolls.sorted_by(at => @rolls[at].code) {
    ModelRoll { code, point, length, .. } = @rolls[at]
    numbers = [point.l, point.a, point.b, length, furthest([point], [@samples[buyer].point])]
    from_previous = if previous.is_empty() {
      "-"
    } else {
      hundredths(furthest([point], @points(previous)))
    }

    rows.add("{code} {numbers.map(number => hundredths(number)).join(" ")} {from_previous}\n")
  }

  rows
}

fn Model.approval_line(self, buyer: Buyer) -> Text {
  Sample { customer, shade, fabric, point, tolerance } = @samples[buyer]
  cloth = if fabric is some(code) { " in {code}" } else { "" }
  color = "L* {hundredths(point.l)}, a* {hundredths(point.a)}, b* {hundredths(point.b)}"
  "{customer} approved {shade}{cloth}: {color}, within {hundredths(tolerance)}.\n"
}

fn Model.later_lines(self, buyer: Buyer) -> Text {
  rests = @matching(@rolls_to_cut(), buyer, @last_received(buyer))
  var lines = ""
  for at in rests.sorted_by(at => @rolls[at].code) {
    :to_cut(order) = @rolls[at].place else panic("it's to be cut")
    lines.add("LATER: {hundredths(@length_left([at]))} m of roll {@rolls[at].code} ")
    lines.add("will be free once order {order} ships.\n")
  }

  lines
}

fn expect_picking_list(mill: Mill, model: Model, code: Int) {
  ModelOrder { buyer, outstanding, .. } =
    model.order(code) else panic("it was just picked or amended")
  var list = "Picking list for order {code}\n{model.approval_line(buyer)}"
  list.add(match model.shipments.last_where(shipment => shipment.buyer == buyer) {
    some(last) => "The previous delivery was on {last.date}, for order {last.order}.\n"
    none => "This is the first delivery.\n"
  })

  rolls = model.rolls_at(:promised(code))
  if rolls.is_empty() {
    list.add("No free roll matches.")
  } else {
    list.add(
      "{model.roll_table(buyer, rolls, model.last_received(buyer))}Picked: {model.amount(rolls)}."
    )
  }

  list.add(" The order needs {hundredths(outstanding)} m.\n")
  spread = furthest(model.points(rolls), model.points(rolls))
  sentence = "these rolls differ from one another by up to {hundredths(spread)}"
  if spread > model.samples[buyer].tolerance {
    list.add("CAUTION: {sentence}, which is beyond the tolerance.")
  } else if rolls.size > 1 {
    list.add("{sentence}.")
  }

  drift = furthest(model.points(rolls), model.points(model.sent_for(code)))
  if drift > model.samples[buyer].tolerance {
    list.add("\nCAUTION: these rolls differ from those already sent for this order by up to ")
    list.add("{hundredths(drift)}, which is beyond the tolerance.")
  }

  if model.cut_for(code) is some((whole, piece)) {
    (roll, part) = (model.rolls[whole], model.rolls[piece])
    list.add("\nCUT: take {hundredths(part.length)} m from roll {roll.code} and label it ")
    list.add(
      "{part.code}. The other {hundredths(roll.length - part.length)} m stays as {roll.code}."
    )
  }

  missing = outstanding - model.length_of(rolls)
  if missing > 0 {
    list.add("\n{model.later_lines(buyer)}")
    if model.matching(model.rolls_at(:free), buyer, model.last_received(buyer)).is_empty() {
      list.add("SHORT: {hundredths(missing)} m of matching cloth is missing.")
    } else {
      list.add("PICK AGAIN: {hundredths(missing)} m is still to pick, ")
      list.add("and more matching cloth is free now.")
    }
  }

  account = mill.account_of(code_of(code))
  printed = reports.picking_list(mill, account, code_of(code), mill.has_free_match(account))
  expect plain_lines(printed) == plain_lines(list)
}

fn expect_later_lines(mill: Mill, model: Model, buyer: Buyer) {
  (customer, shade) = buyer.names()
  expect reports.later_lines(mill, mill.account_for(customer, shade)) == model.later_lines(buyer)
}

fn expect_history(mill: Mill, model: Model, buyer: Buyer) {
  var history = model.approval_line(buyer), previous = List<Int>()
  for shipment in model.shipments.filter(each => each.buyer == buyer) {
    history.add("{shipment.date}, order {shipment.order}: {model.amount(shipment.rolls)}\n")
    history.add(model.roll_table(buyer, shipment.rolls, previous))
    previous = shipment.rolls
  }

  if previous.is_empty() { history.add("Nothing has been shipped yet.") }
  (customer, shade) = buyer.names()
  expect plain_lines(reports.history(mill.account_for(customer, shade))) == plain_lines(history)
}

fn is_allowed(action: fn() fails Refusal) -> Bool {
  action() catch _ { return false }
  true
}

fn one_of<T: Copy>(choices: [T], edit rng: random.Rng) -> T { choices[rng.below(choices.size)] }

// On this grid, many differences are exactly at a tolerance.
fn some_point(edit rng: random.Rng) -> Point {
  Point { l: 4960 + 20 * rng.below(5), a: 20 * rng.below(11) - 100, b: 20 * rng.below(3) }
}

fn some_fabric(edit rng: random.Rng) -> Code? {
  match rng.below(8) {
    0..=4 => none
    5 | 6 => Code("TWILL")
    else => Code("SATIN")
  }
}

// Many totals cover an order exactly, or miss it by a centimeter.
fn some_length(fives: Int, edit rng: random.Rng) -> Int {
  500 * fives + one_of([0, 0, 0, 1, -1, 25], edit rng)
}

fn some_spelling(name: Text, edit rng: random.Rng) -> Text {
  one_of([name, name.upper_ascii(), " {name.lower_ascii()} "], edit rng)
}

fn add_roll(edit mill: Mill, edit model: Model, edit rng: random.Rng) {
  at = if rng.below(10) == 0 { rng.below(model.rolls.size + 1) } else { model.rolls.size }
  roll = ModelRoll {
    code: model.roll_code(at),
    fabric: some_fabric(edit rng),
    point: some_point(edit rng),
    length: some_length(2 + rng.below(5), edit rng),
  }

  is_unused = at == model.rolls.size or model.rolls[at].place == :removed
  expect is_allowed(() => mill.add_roll(roll.code, roll.entered())) == is_unused
  if at == model.rolls.size { model.rolls.push(roll) } else if is_unused { model.rolls[at] = roll }
}

fn remove_roll(edit mill: Mill, edit model: Model, at: Int) {
  is_free = model.rolls.get(at)?.place == :free
  expect is_allowed(() => mill.remove_roll(model.roll_code(at))) == is_free
  if is_free { model.rolls[at].place = :removed }
}

fn approve(edit mill: Mill, edit model: Model, edit rng: random.Rng, is_correction: Bool) {
  buyer = one_of(Buyer.all, edit rng)
  (customer, shade) = buyer.names()
  sample = Sample {
    customer: some_spelling(customer, edit rng),
    shade: some_spelling(shade, edit rng),
    fabric: some_fabric(edit rng),
    point: Point { l: 5000, a: 40 * rng.below(2), b: 20 * rng.below(2) },
    tolerance: one_of([100, 100, 60], edit rng),
  }

  approval = Approval {
    customer: sample.customer,
    shade: sample.shade,
    fabric: sample.fabric,
    sample: sample.point.color(),
    tolerance: Reading.units(sample.tolerance),
  }

  may_approve = model.samples.has(buyer) == is_correction
    and not model.orders.any(order => order.buyer == buyer)
  expect may_approve == is_allowed(() => if is_correction {
    mill.correct_approval(approval)
  } else {
    mill.approve(approval)
  })

  if may_approve { model.samples[buyer] = sample }
}

fn add_order(edit mill: Mill, edit model: Model, edit rng: random.Rng) {
  code = if rng.below(4) == 0 { rng.below(model.next_code + 1) } else { model.next_code }
  buyer = one_of(Buyer.all, edit rng)
  (customer, shade) = buyer.names()
  (typed_customer, typed_shade) =
    (some_spelling(customer, edit rng), some_spelling(shade, edit rng))
  length = some_length(1 + rng.below(16), edit rng)
  over: Int? = if rng.below(2) == 0 { none } else { one_of([0, 1, 750, 2500, 10_000], edit rng) }
  percent = over.map(units => Overrun(Percentage.units(units)))
  may_order = model.samples.has(buyer) and model.order(code) is none
  expect may_order == is_allowed(
    () => mill.add_order(code_of(code), typed_customer, typed_shade, Meters.units(length), percent)
  )
  if not may_order { return }

  model.orders.push(ModelOrder { code, buyer, length, over, outstanding: length })
  model.next_code = max(model.next_code, code + 1)
}

// It's often at or beside what has shipped, or that and what's picked.
fn some_new_length(model: Model, code: Int, edit rng: random.Rng) -> Int {
  unrelated = some_length(1 + rng.below(16), edit rng)
  order = model.order(code) else return unrelated
  shipped = model.shipped_length(code)
  near = one_of([unrelated, order.length, shipped, shipped + model.promised_length(code)], edit rng)
  max(near + one_of([-1, 0, 1], edit rng), 1)
}

fn amend(edit mill: Mill, edit model: Model, code: Int, length: Int) {
  shipped = model.shipped_length(code)
  given = shipped + model.promised_length(code)
  may_amend = model.order(code) is some(order)
    and order.outstanding > 0
    and length > shipped
    and model.cut_for(code) is none
    and given <= (ModelOrder { ..order, length }.limit() else given)
  expect is_allowed(() => mill.amend(code_of(code), Meters.units(length))) == may_amend
  if not may_amend { return }

  edit amended = model.orders.first_where(each => each.code == code) else panic("it's open")
  amended.length = length
  amended.outstanding = length - shipped
  if model.promised_length(code) > 0 { expect_picking_list(mill, model, code) }
}

fn pick(edit mill: Mill, edit model: Model, code: Int) {
  was_allowed = is_allowed(() => mill.pick(code_of(code)))
  expect was_allowed
    == (model.order(code) is some(order)
      and order.outstanding > 0
      and (model.picked_order(order.buyer)?.code else code) == code)
  entered = model.order(code) else return
  ModelOrder { buyer, outstanding, .. } = entered
  if not was_allowed or model.promised_length(code) >= outstanding { return }

  model.move_rolls(code, :free)
  matching = model.matching(model.rolls_at(:free), buyer, model.last_received(buyer))
  available = model.length_of(matching)
  account = mill.account_of(code_of(code))
  expect account.missing(code_of(code)).units == max(outstanding - available, 0)

  still_free = mill.free_rolls()
  for at in model.rolls_at(:free) {
    if still_free.has(model.rolls[at].code) { continue }
    expect matching.has(at)
    model.rolls[at].place = :promised(code)
  }

  expect min(model.promised_length(code), outstanding) == min(available, outstanding)
  model.plan_cut(entered)
  expect_picking_list(mill, model, code)
}

// Often none are named. Otherwise they're the picked rolls, give or take one.
fn some_rolls_named(model: Model, code: Int, edit rng: random.Rng) -> List<Int> {
  if rng.below(2) == 0 { return [] }
  var named = model.rolls_at(:promised(code))
  rng.shuffle(edit named)
  if rng.below(5) == 0 { _ = named.pop() }
  if rng.below(5) == 0 { named.push(rng.below(model.rolls.size + 1)) }
  named
}

fn ship(edit mill: Mill, edit model: Model, code: Int, named: [Int], partial: Bool) {
  length = model.promised_length(code)
  may_ship = length > 0
    and model.order(code) is some(order)
    and (partial or length >= order.outstanding)
    and (named.is_empty() or Set.of(named) == Set.of(model.rolls_at(:promised(code))))
  date = time.date(Moment.epoch() + 24h * model.shipments.size)
  sent = Set.of(named.map(at => model.roll_code(at)))
  expect is_allowed(() => mill.ship(code_of(code), date, partial, sent)) == may_ship
  if not may_ship { return }

  edit shipped = model.orders.first_where(each => each.code == code) else panic("it has rolls")
  shipped.outstanding = max(shipped.outstanding - length, 0)
  buyer = shipped.buyer
  model.shipments.push(Shipment {
    order: code,
    buyer,
    rolls: model.rolls_at(:promised(code)),
    date,
  })

  model.move_rolls(code, :shipped)
  if model.cut_for(code) is some((whole, piece)) {
    model.rolls[whole].length -= model.rolls[piece].length
    model.rolls[whole].place = :free
    model.rolls[whole].piece = none
  }
}

fn release(edit mill: Mill, edit model: Model, code: Int) {
  expect is_allowed(() => mill.release(code_of(code))) == (model.promised_length(code) > 0)
  model.free_rolls_of(code)
}

fn cancel(edit mill: Mill, edit model: Model, code: Int) {
  is_open = model.order(code) is some(order) and order.outstanding > 0
  expect is_allowed(() => mill.cancel(code_of(code))) == is_open
  model.free_rolls_of(code)
  for edit each in model.orders {
    if each.code == code { each.outstanding = 0 }
  }

  if not model.shipments.any(shipment => shipment.order == code) {
    model.orders.retain(each => each.code != code)
  }
}

fn take_step(edit mill: Mill, edit model: Model, edit rng: random.Rng) {
  open = model.orders.filter(order => order.outstanding > 0)
  code = if open.is_empty() or rng.below(6) == 0 {
    rng.below(model.next_code + 1)
  } else {
    one_of(open, edit rng).code
  }

  match if model.samples.is_empty() { 0 } else { rng.below(45) } {
    0 | 1 => approve(edit mill, edit model, edit rng, is_correction: false)
    2 => approve(edit mill, edit model, edit rng, is_correction: true)
    3..=15 => add_roll(edit mill, edit model, edit rng)
    16 => remove_roll(edit mill, edit model, rng.below(model.rolls.size + 1))
    17..=20 => add_order(edit mill, edit model, edit rng)
    21..=29 => pick(edit mill, edit model, code)
    30..=37 => {
      named = some_rolls_named(model, code, edit rng)
      ship(edit mill, edit model, code, named, partial: rng.below(3) > 0)
    }
    38 => release(edit mill, edit model, code)
    39 => cancel(edit mill, edit model, code)
    else => amend(edit mill, edit model, code, some_new_length(model, code, edit rng))
  }
}

test "a mill agrees with the plain model, and its records read back" (seed: u32) {
  var mill = Mill.new(), model = Model {}, rng = random.new(seed)
  for _ in 0..340 {
    take_step(edit mill, edit model, edit rng)
    free = model.rolls_at(:free).map(at => model.rolls[at])
    expect mill.free_rolls() == Map.of(free, roll => (roll.code, roll.entered()))
    expect_stock(mill, model)
    expect_open_orders(mill, model)
    for buyer, _ in model.samples { expect_later_lines(mill, model, buyer) }
  }

  for buyer, _ in model.samples { expect_history(mill, model, buyer) }
  expect json.encode(json.decode_saved<Mill>(json.encode(mill))) == json.encode(mill)
}

// Orders pile up here, so that several buyers often want the same rolls.
test "the stock warnings agree with the plain model when buyers compete" (seed: u32) {
  var mill = Mill.new(), model = Model {}, rng = random.new(seed)
  for _ in 0..12 {
    approve(edit mill, edit model, edit rng, is_correction: false)
  }

  for _ in 0..rng.below(60) { add_roll(edit mill, edit model, edit rng) }
  for _ in 0..rng.below(16) { add_order(edit mill, edit model, edit rng) }
  for _ in 0..rng.below(3) { pick(edit mill, edit model, rng.below(model.next_code + 1)) }
  expect_stock(mill, model)
}

// Cloth trickles in here, so that orders ship in many parts, with other orders' in between.
test "the picking lists agree with the plain model when orders ship in parts" (seed: u32) {
  var mill = Mill.new(), model = Model {}, rng = random.new(seed)
  approve(edit mill, edit model, edit rng, is_correction: false)
  for _ in 0..8 { add_order(edit mill, edit model, edit rng) }
  for order in copy model.orders { amend(edit mill, edit model, order.code, 50_000) }
  for _ in 0..40 {
    code = rng.below(model.next_code + 1)
    for _ in 0..rng.below(4) { add_roll(edit mill, edit model, edit rng) }
    pick(edit mill, edit model, code)
    ship(edit mill, edit model, code, [], partial: true)
  }
}
