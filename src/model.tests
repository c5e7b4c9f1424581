// A slow model of the rules in NOTES.md and of README.md's tariff language, which lives one day,
// one cent and one unit at a time. It shares no code with the program, and meets it only through
// the text of a tariff.
import time { Date }
import ./amounts

type Small = Int where 1 <= it <= 40
type UnitWattHours = Int where 1 <= it <= 1_000_000
type Kind = daily_charge | monthly_charge | daily_instalment | monthly_instalment | share
type Debt = Int where 0 <= it <= 1000
pub type Payment = Int where 0 <= it <= 400
pub type Threshold = Int where 1 <= it <= 300
pub type Gap = Int where 0 <= it <= 45

// Generated numbers lean toward 0, so these are drawn in two parts to make them uneven.
type WholePercent = Int where 0 <= it <= 99
type Hundredths = Int where 1 <= it <= 100
type TenthsOfCent = Int where 1 <= it <= 999
type Remainder = Int where 0 <= it <= 999_999

// A price has six decimal places and a kWh has three, so the purse counts billionths.
pub const billionths_per_cent = 1_000_000_000 / 100

// In hundredths of a percent. It's not the program's constant, which the model has to check.
pub const hundred_percent = 100 * 100

// `number` is the cents of a charge or an instalment, or the hundredths that a share adds to
// `percent`. Only a share uses `over`.
data ModelClause {
  kind: Kind,
  number: Hundredths,
  percent: WholePercent,
  over: Threshold?,
  debt: Debt,
}

// About what one meter unit costs. Whatever the unit, a payment then buys few enough to count.
data ModelPrice { tenths_of_cent: TenthsOfCent, remainder: Remainder }

data ModelBlock { units: Small, price: ModelPrice }

pub data ModelTariff {
  unit: UnitWattHours,
  clauses: List<ModelClause>,
  allowances: List<Small>,
  blocks: List<ModelBlock>,
  top_price: ModelPrice,

  // These vary the clauses' names, so that two tariffs have some in common, in either order.
  first_charge: FirstNumber,
  counts_down: Bool,
}

type FirstNumber = Int where 0 <= it <= 2

fn ModelTariff.clause_name(self, index: Size) -> Text {
  is_debt = @clauses[index].is_debt()
  others = if @counts_down { @clauses[index + 1..] } else { @clauses[..index] }
  number = others.count(other => other.is_debt() == is_debt)
  if is_debt { "Debt{number}" } else { "Charge{@first_charge + number}" }
}

// The tariff's first clause, if any, and then a share of a debt that outlasts a few payments.
pub fn ModelTariff.with_share(self, over: Threshold?) -> ModelTariff {
  share = ModelClause { kind: :share, number: 33, percent: 33, over, debt: 1000 }
  ModelTariff { ..self, clauses: @clauses.first_items(1).map(clause => clause) + [share] }
}

// Writes a count of steps with this many decimal places.
pub fn decimal(steps: Int, places: Size) -> Text {
  "{steps / 10.pow(places)}.{(steps % 10.pow(places)).zero_pad(places)}"
}

fn ModelClause.is_debt(self) -> Bool { @kind is not :daily_charge | :monthly_charge }
fn ModelClause.hundredths_of_percent(self) -> Int { @percent * 100 + @number }

fn ModelClause.terms(self, index: Size, percent: Str) -> Text {
  base = if index == 0 { "each payment" } else { "the rest" }
  condition = if @over is some(cents) { " if over {decimal(cents, 2)}" } else { "" }
  match @kind {
    :daily_charge | :daily_instalment => "{decimal(@number, 2)} a day"
    :monthly_charge | :monthly_instalment => "{decimal(@number, 2)} a month"
    :share => "{percent}% of {base}{condition}"
  }
}

fn ModelTariff.millionths_per_kwh(self, price: ModelPrice) -> Int {
  (price.tenths_of_cent * 1_000_000 + price.remainder) / @unit
}

pub fn ModelTariff.source(self) -> Text {
  var lines: List<Text> = [`tariff "Model"`, "unit {decimal(@unit, 3)} kWh"]
  for index, clause in @clauses {
    start = "{if clause.is_debt() { "debt" } else { "charge" }} \"{@clause_name(index)}\""
    lines.push("{start} {clause.terms(index, decimal(clause.hundredths_of_percent(), 2))}")
  }

  var end = 0
  for index, units in @allowances {
    end += units
    lines.push("free \"Free{index}\" {decimal(units * @unit, 3)} kWh a month")
  }

  for index, block in @blocks {
    end += block.units
    price = decimal(@millionths_per_kwh(block.price), 6)
    lines.push("block \"Block{index}\" {price} per kWh up to {decimal(end * @unit, 3)} kWh")
  }

  lines.push("block \"Top\" {decimal(@millionths_per_kwh(@top_price), 6)} per kWh")
  lines.join("\n")
}

// The name of the tier that a unit of the month is in, and its price in billionths.
pub fn ModelTariff.unit_at(self, position: Int) -> (Text, Int) {
  var end = 0
  for index, units in @allowances {
    end += units
    if position < end { return ("Free{index}", 0) }
  }

  for index, block in @blocks {
    end += block.units
    if position < end {
      return ("Block{index}", @millionths_per_kwh(block.price) * @unit)
    }
  }

  ("Top", @millionths_per_kwh(@top_price) * @unit)
}

pub fn ModelTariff.has_tier(self, name: Str) -> Bool { @source().contains("\"{name}\"") }

pub data ModelDue {
  name: Text,
  clause: ModelClause,
  owed: Int = 0,
  debt_not_due: Int = 0,
  fraction: Int = 0,  // The ten-thousandths of a cent that a share has yet to take.
  is_dropped: Bool = false,
  gave_back: Bool = false,  // Whether `if over` made it give back some of the latest payment.
}

pub fn ModelDue.is_share(self) -> Bool { @clause.kind == :share and not @is_dropped }

// Its terms on the latest receipt, if it's at this place among the dues.
pub fn ModelDue.terms(self, index: Size) -> Text {
  if @is_dropped { return "from an earlier tariff" }
  if @gave_back and @clause.over is some(cents) { return "just the part over {decimal(cents, 2)}" }
  @clause.terms(index, decimal(@clause.hundredths_of_percent(), 2).without_trailing_zeros())
}

fn ModelDue.start_day(edit self, is_new_month: Bool) {
  if @is_dropped { return }
  amount: Int = match @clause.kind {
    :daily_charge | :daily_instalment => @clause.number
    :monthly_charge | :monthly_instalment => if is_new_month { @clause.number } else { 0 }
    :share => @debt_not_due
  }

  if @clause.is_debt() {
    @owed += min(amount, @debt_not_due)
    @debt_not_due -= min(amount, @debt_not_due)
  } else {
    @owed += amount
  }
}

// Offers the clause each cent that reaches it, and returns how many it takes. With `if over`, it's
// offered none unless there are more than that, and it gives back any that it needs to leave that.
fn ModelDue.takes(edit self, money: Int) -> Int {
  @gave_back = false
  over = if @is_share() { @clause.over } else { none }
  if over is some(amount) and money <= amount { return 0 }

  var left = money
  for _ in 0..money {
    if @takes_cent() { left -= 1 }
  }

  while over is some(amount) and left < amount {
    left += 1
    @owed += 1
    @gave_back = true
  }

  money - left
}

// Offers the clause one cent. A share takes it if that keeps it within its percentage.
fn ModelDue.takes_cent(edit self) -> Bool {
  if @is_share() {
    @fraction += @clause.hundredths_of_percent()
    if @fraction < hundred_percent { return false }
    @fraction -= hundred_percent
  }

  if @owed == 0 { return false }
  @owed -= 1
  true
}

pub data ModelMeter {
  tariff: ModelTariff,
  date: Date,
  dues: List<ModelDue>,
  month_units: Int = 0,
  month_tiers: Map<Text, Int> = Map(),  // The same units, by the name that they were issued under.
  purse: Int = 0,
  since: Date,
  pending: List<ModelSwitch> = [],
  month_charges: List<(Text, Kind)> = [],  // Each that some day of this month has had.
}

// Each debt clause's `debt` is what the switch adds to it.
pub data ModelSwitch { day: Date, tariff: ModelTariff }

// A switch to record, for some days after the latest purchase, or else for the 1st after that.
pub data Plan { gap: Gap, waits_for_first: Bool, tariff: ModelTariff }

pub fn ModelMeter.planned(self, plan: Plan) -> ModelSwitch {
  var day = @date.plus_days(plan.gap) else panic("a date")
  while plan.waits_for_first and day.day != 1 { day = day.plus_days(1) else panic("a date") }
  ModelSwitch { day, tariff: ModelTariff { ..plan.tariff, unit: @tariff.unit } }
}

// Returns whether the switch is accepted.
pub fn ModelMeter.switch(edit self, switch: ModelSwitch) -> Bool {
  if switch.day <= @date { return false }
  pending = @pending.filter(other => other.day < switch.day) + [switch]
  var trial = ModelMeter { ..self, pending }
  while trial.date < switch.day { trial.wait(1) }
  if trial.dues.any(
    due => due.is_dropped and due.clause.is_debt() and due.owed + due.debt_not_due > 0
  ) {
    return false
  }

  if trial.month_charges.any(((name, kind)) => {
    kind == :daily_charge and trial.month_charges.has((name, :monthly_charge))
  }) {
    return false
  }

  @pending = pending
  true
}

// Takes on a tariff just before its first day begins.
fn ModelMeter.adopt(edit self, tariff: ModelTariff) {
  var dues = List<ModelDue>()
  for index, clause in tariff.clauses {
    name = tariff.clause_name(index)
    var due = ModelDue { name, clause }
    if @dues.find_where(other => other.name == name) is some(at) { due = @dues.remove(at) }
    if due.is_share() { due.debt_not_due += replace(edit due.owed, 0) }
    if clause.is_debt() { due.debt_not_due += clause.debt }
    dues.push(ModelDue { ..due, clause, is_dropped: false })
  }

  @dues = dues + @dues.map(due => ModelDue { ..due, is_dropped: true })
  @tariff = tariff
  @since = @date
}

// The units and their exact costs are by the name of the tier, in the order that they were issued.
pub data ModelSale { taken: List<Int>, units: Map<Text, Int>, costs: Map<Text, Int> }

// It opens shortly before a new year and a leap day.
pub fn ModelMeter.new(tariff: ModelTariff) -> ModelMeter {
  date = Date { year: 2023, month: 12, day: 20 }
  var meter = ModelMeter { tariff, date, since: date, dues: [] }
  meter.adopt(tariff)
  meter.start_day(true)
  meter
}

pub fn ModelTariff.debts(self) -> Map<Text, amounts.Cents> {
  var debts = Map<Text, amounts.Cents>()
  for index, clause in @clauses {
    if clause.is_debt() { debts[@clause_name(index)] = clause.debt }
  }

  debts
}

pub fn ModelMeter.wait(edit self, days: Gap) {
  for _ in 0..days {
    @date = @date.plus_days(1) else panic("a date")
    if @pending.first()?.day == @date { @adopt(@pending.remove(0).tariff) }
    @start_day(@date.day == 1)
  }
}

fn ModelMeter.start_day(edit self, is_new_month: Bool) {
  if is_new_month {
    @month_units = 0
    @month_tiers = Map()
    @month_charges.clear()
  }

  for edit due in @dues {
    due.start_day(is_new_month)
    if not due.is_dropped and not due.clause.is_debt() {
      @month_charges.push_unique((due.name, due.clause.kind))
    }
  }
}

pub fn ModelMeter.buy(edit self, payment: Payment) -> ModelSale {
  var sale = ModelSale { taken: List.filled(@dues.size, 0), units: Map(), costs: Map() }
  var left: Int = payment
  for index in 0..@dues.size {
    sale.taken[index] = @dues[index].takes(left)
    left -= sale.taken[index]
  }

  @purse += left * billionths_per_cent

  loop {
    (tier, price) = @tariff.unit_at(@month_units)
    if price > @purse { return sale }
    @purse -= price
    @month_units += 1
    @month_tiers.increment(tier)
    sale.units.increment(tier)
    sale.costs.get_or_insert(tier, 0) += price
  }
}
