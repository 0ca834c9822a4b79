// A plain model of the service, from the words of SPEC.md and NOTES.md. Its shipments are so small
// that it can try every place that their units could have been. It calls nothing of the server's.
import json { Json }
import ./helpers { Company }

type Usd = Decimal(2)
type Stage = Int where 0 <= it <= 2  // 0 is pickup, 1 is loading and 2 is delivery.
type Time = Int where 0 <= it <= 6   // These are the first and the last second of each of `months`.
type Which = Int where 0 <= it <= 2
type Few = Int where 1 <= it <= 4
type UpToFour = Int where 0 <= it <= 4

const stages: [Str; 3] = ["pickup", "loading", "delivery"]
const months: [Str; 4] = ["2026-12", "2027-01", "2027-02", "2027-03"]

const accounts: [Str; 8] = [
  "inventory", "goods_in_transit", "undecided_goods", "transit_losses", "cost_of_sales",
  "receivables", "payables", "revenue",
]

// ## Where the units could have been

// How many handoffs each unit has been through, with the furthest first. Lost units are left out.
type World = List<Int>

fn all_worlds(units: Int, furthest: Int = 3) -> List<World> {
  if units < 0 { return [] }
  if units == 0 { return [[]] }
  var worlds = List<World>()
  for first in 0..=furthest {
    for rest in all_worlds(units - 1, first) { worlds.push([first] + rest) }
  }

  worlds
}

// A record has its time, or only the date of that time at home or abroad. A day abroad takes in
// both the last second of one month and the first of the next.
pub type Given = time | home_date | foreign_date

// A loss's `stage` is the last that its units went through.
data Record { id: Int, stage: Int, units: Int, time: Int, is_loss: Bool, given: Given = :time }

fn Record.earliest(self) -> Int {
  if @given is :foreign_date and @time % 2 == 0 { max(@time - 1, 0) } else { @time }
}

fn Record.latest(self) -> Int {
  if @given is :foreign_date and @time % 2 == 1 { @time + 1 } else { @time }
}

// This puts records in order of `at`. A noon is some hours before a month's last second, or after
// its first.
fn Record.moment(self) -> Int {
  hours = match @given {
    :time => 0
    :home_date => 12
    :foreign_date => 3
  }

  100 * @time + if @time % 2 == 0 { hours } else { -hours }
}

// No unit goes back, and at least the recorded ones go through the step. For a loss, some units get
// just that far, and then are gone.
fn Record.leads(self, from: World, to: World) -> Bool {
  if @is_loss {
    found = (to + List.filled(@units, @stage + 1)).sorted().reversed()
    return every unit in 0..from.size { from[unit] <= found[unit] }
  }

  var moved = 0
  for unit in 0..from.size {
    if to[unit] < from[unit] { return false }
    if from[unit] <= @stage < to[unit] { moved += 1 }
  }

  moved >= @units
}

// Purchases are under contract 0, and `sale` is another's position in `Model.passes_at`.
data Lot {
  is_bought: Bool,
  sale: Int?,
  quantity: Int = 4,
  cost: Int = 1,
  price: Int = 5,
  records: List<Record> = [],  // These are by moment, then with losses last, then by stage.
}

fn Lot.with_record(take self, record: Record) -> Lot {
  @records.push(record)
  @records.sort_by(each => (each.moment(), each.is_loss, each.stage))
  self
}

// The lot once for each way to give its dated units a time. Records of one time go in whichever
// order fits best, so other hours of the day would add nothing.
fn Lot.timings(self) -> List<Lot> {
  var lots: List<Lot> = [Lot { ..self, records: [] }]
  for record in @records {
    most_early = if record.earliest() < record.latest() { record.units } else { 0 }
    var longer = List<Lot>()
    for lot in lots {
      for early in 0..=most_early {
        first = Record { ..record, units: early, time: record.earliest(), given: :time }
        rest = Record { ..first, units: record.units - early, time: record.latest() }
        longer.push(
          if early == 0 { lot.with_record(rest) } else { lot.with_record(first).with_record(rest) }
        )
      }
    }

    lots = longer
  }

  lots
}

// Every place for the units that the first few records haven't lost.
fn Lot.all_worlds_after(self, count: Int) -> List<World> {
  all_worlds(@quantity - @records[..count].filter(record => record.is_loss).sum(loss => loss.units))
}

// Where the units could be after the first few records, going by those alone.
fn Lot.worlds_after(self, count: Int) -> List<World> {
  var worlds = @all_worlds_after(0)
  for i, record in @records[..count] {
    worlds = @all_worlds_after(i + 1).filter(to => worlds.any(from => record.leads(from, to)))
  }

  worlds
}

fn Lot.losses(self) -> List<Record> { @records.filter(record => record.is_loss) }

fn Lot.fits(self) -> Bool {
  @timings().any(timed => not timed.worlds_after(timed.records.size).is_empty())
}

// Where they are today, if nothing has happened but what must have, whatever the hours were.
fn Lot.today(self) -> World {
  @timings().flat_map(timed => timed.worlds_after(timed.records.size)).min_by(world => world.sum())
    else panic("the records fit")
}

fn Lot.up_to_today(self) -> List<World> {
  today = @today()
  @all_worlds_after(@records.size)
    .filter(world => every unit in 0..world.size { world[unit] <= today[unit] })
}

// Where they could have been at a month's end, if they're in one of `endings` today.
fn Lot.worlds_at(self, month: Int, endings: List<World>) -> List<World> {
  @timings().flat_map(timed => timed.timed_worlds_at(month, endings))
}

fn Lot.timed_worlds_at(self, month: Int, take endings: List<World>) -> List<World> {
  earlier = @records.count(record => record.time / 2 <= month)
  var worlds = endings
  for i in reverse earlier..@records.size {
    worlds = @all_worlds_after(i).filter(from => worlds.any(to => @records[i].leads(from, to)))
  }

  @worlds_after(earlier).filter(world => worlds.has(world))
}

// The worlds in which no loss has come earlier than it had to.
fn fullest(worlds: [World]) -> List<World> {
  size = worlds.map(world => world.size).max()
  worlds.filter(world => world.size == size)
}

fn fewest(worlds: [World], counts: fn(Int) -> Bool) -> Int {
  worlds.map(world => world.count(counts)).min() else panic("the records fit")
}

// ## What a report should say

data Owners is Json { supplier: Int, company: Int, customer: Int, undecided: Int }
data Lost is Json { supplier: Int, company: Int, customer: Int }

data Values is Json {
  company: Usd,
  company_in_transit: Usd,
  held_for_customer: Usd,
  undecided: Usd,
}

data Ownership is Json {
  shipment_id: Int,
  reference: Text,
  goods: Text,
  quantity: Int,
  owners: Owners,
  lost: Lost,
  company_in_transit: Int,
  held_for_customer: Int,
  unconfirmed: Int,
  value: Values,
}

data Missing is Json { step: Text, quantity: Int }

data Doubt is Json {
  shipment_id: Int,
  reference: Text,
  month: Text,
  undecided: Int,
  value: Usd,
  missing: List<Missing>,
}

data Loss is Json {
  shipment_id: Int,
  reference: Text,
  loss_id: Int,
  month: Text,
  quantity: Int,
  borne_by: Text,
  value: Usd,
}

data VoidedLoss is Json { shipment_id: Int, reference: Text, loss_id: Int, listed_in: Text }

data Line is Json { account: Text, debit: Usd, credit: Usd }

data Entry is Json {
  shipment_id: Int,
  reference: Text,
  kind: Text,
  for_month: Text,
  lines: List<Line>,
}

data Report is Json {
  totals: Values,
  shipments: List<Ownership>,
  uncertain: List<Doubt>,
  losses: List<Loss>,
  voided_losses: List<VoidedLoss> = [],
  entries: List<Entry>,
}

// A lot at a month's end, had all of today's news come on time. `balances` goes by `accounts`.
data Closing { ownership: Ownership, is_under_way: Bool, has_records: Bool, balances: [Int; 8] }

pub data Model {
  passes_at: [Int; 3] = [1, 1, 2],
  lots: List<Lot>,
  locked: List<Text> = [],
  at_last_lock: List<List<Closing>> = [],  // This is what `closings` gave then.
  listed: List<VoidedLoss> = [],  // Locked reports have these losses, and not yet their voids.
}

type Party = supplier | company | customer

fn Model.owner(self, lot: Lot, handoffs: Int) -> Party {
  if lot.sale is some(contract) and handoffs > @passes_at[contract] { return :customer }
  if lot.is_bought and handoffs <= @passes_at[0] { :supplier } else { :company }
}

fn Model.owners(self, lot: Lot, worlds: [World]) -> Owners {
  sure = Party.all.map(party => fewest(worlds, unit => @owner(lot, unit) == party))
  Owners {
    supplier: sure[0],
    company: sure[1],
    customer: sure[2],
    undecided: fullest(worlds)[0].size - sure.sum(),
  }
}

fn Model.lost(self, lot: Lot, month: Int) -> Lost {
  losses = lot.losses().filter(loss => loss.latest() / 2 <= month)
  borne = Party.all.map(
    party => losses.filter(loss => @owner(lot, loss.stage + 1) == party).sum(loss => loss.units)
  )
  Lost { supplier: borne[0], company: borne[1], customer: borne[2] }
}

fn Model.closing(self, which: Int, month: Int) -> Closing {
  lot = @lots[which]
  worlds = lot.worlds_at(month, lot.up_to_today())
  (owners, lost) = (@owners(lot, worlds), @lost(lot, month))

  // Goods haven't arrived until they surely have.
  in_transit = fewest(worlds, unit => @owner(lot, unit) == :company and unit > 0)
    - fewest(worlds, unit => @owner(lot, unit) == :company and unit == 3)
  held = owners.customer - fewest(worlds, unit => @owner(lot, unit) == :customer and unit == 3)
  ownership = Ownership {
    shipment_id: which + 1,
    reference: "S{which}",
    goods: "Kettles",
    quantity: lot.quantity,
    owners,
    lost,
    company_in_transit: in_transit,
    held_for_customer: held,
    unconfirmed: @owners(
      lot,
      lot.worlds_at(month, lot.all_worlds_after(lot.records.size)),
    ).undecided - owners.undecided,
    value: Values {
      company: Usd(lot.cost * owners.company),
      company_in_transit: Usd(lot.cost * in_transit),
      held_for_customer: Usd(lot.cost * held),
      undecided: Usd(lot.cost * owners.undecided),
    },
  }

  // The lots are entered in the last month.
  has_begun = month == 3
    or lot.records.any(record => record.latest() / 2 <= month)
    or worlds.any(world => world.any(unit => unit > 0))

  // A purchase or a sale stands whether or not its units have been lost since.
  unlost = fullest(worlds)
  acquired = fewest(unlost, unit => @owner(lot, unit) != :supplier)
  stock = if lot.is_bought { 0 } else { lot.quantity }
  sold = fewest(unlost, unit => @owner(lot, unit) == :customer) + lost.customer
  Closing {
    ownership,
    is_under_way: has_begun and fewest(worlds, unit => unit == 3) < unlost[0].size,
    has_records: lot.records.any(record => record.earliest() / 2 <= month),
    balances: [
      lot.cost * (owners.company - in_transit - stock),
      lot.cost * in_transit,
      lot.cost * (acquired + lost.customer - owners.company - sold),
      lot.cost * lost.company,
      lot.cost * sold,
      lot.price * sold,
      lot.cost * (stock - acquired - lost.company - lost.customer),
      lot.price * -sold,
    ],
  }
}

// Each lot's closing in each month.
fn Model.closings(self) -> List<List<Closing>> {
  List.filled_by(@lots.size, which => List.filled_by(months.size, month => @closing(which, month)))
}

fn Lot.missing(self) -> List<Missing> {
  List
    .filled_by(3, stage => {
      recorded = @records
        .filter(record => record.stage == stage and not record.is_loss)
        .sum(record => record.units)
      proved = @today().count(unit => unit > stage)
        + @losses().filter(loss => loss.stage >= stage).sum(loss => loss.units)
      Missing { step: stages[stage], quantity: proved - recorded }
    })
    .filter(missing => missing.quantity != 0)
}

fn change(closings: [Closing], month: Int, account: Int) -> Int {
  closings[month].balances[account]
    - if month == 0 { 0 } else { closings[month - 1].balances[account] }
}

// Only the next open month adjusts the locked ones, by what has changed since the last lock.
fn Model.entries(self, which: Int, closings: [Closing], month: Int) -> List<Entry> {
  var entries = List<Entry>()
  for for_month in (if month == @locked.size { 0 } else { month })..=month {
    lines = List.filled_by(accounts.size, account => {
      booked = if for_month < month { change(@at_last_lock[which], for_month, account) } else { 0 }
      due = change(closings, for_month, account) - booked
      Line { account: accounts[account], debit: Usd(max(due, 0)), credit: Usd(max(-due, 0)) }
    })

    entries.push(Entry {
      shipment_id: which + 1,
      reference: "S{which}",
      kind: if for_month < month { "adjustment" } else { "regular" },
      for_month: months[for_month],
      lines: lines.filter(line => line.debit > 0) + lines.filter(line => line.credit > 0),
    })
  }

  entries.filter(entry => not entry.lines.is_empty())
}

// The undecided units to tell of at each of the first few closings. Of those that come before a
// lot's first record, the last stands for the rest.
fn to_tell(closings: [Closing], count: Int) -> List<Int> {
  List.filled_by(count, month => {
    is_told = month + 1 == count or closings[month + 1].has_records
    if is_told { closings[month].ownership.owners.undecided } else { 0 }
  })
}

// A report tells of its own closing and the last. The next open one also tells of any earlier
// closing that has changed since the last lock.
fn Model.doubted_months(self, which: Int, closings: [Closing], month: Int) -> List<Int> {
  var doubted = List<Int>()
  if month == @locked.size and month >= 2 {
    (told, due) = (to_tell(@at_last_lock[which], month - 1), to_tell(closings, month))
    for earlier in 0..month - 1 {
      if due[earlier] > 0 and due[earlier] != told[earlier] { doubted.push(earlier) }
    }
  }

  for recent in max(month - 1, 0)..=month { doubted.push(recent) }
  doubted
}

// A report lists its own month's losses. The next open one also lists any that the locked ones
// missed.
fn Model.losses(self, which: Int, month: Int) -> List<Loss> {
  lot = @lots[which]
  lot.losses()
    .filter(
      loss => loss.latest() / 2 == month
        or (month == @locked.size
          and loss.latest() / 2 < month
          and @listed.all(each => each.loss_id != loss.id))
    )
    .sorted_by(loss => (loss.moment(), loss.id))
    .map(loss => Loss {
      shipment_id: which + 1,
      reference: "S{which}",
      loss_id: loss.id,
      month: months[loss.latest() / 2],
      quantity: loss.units,
      borne_by: @owner(lot, loss.stage + 1).name,
      value: Usd(lot.cost * loss.units),
    })
}

fn Model.voided_losses(self, month: Int) -> List<VoidedLoss> {
  @listed
    .filter(each => {
      month == @locked.size
        and @lots[each.shipment_id - 1].losses().all(loss => loss.id != each.loss_id)
    })
    .sorted_by(each => (each.shipment_id, each.loss_id))
}

fn Model.report(self, closings: [List<Closing>], month: Int) -> Report {
  var uncertain = List<Doubt>(), losses = List<Loss>(), entries = List<Entry>()
  for which, of_lot in closings {
    losses.append(@losses(which, month))
    entries.append(@entries(which, of_lot, month))
    for doubted in @doubted_months(which, of_lot, month) {
      ownership = of_lot[doubted].ownership
      if ownership.owners.undecided == 0 { continue }
      uncertain.push(Doubt {
        shipment_id: which + 1,
        reference: "S{which}",
        month: months[doubted],
        undecided: ownership.owners.undecided,
        value: ownership.value.undecided,
        missing: @lots[which].missing(),
      })
    }
  }

  shipments = closings.filter(each => each[month].is_under_way).map(each => each[month].ownership)
  totals = Values {
    company: shipments.sum(each => each.value.company),
    company_in_transit: shipments.sum(each => each.value.company_in_transit),
    held_for_customer: shipments.sum(each => each.value.held_for_customer),
    undecided: shipments.sum(each => each.value.undecided),
  }

  Report { totals, shipments, uncertain, losses, voided_losses: @voided_losses(month), entries }
}

// ## Driving the server

pub fn set_up(company: Company) -> Model {
  expect company.contract("PO", "purchase", "loading").int_at("id") == 1
  expect company.contract("SO-1", "sale", "loading").int_at("id") == 2
  expect company.contract("SO-2", "sale", "delivery").int_at("id") == 3
  for i, under in [
    `"purchase_id":1`,
    `"sale_id":2,"unit_price":5`,
    `"purchase_id":1,"sale_id":3,"unit_price":5`,
  ] {
    expect company.shipment("S{i}", `"quantity":4,"unit_cost":1,` + under).int_at("id") == i + 1
  }

  Model {
    lots: [
      Lot { is_bought: true, sale: none },
      Lot { is_bought: false, sale: 1 },
      Lot { is_bought: true, sale: 2 },
    ],
  }
}

pub data News { which: Which, stage: Stage, units: Few, time: Time, is_retyped: Bool, given: Given }

pub type Action =
  | void(Which, UpToFour)
  | reprice(Which, Few)
  | resize(Which, UpToFour)
  | sell(Which, Few)  // This moves the lot to the first sale, at a new price.
  | amend(Which, Stage)
  | lock

// New York's midnight is 13:00 in Shanghai, and 21:00 the day before in Los Angeles.
const local_times: [(Str, Str); 7] = [
  ("2026-12-01T00:00", "America/New_York"),
  ("2027-01-01T12:59:59", "Asia/Shanghai"),
  ("2026-12-31T21:00", "America/Los_Angeles"),
  ("2027-01-31T23:59:59", "America/New_York"),
  ("2027-02-01T00:00", "America/New_York"),
  ("2027-03-01T12:59:59", "Asia/Shanghai"),
  ("2027-02-28T21:00", "America/Los_Angeles"),
]

const dates: [Str; 7] = [
  "2026-12-01", "2026-12-31", "2027-01-01", "2027-01-31", "2027-02-01", "2027-02-28", "2027-03-01",
]

// It's 21:00 in Los Angeles at New York's midnight, and 09:00 the next day in Dubai.
fn News.as_typed(self) -> (Str, Str) {
  match @given {
    :time => local_times[@time]
    :home_date => (dates[@time], "America/New_York")
    :foreign_date =>
      (dates[@time], if @time % 2 == 0 { "Asia/Dubai" } else { "America/Los_Angeles" })
  }
}

pub fn Model.enter(edit self, company: Company, news: News, is_loss: Bool) {
  (local_time, zone) = news.as_typed()
  reference = if news.is_retyped {
    " b l-{news.units}/{news.time}"
  } else {
    "BL-{news.units}/{news.time}"
  }

  (path, stage) = ("/shipments/{news.which + 1}", stages[news.stage])
  reply = if is_loss {
    company.lose(path, stage, news.units, local_time, zone, reference)
  } else {
    company.enter(path, stage, news.units, local_time, zone, reference)
  }

  if (news.time, news.given) == (6, :home_date) {
    expect reply.text_at("field") == "local_time"  // That noon is still to come.
    return
  }

  if @lots[news.which].records.any(
    each => (each.is_loss, each.units, each.time) == (is_loss, news.units, news.time)
      and (is_loss or each.stage == news.stage)
  ) {
    expect reply.text_at("code") == "reference_taken"
    return
  }

  id = if reply.status() == 201 { reply.int_at("id") } else { 0 }
  lot = @lots[news.which].with_record(Record {
    id,
    stage: news.stage,
    units: news.units,
    time: news.time,
    is_loss,
    given: news.given,
  })

  expect reply.status() == if lot.fits() { 201 } else { 409 }
  if lot.fits() { @lots[news.which] = lot }
}

fn Model.is_valid(self) -> Bool {
  @lots.all(lot => {
    sold_at = if lot.sale is some(contract) { @passes_at[contract] } else { 2 }
    lot.fits() and (not lot.is_bought or @passes_at[0] <= sold_at)
  })
}

// A correction is accepted unless it would leave something that can't be true.
fn Model.correct(
  edit self,
  company: Company,
  path: Str,
  body: Str,
  refusal: Int,
  change: fn(edit Model),
) {
  var corrected = copy self
  change(edit corrected)
  expect company.buyer.patch(path, body).status()
    == if corrected.is_valid() { 200 } else { refusal }
  if corrected.is_valid() { self = corrected }
}

pub fn Model.apply(edit self, company: Company, action: Action) {
  match action {
    :void(which, nth) => if not @lots[which].records.is_empty() {
      edit records = @lots[which].records
      record = records.remove(nth % records.size)
      list = if record.is_loss { "losses" } else { "handoffs" }
      expect company.forwarder.client.delete("/shipments/{which + 1}/{list}/{record.id}").status()
        == 204
    }
    :reprice(which, cost) => {
      body = json.object().put("unit_cost", cost).finish()
      @correct(company, "/shipments/{which + 1}", body, 400, model => model.lots[which].cost = cost)
    }
    :resize(which, units) => {
      body = json.object().put("quantity", units).finish()
      @correct(
        company,
        "/shipments/{which + 1}",
        body,
        409,
        model => model.lots[which].quantity = units,
      )
    }
    :sell(which, price) => {
      body = json.object().put("sale_id", 2).put("unit_price", price).finish()
      @correct(company, "/shipments/{which + 1}", body, 400, model => {
        model.lots[which].sale = 1
        model.lots[which].price = price
      })
    }
    :amend(contract, stage) => {
      body = json.object().put("passes_at", stages[stage]).finish()
      @correct(
        company,
        "/contracts/{contract + 1}",
        body,
        409,
        model => model.passes_at[contract] = stage,
      )
    }
    :lock => {
      month = @locked.size
      expect company.lock(months[month]).status() == if month == 3 { 409 } else { 201 }
      if month == 3 { return }
      (body, closings) = (company.report(months[month]).body, @closings())
      expected = @report(closings, month)
      expect json.decode<Report>(body) == expected
      @listed.retain(each => not expected.voided_losses.has(each))
      @listed.append(expected.losses.map(loss => VoidedLoss {
        shipment_id: loss.shipment_id,
        reference: loss.reference,
        loss_id: loss.loss_id,
        listed_in: months[month],
      }))

      @locked.push(body)
      @at_last_lock = closings
    }
  }
}

// However the news came, the last that the accountants read about a locked month is how many units
// are undecided at its closing. Closings before a lot's first record are all alike, so any later
// one of them will do.
fn Model.expect_no_silent_doubt(self, which: Int, closings: [Closing], reports: [Report]) {
  told = reports[..=@locked.size]
    .flat_map(report => report.uncertain)
    .filter(doubt => doubt.shipment_id == which + 1)
  first_moved = (@lots[which].records.map(record => record.earliest()).min() else return) / 2
  for month, closing in closings[..@locked.size] {
    undecided = closing.ownership.owners.undecided
    alike = months[month..max(month + 1, first_moved)]
    expect undecided == 0
      or alike.any(name => told.last_where(doubt => doubt.month == name)?.undecided == undecided)
  }
}

// However the news came, an accountant who notes each report's losses, and strikes out each one
// that's listed as voided, is left with just those that stand.
fn Model.expect_losses_to_add_up(self, reports: [Report]) {
  var noted = List<(Int, Text)>()
  for month, report in reports {
    for void in report.voided_losses {
      _ = noted.remove(noted.find((void.loss_id, void.listed_in)) else panic("it wasn't listed"))
    }

    noted.append(report.losses.map(loss => (loss.loss_id, copy months[month])))
  }

  expect noted.map(((id, _)) => id).sorted()
    == @lots.flat_map(lot => lot.losses()).map(loss => loss.id).sorted()
}

// Compares every month's report with the model.
pub fn Model.compare(self, company: Company) {
  (open, closings) = (@locked.size, @closings())
  bodies = months.map(month => company.report(month).body)
  expect bodies[..open] == @locked
  reports = bodies.map(body => json.decode<Report>(body))
  @expect_losses_to_add_up(reports)
  for month in open..months.size { expect reports[month] == @report(closings, month) }

  // However the news came, posting every entry brings the books to where they should be.
  entries = reports.flat_map(report => report.entries)
  for which, of_lot in closings {
    @expect_no_silent_doubt(which, of_lot, reports)
    for loss in @lots[which].losses() {
      expect reports.sum(report => report.losses.count(item => item.loss_id == loss.id)) == 1
    }

    for month, closing in of_lot {
      lines = entries
        .filter(entry => entry.shipment_id == which + 1 and entry.for_month <= months[month])
        .flat_map(entry => entry.lines)
      for i, account in accounts {
        posted = lines.filter(line => line.account == account).sum(line => line.debit - line.credit)
        expect posted == Usd(closing.balances[i])
      }
    }

    for month in max(open - 1, 0)..=open {
      reply = company.accountant.get("/shipments/{which + 1}/ownership/{months[month]}")
      expect json.decode<Ownership>(reply.body) == of_lot[month].ownership
    }
  }
}
