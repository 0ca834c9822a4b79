// A plain model of the service, from the spec's words, for shipments whose units all move together.
// It calls nothing of the server's.
import json { Json }
import ./helpers { Company }

type Usd = Decimal(2)
type Stage = Int where 0 <= it <= 2      // 0 is pickup, 1 is loading and 2 is delivery.
type Fortnight = Int where 0 <= it <= 5  // There are two in each of `months`.
type Which = Int where 0 <= it <= 2
type Cost = Int where 1 <= it <= 3

const stages: [Str; 3] = ["pickup", "loading", "delivery"]
const months: [Str; 4] = ["2026-12", "2027-01", "2027-02", "2027-03"]

pub type Action =
  | enter(Which, Stage, Fortnight)
  | void(Which, Stage)
  | reprice(Which, Cost)
  | amend(Stage)
  | lock

data Record { id: Int, fortnight: Int }

// Each has 10 units, which sell for 5. Purchases pass at `bought_at`, and sales at delivery or
// loading.
data Lot { is_bought: Bool, sold_at: Int?, cost: Int = 1, records: [Record?; 3] = [none; 3] }

pub data Model { bought_at: Int = 1, lots: List<Lot>, locked: List<Text> = [] }

pub fn set_up(company: Company) -> Model {
  expect company.contract("PO", "purchase", "loading").int_at("id") == 1
  expect company.contract("SO-1", "sale", "loading").int_at("id") == 2
  expect company.contract("SO-2", "sale", "delivery").int_at("id") == 3
  for i, under in [
    `"purchase_id":1`,
    `"sale_id":2,"unit_price":5`,
    `"purchase_id":1,"sale_id":3,"unit_price":5`,
  ] {
    expect company.shipment("S{i}", `"quantity":10,"unit_cost":1,` + under).int_at("id") == i + 1
  }

  Model {
    lots: [
      Lot { is_bought: true, sold_at: none },
      Lot { is_bought: false, sold_at: 1 },
      Lot { is_bought: true, sold_at: 2 },
    ],
  }
}

type Answer = yes | no | unknown

fn Lot.had_passed(self, stage: Int, month: Int) -> Answer {
  if @records[stage..].any(each => each is some(record) and record.fortnight / 2 <= month) {
    return :yes
  }

  if @records[..stage + 1].any(each => each is some(record) and record.fortnight / 2 > month) {
    return :no
  }

  if @records[stage..].all(each => each is none) { :no } else { :unknown }
}

fn Model.owner(self, lot: Lot, month: Int) -> Str {
  bought: Answer = if lot.is_bought { lot.had_passed(@bought_at, month) } else { :yes }
  sold: Answer = if lot.sold_at is some(stage) { lot.had_passed(stage, month) } else { :no }
  match (bought, sold) {
    (_, :yes) => "customer"
    (:no, _) => "supplier"
    (:yes, :no) => "company"
    else => "undecided"
  }
}

// What the books should hold at a month's end, had all of today's news come on time.
fn Model.balance(self, account: Str, month: Int) -> Int {
  @lots.sum(lot => {
    (owner, value) = (@owner(lot, month), 10 * lot.cost)
    is_moving = lot.had_passed(0, month) == :yes and lot.had_passed(2, month) != :yes
    match account {
      "payables" if lot.is_bought and lot.had_passed(@bought_at, month) == :yes => -value
      "revenue" if owner == "customer" => -50
      "cost_of_sales" if owner == "customer" => value
      "goods_in_transit" if owner == "company" and is_moving => value
      else => 0
    }
  })
}

pub fn Model.apply(edit self, company: Company, action: Action) {
  match action {
    :enter(which, stage, fortnight) => {
      edit records = @lots[which].records
      fits = records[stage] is none
        and records[..stage].all(each => (each?.fortnight else fortnight) <= fortnight)
        and records[stage..].all(each => (each?.fortnight else fortnight) >= fortnight)
      local_time =
        "{months[fortnight / 2]}-{if fortnight % 2 == 0 { "01T00:00" } else { "28T23:59" }}"
      reply = company.enter("/shipments/{which + 1}", stages[stage], 10, local_time)
      expect reply.status() == if fits { 201 } else { 409 }
      if fits {
        records[stage] = Record { id: reply.int_at("id"), fortnight }
      }
    }
    :void(which, stage) => if @lots[which].records[stage].take() is some(record) {
      expect company.forwarder.client.delete("/shipments/{which + 1}/handoffs/{record.id}").status()
        == 204
    }
    :reprice(which, cost) => {
      body = json.object().put("unit_cost", cost).finish()
      expect company.buyer.patch("/shipments/{which + 1}", body).status() == 200
      @lots[which].cost = cost
    }
    :amend(stage) => {
      body = json.object().put("passes_at", stages[stage]).finish()
      expect company.buyer.patch("/contracts/1", body).status() == 200
      @bought_at = stage
    }
    :lock => {
      month = months[@locked.size]
      expect company.lock(month).status() == if month == "2027-03" { 409 } else { 201 }
      if month != "2027-03" { @locked.push(company.report(month).body) }
    }
  }
}

data Line is Json { account: Text, debit: Usd, credit: Usd }
data Entry is Json { kind: Text, for_month: Text, lines: List<Line> }
data Doubt is Json { shipment_id: Int, month: Text }
data Report is Json { month: Text, entries: List<Entry>, uncertain: List<Doubt> }

// Compares the locked months and the next open one with the model.
pub fn Model.compare(self, company: Company) {
  open = @locked.size
  bodies = months[..open + 1].map(month => company.report(month).body)
  expect bodies[..open] == @locked
  reports = bodies.map(body => json.decode<Report>(body))
  for report in reports {
    expect report.entries.all(
      entry => (entry.kind == "regular") == (entry.for_month == report.month)
    )
  }

  entries = reports.flat_map(report => report.entries)
  for month in 0..=open {
    lines = entries.filter(entry => entry.for_month <= months[month]).flat_map(entry => entry.lines)
    for account in ["payables", "revenue", "cost_of_sales", "goods_in_transit"] {
      booked = lines.filter(line => line.account == account).sum(line => line.debit - line.credit)
      expect booked == Usd(@balance(account, month))
    }
  }

  for i, lot in @lots {
    for month in max(open - 1, 0)..=open {
      owner = @owner(lot, month)
      expect company.accountant.get("/shipments/{i + 1}/ownership/{months[month]}")
          .int_at("owners.{owner}")
        == 10
      expect reports[open].uncertain.has(Doubt { shipment_id: i + 1, month: months[month] })
        == (owner == "undecided")
    }
  }
}
