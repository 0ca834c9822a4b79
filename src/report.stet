// A month's report for the accountants, which is built up one shipment at a time.

import format
import json { Json }
import sql { Row }
import time { YearMonth }
import ./journey { Missing, Quantity, Record }
import ./ledger { Amounts, Goods, Line, Money, Period }
import ./ownership { Party, Position }

pub data Month { name: YearMonth, period: Period }

// The months that a report is about.
pub data Scope {
  month: Month,
  previous: Month?,  // What was undecided at its closing leaves this month's entries in doubt too.
  adjusted: List<Month>,  // All of the locked months, if this is the next open one.
}

pub data Loss { id: Int, record: Record }

// The locked report that listed a loss, or that listed its void.
pub data Listed is Json, Row { loss_id: Int, listed_in: YearMonth }

// All that's known of a shipment.
pub data Shipment {
  id: Int,
  reference: Text,
  description: Text,
  entered_at: Moment,
  goods: Goods,
  booked: Map<YearMonth, Amounts> = Map(),  // The total of its locked entries for each month.
  doubted: Map<YearMonth, Int> = Map(),     // Its saved `Doubt` for each month.
  unlisted: List<Loss> = [],                // Its losses that no locked report has listed.
  voided: List<Listed> = [],                // Its listed losses whose voids none has listed.
}

// ## Owners

// What the units that a `Position` counts are worth, at cost.
pub data Values is Json {
  company: Money = 0,
  company_in_transit: Money = 0,
  held_for_customer: Money = 0,
  undecided: Money = 0,
}

pub fn Values.add(edit self, other: Values) {
  @company += other.company
  @company_in_transit += other.company_in_transit
  @held_for_customer += other.held_for_customer
  @undecided += other.undecided
}

pub data Ownership is Json {
  shipment_id: Int,
  reference: Text,
  goods: Text,
  quantity: Quantity,
  position: format.Flat<Position>,
  value: Values,
}

pub fn Shipment.ownership(self, closing: Moment) -> Ownership {
  (position, cost) = (@goods.position(closing), @goods.unit_cost)
  Ownership {
    shipment_id: @id,
    reference: @reference,
    goods: @description,
    quantity: @goods.journey.quantity,
    position: format.Flat(position),
    value: Values {
      company: cost * position.owners.company,
      company_in_transit: cost * position.company_in_transit,
      held_for_customer: cost * position.held_for_customer,
      undecided: cost * position.owners.undecided,
    },
  }
}

// Whether every unit had been delivered or lost.
fn Shipment.has_ended(self, closing: Moment) -> Bool {
  progress = @goods.journey.at(closing).least
  progress.delivered + progress.lost() == @goods.journey.quantity
}

// One that had been entered counts even if it hadn't left, since its pickup may be unreported.
fn Shipment.is_under_way(self, closing: Moment) -> Bool {
  has_begun = @entered_at < closing or @goods.journey.at(closing).most.picked_up > 0
  has_begun and not @has_ended(closing)
}

// ## Doubts

// Units that were undecided when `month` closed, and the records that would decide them.
pub data Uncertain is Json {
  shipment_id: Int,
  reference: Text,
  month: YearMonth,
  undecided: Int,
  value: Money,
  missing: List<Missing>,
}

// How many undecided units a shipment had at a month's closing. A lock saves those of earlier
// closings that it has told the accountants of.
pub data Doubt is Row { shipment_id: Int, month: YearMonth, undecided: Int }

fn Shipment.doubt(self, month: Month) -> Doubt {
  undecided = @goods.position(month.period.closes_at).owners.undecided
  Doubt { shipment_id: @id, month: month.name, undecided }
}

fn Shipment.uncertainty(self, doubt: Doubt) -> Uncertain {
  Uncertain {
    shipment_id: @id,
    reference: @reference,
    month: doubt.month,
    undecided: doubt.undecided,
    value: @goods.unit_cost * doubt.undecided,
    missing: @goods.journey.missing(),
  }
}

// The doubts about locked months that late news has made other than they were saved.
fn Shipment.changed_doubts(self, locked: [Month]) -> List<Doubt> {
  var changed = List<Doubt>()
  for i, month in locked {
    // The closings before a shipment's first record are all alike, back to the books' first. Only
    // the last of them is listed.
    is_like_next = locked.get(i + 1) is some(next)
      and @goods.journey.records.all(record => record.earliest() >= next.period.closes_at)
    doubt = if is_like_next {
      Doubt { shipment_id: @id, month: month.name, undecided: 0 }
    } else {
      @doubt(month)
    }

    if doubt.undecided != (@doubted.get(month.name) else 0) { changed.push(doubt) }
  }

  changed
}

// ## Losses

// A loss as a report lists it. `month` is the loss's own, which may be earlier than the report's.
pub data LossItem is Json {
  shipment_id: Int,
  reference: Text,
  loss_id: Int,
  month: YearMonth,
  quantity: Quantity,
  borne_by: Party,
  value: Money,
}

// Returns none unless the loss is in one of the months that the report is for.
fn Shipment.loss_item(self, loss: Loss, scope: Scope) -> LossItem? {
  found_by = loss.record.latest()
  month = if scope.month.period.has(found_by) {
    scope.month.name
  } else {
    try scope.adjusted.last_where(locked => locked.period.has(found_by))?.name
  }

  LossItem {
    shipment_id: @id,
    reference: @reference,
    loss_id: loss.id,
    month,
    quantity: loss.record.quantity,
    borne_by: @goods.terms.bearer(loss.record.step),
    value: @goods.unit_cost * loss.record.quantity,
  }
}

pub data VoidedLoss is Json { shipment_id: Int, reference: Text, listed: format.Flat<Listed> }

fn Shipment.voided_loss(self, listed: Listed) -> VoidedLoss {
  VoidedLoss { shipment_id: @id, reference: @reference, listed: format.Flat(listed) }
}

// ## Entries

type EntryKind = regular | adjustment

// An adjustment is `for_month` the locked month that it corrects.
pub data Entry {
  shipment_id: Int,
  reference: Text,
  kind: EntryKind,
  for_month: YearMonth,
  lines: List<Line>,
  amounts: Amounts = Amounts {},
}

pub Entry is Json { skip amounts }

fn Shipment.entry(self, month: Month, kind: EntryKind) -> Entry? {
  // In old books nearly every month is like this, so it has to be quick.
  if not @booked.has(month.name) and @goods.is_idle(month.period) { return none }

  amounts = @goods.still_due(month.period, @booked.get(month.name) else Amounts {})
  if amounts == Amounts {} { return none }
  Entry {
    shipment_id: @id,
    reference: @reference,
    kind,
    for_month: month.name,
    lines: amounts.lines(),
    amounts,
  }
}

// ## Findings

// One item of one of a report's lists.
pub type Item =
  | ownership(Ownership)
  | uncertainty(Uncertain)
  | loss(LossItem)
  | void(VoidedLoss)
  | entry(Entry)

// What a report has to say about some shipments, and what else its lock has to save.
pub data Findings {
  totals: Values = Values {},
  items: List<Item> = [],
  changed_doubts: List<Doubt> = [],  // A lock saves these, so that each is listed once.
  ended: List<Int> = [],  // These are the ids of the shipments that had ended by the closing.
}

// This is a measure of the memory that they take.
pub fn Findings.size(self) -> Int { @items.size + @changed_doubts.size + @ended.size }

pub fn Findings.add(edit self, shipment: Shipment, scope: Scope) {
  // No goods in transit are left out of the totals, whether or not the shipment is listed.
  claim {
    (position, cost) =
      (shipment.goods.position(scope.month.period.closes_at), shipment.goods.unit_cost)
    @totals.company_in_transit
        == (old @totals).company_in_transit + cost * position.company_in_transit
      and @totals.held_for_customer
        == (old @totals).held_for_customer + cost * position.held_for_customer
      and @totals.undecided == (old @totals).undecided + cost * position.owners.undecided
  }

  // Undecided units are always listed, and stay listed.
  claim (old @items).is_prefix_of(@items)
  claim {
    undecided = shipment.goods.position(scope.month.period.closes_at).owners.undecided
    undecided == 0
      or (@items.size > (old @items).size
        and @items.last() is some(:uncertainty(doubt))
        and doubt.shipment_id == shipment.id
        and doubt.month == scope.month.name
        and doubt.undecided == undecided)
  }

  @add_owners(shipment, scope.month.period.closes_at)
  @add_losses(shipment, scope)
  @add_entries(shipment, scope)
  @add_doubts(shipment, scope)
}

fn Findings.add_owners(edit self, shipment: Shipment, closing: Moment) {
  if shipment.is_under_way(closing) {
    ownership = shipment.ownership(closing)
    @totals.add(ownership.value)
    @items.push(:ownership(ownership))
  }

  if shipment.has_ended(closing) { @ended.push(shipment.id) }
}

fn Findings.add_losses(edit self, shipment: Shipment, scope: Scope) {
  for loss in shipment.unlisted {
    if shipment.loss_item(loss, scope) is some(item) { @items.push(:loss(item)) }
  }

  if scope.adjusted.is_empty() { return }
  for listed in shipment.voided { @items.push(:void(shipment.voided_loss(listed))) }
}

fn Findings.add_entries(edit self, shipment: Shipment, scope: Scope) {
  for month in scope.adjusted {
    if shipment.entry(month, :adjustment) is some(entry) { @items.push(:entry(entry)) }
  }

  if shipment.entry(scope.month, :regular) is some(entry) { @items.push(:entry(entry)) }
}

// A doubt about this closing or the last is always listed, and an earlier one if it has changed.
fn Findings.add_doubts(edit self, shipment: Shipment, scope: Scope) {
  for doubt in shipment.changed_doubts(scope.adjusted) {
    @changed_doubts.push(doubt)
    if doubt.month != scope.previous?.name { @list_doubt(shipment, doubt) }
  }

  if scope.previous is some(month) { @list_doubt(shipment, shipment.doubt(month)) }
  @list_doubt(shipment, shipment.doubt(scope.month))
}

fn Findings.list_doubt(edit self, shipment: Shipment, doubt: Doubt) {
  if doubt.undecided > 0 { @items.push(:uncertainty(shipment.uncertainty(doubt))) }
}

// Whether no open month has anything to say about it, if `scope` is the next one's. It has to have
// ended by the last lock, and the next open month has to have nothing to list or save for it. Any
// later report then has nothing either, until there's news.
pub fn Shipment.is_settled(self, scope: Scope) -> Bool {
  last_locked = scope.previous else return false
  var findings = Findings {}
  findings.add(self, scope)
  @has_ended(last_locked.period.closes_at)
    and findings.items.is_empty()
    and findings.changed_doubts.is_empty()
}
