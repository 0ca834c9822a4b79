// Accountants read each month's report, and lock the months in order.
import error
import format
import json { Json }
import sql { Row }
import time { YearMonth }
import server/db { Tx }
import server/http { Created }
import server/verbs { Verbs }
import ./access { Accountant, Bearer, Office }
import ./books { Books }
import ./ledger { Amounts, Period }
import ./local_time
import ./records
import ./report { Findings, Listed, Month, Ownership, Scope }

pub fn add_routes(edit router: http.Router<Bearer>) {
  // A report goes over every shipment there has ever been, so no late news can be overlooked.
  router.with(http.Options { cpu: 60s, time_limit: 2m, memory: 1 << 30 }, reports => {
    reports.query("GET /months/:month", show_report)
    reports.change("POST /months/:month/lock", lock)
  })

  router.query("GET /months", list_months)
  router.query("GET /shipments/:id/ownership/:month", show_ownership)
}

data Lock is Json, Row { month: YearMonth, closes_at: Moment, locked_at: Moment, locked_by: Int }

// `locks` has every month from the books' first to the last that's locked, in order.
data Calendar { books: Books, locks: List<Lock> }

fn load_calendar(office: Office, edit tx: Tx) -> Calendar {
  Calendar {
    books: books.load(office, edit tx),
    locks: tx.all<Lock>(
      "select month, closes_at, locked_at, locked_by from {access.closings(office)} order by month"
    ),
  }
}

fn Calendar.next_open(self) -> YearMonth {
  @books.first_month.plus_months(@locks.size) else panic("only months that have ended are locked")
}

// A locked month keeps its closing, even if a later build has other rules for the time zone.
fn Calendar.closing_of(self, name: YearMonth) -> Moment {
  if @locks.get(@books.first_month.months_until(name)) is some(locked) { return locked.closes_at }
  local_time.closing_of(name, @books.clocks())
}

fn Calendar.before(self, name: YearMonth) -> YearMonth? {
  if name > @books.first_month { name.plus_months(-1) } else { none }
}

fn Calendar.month(self, name: YearMonth) -> Month {
  opens_at = @before(name).map(previous => @closing_of(previous))
  Month { name, period: Period { opens_at, closes_at: @closing_of(name) } }
}

// Fails with 404 for a month that's before the books' first, or that hasn't begun.
fn Calendar.scope(self, name: YearMonth, now: Moment) -> Scope {
  if name < @books.first_month or name > @books.clocks().to_local(now).date.year_month() {
    fail error.not_found("The books have no such month.")
  }

  Scope {
    month: @month(name),
    previous: @before(name).map(previous => @month(previous)),
    adjusted: if name == @next_open() { @locks.map(locked => @month(locked.month)) } else { [] },
  }
}

type Status = open | locked

data Report is Json {
  month: YearMonth,
  status: Status,
  closes_at: Moment,
  zone: Text,
  currency: Text,
  findings: format.Flat<Findings>,
}

fn Calendar.report(self, month: Month, status: Status, take findings: Findings) -> Report {
  Report {
    month: month.name,
    status,
    closes_at: month.period.closes_at,
    zone: @books.zone,
    currency: @books.currency,
    findings: format.Flat(findings),
  }
}

fn review(office: Office, edit tx: Tx, scope: Scope) -> Findings {
  var findings = Findings {}, after_id = 0
  loop {
    batch = records.load_batch(office, edit tx, access.shipments(office), after_id)
    after_id = batch.last()?.id else return findings
    for shipment in batch { findings.add(shipment, scope) }
  }
}

fn show_report(office: Office, edit tx: Tx, month: YearMonth) -> http.Response {
  saved = tx.one<Text>("select report from {access.closings(office)} where month = {month}")
  if saved is some(text) { return http.json(200, text) }

  calendar = load_calendar(office, edit tx)
  scope = calendar.scope(month, Clock.now())
  http.json(200, json.encode(calendar.report(scope.month, :open, review(office, edit tx, scope))))
}

data Months is Json { locked: List<Lock>, next_open: YearMonth }

fn list_months(office: Office, edit tx: Tx) -> Months {
  calendar = load_calendar(office, edit tx)
  Months { locked: calendar.locks, next_open: calendar.next_open() }
}

data NewEntry is Row { shipment_id: Int, for_month: YearMonth, month: YearMonth, amounts: Amounts }

fn lock(accountant: Accountant, edit tx: Tx, month: YearMonth) -> Created<Lock> {
  (calendar, now) = (load_calendar(accountant.office(), edit tx), Clock.now())
  scope = calendar.scope(month, now)
  closes_at = scope.month.period.closes_at
  if month < calendar.next_open() {
    fail error.conflict("That month is locked.", code: "already_locked")
  }

  if month > calendar.next_open() {
    fail error.conflict("An earlier month is still open.", code: "earlier_month_open")
  }

  if now < closes_at {
    fail error.conflict("That month hasn't ended.", code: "not_ended")
  }

  findings = review(accountant.office(), edit tx, scope)
  entries = findings.entries.map(entry => NewEntry {
    shipment_id: entry.shipment_id,
    for_month: entry.for_month,
    month,
    amounts: entry.amounts,
  })

  listed = findings.losses.map(loss => Listed { loss_id: loss.loss_id, listed_in: month })
  voids = findings.voided_losses.map(void => Listed { ..void.listed.value, listed_in: month })
  _ = tx.insert_all(
    accountant.doubts(),
    findings.changed_doubts,
    on_conflict: "(shipment_id, month) do update set undecided = excluded.undecided",
  )

  text = json.encode(calendar.report(scope.month, :locked, findings))
  tx.execute("""
    insert into {accountant.closings()} (month, closes_at, locked_at, locked_by, report)
    values ({month}, {closes_at}, {now}, {accountant.id}, {text})
    """)
  _ = tx.insert_all(accountant.entries(), entries)
  _ = tx.insert_all(accountant.listed_losses(), listed)
  _ = tx.insert_all(accountant.listed_voids(), voids)
  Created(Lock { month, closes_at, locked_at: now, locked_by: accountant.id })
}

// This answers for any shipment, and by what's known today, even if the month is locked.
fn show_ownership(office: Office, edit tx: Tx, id: Int, month: YearMonth) -> Ownership {
  scope = load_calendar(office, edit tx).scope(month, Clock.now())
  found = records.load_batch(office, edit tx, access.shipments(office).where("id = {id}"))
  error.found(found.first()).ownership(scope.month.period.closes_at)
}
