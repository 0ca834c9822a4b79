// Accountants read each month's report.
import error
import format
import json { Json }
import time { YearMonth }
import server/db { Tx }
import server/http
import server/verbs { Verbs }
import ./access { Office }
import ./books { Books }
import ./ledger { Period }
import ./local_time
import ./records
import ./report { Findings, Month, Ownership, Scope }

pub fn add_routes(edit router: http.Router<Text>) {
  router.with(http.Options { cpu: 20s, memory: 1 << 30 }, reports => {
    reports.query("GET /months/:month", show_report)
  })

  router.query("GET /shipments/:id/ownership/:month", show_ownership)
}

data Calendar { books: Books }

fn load_calendar(office: Office, edit tx: Tx) -> Calendar {
  Calendar { books: books.load(office, edit tx) }
}

fn Calendar.closing_of(self, name: YearMonth) -> Moment {
  local_time.closing_of(name, @books.clocks())
}

fn Calendar.before(self, name: YearMonth) -> YearMonth? {
  if name > @books.first_month { name.plus_months(-1) } else { none }
}

fn Calendar.month(self, name: YearMonth) -> Month {
  opens_at = @before(name).map(previous => @closing_of(previous))
  Month { name, period: Period { opens_at, closes_at: @closing_of(name) } }
}

// Fails with 404 for a month that's before the books' first, or that hasn't begun.
fn Calendar.scope(self, name: YearMonth, now: Moment) -> Scope {
  if name < @books.first_month or name > @books.clocks().to_local(now).date.year_month() {
    fail error.not_found("The books have no such month.")
  }

  Scope {
    month: @month(name),
    previous: @before(name).map(previous => @month(previous)),
    adjusted: [],
  }
}

data Report is Json {
  month: YearMonth,
  closes_at: Moment,
  zone: Text,
  currency: Text,
  findings: format.Flat<Findings>,
}

fn Calendar.report(self, month: Month, take findings: Findings) -> Report {
  Report {
    month: month.name,
    closes_at: month.period.closes_at,
    zone: @books.zone,
    currency: @books.currency,
    findings: format.Flat(findings),
  }
}

fn review(office: Office, edit tx: Tx, scope: Scope) -> Findings {
  var findings = Findings {}, after_id = 0
  loop {
    batch = records.load_batch(office, edit tx, access.shipments(office), after_id)
    after_id = batch.last()?.id else return findings
    for shipment in batch { findings.add(shipment, scope) }
  }
}

fn show_report(office: Office, edit tx: Tx, month: YearMonth) -> Report {
  calendar = load_calendar(office, edit tx)
  scope = calendar.scope(month, Clock.now())
  calendar.report(scope.month, review(office, edit tx, scope))
}

// This answers for any shipment, and by what's known today.
fn show_ownership(office: Office, edit tx: Tx, id: Int, month: YearMonth) -> Ownership {
  scope = load_calendar(office, edit tx).scope(month, Clock.now())
  found = records.load_batch(office, edit tx, access.shipments(office).where("id = {id}"))
  error.found(found.first()).ownership(scope.month.period.closes_at)
}
