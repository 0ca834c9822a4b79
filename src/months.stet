// Accountants read each month's report, and lock the months in order.
import error
import json { Json }
import sql { Row }
import tasks
import time { YearMonth }
import server/db { Tx }
import server/http { Created }
import server/row
import server/verbs { Verbs }
import ./access { Accountant, Bearer, Office }
import ./books { Books }
import ./ledger { Amounts, Period }
import ./local_time
import ./parts { Heading, Part, Status, Writer }
import ./loader
import ./report { Findings, Listed, Month, Ownership, Scope }

pub fn add_routes(edit router: http.Router<Bearer>) {
  router.with(http.Options { cpu: 60s, memory: 1 << 30 }, reports => {
    reports.stream("GET /months/:month", show_report)

    // A lock saves all that a draft reads, so it needs several times as long.
    reports.with(
      http.Options { time_limit: 30m },
      locks => locks.change("POST /months/:month/lock", lock),
    )
  })

  router.query("GET /months", list_months)
  router.query("GET /shipments/:id/ownership/:month", show_ownership)
}

data Lock is Json, Row { month: YearMonth, closes_at: Moment, locked_at: Moment, locked_by: Int }

// `locks` has every month from the books' first to the last that's locked, in order.
data Calendar { books: Books, locks: List<Lock> }

fn load_calendar(office: Office, edit tx: Tx) -> Calendar {
  Calendar {
    books: books.load(office, edit tx),
    locks: tx.all<Lock>(
      "select month, closes_at, locked_at, locked_by from {access.closings(office)} order by month"
    ),
  }
}

fn Calendar.next_open(self) -> YearMonth {
  @books.first_month.plus_months(@locks.size) else panic("only months that have ended are locked")
}

// A locked month keeps its closing, even if a later build has other rules for the time zone.
fn Calendar.closing_of(self, name: YearMonth) -> Moment {
  if @locks.get(@books.first_month.months_until(name)) is some(locked) { return locked.closes_at }
  local_time.closing_of(name, @books.clocks())
}

fn Calendar.before(self, name: YearMonth) -> YearMonth? {
  if name > @books.first_month { name.plus_months(-1) } else { none }
}

fn Calendar.month(self, name: YearMonth) -> Month {
  opens_at = @before(name).map(previous => @closing_of(previous))
  Month { name, period: Period { opens_at, closes_at: @closing_of(name) } }
}

// Fails with 404 for a month that's before the books' first, or that hasn't begun.
fn Calendar.scope(self, name: YearMonth, now: Moment) -> Scope {
  if name < @books.first_month or name > @books.clocks().to_local(now).date.year_month() {
    fail error.not_found("The books have no such month.")
  }

  @scope_of(name)
}

fn Calendar.scope_of(self, name: YearMonth) -> Scope {
  Scope {
    month: @month(name),
    previous: @before(name).map(previous => @month(previous)),
    adjusted: if name == @next_open() { @locks.map(locked => @month(locked.month)) } else { [] },
  }
}

pub fn next_open_scope(office: Office, edit tx: Tx) -> Scope {
  calendar = load_calendar(office, edit tx)
  calendar.scope_of(calendar.next_open())
}

fn Calendar.heading(self, month: Month, status: Status) -> Heading {
  Heading {
    month: month.name,
    status,
    closes_at: month.period.closes_at,
    zone: @books.zone,
    currency: @books.currency,
  }
}

const items_at_once = 2_000

// Calls `use` with the findings for a few shipments at a time, in order of id.
fn review(office: Office, edit tx: Tx, scope: Scope, use: fn(edit Tx, Findings) fails error.Error) {
  loader.use_indexes(edit tx)
  var findings = Findings {}
  for batch in loader.to_review(office, edit tx).chunks(loader.batch_size) {
    for shipment in loader.load(office, edit tx, batch) {
      findings.add(shipment, scope)
      if findings.item_count() >= items_at_once {
        use(edit tx, replace(edit findings, Findings {}))
      }
    }
  }

  use(edit tx, findings)
}

// A draft is all in memory before it's sent, so that a slow client doesn't hold its snapshot open.
fn draft(office: Office, edit tx: Tx, month: YearMonth) -> List<Part> {
  calendar = load_calendar(office, edit tx)
  scope = calendar.scope(month, Clock.now())
  var writer = Writer(calendar.heading(scope.month, :open)), written = List<Part>()
  review(office, edit tx, scope, (_, findings) => written.append(writer.add(findings)))
  written.append(writer.finish())
  written.sort_by(part => (part.list, part.place))
  written
}

// An earlier build saved a report whole, and with no parts.
type Found = drafted(List<Part>) | whole(Text) | in_parts

fn find_report(office: Office, edit tx: Tx, month: YearMonth) -> Found {
  saved = tx.one<Text>("select report from {access.closings(office)} where month = {month}")
    else return :drafted(draft(office, edit tx, month))
  if saved.is_empty() { :in_parts } else { :whole(saved) }
}

fn show_report(office: Office, edit out: http.Stream, month: YearMonth) {
  found = tasks.limit_waits(
    2m,
    () => db.snapshot(tx => find_report(office, edit tx, month)) catch e {
      fail if tasks.cancel_reason() is some(:timed_out) {
        error.new(504, "it took too long")
      } else {
        e
      }
    },
  )

  match take found {
    :drafted(written) => out.send_with(http.json(200, ""), to => {
      to.set_length(written.sum(part => part.text.size))
      for part in written { to.add(part.text) }
    })
    :whole(text) => out.send(http.json(200, text))
    :in_parts => out.send_with(http.json(200, ""), to => send_saved(office, month, edit to))
  }
}

// A locked month's parts never change, so they needn't be read in one snapshot.
fn send_saved(office: Office, month: YearMonth, edit to: http.BodyWriter) {
  saved = access.report_parts(office).where("month = {month}")
  sizes = db.all<PartSize>(
    "select list, place, octet_length(text) as size from {saved} order by list, place"
  )
  to.set_length(sizes.sum(part => part.size))
  for part in sizes {
    to.add(
      row.required(
        db.one<Text>("select text from {saved} where list = {part.list} and place = {part.place}")
      )
    )
  }
}

data PartSize is Row { list: Int, place: Int, size: Int }

data Months is Json { locked: List<Lock>, next_open: YearMonth }

fn list_months(office: Office, edit tx: Tx) -> Months {
  calendar = load_calendar(office, edit tx)
  Months { locked: calendar.locks, next_open: calendar.next_open() }
}

data NewEntry is Row { shipment_id: Int, for_month: YearMonth, month: YearMonth, amounts: Amounts }

fn lock(accountant: Accountant, edit tx: Tx, month: YearMonth) -> Created<Lock> {
  (calendar, now) = (load_calendar(accountant.office(), edit tx), Clock.now())
  scope = calendar.scope(month, now)
  closes_at = scope.month.period.closes_at
  if month < calendar.next_open() {
    fail error.conflict("That month is locked.", code: "already_locked")
  }

  if month > calendar.next_open() {
    fail error.conflict("An earlier month is still open.", code: "earlier_month_open")
  }

  if now < closes_at {
    fail error.conflict("That month hasn't ended.", code: "not_ended")
  }

  tx.execute("""
    insert into {accountant.closings()} (month, closes_at, locked_at, locked_by, report)
    values ({month}, {closes_at}, {now}, {accountant.id}, '')
    """)
  var writer = Writer(calendar.heading(scope.month, :locked))
  review(accountant.office(), edit tx, scope, (same, findings) => {
    save(accountant, edit same, month, findings)
    _ = same.insert_all(accountant.report_parts(), writer.add(findings))
  })

  _ = tx.insert_all(accountant.report_parts(), writer.finish())
  tx.execute("delete from {accountant.changed_terms()}")
  Created(Lock { month, closes_at, locked_at: now, locked_by: accountant.id })
}

// Saves what later reports need to know of this month's.
fn save(accountant: Accountant, edit tx: Tx, month: YearMonth, findings: Findings) {
  entries = findings.entries.map(entry => NewEntry {
    shipment_id: entry.shipment_id,
    for_month: entry.for_month,
    month,
    amounts: entry.amounts,
  })

  listed = findings.losses.map(loss => Listed { loss_id: loss.loss_id, listed_in: month })
  voids = findings.voided_losses.map(void => Listed { ..void.listed.value, listed_in: month })
  _ = tx.insert_all(accountant.entries(), entries)
  _ = tx.insert_all(accountant.listed_losses(), listed)
  _ = tx.insert_all(accountant.listed_voids(), voids)
  _ = tx.insert_all(
    accountant.doubts(),
    findings.changed_doubts,
    on_conflict: "(shipment_id, month) do update set undecided = excluded.undecided",
  )

  // This report has all the news of these, so they're settled until there's more.
  tx.execute("delete from {accountant.unsettled()} where shipment_id = any({findings.ended})")
}

// This answers for any shipment, and by what's known today, even if the month is locked.
fn show_ownership(office: Office, edit tx: Tx, id: Int, month: YearMonth) -> Ownership {
  scope = load_calendar(office, edit tx).scope(month, Clock.now())
  found = loader.load(office, edit tx, [id])
  error.found(found.first()).ownership(scope.month.period.closes_at)
}
