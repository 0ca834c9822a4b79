// The books' months: when each closes, which are locked, and which of them a report is about.
import error
import json { Json }
import sql { Row }
import time { YearMonth }
import server/db { Tx }
import ./access { Office }
import ./books { Books }
import ./ledger { Period }
import ./local_time
import ./report { Month, Scope }

pub data Lock is Json, Row {
  month: YearMonth,
  closes_at: Moment,
  locked_at: Moment,
  locked_by: Int,
}

// `locks` has every month from the books' first to the last that's locked, in order.
pub data Calendar { books: Books, locks: List<Lock> }

pub fn Calendar.load(office: Office, edit tx: Tx) -> Calendar {
  Calendar {
    books: books.load(office, edit tx),
    locks: tx.all<Lock>(
      "select month, closes_at, locked_at, locked_by from {access.closings(office)} order by month"
    ),
  }
}

pub fn Calendar.next_open(self) -> YearMonth {
  @books.first_month.plus_months(@locks.size) else panic("only months that have ended are locked")
}

// A locked month keeps its closing, even if a later build has other rules for the time zone.
fn Calendar.closing_of(self, name: YearMonth) -> Moment {
  if @locks.get(@books.first_month.months_until(name)) is some(locked) { return locked.closes_at }
  local_time.closing_of(name, @books.clocks())
}

fn Calendar.before(self, name: YearMonth) -> YearMonth? {
  if name > @books.first_month { name.plus_months(-1) } else { none }
}

fn Calendar.month(self, name: YearMonth) -> Month {
  opens_at = @before(name).map(previous => @closing_of(previous))
  Month { name, period: Period { opens_at, closes_at: @closing_of(name) } }
}

// Fails with 404 for a month that's before the books' first, or that hasn't begun.
pub fn Calendar.scope(self, name: YearMonth, now: Moment) -> Scope {
  if name < @books.first_month or name > @books.clocks().to_local(now).date.year_month() {
    fail error.not_found("The books have no such month.")
  }

  @scope_of(name)
}

// The next open month may not have begun.
pub fn Calendar.next_open_scope(self) -> Scope { @scope_of(@next_open()) }

fn Calendar.scope_of(self, name: YearMonth) -> Scope {
  Scope {
    month: @month(name),
    previous: @before(name).map(previous => @month(previous)),
    adjusted: if name == @next_open() { @locks.map(locked => @month(locked.month)) } else { [] },
  }
}
