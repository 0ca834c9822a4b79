// The routes by which accountants read each month's report, and lock it.
import error
import json { Json }
import tasks
import time { YearMonth }
import server/db { Tx }
import server/http
import server/verbs { Verbs }
import ./access { Bearer, Office }
import ./calendar { Calendar, Lock }
import ./drafts { Draft }
import ./loader
import ./locked_reports { LockedReport }
import ./locks
import ./report { Ownership }

pub fn add_routes(edit router: http.Router<Bearer>) {
  router.with(http.Options { cpu: 60s, memory: 1 << 30 }, reports => {
    reports.stream("GET /months/:month", show_report)

    // A lock saves all that a draft reads, so it needs several times as long.
    reports.with(
      http.Options { time_limit: 30m },
      slow => slow.change("POST /months/:month/lock", locks.lock),
    )
  })

  router.query("GET /months", list_months)
  router.query("GET /shipments/:id/ownership/:month", show_ownership)
}

type Found = draft(Draft) | locked(LockedReport)

fn find_report(office: Office, edit tx: Tx, month: YearMonth) -> Found {
  saved =
    LockedReport.find(office, edit tx, month) else return :draft(Draft.of(office, edit tx, month))
  :locked(saved)
}

fn show_report(office: Office, edit out: http.Stream, month: YearMonth) {
  found = tasks.limit_waits(
    2m,
    () => db.snapshot(tx => find_report(office, edit tx, month)) catch e {
      fail if tasks.cancel_reason() is some(:timed_out) {
        error.new(504, "it took too long")
      } else {
        e
      }
    },
  )

  match take found {
    :draft(draft) => draft.send(edit out)
    :locked(saved) => saved.send(office, edit out)
  }
}

data Months is Json { locked: List<Lock>, next_open: YearMonth }

fn list_months(office: Office, edit tx: Tx) -> Months {
  months = Calendar.load(office, edit tx)
  Months { locked: months.locks, next_open: months.next_open() }
}

// This answers for any shipment, and by what's known today, even if the month is locked.
fn show_ownership(office: Office, edit tx: Tx, id: Int, month: YearMonth) -> Ownership {
  scope = Calendar.load(office, edit tx).scope(month, Clock.now())
  error.found(loader.load_for_owners(office, edit tx, id)).ownership(scope.month.period.closes_at)
}
