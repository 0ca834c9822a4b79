// Drawn news and drawn requests, which try what no example has thought of.
import server/access_test { Customer }
import server/db
import server/request_search
import server/scenarios { kill, start }
import server/test_db
import ../main { with_server }
import ./helpers { admin, found_company, hire }
import ./model { Action, News }

with main

// ## Against the model

type Batch = List<(News, Bool, Action?)> where it.size <= 12

// Random actions seldom lock a month between two pieces of news, so each batch ends with a lock.
fn follow_the_model(batches: [Batch], has_losses: Bool, has_dates: Bool = false) {
  with_server(() => {
    company = found_company()
    var expected = model.set_up(company)
    for batch in batches {
      for (drawn, may_be_loss, then) in batch {
        news = if has_dates { drawn } else { News { ..drawn, given: :time } }
        expected.enter(company, news, is_loss: has_losses and may_be_loss and news.stage < 2)
        if then is some(action) { expected.apply(company, action) }
      }

      expected.compare(company)
      expected.apply(company, :lock)
    }

    expected.compare(company)
  })
}

test "whenever news of handoffs comes, the books end up as if it had come on time" (
  batches: [Batch; 3],
) {
  set_time_limit(5m)
  follow_the_model(batches, has_losses: false)
}

test "the books follow the model when some of the news is of losses" (batches: [Batch; 3]) {
  set_time_limit(5m)
  follow_the_model(batches, has_losses: true)
}

test "the books follow the model when some of the news has only a date" (batches: [Batch; 3]) {
  set_time_limit(5m)
  follow_the_model(batches, has_losses: true, has_dates: true)
}

type LossNews = (News, Bool)

// Among other news, a listed loss is seldom drawn to be voided.
test "the books follow the model when losses are voided as often as they're entered" (
  batches: [[LossNews; 4]; 3],
) {
  set_time_limit(5m)
  follow_the_model(
    batches.map(
      batch => batch.map(
        ((news, voids)) => (
          News { ..news, stage: news.stage % 2, units: 1 },
          true,
          if voids { some(Action.void(news.which, 0)) } else { none },
        )
      )
    ),
    has_losses: true,
    has_dates: true,
  )
}

// Leaves the database as the migrations leave an earlier build's, and starts the server on it.
fn upgrade_again() {
  kill()
  with db.Pool = db.new_pool(), db.Db = test_db.of_scene() {
    db.transaction(tx => {
      tx.execute("delete from changed_terms")
      tx.execute("insert into unsettled select id from shipment on conflict do nothing")
      tx.execute("insert into upgrade_progress values (0)")
    })
  }

  start([])
}

// Other news seldom finishes a shipment. Here they all arrive in December, which is then locked.
test "the books follow the model when ended shipments have news, with or without an upgrade" (
  batches: [[(Action, News, Bool); 2]; 2],
) {
  set_time_limit(5m)
  with_server(() => {
    company = found_company()
    var expected = model.set_up(company)
    for which in 0..3 {
      for stage in 0..3 {
        news = News { which, stage, units: 3, time: 0, is_retyped: false, given: :time }
        expected.enter(company, news, is_loss: false)
      }

      news = News { which, stage: 1, units: 1, time: 1, is_retyped: false, given: :time }
      expected.enter(company, news, is_loss: true)
    }

    for batch in batches {
      expected.apply(company, :lock)
      for (action, news, may_be_loss) in batch {
        expected.apply(company, action)
        expected.compare(company)
        expected.enter(company, news, is_loss: may_be_loss and news.stage < 2)
        expected.compare(company)
      }

      upgrade_again()
      expected.compare(company)
    }
  })
}

// ## Any request

fn set_up_trade(name: Str) -> Customer {
  company = hire()
  _ = company.set_books()
  path = company.buy(name, "loading")
  _ = company.enter(path, "pickup", 100, "2026-12-20T09:00")
  _ = company.enter(path, "delivery", 40, "2027-01-20T09:00")
  _ = company.lose(path, "loading", 10, "2027-01-20T09:00")
  _ = company.report("2027-01")
  _ = company.accountant.get("{path}/ownership/2027-01")
  Customer {
    people: [company.buyer, company.accountant, company.forwarder.client],
    staff: [admin()],
  }
}

test "no run of requests gets a 500" (seed: request_search.Seed) {
  set_time_limit(5m)
  request_search.run(with_server, seed, set_up_trade, requests: 400)
}
