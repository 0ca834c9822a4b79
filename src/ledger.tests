import ./journey { Record, Step }
import ./samples { Days, dated, day, handoff, loss, of_100, on_days }

// 100 units that cost 2.50, and sell for 4.00.
fn goods(bought_at: Step?, sold_at: Step?, days: Days, lost: Days = []) -> Goods {
  followed = of_100(on_days(days, lost))
  Goods { terms: Terms { bought_at, sold_at }, journey: followed, unit_cost: 2.50, unit_price: 4 }
}

test "a purchase is owed for once it's owned, and is inventory once it's delivered" {
  bought = goods(:loading, none, [(1, :pickup, 100), (3, :loading, 60), (5, :delivery, 20)])
  expect bought.balances(day(2)) == Amounts {}
  expect bought.balances(day(4)) == Amounts { goods_in_transit: 150, payables: -150 }
  expect bought.balances(day(6)) == Amounts { inventory: 50, goods_in_transit: 100, payables: -150 }
}

test "a sale leaves inventory at pickup, and is revenue once it's the customer's" {
  sold = goods(none, :loading, [(1, :pickup, 100), (3, :loading, 60)])
  expect sold.balances(day(0)) == Amounts {}
  expect sold.balances(day(2)) == Amounts { inventory: -250, goods_in_transit: 250 }
  expect sold.balances(day(4)) == Amounts {
    inventory: -250,
    goods_in_transit: 100,
    cost_of_sales: 150,
    receivables: 240,
    revenue: -240,
  }
}

test "undecided units are neither bought nor sold" {
  days: Days = [(1, :pickup, 100), (9, :delivery, 100)]
  expect goods(:loading, none, days).balances(day(5)) == Amounts {}
  expect goods(none, :loading, days).balances(day(5))
    == Amounts { inventory: -250, undecided_goods: 250 }
  expect goods(:pickup, :loading, days).balances(day(5))
    == Amounts { undecided_goods: 250, payables: -250 }
}

// All 100 units are loaded, and then lost.
fn sunk(bought_at: Step?, sold_at: Step?) -> Goods {
  goods(bought_at, sold_at, [(1, :loading, 100)], [(3, :loading, 100)])
}

test "the company's loss is written off from its own moment, and the supplier is still owed" {
  expect sunk(:loading, none).balances(day(3)) == Amounts { goods_in_transit: 250, payables: -250 }
  expect sunk(:loading, each(none, some(Step.delivery))).balances(day(4))
    == Amounts { transit_losses: 250, payables: -250 }
  expect sunk(none, :delivery).balances(day(4)) == Amounts { inventory: -250, transit_losses: 250 }
}

test "nothing is booked for the supplier's loss, and the customer's leaves the sale standing" {
  expect sunk(:delivery, each(none, some(Step.delivery))).balances(day(4)) == Amounts {}
  sale = Amounts { cost_of_sales: 250, receivables: 400, revenue: -400 }
  expect sunk(none, :loading).balances(day(4)) == Amounts { ..sale, inventory: -250 }
  expect sunk(:pickup, :loading).balances(day(4)) == Amounts { ..sale, payables: -250 }
}

test "only what isn't booked yet is due" {
  bought = goods(:loading, none, [(1, :loading, 10), (3, :loading, 60)])
  period = Period { opens_at: day(2), closes_at: day(4) }
  expect bought.still_due(period, Amounts {}) == Amounts { goods_in_transit: 150, payables: -150 }
  expect bought.still_due(period, Amounts { goods_in_transit: 200, payables: -200 }).lines() == [
    Line { account: :payables, debit: 50, credit: 0 },
    Line { account: :goods_in_transit, debit: 0, credit: 50 },
  ]
}

// All 100 units are loaded. Then comes `record`, with a date whose day has the start of day 5 in
// it.
fn with_date(bought_at: Step?, sold_at: Step?, record: Record) -> Goods {
  followed = of_100([handoff(day(1), :loading, 100), dated(record, 12h, 12h)])
  Goods { ..goods(bought_at, sold_at, []), journey: followed }
}

test "goods that may have been delivered stay in transit" {
  expect with_date(:loading, none, handoff(day(5) - 1h, :delivery, 100)).balances(day(5))
    == Amounts { goods_in_transit: 250, payables: -250 }
}

test "goods that may have been lost aren't valued or written off, and a sale of them stands" {
  sinking = loss(day(5) - 1h, :loading, 100)
  expect with_date(:loading, none, sinking).balances(day(5))
    == Amounts { undecided_goods: 250, payables: -250 }
  expect with_date(none, :loading, sinking).balances(day(5))
    == Amounts { inventory: -250, cost_of_sales: 250, receivables: 400, revenue: -400 }
}
