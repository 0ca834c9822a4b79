import ./journey { Event, Quantity, Step }

fn day(number: Int) -> Moment { Moment.epoch() + 24h * number }

type Days = List<(Int, Step, Quantity)>

// 100 units that cost 2.50, and sell for 4.00.
fn goods(bought_at: Step?, sold_at: Step?, days: Days, lost: Days = []) -> Goods {
  handoffs = days.map(((number, step, quantity)) => Event { step, quantity, at: day(number) })
  losses =
    lost.map(((number, step, quantity)) => Event { step, quantity, at: day(number), is_loss: true })
  followed = Journey.of(100, handoffs + losses) else panic("they fit")
  Goods { terms: Terms { bought_at, sold_at }, journey: followed, unit_cost: 2.50, unit_price: 4 }
}

test "a purchase is owed for once it's owned, and is inventory once it's delivered" {
  bought = goods(:loading, none, [(1, :pickup, 100), (3, :loading, 60), (5, :delivery, 20)])
  expect bought.balances(day(2)) == Amounts {}
  expect bought.balances(day(4)) == Amounts { goods_in_transit: 150, payables: -150 }
  expect bought.balances(day(6)) == Amounts { inventory: 50, goods_in_transit: 100, payables: -150 }
}

test "a sale leaves inventory at pickup, and is revenue once it's the customer's" {
  sold = goods(none, :loading, [(1, :pickup, 100), (3, :loading, 60)])
  expect sold.balances(day(0)) == Amounts {}
  expect sold.balances(day(2)) == Amounts { inventory: -250, goods_in_transit: 250 }
  expect sold.balances(day(4)) == Amounts {
    inventory: -250,
    goods_in_transit: 100,
    cost_of_sales: 150,
    receivables: 240,
    revenue: -240,
  }
}

test "undecided units are neither bought nor sold" {
  days: List<(Int, Step, Quantity)> = [(1, :pickup, 100), (9, :delivery, 100)]
  expect goods(:loading, none, days).balances(day(5)) == Amounts {}
  expect goods(none, :loading, days).balances(day(5))
    == Amounts { inventory: -250, undecided_goods: 250 }
  expect goods(:pickup, :loading, days).balances(day(5))
    == Amounts { undecided_goods: 250, payables: -250 }
}

// All 100 units are loaded, and then lost.
fn sunk(bought_at: Step?, sold_at: Step?) -> Goods {
  goods(bought_at, sold_at, [(1, :loading, 100)], [(3, :loading, 100)])
}

test "the company's loss is written off from its own moment, and the supplier is still owed" {
  expect sunk(:loading, none).balances(day(3)) == Amounts { goods_in_transit: 250, payables: -250 }
  expect sunk(:loading, each(none, some(Step.delivery))).balances(day(4))
    == Amounts { transit_losses: 250, payables: -250 }
  expect sunk(none, :delivery).balances(day(4)) == Amounts { inventory: -250, transit_losses: 250 }
}

test "nothing is booked for the supplier's loss, and the customer's leaves the sale standing" {
  expect sunk(:delivery, each(none, some(Step.delivery))).balances(day(4)) == Amounts {}
  sale = Amounts { cost_of_sales: 250, receivables: 400, revenue: -400 }
  expect sunk(none, :loading).balances(day(4)) == Amounts { ..sale, inventory: -250 }
  expect sunk(:pickup, :loading).balances(day(4)) == Amounts { ..sale, payables: -250 }
}

test "only what isn't booked yet is due" {
  bought = goods(:loading, none, [(1, :loading, 10), (3, :loading, 60)])
  period = Period { opens_at: day(2), closes_at: day(4) }
  expect bought.still_due(period, Amounts {}) == Amounts { goods_in_transit: 150, payables: -150 }
  expect bought.still_due(period, Amounts { goods_in_transit: 200, payables: -200 }).lines() == [
    Line { account: :payables, debit: 50, credit: 0 },
    Line { account: :goods_in_transit, debit: 0, credit: 50 },
  ]
}

// All 100 units are loaded, and this has only a date, with the start of day 5 inside its day.
fn with_date(bought_at: Step?, sold_at: Step?, step: Step, is_loss: Bool) -> Goods {
  loading = Event { step: :loading, quantity: 100, at: day(1) }
  dated = Event {
    step,
    quantity: 100,
    at: day(5) - 1h,
    is_loss,
    not_before: day(5) - 13h,
    not_after: day(5) + 11h,
  }

  followed = Journey.of(100, [loading, dated]) else panic("they fit")
  Goods { ..goods(bought_at, sold_at, []), journey: followed }
}

test "goods that may have been delivered stay in transit" {
  expect with_date(:loading, none, :delivery, is_loss: false).balances(day(5))
    == Amounts { goods_in_transit: 250, payables: -250 }
}

test "goods that may have been lost aren't valued or written off, and a sale of them stands" {
  expect with_date(:loading, none, :loading, is_loss: true).balances(day(5))
    == Amounts { undecided_goods: 250, payables: -250 }
  expect with_date(none, :loading, :loading, is_loss: true).balances(day(5))
    == Amounts { inventory: -250, cost_of_sales: 250, receivables: 400, revenue: -400 }
}
