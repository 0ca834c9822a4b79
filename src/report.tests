import ./ownership { Terms }
import ./samples { Days, dated, day, handoff, of_100, on_days }

// These months have 30 days each.
fn month(number: time.Month) -> Month {
  opens_at = if number == 1 { none } else { some(day(30 * (number - 1))) }
  Month {
    name: YearMonth { year: 1970, month: number },
    period: Period { opens_at, closes_at: day(30 * number) },
  }
}

// 100 units that cost 2.50, and become the company's when they're loaded.
fn purchase(days: Days, entered_on: Int = 0) -> Shipment {
  goods = Goods {
    terms: Terms { bought_at: :loading, sold_at: none },
    journey: of_100(on_days(days)),
    unit_cost: 2.50,
    unit_price: 0,
  }

  Shipment { id: 1, reference: "S", description: "Kettles", entered_at: day(entered_on), goods }
}

fn findings(
  shipments: [Shipment],
  scope: Scope = Scope { month: month(1), previous: none, adjusted: [] },
) -> Findings {
  var found = Findings {}
  for shipment in shipments { found.add(shipment, scope) }
  found
}

fn Findings.shipments(self) -> List<Ownership> {
  @items.filter_map(item => if item is :ownership(found) { some(found) } else { none })
}

fn Findings.uncertain(self) -> List<Uncertain> {
  @items.filter_map(item => if item is :uncertainty(found) { some(found) } else { none })
}

fn Findings.entries(self) -> List<Entry> {
  @items.filter_map(item => if item is :entry(found) { some(found) } else { none })
}

test "a report lists and totals the shipments that were under way" {
  found = findings([
    purchase([(5, :loading, 60), (9, :delivery, 20)]),
    purchase([(35, :delivery, 10)], entered_on: 40),
    purchase([]),
    purchase([(9, :delivery, 100)]),
    purchase([(35, :pickup, 100)], entered_on: 31),
  ])
  expect found.shipments().size == 3
  expect found.totals == Values { company: 150, company_in_transit: 100, undecided: 25 }
  expect found.uncertain().map(doubt => (doubt.undecided, doubt.missing.size)) == [(10, 2)]
  expect found.entries().map(entry => entry.amounts.payables) == [-150, -250]
}

test "a doubt about the last closing is listed, though the shipment has since arrived" {
  found = findings([purchase([(35, :delivery, 100)])], Scope {
    month: month(2),
    previous: month(1),
    adjusted: [],
  })

  expect found.shipments().is_empty()
  expect found.uncertain().map(doubt => doubt.month) == [month(1).name]
}

test "news that moves a handoff between two locked months adjusts both" {
  var shipment = purchase([(29, :loading, 100)])
  shipment.booked[month(2).name] = Amounts { goods_in_transit: 250, payables: -250 }
  found = findings([shipment], Scope {
    month: month(3),
    previous: month(2),
    adjusted: [month(1), month(2)],
  })

  expect found.entries().map(entry => (entry.kind, entry.for_month.month, entry.amounts.payables))
    == [(:adjustment, 1, -250), (:adjustment, 2, 250)]
}

// The months of the doubts that the fifth month lists, once the first four are locked.
fn doubted_months(shipment: Shipment) -> List<Int> {
  adjusted = [month(1), month(2), month(3), month(4)]
  found =
    findings([shipment], Scope { month: month(5), previous: month(4), adjusted: copy adjusted })
  found.uncertain().map(doubt => doubt.month.month)
}

test "each locked month in doubt is listed, but only the last of those before the first handoff" {
  expect doubted_months(purchase([(5, :pickup, 100), (125, :delivery, 100)])) == [1, 2, 3, 4]
  expect doubted_months(purchase([(95, :delivery, 100)])) == [3]
  expect doubted_months(purchase([(125, :delivery, 100)])) == [4]
}

test "an old doubt is listed again only if its number of units has changed" {
  var shipment = purchase([(5, :pickup, 100), (65, :delivery, 100)])
  shipment.doubted = Map.of_pairs([(month(1).name, 100), (month(2).name, 60)])
  expect doubted_months(shipment) == [2]
}

test "a closing within the first record's day isn't like those before it" {
  var shipment = purchase([])
  loading = dated(handoff(day(90), :loading, 60), 12h, 12h)
  shipment.goods.journey = of_100([loading, handoff(day(95), :delivery, 100)])
  expect doubted_months(shipment) == [2, 3]
}
