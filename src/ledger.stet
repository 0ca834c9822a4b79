// What a shipment puts in each of the company's accounts, and the entry that a month needs.

import json { Json }
import sql { Row }
import ./journey { Journey, Progress }
import ./ownership { Party, Position, Tally, Terms }

pub type Money = Decimal(2)

// This limits a shipment's whole cost and price. A report's totals have room for 92,233 such.
pub const max_value: Money = 1_000_000_000_000

pub type Price = Money where 0 <= it <= max_value

pub type Account =
  | inventory
  | goods_in_transit
  | undecided_goods
  | transit_losses
  | cost_of_sales
  | receivables
  | payables
  | revenue

pub Account is Json

// An amount for each account. A debit is positive, and a credit negative.
pub data Amounts is Row {
  inventory: Money = 0,
  goods_in_transit: Money = 0,
  undecided_goods: Money = 0,  // The company has owned these, and may have sold them.
  transit_losses: Money = 0,
  cost_of_sales: Money = 0,
  receivables: Money = 0,
  payables: Money = 0,
  revenue: Money = 0,
}

spec fn Amounts.is_balanced(self) -> Bool {
  @inventory
      + @goods_in_transit
      + @undecided_goods
      + @transit_losses
      + @cost_of_sales
      + @receivables
      + @payables
      + @revenue
    == 0
}

fn Amounts.in_account(self, account: Account) -> Money {
  match account {
    :inventory => @inventory
    :goods_in_transit => @goods_in_transit
    :undecided_goods => @undecided_goods
    :transit_losses => @transit_losses
    :cost_of_sales => @cost_of_sales
    :receivables => @receivables
    :payables => @payables
    :revenue => @revenue
  }
}

pub fn Amounts.minus(self, other: Amounts) -> Amounts {
  Amounts {
    inventory: @inventory - other.inventory,
    goods_in_transit: @goods_in_transit - other.goods_in_transit,
    undecided_goods: @undecided_goods - other.undecided_goods,
    transit_losses: @transit_losses - other.transit_losses,
    cost_of_sales: @cost_of_sales - other.cost_of_sales,
    receivables: @receivables - other.receivables,
    payables: @payables - other.payables,
    revenue: @revenue - other.revenue,
  }
}

pub data Line is Json { account: Account, debit: Money, credit: Money }

spec fn net(lines: [Line], account: Account) -> Money {
  lines.sum(line => if line.account == account { line.debit - line.credit } else { 0 })
}

// A line for each account that changes, with the debits first.
pub fn Amounts.lines(self) -> List<Line> {
  claim if @is_balanced() {
    result.sum(line => line.debit) == result.sum(line => line.credit)
  }

  claim every account: Account { net(result, account) == @in_account(account) }

  var debits = List<Line>(), credits = List<Line>()
  for i, account in Account.all {
    invariant debits.sum(line => line.debit)
      == credits.sum(line => line.credit) + Account.all[..i].sum(each => @in_account(each))
    invariant debits.sum(line => line.credit) == 0 and credits.sum(line => line.debit) == 0
    invariant every each: Account {
      net(debits, each) + net(credits, each) == if Int(each) < i { @in_account(each) } else { 0 }
    }

    amount = @in_account(account)
    if amount > 0 { debits.push(Line { account, debit: amount, credit: 0 }) }
    if amount < 0 { credits.push(Line { account, debit: 0, credit: -amount }) }
  }

  debits + credits
}

// All that decides a shipment's entries. `unit_price` only matters if the goods are sold.
pub data Goods { terms: Terms, journey: Journey, unit_cost: Price, unit_price: Price }

pub fn Goods.position(self, closing: Moment) -> Position {
  claim result.accounts_for(@journey.quantity)

  // Each loss before the closing counts once, for whoever owned its units after their last step.
  claim every party: Party {
    not @journey.is_timed()
      or result.lost.of(party)
        == (if @terms.owner_after(:pickup) == party {
          @journey.lost_by(closing, :pickup)
        } else {
          0
        })
          + (if @terms.owner_after(:loading) == party {
            @journey.lost_by(closing, :loading)
          } else {
            0
          })
  }

  // Each count is the lowest that it could really have been, whenever the missing handoffs were.
  claim every tally: Tally {
    every progress: Progress {
      if @journey.is_timed() and @journey.could_stand_at(progress, closing) {
        result.count(tally) <= @terms.real_count(tally, @journey.quantity, progress)
      }
    }
  }

  claim every tally: Tally {
    not @journey.is_timed() or any progress: Progress {
      @journey.could_stand_at(progress, closing)
        and result.count(tally) == @terms.real_count(tally, @journey.quantity, progress)
    }
  }

  @terms.position(@journey.quantity, @journey.at(closing))
}

// The shipment's whole effect on the books by a closing. Only what the records prove is booked.
pub fn Goods.balances(self, closing: Moment) -> Amounts {
  claim result.is_balanced()

  // The goods on the books are the units that the company owned, at cost.
  claim {
    position = @position(closing)
    stock = if @terms.bought_at is none { @journey.quantity } else { 0 }
    result.goods_in_transit == @unit_cost * position.company_in_transit
      and @unit_cost * stock + result.inventory + result.goods_in_transit
        == @unit_cost * position.owners.company
  }

  // The company's losses are written off at cost, and nobody else's.
  claim result.transit_losses == @unit_cost * @position(closing).lost.company

  // Nothing is written off that the company hadn't bought or taken from its stock, or that's also
  // in transit or sold.
  claim result.transit_losses >= 0
    and result.transit_losses + result.goods_in_transit + result.cost_of_sales
      <= -result.payables + max(-result.inventory, 0)
    and -result.payables + max(-result.inventory, 0) <= @unit_cost * @journey.quantity

  // A sale is booked for the units that the customer surely owned or had lost, and for no others.
  // Those that it may have done either with are undecided.
  claim {
    (bounds, position) = (@journey.at(closing), @position(closing))
    sold = @terms.real_owners(@journey.quantity, bounds.least).customer + position.lost.customer
    0 <= sold - position.owners.customer - position.lost.customer <= bounds.perhaps_lost()
      and result.cost_of_sales == @unit_cost * sold
      and result.receivables == @unit_price * sold
      and result.revenue == @unit_price * -sold
  }

  // The company owes for the units that can't still have been the supplier's, and weren't its
  // loss. The undecided goods are those of them, or of its own stock, that have no owner and aren't
  // sold.
  claim {
    (quantity, owners) = (@journey.quantity, @position(closing).owners)
    slowest = @terms.real_owners(quantity, @journey.at(closing).least)
    (perhaps_suppliers, perhaps_customers) = (slowest.supplier, slowest.customer - owners.customer)
    owed_for = if @terms.bought_at is none {
      0
    } else {
      quantity - perhaps_suppliers - @position(closing).lost.supplier
    }

    result.payables == @unit_cost * -owed_for
      and result.undecided_goods
        == @unit_cost
          * (owners.undecided - (perhaps_suppliers - owners.supplier) - perhaps_customers)
      and 0 <= result.undecided_goods <= @unit_cost * owners.undecided
  }

  // It never owes for a unit that the supplier may still have owned, or had lost.
  claim every progress: Progress {
    if @journey.is_timed() and @journey.could_stand_at(progress, closing) {
      -result.payables
        <= @unit_cost * (
          @journey.quantity - @terms.real_owners(@journey.quantity, progress).supplier
            - @position(closing).lost.supplier
        )
    }
  }

  quantity = @journey.quantity
  bounds = @journey.at(closing)
  position = @terms.position(quantity, bounds)
  acquired = @terms.bought(quantity, bounds.least)
  (owned, written_off) = (position.owners.company, position.lost.company)
  sold = @terms.sold(bounds.least)
  from_stock = if @terms.bought_at is none { acquired } else { 0 }

  // These are the counts behind the claims on undecided goods and payables.
  spec slowest = @terms.real_owners(quantity, bounds.least)
  prove acquired == quantity - slowest.supplier - position.lost.supplier
  prove sold == slowest.customer + position.lost.customer
  prove 0 <= acquired - owned - written_off - sold <= position.owners.undecided

  Amounts {
    inventory: @unit_cost * (owned - position.company_in_transit - from_stock),
    goods_in_transit: @unit_cost * position.company_in_transit,
    undecided_goods: @unit_cost * (acquired - owned - written_off - sold),
    transit_losses: @unit_cost * written_off,
    cost_of_sales: @unit_cost * sold,
    receivables: @unit_price * sold,
    payables: @unit_cost * (from_stock - acquired),
    revenue: @unit_price * -sold,
  }
}

// The books' first month has no opening, since it takes in all that came before it.
pub data Period { opens_at: Moment?, closes_at: Moment }

pub fn Period.has(self, moment: Moment) -> Bool {
  moment < @closes_at and (@opens_at is none or @opens_at is some(opening) and opening <= moment)
}

// Whether the period closes just as it opened, since no record's time or day begins or ends in it.
pub fn Goods.is_idle(self, period: Period) -> Bool {
  period.opens_at is not none
    and not @journey.records.any(
      record => period.has(record.earliest()) or period.has(record.latest())
    )
}

// What has yet to be booked for a period, beyond what has been. Once the period is locked, that's
// the adjustment for late news.
pub fn Goods.still_due(self, period: Period, booked: Amounts) -> Amounts {
  claim if booked.is_balanced() { result.is_balanced() }

  // With it, the books go from the opening balances to the closing ones, whatever was booked
  // before.
  claim every account: Account {
    before = if period.opens_at is some(moment) { @balances(moment).in_account(account) } else { 0 }
    before + booked.in_account(account) + result.in_account(account)
      == @balances(period.closes_at).in_account(account)
  }

  opening = if period.opens_at is some(moment) { @balances(moment) } else { Amounts {} }
  @balances(period.closes_at).minus(opening).minus(booked)
}
