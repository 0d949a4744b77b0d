// The purchasing office's books for one run: what it ordered, what's on the way and what it owes.
import time { Date, YearMonth }
import ./inventory { Inventory }
import ./reserve
import ./scenarios { Ration, Scenario }
import ./suppliers { FlaskCount, Order, Supplier }
import ./units { Amount, Cents, Days, Litres, Percent }

// Dealings with one supplier.
type Account {
  supplier: Supplier,
  ration: Ration?,
  deliveries: Size = 0,
  flasks: Size = 0,
  flask_days: Size = 0,
}

// In cents: each flask's helium to the nearest cent, each delivery's fee and each night's rent.
spec fn owed(account: Account) -> Int {
  terms = account.supplier
  account.flasks * ((terms.flask_litres.units * terms.price_per_litre.units + 500) / 1000)
    + account.deliveries * terms.delivery_fee.units
    + account.flask_days * terms.rent_per_flask_day.units
}

fn Account.cost(self) -> Cents {
  claim result == owed(self)

  units.cost_of(@supplier.flask_litres, @supplier.price_per_litre) * @flasks
    + i128(@supplier.delivery_fee.units) * @deliveries
    + i128(@supplier.rent_per_flask_day.units) * @flask_days
}

pub data Shipment {
  supplier: Size,  // Its position among the suppliers.
  wanted: FlaskCount,
  flasks: FlaskCount,  // Fewer than were wanted, if they're rationed.
  arrives: Int,        // A day number, since it may be past the last date there is.
  days_late: Size,
}

fn Shipment.has_arrived(self, today: Date) -> Bool { today.day_number() >= @arrives }

// Whether today is after its order's date plus the lead time, even if it arrives later today.
fn Shipment.is_overdue(self, today: Date) -> Bool { today.day_number() + @days_late > @arrives }

pub type Office { scenario: Scenario, accounts: List<Account>, on_the_way: List<Shipment> }
  claim every shipment in @on_the_way { shipment.supplier < @accounts.size }

  // Each supplier keeps to the scenario's ration.
  claim every account in @accounts { account.ration?.per_month == @scenario.flasks_per_month }

// The millilitres in a shipment, with each flask at its own supplier's size.
spec fn Shipment.contents(self, accounts: [Account]) -> Int {
  account = accounts.get(@supplier) else return 0
  @flasks * account.supplier.flask_litres.units
}

// The same, without the heels.
spec fn Shipment.usable(self, accounts: [Account]) -> Int {
  account = accounts.get(@supplier) else return 0
  @flasks * (account.supplier.flask_litres.units - account.supplier.heel.units)
}

// The usable millilitres on the way that a top-up from this supplier counts: all of its own, and
// the others' until the day that they'd have come if they weren't late.
spec fn counted_on(shipments: [Shipment], accounts: [Account], supplier: Int, today: Date) -> Int {
  shipments.sum(each => {
    is_overdue = today.day_number() + each.days_late > each.arrives
    if is_overdue and each.supplier != supplier { 0 } else { each.usable(accounts) }
  })
}

spec fn flasks_from(shipments: [Shipment], supplier: Int) -> Int {
  shipments.sum(shipment => if shipment.supplier == supplier { shipment.flasks } else { 0 })
}

// The flasks that a supplier has granted in a month, under the ration.
spec fn granted(account: Account, month: YearMonth) -> Int {
  if account.ration is some(ration) { ration.granted_in(month) } else { 0 }
}

pub fn Office.new(terms: [Supplier], scenario: Scenario) -> Office {
  claim result.scenario == scenario and result.accounts.size == terms.size
  claim every at, account in result.accounts {
    account.supplier == terms[at] and owed(account) == 0
  }

  claim every account in result.accounts {
    every month: YearMonth { granted(account, month) == 0 }
  }

  var on_the_way = List<Shipment>()
  for position, supplier in terms {
    for expected in supplier.on_order {
      on_the_way.push(Shipment {
        supplier: position,
        wanted: expected.flasks,
        flasks: expected.flasks,
        arrives: expected.arrives.day_number(),
        days_late: 0,
      })
    }
  }

  ration = scenario.flasks_per_month.map(limit => Ration(limit))
  Office { scenario, accounts: terms.map(supplier => Account { supplier, ration }), on_the_way }
}

// Places one of today's orders, unless it comes to no flasks. `in_flasks` is the usable liquid on
// campus, and `delays` has how late each supplier happens to be with what's ordered today.
pub fn Office.place(
  edit self,
  order: Order,
  today: Date,
  in_flasks: Amount,
  delays: [Days],
) -> Shipment? {
  spec before = old @accounts
  spec is_affected = scenarios.covers(old @scenario, order.supplier, today)
  spec is_rationed = is_affected and (old @scenario).flasks_per_month is not none

  // Ordering costs nothing, and changes nobody's terms.
  claim @scenario == old @scenario and @accounts.size == before.size
  claim every at, account in @accounts {
    account.supplier == before[at].supplier and owed(account) == owed(before[at])
  }

  // It goes to the supplier that it names, and asks for what the plan says. A top-up never counts
  // another supplier's overdue flasks.
  claim if result is some(sent) {
    expected = in_flasks.units + counted_on(old @on_the_way, before, sent.supplier, today)
    sent.supplier < before.size
      and before[sent.supplier].supplier.name == order.supplier
      and suppliers.asks_for(order, before[sent.supplier].supplier, expected, sent.wanted)
  } else {
    any at, account in before {
      expected = in_flasks.units + counted_on(old @on_the_way, before, at, today)
      account.supplier.name == order.supplier
        and suppliers.asks_for(order, account.supplier, expected, 0)
    }
  }

  // It takes that supplier's lead time and delay, and the scenario's too if that covers it.
  claim if result is some(sent) {
    sent.days_late == delays[sent.supplier] + if is_affected { @scenario.late_days } else { 0 }
      and sent.arrives
        == today.day_number() + before[sent.supplier].supplier.lead_days + sent.days_late
  }

  // Only a ration cuts it, and then to just what's left of that supplier's flasks for the month.
  claim if result is some(sent) {
    sent.flasks
      == if is_affected and @scenario.flasks_per_month is some(limit) {
        min(sent.wanted, limit - granted(before[sent.supplier], today.year_month()))
      } else {
        sent.wanted
      }
  }

  claim every at, account in @accounts {
    every month: YearMonth {
      counts = is_rationed and result?.supplier == at and month == today.year_month()
      granted(account, month)
        == granted(before[at], month) + if counts { result?.flasks else 0 } else { 0 }
    }
  }

  claim @on_the_way
    == if result is some(sent) and sent.flasks > 0 {
      old @on_the_way + [sent]
    } else {
      old @on_the_way
    }

  position = @accounts.find_where(account => account.supplier.name == order.supplier)
    else panic("a site's orders name its suppliers")

  // A supplier's own overdue flasks still count, or it would be sent the same order again.
  coming = @on_the_way.sum(each => {
    if each.is_overdue(today) and each.supplier != position { return 0 }
    @accounts[each.supplier].supplier.usable_per_flask() * each.flasks
  })

  edit account = @accounts[position]
  wanted = order.flasks_wanted(account.supplier, in_flasks + coming)
  if wanted == 0 { return none }

  var flasks = wanted, days_late: Int = delays[position]
  if @scenario.affects(order.supplier, today) {
    days_late += @scenario.late_days
    if edit account.ration is some(ration) { flasks = ration.grant(today.year_month(), wanted) }
  }

  shipment = Shipment {
    supplier: position,
    wanted,
    flasks,
    arrives: today.day_number() + account.supplier.lead_days + days_late,
    days_late,
  }

  if flasks > 0 { @on_the_way.push(shipment) }
  shipment
}

// Takes in the shipments that arrive today, and returns them. `recovered` is the share of a waiting
// flask's gas that reaches the bag.
pub fn Office.receive(
  edit self,
  today: Date,
  edit stock: Inventory,
  recovered: Percent,
) -> List<Shipment> {
  spec before = old @accounts
  claim result == (old @on_the_way).filter(shipment => shipment.arrives <= today.day_number())
  claim @on_the_way == (old @on_the_way).filter(shipment => shipment.arrives > today.day_number())

  // Each supplier is owed for just the deliveries and the whole flasks that came from it.
  claim @scenario == old @scenario and @accounts.size == before.size
  claim every at, account in @accounts {
    account.supplier == before[at].supplier
      and identical(account.ration, before[at].ration)
      and account.flask_days == before[at].flask_days
      and account.deliveries == before[at].deliveries + result.count(each => each.supplier == at)
      and account.flasks == before[at].flasks + flasks_from(result, at)
  }

  // The campus gets just those flasks, each marked with its own supplier and of that one's size.
  claim stock.flasks.size == (old stock).flasks.size + result.sum(each => each.flasks)
  claim every at in 0..before.size {
    stock.flasks_of(at) == (old stock).flasks_of(at) + flasks_from(result, at)
  }

  claim stock.delivered.units
    == (old stock).delivered.units + result.sum(each => each.contents(before))

  // A delivery never cuts the reserve.
  claim every days: Size {
    reserve.supply(stock.flasks, days) >= reserve.supply((old stock).flasks, days)
  }

  arrived = @on_the_way.filter(shipment => shipment.has_arrived(today))
  @on_the_way.retain(shipment => not shipment.has_arrived(today))
  for done, shipment in arrived {
    invariant every at in 0..before.size {
      stock.flasks_of(at) == (old stock).flasks_of(at) + flasks_from(arrived[..done], at)
    }

    edit account = @accounts[shipment.supplier]
    stock.receive(account.supplier.flask(shipment.supplier, recovered), shipment.flasks)
    account.deliveries += 1
    account.flasks += shipment.flasks
  }

  arrived
}

// Charges a day's rent for each supplier's flask that stays overnight.
pub fn Office.charge_rent(edit self, stock: Inventory) {
  spec before = old @accounts
  claim @scenario == old @scenario and @on_the_way == old @on_the_way
  claim @accounts.size == before.size
  claim every at, account in @accounts {
    identical(account, Account { ..before[at], flask_days: account.flask_days })
      and account.flask_days == before[at].flask_days + stock.flasks_of(at)
  }

  for flask in stock.flasks {
    if flask.supplier is some(position) { @accounts[position].flask_days += 1 }
  }
}

// What's owed for the flasks that have arrived.
pub fn Office.cost(self) -> Cents {
  claim result == @accounts.sum(account => owed(account))

  @accounts.sum(account => account.cost())
}
