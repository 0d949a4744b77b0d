// The purchasing office's books for one run: what it ordered, what's on the way and what it owes.
import time { Date }
import ./inventory { Inventory }
import ./scenarios { Ration, Scenario }
import ./suppliers { FlaskCount, Order, Supplier }
import ./units { Amount, Cents, Days, Litres, Percent }

// Dealings with one supplier.
type Account {
  supplier: Supplier,
  ration: Ration?,
  deliveries: Size = 0,
  flasks: Size = 0,
  flask_days: Size = 0,
}

fn Account.cost(self) -> Cents {
  units.cost_of(@supplier.flask_litres, @supplier.price_per_litre) * @flasks
    + i128(@supplier.delivery_fee.units) * @deliveries
    + i128(@supplier.rent_per_flask_day.units) * @flask_days
}

pub data Shipment {
  supplier: Size,  // Its position among the suppliers.
  wanted: FlaskCount,
  flasks: FlaskCount,  // Fewer than were wanted, if they're rationed.
  arrives: Int,        // A day number, since it may be past the last date there is.
  days_late: Size,
}

fn Shipment.has_arrived(self, today: Date) -> Bool { today.day_number() >= @arrives }

pub type Office { scenario: Scenario, accounts: List<Account>, on_the_way: List<Shipment> }

pub fn Office.new(terms: [Supplier], scenario: Scenario) -> Office {
  var on_the_way = List<Shipment>()
  for position, supplier in terms {
    for expected in supplier.on_order {
      on_the_way.push(Shipment {
        supplier: position,
        wanted: expected.flasks,
        flasks: expected.flasks,
        arrives: expected.arrives.day_number(),
        days_late: 0,
      })
    }
  }

  ration = scenario.flasks_per_month.map(limit => Ration(limit))
  Office { scenario, accounts: terms.map(supplier => Account { supplier, ration }), on_the_way }
}

// Places one of today's orders, unless it comes to no flasks. `in_flasks` is the usable liquid on
// campus, and `delays` has how late each supplier happens to be with what's ordered today.
pub fn Office.place(
  edit self,
  order: Order,
  today: Date,
  in_flasks: Amount,
  delays: [Days],
) -> Shipment? {
  position = @accounts.find_where(account => account.supplier.name == order.supplier)
    else panic("a site's orders name its suppliers")
  coming =
    @on_the_way.sum(each => @accounts[each.supplier].supplier.usable_per_flask() * each.flasks)
  edit account = @accounts[position]
  wanted = order.flasks_wanted(account.supplier, in_flasks + coming)
  if wanted == 0 { return none }

  var flasks = wanted, days_late: Int = delays[position]
  if @scenario.affects(order.supplier, today) {
    days_late += @scenario.late_days
    if edit account.ration is some(ration) { flasks = ration.grant(today.year_month(), wanted) }
  }

  shipment = Shipment {
    supplier: position,
    wanted,
    flasks,
    arrives: today.day_number() + account.supplier.lead_days + days_late,
    days_late,
  }

  if flasks > 0 { @on_the_way.push(shipment) }
  shipment
}

// Takes in the shipments that arrive today, and returns them. `recovered` is the share of a waiting
// flask's gas that reaches the bag.
pub fn Office.receive(
  edit self,
  today: Date,
  edit stock: Inventory,
  recovered: Percent,
) -> List<Shipment> {
  arrived = @on_the_way.filter(shipment => shipment.has_arrived(today))
  @on_the_way.retain(shipment => not shipment.has_arrived(today))
  for shipment in arrived {
    edit account = @accounts[shipment.supplier]
    stock.receive(account.supplier.flask(shipment.supplier, recovered), shipment.flasks)
    account.deliveries += 1
    account.flasks += shipment.flasks
  }

  arrived
}

// Charges a day's rent for each supplier's flask that stays overnight.
pub fn Office.charge_rent(edit self, stock: Inventory) {
  for flask in stock.flasks {
    if flask.supplier is some(position) { @accounts[position].flask_days += 1 }
  }
}

// What's owed for the flasks that have arrived.
pub fn Office.cost(self) -> Cents { @accounts.sum(account => account.cost()) }
