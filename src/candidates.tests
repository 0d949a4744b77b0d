import ./samples { day }
import ./suppliers { Order }

const weekly = Order { ..samples.order(day(0), 1), every_days: 7 }

// The second of its three orders has no lists.
const varied_plan = Plan {
  name: "p",
  stagger_days: 9,
  vary: PlanLists { stagger_days: [0, 3] },
  orders: [
    Order { ..weekly, vary: OrderLists { flasks: [3, 2], every_days: [5, 6], first: [day(4)] } },
    weekly,
    Order { ..weekly, flasks: none, top_up_to: 50, vary: OrderLists { top_up_to: [8, 8, 62.5] } },
  ],
}

test "candidate 0 is the plan as written, even if the lists lack its values" {
  expect Candidates(varied_plan).get(0) == Candidate {
    plan: Plan {
      name: "p #0",
      stagger_days: 9,
      orders: [weekly, weekly, Order { ..weekly, flasks: none, top_up_to: 50 }],
    },
    settings: [
      :stagger_days(9),
      :first(0, day(0)),
      :every_days(0, 7),
      :flasks(0, 1),
      :top_up_to(2, 50),
    ],
  }
}

test "the rest are every combination, even repeats, and the last list changes fastest" {
  candidates = Candidates(varied_plan)
  targets: List<Volume> = [8, 8, 62.5]
  var number = 0
  for stagger_days in [0, 3] {
    for every_days in [5, 6] {
      for flasks in [3, 2] {
        for top_up_to in targets {
          number += 1
          expect candidates.get(number).plan == Plan {
            name: "p #{number}",
            stagger_days,
            orders: [
              Order { ..weekly, first: day(4), every_days, flasks },
              weekly,
              Order { ..weekly, flasks: none, top_up_to },
            ],
          }
        }
      }
    }
  }

  expect candidates.combinations() == 24
  expect candidates.get(25) fails Invalid { .. }
}

test "a plan with no lists has only candidate 0" {
  candidates = Candidates(Plan { name: "p", orders: [weekly] })
  expect candidates.get(0).plan == Plan { name: "p #0", orders: [weekly] }
  expect candidates.get(1) fails Invalid { .. }
}

test "a candidate can be found among more combinations than can be counted" {
  either = Order { ..weekly, vary: OrderLists { flasks: [1, 2] } }
  candidates = Candidates(Plan { name: "p", orders: List.filled(64, either) })
  expect candidates.combinations() is none
  expect candidates.get(Int.max_value()).plan.orders.map(order => order.flasks else 0)
    == [1] + List.filled(62, 2) + [1]
}

test "a setting is labelled by its order's place in the plan, and its value has no commas" {
  settings: List<Setting> = [
    :stagger_days(1200),
    :first(0, day(0)),
    :every_days(0, 1000),
    :flasks(1, 1000),
    :top_up_to(2, 1000),
    :top_up_to(3, 62.5),
    :top_up_to(4, 0),
  ]
  expect settings.map(setting => "{setting.label()}: {setting.value()}") == [
    "stagger_days: 1200",
    "order 1 first: 2027-01-01",
    "order 1 every_days: 1000",
    "order 2 flasks: 1000",
    "order 3 top_up_to: 1000",
    "order 4 top_up_to: 62.5",
    "order 5 top_up_to: 0",
  ]
}
