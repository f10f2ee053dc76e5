import ./plain { Outcome, Stall }
import ./problem { Problem }
import ./samples { Small, brie, drifting, is_near, offer }
import ./solver

test "a wheel every other week, of which two wedges expire" {
  model = Model.new(Problem { ..brie(), full: offer(7, "3:100"), reduced: offer(1, "8:100") })
  outlook = long_run(model, solver.solve(model).actions)
  expect is_near(outlook.wheels, 0.5)
  expect is_near(outlook.week.sold, 3.0)
  expect is_near(outlook.week.wasted, 1.0)
  expect is_near(outlook.week.profit, 3.0 * 7.0 - 0.5 * 28.0)
  expect outlook.week.sellout == 0.0
  expect outlook.markdown == 0.0
  expect outlook.years_averaged is none
}

test "averages that hang on a freak run of weeks are taken over a thousand years" {
  model = Model.new(drifting())
  outlook = long_run(model, solver.solve(model).actions)
  expect outlook.years_averaged == 1000
  expect is_near(outlook.week.profit, 3.0 * 6.0 - 0.5 * 12.0, within: 0.001)
}

test "the averages are those of following the policy wedge by wedge" (small: Small) {
  expect_plain_averages(small)
}

test "averages that take thousands of weeks to settle" {
  expect_plain_averages(Small {
    wheels: 2,
    wedges_per_wheel: 4,
    shelf_life: 4,
    wheel_cost: 2,
    markdown: 4,
    full_weeks: [1, 0, 1, 1],
    reduced_weeks: [0, 5, 6, 8],
  })

  expect_plain_averages(Small {
    wheels: 2,
    wedges_per_wheel: 4,
    shelf_life: 4,
    wheel_cost: 8,
    markdown: 1,
    full_weeks: [3, 1, 3, 3],
    reduced_weeks: [5, 0, 6, 1],
  })
}

fn expect_plain_averages(small: Small) {
  model = Model.new(small.problem())
  actions = solver.solve(model).actions
  outlook = long_run(model, actions)
  stall = Stall.new(small.problem())

  expect agrees(outlook.week.profit, stall, model, actions, (_, week) => week.profit)
  expect agrees(outlook.week.sold, stall, model, actions, (_, week) => F64(week.sold))
  expect agrees(outlook.week.wasted, stall, model, actions, (_, week) => F64(week.wasted))
  expect agrees(outlook.week.sellout, stall, model, actions, (_, week) => F64(Int(week.missed > 0)))
  expect agrees(outlook.wheels, stall, model, actions, (action, _) => F64(action.order))
  expect agrees(
    outlook.markdown,
    stall,
    model,
    actions,
    (action, _) => F64(Int(action.pricing is :reduced)),
  )

  // All that's bought is sold or thrown out in the end.
  bought = outlook.wheels * F64(small.wedges_per_wheel)
  expect is_near(bought, outlook.week.sold + outlook.week.wasted, within: 1e-6)
}

fn agrees(
  average: F64,
  stall: Stall,
  model: Model,
  actions: [Action],
  measure: fn(Action, Outcome) -> F64,
) -> Bool {
  followed = stall.best_average((stock, action) => {
    model.stocks.find(stock) is some(at) and actions[at] == action
  }, measure)

  is_near(average, followed, within: 1e-6)
}
