import ./cooler { Cooler }
import ./plain { Stall }
import ./problem { Cents, Problem }
import ./samples { Small, brie, busy, is_near, offer, ordered_ahead, varied, with_lead_time }
import ./stock { Stock }

fn actions_for(problem: Problem) -> Map<Stock, Action> {
  model = Model.new(problem) catch _ { panic("a test's problem is small") }
  actions = solve(model).actions
  Map.of_pairs(List.filled_by(actions.size, at => (model.stocks[at], actions[at])))
}

fn at_full_price(order: Size) -> Action { Action { order, pricing: :full } }

test "with a one-week shelf life, a wheel is bought if it's likely enough to sell" {
  // A second wheel costs 28, and earns 56 in the weeks when it sells.
  cooler = Cooler { wheels: 3, wedges_per_wheel: 8, shelf_life: 1 }
  problem = Problem { ..brie(), cooler, reduced: offer(1, "24:100") }
  expect actions_for(Problem { ..problem, full: offer(7, "8:49,16:51") }).get([])
    == at_full_price(2)
  expect actions_for(Problem { ..problem, full: offer(7, "8:51,16:49") }).get([])
    == at_full_price(1)

  // In a tie, she orders less.
  expect actions_for(Problem { ..problem, full: offer(7, "8:50,16:50") }).get([])
    == at_full_price(1)
}

// What she has now will be gone when the order comes, so it has no bearing on it.
test "with a one-week shelf life, the order is the same whatever the lead time and the wheels due" {
  cooler = Cooler { wheels: 3, wedges_per_wheel: 8, shelf_life: 1, lead_time: each(1..=4) }
  (odds, order) = each(("8:49,16:51", 2), ("8:51,16:49", 1), ("8:50,16:50", 1))
  problem = Problem { ..brie(), cooler, full: offer(7, odds), reduced: offer(1, "24:100") }
  expect actions_for(problem).all((_, action) => action == at_full_price(order))
}

test "a plan that repeats every other week settles" {
  actions = actions_for(Problem { ..brie(), full: offer(7, "4:100"), reduced: offer(1, "8:100") })
  expect actions.get([0]) == at_full_price(1)
  expect actions.get([4]) == at_full_price(0)
}

// Half steps alone took 48,797 rounds. The best plan sells every wedge at the full price.
test "a plan that repeats every 160 weeks settles in a few of its cycles" {
  cooler = Cooler { wheels: 2, wedges_per_wheel: 160, shelf_life: 2 }
  (full, reduced) = (offer(7, "159:100"), offer(5, "160:100"))
  policy = solve(Model.new(Problem { cooler, wheel_cost: 480, full, reduced }))
  expect policy.rounds < 10 * 160
  expect policy.actions[..159].all(action => action == at_full_price(1))
  expect policy.actions[159] == at_full_price(0)
}

test "the solver gives up only when the work runs out" {
  model = Model.new(brie())
  policy = solve(model)
  needed = policy.rounds * model.outcome_count()
  expect solve(model, needed) == policy
  expect solve(model, needed - 1) fails Unsettled { .. }
}

test "a glut in its last week is marked down" {
  expect actions_for(brie()).get([20]) == Action { order: 0, pricing: :reduced }
}

// A usual week takes in 28, and leaves the 3 wedges spare. One markdown takes in 35.
test "spare wedges are sold now, though next week would do as well" {
  cooler = Cooler { wheels: 2, wedges_per_wheel: 4, shelf_life: 2 }
  problem = Problem { cooler, wheel_cost: 12, full: offer(7, "4:100"), reduced: offer(5, "7:100") }
  expect actions_for(problem).get([0]) == at_full_price(1)
  expect actions_for(problem).get([3]) == Action { order: 1, pricing: :reduced }
}

// Customers take whole wheels' worth, so the 5 odd wedges only ever sell in a week that runs short.
test "spare wedges are sold however large the cooler is" {
  cooler = Cooler { wheels: each(8, 249), wedges_per_wheel: 8, shelf_life: 2 }
  full = offer(7, "24:1,32:98,40:1")
  reduced = offer(5, "22:10,23:10,24:10,25:10,26:10,27:10,28:10,29:10,30:10,31:10")
  expect actions_for(Problem { cooler, wheel_cost: 28, full, reduced }).get([5]) == at_full_price(3)
}

test "cheese that costs more than it sells for is never ordered" {
  expect actions_for(Problem { ..brie(), wheel_cost: 57 }).all((_, action) => action.order == 0)
}

test "a standing order is kept even at a loss, as far as it fits" {
  actions = actions_for(Problem { ..brie(), wheel_cost: 570, standing_order: 1 })
  expect actions.all((stock, action) => action.order == if stock[0] <= 16 { 1 } else { 0 })
}

test "a standing order of the whole cooler or more just fills it" {
  problem = Problem { ..brie(), standing_order: each(3, 4, 1_000_000) }
  expect actions_for(problem).all((stock, action) => action.order == 3 - stock[0].ceil_div(8))
}

test "when nothing costs or earns anything, nothing is ordered or marked down" {
  problem = Problem { ..brie(), wheel_cost: 0, full: offer(0, "4:100"), reduced: offer(0, "8:100") }
  expect actions_for(problem).all((_, action) => action == at_full_price(0))
}

test "a standing order settles even if the cheese takes in nothing" {
  cooler = Cooler { wheels: each(1, 2, 5), wedges_per_wheel: 7, shelf_life: 4 }
  (full, reduced) = (offer(14, "0:100"), offer(12, "0:100"))
  model = Model.new(Problem { cooler, wheel_cost: 7.08, full, reduced, standing_order: 1 })
  policy = solve(model, 1000 * model.outcome_count())
  expect policy.actions == model.rooms.map(room => at_full_price(min(room, 1)))
}

test "the actions don't depend on the currency" {
  costly = Problem {
    ..brie(),
    wheel_cost: 840_000_000,
    full: offer(210_000_000, "4:25,9:50,14:25"),
    reduced: offer(150_000_000, "10:25,15:50,20:25"),
  }

  expect actions_for(costly) == actions_for(brie())
}

test "nearly equal plans settle quickly in a currency with large numbers" {
  cooler = Cooler { wheels: 6, wedges_per_wheel: 10, shelf_life: 5 }
  (full_odds, reduced_odds) = ("10:10,20:20,30:40,40:20,50:10", "14:100")
  for unit in [Cents.units(1), Cents.units(1000)] {
    problem = Problem {
      cooler,
      wheel_cost: unit * 2800,
      full: offer(unit * 700, full_odds),
      reduced: offer(unit * 420, reduced_odds),
    }

    expect solve(Model.new(problem)).rounds < 20_000
  }
}

// A round of the largest problem takes a few milliseconds, with a usual number of levels.
test "the profit settles in 3,000 rounds, however many weeks it takes to tell plans apart" (
  seed: u32,
) {
  for problem in [busy(seed), ordered_ahead(seed), varied(seed)] {
    expect solve(Model.new(problem)).rounds <= 3000
  }
}

test "no plan earns more than the policy" (small: Small) { expect_best_policy(small.problem()) }

test "no plan earns more than the policy when an order takes a week" (small: Small) {
  expect_best_policy(with_lead_time(small.problem(), 1))
}

type FewWheels = Int where 1 <= it <= 3

test "no plan that keeps to a standing order earns more than the policy" (
  small: Small,
  standing_order: FewWheels,
) {
  expect_best_policy(Problem { ..small.problem(), standing_order })
}

fn expect_best_policy(problem: Problem) {
  stall = Stall.new(problem)
  actions = actions_for(problem)
  best = stall.best_average((_, _) => true, (_, week) => week.profit)
  earned =
    stall.best_average((stock, action) => actions.get(stock) == action, (_, week) => week.profit)

  // The solver allows a ten-thousandth of the price for settling, and as much again for ties.
  expect is_near(earned, best, within: 2.0 * 5.0 / 10_000.0)
}
