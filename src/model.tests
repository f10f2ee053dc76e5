import ./plain { Stall }
import ./samples { brie, offer, on_standing_order, ordered_ahead, with_lead_time }

fn outcomes(model: Model, stock: Stock, action: Action) -> List<(Stock, F64)> {
  at = model.stocks.find(stock) else panic("the cooler can hold it")
  model.outcomes(at, action).map(((next, chance)) => (model.stocks[next], chance))
}

test "the tables say what a week earns and leaves" {
  model = Model.new(brie())
  expect model.stocks[6] == [6]
  expect model.profit(6, Action { order: 1, pricing: :full }) == 35.0
  expect model.profit(6, Action { order: 1, pricing: :reduced }) == 37.0
  expect outcomes(model, [6], Action { order: 1, pricing: :full })
    == [([8], 0.25), ([5], 0.5), ([0], 0.25)]
  expect outcomes(model, [6], Action { order: 2, pricing: :reduced })
    == [([12], 0.25), ([7], 0.5), ([2], 0.25)]
}

test "with a lead time, the stocks, orders and weeks are those of the plain model" (seed: u32) {
  model = Model.new(ordered_ahead(seed))
  stall = Stall.new(model.problem, has_surprises: true)
  stocks = stall.stocks()
  expect model.stocks == stocks.sorted()

  for at, stock in stocks {
    room = model.problem.cooler.room(stock)
    expect stall.outcomes_of(at, Action { order: room + 1, pricing: :full }) is none
    for order in 0..=room {
      for pricing in Pricing.all {
        action = Action { order, pricing }
        weeks = stall.outcomes_of(at, action) else panic("the order doesn't fit")
        expect outcomes(model, stock, action) == weeks.map(week => (stocks[week.next], week.chance))
      }
    }
  }
}

test "a stock's actions are those that the plain model allows, once each" (seed: u32) {
  model = Model.new(on_standing_order(seed))
  stall = Stall.new(model.problem, has_surprises: true)
  for at, stock in stall.stocks() {
    id = model.stocks.find(stock) else panic("the cooler can hold it")
    var actions = List<Action>()
    model.each_action(id, action => actions.push(action))

    for order in 0..=model.problem.cooler.wheels + 1 {
      for pricing in Pricing.all {
        action = Action { order, pricing }
        is_allowed = stall.outcomes_of(at, action) is not none
        expect actions.count(listed => listed == action) == Int(is_allowed)
      }
    }
  }
}

fn with_cooler(wheels: Int, shelf_life: Int) -> Problem {
  cooler = Cooler { wheels, wedges_per_wheel: 8, shelf_life }
  Problem { cooler, wheel_cost: 28, full: offer(7, "4:100"), reduced: offer(5, "9:100") }
}

test "a problem at the limit is accepted, and one state more is refused" {
  expect Model.new(with_cooler(249_999, 1)).stocks.size == 1
  expect Model.new(with_cooler(250_000, 1)) fails TooManyStates { count: some(250_001) }
}

// With a one-week shelf life, any order goes with any delivery, so 499 wheels make 500 * 500
// states.
test "the limit is the same with a lead time" {
  expect Model.new(with_lead_time(with_cooler(499, 1), 1)).stocks.size == 500
  expect Model.new(with_lead_time(with_cooler(500, 1), 1)) fails TooManyStates { count: none }
}

test "a problem that's too large to count is refused" {
  problem = with_lead_time(with_cooler(1_000_000, 52), each(0..=4))
  expect Model.new(problem) fails TooManyStates { count: none }
}
