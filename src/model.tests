import ./samples { brie, offer }

fn outcomes(model: Model, stock: Stock, action: Action) -> List<(Stock, F64)> {
  at = model.stocks.find(stock) else panic("the cooler can hold it")
  model.outcomes(at, action).map(((next, chance)) => (model.stocks[next], chance))
}

test "the tables say what a week earns and leaves" {
  model = Model.new(brie())
  expect model.stocks[6] == [6]
  expect model.profit(6, Action { order: 1, pricing: :full }) == 35.0
  expect model.profit(6, Action { order: 1, pricing: :reduced }) == 37.0
  expect outcomes(model, [6], Action { order: 1, pricing: :full })
    == [([8], 0.25), ([5], 0.5), ([0], 0.25)]
  expect outcomes(model, [6], Action { order: 2, pricing: :reduced })
    == [([12], 0.25), ([7], 0.5), ([2], 0.25)]
}

fn with_cooler(wheels: Int, shelf_life: Int) -> Problem {
  cooler = Cooler { wheels, wedges_per_wheel: 8, shelf_life }
  Problem { cooler, wheel_cost: 28, full: offer(7, "4:100"), reduced: offer(5, "9:100") }
}

test "a problem at the limit is accepted, and one state more is refused" {
  expect Model.new(with_cooler(249_999, 1)).stocks.size == 1
  expect Model.new(with_cooler(250_000, 1)) fails TooManyStates { count: some(250_001) }
}

test "a problem that's too large to count is refused" {
  expect Model.new(with_cooler(1_000_000, 52)) fails TooManyStates { count: none }
}
