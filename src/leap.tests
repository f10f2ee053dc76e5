import ./samples { any_plan, brie, busy, is_near, on_standing_order, varied }

fn every_stock(model: Model) -> List<Size> { List.filled_by(model.stocks.size, at => Size(at)) }

test "a leap's total is its first week and the rest, unless it ends first" (seed: u32) {
  for problem in [varied(seed), on_standing_order(seed), busy(seed)] {
    model = Model.new(problem)
    (actions, stocks) = (any_plan(model, seed), every_stock(model).reversed())
    profits = stocks.map(stock => model.profit(stock, actions[stock]))
    scale = profits.sum(profit => profit.abs())
    for weeks in [0.5, 1000.0, 1e9] {
      leap = Leap.of(model, actions, stocks, weeks, 1_000_000_000) else panic("it's small")
      totals = leap.totals(profits).reversed()
      for stock, total in totals {
        expected = model.worth(totals, stock, actions[stock]) * weeks / (weeks + 1.0)
        expect is_near(total, expected, within: 1e-14 * weeks * scale)
      }
    }
  }
}

test "a leap is refused only when the work runs out" {
  model = Model.new(brie())
  (actions, stocks) = (any_plan(model, 0), every_stock(model))
  needed = Leap.of(model, actions, stocks, 52.0, 1_000_000)?.work else panic("it's small")
  expect Leap.of(model, actions, stocks, 52.0, needed) is not none
  expect Leap.of(model, actions, stocks, 52.0, needed - 1) is none
}
