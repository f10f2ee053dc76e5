import ./samples { any_plan, brie, busy, is_near, on_standing_order, varied }

test "a leap's total is its first week and the rest, unless it ends first" (seed: u32) {
  for problem in [varied(seed), on_standing_order(seed), busy(seed)] {
    model = Model.new(problem)
    (actions, ids) = (any_plan(model, seed), model.ids().reversed())
    profits = ids.map(id => model.profit(id, actions[id]))
    scale = profits.sum(profit => profit.abs())
    for weeks in [0.5, 1000.0, 1e9] {
      leap = Leap.of(model, actions, ids, weeks, 1_000_000_000) else panic("it's small")
      totals = leap.totals(profits).reversed()
      for id, total in totals {
        expected = model.worth(totals, id, actions[id]) * weeks / (weeks + 1.0)
        expect is_near(total, expected, within: 1e-14 * weeks * scale)
      }
    }
  }
}

test "a leap is refused only when the work runs out" {
  model = Model.new(brie())
  (actions, ids) = (any_plan(model, 0), model.ids())
  needed = Leap.of(model, actions, ids, 52.0, 1_000_000)?.work else panic("it's small")
  expect Leap.of(model, actions, ids, 52.0, needed) is not none
  expect Leap.of(model, actions, ids, 52.0, needed - 1) is none
}
