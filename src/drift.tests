import ./samples { any_plan, drifting, is_near, on_standing_order }
import ./solver

fn after_a_round(model: Model, actions: [Action], shares: [F64]) -> List<F64> {
  var later = shares.map(share => share / 2.0)
  for stock, share in shares {
    for (next, chance) in model.outcomes(stock, actions[stock]) {
      later[next] += share * chance / 2.0
    }
  }

  later
}

// Takes 1,000 rounds, and then 500 both ways. Returns whether those could be skipped.
fn skips_exactly(model: Model, actions: [Action]) -> Bool {
  stocks = List.filled_by(actions.size, stock => Size(stock))
  var shares = stocks.map(stock => F64(Int(stock == 0))), sums = List.filled(stocks.size, 0.0)
  for _ in 0..1000 { shares = after_a_round(model, actions, shares) }

  drift = Drift.of(model, actions, stocks, shares, 64.0, 1_000_000_000) else return false
  for round in 0..500 {
    shares = after_a_round(model, actions, shares)
    if round >= 200 { sums = stocks.map(stock => sums[stock] + shares[stock]) }
  }

  expect every stock, share in drift.sum(499, 500) { is_near(share, shares[stock], within: 1e-11) }
  expect every stock, sum in drift.sum(200, 500) { is_near(sum, sums[stock], within: 300e-11) }
  true
}

test "skipping rounds gives the same shares as taking them" (seed: u32) {
  model = Model.new(on_standing_order(seed))
  _ = skips_exactly(model, any_plan(model, seed))
}

test "rounds that wait for a freak week can be skipped" {
  model = Model.new(drifting())
  expect skips_exactly(model, solver.solve(model).actions)
}
