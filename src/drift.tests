import ./samples { any_plan, drifting, is_near, on_standing_order }
import ./solver

fn after_a_round(model: Model, actions: [Action], shares: [F64]) -> List<F64> {
  var later = shares.map(share => share / 2.0)
  for id, share in shares {
    for (next, chance) in model.outcomes(id, actions[id]) { later[next] += share * chance / 2.0 }
  }

  later
}

// Takes 1,000 rounds, and then 500 both ways. Returns whether those could be skipped.
fn skips_exactly(model: Model, actions: [Action]) -> Bool {
  ids = model.ids()
  var shares = ids.map(id => F64(Int(id == 0))), sums = List.filled(ids.size, 0.0)
  for _ in 0..1000 { shares = after_a_round(model, actions, shares) }

  drift = Drift.of(model, actions, ids, shares, 64.0, 1_000_000_000) else return false
  for round in 0..500 {
    shares = after_a_round(model, actions, shares)
    if round >= 200 { sums = ids.map(id => sums[id] + shares[id]) }
  }

  expect every id, share in drift.shares_after(500) { is_near(share, shares[id], within: 1e-11) }
  expect every id, sum in drift.sum(200, 500) { is_near(sum, sums[id], within: 300e-11) }
  true
}

test "skipping rounds gives the same shares as taking them" (seed: u32) {
  model = Model.new(on_standing_order(seed))
  _ = skips_exactly(model, any_plan(model, seed))
}

test "rounds that wait for a freak week can be skipped" {
  model = Model.new(drifting())
  expect skips_exactly(model, solver.solve(model).actions)
}
