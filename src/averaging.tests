import ./samples { drifting, is_near }
import ./solver

test "skipped rounds count toward the averages only after the warming up" {
  model = Model.new(drifting())
  actions = solver.solve(model).actions
  reached = model.reached(actions, [0])

  // The warming up ends before, during or after the skipped rounds.
  var stepping = Averaging(model, period: each(800, 1000, 1200, 1500, 2000))
  for _ in 0..1000 { _ = stepping.take_round(model, actions, reached) }

  var skipping = copy stepping
  skipping.try_to_skip(model, actions, reached, 500, budget: 1_000_000)
  for _ in 0..500 { _ = stepping.take_round(model, actions, reached) }

  expect skipping.rounds == stepping.rounds
  expect every id, share in stepping.shares { is_near(share, skipping.shares[id], within: 1e-11) }
  expect every id, mean in stepping.averages { is_near(mean, skipping.averages[id], within: 1e-11) }
}
