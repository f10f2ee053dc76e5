// Bounds on the long-run profit, for each stock that she might start with.
//
// A standing order can keep the cooler so full that its deliveries are stuck in a rhythm, such as
// 2, 0, 2, 0 or 1, 1, 1, 1. Each rhythm has its own profit, so the solver's gains never all meet.
// But the profit from a stock depends only on the gains of the stocks that it can lead to.

import ./model { Model, StockId }
import ./problem { Action }

// Tuning: the allowance is split into this many steps, times the square root of the passes.
const step_scale = 2.0

// Whether it can show that from every stock, the actions earn within the allowance of the best
// plan. `best_gains` are from a round in which no action gains more, and `own_gains` from one in
// which these actions gain no less. It goes through the stocks at most `passes` times for each.
pub fn are_close(
  model: Model,
  best_gains: [F64],
  actions: [Action],
  own_gains: [F64],
  allowance: F64,
  passes: Size,
) -> Bool {
  proved require model.allows_all(actions)

  // A bound is rounded outward to whole steps, or a rare week could keep it creeping for ever. More
  // passes afford finer steps.
  steps = step_scale * F64(passes).sqrt()
  step = allowance / steps

  // No plan can expect a ceiling to rise, and no week gains more than its ceiling.
  ceilings = lift(model, none, best_gains.map(gain => gain / step), steps, passes) else return false

  // In the same way, these actions can't lose more than this.
  losses =
    lift(model, actions, own_gains.map(gain => -gain / step), steps, passes) else return false

  every id, ceiling in ceilings { ceiling + losses[id] <= steps }
}

// Raises each stock's level to a whole number that isn't expected to rise in a week of this plan,
// or of any plan if it's none. It gives up if one goes up by over `max_lift`, or the passes run
// out.
fn lift(model: Model, plan: [Action]?, start: [F64], max_lift: F64, passes: Size) -> List<F64>? {
  proved require if plan is some(actions) { model.allows_all(actions) }

  var levels = start.map(level => level.ceil())
  for _ in 0..passes {
    var is_steady = true
    for id in 0..model.stocks.size {
      expected = if plan is some(actions) {
        rise(model, levels, id, actions[id])
      } else {
        highest_rise(model, levels, id)
      }

      if expected <= 0.0 { continue }
      is_steady = false
      levels[id] += expected.ceil()
      if levels[id] - start[id] > max_lift { return none }
    }

    if is_steady { return levels }
  }

  none
}

// Returns how much higher next week's stock's level is than this one's, on average.
fn rise(model: Model, levels: [F64], id: StockId, action: Action) -> F64 {
  proved require model.allows(id, action)

  var total = 0.0
  model.each_outcome(id, action, (next, chance) => {
    total += chance * (levels[next] - levels[id])
  })

  total
}

fn highest_rise(model: Model, levels: [F64], id: StockId) -> F64 {
  proved require id < model.stocks.size

  var highest = -F64.infinity()
  model.each_action(id, action => highest = max(highest, rise(model, levels, id, action)))
  highest
}
