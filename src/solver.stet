// Finds the actions with the highest long-run profit per week, by relative value iteration.

import ./bounds
import ./model { Model }
import ./problem { Action, Pricing, to_float }

// Work is counted in outcomes weighed, which is `Model.outcome_count` for each round. This much
// takes several minutes.
pub const max_work = 200_000_000_000

// A review may take four times the rounds that the profit did, or this much work if that's more.
const review_work = 1_000_000_000

// Nearly every problem needs only a few, and the long-run profit is the best after any number.
const max_reviews = 20

pub data Policy {
  actions: List<Action>,  // For each of the model's stocks.
  rounds: Int,            // How many rounds it took for the profit to settle.
}

pub data Unsettled { rounds: Int }

// It fails rather than give a policy that isn't known to be the best.
pub fn solve(model: Model, work: Size = max_work) -> Policy {
  claim terminates
  claim if succeeds {
    result.actions.size == model.stocks.size and every at, stock in model.stocks {
      model.problem.cooler.has_room(stock, result.actions[at].order)
        and model.problem.keeps_standing_order(stock, result.actions[at].order)
    }
  }

  tolerance = tolerance_for(model)
  max_rounds = work / model.outcome_count()

  // The best long-run profit lies between the lowest and the highest gain, and so does that of the
  // actions that are best for these values.
  best = settle(
    model,
    max_rounds,
    (values, stock) => best_worth(model, values, stock),
    (low, high) => high - low <= tolerance,
    (so_far, passes) => {
      chosen = choose_all(model, so_far.values, tolerance)
      bounds.are_close(model, so_far.gains, chosen, so_far.gains, tolerance, passes)
    },
  ) else fail Unsettled { rounds: max_rounds }

  var actions = choose_all(model, best.values, tolerance)
  for _ in 0..max_reviews {
    if not review(model, edit actions, best) { break }
  }

  Policy { actions, rounds: best.rounds }
}

// With round demand levels, a few spare wedges can be carried forever. Selling them next week is
// then always as good as selling them now, so the best values can count on a sale that the chosen
// actions never make. This works out what the actions really earn, replaces each one that another
// clearly beats, and returns whether there were any.
fn review(model: Model, edit actions: [Action], best: Settled) -> Bool {
  proved require model.allows_all(actions)
  claim model.allows_all(actions)

  // The actions were chosen with one tolerance for settling and one for ties. A replacement only
  // raises its stock's gain, so the long-run profit stays above `low`, and within those two.
  allowance = 2.0 * tolerance_for(model)
  earned = settle(
    model,
    max(4 * best.rounds, review_work / model.outcome_count_of(actions)),
    (values, stock) => model.worth(values, stock, actions[stock]),
    (low, high) => max(high, best.highest_gain) - low <= allowance,
    (so_far, passes) => can_improve_safely(model, actions, best, so_far, allowance, passes),
  ) else return false

  improve(model, edit actions, earned)
}

// Whether the improved actions would still be close to the best from each stock. A one-time gain
// might lead into a poorer rhythm.
fn can_improve_safely(
  model: Model,
  actions: [Action],
  best: Settled,
  earned: Settled,
  allowance: F64,
  passes: Size,
) -> Bool {
  proved require model.allows_all(actions)

  var improved = copy actions
  _ = improve(model, edit improved, earned)
  highs = List.filled_by(actions.size, stock => max(earned.gains[stock], best.gains[stock]))
  bounds.are_close(model, highs, improved, earned.gains, allowance, passes)
}

// Replaces each action that another clearly beats, and returns whether there were any.
fn improve(model: Model, edit actions: [Action], earned: Settled) -> Bool {
  proved require model.allows_all(actions)
  claim model.allows_all(actions)

  // The values may be off by the tolerance for each week that they cover, which is two rounds.
  doubt = tolerance_for(model) * (1.0 + F64(earned.rounds) / 2.0)
  var is_changed = false
  for stock, edit action in actions {
    if model.worth(earned.values, stock, action) < best_worth(model, earned.values, stock) - doubt {
      action = choose(model, earned.values, stock, doubt / 2.0)
      is_changed = true
    }
  }

  is_changed
}

// Weekly profits this close count as the same. The rounds that it takes to tell two nearly equal
// plans apart grow with the ratio of the prices to this, so it can't be a fixed sum of money. Nor
// can it follow a price that hardly anybody pays, or it could be more than the whole profit.
fn tolerance_for(model: Model) -> F64 {
  problem = model.problem
  var takings = 0.0
  for pricing in Pricing.all {
    offer = problem.offer(pricing)
    sold = offer.demand.levels.sum(level => {
      level.chance() * F64(min(level.wedges, problem.cooler.capacity()))
    })

    takings = max(takings, sold * to_float(offer.price))
  }

  // A standing order is paid for even if nothing sells. The rounding in sums of that size would
  // keep the profit from ever settling any closer than this.
  wheels = problem.least_order(problem.cooler.wheels) * problem.cooler.shelf_life
  rounding = F64(wheels) * to_float(problem.wheel_cost) * 1e-14

  max(min(to_float(max(problem.full.price, problem.reduced.price)), takings) / 10_000.0, rounding)
}

data Settled {
  values: List<F64>,  // How much more each stock is worth than an empty cooler.
  gains: List<F64>,
  highest_gain: F64,
  rounds: Int,
}

// Looks further and further ahead. A stock's gain is what one more week would add to its value, and
// `is_settled` judges the lowest and the highest of those. In case they never meet,
// `is_each_settled` sometimes gets a number of passes to judge them stock by stock. Returns none if
// the rounds run out.
fn settle(
  model: Model,
  max_rounds: Int,
  worth_of: fn([F64], Size) -> F64,
  is_settled: fn(F64, F64) -> Bool,
  is_each_settled: fn(Settled, Size) -> Bool,
) -> Settled? {
  var values = List.filled(model.stocks.size, 0.0), gains = copy values
  var start = copy values, steps = 0
  for rounds in 1..=max_rounds {
    var low = F64.infinity(), high = -F64.infinity()
    for stock, edit gain in gains {
      gain = worth_of(values, stock) - values[stock]
      low = min(low, gain)
      high = max(high, gain)
    }

    if is_settled(low, high) { return Settled { values, gains, highest_gain: high, rounds } }
    if should_judge_each(model, rounds) {
      so_far = Settled { values, gains, highest_gain: high, rounds }
      if is_each_settled(so_far, rounds / 4) { return so_far }
    }

    // Full steps would swing forever when the best plan is a cycle, such as a wheel every other
    // week. So each stretch of rounds is pulled back toward its start, which averages the values
    // over it (Halpern's iteration). A stretch of one round is half a step.
    steps += 1
    pull = 1.0 / F64(steps + 1)
    for stock, edit value in values {
      stepped = value + gains[stock] - gains[0]
      value = stepped + pull * (start[stock] - stepped)
    }

    if steps >= stretch(rounds) { (start, steps) = (values, 0) }
  }

  none
}

// With no standing order she can always let the cooler empty, so every stock has the same best
// profit. Even with one, most problems soon settle that way, and a pass costs as much as a round.
fn should_judge_each(model: Model, rounds: Int) -> Bool {
  model.problem.standing_order > 0 and rounds >= 64 and rounds.is_power_of_two()
}

// Half steps suit most problems best, but take about 2n² rounds to even out a cycle of n weeks. A
// stretch that's as long as the cycle does that at once.
fn stretch(rounds: Int) -> Int {
  if rounds < 200 { 1 } else { rounds / 8 }
}

fn best_worth(model: Model, values: [F64], stock: Size) -> F64 {
  proved require stock < model.stocks.size

  var best = -F64.infinity()
  room = model.rooms[stock]
  for order in model.problem.least_order(room)..=room {
    for pricing in Pricing.all {
      best = max(best, model.worth(values, stock, Action { order, pricing }))
    }
  }

  best
}

fn choose_all(model: Model, values: [F64], margin: F64) -> List<Action> {
  List.filled_by(model.stocks.size, stock => choose(model, values, stock, margin))
}

// Among actions within the margin of the best, it takes the smallest order, and then the full
// price.
fn choose(model: Model, values: [F64], stock: Size, margin: F64) -> Action {
  proved require stock < model.stocks.size
  claim model.problem.cooler.has_room(model.stocks[stock], result.order)
  claim model.problem.keeps_standing_order(model.stocks[stock], result.order)

  good_enough = best_worth(model, values, stock) - margin
  room = model.rooms[stock]
  for order in model.problem.least_order(room)..=room {
    for pricing in Pricing.all {
      action = Action { order, pricing }
      if model.worth(values, stock, action) >= good_enough { return action }
    }
  }

  panic("the best action is good enough")
}
