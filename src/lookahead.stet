// What each stock is worth, as far as the solver has looked ahead, and the actions that this
// suggests.

import ./model { Model, StockId }
import ./problem { Action, Pricing, to_float }

// A round takes half a step, so that a cycle doesn't swing forever. This is part of the method, and
// can't be tuned.
pub const rounds_per_week = 2

// Rule: the tolerance is a wedge's price, or a week's takings, divided by this.
const tolerance_divisor = 10_000.0

// Rule: the tolerance is never less than this share of what a standing order costs.
const rounding_share = 1e-14

// Rule: in `improve`, a replacement may trail the best action by this share of the doubt. It has to
// be below 1 for the replacement to be a clear gain.
const replacement_margin = 0.5

// What she's taken to do each week: whatever is best by the values so far, or one given action for
// each stock.
pub type Plan = best | fixed([Action])

pub spec fn Plan.is_allowed(self, model: Model) -> Bool {
  if self is :fixed(actions) { model.allows_all(actions) }
}

pub fn Plan.work_per_round(self, model: Model) -> Int {
  match self {
    :best => model.outcome_count()
    :fixed(actions) => model.outcome_count_of(actions)
  }
}

pub data Lookahead {
  values: List<F64>,  // How much more each stock is worth than an empty cooler.
  gains: List<F64>,   // What one more week would add to each stock's value.
  lowest_gain: F64 = 0.0,
  highest_gain: F64 = 0.0,
  rounds: Int = 0,
  weeks: F64 = 0.0,  // About how far ahead the values look.
}

pub fn Lookahead.gap(self) -> F64 { @highest_gain - @lowest_gain }

// Works out the gains for the values as they stand.
pub fn Lookahead.take_round(edit self, model: Model, plan: Plan) {
  proved require plan.is_allowed(model)

  var low = F64.infinity(), high = -F64.infinity()
  for id in 0..model.stocks.size {
    worth = match plan {
      :best => best_worth(model, @values, id)
      :fixed(actions) => model.worth(@values, id, actions[id])
    }

    gain = worth - @values[id]
    @gains[id] = gain
    low = min(low, gain)
    high = max(high, gain)
  }

  (@lowest_gain, @highest_gain) = (low, high)
  @rounds += 1
}

pub fn best_worth(model: Model, values: [F64], id: StockId) -> F64 {
  proved require id < model.stocks.size

  var best = -F64.infinity()
  model.each_action(id, action => best = max(best, model.worth(values, id, action)))
  best
}

pub fn choose_all(model: Model, values: [F64], margin: F64) -> List<Action> {
  List.filled_by(model.stocks.size, id => choose(model, values, id, margin))
}

// Among actions within the margin of the best, it takes the one that she'd prefer.
pub fn choose(model: Model, values: [F64], id: StockId, margin: F64) -> Action {
  proved require id < model.stocks.size
  claim model.problem.cooler.has_room(model.stocks[id], result.order)
  claim model.problem.keeps_standing_order(model.stocks[id], result.order)

  good_enough = best_worth(model, values, id) - margin
  var chosen: Action? = none
  model.each_action(id, action => {
    if chosen is some(other) and other.is_preferred_to(action) { return }
    if model.worth(values, id, action) >= good_enough { chosen = action }
  })

  chosen else panic("the best action is good enough")
}

// Replaces each action that another clearly beats, and returns whether there were any.
pub fn improve(model: Model, edit actions: [Action], earned: Lookahead) -> Bool {
  proved require model.allows_all(actions)
  claim model.allows_all(actions)

  // The values may be off by the tolerance for each week that the rounds cover. A leap's weeks
  // don't count, since it goes much further than it needs to.
  doubt = tolerance_for(model) * (1.0 + F64(earned.rounds) / F64(rounds_per_week))
  var is_changed = false
  for id, edit action in actions {
    if model.worth(earned.values, id, action) < best_worth(model, earned.values, id) - doubt {
      action = choose(model, earned.values, id, doubt * replacement_margin)
      is_changed = true
    }
  }

  is_changed
}

// Weekly profits this close count as the same. The rounds that it takes to tell two nearly equal
// plans apart grow with the ratio of the prices to this, so it can't be a fixed sum of money. Nor
// can it follow a price that hardly anybody pays, or it could be more than the whole profit.
pub fn tolerance_for(model: Model) -> F64 {
  problem = model.problem
  var takings = 0.0
  for pricing in Pricing.all {
    offer = problem.offer(pricing)
    sold = offer.demand.levels.sum(level => {
      level.chance() * F64(min(level.wedges, problem.cooler.capacity()))
    })

    takings = max(takings, sold * to_float(offer.price))
  }

  // A standing order is paid for even if nothing sells. The rounding in sums of that size would
  // keep the profit from ever settling any closer than this.
  wheels = problem.least_order(problem.cooler.wheels) * problem.cooler.shelf_life
  rounding = F64(wheels) * to_float(problem.wheel_cost) * rounding_share

  price = to_float(max(problem.full.price, problem.reduced.price))
  max(min(price, takings) / tolerance_divisor, rounding)
}
