// Works out what each stock is worth, by looking further and further ahead.

import ./model { Model }
import ./problem { Action, Pricing, to_float }

pub data Lookahead {
  values: List<F64>,  // How much more each stock is worth than an empty cooler.
  gains: List<F64>,   // What one more week would add to each stock's value.
  lowest_gain: F64 = 0.0,
  highest_gain: F64 = 0.0,
  rounds: Int = 0,
  weeks: F64 = 0.0,  // About how far ahead the values look.
}

pub fn Lookahead.gap(self) -> F64 { @highest_gain - @lowest_gain }

// Values the stocks under this plan, or under the best one if it's none. After each round,
// `is_settled` judges the lowest and the highest gain. In case those never meet, `is_each_settled`
// sometimes gets a number of passes to judge the gains stock by stock. Returns none if the rounds
// run out.
pub fn settle(
  model: Model,
  plan: [Action]?,
  max_rounds: Int,
  is_settled: fn(Lookahead) -> Bool,
  is_each_settled: fn(Lookahead, Size) -> Bool,
) -> Lookahead? {
  proved require if plan is some(actions) { model.allows_all(actions) }

  var start = List.filled(model.stocks.size, 0.0), steps = 0
  var ahead = Lookahead { values: start, gains: start }
  for rounds in 1..=max_rounds {
    ahead.take_round(model, plan)
    ahead.weeks += 0.5
    if is_settled(ahead) { return ahead }
    if rounds >= 64 and rounds.is_power_of_two() {
      if can_get_stuck(model) and is_each_settled(ahead, rounds / 4) { return ahead }
    }

    // Full steps would swing forever when the best plan is a cycle, such as a wheel every other
    // week. So each stretch of rounds is pulled back toward its start, which averages the values
    // over it (Halpern's iteration). A stretch of one round is half a step.
    steps += 1
    pull = 1.0 / F64(steps + 1)
    for stock, edit value in ahead.values {
      stepped = value + ahead.gains[stock] - ahead.gains[0]
      value = stepped + pull * (start[stock] - stepped)
    }

    if steps >= stretch(rounds) { (start, steps) = (ahead.values, 0) }
  }

  none
}

// With no standing order she can always let the cooler empty, so every stock has the same best
// profit. Even with one, most problems soon settle that way, and a pass costs as much as a round.
fn can_get_stuck(model: Model) -> Bool { model.problem.standing_order > 0 }

// Half steps suit most problems best, but take about 2n² rounds to even out a cycle of n weeks. A
// stretch that's as long as the cycle does that at once.
fn stretch(rounds: Int) -> Int {
  if rounds < 200 { 1 } else { rounds / 8 }
}

// Works out the gains for the values as they stand.
fn Lookahead.take_round(edit self, model: Model, plan: [Action]?) {
  proved require if plan is some(actions) { model.allows_all(actions) }

  var low = F64.infinity(), high = -F64.infinity()
  for stock in 0..model.stocks.size {
    worth = if plan is some(actions) {
      model.worth(@values, stock, actions[stock])
    } else {
      best_worth(model, @values, stock)
    }

    gain = worth - @values[stock]
    @gains[stock] = gain
    low = min(low, gain)
    high = max(high, gain)
  }

  (@lowest_gain, @highest_gain) = (low, high)
  @rounds += 1
}

pub fn best_worth(model: Model, values: [F64], stock: Size) -> F64 {
  proved require stock < model.stocks.size

  var best = -F64.infinity()
  room = model.rooms[stock]
  for order in model.problem.least_order(room)..=room {
    for pricing in Pricing.all {
      best = max(best, model.worth(values, stock, Action { order, pricing }))
    }
  }

  best
}

pub fn choose_all(model: Model, values: [F64], margin: F64) -> List<Action> {
  List.filled_by(model.stocks.size, stock => choose(model, values, stock, margin))
}

// Among actions within the margin of the best, it takes the smallest order, and then the full
// price.
pub fn choose(model: Model, values: [F64], stock: Size, margin: F64) -> Action {
  proved require stock < model.stocks.size
  claim model.problem.cooler.has_room(model.stocks[stock], result.order)
  claim model.problem.keeps_standing_order(model.stocks[stock], result.order)

  good_enough = best_worth(model, values, stock) - margin
  room = model.rooms[stock]
  for order in model.problem.least_order(room)..=room {
    for pricing in Pricing.all {
      action = Action { order, pricing }
      if model.worth(values, stock, action) >= good_enough { return action }
    }
  }

  panic("the best action is good enough")
}

// Weekly profits this close count as the same. The rounds that it takes to tell two nearly equal
// plans apart grow with the ratio of the prices to this, so it can't be a fixed sum of money. Nor
// can it follow a price that hardly anybody pays, or it could be more than the whole profit.
pub fn tolerance_for(model: Model) -> F64 {
  problem = model.problem
  var takings = 0.0
  for pricing in Pricing.all {
    offer = problem.offer(pricing)
    sold = offer.demand.levels.sum(level => {
      level.chance() * F64(min(level.wedges, problem.cooler.capacity()))
    })

    takings = max(takings, sold * to_float(offer.price))
  }

  // A standing order is paid for even if nothing sells. The rounding in sums of that size would
  // keep the profit from ever settling any closer than this.
  wheels = problem.least_order(problem.cooler.wheels) * problem.cooler.shelf_life
  rounding = F64(wheels) * to_float(problem.wheel_cost) * 1e-14

  max(min(to_float(max(problem.full.price, problem.reduced.price)), takings) / 10_000.0, rounding)
}
