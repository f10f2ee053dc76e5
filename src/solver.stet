// Finds the actions with the highest long-run profit per week, by relative value iteration.

import ./model { Model }
import ./problem { Action, Pricing, to_float }

pub data Policy {
  actions: List<Action>,  // For each of the model's stocks.
  rounds: Int,            // How many rounds it took for the profit to settle.
}

pub fn solve(model: Model) -> Policy {
  claim result.actions.size == model.stocks.size
  claim every at, stock in model.stocks {
    model.problem.cooler.has_room(stock, result.actions[at].order)
  }

  (values, rounds) = settle(model)
  actions = List.filled_by(model.stocks.size, stock => choose(model, values, stock))
  Policy { actions, rounds }
}

// Weekly profits this close count as the same. The rounds that it takes to tell two nearly equal
// plans apart grow with the ratio of the prices to this, so it can't be a fixed sum of money.
fn tolerance(model: Model) -> F64 {
  to_float(max(model.problem.full.price, model.problem.reduced.price)) / 10_000.0
}

// Returns how much more each stock is worth than an empty cooler, and the number of rounds.
fn settle(model: Model) -> (List<F64>, Int) {
  var values = List.filled(model.stocks.size, 0.0), gains = copy values, rounds = 0
  loop {
    var low = F64.infinity(), high = -F64.infinity()
    for stock, edit gain in gains {
      gain = best_worth(model, values, stock) - values[stock]
      low = min(low, gain)
      high = max(high, gain)
    }

    // The best long-run profit lies between the lowest and the highest gain, and so does that of
    // the actions that are best for these values.
    rounds += 1
    if high - low <= tolerance(model) { return (values, rounds) }

    // A full step would swing forever when the best plan is a cycle, such as a wheel every other
    // week. Half a step settles on the same values.
    for stock, edit value in values { value += (gains[stock] - gains[0]) / 2.0 }
  }
}

// Returns this week's profit plus the value of what's left for next week.
fn worth(model: Model, values: [F64], stock: Size, action: Action) -> F64 {
  var total = model.profit(stock, action)
  model.each_outcome(stock, action, (next, chance) => total += chance * values[next])
  total
}

fn best_worth(model: Model, values: [F64], stock: Size) -> F64 {
  var best = -F64.infinity()
  for order in 0..=model.rooms[stock] {
    for pricing in Pricing.all {
      best = max(best, worth(model, values, stock, Action { order, pricing }))
    }
  }

  best
}

// Among actions that are worth the same, it takes the smallest order, and then the full price.
fn choose(model: Model, values: [F64], stock: Size) -> Action {
  claim model.problem.cooler.has_room(model.stocks[stock], result.order)

  good_enough = best_worth(model, values, stock) - tolerance(model)
  for order in 0..=model.rooms[stock] {
    for pricing in Pricing.all {
      action = Action { order, pricing }
      if worth(model, values, stock, action) >= good_enough { return action }
    }
  }

  panic("the best action is good enough")
}
