// Works out what each stock is worth, by looking further and further ahead.

import ./leap { Leap }
import ./model { Model, StockId }
import ./problem { Action, Pricing, to_float }

// Each leap looks four times as far ahead, so these reach trillions of weeks.
const max_leaps = 18

// Policy iteration nearly always ends in a few steps, but rounding could keep it going.
const max_steps = 30

// What she's taken to do each week: whatever is best by the values so far, or one given action for
// each stock.
pub type Plan = best | fixed([Action])

pub spec fn Plan.is_allowed(self, model: Model) -> Bool {
  if self is :fixed(actions) { model.allows_all(actions) }
}

pub fn Plan.work_per_round(self, model: Model) -> Int {
  match self {
    :best => model.outcome_count()
    :fixed(actions) => model.outcome_count_of(actions)
  }
}

pub data Lookahead {
  values: List<F64>,  // How much more each stock is worth than an empty cooler.
  gains: List<F64>,   // What one more week would add to each stock's value.
  lowest_gain: F64 = 0.0,
  highest_gain: F64 = 0.0,
  rounds: Int = 0,
  weeks: F64 = 0.0,  // About how far ahead the values look.
}

pub fn Lookahead.gap(self) -> F64 { @highest_gain - @lowest_gain }

// Values the stocks under this plan. After each round,
// `is_settled` judges the lowest and the highest gain. In case those never meet, `is_each_settled`
// sometimes gets a number of passes to judge the gains stock by stock. Returns none if the rounds
// run out.
pub fn settle(
  model: Model,
  plan: Plan,
  max_rounds: Int,
  is_settled: fn(Lookahead) -> Bool,
  is_each_settled: fn(Lookahead, Size) -> Bool,
) -> Lookahead? {
  proved require plan.is_allowed(model)

  var start = List.filled(model.stocks.size, 0.0), steps = 0, earlier_gap = F64.infinity()
  var ahead = Lookahead { values: start, gains: start }
  for rounds in 1..=max_rounds {
    ahead.take_round(model, plan)
    ahead.weeks += 0.5
    if is_settled(ahead) { return ahead }
    if rounds >= 64 and rounds.is_power_of_two() {
      if can_get_stuck(model) and is_each_settled(ahead, rounds / 4) { return ahead }

      // While the gap closes quickly, rounds are cheaper than leaps. Those work on a copy, so
      // whatever would settle without them still does.
      if ahead.gap() > earlier_gap / 4.0 {
        leapt = settle_by_leaps(model, plan, ahead, is_settled, is_each_settled)
        if leapt is not none { return leapt }
      }

      earlier_gap = ahead.gap()
    }

    // Full steps would swing forever when the best plan is a cycle, such as a wheel every other
    // week. So each stretch of rounds is pulled back toward its start, which averages the values
    // over it (Halpern's iteration). A stretch of one round is half a step.
    steps += 1
    pull = 1.0 / F64(steps + 1)
    for id, edit value in ahead.values {
      stepped = value + ahead.gains[id] - ahead.gains[0]
      value = stepped + pull * (start[id] - stepped)
    }

    if steps >= stretch(rounds) { (start, steps) = (ahead.values, 0) }
  }

  none
}

// Rounds take as many weeks to tell two plans apart as she would, which can be millions. This gets
// there in a few leaps, or gives up after about twice the work that the rounds have had.
fn settle_by_leaps(
  model: Model,
  plan: Plan,
  take ahead: Lookahead,
  is_settled: fn(Lookahead) -> Bool,
  is_each_settled: fn(Lookahead, Size) -> Bool,
) -> Lookahead? {
  proved require plan.is_allowed(model)

  passes = ahead.rounds / 4
  var work_left = 2 * ahead.rounds * plan.work_per_round(model)

  // It takes about a dozen steps to get anywhere, so a dearer one isn't worth finishing.
  work_per_step = work_left / 12
  for _ in 0..max_leaps {
    if not ahead.leap(model, plan, work_per_step, edit work_left) { break }
    if is_settled(ahead) or (can_get_stuck(model) and is_each_settled(ahead, passes)) {
      return ahead
    }
  }

  none
}

// Values each stock at what it earns in a leap, plus the old value of the stock where that ends.
// The best plan for this is found by policy iteration. Returns false if the work ran out,
// or the values grew so large that their rounding could pass for a settled profit.
fn Lookahead.leap(
  edit self,
  model: Model,
  plan: Plan,
  work_per_step: Int,
  edit work_left: Int,
) -> Bool {
  proved require plan.is_allowed(model)

  (weeks, tolerance) = (3.0 * @weeks, tolerance_for(model))
  ids = model.ids()
  landing = copy @values
  @weeks += weeks
  for _ in 0..max_steps {
    chosen: List<Action> = if plan is :best { choose_all(model, @values, 0.0) } else { [] }
    actions: [Action] = if plan is :fixed(given) { given } else { chosen }
    leap = Leap.of(model, actions, ids, weeks, min(work_per_step, work_left)) else return false
    work_left -= leap.work + if plan is :best { 2 * model.outcome_count() } else { 0 }

    added = leap.totals(@errors(landing, weeks))
    for id, edit value in @values { value += added[id] - added[0] }
    if not @values.all(value => 16.0 * F64.epsilon() * value.abs() <= tolerance) { return false }

    @take_round(model, plan)
    if @errors(landing, weeks).all(error => error.abs() <= tolerance / 16.0) { break }
  }

  true
}

// The values are right for a leap when each has risen by its gain for every week. This returns how
// far short each is, per week.
fn Lookahead.errors(self, landing: [F64], weeks: F64) -> List<F64> {
  List.filled_by(landing.size, id => {
    @gains[id] - @gains[0] - (@values[id] - landing[id]) / weeks
  })
}

// With no standing order she can always let the cooler empty, so every stock has the same best
// profit. Even with one, most problems soon settle that way, and a pass costs as much as a round.
fn can_get_stuck(model: Model) -> Bool { model.problem.standing_order > 0 }

// Half steps suit most problems best, but take about 2n² rounds to even out a cycle of n weeks. A
// stretch that's as long as the cycle does that at once.
fn stretch(rounds: Int) -> Int {
  if rounds < 200 { 1 } else { rounds / 8 }
}

// Works out the gains for the values as they stand.
fn Lookahead.take_round(edit self, model: Model, plan: Plan) {
  proved require plan.is_allowed(model)

  var low = F64.infinity(), high = -F64.infinity()
  for id in 0..model.stocks.size {
    worth = match plan {
      :best => best_worth(model, @values, id)
      :fixed(actions) => model.worth(@values, id, actions[id])
    }

    gain = worth - @values[id]
    @gains[id] = gain
    low = min(low, gain)
    high = max(high, gain)
  }

  (@lowest_gain, @highest_gain) = (low, high)
  @rounds += 1
}

pub fn best_worth(model: Model, values: [F64], id: StockId) -> F64 {
  proved require id < model.stocks.size

  var best = -F64.infinity()
  model.each_action(id, action => best = max(best, model.worth(values, id, action)))
  best
}

pub fn choose_all(model: Model, values: [F64], margin: F64) -> List<Action> {
  List.filled_by(model.stocks.size, id => choose(model, values, id, margin))
}

// Among actions within the margin of the best, it takes the one that she'd prefer.
pub fn choose(model: Model, values: [F64], id: StockId, margin: F64) -> Action {
  proved require id < model.stocks.size
  claim model.problem.cooler.has_room(model.stocks[id], result.order)
  claim model.problem.keeps_standing_order(model.stocks[id], result.order)

  good_enough = best_worth(model, values, id) - margin
  var chosen: Action? = none
  model.each_action(id, action => {
    if chosen is some(other) and other.is_preferred_to(action) { return }
    if model.worth(values, id, action) >= good_enough { chosen = action }
  })

  chosen else panic("the best action is good enough")
}

// Weekly profits this close count as the same. The rounds that it takes to tell two nearly equal
// plans apart grow with the ratio of the prices to this, so it can't be a fixed sum of money. Nor
// can it follow a price that hardly anybody pays, or it could be more than the whole profit.
pub fn tolerance_for(model: Model) -> F64 {
  problem = model.problem
  var takings = 0.0
  for pricing in Pricing.all {
    offer = problem.offer(pricing)
    sold = offer.demand.levels.sum(level => {
      level.chance() * F64(min(level.wedges, problem.cooler.capacity()))
    })

    takings = max(takings, sold * to_float(offer.price))
  }

  // A standing order is paid for even if nothing sells. The rounding in sums of that size would
  // keep the profit from ever settling any closer than this.
  wheels = problem.least_order(problem.cooler.wheels) * problem.cooler.shelf_life
  rounding = F64(wheels) * to_float(problem.wheel_cost) * 1e-14

  max(min(to_float(max(problem.full.price, problem.reduced.price)), takings) / 10_000.0, rounding)
}
