// A slow model of the stall, written from the spec. It follows each wedge by itself, and plans by
// looking thousands of weeks ahead. It calls none of the code that it checks.

import ./problem { Action, Pricing, Problem }
import ./stock { Stock }

// One way that a week can go.
pub data Outcome { chance: F64, profit: F64, sold: Int, wasted: Int, missed: Int, next: Size }

data Choice { action: Action, outcomes: List<Outcome> }

// Each cooler that can follow from an empty one, as the age of each of its wedges, oldest first.
// A wedge that's on order has an age of 0 in the week it's due, and below 0 before then.
pub type Stall {
  shelf_life: Int,
  lead_time: Int,
  wedges_per_wheel: Int,
  coolers: List<List<Int>> = [],
  numbers: Map<List<Int>, Size> = Map(),  // Each cooler's place in `coolers`.
  choices: List<List<Choice>> = [],
}

// With `has_surprises`, it also has the coolers that are left by sales that the odds don't list, or
// by orders from before the standing order began.
pub fn Stall.new(problem: Problem, has_surprises: Bool = false) -> Stall {
  var stall = Stall {
    shelf_life: problem.cooler.shelf_life,
    lead_time: problem.cooler.lead_time,
    wedges_per_wheel: problem.cooler.wedges_per_wheel,
  }

  _ = stall.number([])
  while stall.choices.size < stall.coolers.size {
    ages = copy stall.coolers[stall.choices.size]

    // This is what an order would find when it came, if nothing sold until then.
    var unsold = copy ages
    for _ in 0..stall.lead_time { unsold = stall.a_week_older(unsold) }
    places_used = Set.of(unsold).keys().sum(age => {
      unsold.count(each => each == age).ceil_div(problem.cooler.wedges_per_wheel)
    })

    var choices = List<Choice>()
    for order in 0..=problem.cooler.wheels - places_used {
      // She can only order less than she agreed to if one more wheel wouldn't fit.
      if order < problem.standing_order and places_used + order < problem.cooler.wheels { continue }
      for pricing in Pricing.all {
        action = Action { order, pricing }
        choices.push(Choice { action, outcomes: stall.outcomes(problem, ages, action) })
      }
    }

    stall.choices.push(choices)

    // One more customer would have taken the oldest wedge, or nobody might come at all.
    if has_surprises {
      if ages.any(age => age > 0) { _ = stall.number(ages[1..]) }
      for order in 0..=problem.cooler.wheels - places_used {
        fresh = List.filled(order * problem.cooler.wedges_per_wheel, -stall.lead_time)
        _ = stall.number(stall.a_week_older(ages + fresh))
      }
    }
  }

  stall
}

// Adds the cooler if it's new.
fn Stall.number(edit self, ages: [Int]) -> Size {
  if @numbers.get(ages) is some(known) { return known }
  @numbers[ages] = @coolers.size
  @coolers.push(ages)
  @coolers.size - 1
}

fn Stall.a_week_older(self, ages: [Int]) -> List<Int> {
  ages.map(age => age + 1).filter(age => age < @shelf_life)
}

fn Stall.outcomes(edit self, problem: Problem, ages: [Int], action: Action) -> List<Outcome> {
  offer = if action.pricing is :full { problem.full } else { problem.reduced }
  var outcomes = List<Outcome>()
  for level in offer.demand.levels {
    var shelf = copy ages, sold = 0
    shelf.grow_by(action.order * problem.cooler.wedges_per_wheel, -@lead_time)
    while sold < level.wedges and shelf.any(age => age >= 0) {
      _ = shelf.remove(0)
      sold += 1
    }

    kept = @a_week_older(shelf)
    outcomes.push(Outcome {
      chance: F64(level.percent.units) / 1e4,
      profit: F64(sold * offer.price.units - action.order * problem.wheel_cost.units) / 100.0,
      sold,
      wasted: shelf.size - kept.size,
      missed: level.wedges - sold,
      next: @number(kept),
    })
  }

  outcomes
}

pub fn Stall.stocks(self) -> List<Stock> {
  @coolers.map(ages => {
    due: Stock = List.filled_by(@lead_time, at => ages.count(age => age == -at) / @wedges_per_wheel)
    due + List.filled_by(@shelf_life - 1, at => ages.count(age => age == at + 1))
  })
}

// Returns none if the order doesn't fit, or breaks the standing order.
pub fn Stall.outcomes_of(self, stock: Size, action: Action) -> List<Outcome>? {
  @choices[stock].first_where(choice => choice.action == action)?.outcomes
}

// Returns the highest weekly average of a measure that the allowed actions can earn, starting with
// an empty cooler. If each stock allows one action, that's the average from following them.
pub fn Stall.best_average(
  self,
  is_allowed: fn(Stock, Action) -> Bool,
  measure: fn(Action, Outcome) -> F64,
) -> F64 {
  stocks = @stocks()
  allowed = List.filled_by(stocks.size, at => {
    @choices[at].filter(choice => is_allowed(stocks[at], choice.action))
  })

  // Looks further ahead, a span at a time, until one more span adds as much as the last did. A span
  // is a whole number of any short cycle.
  span = 2520
  var totals = List.filled(stocks.size, 0.0), last_average = F64.infinity()
  loop {
    before = totals[0]
    for _ in 0..span {
      totals = allowed.map(choices => best_total(choices, totals, measure))
    }

    average = (totals[0] - before) / F64(span)
    if (average - last_average).abs() < 1e-9 { return average }
    last_average = average
  }
}

fn best_total(choices: [Choice], later: [F64], measure: fn(Action, Outcome) -> F64) -> F64 {
  var best = -F64.infinity()
  for choice in choices {
    var total = 0.0
    for outcome in choice.outcomes {
      total += outcome.chance * (measure(choice.action, outcome) + later[outcome.next])
    }

    best = max(best, total)
  }

  best
}

// Returns the plan's choice for each cooler.
fn Stall.following(self, plan: fn(Stock) -> Action) -> List<Choice> {
  stocks = @stocks()
  List.filled_by(stocks.size, at => {
    action = plan(stocks[at])
    @choices[at].first_where(choice => choice.action == action) else panic("the order fits")
  })
}

// Looks half a week further ahead, so that a cycle evens out, and returns what a whole week would
// have added to each cooler's profit. Wherever she starts, the best average that these choices can
// earn is between the least and the most of those.
fn look_further(choices: [List<Choice>], edit totals: [F64]) -> List<F64> {
  added = List.filled_by(totals.size, at => {
    best_total(choices[at], totals, (_, week) => week.profit) - totals[at]
  })

  for at, edit total in totals { total += added[at] / 2.0 }
  added
}

fn least(amounts: [F64]) -> F64 {
  amounts.min_by(amount => amount) else panic("it isn't empty")
}

fn most(amounts: [F64]) -> F64 {
  amounts.max_by(amount => amount) else panic("it isn't empty")
}

// Whether the plan's weekly profit is within the allowance of the best, from every cooler.
pub fn Stall.is_best(self, plan: fn(Stock) -> Action, allowance: F64) -> Bool {
  followed: List<List<Choice>> = @following(plan).map(choice => [choice])
  var best = List.filled(@coolers.size, 0.0), earned = copy best
  for _ in 0..1_000_000 {
    (possible, got) = (look_further(@choices, edit best), look_further(followed, edit earned))
    if most(possible) - least(got) <= allowance { return true }
    if least(possible) - most(got) > allowance { return false }
  }

  false
}

// Another action for a stock, and how much more it earns in all if the plan is followed afterward.
pub data Improvement { stock: Stock, planned: Action, better: Action, gain: F64 }

// Looks for a poor line, even one that comes up just once and so leaves the average as it is. It
// looks ahead until it no longer matters where she began, and forgives the allowance for each week.
pub fn Stall.improvement(self, plan: fn(Stock) -> Action, allowance: F64) -> Improvement? {
  followed: List<List<Choice>> = @following(plan).map(choice => [choice])
  var later = List.filled(@coolers.size, 0.0), weeks = 1.0
  loop {
    added = look_further(followed, edit later)
    weeks += 0.5

    // Two coolers may go on earning up to the allowance apart for ever.
    gap = most(added) - least(added)
    if gap <= allowance / 100.0 or (gap <= allowance and weeks >= 5000.0) { break }
  }

  forgiven = allowance * weeks
  found = @improvements(followed, later, forgiven)
  if found.is_empty() { return none }

  // A freak week may yet take a gain back, so it has to last when she looks much further ahead.
  while weeks < 500_000.0 {
    added = look_further(followed, edit later)
    weeks += 0.5
    if most(added) - least(added) <= allowance / 100.0 { break }
  }

  lasting = @improvements(followed, later, forgiven)
  found.first_where(
    each => lasting.any(other => (other.stock, other.better) == (each.stock, each.better))
  )
}

fn Stall.improvements(
  self,
  followed: [List<Choice>],
  later: [F64],
  forgiven: F64,
) -> List<Improvement> {
  var found = List<Improvement>()
  for at, stock in @stocks() {
    planned = best_total(followed[at], later, (_, week) => week.profit)
    for choice in @choices[at] {
      gain = best_total([choice], later, (_, week) => week.profit) - planned
      if gain > forgiven {
        found.push(Improvement {
          stock,
          planned: followed[at][0].action,
          better: choice.action,
          gain,
        })
      }
    }
  }

  found
}

// A run of weeks under one plan. For each cooler that it begins with, this has the chance that it
// ends with each other, and how many of its weeks can be expected to begin with each.
data Run { endings: List<List<F64>>, visits: List<List<F64>> }

fn Run.then(self, later: Run) -> Run {
  var run = Run { endings: zeros(@endings.size), visits: @visits }
  for from, chances in @endings {
    for via, chance in chances {
      if chance == 0.0 { continue }
      for to in 0..chances.size {
        run.endings[from][to] += chance * later.endings[via][to]
        run.visits[from][to] += chance * later.visits[via][to]
      }
    }
  }

  run
}

fn Run.repeated(self, times: Int) -> Run {
  if times == 1 { return self }
  pairs = @then(self).repeated(times / 2)
  if times % 2 == 0 { pairs } else { pairs.then(self) }
}

fn zeros(size: Size) -> List<List<F64>> { List.filled(size, List.filled(size, 0.0)) }

fn one_week(followed: [Choice], reached: [Size]) -> Run {
  var week = Run { endings: zeros(reached.size), visits: zeros(reached.size) }
  for from, cooler in reached {
    week.visits[from][from] = 1.0
    for outcome in followed[cooler].outcomes {
      week.endings[from][reached.find(outcome.next) else panic("it was reached")] += outcome.chance
    }
  }

  week
}

// In half a week, there's an even chance that the week goes by. It counts the cooler that's left.
fn half_of(week: Run) -> Run {
  var endings = week.endings.map(chances => chances.map(chance => chance / 2.0))
  for at, edit chances in endings { chances[at] += 0.5 }
  Run { endings, visits: endings }
}

// Follows the plan from an empty cooler for this many weeks, and then for as many again. Returns
// each way that a week can go, where its chance is its share of those later weeks. With
// `is_blurred`, it goes by half weeks, so that it doesn't matter where in a cycle those begin.
pub fn Stall.weeks_under(
  self,
  plan: fn(Stock) -> Action,
  weeks: Int,
  is_blurred: Bool = false,
) -> List<(Action, Outcome)> {
  followed = @following(plan)
  var reached: List<Size> = [0], done = 0
  while done < reached.size {
    for outcome in followed[reached[done]].outcomes { reached.push_unique(outcome.next) }
    done += 1
  }

  week = one_week(followed, reached)
  once = if is_blurred { half_of(week).repeated(2 * weeks) } else { week.repeated(weeks) }
  twice = once.then(once)
  visits = List.filled_by(reached.size, at => twice.visits[0][at] - once.visits[0][at])
  var shares = List<(Action, Outcome)>()
  for at, cooler in reached {
    share = visits[at] / visits.sum()
    for outcome in followed[cooler].outcomes {
      shares.push((followed[cooler].action, Outcome { ..outcome, chance: share * outcome.chance }))
    }
  }

  shares
}

// Returns what the plan can be expected to earn in this many weeks, from each cooler.
pub fn Stall.totals_under(self, plan: fn(Stock) -> Action, weeks: Int) -> List<F64> {
  followed = @following(plan)
  var totals = List.filled(followed.size, 0.0)
  for _ in 0..weeks {
    totals = followed.map(choice => best_total([choice], totals, (_, week) => week.profit))
  }

  totals
}

// Returns what the plan earns from each cooler in 5,000 weeks, going by half weeks so that a cycle
// evens out. It's none if the weekly profits are still changing by then.
fn even_totals(followed: [Choice]) -> List<F64>? {
  only: List<List<Choice>> = followed.map(choice => [choice])
  var totals = List.filled(only.size, 0.0), earlier = copy totals
  for halves in 1..=10_000 {
    added = look_further(only, edit totals)
    noise = 1e-14 * max(most(totals), -least(totals))
    if every at, amount in added { (amount - earlier[at]).abs() <= noise } {
      return List.filled_by(totals.size, at => totals[at] + added[at] * F64(10_000 - halves) / 2.0)
    }

    earlier = added
  }

  none
}

pub fn Stall.even_totals_under(self, plan: fn(Stock) -> Action) -> List<F64>? {
  even_totals(@following(plan))
}

// Looks for a line that could have a smaller order, or the same one at the full price, and earn the
// same from its stock to within the margin. That's both if it's changed once, and for good.
pub fn Stall.missed_tie(self, plan: fn(Stock) -> Action, margin: F64) -> Improvement? {
  followed = @following(plan)
  totals = try even_totals(followed)
  for at, stock in @stocks() {
    planned = followed[at].action
    worth = best_total([followed[at]], totals, (_, week) => week.profit)

    // The choices are listed by their order, with the full price first.
    for choice in @choices[at] {
      if choice.action == planned { break }
      if (best_total([choice], totals, (_, week) => week.profit) - worth).abs() > margin {
        continue
      }

      var changed = copy followed
      changed[at] = choice
      if even_totals(changed) is some(after) and after[at] >= totals[at] - margin {
        return Improvement { stock, planned, better: choice.action, gain: after[at] - totals[at] }
      }
    }
  }

  none
}

// Returns the plan's long-run profit from each cooler.
pub fn Stall.profits_under(self, plan: fn(Stock) -> Action) -> List<F64> {
  followed = @following(plan)
  once = one_week(followed, List.filled_by(followed.size, at => at)).repeated(100 * 720_720)
  weekly = followed.map(choice => choice.outcomes.sum(week => week.chance * week.profit))
  averages = once.visits.map(visits => weighted_mean(weekly, visits))
  once.endings.map(chances => weighted_mean(averages, chances))
}

fn weighted_mean(amounts: [F64], weights: [F64]) -> F64 {
  var total = 0.0
  for at, weight in weights { total += weight * amounts[at] }
  total / weights.sum()
}

// With a standing order, the long-run profit can depend on where she starts. A plan is then the
// best if no choice leads to a higher one, and it's the best of those that don't lead to a lower
// one. So this returns none if a choice leads higher. Otherwise it drops those that lead lower, and
// takes each cooler's long-run profit off its weeks, so that all the coolers can be compared.
pub fn Stall.leveled(self, plan: fn(Stock) -> Action, allowance: F64) -> Stall? {
  (followed, profits) = (@following(plan), @profits_under(plan))
  var stall = copy self
  for at, edit choices in stall.choices {
    if choices.any(choice => choice.change_in(profits, at) > allowance) { return none }
    choices.retain(choice => {
      choice.action == followed[at].action or choice.change_in(profits, at) >= -allowance / 1e6
    })

    for edit choice in choices {
      for edit week in choice.outcomes { week.profit -= profits[at] }
    }
  }

  stall
}

fn Choice.change_in(self, profits: [F64], from: Size) -> F64 {
  @outcomes.sum(week => week.chance * (profits[week.next] - profits[from]))
}
