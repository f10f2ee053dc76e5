// What a seller can expect in the long run and in her first year, if she starts with an empty
// cooler and follows a policy.

import ./drift { Drift }
import ./leap { least_chance }
import ./model { Model }
import ./problem { Action, Forecast }

// The shares have settled when a round changes them by less than this in all.
const settled_change = 1e-11

// Round demand levels can leave the averages drifting for millions of years, waiting for a freak
// run of bad weeks. Such a policy is judged by up to this many years, after as many to warm up.
const max_years = 1000

const weeks_per_year = 52

// As in the solver, each round takes half a step, so that a cycle doesn't swing forever.
const rounds_per_year = weeks_per_year * 2

// Most averages settle before this round, and so are never worth skipping.
const first_skip = 512

// The most outcomes that the rounds may weigh, which takes a minute or two. Trying to skip them can
// add half as much again.
const max_averaging_work = 60_000_000_000

pub data Outlook {
  week: Forecast = Forecast {},  // The average week.
  wheels: F64 = 0.0,             // Wheels ordered per week.
  markdown: F64 = 0.0,           // The share of weeks at the reduced price.
  shortfall: F64 = 0.0,          // The share of weeks that order less than the standing order.
  years_averaged: Int?,          // This is none if the averages settled.
}

pub fn long_run(model: Model, actions: [Action], work: Size = max_averaging_work) -> Outlook {
  proved require model.allows_all(actions)
  claim terminates

  (shares, years_averaged) = shares_of_weeks(model, actions, work)
  var outlook = Outlook { years_averaged }
  for id, share in shares {
    action = actions[id]
    week = model.problem.forecast(model.stocks[id], action)
    outlook.week.profit += share * week.profit
    outlook.week.sold += share * week.sold
    outlook.week.wasted += share * week.wasted
    outlook.week.sellout += share * week.sellout
    outlook.wheels += share * F64(action.order)
    if action.pricing is :reduced { outlook.markdown += share }
    if action.order < model.problem.standing_order { outlook.shortfall += share }
  }

  outlook
}

// Returns the first year's profit per week. Cheese that's left or still on order counts for
// nothing.
pub fn first_year_profit(model: Model, actions: [Action]) -> F64 {
  proved require model.allows_all(actions)
  claim terminates

  reached = model.reached(actions, [0])

  // What the rest of the year earns from each stock, working back from its last week.
  var totals = List.filled(model.stocks.size, 0.0)
  for _ in 0..weeks_per_year {
    later = copy totals
    for id in reached { totals[id] = model.worth(later, id, actions[id]) }
  }

  totals[0] / F64(weeks_per_year)
}

// Returns the share of weeks that begin with each stock. If those shares didn't settle, it also
// returns how many years they're taken over.
fn shares_of_weeks(model: Model, actions: [Action], work: Size) -> (List<F64>, Int?) {
  require work >= 2 * rounds_per_year * model.outcome_count()  // Enough for one year.
  proved require model.allows_all(actions)

  // In this order, a round reads the model's tables straight through.
  reached = model.reached(actions, [0]).sorted()
  var shares = List.filled(model.stocks.size, 0.0), week_later = copy shares, averages = copy shares
  shares[0] = 1.0

  taken = reached.map(id => actions[id])
  work_per_round = model.outcome_count_of(taken)
  years = min(work / work_per_round / (2 * rounds_per_year), max_years)
  rounds = years * rounds_per_year
  var next_skip = first_skip, skipped_to = 0
  spec var weighed = 0
  for round in 0..2 * rounds {
    invariant weighed <= round * work_per_round

    // Whatever still changes after this many rounds is slow, next to a leap of a sixteenth of them.
    // The span's last round is always taken, to see whether the shares have settled.
    if round == next_skip and round + 1 < 2 * rounds {
      span = min(round / 2, 2 * rounds - round)
      next_skip += span
      so_far = reached.map(id => shares[id])
      allowed = span * work_per_round / 2
      if Drift.of(model, actions, reached, so_far, F64(round) / 16.0, allowed) is some(drift) {
        skipped = span - 1
        skipped_to = round + skipped
        for at, share in drift.sum(skipped - 1, skipped) { shares[reached[at]] = share }
        for at, sum in drift.sum(rounds - round, skipped) {
          averages[reached[at]] += sum / F64(rounds)
        }
      }
    }

    if round < skipped_to { continue }
    for at, id in reached {
      invariant weighed
        <= round * work_per_round + taken[..at].sum(action => model.level_count(action.pricing))

      spec weighed += model.level_count(actions[id].pricing)
      share = shares[id]
      if share == 0.0 { continue }
      model.each_outcome(id, actions[id], (next, chance) => week_later[next] += share * chance)
    }

    // She never waits for more work than the limit. This step is the rule, so don't prune it.
    prove weighed <= work

    var change = 0.0
    for id in reached {
      step = (replace(edit week_later[id], 0.0) - shares[id]) / 2.0
      shares[id] += step
      if shares[id] < least_chance { shares[id] = 0.0 }
      change += step.abs()
      if round >= rounds { averages[id] += shares[id] / F64(rounds) }
    }

    if change < settled_change { return (shares, none) }
  }

  (averages, years)
}
