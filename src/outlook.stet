// What a seller can expect in the long run and in her first year, if she starts with an empty
// cooler and follows a policy.

import ./averaging { Averaging }
import ./lookahead { rounds_per_week }
import ./model { Model }
import ./problem { Action, Forecast }

// Rule: the shares have settled when a round changes them by less than this in all.
const settled_change = 1e-11

// Rule: averages that don't settle are taken over up to this many years, after as many to warm up.
// Round demand levels can leave them drifting for millions, waiting for a freak run of bad weeks.
const max_years = 1000

const weeks_per_year = 52
const rounds_per_year = weeks_per_year * rounds_per_week

// Tuning: most averages settle within this many rounds, and so are never worth skipping.
const first_span = 512

// Tuning: trying to skip a span may take the work of its rounds divided by this.
const skip_work_divisor = 2

// Rule: the most outcomes that the rounds may weigh, which takes a minute or two. Trying to skip
// them comes on top.
const max_averaging_work = 60_000_000_000

pub data Outlook {
  week: Forecast = Forecast {},  // The average week.
  wheels: F64 = 0.0,             // Wheels ordered per week.
  markdown: F64 = 0.0,           // The share of weeks at the reduced price.
  shortfall: F64 = 0.0,          // The share of weeks that order less than the standing order.
  years_averaged: Int?,          // This is none if the averages settled.
}

pub fn long_run(model: Model, actions: [Action], work: Size = max_averaging_work) -> Outlook {
  proved require model.allows_all(actions)
  claim terminates

  (shares, years_averaged) = shares_of_weeks(model, actions, work)
  var outlook = Outlook { years_averaged }
  for id, share in shares {
    action = actions[id]
    week = model.problem.forecast(model.stocks[id], action)
    outlook.week.profit += share * week.profit
    outlook.week.sold += share * week.sold
    outlook.week.wasted += share * week.wasted
    outlook.week.sellout += share * week.sellout
    outlook.wheels += share * F64(action.order)
    if action.pricing is :reduced { outlook.markdown += share }
    if action.order < model.problem.standing_order { outlook.shortfall += share }
  }

  outlook
}

// Returns the first year's profit per week. Cheese that's left or still on order counts for
// nothing.
pub fn first_year_profit(model: Model, actions: [Action]) -> F64 {
  proved require model.allows_all(actions)
  claim terminates

  reached = model.reached(actions, [0])

  // What the rest of the year earns from each stock, working back from its last week.
  var totals = List.filled(model.stocks.size, 0.0)
  for _ in 0..weeks_per_year {
    later = copy totals
    for id in reached { totals[id] = model.worth(later, id, actions[id]) }
  }

  totals[0] / F64(weeks_per_year)
}

// Returns the share of weeks that begin with each stock. If those shares didn't settle, it also
// returns how many years they're taken over.
fn shares_of_weeks(model: Model, actions: [Action], work: Size) -> (List<F64>, Int?) {
  require work >= 2 * rounds_per_year * model.outcome_count()  // Enough for one year.
  proved require model.allows_all(actions)

  // In this order, a round reads the model's tables straight through.
  reached = model.reached(actions, [0]).sorted()
  work_per_round = model.outcome_count_of(reached.map(id => actions[id]))
  years = min(work / work_per_round / (2 * rounds_per_year), max_years)
  period = years * rounds_per_year

  var averaging = Averaging(model, period)
  while averaging.rounds < 2 * period {
    invariant averaging.weighed.outcomes <= averaging.rounds * work_per_round

    // A span's last round is always taken, to see whether the shares have settled.
    span = min(span_after(averaging.rounds), 2 * period - averaging.rounds)
    end = averaging.rounds + span
    if averaging.rounds > 0 and span > 1 {
      budget = span * work_per_round / skip_work_divisor
      averaging.try_to_skip(model, actions, reached, span - 1, budget)
    }

    while averaging.rounds < end {
      invariant averaging.weighed.outcomes <= averaging.rounds * work_per_round

      change = averaging.take_round(model, actions, reached)

      // She never waits for more work than the limit. This step is the rule, so don't prune it.
      prove averaging.weighed.outcomes <= work

      if change < settled_change { return (averaging.shares, none) }
    }
  }

  (averaging.averages, years)
}

// The rounds go in spans, and each span but the first may be skipped.
fn span_after(rounds: Int) -> Int {
  if rounds < first_span { first_span } else { rounds / 2 }
}
