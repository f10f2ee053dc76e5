// Looks ahead by leaps, where rounds have stalled. Rounds take as many weeks to tell two plans
// apart as she would, which can be millions. A few leaps get as far.

import ./leap { Leap }
import ./lookahead { Lookahead, Plan, choose_all, tolerance_for }
import ./model { Model }
import ./problem { Action }

// Each leap looks four times as far ahead, so these reach trillions of weeks.
const max_leaps = 18

// Policy iteration nearly always ends in a few steps, but rounding could keep it going.
const max_steps = 30

// Leaps further and further ahead, and returns the first values that are far enough. It gives up
// after about twice the work that the rounds have had. It works on a copy, so whatever would settle
// without leaps still does.
pub fn leap_until(
  model: Model,
  plan: Plan,
  take ahead: Lookahead,
  is_far_enough: fn(Lookahead) -> Bool,
) -> Lookahead? {
  proved require plan.is_allowed(model)

  var work_left = 2 * ahead.rounds * plan.work_per_round(model)

  // It takes about a dozen steps to get anywhere, so a dearer one isn't worth finishing.
  work_per_step = work_left / 12
  for _ in 0..max_leaps {
    if not take_leap(model, plan, edit ahead, work_per_step, edit work_left) { break }
    if is_far_enough(ahead) { return ahead }
  }

  none
}

// Values each stock at what it earns in a leap, plus the old value of the stock where that ends.
// The best plan for this is found by policy iteration. Returns false if the work ran out,
// or the values grew so large that their rounding could pass for a settled profit.
fn take_leap(
  model: Model,
  plan: Plan,
  edit ahead: Lookahead,
  work_per_step: Int,
  edit work_left: Int,
) -> Bool {
  proved require plan.is_allowed(model)

  (weeks, tolerance) = (3.0 * ahead.weeks, tolerance_for(model))
  ids = model.ids()
  landing = copy ahead.values
  ahead.weeks += weeks
  for _ in 0..max_steps {
    chosen: List<Action> = if plan is :best { choose_all(model, ahead.values, 0.0) } else { [] }
    actions: [Action] = if plan is :fixed(given) { given } else { chosen }
    leap = Leap.of(model, actions, ids, weeks, min(work_per_step, work_left)) else return false
    work_left -= leap.work + if plan is :best { 2 * model.outcome_count() } else { 0 }

    added = leap.totals(errors(ahead, landing, weeks))
    for id, edit value in ahead.values { value += added[id] - added[0] }
    if not ahead.values.all(value => 16.0 * F64.epsilon() * value.abs() <= tolerance) {
      return false
    }

    ahead.take_round(model, plan)
    if errors(ahead, landing, weeks).all(error => error.abs() <= tolerance / 16.0) { break }
  }

  true
}

// The values are right for a leap when each has risen by its gain for every week. This returns how
// far short each is, per week.
fn errors(ahead: Lookahead, landing: [F64], weeks: F64) -> List<F64> {
  List.filled_by(landing.size, id => {
    ahead.gains[id] - ahead.gains[0] - (ahead.values[id] - landing[id]) / weeks
  })
}
