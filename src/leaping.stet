// Looks ahead by leaps, where rounds have stalled. Rounds take as many weeks to tell two plans
// apart as she would, which can be millions. A few leaps get as far.

import ./leap { Leap }
import ./lookahead { Lookahead, Plan, choose_all, tolerance_for }
import ./model { Model }
import ./problem { Action }

// Tuning: each leap adds this many times the weeks so far, so the last reaches trillions of weeks.
const leap_growth = 3.0
const max_leaps = 18

// Tuning: policy iteration nearly always ends in a few steps, but rounding could keep it going.
const max_steps = 30

// Tuning: the leaps get this many times the work that the rounds have had.
const leap_work_ratio = 2

// Tuning: it takes about this many steps to get anywhere, so a step that needs more than its share
// of the work isn't worth finishing.
const usual_steps = 12

// Tuning: a leap's steps end once its errors are this many times smaller than the tolerance.
const error_divisor = 16.0

// Rule: the values' rounding has to stay this many times smaller than the tolerance, or it could
// pass for a settled profit.
const rounding_headroom = 16.0

// Leaps further and further ahead, and returns the first values that are far enough. It gives up
// after its share of the work. It works on a copy, so whatever would settle without leaps still
// does.
pub fn leap_until(
  model: Model,
  plan: Plan,
  take ahead: Lookahead,
  is_far_enough: fn(Lookahead) -> Bool,
) -> Lookahead? {
  proved require plan.is_allowed(model)

  var work_left = leap_work_ratio * ahead.rounds * plan.work_per_round(model)
  work_per_step = work_left / usual_steps
  for _ in 0..max_leaps {
    if not take_leap(model, plan, edit ahead, work_per_step, edit work_left) { break }
    if is_far_enough(ahead) { return ahead }
  }

  none
}

// Values each stock at what it earns in a leap, plus the old value of the stock where that ends.
// The best plan for this is found by policy iteration. Returns false if the work ran out, or the
// values grew too large to trust.
fn take_leap(
  model: Model,
  plan: Plan,
  edit ahead: Lookahead,
  work_per_step: Int,
  edit work_left: Int,
) -> Bool {
  proved require plan.is_allowed(model)

  (weeks, tolerance) = (leap_growth * ahead.weeks, tolerance_for(model))
  ids = model.ids()
  landing = copy ahead.values
  ahead.weeks += weeks
  for _ in 0..max_steps {
    chosen: List<Action> = if plan is :best { choose_all(model, ahead.values, 0.0) } else { [] }
    actions: [Action] = if plan is :fixed(given) { given } else { chosen }
    leap = Leap.of(model, actions, ids, weeks, min(work_per_step, work_left)) else return false

    // Choosing the best actions goes through the outcomes up to twice.
    work_left -= leap.work + if plan is :best { 2 * model.outcome_count() } else { 0 }

    added = leap.totals(errors(ahead, landing, weeks))
    for id, edit value in ahead.values { value += added[id] - added[0] }
    if not ahead.values.all(value => rounding_headroom * F64.epsilon() * value.abs() <= tolerance) {
      return false
    }

    ahead.take_round(model, plan)
    if errors(ahead, landing, weeks).all(error => error.abs() <= tolerance / error_divisor) {
      break
    }
  }

  true
}

// The values are right for a leap when each has risen by its gain for every week. This returns how
// far short each is, per week.
fn errors(ahead: Lookahead, landing: [F64], weeks: F64) -> List<F64> {
  List.filled_by(landing.size, id => {
    ahead.gains[id] - ahead.gains[0] - (ahead.values[id] - landing[id]) / weeks
  })
}
