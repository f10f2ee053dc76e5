// Gives each tie to the smaller order, and then to the full price.
//
// The solver's values are too rough to show every tie, and mending one line can leave another tied.
// So this goes over the finished plan, with much finer values.

import ./iteration { Iteration }
import ./leap { Leap, making_and_taking }
import ./leaping { leap_until }
import ./lookahead { Lookahead, tolerance_for }
import ./model { Model, StockId }
import ./problem { Action }

// Rule: the most passes. Changing a line can free another, but the second or third pass nearly
// always finds nothing.
const max_passes = 20

// Rule: the most outcomes to weigh in following changed lines, which takes a few seconds.
const max_tie_breaking_work = 3_000_000_000

// Rule: following a line may take the work that's left divided by this, so that it can't use up
// the work for all the other ties.
const line_work_divisor = 8

// Rule: the solver has already spent the tolerance for ties, so a change that's taken once may lose
// only the tolerance divided by this.
const tie_divisor = 100.0

// Rule: values are fine to within the tolerance divided by this. It has to be well above
// `tie_divisor`, or their error would hide ties.
const fine_divisor = 1000.0

// Rule: if the gains never all meet, the values count as fine once they look this far ahead.
const max_weeks = 10_000_000.0

// Rule: a changed line is followed for this many leaps, of a thousand years each.
const leaps = 16
const weeks_per_leap = 52_000.0

// Each pass may take this many rounds to value the stocks.
pub fn break_ties(model: Model, edit actions: [Action], max_rounds: Int) {
  proved require model.allows_all(actions)
  claim model.allows_all(actions)

  tolerance = tolerance_for(model)
  var work_left = max_tie_breaking_work
  for _ in 0..max_passes {
    values = fine_values(model, actions, tolerance, max_rounds)
    var is_changed = false
    for id in 0..actions.size {
      for action in tied_actions(model, values, id, actions[id], tolerance) {
        if work_left <= 0 { return }
        if change_if_as_good(model, edit actions, id, action, edit work_left) {
          is_changed = true
          break
        }
      }
    }

    if not is_changed { return }
  }
}

// Looks ahead until the values are fine. If the rounds run out first, it makes do with those that
// it has, since the solver checks the changed plan afterward.
fn fine_values(model: Model, actions: [Action], tolerance: F64, max_rounds: Int) -> List<F64> {
  require max_rounds > 0
  proved require model.allows_all(actions)

  var iteration = Iteration(model)
  for round in 1..=max_rounds {
    iteration.advance(model, :fixed(actions))
    if are_fine(iteration.ahead, tolerance) or round == max_rounds { break }
    if not iteration.should_leap() { continue }

    leapt = leap_until(model, :fixed(actions), copy iteration.ahead, ahead => {
      are_fine(ahead, tolerance) or ahead.rounds >= max_rounds
    })

    if leapt is some(ahead) { return ahead.values }
  }

  iteration.ahead.values
}

// Whether looking as far again would hardly move the values.
fn are_fine(ahead: Lookahead, tolerance: F64) -> Bool {
  ahead.gap() * ahead.weeks <= tolerance / fine_divisor or ahead.weeks >= max_weeks
}

// Lists the actions that she'd prefer to the planned one, and that earn the same if they're taken
// just once. The one that she'd like most comes first.
fn tied_actions(
  model: Model,
  values: [F64],
  id: StockId,
  planned: Action,
  tolerance: F64,
) -> List<Action> {
  proved require model.allows(id, planned)
  claim every action in result {
    model.allows(id, action) and model.problem.keeps_standing_order(model.stocks[id], action.order)
  }

  worth = model.worth(values, id, planned)
  var tied = List<Action>()
  model.each_action(id, action => {
    if not action.is_preferred_to(planned) { return }

    gain = model.worth(values, id, action) - worth
    if -tolerance / tie_divisor <= gain <= tolerance { tied.push(action) }
  })

  tied.sort_with((action, other) => action.is_preferred_to(other))
  tied
}

// An action that ties once can still put off a gain forever, if it leads back to its own stock. So
// then the plan is followed both ways. Returns whether the line was changed.
fn change_if_as_good(
  model: Model,
  edit actions: [Action],
  id: StockId,
  action: Action,
  edit work_left: Int,
) -> Bool {
  proved require model.allows_all(actions) and model.allows(id, action)
  proved require model.problem.keeps_standing_order(model.stocks[id], action.order)
  claim model.allows_all(actions)

  planned = replace(edit actions[id], action)
  later = model.reached(actions, model.outcomes(id, action).map(((next, _)) => next))
  work_left -= later.size * model.level_count(action.pricing)
  if not later.has(id) { return true }

  changed = earnings(model, actions, id, edit work_left)
  actions[id] = planned
  after = changed else return false
  before = earnings(model, actions, id, edit work_left) else return false
  if after < before - tolerance_for(model) { return false }

  actions[id] = action
  true
}

// Returns all that the actions earn from this stock over the leaps, or none if it's too much work.
fn earnings(model: Model, actions: [Action], start: StockId, edit work_left: Int) -> F64? {
  proved require model.allows_all(actions) and start < actions.size

  allowed = work_left / line_work_divisor
  ids = model.reached(actions, [start])
  leap = Leap.of(model, actions, ids, weeks_per_leap, allowed) else {
    work_left -= allowed
    return none
  }

  work_left -= making_and_taking * leap.work
  var weekly = ids.map(id => model.profit(id, actions[id])), earned = 0.0
  for _ in 0..leaps {
    totals = leap.totals(weekly)
    earned += totals[0]
    weekly = totals.map(total => total / weeks_per_leap)
  }

  earned
}
