// Finds the actions with the highest long-run profit per week, in three steps.
//
// 1. It values the stocks until the best profit settles. That takes rounds of relative value
//    iteration and, where those stall, leaps of policy iteration.
// 2. It reviews the actions that those values suggest, so that no gain is put off forever.
// 3. It gives each tie to the action that she'd prefer.

import ./bounds
import ./lookahead { Lookahead, best_worth, choose, choose_all, settle, tolerance_for }
import ./model { Model }
import ./problem { Action }
import ./ties { break_ties }

// Work is counted in outcomes weighed, which is `Model.outcome_count` for each round. This much
// takes several minutes.
pub const max_solving_work = 200_000_000_000

// A review may always take this much work.
const review_work = 1_000_000_000

// Nearly every problem needs only a few, and the long-run profit is the best after any number.
const max_reviews = 20

pub data Policy {
  actions: List<Action>,  // For each of the model's stocks.
  rounds: Int,            // How many rounds it took for the profit to settle.
}

pub data Unsettled { rounds: Int }

// It fails rather than give a policy that isn't known to be the best.
pub fn solve(model: Model, work: Size = max_solving_work) -> Policy {
  claim terminates
  claim if succeeds {
    result.actions.size == model.stocks.size and every at, stock in model.stocks {
      model.problem.cooler.has_room(stock, result.actions[at].order)
        and model.problem.keeps_standing_order(stock, result.actions[at].order)
    }
  }

  tolerance = tolerance_for(model)
  max_rounds = work / model.outcome_count()

  // The best long-run profit lies between the lowest and the highest gain, and so does that of the
  // actions that are best for these values.
  best = settle(
    model,
    :best,
    max_rounds,
    so_far => so_far.gap() <= tolerance,
    (so_far, passes) => {
      chosen = choose_all(model, so_far.values, tolerance)
      bounds.are_close(model, so_far.gains, chosen, so_far.gains, tolerance, passes)
    },
  ) else fail Unsettled { rounds: max_rounds }

  var actions = choose_all(model, best.values, tolerance)
  for _ in 0..max_reviews {
    if not review(model, edit actions, best) { break }
  }

  Policy { actions: with_ties_broken(model, actions, best), rounds: best.rounds }
}

// Near ties could add up, or lead into a poorer rhythm by a freak. So the changes only stand if the
// long-run profit is shown to be as close to the best as any card's has to be.
fn with_ties_broken(model: Model, take actions: List<Action>, best: Lookahead) -> List<Action> {
  proved require model.allows_all(actions)
  claim model.allows_all(result)

  var changed = copy actions
  break_ties(model, edit changed, review_rounds(model, actions, best))
  if changed == actions { return actions }

  allowance = 2.0 * tolerance_for(model)
  earned = settle(
    model,
    :fixed(changed),
    review_rounds(model, changed, best),
    so_far => best.highest_gain - so_far.lowest_gain <= allowance,
    (so_far, passes) => bounds.are_close(
      model, best.gains, changed, so_far.gains, allowance, passes,
    ),
  )

  if earned is none { actions } else { changed }
}

// It gets four times the rounds that the profit took, and twice the work, so that it can afford the
// same leaps.
fn review_rounds(model: Model, actions: [Action], best: Lookahead) -> Int {
  work = max(review_work, 2 * best.rounds * model.outcome_count())
  max(4 * best.rounds, work / model.outcome_count_of(actions))
}

// With round demand levels, a few spare wedges can be carried forever. Selling them next week is
// then always as good as selling them now, so the best values can count on a sale that the chosen
// actions never make. This works out what the actions really earn, replaces each one that another
// clearly beats, and returns whether there were any.
fn review(model: Model, edit actions: [Action], best: Lookahead) -> Bool {
  proved require model.allows_all(actions)
  claim model.allows_all(actions)

  // The actions were chosen with one tolerance for settling and one for ties. A replacement only
  // raises its stock's gain, so the long-run profit stays within those two.
  allowance = 2.0 * tolerance_for(model)
  earned = settle(
    model,
    :fixed(actions),
    review_rounds(model, actions, best),
    so_far => max(so_far.highest_gain, best.highest_gain) - so_far.lowest_gain <= allowance,
    (so_far, passes) => can_improve_safely(model, actions, best, so_far, allowance, passes),
  ) else return false

  improve(model, edit actions, earned)
}

// Whether the improved actions would still be close to the best from each stock. A one-time gain
// might lead into a poorer rhythm.
fn can_improve_safely(
  model: Model,
  actions: [Action],
  best: Lookahead,
  earned: Lookahead,
  allowance: F64,
  passes: Size,
) -> Bool {
  proved require model.allows_all(actions)

  var improved = copy actions
  _ = improve(model, edit improved, earned)
  highs = List.filled_by(actions.size, id => max(earned.gains[id], best.gains[id]))
  bounds.are_close(model, highs, improved, earned.gains, allowance, passes)
}

// Replaces each action that another clearly beats, and returns whether there were any.
fn improve(model: Model, edit actions: [Action], earned: Lookahead) -> Bool {
  proved require model.allows_all(actions)
  claim model.allows_all(actions)

  // The values may be off by the tolerance for each week that the rounds cover, which is two of
  // them. A leap's weeks don't count, since it goes much further than it needs to.
  doubt = tolerance_for(model) * (1.0 + F64(earned.rounds) / 2.0)
  var is_changed = false
  for id, edit action in actions {
    if model.worth(earned.values, id, action) < best_worth(model, earned.values, id) - doubt {
      action = choose(model, earned.values, id, doubt / 2.0)
      is_changed = true
    }
  }

  is_changed
}
