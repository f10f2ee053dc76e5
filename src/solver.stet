// Finds the actions with the highest long-run profit per week, in three steps.
//
// 1. It values the stocks until the best profit settles. That takes rounds of relative value
//    iteration and, where those stall, leaps of policy iteration.
// 2. It reviews the actions that those values suggest, so that no gain is put off forever.
// 3. It gives each tie to the action that she'd prefer.
//
// The constants that steer the solver and the averages are each marked as one of two kinds:
// - Rule: README.md or NOTES.md gives its value, or a rule there needs it.
// - Tuning: it was chosen for speed, and no rule depends on its value. Changing it can still change
//   the count of rounds, what fits in a limit on work, or which of two almost equal actions wins.

import ./goal { settle }
import ./lookahead { Lookahead, choose_all, improve, tolerance_for }
import ./model { Model }
import ./problem { Action }
import ./ties { break_ties }

// Rule: when to give up. Work is counted in outcomes weighed, which is `Model.outcome_count` for
// each round. This much takes several minutes.
pub const max_solving_work = 200_000_000_000

// Rule: a review gets this much work, or these multiples of the rounds and of the work that the
// profit took, whichever is most. It can then afford the same leaps.
const least_review_work = 1_000_000_000
const review_rounds_ratio = 4
const review_work_ratio = 2

// Rule: the most reviews. Nearly every problem needs only a few, and the long-run profit is the
// best after any number.
const max_reviews = 20

pub data Policy {
  actions: List<Action>,  // For each of the model's stocks.
  rounds: Int,            // How many rounds it took for the profit to settle.
}

pub data Unsettled { rounds: Int }

// It fails rather than give a policy that isn't known to be the best.
pub fn solve(model: Model, work: Size = max_solving_work) -> Policy {
  claim terminates
  claim if succeeds {
    result.actions.size == model.stocks.size and every at, stock in model.stocks {
      model.problem.cooler.has_room(stock, result.actions[at].order)
        and model.problem.keeps_standing_order(stock, result.actions[at].order)
    }
  }

  max_rounds = work / model.outcome_count()
  best = settle(model, :best_profit, max_rounds) else fail Unsettled { rounds: max_rounds }

  var actions = choose_all(model, best.values, tolerance_for(model))
  for _ in 0..max_reviews {
    if not review(model, edit actions, best) { break }
  }

  Policy { actions: with_ties_broken(model, actions, best), rounds: best.rounds }
}

// With round demand levels, a few spare wedges can be carried forever. Selling them next week is
// then always as good as selling them now, so the best values can count on a sale that the chosen
// actions never make. This works out what the actions really earn, replaces each one that another
// clearly beats, and returns whether there were any.
fn review(model: Model, edit actions: [Action], best: Lookahead) -> Bool {
  proved require model.allows_all(actions)
  claim model.allows_all(actions)

  earned =
    settle(model, :improvable(actions, best), review_rounds(model, actions, best)) else return false

  improve(model, edit actions, earned)
}

// Near ties could add up, or lead into a poorer rhythm by a freak. So the changes only stand if the
// long-run profit is shown to be as close to the best as any card's has to be.
fn with_ties_broken(model: Model, take actions: List<Action>, best: Lookahead) -> List<Action> {
  proved require model.allows_all(actions)
  claim model.allows_all(result)

  var changed = copy actions
  break_ties(model, edit changed, review_rounds(model, actions, best))
  if changed == actions { return actions }

  earned = settle(model, :near_best(changed, best), review_rounds(model, changed, best))
  if earned is none { actions } else { changed }
}

// How many rounds may be spent on valuing these actions.
fn review_rounds(model: Model, actions: [Action], best: Lookahead) -> Int {
  work = max(least_review_work, review_work_ratio * best.rounds * model.outcome_count())
  max(review_rounds_ratio * best.rounds, work / model.outcome_count_of(actions))
}
