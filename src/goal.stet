// What the solver can set out to show about the long-run profit, and looking ahead until it has.

import ./bounds
import ./iteration { Iteration }
import ./leaping { leap_until }
import ./lookahead { Lookahead, Plan, choose_all, improve, tolerance_for }
import ./model { Model }
import ./problem { Action }

// Rule: a card may lose one tolerance for settling, and one for ties.
const tolerances_per_card = 2.0

// Tuning: judging stock by stock gets one pass for this many rounds so far.
const rounds_per_pass = 4

// `best` is the lookahead that met `best_profit`.
pub type Goal =
  | best_profit                                          // The best profit is known.
  | near_best(actions: [Action], best: read Lookahead)   // These actions earn nearly as much.
  | improvable(actions: [Action], best: read Lookahead)  // They still would after `improve`.

// Values the stocks until the goal is met. Returns none if the rounds run out.
pub fn settle(model: Model, goal: Goal, max_rounds: Int) -> Lookahead? {
  proved require goal.plan().is_allowed(model)

  (plan, allowance) = (goal.plan(), goal.allowance(model))
  var iteration = Iteration(model)
  for _ in 0..max_rounds {
    iteration.advance(model, plan)
    if goal.is_met_overall(iteration.ahead, allowance) { return iteration.ahead }
    if not iteration.is_at_checkpoint() { continue }

    passes = iteration.ahead.rounds / rounds_per_pass
    if goal.is_met_by_stock(model, iteration.ahead, allowance, passes) { return iteration.ahead }
    if not iteration.should_leap() { continue }

    leapt = leap_until(model, plan, copy iteration.ahead, ahead => {
      goal.is_met_overall(ahead, allowance) or goal.is_met_by_stock(model, ahead, allowance, passes)
    })

    if leapt is not none { return leapt }
  }

  none
}

fn Goal.plan(self) -> Plan {
  match self {
    :best_profit => :best
    :near_best(actions, _) | :improvable(actions, _) => :fixed(actions)
  }
}

// How far apart the bounds on the weekly profit may be.
fn Goal.allowance(self, model: Model) -> F64 {
  match self {
    :best_profit => tolerance_for(model)
    :near_best(_, _) | :improvable(_, _) => tolerances_per_card * tolerance_for(model)
  }
}

// A plan's long-run profit lies between its lowest and its highest gain, and so does that of the
// actions that the best plan's values suggest. `improve` only raises a stock's gain.
fn Goal.is_met_overall(self, ahead: Lookahead, allowance: F64) -> Bool {
  highest = match self {
    :best_profit => ahead.highest_gain
    :near_best(_, best) => best.highest_gain
    :improvable(_, best) => max(ahead.highest_gain, best.highest_gain)
  }

  highest - ahead.lowest_gain <= allowance
}

// If she can get stuck in a rhythm, the gains may never all meet. So this judges each stock by
// those that it leads to, in at most this many passes.
fn Goal.is_met_by_stock(
  self,
  model: Model,
  ahead: Lookahead,
  allowance: F64,
  passes: Size,
) -> Bool {
  proved require @plan().is_allowed(model)

  if not can_get_stuck(model) { return false }
  match self {
    :best_profit => {
      chosen = choose_all(model, ahead.values, allowance)
      bounds.are_close(model, ahead.gains, chosen, ahead.gains, allowance, passes)
    }
    :near_best(actions, best) => {
      bounds.are_close(model, best.gains, actions, ahead.gains, allowance, passes)
    }
    :improvable(actions, best) => {
      // A one-time gain might lead into a poorer rhythm, so it's the improved actions that count.
      var improved = copy actions
      _ = improve(model, edit improved, ahead)
      highs = List.filled_by(actions.size, id => max(ahead.gains[id], best.gains[id]))
      bounds.are_close(model, highs, improved, ahead.gains, allowance, passes)
    }
  }
}

// With no standing order she can always let the cooler empty, so every stock has the same best
// profit. Even with one, most problems soon settle that way, and a pass costs as much as a round.
fn can_get_stuck(model: Model) -> Bool { model.problem.standing_order > 0 }
