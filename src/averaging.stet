// Follows a policy from an empty cooler, and keeps the share of weeks that begin with each stock.
// Its methods take `reached`, which lists all the stocks that the policy leads to.

import ./drift { Drift }
import ./leap { least_chance }
import ./model { Model, StockId }
import ./problem { Action }

// Tuning: a skip's leap is the rounds so far divided by this. Whatever is still changing by then is
// slow, next to such a leap.
const leap_divisor = 16.0

// The outcomes that the rounds have weighed, for the proof of the limit on their work.
pub spec data Tally { outcomes: Int }

pub type Averaging {
  pub readonly shares: List<F64>,    // For each stock, after the rounds so far.
  pub readonly averages: List<F64>,  // These are complete after two periods.
  pub readonly weighed: ProofOnly<Tally> = proof_only(Tally { outcomes: 0 }),
  pub readonly rounds: Int = 0,

  // It warms up for this many rounds, and averages over as many more.
  period: Int,

  // Room for a round to work in. It's all 0 between rounds.
  week_later: List<F64>,
}

pub fn Averaging.new(model: Model, period: Int) -> Averaging {
  zeros = List.filled(model.stocks.size, 0.0)
  var averaging = Averaging { shares: zeros, averages: zeros, period, week_later: zeros }
  averaging.shares[0] = 1.0
  averaging
}

// Moves the shares half way to next week's, and returns how much they changed in all.
pub fn Averaging.take_round(edit self, model: Model, actions: [Action], reached: [StockId]) -> F64 {
  // Knowing this, the loops check each id once, and not for each list.
  require @shares.size == @averages.size == @week_later.size == actions.size
  proved require model.allows_all(actions) and every id in reached { id < actions.size }
  spec taken = reached.map(id => actions[id])
  claim @weighed.outcomes
    == old @weighed.outcomes + taken.sum(action => model.level_count(action.pricing))

  for at, id in reached {
    invariant @weighed.outcomes
      == old @weighed.outcomes + taken[..at].sum(action => model.level_count(action.pricing))

    spec levels = model.level_count(actions[id].pricing)
    @weighed = proof_only(Tally { outcomes: @weighed.outcomes + levels })
    share = @shares[id]
    if share > 0.0 {
      model.each_outcome(id, actions[id], (next, chance) => @week_later[next] += share * chance)
    }
  }

  var change = 0.0
  for id in reached {
    step = (replace(edit @week_later[id], 0.0) - @shares[id]) / 2.0
    @shares[id] += step
    if @shares[id] < least_chance { @shares[id] = 0.0 }
    change += step.abs()
    if @rounds >= @period { @averages[id] += @shares[id] / F64(@period) }
  }

  @rounds += 1
  change
}

// Gets to where this many more rounds would, without taking them. It does nothing if the shares are
// still changing quickly, or if it would take much more work than the budget.
pub fn Averaging.try_to_skip(
  edit self,
  model: Model,
  actions: [Action],
  reached: [StockId],
  skipped: Size,
  budget: Int,
) {
  proved require model.allows_all(actions) and every id in reached { id < actions.size }

  so_far = reached.map(id => @shares[id])
  drift = Drift.of(model, actions, reached, so_far, F64(@rounds) / leap_divisor, budget) else return
  for at, share in drift.shares_after(skipped) { @shares[reached[at]] = share }

  // The skipped rounds count toward the averages, apart from any that are still warming up.
  warming_up = (@period - @rounds).clamp(0, skipped)
  for at, sum in drift.sum(warming_up, skipped) { @averages[reached[at]] += sum / F64(@period) }
  @rounds += skipped
}
