// Skips rounds of averaging, once the stocks' shares of the weeks are only drifting.
//
// The shares are split into parts. The first is what a leap leaves of them, the second is what a
// leap leaves of the rest, and so on. If they're drifting slowly, a few dozen parts hold them all.
// A round moves each part only by a multiple of the later ones, so it can be taken on just the
// parts' weights. That gives the same shares as taking it stock by stock.

import ./leap { Leap, making_and_taking }
import ./lookahead { rounds_per_week }
import ./model { Model, StockId }
import ./problem { Action }

// Tuning: shares that need more parts than this are changing too quickly to skip.
const max_parts = 60

// Rule: the parts may leave out this much of the shares in all, which is little more than rounding.
const max_rest = 1e-13

pub type Drift { parts: List<List<F64>>, rounds_per_leap: F64 }

// `shares` has one for each of the stocks. Returns none if they change too quickly for leaps of
// this many rounds, or if it would take much more work than the budget.
pub fn Drift.of(
  model: Model,
  actions: [Action],
  ids: [StockId],
  take shares: List<F64>,
  rounds_per_leap: F64,
  budget: Int,
) -> Drift? {
  proved require model.allows_all(actions) and every id in ids { id < actions.size }

  weeks = rounds_per_leap / F64(rounds_per_week)
  leap = try Leap.of(model, actions, ids, weeks, budget / making_and_taking)
  var parts = List<List<F64>>(), rest = shares
  for _ in 0..max_parts {
    part = leap.endings(rest)
    for at, share in part { rest[at] -= share }
    parts.push(part)
    if rest.sum(share => share.abs()) <= max_rest { return Drift { parts, rounds_per_leap } }
  }

  none
}

// Returns each stock's share after this many more rounds, which is a sum of just the last one.
pub fn Drift.shares_after(self, rounds: Size) -> List<F64> { @sum(rounds - 1, rounds) }

// Adds up each stock's share after each of these rounds, of which the next is number 0.
pub fn Drift.sum(self, first: Size, end: Size) -> List<F64> {
  var weights = List.filled(@parts.size, 1.0), totals = List.filled(@parts.size, 0.0)
  for round in 0..end {
    var earlier = 0.0
    for at, edit weight in weights {
      (weight, earlier) = (weight - earlier / @rounds_per_leap, earlier + weight)
      if round >= first { totals[at] += weight }
    }
  }

  var sums = List.filled(@parts[0].size, 0.0)
  for at, part in @parts {
    for row, share in part { sums[row] += totals[at] * share }
  }

  // Rounding can leave a share of nothing a hair below 0, which would print with a minus sign.
  sums.map(sum => max(sum, 0.0))
}
