// Looks ahead a round at a time, by relative value iteration, and notices when that stalls.

import ./lookahead { Lookahead, Plan, rounds_per_week }
import ./model { Model }

// Tuning: most problems settle before this round, and so never pay for the dearer checks.
const first_checkpoint = 64

// Tuning: rounds are cheaper than leaps while the gap shrinks by this factor between checkpoints.
const least_shrinkage = 4.0

// Tuning: it takes only half steps until this round.
const half_step_rounds = 200

// Tuning: after that, a stretch is the rounds so far divided by this.
const stretch_divisor = 8

pub type Iteration {
  pub ahead: Lookahead,
  anchor: List<F64>,                  // The values when this stretch of rounds began.
  steps: Int = 0,                     // How far into the stretch it is.
  earlier_gap: F64 = F64.infinity(),  // The gap at the last checkpoint before this round.
}

pub fn Iteration.new(model: Model) -> Iteration {
  zeros = List.filled(model.stocks.size, 0.0)
  Iteration { ahead: Lookahead { values: zeros, gains: zeros }, anchor: zeros }
}

// Moves on from the last round, if there was one, and takes the next.
pub fn Iteration.advance(edit self, model: Model, plan: Plan) {
  proved require plan.is_allowed(model)

  if @is_at_checkpoint() { @earlier_gap = @ahead.gap() }
  if @ahead.rounds > 0 { @step_values() }
  @ahead.take_round(model, plan)
  @ahead.weeks += 1.0 / F64(rounds_per_week)
}

// Checks that cost more than a round wait until the rounds have doubled.
pub fn Iteration.is_at_checkpoint(self) -> Bool {
  @ahead.rounds >= first_checkpoint and @ahead.rounds.is_power_of_two()
}

pub fn Iteration.should_leap(self) -> Bool {
  @is_at_checkpoint() and @ahead.gap() > @earlier_gap / least_shrinkage
}

// Full steps would swing forever when the best plan is a cycle, such as a wheel every other week.
// So each stretch of rounds is pulled back toward its anchor, which averages the values over it
// (Halpern's iteration). A stretch of one round is half a step.
fn Iteration.step_values(edit self) {
  @steps += 1
  pull = 1.0 / F64(@steps + 1)
  for id, edit value in @ahead.values {
    stepped = value + @ahead.gains[id] - @ahead.gains[0]
    value = stepped + pull * (@anchor[id] - stepped)
  }

  if @steps >= stretch(@ahead.rounds) { (@anchor, @steps) = (@ahead.values, 0) }
}

// Half steps suit most problems best, but take about 2n² rounds to even out a cycle of n weeks. A
// stretch that's as long as the cycle does that at once.
fn stretch(rounds: Int) -> Int {
  if rounds < half_step_rounds { 1 } else { rounds / stretch_divisor }
}
