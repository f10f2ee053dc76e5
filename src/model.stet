// A problem as tables: each stock, what each action earns there, and where the week may lead.

import ./cooler { Cooler }
import ./problem { Action, Pricing, Problem }
import ./stock { Stock }

pub const max_states = 250_000

// `count` is none if there are too many to count.
pub data TooManyStates { count: Int? }

// Stocks are numbered by their place in `stocks`, where the empty cooler comes first.
pub type Model {
  pub readonly problem: Problem,
  pub readonly stocks: List<Stock>,
  pub readonly rooms: List<Size>,  // For each stock, the largest order that fits.
  first_states: List<Size>,        // For each stock, the state in which nothing is ordered.
  full: Moves,
  reduced: Moves,
}
  claim @problem.cooler.is_listed_by(@stocks, @problem.cooler.shelf_life - 1)
  claim @rooms.size == @stocks.size
    and every at, stock in @stocks { @problem.cooler.has_room(stock, @rooms[at]) }

// What a week at one of the two prices does to each state.
type Moves {
  chances: List<F64>,      // For each level of demand.
  profits: List<F64>,      // For each state.
  next_stocks: List<u32>,  // For each state, and within that for each level of demand.
}

// This is the only way to get a Model, and solving needs one.
pub fn Model.new(problem: Problem) -> Model {
  claim succeeds == (problem.cooler.state_count() is some(count) and count <= max_states)
  claim if fails { Cooler.every_stock never called }
  claim if succeeds { result.problem == problem }

  count = problem.cooler.state_count()
  if (count else fail TooManyStates { count }) > max_states { fail TooManyStates { count } }

  stocks = problem.cooler.every_stock()
  rooms = stocks.map(stock => problem.cooler.room(stock))
  var numbers = Map<Stock, u32>(), first_states = List<Size>(), states = 0
  for at, stock in stocks {
    numbers[stock] = u32(at)
    first_states.push(states)
    states += rooms[at] + 1
  }

  full = tabulate(problem, numbers, :full)
  reduced = tabulate(problem, numbers, :reduced)
  Model { problem, stocks, rooms, first_states, full, reduced }
}

fn tabulate(problem: Problem, numbers: Map<Stock, u32>, pricing: Pricing) -> Moves {
  levels = problem.offer(pricing).demand.levels
  var moves = Moves { chances: levels.map(level => level.chance()), profits: [], next_stocks: [] }
  for stock, _ in numbers {
    for order in 0..=problem.cooler.room(stock) {
      moves.profits.push(problem.forecast(stock, Action { order, pricing }).profit)
      for level in levels {
        left = problem.play(stock, order, level.wedges).left
        moves.next_stocks.push(numbers.get(left) else panic("every stock is listed"))
      }
    }
  }

  moves
}

fn Model.moves(self, pricing: Pricing) -> read Moves {
  match pricing {
    :full => @full
    :reduced => @reduced
  }
}

// Counts the ways that a week can go, over every state, price and level of demand.
pub fn Model.outcome_count(self) -> Size { @full.next_stocks.size + @reduced.next_stocks.size }

// Returns the average profit of the week in which this action is taken.
pub fn Model.profit(self, stock: Size, action: Action) -> F64 {
  @moves(action.pricing).profits[@first_states[stock] + action.order]
}

// Passes on the stock that each level of demand leaves for next week, and that level's chance.
pub fn Model.each_outcome(self, stock: Size, action: Action, visit: fn(Size, F64)) {
  moves = @moves(action.pricing)
  first = (@first_states[stock] + action.order) * moves.chances.size
  for level, chance in moves.chances { visit(moves.next_stocks[first + level], chance) }
}
