// A problem as tables: each stock, what each action earns there, and where the week may lead.

import ./cooler { Cooler }
import ./problem { Action, Pricing, Problem }
import ./stock { Stock }

pub const max_states = 250_000

// The tables have an outcome for each state at each level of demand. This allows 500 levels at each
// price with the most states, and more with fewer.
pub const max_outcomes = 250_000_000

// `count` is none if there are too many to count, or if counting stopped at the limit.
pub data TooManyStates { count: Int? }

// `levels` counts those of both prices.
pub data TooManyLevels { levels: Int, states: Int }

// Stocks are numbered by their place in `stocks`, where the empty cooler comes first.
pub type Model {
  pub readonly problem: Problem,
  pub readonly stocks: List<Stock>,
  pub readonly rooms: List<Size>,  // For each stock, the largest order that fits.
  first_states: List<Size>,        // For each stock, the state in which nothing is ordered.
  full: Moves,
  reduced: Moves,
}
  claim @problem.cooler.is_listed_by(@stocks, @problem.cooler.columns())
  claim @rooms.size == @stocks.size and every at, stock in @stocks {
    @problem.cooler.has_room(stock, @rooms[at])
      and not @problem.cooler.has_room(stock, @rooms[at] + 1)
  }
  claim @stocks.size > 0 and @stocks[0].sum() == 0
  // For every stock and every order that fits, the tables say what that week does.
  claim @full.has_weeks(@problem, :full, @stocks, @first_states, @stocks.size)
  claim @reduced.has_weeks(@problem, :reduced, @stocks, @first_states, @stocks.size)
  // Whatever is entered, these take up at most a gigabyte.
  claim @full.next_stocks.size + @reduced.next_stocks.size <= 250_000_000

// What a week at one of the two prices does to each state.
type Moves {
  chances: List<F64>,      // For each level of demand.
  profits: List<F64>,      // For each state.
  next_stocks: List<u32>,  // For each state, and within that for each level of demand.
}

// Whether the tables are right for each order that fits beside each of the first `done` stocks.
spec fn Moves.has_weeks(
  self,
  problem: Problem,
  pricing: Pricing,
  stocks: [Stock],
  first_states: [Size],
  done: Int,
) -> Bool {
  0 <= done <= stocks.size == first_states.size
    and identical(@chances, problem.offer(pricing).demand.levels.map(level => level.chance()))
    and every at in 0..done {
      every order in 0..problem.cooler.wheels + 1 {
        if problem.cooler.has_room(stocks[at], order) {
          @has_week(problem, stocks, first_states[at] + order, stocks[at], Action {
            order,
            pricing,
          })
        }
      }
    }
}

spec fn Moves.has_week(
  self,
  problem: Problem,
  stocks: [Stock],
  state: Int,
  stock: Stock,
  action: Action,
) -> Bool {
  levels = problem.offer(action.pricing).demand.levels
  first = state * levels.size
  0 <= state < @profits.size
    and 0 <= first
    and first + levels.size <= @next_stocks.size
    and identical(@profits[state], problem.forecast(stock, action).profit)
    and every at, level in levels {
      stocks.get(@next_stocks[first + at])
        == problem.cooler.play(stock, action.order, level.wedges).left
    }
}

// This is the only way to get a Model, and solving needs one.
pub fn Model.new(problem: Problem) -> Model {
  claim terminates
  spec listed = problem.full.demand.levels.size + problem.reduced.demand.levels.size
  claim succeeds
    == (problem.cooler.states() <= 250_000 and problem.cooler.states() * listed <= 250_000_000)
  claim if fails { Cooler.every_stock never called }
  claim if succeeds { result.problem == problem }
  claim if succeeds { states_in(result.rooms) == problem.cooler.states() }

  count = problem.cooler.state_count(max_states)
  states = count else fail TooManyStates { count }
  if states > max_states { fail TooManyStates { count } }

  levels = problem.full.demand.levels.size + problem.reduced.demand.levels.size
  if states * levels > max_outcomes { fail TooManyLevels { levels, states } }

  stocks = problem.cooler.every_stock()
  rooms = stocks.map(stock => problem.cooler.room(stock))
  prove states_in(rooms) == states by {
    prove rooms.map(room => room + 1) == stocks.map(stock => problem.cooler.order_count(stock))
  }

  numbers = number_each(stocks)
  first_states = number_states(rooms)
  full = tabulate(problem, :full, stocks, numbers, rooms, first_states)
  reduced = tabulate(problem, :reduced, stocks, numbers, rooms, first_states)
  Model { problem, stocks, rooms, first_states, full, reduced }
}

spec fn are_places_in(numbers: Map<Stock, u32>, stocks: [Stock]) -> Bool {
  every stock, at in numbers { stocks.get(at) == stock }
}

fn number_each(stocks: [Stock]) -> Map<Stock, u32> {
  claim are_places_in(result, stocks)

  var numbers = Map<Stock, u32>()
  for at, stock in stocks { numbers[stock] = u32(at) }
  numbers
}

spec fn states_in(rooms: [Size]) -> Int { rooms.sum(room => room + 1) }

// Returns each stock's first state.
fn number_states(rooms: [Size]) -> List<Size> {
  claim result.size == rooms.size and every at, first in result { first == states_in(rooms[..at]) }

  var first_states = List<Size>(), states = 0
  for room in rooms {
    first_states.push(states)
    states += room + 1
  }

  first_states
}

fn tabulate(
  problem: Problem,
  pricing: Pricing,
  stocks: [Stock],
  numbers: Map<Stock, u32>,
  rooms: [Size],
  first_states: [Size],
) -> Moves {
  proved require are_places_in(numbers, stocks)
  proved require rooms.size == stocks.size == first_states.size
  proved require every at, stock in stocks {
    not problem.cooler.has_room(stock, rooms[at] + 1) and first_states[at] == states_in(rooms[..at])
  }

  claim result.has_weeks(problem, pricing, stocks, first_states, stocks.size)
  claim result.next_stocks.size == states_in(rooms) * problem.offer(pricing).demand.levels.size

  levels = problem.offer(pricing).demand.levels
  var moves = Moves { chances: levels.map(level => level.chance()), profits: [], next_stocks: [] }
  for at, stock in stocks {
    invariant moves.profits.size == states_in(rooms[..at])

    // The tables are right for the stocks before this one.
    invariant moves.has_weeks(problem, pricing, stocks, first_states, at)

    for order in 0..rooms[at] + 1 {
      invariant moves.profits.size == first_states[at] + order
      invariant every less in 0..order {
        moves.has_week(problem, stocks, first_states[at] + less, stock, Action {
          order: less,
          pricing,
        })
      }

      moves.add_week(problem, stocks, numbers, at, Action { order, pricing })
    }
  }

  moves
}

fn Moves.add_week(
  edit self,
  problem: Problem,
  stocks: [Stock],
  numbers: Map<Stock, u32>,
  stock: Size,
  action: Action,
) {
  spec levels = problem.offer(action.pricing).demand.levels
  proved require are_places_in(numbers, stocks) and stock < stocks.size
  proved require @next_stocks.size == @profits.size * levels.size
  claim @has_week(problem, stocks, old @profits.size, stocks[stock], action)
  claim @profits.size == old @profits.size + 1 and @next_stocks.size == @profits.size * levels.size
  claim identical(@profits[..old @profits.size], old @profits)
  claim (old @next_stocks).is_prefix_of(@next_stocks)

  @profits.push(problem.forecast(stocks[stock], action).profit)
  for level in problem.offer(action.pricing).demand.levels {
    left = problem.cooler.play(stocks[stock], action.order, level.wedges).left
    @next_stocks.push(numbers.get(left) else panic("every stock is listed"))
  }
}

fn Model.moves(self, pricing: Pricing) -> read Moves {
  match pricing {
    :full => @full
    :reduced => @reduced
  }
}

// Counts the ways that a week can go, over every state, price and level of demand.
pub fn Model.outcome_count(self) -> Size { @full.next_stocks.size + @reduced.next_stocks.size }

// The same, for a plan that takes just one action at each stock.
pub fn Model.outcome_count_of(self, actions: [Action]) -> Int {
  actions.sum(action => @level_count(action.pricing))
}

pub fn Model.level_count(self, pricing: Pricing) -> Size { @moves(pricing).chances.size }

// Any other action would read another stock's part of the tables.
pub spec fn Model.allows(self, stock: Int, action: Action) -> Bool {
  0 <= stock < @stocks.size and @problem.cooler.has_room(@stocks[stock], action.order)
}

// Whether each stock has one action, whose order fits and keeps to the standing order.
pub spec fn Model.allows_all(self, actions: [Action]) -> Bool {
  actions.size == @stocks.size and every stock, action in actions {
    @allows(stock, action) and @problem.keeps_standing_order(@stocks[stock], action.order)
  }
}

// Returns the average profit of the week in which this action is taken.
pub fn Model.profit(self, stock: Size, action: Action) -> F64 {
  proved require @allows(stock, action)
  claim identical(result, @problem.forecast(@stocks[stock], action).profit)

  @moves(action.pricing).profits[@first_states[stock] + action.order]
}

// Passes on the stock that each level of demand leaves for next week, and that level's chance.
pub fn Model.each_outcome(self, stock: Size, action: Action, visit: fn(Size, F64)) {
  proved require @allows(stock, action)

  moves = @moves(action.pricing)
  first = (@first_states[stock] + action.order) * moves.chances.size
  for level, chance in moves.chances { visit(moves.next_stocks[first + level], chance) }
}

// Returns this week's profit plus the value of what's left for next week.
pub fn Model.worth(self, values: [F64], stock: Size, action: Action) -> F64 {
  proved require @allows(stock, action)

  var total = @profit(stock, action)
  @each_outcome(stock, action, (next, chance) => total += chance * values[next])
  total
}

// Lists these stocks and all that the actions can lead to from them, beginning with the last one
// given. A good policy only ever leads to a small part of the stocks that the cooler can hold.
pub fn Model.reached(self, actions: [Action], take waiting: List<Size>) -> List<Size> {
  proved require @allows_all(actions)
  claim every stock in result { stock < actions.size }

  var is_reached = List.filled(actions.size, false)
  var reached = List<Size>()
  while waiting.pop() is some(stock) {
    decreases (is_reached.count(is_done => not is_done), waiting.size)

    if is_reached[stock] { continue }
    is_reached[stock] = true
    reached.push(stock)
    @each_outcome(stock, actions[stock], (next, _) => waiting.push(next))
  }

  reached
}

// Lists what `each_outcome` passes on, since a claim can't speak of a callback.
pub fn Model.outcomes(self, stock: Size, action: Action) -> List<(Size, F64)> {
  proved require @allows(stock, action)
  spec levels = @problem.offer(action.pricing).demand.levels
  claim result.size == levels.size and every at, level in levels {
    @stocks.get(result[at].0)
        == @problem.cooler.play(@stocks[stock], action.order, level.wedges).left
      and identical(result[at].1, level.chance())
  }

  var outcomes = List<(Size, F64)>()
  spec moves = @moves(action.pricing)
  spec state = @first_states[stock] + action.order

  // The model's claims, for just this week.
  prove moves.has_week(@problem, @stocks, state, @stocks[stock], action)
  @each_outcome(stock, action, (next, chance) => outcomes.push((next, chance)))

  // What was passed on is that week's part of the tables.
  prove outcomes.size == moves.chances.size and every at, chance in moves.chances {
    outcomes[at].0 == moves.next_stocks[state * moves.chances.size + at]
      and identical(outcomes[at].1, chance)
  }

  outcomes
}
