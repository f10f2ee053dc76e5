// A problem as tables: each stock, what each action earns there, and where the week may lead.

import ./cooler { Cooler }
import ./problem { Action, Pricing, Problem }
import ./stock { Stock }

pub const max_states = 250_000

// The tables have an outcome for each state at each level of demand. This allows 500 levels at each
// price with the most states, and more with fewer.
pub const max_outcomes = 250_000_000

// `count` is none if there are too many to count, or if counting stopped at the limit.
pub data TooManyStates { count: Int? }

// `levels` counts those of both prices.
pub data TooManyLevels { levels: Int, states: Int }

// A stock's place in `Model.stocks`, where the empty cooler comes first.
pub type StockId = Size

pub type Model {
  pub readonly problem: Problem,
  pub readonly stocks: List<Stock>,
  pub readonly rooms: List<Size>,  // For each stock, the largest order that fits.
  first_states: List<Size>,        // For each stock, the state in which nothing is ordered.
  full: Moves,
  reduced: Moves,
}
  claim @problem.cooler.is_listed_by(@stocks, @problem.cooler.columns())
  claim @rooms.size == @stocks.size and every at, stock in @stocks {
    @problem.cooler.has_room(stock, @rooms[at])
      and not @problem.cooler.has_room(stock, @rooms[at] + 1)
  }
  claim @stocks.size > 0 and @stocks[0].sum() == 0
  // For every stock and every order that fits, the tables say what that week does.
  claim @full.has_weeks(@problem, :full, @stocks, @first_states, @stocks.size)
  claim @reduced.has_weeks(@problem, :reduced, @stocks, @first_states, @stocks.size)
  // Whatever is entered, these take up at most a gigabyte.
  claim @full.next_stocks.size + @reduced.next_stocks.size <= 250_000_000

// What a week at one of the two prices does to each state.
type Moves {
  chances: List<F64>,      // For each level of demand.
  profits: List<F64>,      // For each state.
  next_stocks: List<u32>,  // For each state, and within that for each level of demand.
}

// Whether the tables are right for each order that fits beside each of the first `done` stocks.
spec fn Moves.has_weeks(
  self,
  problem: Problem,
  pricing: Pricing,
  stocks: [Stock],
  first_states: [Size],
  done: Int,
) -> Bool {
  0 <= done <= stocks.size == first_states.size
    and identical(@chances, problem.offer(pricing).demand.levels.map(level => level.chance()))
    and every at in 0..done {
      every order in 0..problem.cooler.wheels + 1 {
        if problem.cooler.has_room(stocks[at], order) {
          @has_week(problem, stocks, first_states[at] + order, stocks[at], Action {
            order,
            pricing,
          })
        }
      }
    }
}

spec fn Moves.has_week(
  self,
  problem: Problem,
  stocks: [Stock],
  state: Int,
  stock: Stock,
  action: Action,
) -> Bool {
  levels = problem.offer(action.pricing).demand.levels
  first = state * levels.size
  0 <= state < @profits.size
    and 0 <= first
    and first + levels.size <= @next_stocks.size
    and identical(@profits[state], problem.forecast(stock, action).profit)
    and every at, level in levels {
      stocks.get(@next_stocks[first + at])
        == problem.cooler.play(stock, action.order, level.wedges).left
    }
}

// This is the only way to get a Model, and solving needs one.
pub fn Model.new(problem: Problem) -> Model {
  claim terminates
  spec listed = problem.full.demand.levels.size + problem.reduced.demand.levels.size
  claim succeeds
    == (problem.cooler.states() <= 250_000 and problem.cooler.states() * listed <= 250_000_000)
  claim if fails { Cooler.every_stock never called }
  claim if succeeds { result.problem == problem }
  claim if succeeds { states_in(result.rooms) == problem.cooler.states() }

  count = problem.cooler.state_count(max_states)
  states = count else fail TooManyStates { count }
  if states > max_states { fail TooManyStates { count } }

  levels = problem.full.demand.levels.size + problem.reduced.demand.levels.size
  if states * levels > max_outcomes { fail TooManyLevels { levels, states } }

  stocks = problem.cooler.every_stock()
  rooms = stocks.map(stock => problem.cooler.room(stock))
  prove states_in(rooms) == states by {
    prove rooms.map(room => room + 1) == stocks.map(stock => problem.cooler.order_count(stock))
  }

  ids = ids_of(stocks)
  first_states = number_states(rooms)
  full = tabulate(problem, :full, stocks, ids, rooms, first_states)
  reduced = tabulate(problem, :reduced, stocks, ids, rooms, first_states)
  Model { problem, stocks, rooms, first_states, full, reduced }
}

spec fn are_places_in(ids: Map<Stock, u32>, stocks: [Stock]) -> Bool {
  every stock, at in ids { stocks.get(at) == stock }
}

fn ids_of(stocks: [Stock]) -> Map<Stock, u32> {
  claim are_places_in(result, stocks)

  var ids = Map<Stock, u32>()
  for at, stock in stocks { ids[stock] = u32(at) }
  ids
}

spec fn states_in(rooms: [Size]) -> Int { rooms.sum(room => room + 1) }

// Returns each stock's first state.
fn number_states(rooms: [Size]) -> List<Size> {
  claim result.size == rooms.size and every at, first in result { first == states_in(rooms[..at]) }

  var first_states = List<Size>(), states = 0
  for room in rooms {
    first_states.push(states)
    states += room + 1
  }

  first_states
}

fn tabulate(
  problem: Problem,
  pricing: Pricing,
  stocks: [Stock],
  ids: Map<Stock, u32>,
  rooms: [Size],
  first_states: [Size],
) -> Moves {
  proved require are_places_in(ids, stocks)
  proved require rooms.size == stocks.size == first_states.size
  proved require every at, stock in stocks {
    not problem.cooler.has_room(stock, rooms[at] + 1) and first_states[at] == states_in(rooms[..at])
  }

  claim result.has_weeks(problem, pricing, stocks, first_states, stocks.size)
  claim result.next_stocks.size == states_in(rooms) * problem.offer(pricing).demand.levels.size

  levels = problem.offer(pricing).demand.levels
  var moves = Moves { chances: levels.map(level => level.chance()), profits: [], next_stocks: [] }
  for at, stock in stocks {
    invariant moves.profits.size == states_in(rooms[..at])

    // The tables are right for the stocks before this one.
    invariant moves.has_weeks(problem, pricing, stocks, first_states, at)

    for order in 0..rooms[at] + 1 {
      invariant moves.profits.size == first_states[at] + order
      invariant every less in 0..order {
        moves.has_week(problem, stocks, first_states[at] + less, stock, Action {
          order: less,
          pricing,
        })
      }

      moves.add_week(problem, stocks, ids, at, Action { order, pricing })
    }
  }

  moves
}

fn Moves.add_week(
  edit self,
  problem: Problem,
  stocks: [Stock],
  ids: Map<Stock, u32>,
  id: StockId,
  action: Action,
) {
  spec levels = problem.offer(action.pricing).demand.levels
  proved require are_places_in(ids, stocks) and id < stocks.size
  proved require @next_stocks.size == @profits.size * levels.size
  claim @has_week(problem, stocks, old @profits.size, stocks[id], action)
  claim @profits.size == old @profits.size + 1 and @next_stocks.size == @profits.size * levels.size
  claim identical(@profits[..old @profits.size], old @profits)
  claim (old @next_stocks).is_prefix_of(@next_stocks)

  @profits.push(problem.forecast(stocks[id], action).profit)
  for level in problem.offer(action.pricing).demand.levels {
    left = problem.cooler.play(stocks[id], action.order, level.wedges).left
    @next_stocks.push(ids.get(left) else panic("every stock is listed"))
  }
}

fn Model.moves(self, pricing: Pricing) -> read Moves {
  match pricing {
    :full => @full
    :reduced => @reduced
  }
}

pub fn Model.ids(self) -> List<StockId> { List.filled_by(@stocks.size, id => StockId(id)) }

// Counts the ways that a week can go, over every state, price and level of demand.
pub fn Model.outcome_count(self) -> Size { @full.next_stocks.size + @reduced.next_stocks.size }

// The same, for a plan that takes just one action at each stock.
pub fn Model.outcome_count_of(self, actions: [Action]) -> Int {
  actions.sum(action => @level_count(action.pricing))
}

pub fn Model.level_count(self, pricing: Pricing) -> Size { @moves(pricing).chances.size }

// Any other action would read another stock's part of the tables.
pub spec fn Model.allows(self, id: Int, action: Action) -> Bool {
  0 <= id < @stocks.size and @problem.cooler.has_room(@stocks[id], action.order)
}

// Whether each stock has one action, whose order fits and keeps to the standing order.
pub spec fn Model.allows_all(self, actions: [Action]) -> Bool {
  actions.size == @stocks.size and every id, action in actions {
    @allows(id, action) and @problem.keeps_standing_order(@stocks[id], action.order)
  }
}

// Passes on each action that she may take: any order that fits and keeps to the standing order, at
// either price.
pub fn Model.each_action(self, id: StockId, visit: fn(Action)) {
  proved require id < @stocks.size

  room = @rooms[id]
  for order in @problem.least_order(room)..=room {
    for pricing in Pricing.all { visit(Action { order, pricing }) }
  }
}

// Returns the average profit of the week in which this action is taken.
pub fn Model.profit(self, id: StockId, action: Action) -> F64 {
  proved require @allows(id, action)
  claim identical(result, @problem.forecast(@stocks[id], action).profit)

  @moves(action.pricing).profits[@first_states[id] + action.order]
}

// Passes on the stock that each level of demand leaves for next week, and that level's chance.
pub fn Model.each_outcome(self, id: StockId, action: Action, visit: fn(StockId, F64)) {
  proved require @allows(id, action)

  moves = @moves(action.pricing)
  first = (@first_states[id] + action.order) * moves.chances.size
  for level, chance in moves.chances { visit(moves.next_stocks[first + level], chance) }
}

// Returns this week's profit plus the value of what's left for next week.
pub fn Model.worth(self, values: [F64], id: StockId, action: Action) -> F64 {
  proved require @allows(id, action)

  var total = @profit(id, action)
  @each_outcome(id, action, (next, chance) => total += chance * values[next])
  total
}

// Lists these stocks and all that the actions can lead to from them, beginning with the last one
// given. A good policy only ever leads to a small part of the stocks that the cooler can hold.
pub fn Model.reached(self, actions: [Action], take waiting: List<StockId>) -> List<StockId> {
  proved require @allows_all(actions)
  claim every id in result { id < actions.size }

  var is_reached = List.filled(actions.size, false)
  var reached = List<Size>()
  while waiting.pop() is some(id) {
    decreases (is_reached.count(is_done => not is_done), waiting.size)

    if is_reached[id] { continue }
    is_reached[id] = true
    reached.push(id)
    @each_outcome(id, actions[id], (next, _) => waiting.push(next))
  }

  reached
}

// Lists what `each_outcome` passes on, since a claim can't speak of a callback.
pub fn Model.outcomes(self, id: StockId, action: Action) -> List<(StockId, F64)> {
  proved require @allows(id, action)
  spec levels = @problem.offer(action.pricing).demand.levels
  claim result.size == levels.size and every at, level in levels {
    @stocks.get(result[at].0) == @problem.cooler.play(@stocks[id], action.order, level.wedges).left
      and identical(result[at].1, level.chance())
  }

  var outcomes = List<(StockId, F64)>()
  spec moves = @moves(action.pricing)
  spec state = @first_states[id] + action.order

  // The model's claims, for just this week.
  prove moves.has_week(@problem, @stocks, state, @stocks[id], action)
  @each_outcome(id, action, (next, chance) => outcomes.push((next, chance)))

  // What was passed on is that week's part of the tables.
  prove outcomes.size == moves.chances.size and every at, chance in moves.chances {
    outcomes[at].0 == moves.next_stocks[state * moves.chances.size + at]
      and identical(outcomes[at].1, chance)
  }

  outcomes
}
