// What fits in the cooler, this week and when each delivery comes, and every stock that it can
// hold.

part proofs/cooler

import ./counting
import ./stock { Stock, Week, play_week }

// Far more than a market stall needs, and small enough that a product of two can't overflow.
pub type Quantity = Int where 1 <= it <= 1_000_000
pub type ShelfLife = Int where 1 <= it <= 52
pub type LeadTime = Int where 0 <= it <= 4

pub data Cooler {
  wheels: Quantity,
  wedges_per_wheel: Quantity,
  shelf_life: ShelfLife,    // The number of weeks in which a wheel can be sold.
  lead_time: LeadTime = 0,  // The number of weeks that an order takes to arrive.
}

pub fn Cooler.capacity(self) -> Size { @wheels * @wedges_per_wheel }

// How many counts a stock has.
pub fn Cooler.columns(self) -> Size { @lead_time + @shelf_life - 1 }

// The wedges in the cooler after the delivery that's this many weeks away, if nothing sells.
pub spec fn Cooler.load(self, stock: [Size], week: Int) -> Int {
  due = stock.first_items(@lead_time)
  delivered = due.first_items(max(week + 1, 0)).sum()
  expired = due.first_items(max(week + 1 - @shelf_life, 0)).sum()
  still_good = stock[due.size..].first_items(max(@shelf_life - 1 - week, 0)).sum()
  (delivered - expired) * @wedges_per_wheel + still_good
}

// A stock fits in the cooler in every week, and since the oldest wedges sell first, only its oldest
// wheel is cut.
pub spec fn Cooler.can_hold(self, stock: [Size]) -> Bool {
  stock.size == @columns() and @can_begin_with(stock)
}

// The same, for just the first columns of a stock.
pub spec fn Cooler.can_begin_with(self, stock: [Size]) -> Bool {
  @never_overfills(stock) and @is_cut_oldest_first(stock)
}

pub spec fn Cooler.never_overfills(self, stock: [Size]) -> Bool {
  every week in 0..@lead_time + 1 { @load(stock, week) <= @wheels * @wedges_per_wheel }
}

pub spec fn Cooler.is_cut_oldest_first(self, stock: [Size]) -> Bool {
  every older in @lead_time..stock.size {
    every age in @lead_time..older {
      if stock[older] > 0 { stock[age] % @wedges_per_wheel == 0 }
    }
  }
}

// An order has to fit on the day it arrives, even if nothing sells until then.
pub spec fn Cooler.has_room(self, stock: [Size], order: Int) -> Bool {
  order >= 0 and @load(stock, @lead_time) + order * @wedges_per_wheel <= @wheels * @wedges_per_wheel
}

// The wedges that each count in a column puts in the cooler, this many weeks from now. That's none
// before they arrive or after they expire.
fn Cooler.weight(self, column: Size, week: LeadTime) -> Size {
  is_due = column < @lead_time
  age = if is_due { week - column } else { week + column - @lead_time + 1 }
  if not (0 <= age < @shelf_life) { 0 } else if is_due { @wedges_per_wheel } else { 1 }
}

// Returns how many more wedges would fit in that week, if nothing sold until then.
fn Cooler.space(self, stock: [Size], week: LeadTime) -> Int {
  claim result == @capacity() - @load(stock, week)

  var space: Int = @capacity()
  for column, count in stock { space -= count * @weight(column, week) }
  space
}

// Returns the largest order that will fit when it arrives. A cut wheel takes up a whole wheel's
// place.
pub fn Cooler.room(self, stock: [Size]) -> Size {
  proved require @has_room(stock, 0)
  claim @has_room(stock, result) and not @has_room(stock, result + 1)

  @space(stock, @lead_time) / @wedges_per_wheel
}

// Returns the highest count that a stock can have in the column after these.
fn Cooler.most_after(self, first: [Size]) -> Size {
  proved require @can_begin_with(first) and first.size < @columns()
  claim every count: Size { @can_begin_with(first + [count]) == (count <= result) }
  claim result <= @capacity()

  on_hand = first[min(@lead_time, first.size)..]
  if on_hand.any(wedges => wedges % @wedges_per_wheel != 0) { return 0 }

  var most = @capacity()
  for week in 0..@lead_time + 1 {
    invariant 0 <= most <= @capacity()
    invariant every count: Size {
      (count <= most) == (count <= @capacity() and @fits_until(first + [count], week))
    }

    prove every count: Size {
      @load(first + [count], week) == @load(first, week) + count * @weight(first.size, week)
    } by {
      one_more_column(self, first, count, week)
    }

    weight = @weight(first.size, week)
    if weight > 0 { most = min(most, @space(first, week) / weight) }
  }

  // A column's cheese is in date in some week, so no count above the capacity fits.
  prove every count: Size {
    if @never_overfills(first + [count]) { count <= @capacity() }
  } by {
    one_more_column(self, first, count, if first.size < @lead_time { first.size } else { 0 })
  }

  most
}

pub type Misfit = cut_out_of_turn | overfills

// Says why the cooler can't hold this stock, or returns none if it can.
pub fn Cooler.misfit(self, stock: [Size]) -> Misfit? {
  require stock.size == @columns()
  claim (result is none) == @can_hold(stock)
  claim (result == :cut_out_of_turn) == not @is_cut_oldest_first(stock)

  on_hand = stock[@lead_time..]
  if on_hand.find_where(wedges => wedges % @wedges_per_wheel != 0) is some(cut) {
    if on_hand[cut + 1..].any(wedges => wedges > 0) { return :cut_out_of_turn }
  }

  for column, count in stock {
    invariant @can_begin_with(stock[..column])

    proof less_fits_too(self, stock, column + 1)
    if count > @most_after(stock[..column]) { return :overfills }
  }

  none
}

// Returns the wheels that arrive this week.
pub fn Cooler.delivery(self, stock: [Size], order: Size) -> Size {
  if @lead_time == 0 { order } else { stock[0] }
}

// Plays a week in which this order is placed.
pub inline fn Cooler.play(self, stock: [Size], order: Size, wanted: Size) -> Week {
  // The order joins the back of the line. The wheels at its front arrive, and they and the wedges
  // on hand are all that can be sold. The rest of the line comes a week nearer.
  spec line = stock[..@lead_time] + [order]
  claim result.left.size == stock.size
  claim result.left[..@lead_time] == line[1..]
  claim Week { ..result, left: result.left[@lead_time..] }
    == play_week(stock[@lead_time..], line[0] * @wedges_per_wheel, wanted)

  week = play_week(stock[@lead_time..], @delivery(stock, order) * @wedges_per_wheel, wanted)
  if @lead_time == 0 { return week }
  Week { ..week, left: stock[1..@lead_time] + [order] + week.left }
}

// The true number of states, as the last claim on `every_stock` shows.
pub spec fn Cooler.states(self) -> Int { @states_from([]) }

// The states of all the stocks that begin with these columns.
spec fn Cooler.states_from(self, first: [Size]) -> Int { @states_onward(first, 0) }

// The same, for those that have at least this many in the next column.
spec fn Cooler.states_onward(self, first: [Size], least: Size) -> Int {
  decreases (max(@columns() - first.size, 0), max(@capacity() + 1 - least, 0))
  claim result >= 0

  if first.size >= @columns() { return max(@order_count(first), 0) }
  if least > @capacity() or not @can_begin_with(first + [least]) { return 0 }
  @states_onward(first + [least], 0) + @states_onward(first, least + 1)
}

// How many different orders a stock has room for, including none at all.
pub spec fn Cooler.order_count(self, stock: [Size]) -> Int {
  (@wheels * @wedges_per_wheel - @load(stock, @lead_time)) / @wedges_per_wheel + 1
}

// Counts the states without listing them. A state is a stock and an order that it has room for,
// since the solver has to weigh each of those. If they're over the limit, it may return none.
pub fn Cooler.state_count(self, limit: Size) -> Int? {
  claim if result is some(count) { count == @states() } else { @states() > limit }

  if @lead_time > 0 { return @count_from([], limit) }
  proof formula_is_right(self, [])
  @count_by_formula()
}

// Returns none if the count is too large to work out.
fn Cooler.count_by_formula(self) -> Int? {
  proved require @lead_time == 0
  spec states = counting.states(@wheels, @wedges_per_wheel, @shelf_life - 1)
  claim if result is some(count) { count == states } else { states > 1 << 56 }

  // The ways to spread up to `wheels` wheels over the ages: wheels + shelf_life choose shelf_life.
  var spreads = 1
  for ages in 1..=@shelf_life {
    // This says what the loop has worked out so far.
    invariant spreads == counting.spreads(@wheels, ages - 1)

    proof counting.spreads_by_ratio(@wheels, ages)
    proof counting.spreads_grow(@wheels, ages, @shelf_life)
    prove states >= counting.spreads(@wheels, @shelf_life)
    spreads = (try spreads.checked_mul(@wheels + ages)) / ages
    prove spreads == counting.spreads(@wheels, ages)
  }

  // Unless all of the wheels are fresh, the oldest may have any number of its wedges left.
  all_fresh = @wheels + 1
  all_fresh.checked_add(try (spreads - all_fresh).checked_mul(@wedges_per_wheel))
}

// The formula doesn't hold with a lead time, since each week until the order comes has its own
// limit. So this counts the states a stock at a time, and stops as soon as they pass the limit.
fn Cooler.count_from(self, first: [Size], limit: Size) -> Size? {
  proved require @can_begin_with(first) and first.size <= @columns()
  decreases @columns() - first.size
  claim if result is some(count) {
    count == @states_from(first) and count <= limit
  } else {
    @states_from(first) > limit
  }

  if first.size == @columns() {
    orders = @room(first) + 1
    return if orders <= limit { orders } else { none }
  }

  var states = 0
  for count in 0..@most_after(first) + 1 {
    invariant 0 <= states <= limit and states + @states_onward(first, count) == @states_from(first)

    states += try @count_from(first + [count], limit - states)
  }

  states
}

spec fn has_no_repeats(stocks: [Stock]) -> Bool {
  every later in 0..stocks.size {
    every at in 0..later { stocks[at] != stocks[later] }
  }
}

// Whether the list has each way to fill the first columns exactly once, and nothing else.
pub spec fn Cooler.is_listed_by(self, stocks: [Stock], filled: Int) -> Bool {
  (every stock in stocks { stock.size == filled and @can_begin_with(stock) })
    and (every stock: Stock {
      if stock.size == filled and @can_begin_with(stock) { stocks.has(stock) }
    })
    and has_no_repeats(stocks)
}

// Lists each stock that a week can begin with, in increasing order, starting with the empty cooler.
pub fn Cooler.every_stock(self) -> List<Stock> {
  claim @is_listed_by(result, @columns())
  claim result.size > 0 and result[0].sum() == 0
  claim result.sum(stock => @order_count(stock)) == @states()

  var stocks: List<Stock> = [[]]
  for filled in 0..@columns() {
    invariant @is_listed_by(stocks, filled)
    invariant stocks.sum(stock => @states_from(stock)) == @states()

    stocks = @with_next_column(stocks)
  }

  prove every stock in stocks { @states_from(stock) == @order_count(stock) }
  stocks
}

// Extends each stock by one more column, in every way that the cooler can hold.
fn Cooler.with_next_column(self, stocks: [Stock]) -> List<Stock> {
  proved require stocks.size > 0 and @is_listed_by(stocks, stocks[0].size)
  proved require stocks[0].size < @columns()
  claim @is_listed_by(result, stocks[0].size + 1)
  claim result.size > 0 and result[0] == stocks[0] + [0]
  claim result.sum(stock => @states_from(stock)) == stocks.sum(stock => @states_from(stock))

  spec filled = stocks[0].size
  var extended = List<Stock>()
  for at, first in stocks {
    // This and the claim on the first extension keep the proof quick.
    invariant if at == 0 {
      extended.size == 0
    } else {
      extended.size > 0 and extended[0] == stocks[0] + [0]
    }

    invariant every stock in extended { stock.size == filled + 1 and @can_begin_with(stock) }
    invariant every stock in extended { stocks[..at].has(stock[..filled]) }
    invariant every stock: Stock {
      if stock.size == filled + 1 and @can_begin_with(stock) and stocks[..at].has(stock[..filled]) {
        extended.has(stock)
      }
    }

    extended.append(@extensions(first))
  }

  prove every stock: Stock {
    if stock.size == filled + 1 and @can_begin_with(stock) { stocks.has(stock[..filled]) }
  } by {
    if stock.size == filled + 1 { less_fits_too(self, stock, filled) }
  }

  extended
}

spec fn Cooler.is_extension(self, stock: [Size], first: [Size]) -> Bool {
  stock.size == first.size + 1 and stock[..first.size] == first and @can_begin_with(stock)
}

fn Cooler.extensions(self, first: Stock) -> List<Stock> {
  proved require @can_begin_with(first) and first.size < @columns()
  claim every stock in result { @is_extension(stock, first) }
  claim every stock: Stock {
    if @is_extension(stock, first) { result.has(stock) }
  }

  claim has_no_repeats(result)
  claim result.size > 0 and result[0] == first + [0]
  claim result.sum(stock => @states_from(stock)) == @states_from(first)

  stocks: List<Stock> = List.filled_by(@most_after(first) + 1, count => first + [count])
  prove every stock: Stock {
    if @is_extension(stock, first) { stocks.has(stock) }
  } by {
    prove stocks[stock[first.size]] == stock
  }

  proof states_add_up(self, first, stocks.map(stock => @states_from(stock)), 0)

  stocks
}

// Whatever is ordered and whatever sells, next week's stock is again one that `every_stock` lists.
pub proof fn no_week_leaves_the_list(cooler: Cooler, stock: Stock, order: Size, wanted: Size) {
  require cooler.can_hold(stock), cooler.has_room(stock, order)
  claim cooler.can_hold(cooler.play(stock, order, wanted).left)

  if cooler.play(stock, order, wanted) returns played {
    next = played.left
    prove cooler.is_cut_oldest_first(next)
    prove every week in 0..cooler.lead_time + 1 {
      cooler.load(next, week) <= cooler.capacity()
    } by {
      a_week_later(cooler, stock, order, next, week)
    }
  }
}

// In any such week, the delivery fits beside the wedges on hand, with a whole place for a cut
// wheel.
pub proof fn every_delivery_fits(cooler: Cooler, stock: Stock, order: Size) {
  require cooler.can_hold(stock), cooler.has_room(stock, order)

  spec places = stock[cooler.lead_time..].sum(wedges => wedges.ceil_div(cooler.wedges_per_wheel))
  claim places + cooler.delivery(stock, order) <= cooler.wheels

  on_hand = stock[cooler.lead_time..]
  places_follow_total(Cooler { ..cooler, lead_time: 0 }, on_hand)
  prove cooler.load(stock, 0) <= cooler.capacity()
  prove on_hand.sum() + cooler.delivery(stock, order) * cooler.wedges_per_wheel <= cooler.capacity()
}
