// What fits in the cooler, and every stock that it can hold.

import ./counting
import ./stock { Stock, play_week }

// Far more than a market stall needs, and small enough that a product of two can't overflow.
pub type Quantity = Int where 1 <= it <= 1_000_000
pub type ShelfLife = Int where 1 <= it <= 52

pub data Cooler {
  wheels: Quantity,
  wedges_per_wheel: Quantity,
  shelf_life: ShelfLife,  // The number of weeks in which a wheel can be sold.
}

pub fn Cooler.capacity(self) -> Size { @wheels * @wedges_per_wheel }

// A stock fits in the cooler, and since the oldest wedges sell first, only its oldest wheel is cut.
pub spec fn Cooler.can_hold(self, stock: [Size]) -> Bool {
  stock.size == @shelf_life - 1 and @can_begin_with(stock)
}

// The same, for just the youngest part of a stock.
pub spec fn Cooler.can_begin_with(self, stock: [Size]) -> Bool {
  stock.sum() <= @wheels * @wedges_per_wheel and every older in 0..stock.size {
    every age in 0..older {
      if stock[older] > 0 { stock[age] % @wedges_per_wheel == 0 }
    }
  }
}

pub spec fn Cooler.has_room(self, stock: [Size], order: Int) -> Bool {
  order >= 0 and stock.sum() + order * @wedges_per_wheel <= @wheels * @wedges_per_wheel
}

// Returns the largest order that fits beside the stock. A cut wheel takes up a whole wheel's place.
pub fn Cooler.room(self, stock: [Size]) -> Size {
  require stock.sum() <= @capacity()
  claim @has_room(stock, result) and not @has_room(stock, result + 1)

  (@capacity() - stock.sum()) / @wedges_per_wheel
}

// The true number of states, as the last claim on `every_stock` shows.
pub spec fn Cooler.states(self) -> Int {
  counting.states(@wheels, @wedges_per_wheel, @shelf_life - 1)
}

// The states of all the stocks that begin with these youngest ages.
spec fn Cooler.states_from(self, younger: [Size]) -> Int {
  space = @wheels * @wedges_per_wheel - younger.sum()
  counting.states_in_space(space, @wedges_per_wheel, @shelf_life - 1 - younger.size)
}

// How many different orders fit beside the stock, including none at all.
pub spec fn Cooler.order_count(self, stock: [Size]) -> Int {
  (@wheels * @wedges_per_wheel - stock.sum()) / @wedges_per_wheel + 1
}

// Counts the states without listing them, or returns none if the count is too large to work out.
// A state is a stock just after its delivery, since the solver has to weigh each of those.
pub fn Cooler.state_count(self) -> Int? {
  claim if result is some(count) { count == @states() } else { @states() > 1 << 56 }

  // The ways to spread up to `wheels` wheels over the ages: wheels + shelf_life choose shelf_life.
  var spreads = 1
  for ages in 1..=@shelf_life {
    invariant spreads == counting.spreads(@wheels, ages - 1)

    proof counting.spreads_by_ratio(@wheels, ages)
    proof counting.spreads_grow(@wheels, ages, @shelf_life)
    prove @states() >= counting.spreads(@wheels, @shelf_life)
    spreads = (try spreads.checked_mul(@wheels + ages)) / ages
    prove spreads == counting.spreads(@wheels, ages)
  }

  // Unless all of the wheels are fresh, the oldest may have any number of its wedges left.
  all_fresh = @wheels + 1
  all_fresh.checked_add(try (spreads - all_fresh).checked_mul(@wedges_per_wheel))
}

spec fn has_no_repeats(stocks: [Stock]) -> Bool {
  every later in 0..stocks.size {
    every at in 0..later { stocks[at] != stocks[later] }
  }
}

// Whether the list has each way to fill the youngest ages exactly once, and nothing else.
pub spec fn Cooler.is_listed_by(self, stocks: [Stock], ages: Int) -> Bool {
  (every stock in stocks { stock.size == ages and @can_begin_with(stock) })
    and (every stock: Stock {
      if stock.size == ages and @can_begin_with(stock) { stocks.has(stock) }
    })
    and has_no_repeats(stocks)
}

// Lists each stock that a week can begin with, in increasing order, starting with the empty cooler.
pub fn Cooler.every_stock(self) -> List<Stock> {
  claim @is_listed_by(result, @shelf_life - 1)
  claim result.size > 0 and result[0].sum() == 0
  claim result.sum(stock => @order_count(stock)) == @states()

  var stocks: List<Stock> = [[]]
  for ages in 0..@shelf_life - 1 {
    invariant @is_listed_by(stocks, ages)
    invariant stocks.sum(stock => @states_from(stock)) == @states()

    stocks = @with_older_wedges(stocks)
  }

  prove every stock in stocks { @states_from(stock) == @order_count(stock) }
  stocks
}

// Extends each stock by one more age, in every way that the cooler can hold.
fn Cooler.with_older_wedges(self, stocks: [Stock]) -> List<Stock> {
  proved require stocks.size > 0 and @is_listed_by(stocks, stocks[0].size)
  proved require stocks[0].size < @shelf_life - 1
  claim @is_listed_by(result, stocks[0].size + 1)
  claim result.size > 0 and result[0] == stocks[0] + [0]
  claim result.sum(stock => @states_from(stock)) == stocks.sum(stock => @states_from(stock))

  spec ages = stocks[0].size
  var extended = List<Stock>()
  for at, younger in stocks {
    // This and the claim on the first extension keep the proof quick.
    invariant if at == 0 {
      extended.size == 0
    } else {
      extended.size > 0 and extended[0] == stocks[0] + [0]
    }

    invariant every stock in extended { stock.size == ages + 1 and @can_begin_with(stock) }
    invariant every stock in extended { stocks[..at].has(stock[..ages]) }
    invariant every stock: Stock {
      if stock.size == ages + 1 and @can_begin_with(stock) and stocks[..at].has(stock[..ages]) {
        extended.has(stock)
      }
    }

    extended.append(@extensions(younger))
  }

  prove every stock: Stock {
    if stock.size == ages + 1 and @can_begin_with(stock) { stocks.has(stock[..ages]) }
  }

  extended
}

spec fn Cooler.is_extension(self, stock: [Size], younger: [Size]) -> Bool {
  stock.size == younger.size + 1 and stock[..younger.size] == younger and @can_begin_with(stock)
}

fn Cooler.extensions(self, younger: Stock) -> List<Stock> {
  proved require @can_begin_with(younger) and younger.size < @shelf_life - 1
  claim every stock in result { @is_extension(stock, younger) }
  claim every stock: Stock {
    if @is_extension(stock, younger) { result.has(stock) }
  }

  claim has_no_repeats(result)
  claim result.size > 0 and result[0] == younger + [0]
  claim result.sum(stock => @states_from(stock)) == @states_from(younger)

  is_uncut = younger.all(wedges => wedges % @wedges_per_wheel == 0)
  most = if is_uncut { @capacity() - younger.sum() } else { 0 }
  stocks: List<Stock> = List.filled_by(most + 1, wedges => younger + [wedges])
  prove every stock: Stock {
    if @is_extension(stock, younger) { stocks.has(stock) }
  } by {
    prove stocks[stock[younger.size]] == stock
  }

  spec space = @capacity() - younger.sum()
  spec counts = stocks.map(stock => @states_from(stock))
  proof cut_shows_in_total(self, younger)
  prove is_uncut == (space % @wedges_per_wheel == 0)
  prove if is_uncut { counts.sum() == @states_from(younger) } by {
    counting.one_more_age(counts, @wedges_per_wheel, @shelf_life - 2 - younger.size)
  }

  stocks
}

proof fn cut_shows_in_total(cooler: Cooler, stock: [Size]) {
  require cooler.can_begin_with(stock)
  claim (stock.sum() % cooler.wedges_per_wheel == 0)
    == every wedges in stock { wedges % cooler.wedges_per_wheel == 0 }

  if stock.last() is some(oldest) {
    younger = stock[..stock.size - 1]
    cut_shows_in_total(cooler, younger)
    if oldest > 0 {
      prove every wedges in younger { wedges % cooler.wedges_per_wheel == 0 }
    }
  }
}

// Whatever is ordered and whatever sells, next week's stock is again one that `every_stock` lists.
pub proof fn no_week_leaves_the_list(cooler: Cooler, stock: Stock, order: Size, wanted: Size) {
  require cooler.can_hold(stock), cooler.has_room(stock, order)
  claim cooler.can_hold(play_week(stock, order * cooler.wedges_per_wheel, wanted).left)
}
