// Shortens the card, by letting neighboring stocks with the same action share a line.

import ./cooler { Cooler }
import ./problem { Action }
import ./stock { Stock }

// The stocks whose numbers are in `first..end`.
pub data Line { first: Size, end: Size }

// Whether a seller with this stock would stop at this line. It shows a range for each column, from
// its first stock's count to its last one's.
pub spec fn Line.matches(self, stocks: [Stock], stock: [Size]) -> Bool {
  @first < @end <= stocks.size and is_between(stock, stocks[@first], stocks[@end - 1])
}

pub spec fn is_between(stock: [Size], least: [Size], most: [Size]) -> Bool {
  least.size == stock.size
    and most.size == stock.size
    and every age in 0..stock.size { least[age] <= stock[age] <= most[age] }
}

// Whether its ranges describe its own stocks and no others, and those all have one action.
pub spec fn Line.is_exact(self, stocks: [Stock], actions: [Action]) -> Bool {
  @first < @end <= stocks.size
    and actions.size == stocks.size
    and (every at in @first..@end {
      actions[at] == actions[@first] and @matches(stocks, stocks[at])
    })
    and every stock: Stock {
      if @matches(stocks, stock) { stocks[@first..@end].has(stock) }
    }
}

pub spec fn are_exact(lines: [Line], stocks: [Stock], actions: [Action]) -> Bool {
  splits(lines, stocks.size) and every line in lines { line.is_exact(stocks, actions) }
}

// A stock that the cooler can hold matches exactly one line, and any other stock matches none.
pub proof fn one_line_matches(
  cooler: Cooler,
  stocks: [Stock],
  actions: [Action],
  lines: [Line],
  stock: Stock,
) {
  require cooler.is_listed_by(stocks, cooler.columns()), are_exact(lines, stocks, actions)
  claim cooler.can_hold(stock) == any line in lines { line.matches(stocks, stock) }
  claim every later in 0..lines.size {
    every at in 0..later {
      not (lines[at].matches(stocks, stock) and lines[later].matches(stocks, stock))
    }
  }

  lines_are_apart(lines, stocks.size)
  if stocks.find(stock) is some(at) { some_line_has(lines, stocks.size, at) }
}

proof fn lines_are_apart(lines: [Line], stock_count: Int) {
  require splits(lines, stock_count)
  claim every later in 0..lines.size {
    every at in 0..later { lines[at].end <= lines[later].first }
  }
}

proof fn some_line_has(lines: [Line], stock_count: Int, at: Int) {
  require splits(lines, stock_count), 0 <= at < stock_count
  claim any line in lines { line.first <= at < line.end }

  if lines.find_where(line => at < line.end) is some(found) { prove lines[found].first <= at }
}

pub fn one_for_each(stocks: [Stock]) -> List<Line> {
  claim splits(result, stocks.size)
  claim every at, line in result { line == Line { first: at, end: at + 1 } }

  List.filled_by(stocks.size, at => Line { first: at, end: at + 1 })
}

pub fn merged(stocks: [Stock], actions: [Action]) -> List<Line> {
  require actions.size == stocks.size
  claim terminates
  claim are_exact(result, stocks, actions)

  var lines = List<Line>(), first = 0
  while first < stocks.size {
    invariant every line in lines { line.is_exact(stocks, actions) }

    line = longest_line(stocks, actions, first)
    lines.push(line)
    first = line.end
  }

  lines
}

// The stocks of a line differ in just one column, where they count up by one at a time.
fn longest_line(stocks: [Stock], actions: [Action], first: Size) -> Line {
  require first < stocks.size, actions.size == stocks.size
  claim result.first == first and result.is_exact(stocks, actions)

  var end = first + 1
  if end == stocks.size { return Line { first, end } }
  age = first_difference(stocks[first], stocks[end]) else return Line { first, end }

  var next = copy stocks[first]
  next[age] += 1
  while end < stocks.size and actions[end] == actions[first] and stocks[end] == next {
    invariant every at in first..end { has_more(stocks[at], stocks[first], age, at - first) }

    next[age] += 1
    end += 1
  }

  // A stock within the ranges is the one that's as far down the line as it has extra wedges.
  prove every stock: Stock {
    if is_between(stock, stocks[first], stocks[end - 1]) { stocks[first..end].has(stock) }
  } by {
    // This is its place on the line.
    prove stocks[first + stock[age] - stocks[first][age]] == stock
  }

  Line { first, end }
}

// Whether the stock is `base` with this many more wedges at one age.
spec fn has_more(stock: [Size], base: [Size], age: Int, wedges: Int) -> Bool {
  stock.size == base.size and every at in 0..base.size {
    stock[at] == base[at] + if at == age { wedges } else { 0 }
  }
}

fn first_difference(stock: Stock, other: Stock) -> Size? {
  for age, wedges in stock {
    if other[age] != wedges { return age }
  }

  none
}

// Whether the lines take up the stocks in turn, so that each stock is on exactly one line.
pub spec fn splits(lines: [Line], stock_count: Int) -> Bool {
  (every at, line in lines {
    line.first == end_of(lines[..at]) and line.first < line.end <= stock_count
  }) and end_of(lines) == stock_count
}

spec fn end_of(lines: [Line]) -> Int { lines.last()?.end else 0 }
