// Shortens the card, by letting neighboring stocks with the same action share a line.

import ./problem { Action }
import ./stock { Stock }

// The stocks whose numbers are in `first..end`.
pub data Line { first: Size, end: Size }

pub fn one_for_each(stocks: [Stock]) -> List<Line> {
  claim splits(result, stocks.size)

  List.filled_by(stocks.size, at => Line { first: at, end: at + 1 })
}

// The stocks of a line differ at just one age, where they count up by one wedge at a time. So a
// range such as 3-6 in that column describes all of them, and no others.
pub fn merged(stocks: [Stock], actions: [Action]) -> List<Line> {
  require actions.size == stocks.size
  claim splits(result, stocks.size)
  claim every line in result {
    every at in line.first..line.end { actions[at] == actions[line.first] }
  }

  var lines = List<Line>(), first = 0
  while first < stocks.size {
    var end = first + 1
    while end < stocks.size
        and actions[end] == actions[first]
        and counts_on(stocks[first..end], stocks[end]) {
      end += 1
    }

    lines.push(Line { first, end })
    first = end
  }

  lines
}

// Whether the lines take up the stocks in turn, so that each stock is on exactly one line.
pub spec fn splits(lines: [Line], stocks: Int) -> Bool {
  (every at, line in lines {
    line.first == end_of(lines[..at]) and line.first < line.end <= stocks
  }) and end_of(lines) == stocks
}

spec fn end_of(lines: [Line]) -> Int { lines.last()?.end else 0 }

// Whether `next` is the line's first stock with one more wedge at one age for each stock so far.
fn counts_on(line: [Stock], next: Stock) -> Bool {
  second = line.get(1) else next
  for age, wedges in line[0] {
    if second[age] == wedges { continue }
    var expected = copy line[0]
    expected[age] += line.size
    return next == expected
  }

  false
}
