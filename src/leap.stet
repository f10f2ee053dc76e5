// Follows a plan for any number of weeks at once, by sparse Gaussian elimination.
//
// A leap has no fixed length. Before each week, the odds are 1 to `weeks` that it ends, so `weeks`
// is just its average. That makes it a set of linear equations, which have one solution even if the
// plan has cycles, or stocks that never lead to each other. Chances are never subtracted, so that
// rare weeks aren't lost in rounding (the method of Grassmann, Taksar and Heyman).

import ./model { Model, StockId }
import ./problem { Action }

// Rule: smaller chances count as none. Left to dwindle, they'd become subnormal floats, on which
// arithmetic is dozens of times slower. This has to be far too small to show in any figure.
pub const least_chance = 1e-30

// Tuning: this many take up a few hundred megabytes.
const max_links = 8_000_000

// Tuning: storing a row or a link takes about as long as weighing this many outcomes.
const work_to_store = 50

// Tuning: a pass of elimination takes the cheapest rows, about as many as are left divided by this.
const batch_divisor = 16

// Tuning: taking a leap some dozens of times is about as much work as making it, so the two come to
// this many times `Leap.work`.
pub const making_and_taking = 2

data Link { row: Size, chance: F64 = 0.0 }

// A stock's equation. It links only to rows that come after it in the order of elimination.
data Row {
  onward: List<Link> = [],
  inward: List<Link> = [],  // These are weeded, and get their chances, when it's eliminated.
  sources: Int = 0,         // How many of the rows that are left lead here.
  ending: F64,              // The odds that the leap ends before she gets to another row.
  leaving: F64 = 0.0,       // That plus the onward chances. It's 0 until the row is eliminated.
}

pub type Leap {
  pub readonly work: Int,  // What it took to make, in outcomes weighed.
  weeks: F64,
  rows: List<Row>,
  order: List<Size> = [],  // The rows, as they were eliminated.
  links: Int = 0,
  slots: List<Size>,  // Where to find the link to each row, in the row that's being changed.
}

// It covers just these stocks, which have to include all that they lead to. Returns none if it
// would take more work than the budget, or too much memory, as it does where demand shuffles
// thousands of stocks well.
pub fn Leap.of(model: Model, actions: [Action], ids: [StockId], weeks: F64, budget: Int) -> Leap? {
  proved require model.allows_all(actions) and every id in ids { id < actions.size }
  claim terminates

  var row_of: List<u32?> = List.filled(actions.size, none)
  for row, id in ids { row_of[id] = u32(row) }

  var leap = Leap {
    work: ids.size * work_to_store,
    weeks,
    rows: List.filled(ids.size, Row { ending: 1.0 / weeks }),
    slots: List.filled(ids.size, Size(0)),
  }

  for row, id in ids {
    model.each_outcome(id, actions[id], (next, chance) => {
      leap.link(row, row_of[next] else panic("the stocks lead only to each other"), chance)
    })

    if leap.is_too_large(budget) { return none }
  }

  if leap.eliminate_all(budget) { leap } else { none }
}

fn Leap.is_too_large(self, budget: Int) -> Bool { @work > budget or @links > max_links }

// Takes the cheapest rows first, which keeps the links few. Returns false if it grew too large.
fn Leap.eliminate_all(edit self, budget: Int) -> Bool {
  var left = List.filled_by(@rows.size, row => Size(row))

  // Each pass takes at least one row.
  for _ in 0..left.size {
    if left.is_empty() { break }
    left.sort_by_int(row => @cost(row))
    cheap = @cost(left[left.size / batch_divisor])
    for row in left {
      if @cost(row) <= cheap { @eliminate(row) }
      if @is_too_large(budget) { return false }
    }

    left.retain(row => @is_left(row))
  }

  true
}

// The most links that eliminating this row could add.
fn Leap.cost(self, row: Size) -> Int { @rows[row].sources * @rows[row].onward.size }

fn Leap.is_left(self, row: Size) -> Bool { @rows[row].leaving == 0.0 }

// Has each row that leads to this one go straight on to where this one leads.
fn Leap.eliminate(edit self, via: Size) {
  var row = replace(edit @rows[via], Row { ending: 0.0 })
  row.leaving = row.ending + row.onward.sum(link => link.chance)
  row.inward.retain(link => @is_left(link.row))
  for link in row.onward { @rows[link.row].sources -= 1 }

  for edit source in row.inward {
    from = source.row
    for slot, link in @rows[from].onward { @slots[link.row] = slot }
    @work += @rows[from].onward.size

    source.chance = @rows[from].onward[@slots[via]].chance
    share = source.chance / row.leaving
    @rows[from].ending += share * row.ending
    for link in row.onward { @link(from, link.row, share * link.chance) }
    _ = @rows[from].onward.swap_remove(@slots[via])
  }

  @rows[via] = row
  @order.push(via)
}

// Adds to the chance of going from one row to another. Staying put needs no link.
inline fn Leap.link(edit self, from: Size, to: Size, chance: F64) {
  @work += 1
  if from == to or chance < least_chance { return }
  if edit @rows[from].onward.get(@slots[to]) is some(link) and link.row == to {
    link.chance += chance
    return
  }

  @slots[to] = @rows[from].onward.size
  @rows[from].onward.push(Link { row: to, chance })
  @rows[to].inward.push(Link { row: from })
  @rows[to].sources += 1
  @links += 1
  @work += work_to_store
}

// Takes an amount for a week at each of its stocks, and returns what a leap from each adds up to.
pub fn Leap.totals(self, take amounts: List<F64>) -> List<F64> {
  for at in @order {
    pass_on(edit amounts, at, @rows[at].inward, @rows[at].leaving)
  }

  for at in reverse @order {
    gather(edit amounts, at, @rows[at].onward, @rows[at].leaving)
  }

  amounts
}

// Takes the chance of each of its stocks before a leap, and returns the chances after it.
pub fn Leap.endings(self, take chances: List<F64>) -> List<F64> {
  for at in @order {
    pass_on(edit chances, at, @rows[at].onward, @rows[at].leaving)
  }

  for at in reverse @order {
    gather(edit chances, at, @rows[at].inward, @rows[at].leaving)
  }

  chances.map(visits => visits / @weeks)
}

fn pass_on(edit amounts: [F64], at: Size, links: [Link], leaving: F64) {
  share = amounts[at] / leaving
  for link in links { amounts[link.row] += link.chance * share }
}

fn gather(edit amounts: [F64], at: Size, links: [Link], leaving: F64) {
  amounts[at] = (amounts[at] + links.sum(link => link.chance * amounts[link.row])) / leaving
}
