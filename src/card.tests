// These tests read the printed card as a seller would, and follow it in the plain model.

import ./lines
import ./outlook
import ./plain { Stall }
import ./samples { Small, is_near }
import ./solver
import ./stock { Stock }

fn card_for(problem: Problem, is_merged: Bool) -> Text {
  model = Model.new(problem) catch _ { panic("a test's problem is small") }
  policy = solver.solve(model)
  shown = if is_merged {
    lines.merged(model.stocks, policy.actions)
  } else {
    lines.one_for_each(model.stocks)
  }

  text(model, policy, shown, outlook.long_run(model, policy.actions))
}

fn number(cell: Str) -> F64 {
  cell.trim_suffix("%").to_float() else panic("a cell is a number")
}

data Range { low: F64, high: F64 }

// A cell is a number or a range, such as 3-9.
fn read_range(cell: Str) -> Range {
  (low, high) = cell.cut('-')
  Range { low: number(low), high: number(high else low) }
}

data Row { counts: List<Range>, action: Action, price: Text, waste: Range, sellout: Range }

fn read_rows(card: Str) -> List<Row> {
  rows = card.split_text("\n\n").get(2) else panic("the table is the third paragraph")
  ages = rows.count("wk old")
  rows.lines()[1..].map(line => {
    cells = line.words().list()
    Row {
      counts: cells[..ages].map(cell => read_range(cell)),
      action: Action {
        order: cells[ages].to_int() else panic("an order is a whole number"),
        pricing: if cells.has("markdown") { :reduced } else { :full },
      },
      price: cells[cells.size - 3],
      waste: read_range(cells[cells.size - 2]),
      sellout: read_range(cells[cells.size - 1]),
    }
  })
}

fn Row.matches(self, stock: Stock) -> Bool {
  every age, wedges in stock { @counts[age].low <= F64(wedges) <= @counts[age].high }
}

// Returns how many different stocks would match, whether or not a cooler could hold them.
fn Row.breadth(self) -> F64 {
  var product = 1.0
  for count in @counts { product *= count.high - count.low + 1.0 }
  product
}

fn look_up(rows: [Row], stock: Stock) -> Action {
  rows.first_where(row => row.matches(stock))?.action else panic("each stock has a line")
}

fn long_run_figure(card: Str, label: Str) -> F64 {
  line = card.lines().last_where(each => each.starts_with("  {label} ")) else panic("it's listed")
  number(line.words().list()[1])
}

// Whether the range runs from the lowest of the figures to the highest, to one decimal place.
fn Range.just_spans(self, figures: [F64]) -> Bool {
  rounding = 0.0501
  figures.all(figure => @low - rounding <= figure <= @high + rounding)
    and figures.any(figure => is_near(figure, @low, within: rounding))
    and figures.any(figure => is_near(figure, @high, within: rounding))
}

fn expect_exact_lines(problem: Problem, is_merged: Bool) {
  rows = read_rows(card_for(problem, is_merged))
  stall = Stall.new(problem, has_surprises: true)
  stocks = stall.stocks()
  for stock in stocks { expect rows.count(row => row.matches(stock)) == 1 }

  for row in rows {
    var wastes = List<F64>(), sellouts = List<F64>()
    for at, stock in stocks {
      if not row.matches(stock) { continue }
      outcomes = stall.outcomes_of(at, row.action) else panic("the order doesn't fit")
      var waste = 0.0, sellout = 0.0
      for week in outcomes {
        waste += week.chance * F64(week.wasted)
        if week.missed > 0 { sellout += week.chance * 100.0 }
      }

      // A whole percentage needs no rounding.
      if sellout == sellout.round() { expect row.sellout.low <= sellout <= row.sellout.high }
      wastes.push(waste)
      sellouts.push(sellout)
    }

    expect row.breadth() == F64(wastes.size)
    expect row.waste.just_spans(wastes)
    expect row.sellout.just_spans(sellouts)
    price = if row.action.pricing is :full { problem.full.price } else { problem.reduced.price }
    expect row.price == "{price}"
  }
}

test "each stock has one line, with an order that fits, and ranges no wider than its stocks'" (
  small: Small,
  is_merged: Bool,
) {
  expect_exact_lines(small.problem(), is_merged)
}

test "following the card earns the best profit, with the averages that it prints" (
  small: Small,
  is_merged: Bool,
) {
  card = card_for(small.problem(), is_merged)
  stall = Stall.new(small.problem())
  profit = stall.best_average((_, _) => true, (_, week) => week.profit)
  expect is_near(long_run_figure(card, "Profit"), profit, within: 0.006)

  rows = read_rows(card)
  for label in ["Profit", "Ordered", "Sold", "Waste", "Sellouts", "Markdowns"] {
    followed = stall.best_average(
      (stock, action) => look_up(rows, stock) == action,
      (action, week) => {
        match label {
          "Profit" => week.profit
          "Ordered" => F64(action.order)
          "Sold" => F64(week.sold)
          "Waste" => F64(week.wasted)
          "Sellouts" => if week.missed > 0 { 100.0 } else { 0.0 }
          else => if action.pricing is :reduced { 100.0 } else { 0.0 }
        }
      },
    )

    rounding = if label is "Sellouts" | "Markdowns" { 0.0501 } else { 0.00501 }
    expect is_near(long_run_figure(card, label), followed, within: rounding)
  }
}
