// The lookup card, as text.

import unicode
import ./cooler { Cooler }
import ./lines { Line, are_exact, one_for_each }
import ./model { Model }
import ./outlook { Outlook, first_year_profit }
import ./problem { Action, Problem }
import ./solver { Policy }
import ./stock { Stock }

pub fn text(model: Model, policy: Policy, lines: [Line], outlook: Outlook) -> Text {
  proved require are_exact(lines, model.stocks, policy.actions)
  proved require model.allows_all(policy.actions)
  claim terminates

  [
    instructions(model.problem),
    lookup_table(model.problem.cooler, body(model, policy.actions, lines)),
    legend,
    summary(model.problem, outlook) + standing_order_paragraph(model, policy.actions, outlook),
    footer(model, policy, outlook),
  ].join("\n")
}

// Returns just the table's header and this stock's line.
pub fn line_for(model: Model, actions: [Action], stock: Stock) -> Text {
  proved require model.problem.cooler.can_hold(stock) and model.allows_all(actions)
  claim terminates

  lookup_table(model.problem.cooler, [row_for(model, actions, stock)])
}

fn row_for(model: Model, actions: [Action], stock: Stock) -> List<Text> {
  proved require model.problem.cooler.can_hold(stock) and model.allows_all(actions)

  // Each cell is the same as on the card that has a line for every stock.
  claim if body(model, actions, one_for_each(model.stocks)) returns rows {
    every at, listed in model.stocks {
      if listed == stock { result == rows[at] }
    }
  }

  at = model.stocks.find(stock) else panic("every stock is listed")
  row_of(model, actions, Line { first: at, end: at + 1 })
}

fn instructions(problem: Problem) -> Text {
  cooler = problem.cooler
  wheels = cooler.wheels.with_noun("wheel", "wheels")
  wedges = cooler.wedges_per_wheel.with_noun("wedge", "wedges")
  """
    Cheese card: room for {wheels} of {wedges}, at {problem.wheel_cost} a wheel

    {routine(cooler)}
    {standing_order_line(problem)}
    """
}

fn standing_order_line(problem: Problem) -> Text {
  if problem.standing_order == 0 { return "" }
  wheels = problem.standing_order.with_noun("wheel", "wheels")
  "Order includes your standing order of {wheels} a week, or all that fit.\n"
}

fn routine(cooler: Cooler) -> Text {
  weeks = cooler.shelf_life.with_noun("week", "weeks")
  if cooler.lead_time == 0 {
    return """
      Each week, throw out what you've had for {weeks}, and find the wedges
      that are left below. Order that many wheels, and sell the oldest first.
      """
  }

  """
    Each week, throw out what you've had for {weeks}, and find the wheels that
    are due and the wedges that are left below. This week's delivery counts
    under Due now, and not among the wedges left. Order that many wheels, to
    arrive {cooler.lead_time.with_noun("week", "weeks")} later, and sell the oldest first.
    """
}

fn lookup_table(cooler: Cooler, take rows: List<List<Text>>) -> Text {
  var header = List.filled_by(cooler.lead_time, weeks => due_label(weeks))
  for age in 1..cooler.shelf_life { header.push("{age} wk old") }
  header.extend(["Order", "Price", "Waste", "Sellout"])

  unicode.format_table([header] + rows, List.filled(header.size, unicode.Align.right))
}

fn due_label(weeks: Size) -> Text {
  if weeks == 0 { "Due now" } else { "Due in {weeks} wk" }
}

fn body(model: Model, actions: [Action], lines: [Line]) -> List<List<Text>> {
  proved require are_exact(lines, model.stocks, actions)
  claim result.size == lines.size and every at, line in lines {
    shows(result[at], model.stocks[line.first], model.stocks[line.end - 1], actions[line.first])
      and shows_price(
        result[at],
        model.stocks[line.first].size + 1,
        model.problem,
        actions[line.first],
      )
  }

  claim every at, line in lines { result[at] == row_of(model, actions, line) }

  lines.map(line => row_of(model, actions, line))
}

fn row_of(model: Model, actions: [Action], line: Line) -> List<Text> {
  proved require line.first < line.end <= model.stocks.size

  cells(model.problem, model.stocks[line.first..line.end], actions[line.first])
}

// Whether a row begins with the ranges that `Line.matches` goes by, and then the order.
spec fn shows(row: [Text], least: [Size], most: [Size], action: Action) -> Bool {
  most.size == least.size < row.size
    and row[least.size] == "{action.order}"
    and every age in 0..least.size {
      if least[age] == most[age] {
        row[age] == "{least[age]}"
      } else {
        row[age] == "{least[age]}-{most[age]}"
      }
    }
}

// Whether the row has the price to charge in this column, and says if it's a markdown.
spec fn shows_price(row: [Text], column: Int, problem: Problem, action: Action) -> Bool {
  0 <= column < row.size
    and if action.pricing is :full {
      row[column] == "{problem.full.price}"
    } else {
      row[column] == "markdown {problem.reduced.price}"
    }
}

fn cells(problem: Problem, stocks: [Stock], action: Action) -> List<Text> {
  proved require stocks.size > 0 and stocks[0].size == stocks[stocks.size - 1].size
  claim shows(result, stocks[0], stocks[stocks.size - 1], action)
  claim shows_price(result, stocks[0].size + 1, problem, action)

  weeks = stocks.map(stock => problem.forecast(stock, action))
  (least, most) = (stocks[0], stocks[stocks.size - 1])
  counts = List.filled_by(least.size, age => range("{least[age]}", "{most[age]}"))
  counts + [
    "{action.order}",
    price_cell(problem, action),
    spread(weeks.map(week => week.wasted)),
    spread(weeks.map(week => week.sellout * 100.0)) + "%",
  ]
}

fn range(low: Str, high: Str) -> Text {
  if low == high { low } else { "{low}-{high}" }
}

fn spread(values: [F64]) -> Text {
  var low = values[0], high = values[0]
  for value in values {
    low = min(low, value)
    high = max(high, value)
  }

  range(low.to_fixed(1), high.to_fixed(1))
}

fn price_cell(problem: Problem, action: Action) -> Text {
  match action.pricing {
    :full => "{problem.full.price}"
    :reduced => "markdown {problem.reduced.price}"
  }
}

const legend: Text = """
  Waste is the wedges you can expect to throw out at the end of that week.
  Sellout is the chance that somebody wants a wedge and you have none.

  """

fn summary(problem: Problem, outlook: Outlook) -> Text {
  rows: List<List<Text>> = [
    ["  Profit", profit_cell(problem, outlook.week.profit), "a week"],
    ["  Ordered", outlook.wheels.to_fixed(2), "wheels a week"],
    ["  Sold", outlook.week.sold.to_fixed(2), "wedges a week"],
    ["  Waste", outlook.week.wasted.to_fixed(2), "wedges a week"],
    ["  Sellouts", "{percent(outlook.week.sellout)}%", "of weeks"],
    ["  Markdowns", "{percent(outlook.markdown)}%", "of weeks"],
  ]

  start = if problem.cooler.lead_time == 0 {
    "an empty cooler"
  } else {
    "an empty cooler and nothing on order"
  }

  "In the long run, starting with {start}:\n" + unicode.format_table(rows, [:left, :right])
}

fn standing_order_paragraph(model: Model, actions: [Action], outlook: Outlook) -> Text {
  proved require model.allows_all(actions)

  if model.problem.standing_order == 0 { return "" }
  first_year = profit_cell(model.problem, first_year_profit(model, actions))
  """

    Order is less than your standing order in {percent(outlook.shortfall)}% of weeks.
    In the first year, expect a profit of {first_year} a week.

    """
}

// A standing order that breaks even can be worked out as a hair below 0, which isn't a loss.
fn profit_cell(problem: Problem, profit: F64) -> Text {
  shown = profit.to_fixed(2)
  if problem.standing_order > 0 and shown == "-0.00" { "0.00" } else { shown }
}

fn footer(model: Model, policy: Policy, outlook: Outlook) -> Text {
  var notes = ""
  if policy.actions[0].order == 0 {
    notes.add("At these prices and odds, it doesn't pay to start stocking this cheese.\n")
  }

  if outlook.years_averaged is some(count) {
    years = count.with_noun("year", "years")
    notes.add("These averages still drift slowly, so they're taken over {years}.\n")
  }

  stocks = model.stocks.size.with_noun("stock", "stocks")
  notes
    + "The card covers {stocks}. Profit settled after {policy.rounds.with_noun("round", "rounds")}.\n"
}

fn percent(chance: F64) -> Text { (chance * 100.0).to_fixed(1) }
