// These tests read the printed card as a seller would, and follow it in the plain model.

import ./lines
import ./outlook
import ./plain { Stall }
import ./samples { Small, is_near }
import ./solver
import ./stock { Stock }

fn card_for(problem: Problem, is_merged: Bool) -> Text {
  model = Model.new(problem) catch _ { panic("a test's problem is small") }
  policy = solver.solve(model)
  shown = if is_merged {
    lines.merged(model.stocks, policy.actions)
  } else {
    lines.one_for_each(model.stocks)
  }

  text(model, policy, shown, outlook.long_run(model, policy.actions))
}

fn number(cell: Str) -> F64 {
  cell.trim_suffix("%").to_float() else panic("a cell is a number")
}

// A cell is a number or a range, such as 3-9.
fn covers(cell: Str, value: F64, within: F64 = 0.0) -> Bool {
  (low, high) = cell.cut('-')
  number(low) - within <= value <= number(high else low) + within
}

data Advice { action: Action, waste: Text, sellout: Text }

// Returns what each line that matches the stock says.
fn look_up(card: Str, stock: Stock) -> List<Advice> {
  rows = card.split_text("\n\n").get(2) else panic("the table is the third paragraph")
  rows.lines()[1..].filter_map(line => {
    cells = line.words().list()
    for age, wedges in stock {
      if not covers(cells[age], F64(wedges)) { return none }
    }

    action = Action {
      order: cells[stock.size].to_int() else panic("an order is a whole number"),
      pricing: if cells.has("markdown") { :reduced } else { :full },
    }

    some(Advice { action, waste: cells[cells.size - 2], sellout: cells[cells.size - 1] })
  })
}

fn long_run_figure(card: Str, label: Str) -> F64 {
  line = card.lines().last_where(each => each.starts_with("  {label} ")) else panic("it's listed")
  number(line.words().list()[1])
}

test "each stock that can come up has one line, with an order that fits and that week's odds" (
  small: Small,
  is_merged: Bool,
) {
  card = card_for(small.problem(), is_merged)
  stall = Stall.new(small.problem())
  for at, stock in stall.stocks() {
    found = look_up(card, stock)
    expect found.size == 1
    outcomes = stall.outcomes_of(at, found[0].action) else panic("the order doesn't fit")
    var waste = 0.0, sellout = 0.0
    for week in outcomes {
      waste += week.chance * F64(week.wasted)
      if week.missed > 0 { sellout += week.chance * 100.0 }
    }

    expect covers(found[0].waste, waste, within: 0.0501)
    expect covers(found[0].sellout, sellout)
  }
}

test "following the card earns the best profit, with the averages that it prints" (
  small: Small,
  is_merged: Bool,
) {
  card = card_for(small.problem(), is_merged)
  stall = Stall.new(small.problem())
  profit = stall.best_average((_, _) => true, (_, week) => week.profit)
  expect is_near(long_run_figure(card, "Profit"), profit, within: 0.006)

  for label in ["Profit", "Ordered", "Sold", "Waste", "Sellouts", "Markdowns"] {
    followed = stall.best_average(
      (stock, action) => look_up(card, stock)[0].action == action,
      (action, week) => {
        match label {
          "Profit" => week.profit
          "Ordered" => F64(action.order)
          "Sold" => F64(week.sold)
          "Waste" => F64(week.wasted)
          "Sellouts" => if week.missed > 0 { 100.0 } else { 0.0 }
          else => if action.pricing is :reduced { 100.0 } else { 0.0 }
        }
      },
    )

    rounding = if label is "Sellouts" | "Markdowns" { 0.0501 } else { 0.00501 }
    expect is_near(long_run_figure(card, label), followed, within: rounding)
  }
}
