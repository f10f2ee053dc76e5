// cheese-card prints the weekly orders and markdowns that earn the most for a soft cheese.

import cli
import io
import system
import ./card
import ./cooler { Cooler, LeadTime, Quantity, ShelfLife }
import ./demand { Demand }
import ./lines
import ./lookup
import ./model { Model, TooManyLevels, TooManyStates, max_outcomes, max_states }
import ./outlook
import ./problem { Money, Offer, Problem, StandingOrder }
import ./solver { Policy }
import ./stock { Stock }

// Prints a card with the best weekly order and price for a soft cheese, for each stock on hand.
//
// With --lead-time, it only orders what will fit on the day it arrives, even if nothing sells until
// then, and has a column for each week's wheels due.
//
// With --standing-order, it orders at least that many wheels each week, even at a loss, and plans
// the prices around them. Order includes those wheels. If they won't all fit, it orders what will.
//
// With --stock or --coming, it prints just that stock's line. Each takes a number for each of its
// columns on the card. Give both, unless one has no columns.
data Options {
  wheel_cost: Money,           // what you pay for a wheel
  wedges_per_wheel: Quantity,  // how many wedges you cut from it
  shelf_life: ShelfLife,       // how many weeks you can sell it in, counting the week it arrives
  cooler: Quantity,            // how many wheels the cooler holds
  price: Money,                // the full price of a wedge
  demand: Demand,              // wedges wanted in a week, with percent odds, as in 4:25,8:50,12:25
  markdown_price: Money,       // the reduced price of a wedge
  markdown_demand: Demand,     // the same odds, for a week at the reduced price
  lead_time: LeadTime = 0,     // how many weeks an order takes to arrive
  // how many wheels you've agreed to order each week
  standing_order: StandingOrder = 0,
  every_stock: Bool,  // give each stock its own line, in place of ranges
  stock: Text?,       // look up these wedges left, by age, one week old first, as in 8,12
  coming: Text?,      // look up these wheels due, this week's delivery first, as in 0,1
} where markdown_price < price, "--markdown-price has to be below --price"

Options is cli.Cli {
  wheel_cost as "--wheel-cost AMOUNT"
  shelf_life as "--shelf-life WEEKS"
  cooler as "--cooler WHEELS"
  price as "--price AMOUNT"
  demand as "--demand ODDS"
  markdown_price as "--markdown-price AMOUNT"
  markdown_demand as "--markdown-demand ODDS"
  lead_time as "--lead-time WEEKS"
  standing_order as "--standing-order WHEELS"
  stock as "--stock WEDGES"
  coming as "--coming WHEELS"
}

fn Options.problem(self) -> Problem {
  Problem {
    cooler: Cooler {
      wheels: @cooler,
      wedges_per_wheel: @wedges_per_wheel,
      shelf_life: @shelf_life,
      lead_time: @lead_time,
    },
    wheel_cost: @wheel_cost,
    full: Offer { price: @price, demand: @demand },
    reduced: Offer { price: @markdown_price, demand: @markdown_demand },
    standing_order: @standing_order,
  }
}

// Returns none if she wants the whole card.
fn Options.stock_to_look_up(self) -> Stock? {
  if @stock is none and @coming is none { return none }
  lookup.read_stock(@problem().cooler, @coming, @stock)
}

fn refuse_states(refusal: TooManyStates, lead_time: LeadTime) -> u8 {
  limit = max_states.with_commas()
  if lead_time > 0 {
    io.print_error(
      "cheese-card: too many stock states (over the limit of {limit}).\n"
        + "Try a smaller --cooler, a shorter --lead-time or --shelf-life, or fewer --wedges-per-wheel."
    )
  } else {
    count = refusal.count.map(states => states.with_commas()) else "too many to count"
    io.print_error(
      "cheese-card: too many stock states ({count}, and the limit is {limit}).\n"
        + "Try a smaller --cooler, a shorter --shelf-life or fewer --wedges-per-wheel."
    )
  }

  1
}

fn refuse_levels(refusal: TooManyLevels) -> u8 {
  (levels, states) = (refusal.levels.with_commas(), refusal.states.with_commas())
  limit = (max_outcomes / refusal.states).with_commas()
  io.print_error(
    "cheese-card: too many levels of demand ({levels}, and the limit for {states} states is {limit}).\n"
      + "Try fewer levels in --demand and --markdown-demand, or a smaller --cooler."
  )

  1
}

fn give_up(unsettled: solver.Unsettled) -> u8 {
  io.print_error(
    "cheese-card: the profit hadn't settled after {unsettled.rounds.with_noun("round", "rounds")}.\n"
      + "Try fewer --wedges-per-wheel, or a --demand that varies more."
  )

  4
}

fn whole_card(model: Model, policy: Policy, has_every_stock: Bool) -> Text {
  proved require model.allows_all(policy.actions)

  shown = if has_every_stock {
    lines.one_for_each(model.stocks)
  } else {
    lines.merged(model.stocks, policy.actions)
  }

  card.text(model, policy, shown, outlook.long_run(model, policy.actions))
}

fn main() -> u8 { run(solver.max_solving_work) }

fn run(solving_work: Size) -> u8 {
  options = cli.read<Options>("cheese-card") catch e { return cli.report(e) }
  wanted = options.stock_to_look_up() catch e {
    return cli.report(cli.invalid("cheese-card", system.unquoted_line(e.message)))
  }

  model = Model.new(options.problem()) catch e {
    return match e {
      TooManyStates(refusal) => refuse_states(refusal, options.lead_time)
      TooManyLevels(refusal) => refuse_levels(refusal)
    }
  }

  policy = solver.solve(model, solving_work) catch e { return give_up(e) }
  text = if wanted is some(stock) {
    card.line_for(model, policy.actions, stock)
  } else {
    whole_card(model, policy, options.every_stock)
  }

  io.write_stdout(text) catch e {
    return io.report(3, "cheese-card: the card is incomplete: {e}")
  }

  0
}
