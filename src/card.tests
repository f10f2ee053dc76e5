// These tests read the printed card as a seller would, and follow it in the plain model.

import ./cooler { Cooler }
import ./lines
import ./outlook
import ./plain { Outcome, Stall }
import ./problem { Offer }
import ./samples {
  Small, brie, busy, by_the_wheel, drifting, is_near, offer, on_standing_order, ordered_ahead,
  overpriced, varied,
}
import ./solver
import ./stock { Stock }

type FewSeeds = u32 where it < 30

// ---- Reading a card ----

fn card_for(problem: Problem, is_merged: Bool = true) -> Text {
  model = Model.new(problem) catch _ { panic("a test's problem is small") }
  policy = solver.solve(model)
  shown = if is_merged {
    lines.merged(model.stocks, policy.actions)
  } else {
    lines.one_for_each(model.stocks)
  }

  text(model, policy, shown, outlook.long_run(model, policy.actions))
}

fn number(cell: Str) -> F64 {
  cell.trim_suffix("%").to_float() else panic("a cell is a number")
}

data Range { low: F64, high: F64 }

// A cell is a number or a range, such as 3-9.
fn read_range(cell: Str) -> Range {
  (low, high) = cell.cut('-')
  Range { low: number(low), high: number(high else low) }
}

// Whether the range runs from the lowest of the figures to the highest, to one decimal place.
fn Range.just_spans(self, figures: [F64]) -> Bool {
  rounding = 0.0501
  figures.all(figure => @low - rounding <= figure <= @high + rounding)
    and figures.any(figure => is_near(figure, @low, within: rounding))
    and figures.any(figure => is_near(figure, @high, within: rounding))
}

data Row { counts: List<Range>, action: Action, price: Text, waste: Range, sellout: Range }

fn read_rows(card: Str) -> List<Row> {
  rows = card.split_text("\n\n").get(2) else panic("the table is the third paragraph")
  columns = rows.count("Due") + rows.count("wk old")
  rows.lines()[1..].map(line => {
    cells = line.words().list()
    Row {
      counts: cells[..columns].map(cell => read_range(cell)),
      action: Action {
        order: cells[columns].to_int() else panic("an order is a whole number"),
        pricing: if cells.has("markdown") { :reduced } else { :full },
      },
      price: cells[cells.size - 3],
      waste: read_range(cells[cells.size - 2]),
      sellout: read_range(cells[cells.size - 1]),
    }
  })
}

fn rows_for(problem: Problem, is_merged: Bool = true) -> List<Row> {
  read_rows(card_for(problem, is_merged))
}

fn Row.matches(self, stock: Stock) -> Bool {
  every age, wedges in stock { @counts[age].low <= F64(wedges) <= @counts[age].high }
}

// Returns how many different stocks would match, whether or not a cooler could hold them.
fn Row.breadth(self) -> F64 {
  var product = 1.0
  for count in @counts { product *= count.high - count.low + 1.0 }
  product
}

fn look_up(rows: [Row], stock: Stock) -> Action {
  rows.first_where(row => row.matches(stock))?.action else panic("each stock has a line")
}

fn long_run_figure(card: Str, label: Str) -> F64 {
  line = card.lines().last_where(each => each.starts_with("  {label} ")) else panic("it's listed")
  number(line.words().list()[1])
}

fn figure_after(card: Str, words: Str) -> F64? {
  rest = try card.cut_text(words).1
  number(try rest.words().first())
}

// ---- Trying it in the plain model ----

// A printed card, and a stall to try it in that has every stock.
data Trial { rows: List<Row>, stall: Stall, allowance: F64 }

fn Trial.new(problem: Problem, is_merged: Bool = true) -> Trial {
  Trial.of(rows_for(problem, is_merged), problem)
}

fn Trial.of(take rows: List<Row>, problem: Problem) -> Trial {
  Trial { rows, stall: Stall.new(problem, has_surprises: true), allowance: allowance(problem) }
}

// NOTES.md allows two ten-thousandths of the full price a week. However high that price is, what
// she loses has to be as small a part of what a full cooler would take in. If that's nothing,
// there's still the rounding in what a standing order costs.
fn allowance(problem: Problem) -> F64 {
  wedges = problem.cooler.wheels * problem.cooler.wedges_per_wheel
  takings = max(cents_taken(problem.full, wedges), cents_taken(problem.reduced, wedges))
  wheels = min(problem.standing_order, problem.cooler.wheels) * problem.cooler.shelf_life
  rounding = 2e-14 * F64(wheels) * F64(problem.wheel_cost.units)
  max(2e-4 * min(F64(problem.full.price.units), takings), rounding) / 100.0
}

fn cents_taken(terms: Offer, wedges: Int) -> F64 {
  sold = terms.demand.levels.sum(level => level.percent.units * min(level.wedges, wedges))
  F64(sold) / 1e4 * F64(terms.price.units)
}

// With a standing order, the best profit can depend on the stock that she starts with.
fn Trial.leveled(self) -> Trial {
  stall =
    @stall.leveled(stock => look_up(@rows, stock), @allowance) else panic("a choice leads higher")
  Trial { ..self, stall }
}

fn Trial.expect_best_profit(self) {
  expect @stall.is_best(stock => look_up(@rows, stock), @allowance)
}

fn Trial.expect_no_poor_line(self) {
  expect @stall.improvement(stock => look_up(@rows, stock), @allowance) == none
}

fn Trial.expect_unbeaten(self) {
  @expect_best_profit()
  @expect_no_poor_line()
}

fn Trial.expect_no_missed_tie(self) {
  expect @stall.missed_tie(stock => look_up(@rows, stock), @allowance / 10_000.0) == none
}

// ---- The instructions and headings ----

// The other tests take the columns in order, but she goes by these words.
test "the card says when to throw cheese out, and which age each column counts" (seed: u32) {
  problem = varied(seed)
  cooler = problem.cooler
  printed = card_for(problem).lines()
  expect printed[0].contains("room for {cooler.wheels} wheel")
  expect printed[0].contains("of {cooler.wedges_per_wheel} wedge")
  expect printed[2].contains("throw out what you've had for {cooler.shelf_life} week")

  var header = ""
  for age in 1..cooler.shelf_life { header.add("{age} wk old ") }
  expect printed[5].words().list().join(" ") == header + "Order Price Waste Sellout"
}

test "the card says when an order arrives, and which week each column of wheels counts" (
  seed: u32,
) {
  problem = ordered_ahead(seed)
  cooler = problem.cooler
  paragraphs = card_for(problem).split_text("\n\n").list()
  expect paragraphs[1].contains("throw out what you've had for {cooler.shelf_life} week")
  expect paragraphs[1].contains("arrive {cooler.lead_time} week")

  var header =
    ["Due now ", "Due in 1 wk ", "Due in 2 wk ", "Due in 3 wk "][..cooler.lead_time].join("")
  for age in 1..cooler.shelf_life { header.add("{age} wk old ") }
  expect paragraphs[2].lines()[0].words().list().join(" ") == header + "Order Price Waste Sellout"
}

// ---- Each stock has exactly one line ----

fn expect_exact_lines(problem: Problem, is_merged: Bool) {
  Trial { rows, stall, .. } = Trial(problem, is_merged)
  stocks = stall.stocks()
  for stock in stocks { expect rows.count(row => row.matches(stock)) == 1 }

  for row in rows {
    var wastes = List<F64>(), sellouts = List<F64>()
    for at, stock in stocks {
      if not row.matches(stock) { continue }
      outcomes = stall.outcomes_of(at, row.action) else panic("the order isn't allowed")
      var waste = 0.0, sellout = 0.0
      for week in outcomes {
        waste += week.chance * F64(week.wasted)
        if week.missed > 0 { sellout += week.chance * 100.0 }
      }

      // A whole percentage needs no rounding.
      if sellout == sellout.round() { expect row.sellout.low <= sellout <= row.sellout.high }
      wastes.push(waste)
      sellouts.push(sellout)
    }

    expect row.breadth() == F64(wastes.size)
    expect row.waste.just_spans(wastes)
    expect row.sellout.just_spans(sellouts)
    price = if row.action.pricing is :full { problem.full.price } else { problem.reduced.price }
    expect row.price == "{price}"
  }
}

test "each stock has one line, with an order that fits, and ranges no wider than its stocks'" (
  small: Small,
  is_merged: Bool,
) {
  expect_exact_lines(small.problem(), is_merged)
}

test "with cents and uneven odds, each stock has one exact line" (seed: u32, is_merged: Bool) {
  expect_exact_lines(varied(seed), is_merged)
}

test "with a lead time, each stock has one exact line" (seed: u32, is_merged: Bool) {
  expect_exact_lines(ordered_ahead(seed), is_merged)
}

test "with a standing order, each stock has one exact line, which keeps to it" (
  seed: u32,
  is_merged: Bool,
) {
  expect_exact_lines(on_standing_order(seed), is_merged)
}

// ---- No plan earns more in the long run ----

test "following the card earns the best profit, with the averages that it prints" (
  small: Small,
  is_merged: Bool,
) {
  card = card_for(small.problem(), is_merged)
  stall = Stall.new(small.problem())
  profit = stall.best_average((_, _) => true, (_, week) => week.profit)
  expect is_near(long_run_figure(card, "Profit"), profit, within: 0.006)

  rows = read_rows(card)
  for label in labels {
    followed = stall.best_average(
      (stock, action) => look_up(rows, stock) == action,
      (action, week) => measure(label, action, week),
    )

    expect is_near(long_run_figure(card, label), followed, within: rounding_of(label))
  }
}

test "with cents and uneven odds, the card earns the best profit from any stock" (seed: u32) {
  Trial(varied(seed)).expect_best_profit()
}

test "no plan or line beats the card when hardly anybody pays the full price" (seed: u32) {
  Trial(overpriced(seed)).expect_unbeaten()
}

test "with a lead time, the card earns the best profit from any stock, and has no poor line" (
  seed: u32,
) {
  Trial(ordered_ahead(seed)).expect_unbeaten()
}

test "no plan or line beats a busy stall's card, which it takes leaps to find" (seed: FewSeeds) {
  Trial(Problem { ..busy(seed), standing_order: 0 }).expect_unbeaten()
}

test "from any stock, no plan that keeps to the standing order beats the card" (seed: u32) {
  Trial(on_standing_order(seed)).leveled().expect_unbeaten()
}

test "the card loses the least that it can when nothing ever sells" {
  cooler = Cooler { wheels: 2, wedges_per_wheel: 1, shelf_life: 3, lead_time: 1 }
  (full, reduced) = (offer(11.95, "0:100"), offer(10.89, "0:100"))
  problem = Problem { cooler, wheel_cost: 10.21, full, reduced, standing_order: 1 }
  Trial(problem).leveled().expect_unbeaten()
}

// A cut wheel may or may not sell out in time to bring its next order forward.
test "the card is the best when luck decides which rhythm the deliveries are stuck in" {
  cooler = Cooler { wheels: 2, wedges_per_wheel: 7, shelf_life: 5, lead_time: 2 }
  (full, reduced) = (offer(7, "1:30,3:70"), offer(6, "2:10,3:90"))
  problem = Problem { cooler, wheel_cost: 28, full, reduced, standing_order: 2 }
  Trial(problem).leveled().expect_unbeaten()
}

// ---- No line passes up a gain ----

test "no line has a better action, however seldom it comes up" (small: Small) {
  Trial(small.problem()).expect_no_poor_line()
}

test "with cents and uneven odds, no line has a better action" (seed: u32) {
  Trial(varied(seed)).expect_no_poor_line()
}

test "spare wedges aren't carried forever when the demand comes in round numbers" {
  cooler = Cooler { wheels: 3, wedges_per_wheel: 6, shelf_life: 8 }
  (full, reduced) = (offer(6, "0:5,3:90,6:5"), offer(4.80, "1:5,4:90,7:5"))
  Trial(Problem { cooler, wheel_cost: 18, full, reduced }).expect_no_poor_line()
}

test "no line is poor when it takes a rare week to use the spare wedges" {
  cooler = Cooler { wheels: 4, wedges_per_wheel: 12, shelf_life: 3 }
  full = offer(0.11, each("11:0.02,18:99.98", "14:99.93,16:0.07"))
  Trial(Problem { cooler, wheel_cost: 1.19, full, reduced: offer(0.08, "40:100") })
    .expect_no_poor_line()
}

// With one wheel due now, ordering none is 0.20 ahead after 5,000 weeks, but behind in the end.
test "a line isn't poor for passing up a gain that a freak week takes back" {
  cooler = Cooler { wheels: 2, wedges_per_wheel: 5, shelf_life: 4, lead_time: 2 }
  (full, reduced) = (offer(0.14, "1:100"), offer(0.13, "6:0.04,3:99.96"))
  Trial(Problem { cooler, wheel_cost: 0.41, full, reduced }).expect_no_poor_line()
}

// The plain model can't list so large a cooler, so it judges the stocks that fit in a small one.
test "no line is poor when the cooler has far more room than she needs" (seed: FewSeeds) {
  problem = by_the_wheel(seed)
  roomy = Problem { ..problem, cooler: Cooler { ..problem.cooler, wheels: 200 } }
  Trial.of(rows_for(roomy), problem).expect_no_poor_line()
}

test "the plain model notices a glut that isn't marked down, though the average is as good" {
  Trial { rows, stall, .. } = Trial(brie())
  expect stall.is_best(stock => with_a_slip(rows, stock), allowance(brie()))
  expect stall.improvement(stock => with_a_slip(rows, stock), allowance(brie()))?.stock == [20]
}

fn with_a_slip(rows: [Row], stock: Stock) -> Action {
  if stock == [20] { Action { order: 0, pricing: :full } } else { look_up(rows, stock) }
}

// ---- Ties go to the smaller order, and then the full price ----

test "no line could have a smaller order or the full price, and earn just the same" (seed: u32) {
  Trial(varied(seed)).expect_no_missed_tie()
}

test "with a lead time, no line misses a tie with a smaller order or the full price" (seed: u32) {
  Trial(ordered_ahead(seed)).expect_no_missed_tie()
}

test "with a standing order, no line misses a tie with a smaller order or the full price" (
  seed: u32,
) {
  Trial(on_standing_order(seed)).expect_no_missed_tie()
}

// ---- The figures are what following the card gives ----

const labels: List<Text> = ["Profit", "Ordered", "Sold", "Waste", "Sellouts", "Markdowns"]

fn measure(label: Str, action: Action, week: Outcome) -> F64 {
  match label {
    "Profit" => week.profit
    "Ordered" => F64(action.order)
    "Sold" => F64(week.sold)
    "Waste" => F64(week.wasted)
    "Sellouts" => if week.missed > 0 { 100.0 } else { 0.0 }
    else => if action.pricing is :reduced { 100.0 } else { 0.0 }
  }
}

fn rounding_of(label: Str) -> F64 {
  if label is "Sellouts" | "Markdowns" { 0.0501 } else { 0.00501 }
}

fn expect_printed_averages(problem: Problem) {
  card = card_for(problem)
  rows = read_rows(card)

  // 720,720 weeks are a whole number of any cycle of up to 16. It takes many of those to even out a
  // cycle that sometimes slips by a week.
  is_drifting = card.contains("taken over 1,000 years")
  span = if is_drifting { 1000 * 52 } else { 100 * 720_720 }
  weeks =
    Stall.new(problem).weeks_under(stock => look_up(rows, stock), span, is_blurred: is_drifting)
  for label in labels {
    average = weeks.sum(((action, week)) => week.chance * measure(label, action, week))

    // A profit in the millions has more digits than either side works out.
    error = 1e-8 * average.abs()
    expect is_near(long_run_figure(card, label), average, within: rounding_of(label) + error)
  }

  told = figure_after(card, "Order is less than your standing order in ")
  expect (told is none) == (problem.standing_order == 0)
  if told is some(percentage) {
    short_weeks = weeks.filter(((action, _)) => action.order < problem.standing_order)
    expect is_near(percentage, short_weeks.sum(((_, week)) => week.chance * 100.0), within: 0.0501)
  }
}

test "with cents and uneven odds, following the card gives the averages that it prints" (
  seed: u32,
) {
  expect_printed_averages(varied(seed))
}

test "with a lead time, following the card gives the averages that it prints" (seed: u32) {
  expect_printed_averages(ordered_ahead(seed))
}

test "with a standing order, following the card gives the averages that it prints" (seed: u32) {
  expect_printed_averages(on_standing_order(seed))
}

// She orders every fifth week, except when a wheel sells out early, which hardly ever happens.
test "the averages are right for a cycle that very seldom slips" {
  cooler = Cooler { wheels: 1, wedges_per_wheel: 6, shelf_life: 5, lead_time: 1 }
  (full, reduced) = (offer(64_060_269.48, "0:100"), offer(49_029_268.29, "2:3.34,0:8.44,1:88.22"))
  expect_printed_averages(Problem { cooler, wheel_cost: 108_070_546.56, full, reduced })
}

// The profit over exactly 52,000 weeks varies by 96 with the week of the cycle that they begin in.
test "the averages are right for a cycle that's still drifting" {
  cooler = Cooler { wheels: 2, wedges_per_wheel: 5, shelf_life: 4, lead_time: 2 }
  full = offer(41_108_158.85, "5:0.03,2:6.86,1:23.06,0:0.05,4:70")
  reduced = offer(22_631_750.69, "10:100")
  expect_printed_averages(Problem {
    cooler,
    wheel_cost: 149_558_627.27,
    full,
    reduced,
    standing_order: 2,
  })
}

test "averages that never settle are those of the second thousand years" {
  expect_printed_averages(drifting())
}

// By hand: an average week sells 2.9999 wedges, each for 40,000 more than it cost. The first
// thousand years earn less, since they pay for the spare wedges.
test "averages that never settle leave out the years of warming up" {
  (full, reduced) = (offer(60_000, "2:0.01,3:99.99"), offer(20_000, "7:100"))
  card = card_for(Problem { ..drifting(), wheel_cost: 120_000, full, reduced })
  expect card.contains("taken over 1,000 years")
  expect long_run_figure(card, "Profit") == 119_996.0
}

test "averages that would take too long are taken over fewer years, and the card says how many" {
  model = Model.new(drifting())
  policy = solver.solve(model)
  hurried = outlook.long_run(model, policy.actions, work: 1_000_000)
  card = text(model, policy, lines.merged(model.stocks, policy.actions), hurried)
  expect card.contains("taken over 218 years")

  rows = read_rows(card)
  weeks = Stall.new(drifting()).weeks_under(stock => look_up(rows, stock), 218 * 52)
  for label in labels {
    average = weeks.sum(((action, week)) => week.chance * measure(label, action, week))
    expect is_near(long_run_figure(card, label), average, within: rounding_of(label))
  }
}

test "following the card for 52 weeks earns the first year's profit that it prints" (seed: u32) {
  problem = on_standing_order(seed)
  card = card_for(problem)
  rows = read_rows(card)
  earned = Stall.new(problem).totals_under(stock => look_up(rows, stock), 52)[0]
  expect figure_after(card, "In the first year, expect a profit of ") is some(profit)
    and is_near(profit, earned / 52.0, within: 0.00501)
}

// ---- The generated problems are worth testing ----

test "the varied problems often have cents, rare weeks, markdowns and ranges" {
  problems = List.filled_by(100, seed => varied(u32(seed)))
  expect problems.count(problem => problem.full.price.units % 100 != 0) > 50
  expect problems.count(problem => problem.full.demand.levels.any(level => level.percent < 1)) > 20

  cards = problems.map(problem => rows_for(problem))
  expect cards.count(rows => rows[0].action.order > 0) > 50
  expect cards.count(rows => Set.of(rows.map(row => row.price)).size == 2) > 30
  expect cards.count(rows => rows.any(row => row.waste.low < row.waste.high)) > 30
}

test "the problems with a lead time often have orders and markdowns" {
  cards = List.filled_by(100, seed => rows_for(ordered_ahead(u32(seed))))
  expect cards.count(rows => rows[0].action.order > 0) > 50
  expect cards.count(rows => Set.of(rows.map(row => row.price)).size == 2) > 30
}

test "the standing orders are often topped up or cut down, and some leave her stuck" {
  var topped_up = 0, cut_down = 0, stuck = 0
  for seed in 0..100 {
    problem = on_standing_order(u32(seed))
    Trial { rows, stall, .. } = Trial(problem)
    if rows.any(row => row.action.order > problem.standing_order) { topped_up += 1 }
    if rows.any(row => row.action.order < problem.standing_order) { cut_down += 1 }

    profits = stall.profits_under(stock => look_up(rows, stock))
    if profits.any(profit => not is_near(profit, profits[0], allowance(problem))) { stuck += 1 }
  }

  expect topped_up > 10 and cut_down > 50 and stuck > 10
}
