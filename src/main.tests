// These tests run the real main on a simulated machine.
import server/scenarios { CommandResult, run_command }

// Later options replace earlier ones, so a test can add to this.
const tiny: Text = "--wheel-cost 6 --wedges-per-wheel 2 --shelf-life 2 --cooler 2"
  + " --price 10 --demand 0:50,2:50 --markdown-price 4 --markdown-demand 4:100"

const stall: Text = "--wheel-cost 28.00 --wedges-per-wheel 8 --shelf-life 3 --cooler 3"
  + " --price 7.00 --demand 2:10,5:30,8:30,11:20,15:10"
  + " --markdown-price 5.00 --markdown-demand 7:20,11:30,15:30,20:20"

const six_wedges: Text = "--wheel-cost 22.50 --wedges-per-wheel 6 --shelf-life 3 --cooler 3"
  + " --price 6.50 --demand 1:10,4:35,7:40,10:15"
  + " --markdown-price 4.25 --markdown-demand 6:30,10:45,14:25"

const three_wedges: Text = "--wheel-cost 9.00 --wedges-per-wheel 3 --shelf-life 2 --cooler 2"
  + " --price 6.00 --demand 1:30,2:45,4:25 --markdown-price 4.00 --markdown-demand 3:40,6:60"

fn with_tool(scene: fn()) { scenarios.run(main, autostart: false, scene) }

// The tiny problem has 9 states and 3 levels of demand, and settles in round 24.
fn hurried_main() -> u8 { run(9 * 3 * 23) }

fn usage_error(message: Str) -> CommandResult {
  CommandResult { exit_code: 2, stderr: "cheese-card: {message} (see --help)\n" }
}

fn expect_card(command: Str, expected: Str) {
  with_tool(() => {
    expect run_command(command) == CommandResult { stdout: expected }
  })
}

fn expect_line(options: Str, header: Str, line: Str) {
  expect run_command("{stall} {options}") == CommandResult { stdout: "{header}\n{line}\n" }
}

fn expect_profit(card: Str, amount: Str) {
  expect card.lines().any(line => line.words().list() == ["Profit", amount, "a", "week"])
}

// ---- The card ----

// By hand: a wheel sells in its first week or else waits for a second, so a third of the weeks
// begin with 2 wedges, and the rest with none. That earns 10 - 6 * 2/3 a week.
test "a whole card, with a line for every stock" with scenarios {
  expected = """
    Cheese card: room for 2 wheels of 2 wedges, at 6.00 a wheel

    Each week, throw out what you've had for 2 weeks, and find the wedges
    that are left below. Order that many wheels, and sell the oldest first.

    1 wk old  Order          Price  Waste  Sellout
           0      1          10.00    0.0     0.0%
           1      1          10.00    0.5     0.0%
           2      0          10.00    1.0     0.0%
           3      0  markdown 4.00    0.0   100.0%
           4      0  markdown 4.00    0.0     0.0%

    Waste is the wedges you can expect to throw out at the end of that week.
    Sellout is the chance that somebody wants a wedge and you have none.

    In the long run, starting with an empty cooler:
      Profit     6.00  a week
      Ordered    0.67  wheels a week
      Sold       1.00  wedges a week
      Waste      0.33  wedges a week
      Sellouts   0.0%  of weeks
      Markdowns  0.0%  of weeks

    The card covers 5 stocks. Profit settled after 24 rounds.

    """
  expect_card("{tiny} --every-stock", expected)
}

test "stocks with the same action share a line" with scenarios {
  expected = """
    1 wk old  Order          Price    Waste     Sellout
         0-1      1          10.00  0.0-0.5        0.0%
           2      0          10.00      1.0        0.0%
         3-4      0  markdown 4.00      0.0  0.0-100.0%
    """
  with_tool(() => {
    expect run_command(tiny).stdout.contains("\n\n{expected}\n\n")
  })
}

test "a whole card, with ranges and two ages of wedges" with scenarios {
  expected = """
    Cheese card: room for 3 wheels of 6 wedges, at 22.50 a wheel

    Each week, throw out what you've had for 3 weeks, and find the wedges
    that are left below. Order that many wheels, and sell the oldest first.

    1 wk old  2 wk old  Order          Price    Waste    Sellout
           0       0-1      2           6.50      0.0       0.0%
           0       2-9      1           6.50  0.1-3.3  0.0-15.0%
           0        10      0           6.50      4.2       0.0%
           0     11-12      1  markdown 4.25  1.9-2.7       0.0%
           0     13-18      0  markdown 4.25  3.5-8.2  0.0-25.0%
           1         0      2           6.50      0.0       0.0%
         2-6         0      1           6.50      0.0  0.0-15.0%
           6         1      1           6.50      0.0       0.0%
           6       2-9      0           6.50  0.1-3.3  0.0-15.0%
           6     10-12      0  markdown 4.25  1.2-2.7       0.0%
           7         0      1           6.50      0.0       0.0%
        8-12         0      0           6.50      0.0  0.0-15.0%
          12       1-5      0           6.50  0.0-0.8       0.0%
          12         6      0  markdown 4.25      0.0       0.0%
       13-17         0      0           6.50      0.0       0.0%
          18         0      0  markdown 4.25      0.0       0.0%

    Waste is the wedges you can expect to throw out at the end of that week.
    Sellout is the chance that somebody wants a wedge and you have none.

    In the long run, starting with an empty cooler:
      Profit     15.30  a week
      Ordered     0.98  wheels a week
      Sold        5.73  wedges a week
      Waste       0.12  wedges a week
      Sellouts    4.6%  of weeks
      Markdowns   0.1%  of weeks

    The card covers 55 stocks. Profit settled after 25 rounds.

    """
  expect_card(six_wedges, expected)
}

test "a whole card, for a cheese that doesn't pay" with scenarios {
  command = "--wheel-cost 26.00 --wedges-per-wheel 4 --shelf-life 2 --cooler 2"
    + " --price 7.00 --demand 0:30,1:50,3:20 --markdown-price 4.00 --markdown-demand 2:50,5:50"
  expected = """
    Cheese card: room for 2 wheels of 4 wedges, at 26.00 a wheel

    Each week, throw out what you've had for 2 weeks, and find the wedges
    that are left below. Order that many wheels, and sell the oldest first.

    1 wk old  Order          Price    Waste     Sellout
         0-1      0           7.00  0.0-0.3  20.0-70.0%
         2-8      0  markdown 4.00  0.0-4.5   0.0-50.0%

    Waste is the wedges you can expect to throw out at the end of that week.
    Sellout is the chance that somebody wants a wedge and you have none.

    In the long run, starting with an empty cooler:
      Profit      0.00  a week
      Ordered     0.00  wheels a week
      Sold        0.00  wedges a week
      Waste       0.00  wedges a week
      Sellouts   70.0%  of weeks
      Markdowns   0.0%  of weeks

    At these prices and odds, it doesn't pay to start stocking this cheese.
    The card covers 9 stocks. Profit settled after 16 rounds.

    """
  expect_card(command, expected)
}

test "the card says so if the cheese doesn't pay" with scenarios {
  with_tool(() => {
    for weeks in 0..=4 {
      command = "{tiny} --lead-time {weeks}"
      expect run_command("{command} --wheel-cost 21").stdout
        .contains("it doesn't pay to start stocking")
      expect not run_command(command).stdout.contains("it doesn't pay")
    }
  })
}

// By hand: two wheels cost 12, and their four wedges always sell for 16 at the markdown price.
test "a high price that nobody pays doesn't hide the profit in marking down" with scenarios {
  with_tool(() => {
    printed = run_command("{tiny} --price 99999 --demand 0:100").stdout
    expect not printed.contains("it doesn't pay")
    expect_profit(printed, "4.00")
  })
}

test "the card says so if its averages never settled" with scenarios {
  drifting = "--wheel-cost 12 --wedges-per-wheel 6 --shelf-life 8 --cooler 3"
    + " --price 6 --demand 2:0.01,3:99.99 --markdown-price 2 --markdown-demand 7:100"
  with_tool(() => {
    expect run_command(drifting).stdout.contains("they're taken over 1,000 years")
  })
}

// ---- Lead times ----

// By hand: each week sells two wedges, so she orders a wheel unless two will be left for next week.
// That earns 20 - 6 a week.
test "a whole card, with a lead time" with scenarios {
  expected = """
    Cheese card: room for 2 wheels of 2 wedges, at 6.00 a wheel

    Each week, throw out what you've had for 2 weeks, and find the wheels that
    are due and the wedges that are left below. This week's delivery counts
    under Due now, and not among the wedges left. Order that many wheels, to
    arrive 1 week later, and sell the oldest first.

    Due now  1 wk old  Order  Price    Waste     Sellout
          0       0-4      1  10.00  0.0-2.0  0.0-100.0%
          1       0-1      1  10.00      0.0        0.0%
          1         2      0  10.00      0.0        0.0%
          2         0      0  10.00      0.0        0.0%

    Waste is the wedges you can expect to throw out at the end of that week.
    Sellout is the chance that somebody wants a wedge and you have none.

    In the long run, starting with an empty cooler and nothing on order:
      Profit     14.00  a week
      Ordered     1.00  wheels a week
      Sold        2.00  wedges a week
      Waste       0.00  wedges a week
      Sellouts    0.0%  of weeks
      Markdowns   0.0%  of weeks

    The card covers 9 stocks. Profit settled after 16 rounds.

    """
  expect_card("{tiny} --demand 2:100 --markdown-price 1 --lead-time 1", expected)
}

test "a whole card, with a lead time and a line for every stock" with scenarios {
  expected = """
    Cheese card: room for 2 wheels of 3 wedges, at 9.00 a wheel

    Each week, throw out what you've had for 2 weeks, and find the wheels that
    are due and the wedges that are left below. This week's delivery counts
    under Due now, and not among the wedges left. Order that many wheels, to
    arrive 1 week later, and sell the oldest first.

    Due now  1 wk old  Order          Price  Waste  Sellout
          0         0      1           6.00    0.0   100.0%
          0         1      1           6.00    0.0    70.0%
          0         2      1           6.00    0.3    25.0%
          0         3      1  markdown 4.00    0.0    60.0%
          0         4      1  markdown 4.00    0.4    60.0%
          0         5      1  markdown 4.00    0.8    60.0%
          0         6      1  markdown 4.00    1.2     0.0%
          1         0      1           6.00    0.0    25.0%
          1         1      1           6.00    0.0     0.0%
          1         2      1           6.00    0.3     0.0%
          1         3      1  markdown 4.00    0.0     0.0%
          2         0      0           6.00    0.0     0.0%

    Waste is the wedges you can expect to throw out at the end of that week.
    Sellout is the chance that somebody wants a wedge and you have none.

    In the long run, starting with an empty cooler and nothing on order:
      Profit      5.63  a week
      Ordered     1.00  wheels a week
      Sold        2.95  wedges a week
      Waste       0.05  wedges a week
      Sellouts    7.9%  of weeks
      Markdowns  31.7%  of weeks

    The card covers 12 stocks. Profit settled after 20 rounds.

    """
  expect_card("{three_wedges} --lead-time 1 --every-stock", expected)
}

test "a lead time of 0 is the same as none" with scenarios {
  with_tool(() => {
    expect run_command("{tiny} --lead-time 0") == run_command(tiny)
  })
}

// ---- Standing orders ----

// The stall's card with a standing order and a one-week shelf life.
fn one_stock_card(
  cooler: Int,
  standing_order: Str,
  rows: Str,
  averages: Str,
  shortfall: Str,
  first_year: Str,
) -> Text {
  """
    Cheese card: room for {cooler} wheels of 8 wedges, at 28.00 a wheel

    Each week, throw out what you've had for 1 week, and find the wedges
    that are left below. Order that many wheels, and sell the oldest first.
    Order includes your standing order of {standing_order} a week, or all that fit.

    {rows}

    Waste is the wedges you can expect to throw out at the end of that week.
    Sellout is the chance that somebody wants a wedge and you have none.

    In the long run, starting with an empty cooler:
    {averages}

    Order is less than your standing order in {shortfall} of weeks.
    In the first year, expect a profit of {first_year} a week.

    The card covers 1 stock. Profit settled after 1 round.

    """
}

test "a whole card, with a standing order" with scenarios {
  rows = """
    Order  Price  Waste  Sellout
        1   7.00    1.5    30.0%
    """
  averages = """
      Profit     17.50  a week
      Ordered     1.00  wheels a week
      Sold        6.50  wedges a week
      Waste       1.50  wedges a week
      Sellouts   30.0%  of weeks
      Markdowns   0.0%  of weeks
    """
  expected = one_stock_card(4, "1 wheel", rows, averages, shortfall: "0.0%", first_year: "17.50")
  expect_card("{stall} --shelf-life 1 --cooler 4 --standing-order 1", expected)
}

test "a whole card, with a standing order that makes a loss" with scenarios {
  rows = """
    Order          Price  Waste  Sellout
        3  markdown 5.00   10.8     0.0%
    """
  averages = """
      Profit     -18.00  a week
      Ordered      3.00  wheels a week
      Sold        13.20  wedges a week
      Waste       10.80  wedges a week
      Sellouts     0.0%  of weeks
      Markdowns  100.0%  of weeks
    """
  expected = one_stock_card(4, "3 wheels", rows, averages, shortfall: "0.0%", first_year: "-18.00")
  expect_card("{stall} --shelf-life 1 --cooler 4 --standing-order 3", expected)
}

test "a whole card, with a standing order that never fits" with scenarios {
  rows = """
    Order          Price  Waste  Sellout
        2  markdown 5.00    3.6    20.0%
    """
  averages = """
      Profit       6.00  a week
      Ordered      2.00  wheels a week
      Sold        12.40  wedges a week
      Waste        3.60  wedges a week
      Sellouts    20.0%  of weeks
      Markdowns  100.0%  of weeks
    """
  expected = one_stock_card(2, "3 wheels", rows, averages, shortfall: "100.0%", first_year: "6.00")
  expect_card("{stall} --shelf-life 1 --cooler 2 --standing-order 3", expected)
}

test "a whole card, with a standing order whose averages drift" with scenarios {
  command = "--wheel-cost 90.40 --wedges-per-wheel 5 --shelf-life 3 --cooler 2"
    + " --price 16.64 --demand 0:0.17,1:1.64,2:91.3,3:6.89"
    + " --markdown-price 12.79 --markdown-demand 6:0.02,10:4.86,11:95.12"
    + " --lead-time 1 --standing-order 2"
  expected = """
    Cheese card: room for 2 wheels of 5 wedges, at 90.40 a wheel

    Each week, throw out what you've had for 3 weeks, and find the wheels that
    are due and the wedges that are left below. This week's delivery counts
    under Due now, and not among the wedges left. Order that many wheels, to
    arrive 1 week later, and sell the oldest first.
    Order includes your standing order of 2 wheels a week, or all that fit.

    Due now  1 wk old  2 wk old  Order           Price    Waste      Sellout
          0         0       0-2      2           16.64      0.0    6.9-99.8%
          0         0      3-10      2  markdown 12.79      0.0  95.1-100.0%
          0       1-4         0      1           16.64      0.0    0.0-98.2%
          0         5       0-5      1  markdown 12.79      0.0  95.1-100.0%
          0      6-10         0      0           16.64      0.0         0.0%
          1         0       0-3      1           16.64  0.0-1.0         0.0%
          1         0       4-5      1  markdown 12.79      0.0  95.1-100.0%
          1       1-5         0      0           16.64      0.0         0.0%
          2         0         0      0  markdown 12.79      0.0        95.1%

    Waste is the wedges you can expect to throw out at the end of that week.
    Sellout is the chance that somebody wants a wedge and you have none.

    In the long run, starting with an empty cooler and nothing on order:
      Profit     -12.38  a week
      Ordered      0.67  wheels a week
      Sold         3.34  wedges a week
      Waste        0.00  wedges a week
      Sellouts    33.2%  of weeks
      Markdowns   33.2%  of weeks

    Order is less than your standing order in 99.9% of weeks.
    In the first year, expect a profit of -26.42 a week.

    These averages still drift slowly, so they're taken over 1,000 years.
    The card covers 38 stocks. Profit settled after 139 rounds.

    """
  expect_card(command, expected)
}

test "a standing order of 0 is the same as none" with scenarios {
  command = tiny + each("", " --every-stock", " --lead-time 2", " --stock 3")
  with_tool(() => {
    expect run_command("{command} --standing-order 0") == run_command(command)
  })
}

test "with a standing order, she marks down sooner, and orders more where that pays"
    with scenarios {
  with_tool(() => {
    expect_line(
      "--cooler 6 --standing-order 0 --stock 8,8",
      "1 wk old  2 wk old  Order  Price  Waste  Sellout",
      "       8         8      0   7.00    1.5     0.0%",
    )

    expect_line(
      "--cooler 6 --standing-order 1 --stock 8,8",
      "1 wk old  2 wk old  Order          Price  Waste  Sellout",
      "       8         8      1  markdown 5.00    0.2     0.0%",
    )

    expect_line(
      "--cooler 6 --standing-order 1 --stock 0,0",
      "1 wk old  2 wk old  Order  Price  Waste  Sellout",
      "       0         0      2   7.00    0.0     0.0%",
    )
  })
}

test "a standing order works with a lead time, even if fewer wheels are due" with scenarios {
  with_tool(() => {
    expect_line(
      "--cooler 6 --lead-time 1 --standing-order 1 --coming 1 --stock 8,8",
      "Due now  1 wk old  2 wk old  Order          Price  Waste  Sellout",
      "      1         8         8      1  markdown 5.00    0.2     0.0%",
    )

    expect_line(
      "--shelf-life 1 --lead-time 2 --standing-order 2 --coming 1,0",
      "Due now  Due in 1 wk  Order  Price  Waste  Sellout",
      "      1            0      2   7.00    1.5    30.0%",
    )
  })
}

// By hand: of the 8 oldest wedges, one is left in the 20% of markdown weeks that sell only 7.
test "a standing order is cut down to what fits" with scenarios {
  header = "1 wk old  2 wk old  Order          Price  Waste  Sellout"
  standing = "--standing-order {each(2, 1_000_000)}"
  with_tool(() => {
    expect_line(
      "{standing} --stock 8,8",
      header,
      "       8         8      1  markdown 5.00    0.2     0.0%",
    )
    expect_line(
      "{standing} --stock 16,8",
      header,
      "      16         8      0  markdown 5.00    0.2     0.0%",
    )
  })
}

test "a card says how often it falls short of the standing order" with scenarios {
  options = "--demand 2:15,5:25,8:30,11:20,15:10 --markdown-demand 7:20,11:35,15:30,20:15"
    + " --standing-order 2"
  with_tool(() => {
    printed = run_command("{stall} {options}").stdout.lines()
    expect printed.has("Order includes your standing order of 2 wheels a week, or all that fit.")
    expect printed.has("Order is less than your standing order in 78.2% of weeks.")
    expect_line(
      "{options} --stock 16,0",
      "1 wk old  2 wk old  Order  Price  Waste  Sellout",
      "      16         0      1   7.00    0.0     0.0%",
    )
  })
}

test "a card that loses money for years says what the first one earns" with scenarios {
  options = "--wheel-cost 60 --wedges-per-wheel 6 --cooler 2 --price 11.50 --demand 3:5,4:90,5:5"
    + " --markdown-price 6.75 --markdown-demand 10:1,13:14,16:70,19:14,22:1"
    + " --lead-time 1 --standing-order 2"
  expected = """
    Order is less than your standing order in 100.0% of weeks.
    In the first year, expect a profit of -16.84 a week.
    """
  with_tool(() => {
    printed = run_command("{stall} {options}").stdout
    expect_profit(printed, "5.89")
    expect printed.contains("\n\n{expected}\n\n")
    expect_line(
      "{options} --coming 2 --stock 0,0",
      "Due now  1 wk old  2 wk old  Order          Price  Waste  Sellout",
      "      2         0         0      0  markdown 6.75    0.0    99.0%",
    )
  })
}

// By hand: each week's wheel costs 20, and its two wedges sell for 10 each.
test "a standing order that breaks even has no minus sign" with scenarios {
  even = "--wheel-cost 20 --demand 2:100 --lead-time {each(0..=4)} --standing-order 1"
  with_tool(() => { expect_profit(run_command("{tiny} {even}").stdout, "0.00") })
}

// By hand: each week's wheel costs 20, and takes in 19.998 on average.
test "a first year that loses under half a cent a week has no minus sign" with scenarios {
  options = "--wheel-cost 20 --shelf-life 1 --demand 0:0.01,2:99.99 --standing-order 1"
  with_tool(() => {
    expect run_command("{tiny} {options}").stdout.contains("expect a profit of 0.00 a week")
  })
}

// ---- Ties ----

test "one wheel is ordered where four would earn exactly the same" with scenarios {
  with_tool(() => {
    expect_line(
      "--wheel-cost 151 --wedges-per-wheel 16 --shelf-life 6 --cooler 5 --stock 0,0,0,0,7"
        + " --price 10.75 --demand 14:20,16:80 --markdown-price 5.50 --markdown-demand 36:90,37:10",
      "1 wk old  2 wk old  3 wk old  4 wk old  5 wk old  Order  Price  Waste  Sellout",
      "       0         0         0         0         7      1  10.75    0.0     0.0%",
    )
  })
}

test "she starts with five wheels where eight would earn exactly the same" with scenarios {
  with_tool(() => {
    expect_line(
      "--wheel-cost 106 --wedges-per-wheel 12 --cooler 8 --lead-time 1 --coming 0 --stock 0,0"
        + " --price 12.25 --demand 66:5,132:95 --markdown-price 10 --markdown-demand 181:10,362:90",
      "Due now  1 wk old  2 wk old  Order  Price  Waste  Sellout",
      "      0         0         0      5  12.25    0.0   100.0%",
    )
  })
}

test "the full price is charged where a markdown would earn exactly the same" with scenarios {
  ages = List.filled_by(9, at => "{at + 1} wk old").join("  ")
  wedges = [0, 0, 0, 0, 0, 5, 0, 0, 0].map(count => "       {count}").join("  ")
  with_tool(() => {
    expect_line(
      "--wheel-cost 12 --wedges-per-wheel 6 --shelf-life 10 --cooler 2 --lead-time 1"
        + " --price 8.25 --demand 0:10,1:90 --markdown-price 5.25 --markdown-demand 2:100"
        + " --coming 0 --stock 0,0,0,0,0,5,0,0,0",
      "Due now  {ages}  Order  Price  Waste  Sellout",
      "      0  {wedges}      0   8.25    0.0     0.0%",
    )
  })
}

// ---- Lookups ----

test "a lookup prints the header and one line, no wider than they need" with scenarios {
  with_tool(() => {
    expect_line(
      "--stock 8,12",
      "1 wk old  2 wk old  Order          Price  Waste  Sellout",
      "       8        12      0  markdown 5.00    1.3     0.0%",
    )

    expect_line(
      "--lead-time 1 --coming 1 --stock 0,3",
      "Due now  1 wk old  2 wk old  Order  Price  Waste  Sellout",
      "      1         0         3      1   7.00    0.1    10.0%",
    )

    expect_line(
      "--lead-time 1 --coming 0 --stock 0,20",
      "Due now  1 wk old  2 wk old  Order          Price  Waste  Sellout",
      "      0         0        20      2  markdown 5.00    6.8     0.0%",
    )

    expect_line(
      "--lead-time 2 --coming 0,1 --stock 8,3",
      "Due now  Due in 1 wk  1 wk old  2 wk old  Order  Price  Waste  Sellout",
      "      0            1         8         3      1   7.00    0.1    10.0%",
    )

    expect_line(
      "--shelf-life 1 --lead-time 3 --coming 2,3,1",
      "Due now  Due in 1 wk  Due in 2 wk  Order          Price  Waste  Sellout",
      "      2            3            1      1  markdown 5.00    3.6    20.0%",
    )
  })
}

test "a lookup has a column for each week of the longest lead time" with scenarios {
  with_tool(() => {
    expect_line(
      "{three_wedges} --lead-time 4 --coming 1,0,1,0 --stock 3",
      "Due now  Due in 1 wk  Due in 2 wk  Due in 3 wk  1 wk old  Order  Price  Waste  Sellout",
      "      1            0            1            0         3      1   6.00    1.1     0.0%",
    )
  })
}

test "looking up each stock gives the cells that --every-stock gives it" with scenarios {
  (lead_time, shelf_life) = each((0, 3), (1, 3), (2, 2), (3, 1), (4, 2))
  command = "{tiny} --lead-time {lead_time} --shelf-life {shelf_life}"
  with_tool(() => {
    card = run_command("{command} --every-stock").stdout
    rows = card.split_text("\n\n").list()[2].lines().map(line => line.words().list())
    for cells in rows[1..] {
      var lists = ""
      if lead_time > 0 { lists.add(" --coming {cells[..lead_time].join(",")}") }
      if shelf_life > 1 {
        lists.add(" --stock {cells[lead_time..][..shelf_life - 1].join(",")}")
      }

      printed = run_command(command + lists).stdout
      expect printed.lines().map(line => line.words().list()) == [rows[0], cells]
    }
  })
}

test "--every-stock makes no difference to a lookup" with scenarios {
  with_tool(() => {
    expect run_command("{tiny} --stock 0 --every-stock") == run_command("{tiny} --stock 0")
  })
}

test "a stock that isn't on the card is refused, with the reason" with scenarios {
  with_tool(() => {
    expect run_command("{stall} --lead-time 2 --coming 1,2 --stock 3,0") == usage_error(
      "that much cheese would overfill the cooler, this week or when a delivery comes"
    )
    expect run_command("{stall} --lead-time 1 --coming 0 --stock 3,5")
      == usage_error("--stock has a cut wheel beside older wedges, which would have sold first")
    expect run_command("{stall} --lead-time 1 --stock 0,0")
      == usage_error("--coming is needed to look up a line")
    expect run_command("{stall} --lead-time 1 --coming 0")
      == usage_error("--stock is needed to look up a line")
    expect run_command("{stall} --coming 0 --stock 0,0")
      == usage_error("--coming can't be given, since this card has no columns for it")
    expect run_command("{tiny} --stock -1")
      == usage_error("--stock must list 1 whole number: one for each age on the card")
  })
}

test "a lookup is checked before the limits and the solving, and is then held to them"
    with scenarios {
  scenarios.run(hurried_main, autostart: false, () => {
    expect run_command("{tiny} --stock 5").exit_code == 2
    expect run_command("{tiny} --stock 4").exit_code == 4
    expect run_command("{tiny} --cooler 500 --stock 1001").exit_code == 2
    expect run_command("{tiny} --cooler 500 --stock 1000").exit_code == 1
  })
}

// ---- Limits ----

test "too many states are refused, with no card" with scenarios {
  advice = "Try a smaller --cooler, a shorter --shelf-life or fewer --wedges-per-wheel.\n"
  with_tool(() => {
    expect run_command("{tiny} --cooler 500") == CommandResult {
      exit_code: 1,
      stderr: "cheese-card: too many stock states (251,001, and the limit is 250,000).\n{advice}",
    }

    expect run_command("{tiny} --cooler 1000000 --shelf-life 52") == CommandResult {
      exit_code: 1,
      stderr: "cheese-card: too many stock states (too many to count, and the limit is 250,000).\n{advice}",
    }
  })
}

test "a refusal counts the states of a long shelf life" with scenarios {
  with_tool(() => {
    refused = run_command("{six_wedges} --wedges-per-wheel 20 --shelf-life 8 --cooler 8")
    expect refused.exit_code == 1 and refused.stdout == ""
    expect refused.stderr.contains("257,229")
  })
}

test "a lead time can make too many states, or too many for the levels of demand" with scenarios {
  odds = List.filled_by(1000, wedges => "{wedges}:0.1").join(",")
  with_tool(() => {
    expect run_command("{stall} --wedges-per-wheel 16 --shelf-life 6 --cooler 10 --lead-time 1")
      == CommandResult {
        exit_code: 1,
        stderr: "cheese-card: too many stock states (over the limit of 250,000).\n"
          + "Try a smaller --cooler, a shorter --lead-time or --shelf-life, or fewer --wedges-per-wheel.\n",
      }

    refused = run_command("{tiny} --shelf-life 1 --cooler 499 --lead-time 1 --demand {odds}")
    expect refused.exit_code == 1 and refused.stdout == ""
    expect refused.stderr.contains(
      "too many levels of demand (1,001, and the limit for 250,000 states"
    )
  })
}

test "the limit counts the orders that a standing order rules out" with scenarios {
  with_tool(() => {
    expect run_command("{tiny} --cooler 500 --standing-order 499")
      == run_command("{tiny} --cooler 500")
  })
}

test "one level of demand too many for the states is refused, with no card" with scenarios {
  odds = List.filled_by(1000, wedges => "{wedges}:0.1").join(",")
  with_tool(() => {
    expect run_command("{tiny} --shelf-life 1 --cooler 249999 --demand {odds}") == CommandResult {
      exit_code: 1,
      stderr: "cheese-card: too many levels of demand (1,001, and the limit for 250,000 states is 1,000).\n"
        + "Try fewer levels in --demand and --markdown-demand, or a smaller --cooler.\n",
    }

    expect run_command("{tiny} --demand {odds}").exit_code == 0
  })
}

test "a profit that doesn't settle in time gives no card" with scenarios {
  scenarios.run(hurried_main, autostart: false, () => {
    expect run_command(tiny) == CommandResult {
      exit_code: 4,
      stderr: "cheese-card: the profit hadn't settled after 23 rounds.\n"
        + "Try fewer --wedges-per-wheel, or a --demand that varies more.\n",
    }
  })
}

// ---- Mistakes in the options ----

test "a mistake in the options is named" with scenarios {
  with_tool(() => {
    expect run_command("") == usage_error("--wheel-cost is needed")
    expect run_command("{tiny} --cooler 0") == usage_error("--cooler must be 1 to 1000000")
    expect run_command("{tiny} --shelf-life 0") == usage_error("--shelf-life must be 1 to 52")
    expect run_command("{tiny} --lead-time 5") == usage_error("--lead-time must be 0 to 4")
    expect run_command("{tiny} --lead-time -1") == usage_error("--lead-time must be 0 to 4")
    expect run_command("{tiny} --price -1") == usage_error("--price must be 0 to 1000000000")
    expect run_command("{tiny} --price 9.999")
      == usage_error("--price has to be a number with at most 2 decimal places")
    expect run_command("{tiny} --markdown-price 10")
      == usage_error("--markdown-price has to be below --price")
    expect run_command("{tiny} --demand 1:50,2:40")
      == usage_error("--demand must list WEDGES:PERCENT, adding up to 100, as in 4:25,8:50,12:25")
  })
}

test "a markdown price that equals the full price to the cent is refused" with scenarios {
  with_tool(() => {
    expect run_command("{six_wedges} --markdown-price 6.50")
      == usage_error("--markdown-price has to be below --price")
  })
}

test "markdown odds that add up to 99.99 are refused" with scenarios {
  with_tool(() => {
    expect run_command("{six_wedges} --markdown-demand 6:33.33,10:33.33,14:33.33") == usage_error(
      "--markdown-demand must list WEDGES:PERCENT, adding up to 100, as in 4:25,8:50,12:25"
    )
  })
}

test "a standing order has to be a whole number from 0 to a million" with scenarios {
  with_tool(() => {
    for wheels in ["1.5", "-1", "1000001", "99999999999999999999", "two", "1,000", ""] {
      refused = run_command("{stall} --cooler 6 --standing-order {wheels}")
      expect refused.exit_code == 2 and refused.stdout == ""
      expect refused.stderr.contains("--standing-order")
    }
  })
}
