import ./cooler { Cooler }
import ./plain { Stall }
import ./problem { Problem }
import ./samples { Small, any_plan, offer }

// A usual week sells a whole wheel, so spare wedges are carried until a markdown sells them.
test "a tie is broken on a line that comes up once, and not on one that would come up forever" {
  cooler = Cooler { wheels: 3, wedges_per_wheel: 4, shelf_life: 2 }
  model = Model.new(Problem {
    cooler,
    wheel_cost: 12,
    full: offer(7, "4:100"),
    reduced: offer(5, "7:100"),
  })

  var expected = model.stocks.map(stock => Action { order: Int(stock[0] < 4), pricing: :full })
  expected[3].pricing = :reduced

  // Next week's wheel keeps, so she could as well buy it now.
  var actions = copy expected
  actions[5].order = 1
  break_ties(model, edit actions, max_rounds: 10_000)
  expect actions == expected
}

test "breaking any plan's ties earns no less from any stock" (small: Small, seed: u32) {
  model = Model.new(small.problem())
  planned = any_plan(model, seed)
  var changed = copy planned
  break_ties(model, edit changed, max_rounds: 10_000)

  stall = Stall.new(model.problem, has_surprises: true)
  before = stall.even_totals_under(stock => planned[model.stocks.find(stock) else panic("listed")])
  after = stall.even_totals_under(stock => changed[model.stocks.find(stock) else panic("listed")])
  if before is some(totals) and after is some(new_totals) {
    expect every at, total in totals { new_totals[at] >= total - 5.0 / 10_000.0 }
  }
}
