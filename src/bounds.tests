import ./cooler { Cooler }
import ./problem { Problem }
import ./samples { offer }

// With one wheel due, there's room for just one more, so she's stuck with a wheel every week. With
// none due, she can order one and be stuck too, or go on with two every other week.
fn two_rhythms() -> Model {
  cooler = Cooler { wheels: 2, wedges_per_wheel: 1, shelf_life: 2, lead_time: 1 }
  (full, reduced) = (offer(7, "0:50,1:50"), offer(5, "2:100"))
  Model.new(Problem { cooler, wheel_cost: 3, full, reduced, standing_order: 1 })
}

// Judges the plan that orders up to this many wheels, with made-up gains for the two rhythms.
fn is_accepted(wheels: Size, weekly: F64, every_other: F64) -> Bool {
  model = two_rhythms()
  gains = model.stocks.map(stock => if stock[0] == 1 { weekly } else { every_other })
  actions = model.rooms.map(room => Action { order: min(wheels, room), pricing: :full })
  are_close(model, gains, actions, gains, allowance: 0.01, passes: 16)
}

test "a stock hasn't settled while it could lead to a better rhythm" {
  expect not is_accepted(each(1, 2), weekly: 5.02, every_other: 5.0)
}

test "a plan mustn't lead into a poorer rhythm" {
  expect is_accepted(2, weekly: 5.0, every_other: 5.02)
  expect not is_accepted(1, weekly: 5.0, every_other: 5.02)
}

test "either rhythm will do if they're within the allowance" {
  expect is_accepted(each(1, 2), weekly: each(4.995, 5.0, 5.005), every_other: 5.0)
}

test "a plan that gains less than the best in the same rhythm isn't accepted" {
  model = two_rhythms()
  (best, own) = (model.stocks.map(_ => 5.02), model.stocks.map(_ => 5.0))
  actions = model.rooms.map(room => Action { order: room, pricing: :full })
  expect not are_close(model, best, actions, own, allowance: 0.01, passes: 16)
}
