import ./samples { brie }

test "a week at full price, with 6 wedges in their last week and one fresh wheel" {
  forecast = brie().forecast([6], Action { order: 1, pricing: :full })
  expect forecast.sold == 9.0
  expect forecast.profit == 9.0 * 7.0 - 28.0
  expect forecast.wasted == 0.25 * 2.0

  // The busiest week takes exactly the 14 wedges that there are, so nobody goes without.
  expect forecast.sellout == 0.0
}

test "the same week, marked down" {
  forecast = brie().forecast([6], Action { order: 1, pricing: :reduced })
  expect forecast == Forecast { profit: 13.0 * 5.0 - 28.0, sold: 13.0, wasted: 0.0, sellout: 0.75 }
}

test "an empty cooler earns nothing, and turns everyone away" {
  forecast = brie().forecast([0], Action { order: 0, pricing: each(Pricing.all) })
  expect forecast == Forecast { sellout: 1.0 }
}

test "she prefers the smaller order, and then the full price" {
  ranked = [
    Action { order: 0, pricing: :full },
    Action { order: 0, pricing: :reduced },
    Action { order: 1, pricing: :full },
    Action { order: 1, pricing: :reduced },
  ]

  (one, other) = (each(0..4), each(0..4))
  expect ranked[one].is_preferred_to(ranked[other]) == (one < other)
}
