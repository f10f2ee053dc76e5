test "the oldest wedges sell first" {
  expect play_week([8, 3], 8, 5) == Week { sold: 5, expired: 0, left: [8, 6] }
  expect play_week([8, 3], 8, 12) == Week { sold: 12, expired: 0, left: [7, 0] }
}

test "unsold wedges expire at the end of their last week" {
  expect play_week([8, 3], 0, 1) == Week { sold: 1, expired: 2, left: [0, 8] }
}

test "no more is sold than there is" {
  expect play_week([8, 3], 8, 50) == Week { sold: 19, expired: 0, left: [0, 0] }
}

test "cheese that keeps for one week is never carried over" {
  expect play_week([], 8, 5) == Week { sold: 5, expired: 3, left: [] }
}

type Few = Int where 0 <= it <= 9

test "the weeks agree with a cooler in which each wedge has a date" (weeks: List<(Few, Few)>) {
  shelf_life = each(1..=4)
  var stock: Stock = List.filled(shelf_life - 1, 0), delivered_in = List<Int>()
  for now, (fresh, wanted) in weeks {
    delivered_in.grow_by(fresh, now)
    sold = min(wanted, delivered_in.size)
    delivered_in.remove_range(0, sold)
    unsold = delivered_in.size
    delivered_in.retain(date => now + 1 < date + shelf_life)

    week = play_week(stock, fresh, wanted)
    expect week.sold == sold
    expect week.expired == unsold - delivered_in.size
    for at, wedges in week.left {
      expect wedges == delivered_in.count(date => date == now - at)
    }

    stock = week.left
  }
}
