test "a cut wheel takes up a whole wheel's place" {
  cooler = Cooler { wheels: 3, wedges_per_wheel: 8, shelf_life: 3 }
  expect cooler.room([0, 0]) == 3
  expect cooler.room([0, 1]) == 2
  expect cooler.room([8, 0]) == 2
  expect cooler.room([8, 1]) == 1
  expect cooler.room([16, 8]) == 0
}

test "an order needs room beside all that will still be in date when it arrives" {
  cooler = Cooler { wheels: 3, wedges_per_wheel: 8, shelf_life: 3, lead_time: 1 }
  expect cooler.room([0, 0, 20]) == 3
  expect cooler.room([0, 1, 0]) == 2
  expect cooler.room([1, 8, 3]) == 1
  expect Cooler { ..cooler, lead_time: 2 }.room([0, 1, 8, 3]) == 2

  // The wheels that are due now will have come and gone by then.
  expect Cooler { ..cooler, lead_time: 3 }.room([3, 0, 0, 0, 0]) == 3
  expect Cooler { ..cooler, lead_time: 3 }.room([1, 2, 0, 0, 0]) == 1
}

test "only the wheels due now can be sold, and the others come a week nearer" {
  cooler = Cooler { wheels: 4, wedges_per_wheel: 8, shelf_life: 2, lead_time: 2 }
  expect cooler.play([1, 2, 3], 1, 5) == Week { sold: 5, expired: 0, left: [2, 1, 6] }
  expect cooler.play([1, 2, 3], 1, 50) == Week { sold: 11, expired: 0, left: [2, 1, 0] }
  expect cooler.play([0, 2, 3], 1, 1) == Week { sold: 1, expired: 2, left: [2, 1, 0] }
}

type Few = Int where 0 <= it <= 9

test "each wheel arrives once, when it's due, and fits" (weeks: List<(Few, Few)>) {
  cooler = Cooler {
    wheels: 3,
    wedges_per_wheel: 2,
    shelf_life: each(1..=4),
    lead_time: each(0..=4),
  }

  // This has the week of delivery for each wedge that's on hand or on order.
  var stock: Stock = List.filled(cooler.columns(), 0), dates = List<Int>()
  for now, (wish, wanted) in weeks {
    order = min(wish, cooler.room(stock))
    dates.grow_by(2 * order, now + cooler.lead_time)
    expect Set.of(dates.filter(date => date <= now))
        .keys()
        .sum(date => dates.count(each => each == date).ceil_div(2))
      <= 3

    sold = min(wanted, dates.count(date => date <= now))
    dates.remove_range(0, sold)
    unsold = dates.size
    dates.retain(date => now + 1 < date + cooler.shelf_life)

    due: Stock =
      List.filled_by(cooler.lead_time, at => dates.count(date => date == now + 1 + at) / 2)
    on_hand: Stock =
      List.filled_by(cooler.shelf_life - 1, at => dates.count(date => date == now - at))
    week = cooler.play(stock, order, wanted)
    expect week == Week { sold, expired: unsold - dates.size, left: due + on_hand }
    stock = week.left
  }
}

test "the stocks of a small cooler" {
  expect Cooler { wheels: 2, wedges_per_wheel: 2, shelf_life: 3 }.every_stock()
    == [[0, 0], [0, 1], [0, 2], [0, 3], [0, 4], [1, 0], [2, 0], [2, 1], [2, 2], [3, 0], [4, 0]]
}

test "wheels can be due together only if one has expired when the other comes" {
  expect Cooler { wheels: 1, wedges_per_wheel: 2, shelf_life: 2, lead_time: 2 }.every_stock()
    == [[0, 0, 0], [0, 0, 1], [0, 0, 2], [0, 1, 0], [0, 1, 1], [0, 1, 2], [1, 0, 0]]
}

test "cheese that keeps for one week has only the empty stock" {
  expect Cooler { wheels: 5, wedges_per_wheel: 8, shelf_life: 1 }.every_stock() == [[]]
}

test "the list has just the stocks that some orders and sales lead to, in order" {
  cooler = Cooler { wheels: each(1..=3), wedges_per_wheel: each(1..=4), shelf_life: each(1..=5) }
  expect_reached_stocks(cooler)
}

test "with a lead time too, the list has just the stocks that can come about" {
  (wheels, wedges_per_wheel) = (each(1..=3), each(1, 3))
  expect_reached_stocks(Cooler {
    wheels,
    wedges_per_wheel,
    shelf_life: each(1..=5),
    lead_time: each(1..=4),
  })
}

fn expect_reached_stocks(cooler: Cooler) {
  var reached: List<Stock> = [List.filled(cooler.columns(), 0)], done = 0
  while done < reached.size {
    stock = copy reached[done]
    for order in 0..=cooler.room(stock) {
      for wanted in 0..=cooler.capacity() {
        reached.push_unique(cooler.play(stock, order, wanted).left)
      }
    }

    done += 1
  }

  expect cooler.every_stock() == reached.sorted()
}

test "the count of states is the number of stocks and orders that fit together" {
  cooler = Cooler { wheels: each(1..=6), wedges_per_wheel: each(1, 2, 7), shelf_life: each(1..=6) }
  expect cooler.state_count(250_000) == cooler.every_stock().sum(stock => cooler.room(stock) + 1)
}

test "so it is with many wheels, many wedges or the longest shelf life" {
  (wheels, wedges_per_wheel, shelf_life) = each((700, 1, 2), (4, 1000, 4), (2, 3, 52))
  cooler = Cooler { wheels, wedges_per_wheel, shelf_life }
  expect cooler.state_count(250_000) == cooler.every_stock().sum(stock => cooler.room(stock) + 1)
}

test "with a lead time, the count is exact up to the limit, and missing beyond it" {
  (wheels, wedges_per_wheel) = (each(1..=4), each(1, 2, 7))
  cooler = Cooler { wheels, wedges_per_wheel, shelf_life: each(1..=6), lead_time: each(1..=4) }
  states = cooler.every_stock().sum(stock => cooler.room(stock) + 1)
  expect cooler.state_count(states) == states
  expect cooler.state_count(states - 1) is none
}

test "a count is only missing if it's far beyond solving" {
  expect Cooler { wheels: 10, wedges_per_wheel: 1, shelf_life: 52 }.state_count(250_000)
    == 107_518_933_731
  expect Cooler { wheels: 1_000_000, wedges_per_wheel: 1, shelf_life: 52 }.state_count(250_000)
    is none
  expect Cooler { wheels: 1_000_000, wedges_per_wheel: 1_000_000, shelf_life: 3 }.state_count(
    250_000
  ) is none
}

test "any cooler has at least a state for each order" (cooler: Cooler) {
  if cooler.state_count(250_000) is some(count) { expect count > cooler.wheels }
}
