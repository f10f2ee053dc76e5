test "a cut wheel takes up a whole wheel's place" {
  cooler = Cooler { wheels: 3, wedges_per_wheel: 8, shelf_life: 3 }
  expect cooler.room([0, 0]) == 3
  expect cooler.room([0, 1]) == 2
  expect cooler.room([8, 0]) == 2
  expect cooler.room([8, 1]) == 1
  expect cooler.room([16, 8]) == 0
}

test "the stocks of a small cooler" {
  expect Cooler { wheels: 2, wedges_per_wheel: 2, shelf_life: 3 }.every_stock()
    == [[0, 0], [0, 1], [0, 2], [0, 3], [0, 4], [1, 0], [2, 0], [2, 1], [2, 2], [3, 0], [4, 0]]
}

test "cheese that keeps for one week has only the empty stock" {
  expect Cooler { wheels: 5, wedges_per_wheel: 8, shelf_life: 1 }.every_stock() == [[]]
}

test "the list has just the stocks that some orders and sales lead to, in order" {
  cooler = Cooler { wheels: each(1..=3), wedges_per_wheel: each(1..=4), shelf_life: each(1..=5) }
  var reached: List<Stock> = [List.filled(cooler.shelf_life - 1, 0)], done = 0
  while done < reached.size {
    stock = copy reached[done]
    for order in 0..=cooler.room(stock) {
      for wanted in 0..=cooler.capacity() {
        reached.push_unique(play_week(stock, order * cooler.wedges_per_wheel, wanted).left)
      }
    }

    done += 1
  }

  expect cooler.every_stock() == reached.sorted()
}

test "the count of states is the number of stocks and orders that fit together" {
  cooler = Cooler { wheels: each(1..=6), wedges_per_wheel: each(1, 2, 7), shelf_life: each(1..=6) }
  expect cooler.state_count() == cooler.every_stock().sum(stock => cooler.room(stock) + 1)
}

test "so it is with many wheels, many wedges or the longest shelf life" {
  (wheels, wedges_per_wheel, shelf_life) = each((700, 1, 2), (4, 1000, 4), (2, 3, 52))
  cooler = Cooler { wheels, wedges_per_wheel, shelf_life }
  expect cooler.state_count() == cooler.every_stock().sum(stock => cooler.room(stock) + 1)
}

test "a count is only missing if it's far beyond solving" {
  expect Cooler { wheels: 10, wedges_per_wheel: 1, shelf_life: 52 }.state_count() == 107_518_933_731
  expect Cooler { wheels: 1_000_000, wedges_per_wheel: 1, shelf_life: 52 }.state_count() is none
  expect Cooler { wheels: 1_000_000, wedges_per_wheel: 1_000_000, shelf_life: 3 }.state_count()
    is none
}

test "any cooler has at least a state for each order" (cooler: Cooler) {
  if cooler.state_count() is some(count) { expect count > cooler.wheels }
}
