fn sizes(stocks: [Stock], orders: [Size]) -> List<Int> {
  actions = orders.map(order => Action { order, pricing: :full })
  merged(stocks, actions).map(line => line.end - line.first)
}

test "a line ends where the action changes" {
  expect sizes([[0], [1], [2], [3], [4]], [2, 2, 1, 1, 2]) == [2, 2, 1]
}

test "a line only counts up in one column" {
  expect sizes([[1, 0], [2, 0], [2, 1], [2, 2], [3, 0]], [1, 1, 1, 1, 1]) == [2, 2, 1]
}

test "a line has no gaps" {
  expect sizes([[0, 1], [0, 3], [0, 4], [0, 6]], [1, 1, 1, 1]) == [1, 2, 1]
}

test "a stock with no ages has a line" { expect sizes([[]], [3]) == [1] }
