const weekly: Cooler = Cooler { wheels: 3, wedges_per_wheel: 8, shelf_life: 3, lead_time: 2 }

fn mistake_in(cooler: Cooler, coming: Str?, on_hand: Str?) -> Text {
  _ = read_stock(cooler, coming, on_hand) catch e { return e.message }
  "no mistake"
}

test "the wheels due come before the wedges left" {
  expect read_stock(weekly, "0,1", "8,3") == [0, 1, 8, 3]
  expect read_stock(weekly, "0, 1", " 08 ,3") == [0, 1, 8, 3]
}

test "a list is needed just when the card has columns for it" {
  expect mistake_in(weekly, none, "8,3") == "--coming is needed to look up a line"
  expect mistake_in(weekly, "0,1", none) == "--stock is needed to look up a line"

  (at_once, fresh_only) = (Cooler { ..weekly, lead_time: 0 }, Cooler { ..weekly, shelf_life: 1 })
  expect read_stock(at_once, none, "8,3") == [8, 3]
  expect read_stock(fresh_only, "3,3", none) == [3, 3]

  unwanted = each("", "0")
  expect mistake_in(at_once, unwanted, "8,3").starts_with("--coming can't be given")
  expect mistake_in(fresh_only, "3,3", unwanted).starts_with("--stock can't be given")
}

test "a list that's malformed or of the wrong length is named" {
  list = each("", ",", "0", "0,", "0,0,", "0,0,0", "0 0", "0,-1", "0,+1", "0,1.0", "0,1-2", "0,x")
  expect mistake_in(weekly, list, "0,0")
    == "--coming must list 2 whole numbers, parted by commas: one for each week of lead time"
  expect mistake_in(weekly, "0,0", list)
    == "--stock must list 2 whole numbers, parted by commas: one for each age on the card"
}

test "only the oldest wheel can be cut" {
  expect mistake_in(weekly, "0,0", each("3,5", "3,8", "9,1")).starts_with("--stock has a cut wheel")
}

test "the cooler can't be overfilled, this week or later" {
  (coming, on_hand) = each(("0,0", "16,9"), ("1,0", "0,17"), ("1,2", "3,0"), ("0,4", "0,0"))
  expect mistake_in(weekly, coming, on_hand).contains("overfill")

  // These wedges will have expired when the wheels come.
  expect read_stock(weekly, "0,3", "0,24") == [0, 3, 0, 24]
}

test "a count overfills the cooler however large it is" {
  count = each("1000001", "72057594037927936", "9223372036854775807", "99999999999999999999999")
  expect mistake_in(weekly, "0,{count}", "0,0").contains("overfill")
  expect mistake_in(weekly, "0,0", "0,{count}").contains("overfill")
}

test "just the stocks on the card are accepted" {
  cooler = Cooler {
    wheels: 2,
    wedges_per_wheel: 2,
    shelf_life: each(2..=4),
    lead_time: each(1..=3),
  }

  var tried: List<Stock> = [[]]
  for _ in 0..cooler.columns() {
    tried = tried.flat_map(first => List.filled_by(6, count => first + [count]))
  }

  accepted = tried.filter(stock => {
    cells = stock.map(count => "{count}")
    (coming, on_hand) = (cells[..cooler.lead_time].join(","), cells[cooler.lead_time..].join(","))
    mistake_in(cooler, coming, on_hand) == "no mistake"
  })

  expect accepted == cooler.every_stock()
}
