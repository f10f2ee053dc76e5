// The cheese on hand, and what one week does to it.

// What a week begins with, before its delivery, as in the card's columns. First come the wheels
// due, soonest first, with a column for each week of lead time. Then come the wedges on hand, from
// those that are one week old to those in their last salable week, so there's no place for expired
// ones.
pub type Stock = List<Size>

pub data Week {
  sold: Int,
  expired: Int,  // These were in their last salable week, and nobody bought them.
  left: Stock,
}

// Takes in a delivery of fresh wedges, sells the oldest wedges first, and ages the rest by a week.
// Its `stock` and `left` are only the wedges on hand. `Cooler.play` adds the wheels due.
pub fn play_week(stock: [Size], fresh: Size, wanted: Size) -> Week {
  claim result.sold == min(wanted, fresh + stock.sum())

  // No wedge appears or vanishes.
  claim result.sold + result.expired + result.left.sum() == fresh + stock.sum()

  // A wedge that's kept is a week older, and none is kept from its last salable week.
  claim result.left.size == stock.size
  claim every age in 0..stock.size { result.left[age] <= ([fresh] + stock)[age] }

  // Only those in their last week expire, and only if there's no customer for them.
  claim result.expired == max(([fresh] + stock)[stock.size] - wanted, 0)

  // A wedge is sold only when there's no older one left.
  claim every older in 0..stock.size {
    every age in 0..older {
      if result.left[older] > 0 { result.left[age] == ([fresh] + stock)[age] }
    }
  }

  var shelf: Stock = [fresh]
  shelf.extend(stock)
  sold = sell_oldest_first(edit shelf, wanted)
  expired = shelf.pop() else panic("the shelf has a place for fresh wedges")
  Week { sold, expired, left: shelf }
}

// Returns how many were sold.
fn sell_oldest_first(edit shelf: [Size], wanted: Size) -> Int {
  claim result == min(wanted, (old shelf).sum())
  claim every older in 0..shelf.size {
    every age in 0..older {
      if shelf[older] > 0 { shelf[age] == (old shelf)[age] }
    }
  }

  var unserved = wanted
  for age in reverse 0..shelf.size {
    invariant every older in age..shelf.size { shelf[older] == 0 or unserved == 0 }

    sold = min(unserved, shelf[age])
    shelf[age] -= sold
    unserved -= sold
  }

  wanted - unserved
}
