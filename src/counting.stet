// The arithmetic behind a cooler's count of states. Only proofs use it.

// The ways to spread up to this many wheels over this many ages.
pub spec fn spreads(wheels: Int, ages: Int) -> Int {
  decreases max(wheels, 0) + max(ages, 0)
  claim result >= 1
  claim if wheels >= 0 and ages == 1 { result == wheels + 1 }
  claim if ages >= 1 { result >= wheels + 1 }

  if wheels <= 0 or ages <= 0 { return 1 }
  spreads(wheels, ages - 1) + spreads(wheels - 1, ages)
}

pub proof fn spreads_by_ratio(wheels: Int, ages: Int) {
  require wheels >= 0, ages >= 1
  decreases wheels + ages
  claim spreads(wheels, ages) * ages == spreads(wheels, ages - 1) * (wheels + ages)

  if wheels > 0 and ages > 1 {
    spreads_by_ratio(wheels - 1, ages)
    spreads_by_ratio(wheels, ages - 1)
  }
}

pub proof fn spreads_grow(wheels: Int, fewer: Int, ages: Int) {
  require 0 <= fewer <= ages
  claim spreads(wheels, fewer) <= spreads(wheels, ages)
}

// The states that some free places allow, with an order and this many older ages to fill.
pub spec fn states(places: Int, wedges_per_wheel: Int, ages: Int) -> Int {
  places + 1 + (spreads(places, ages + 1) - places - 1) * wedges_per_wheel
}

// The same for space that's counted in wedges. Nothing older can go with a cut wheel.
pub spec fn states_in_space(space: Int, wedges_per_wheel: Int, ages: Int) -> Int {
  require wedges_per_wheel > 0

  places = space / wedges_per_wheel
  if space % wedges_per_wheel == 0 { states(places, wedges_per_wheel, ages) } else { places + 1 }
}

// Adds up the states over each count of wedges that one more age could have.
pub proof fn one_more_age(counts: [Int], wedges_per_wheel: Int, ages: Int) {
  require counts.size > 0, wedges_per_wheel > 0, ages >= 0
  require every wedges, count in counts {
    count == states_in_space(counts.size - 1 - wedges, wedges_per_wheel, ages)
  }

  spec space = counts.size - 1
  spec places = space / wedges_per_wheel
  spec spare = space % wedges_per_wheel
  claim counts.sum() == states(places, wedges_per_wheel, ages + 1) + spare * (places + 1)

  if space > 0 {
    one_more_age(counts[1..], wedges_per_wheel, ages)
    prove counts.sum() == counts[0] + counts[1..].sum()
    if spare == 0 { prove (space - 1) / wedges_per_wheel == places - 1 }
  }
}
