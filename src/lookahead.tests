import ./problem { Problem }
import ./samples { brie, offer, with_lead_time }

test "the tolerance follows the price, or what a full cooler takes in if that's less" {
  lead_time = each(0..=4)
  expect tolerance_for(Model.new(with_lead_time(brie(), lead_time))) == 7.0 / 10_000.0

  unsold = Problem { ..brie(), full: offer(999, "0:100"), reduced: offer(5, "10:50,30:50") }
  expect tolerance_for(Model.new(with_lead_time(unsold, lead_time)))
    == 5.0 * (10.0 + 24.0) / 2.0 / 10_000.0
}

test "a standing order leaves the tolerance as it is, even at the highest cost" {
  problem = Problem { ..brie(), wheel_cost: 1_000_000_000, standing_order: each(1, 1_000_000) }
  expect tolerance_for(Model.new(problem)) == 7.0 / 10_000.0
}
