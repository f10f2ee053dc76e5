// Problems that several modules' tests use.

import ./cooler { Cooler }
import ./demand { Demand }
import ./problem { Money, Offer, Problem }

pub fn offer(price: Money, odds: Str) -> Offer {
  Offer { price, demand: Demand.read(odds) else panic("a test's odds add up to 100") }
}

pub fn brie() -> Problem {
  Problem {
    cooler: Cooler { wheels: 3, wedges_per_wheel: 8, shelf_life: 2 },
    wheel_cost: 28,
    full: offer(7, "4:25,9:50,14:25"),
    reduced: offer(5, "10:25,15:50,20:25"),
  }
}

pub fn is_near(a: F64, b: F64, within: F64 = 1e-9) -> Bool { (a - b).abs() <= within }
