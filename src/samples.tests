// Problems that several modules' tests use.

import ./cooler { Cooler }
import ./demand { Demand, Level, Percent }
import ./problem { Money, Offer, Problem }

pub fn offer(price: Money, odds: Str) -> Offer {
  Offer { price, demand: Demand.read(odds) else panic("a test's odds add up to 100") }
}

pub fn brie() -> Problem {
  Problem {
    cooler: Cooler { wheels: 3, wedges_per_wheel: 8, shelf_life: 2 },
    wheel_cost: 28,
    full: offer(7, "4:25,9:50,14:25"),
    reduced: offer(5, "10:25,15:50,20:25"),
  }
}

type UpToThree = Int where 1 <= it <= 3
type UpToFour = Int where 1 <= it <= 4
type UpToNine = Int where 0 <= it <= 9

// A problem that's small enough for the plain model. Each demand is four equally likely weeks.
pub data Small {
  wheels: UpToThree,
  wedges_per_wheel: UpToFour,
  shelf_life: UpToFour,
  wheel_cost: UpToNine,
  markdown: UpToFour,
  full_weeks: [UpToNine; 4],
  reduced_weeks: [UpToNine; 4],
}

pub fn Small.problem(self) -> Problem {
  dollar: Money = 1
  Problem {
    cooler: Cooler {
      wheels: @wheels,
      wedges_per_wheel: @wedges_per_wheel,
      shelf_life: @shelf_life,
    },
    wheel_cost: dollar * @wheel_cost,
    full: Offer { price: 5, demand: demand_in(@full_weeks) },
    reduced: Offer { price: dollar * (5 - @markdown), demand: demand_in(@reduced_weeks) },
  }
}

fn demand_in(weeks: [UpToNine]) -> Demand {
  quarter: Percent = 25
  levels = Set.of(weeks)
    .map(wedges => Level { wedges, percent: quarter * weeks.count(each => each == wedges) })

  Demand.of(levels) else panic("four quarters make a whole")
}

pub fn is_near(a: F64, b: F64, within: F64 = 1e-9) -> Bool { (a - b).abs() <= within }
