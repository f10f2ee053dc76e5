// Problems that several modules' tests use.

import random
import ./cooler { Cooler, LeadTime }
import ./demand { Demand, Hundredths, Level, Percent }
import ./model { Model }
import ./problem { Action, Cents, Money, Offer, Pricing, Problem }

pub fn offer(price: Money, odds: Str) -> Offer {
  Offer { price, demand: Demand.read(odds) else panic("a test's odds add up to 100") }
}

pub fn brie() -> Problem {
  Problem {
    cooler: Cooler { wheels: 3, wedges_per_wheel: 8, shelf_life: 2 },
    wheel_cost: 28,
    full: offer(7, "4:25,9:50,14:25"),
    reduced: offer(5, "10:25,15:50,20:25"),
  }
}

pub fn with_lead_time(problem: Problem, lead_time: LeadTime) -> Problem {
  Problem { ..problem, cooler: Cooler { ..problem.cooler, lead_time } }
}

// The count of wedges is a multiple of 3 until a freak week, which comes once in 200 years.
pub fn drifting() -> Problem {
  Problem {
    cooler: Cooler { wheels: 3, wedges_per_wheel: 6, shelf_life: 8 },
    wheel_cost: 12,
    full: offer(6, "2:0.01,3:99.99"),
    reduced: offer(2, "7:100"),
  }
}

type UpToThree = Int where 1 <= it <= 3
type UpToFour = Int where 1 <= it <= 4
type UpToNine = Int where 0 <= it <= 9

// A problem that's small enough for the plain model. Each demand is four equally likely weeks.
pub data Small {
  wheels: UpToThree,
  wedges_per_wheel: UpToFour,
  shelf_life: UpToFour,
  wheel_cost: UpToNine,
  markdown: UpToFour,
  full_weeks: [UpToNine; 4],
  reduced_weeks: [UpToNine; 4],
}

pub fn Small.problem(self) -> Problem {
  dollar: Money = 1
  Problem {
    cooler: Cooler {
      wheels: @wheels,
      wedges_per_wheel: @wedges_per_wheel,
      shelf_life: @shelf_life,
    },
    wheel_cost: dollar * @wheel_cost,
    full: Offer { price: 5, demand: demand_in(@full_weeks) },
    reduced: Offer { price: dollar * (5 - @markdown), demand: demand_in(@reduced_weeks) },
  }
}

fn demand_in(weeks: [UpToNine]) -> Demand {
  quarter: Percent = 25
  levels = Set.of(weeks)
    .map(wedges => Level { wedges, percent: quarter * weeks.count(each => each == wedges) })

  Demand.of(levels) else panic("four quarters make a whole")
}

// A problem with cents, uneven odds, and up to 8 wheels, 12 wedges or 8 weeks. It's made from a
// seed so that its numbers suit each other. Otherwise the cheese would seldom be worth a thought.
pub fn varied(seed: u32) -> Problem {
  var rng = random.new(seed)
  shelf_life = rng.between(1, 8)
  wheels = rng.between(1, min(16 / shelf_life, 8))
  priced_to_suit(Cooler { wheels, wedges_per_wheel: rng.between(1, 12), shelf_life }, edit rng)
}

// The same with a lead time of 1 to 4 weeks. Its cooler is smaller, since that multiplies the
// stocks.
pub fn ordered_ahead(seed: u32) -> Problem {
  var rng = random.new(seed)
  (lead_time, shelf_life) = (rng.between(1, 4), rng.between(1, 5))
  wheels = rng.between(1, max(12 / (lead_time + shelf_life), 2))
  cooler = Cooler { wheels, wedges_per_wheel: rng.between(1, 6), shelf_life, lead_time }
  priced_to_suit(cooler, edit rng)
}

// The same with a standing order and any lead time. Half have the customers for just one wheel, so
// that the cooler stays full.
pub fn on_standing_order(seed: u32) -> Problem {
  var rng = random.new(seed)
  (lead_time, shelf_life) = (rng.between(0, 4), rng.between(1, 4))
  wheels = rng.between(2, max(12 / (lead_time + shelf_life + 1), 2))
  cooler = Cooler { wheels, wedges_per_wheel: rng.between(1, 6), shelf_life, lead_time }
  problem = priced_to_suit(Cooler { ..cooler, wheels: [1, wheels][rng.below(2)] }, edit rng)
  Problem { ..problem, cooler, standing_order: rng.between(1, wheels) }
}

// She orders ahead, and could sell more than her cooler lets her order. Many rhythms of deliveries
// then earn almost the same. The market is rained off once a year.
pub fn busy(seed: u32) -> Problem {
  var rng = random.new(seed)
  (wheels, wedges_per_wheel) = (rng.between(3, 5), rng.between(2, 4))
  cooler = Cooler { wheels, wedges_per_wheel, shelf_life: 3, lead_time: 2 }
  usual = cooler.capacity() * rng.between(45, 70) / 100
  Problem {
    cooler,
    wheel_cost: Cents.units(wedges_per_wheel * rng.between(200, 900)),
    full: offer(10.75, "0:2,{usual - 1}:24,{usual}:50,{usual + 1}:24"),
    reduced: offer(Cents.units(rng.between(500, 900)), "0:2,{2 * usual}:98"),
    standing_order: rng.between(0, 2),
  }
}

fn priced_to_suit(cooler: Cooler, edit rng: random.Rng) -> Problem {
  price = rng.between(2, [20, 2000, 2000, 7_000_000_000][rng.below(4)])
  cost = rng.between(0, price * cooler.wedges_per_wheel * 11 / 10)
  busiest = rng.between(1, cooler.capacity() + 2)
  Problem {
    cooler,
    wheel_cost: Cents.units(cost),
    full: Offer { price: Cents.units(price), demand: uneven_demand(edit rng, busiest) },
    reduced: Offer {
      price: Cents.units(rng.between(price / 2, price - 1)),
      demand: uneven_demand(edit rng, 2 * busiest),
    },
  }
}

// The same, but with a full price that's far higher, and that sells in at most 1% of weeks.
pub fn overpriced(seed: u32) -> Problem {
  problem = varied(seed)
  var rng = random.new(~seed)
  price = min(problem.full.price.units * 10.pow(rng.between(1, 6)), 100_000_000_000)
  odds = ["0:100", "0:99.99,1:0.01", "0:99.99,1000000:0.01", "0:99,2:1"][rng.below(4)]
  Problem { ..problem, full: offer(Cents.units(price), odds) }
}

// It has up to five levels, in no order, and some are as rare as 0.01%.
fn uneven_demand(edit rng: random.Rng, busiest: Int) -> Demand {
  wanted = rng.sample(List.filled_by(busiest + 1, n => n), rng.between(1, min(busiest + 1, 5)))
  var levels = List<Level>(), left = 10_000
  for wedges in wanted[1..] {
    units = rng.between(1, if rng.chance(0.25) { 30 } else { left / 2 })
    levels.push(Level { wedges, percent: Hundredths.units(units) })
    left -= units
  }

  levels.push(Level { wedges: wanted[0], percent: Hundredths.units(left) })
  Demand.of(levels) else panic("the last level takes what's left")
}

// At the full price, customers take whole wheels' worth, and nearly always the same number. So it
// takes hundreds of weeks to tell what odd wedges are worth. The cooler has room for any week.
pub fn by_the_wheel(seed: u32) -> Problem {
  var rng = random.new(seed)
  (wedges, wheels, rare) = (rng.between(6, 12), rng.between(4, 5), rng.between(1, 2))
  usual = wedges * wheels
  Problem {
    cooler: Cooler { wheels: 8, wedges_per_wheel: wedges, shelf_life: 2 },
    wheel_cost: Cents.units(wedges * rng.between(200, 450)),
    full: offer(7, "{usual - wedges}:{rare},{usual}:{100 - 2 * rare},{usual + wedges}:{rare}"),
    reduced: offer(5, List.filled_by(10, fewer => "{usual - fewer}:10").join(",")),
  }
}

// Picks any allowed action for each stock, however poor.
pub fn any_plan(model: Model, seed: u32) -> List<Action> {
  var rng = random.new(~seed)
  model.rooms.map(room => Action {
    order: rng.between(model.problem.least_order(room), room),
    pricing: Pricing.all[rng.below(2)],
  })
}

pub fn is_near(a: F64, b: F64, within: F64 = 1e-9) -> Bool { (a - b).abs() <= within }
