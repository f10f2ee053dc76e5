// What the seller enters, what she can do each week, and what she can expect from it.

import ./cooler { Cooler }
import ./demand { Demand }

pub type Cents = Decimal(2)
pub type Money = Cents where 0 <= it <= 1_000_000_000

pub fn to_float(amount: Money) -> F64 { F64(amount.units) / 100.0 }

// A price for a wedge, and the demand in a week at that price.
pub data Offer { price: Money, demand: Demand }

pub type StandingOrder = Int where 0 <= it <= 1_000_000

pub data Problem {
  cooler: Cooler,
  wheel_cost: Money,
  full: Offer,
  reduced: Offer,
  standing_order: StandingOrder = 0,  // The wheels that she has agreed to order each week.
}

// An order can only fall short of the standing order if not one more wheel would fit.
pub spec fn Problem.keeps_standing_order(self, stock: [Size], order: Int) -> Bool {
  order >= @standing_order or not @cooler.has_room(stock, order + 1)
}

// Returns the fewest wheels that she may order, with room for this many. Even a standing order
// mustn't overfill the cooler.
pub fn Problem.least_order(self, room: Size) -> Size { min(@standing_order, room) }

pub type Pricing = full | reduced

// One week's decision: how many wheels to order, and the price of every wedge.
pub data Action { order: Size, pricing: Pricing }

// Where two actions earn the same, she'd rather have the smaller order, and then the full price.
pub fn Action.is_preferred_to(self, other: Action) -> Bool {
  if @order != other.order { return @order < other.order }
  @pricing is :full and other.pricing is :reduced
}

pub fn Problem.offer(self, pricing: Pricing) -> read Offer {
  match pricing {
    :full => @full
    :reduced => @reduced
  }
}

// The averages for a week. `sold` and `wasted` count wedges, and `sellout` is the chance that
// somebody wants a wedge when there's none left.
pub data Forecast { profit: F64 = 0.0, sold: F64 = 0.0, wasted: F64 = 0.0, sellout: F64 = 0.0 }

pub fn Problem.forecast(self, stock: [Size], action: Action) -> Forecast {
  offer = @offer(action.pricing)
  var forecast = Forecast {}
  for level in offer.demand.levels {
    week = @cooler.play(stock, action.order, level.wedges)
    forecast.sold += level.chance() * F64(week.sold)
    forecast.wasted += level.chance() * F64(week.expired)
    if week.sold < level.wedges { forecast.sellout += level.chance() }
  }

  forecast.profit =
    forecast.sold * to_float(offer.price) - F64(action.order) * to_float(@wheel_cost)
  forecast
}
