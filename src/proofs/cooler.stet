// The lemmas behind the cooler's claims.

part of cooler

spec fn Cooler.fits_until(self, stock: [Size], end: Int) -> Bool {
  every week in 0..end { @load(stock, week) <= @wheels * @wedges_per_wheel }
}

proof fn one_more_column(cooler: Cooler, first: [Size], count: Size, week: LeadTime) {
  require first.size < cooler.columns()
  claim cooler.load(first + [count], week)
    == cooler.load(first, week) + count * cooler.weight(first.size, week)
}

proof fn less_fits_too(cooler: Cooler, stock: [Size], columns: Int) {
  require 0 <= columns <= stock.size <= cooler.columns()
  decreases stock.size - columns
  claim if cooler.can_begin_with(stock) { cooler.can_begin_with(stock[..columns]) }

  if columns < stock.size {
    less_fits_too(cooler, stock, columns + 1)
    first = stock[..columns]
    prove stock[..columns + 1] == first + [stock[columns]]
    prove every week in 0..cooler.lead_time + 1 {
      cooler.load(first, week) <= cooler.load(stock[..columns + 1], week)
    }
  }
}

// `counts` has the states for each count that the next column can have.
proof fn states_add_up(cooler: Cooler, first: [Size], counts: [Int], least: Size) {
  require first.size < cooler.columns(), least <= counts.size <= cooler.capacity() + 1
  require every count in 0..counts.size {
    cooler.can_begin_with(first + [count]) and counts[count] == cooler.states_from(first + [count])
  }

  require not cooler.can_begin_with(first + [counts.size])
  decreases counts.size - least
  claim counts[least..].sum() == cooler.states_onward(first, least)

  if least < counts.size { states_add_up(cooler, first, counts, least + 1) }
}

proof fn formula_is_right(cooler: Cooler, first: [Size]) {
  require cooler.lead_time == 0, cooler.can_begin_with(first), first.size <= cooler.columns()
  decreases cooler.columns() - first.size

  spec space = cooler.capacity() - first.sum()
  spec older = cooler.columns() - first.size
  claim cooler.states_from(first) == counting.states_in_space(space, cooler.wedges_per_wheel, older)

  prove cooler.load(first, 0) == first.sum()
  if older > 0 {
    cut_shows_in_total(cooler, first)
    most = if space % cooler.wedges_per_wheel == 0 { space } else { 0 }
    prove every wedges in 0..most + 2 {
      cooler.can_begin_with(first + [wedges]) == (wedges <= most)
    } by {
      one_more_column(cooler, first, wedges, 0)
    }

    counts = range_list(0, most + 1)
      .map(wedges => counting.states_in_space(space - wedges, cooler.wedges_per_wheel, older - 1))
    prove every wedges in 0..most + 1 {
      counts[wedges] == cooler.states_from(first + [wedges])
    } by {
      formula_is_right(cooler, first + [wedges])
    }

    states_add_up(cooler, first, counts, 0)
    if space % cooler.wedges_per_wheel == 0 {
      counting.one_more_age(counts, cooler.wedges_per_wheel, older - 1)
    }
  }
}

proof fn cut_shows_in_total(cooler: Cooler, stock: [Size]) {
  require cooler.lead_time == 0, cooler.can_begin_with(stock)
  claim (stock.sum() % cooler.wedges_per_wheel == 0)
    == every wedges in stock { wedges % cooler.wedges_per_wheel == 0 }

  if stock.last() is some(oldest) {
    first = stock[..stock.size - 1]
    cut_shows_in_total(cooler, first)
    if oldest > 0 {
      prove every wedges in first { wedges % cooler.wedges_per_wheel == 0 }
    }
  }
}

// With only one wheel cut, counting wedges comes to the same as counting places.
proof fn places_follow_total(cooler: Cooler, stock: [Size]) {
  require cooler.lead_time == 0, cooler.is_cut_oldest_first(stock)
  decreases stock.size

  spec size = cooler.wedges_per_wheel
  spec places = stock.sum(wedges => wedges.ceil_div(size))
  claim places * size < stock.sum() + size
  claim if (every wedges in stock { wedges % size == 0 }) { places * size == stock.sum() }

  if stock.last() is some(oldest) {
    younger = stock[..stock.size - 1]
    places_follow_total(cooler, younger)
  }
}

// Next week's wedges, up to any age, are no more than this week's were with the delivery.
proof fn aging_adds_nothing(before: [Size], fresh: Int, after: [Size], ages: Int) {
  require 0 < ages <= after.size == before.size
  require after[0] <= fresh, every age in 1..after.size { after[age] <= before[age - 1] }
  decreases ages
  claim after[..ages].sum() <= fresh + before[..ages - 1].sum()

  if ages > 1 { aging_adds_nothing(before, fresh, after, ages - 1) }
}

// Nothing is in the cooler in a later week that wasn't counted for it, or ordered.
proof fn a_week_later(cooler: Cooler, stock: Stock, order: Size, next: Stock, week: LeadTime) {
  spec (weeks, life, size) = (cooler.lead_time, cooler.shelf_life, cooler.wedges_per_wheel)

  require cooler.never_overfills(stock), cooler.has_room(stock, order)
  require next.size == stock.size == cooler.columns(), week <= weeks

  spec line = stock[..weeks] + [order]

  require next[..weeks] == line[1..]
  require if life > 1 { next[weeks] <= line[0] * size }
  require every at in weeks + 1..next.size { next[at] <= stock[at - 1] }

  claim cooler.load(next, week) <= cooler.capacity()

  // The wheels in this part of the line will have come by then, and still be in date.
  (oldest, end) = (max(week + 2 - life, 0), min(week + 2, weeks + 1))
  wheels = line[oldest..end].sum()
  wedges = stock[weeks..][..max(life - 2 - week, 0)].sum()
  prove cooler.load(next, week) <= wheels * size + wedges by {
    load_in_parts(cooler, next, week)
    if week < life - 1 {
      aging_adds_nothing(stock[weeks..], line[0] * size, next[weeks..], life - 1 - week)
      prove wheels == line[0] + next[..end - 1].sum()
    }
  }

  if week + 1 < weeks {
    load_in_parts(cooler, stock, week + 1)
  } else {
    load_in_parts(cooler, stock, weeks)
    prove wheels <= stock[max(weeks + 1 - life, 0)..weeks].sum() + order

    // The same bound in wedges, which is how a load is counted.
    prove wheels * size <= stock[max(weeks + 1 - life, 0)..weeks].sum() * size + order * size
  }
}

proof fn load_in_parts(cooler: Cooler, stock: [Size], week: LeadTime) {
  spec (weeks, life) = (cooler.lead_time, cooler.shelf_life)

  require stock.size == cooler.columns(), week <= weeks

  spec wheels = stock[max(week + 1 - life, 0)..min(week + 1, weeks)].sum()
  spec wedges = stock[weeks..][..max(life - 1 - week, 0)].sum()
  claim cooler.load(stock, week) == wheels * cooler.wedges_per_wheel + wedges
}
