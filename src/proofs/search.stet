// What the search works out, as a slow recursion. A price of none means that the trip can't be
// finished.
part of search

spec data Costs { charging: Charging, wishes: Wishes }

spec fn costs_of(charging: Charging, wishes: Wishes) -> Costs { Costs { charging, wishes } }

spec fn Search.costs(self) -> Costs { costs_of(@charging, @wishes) }

spec fn Costs.stop_us(self) -> Int { @wishes.stop_minutes * 60_000_000 }

spec fn lesser(a: Price?, b: Price?) -> Price? {
  if is_at_most(a, b) { a } else { b }
}

spec fn is_at_most(a: Price?, b: Price?) -> Bool {
  b is not some(y) or (a is some(x) and x.is_at_most(y))
}

spec fn plus(over: Int, us: Int, stops: Int, rest: Price?) -> Price? {
  if rest is some(more) {
    Price { over: over + more.over, us: us + more.us, stops: stops + more.stops }
  } else {
    none
  }
}

spec fn Totals.price(self) -> Price { Price { over: @over, us: @time.micros(), stops: @stops } }

spec fn price_of(way: Way?) -> Price? {
  if way is some(found) { found.totals.price() } else { none }
}

spec fn Costs.cross(self, leg: Leg, level: Int) -> Int? {
  battery = @charging.battery
  if min(level, level - leg.drain) < @wishes.reserve(battery) { return none }
  after = min(level - leg.drain, battery.capacity())
  if after < leg.floor { none } else { after }
}

spec fn Costs.at_percent(self, percent: Int) -> Int {
  @charging.battery.capacity_wh * 36_000 * percent
}

spec fn Costs.over(self, percent: Int) -> Int { max(percent - @wishes.max_charge_percent, 0) }

// The least price of the stops, for a car that comes to the first of these legs.
spec fn Costs.least(self, legs: [Leg], level: Int) -> Price? {
  decreases (legs.size, 102)

  leg = legs.first() else return Price { over: 0, us: 0, stops: 0 }
  passing = @least_leaving(legs, level)
  kw = leg.charger_kw else return passing
  if not (0 <= level < @at_percent(100)) { return passing }
  next = level / @at_percent(1) + 1
  lesser(
    passing,
    plus(0, @stop_us() + @charging.time_us(kw, level, next), 1, @least_plugged(legs, kw, next)),
  )
}

// The same, for one that's already plugged in there.
spec fn Costs.least_plugged(self, legs: [Leg], kw: Kilowatts, percent: Int) -> Price? {
  decreases (legs.size, max(101 - max(percent, 0), 1))

  leaving = plus(@over(percent), 0, 0, @least_leaving(legs, @at_percent(percent)))
  if not (0 <= percent < 100) { return leaving }
  step = @charging.time_us(kw, @at_percent(percent), percent + 1)
  lesser(leaving, plus(0, step, 0, @least_plugged(legs, kw, percent + 1)))
}

// The same, for one that sets off along the first leg with this level.
spec fn Costs.least_leaving(self, legs: [Leg], level: Int) -> Price? {
  decreases (legs.size, 0)

  leg = try legs.first()
  after = try @cross(leg, level)
  @least(legs[1..], after)
}

// No time comes near a Duration's limit: a stop takes at most a day, and a percent 20 hours.
spec fn longest_us(legs: Int, percents: Int) -> Int {
  legs * 2_024 * 3_600_000_000 + percents * 72_000_000_000
}

spec fn Costs.is_entry(self, legs: [Leg], kw: Kilowatts, percent: Int, entry: Plugged?) -> Bool {
  plugged = entry else return @least_plugged(legs, kw, percent) is none
  @least_plugged(legs, kw, percent) == plugged.totals.price()
    and 0 <= plugged.totals.time.micros() <= longest_us(legs.size - 1, 100 - percent)
    and plugged.totals.over >= 0
    and plugged.totals.stops >= 0
    and plugged.until >= percent
    and plus(
      @over(plugged.until),
      @charging.time_us(kw, @at_percent(percent), plugged.until),
      0,
      @least_leaving(legs, @at_percent(plugged.until)),
    ) == plugged.totals.price()
}

// Whether this is the row for the first of these legs.
spec fn Costs.is_row(self, legs: [Leg], row: [Plugged?]) -> Bool {
  kw = legs.first()?.charger_kw else return true
  row.size == 101 and every percent in 0..=100 { @is_entry(legs, kw, percent, row[percent]) }
}

spec fn Search.has_rows_for(self, ahead: [Leg], first_row: Row?) -> Bool {
  ahead.size <= @rows.size and every n in 0..ahead.size {
    if n == 0 and first_row is some(row) {
      @costs().is_row(ahead, row)
    } else {
      @costs().is_row(ahead[n..], @rows[@rows.size - ahead.size + n])
    }
  }
}

// The level after the first `count` legs, with no stop.
spec fn Costs.coast(self, legs: [Leg], level: Int, count: Int) -> Int? {
  leg = legs.get(count - 1) else return level
  reached = try @coast(legs, level, count - 1)
  @cross(leg, reached)
}

// Whether going this way has the price that it says.
spec fn Costs.is_way(self, legs: [Leg], start: Int, price: Price, next: NextStop?) -> Bool {
  stop = next
    else return price == Price { over: 0, us: 0, stops: 0 }
      and @coast(legs, start, legs.size) is not none
  kw = legs.get(stop.leg)?.charger_kw else return false
  level = @coast(legs, start, stop.leg) else return false
  level < @at_percent(stop.until)
    and price.over >= 0
    and price.stops >= 0
    and 0 <= price.us <= longest_us(legs.size, 0)
    and plus(
      @over(stop.until),
      @stop_us() + @charging.time_us(kw, level, stop.until),
      1,
      @least_leaving(legs[stop.leg..], @at_percent(stop.until)),
    ) == price
}

// A charge takes as long as its first percent and then the rest.
proof fn charge_splits(costs: Costs, kw: Kilowatts, level: Int, next: Int, until: Int) {
  require 0 <= level < costs.at_percent(next), next <= until
  claim costs.charging.time_us(kw, level, until)
    == costs.charging.time_us(kw, level, next)
      + costs.charging.time_us(kw, costs.at_percent(next), until)

  if until > next { charge_splits(costs, kw, level, next, until - 1) }
}

// At each leg, the car either stops as the row says, or drives on.
proof fn stops_or_passes(costs: Costs, legs: [Leg], n: Int, level: Energy, row: [Plugged?]) {
  spec next = level / costs.at_percent(1) + 1

  require 0 <= n < legs.size, costs.is_row(legs[n..], row)

  claim costs.least_leaving(legs[n..], level)
    == if costs.cross(legs[n], level) is some(after) {
      costs.least(legs[n + 1..], after)
    } else {
      none
    }

  claim if legs[n].charger_kw is some(kw)
      and level < costs.at_percent(100)
      and row[next] is some(plugged) {
    costs.least(legs[n..], level) == lesser(
      costs.least_leaving(legs[n..], level),
      plus(0, costs.stop_us() + costs.charging.time_us(kw, level, next), 1, plugged.totals.price()),
    )
  } else {
    costs.least(legs[n..], level) == costs.least_leaving(legs[n..], level)
  }
}

proof fn no_charge_is_better(
  costs: Costs,
  legs: [Leg],
  kw: Kilowatts,
  percent: Int,
  until: Percent,
) {
  decreases until - percent
  require 0 <= percent <= until
  claim is_at_most(
    costs.least_plugged(legs, kw, percent),
    plus(
      costs.over(until),
      costs.charging.time_us(kw, costs.at_percent(percent), until),
      0,
      costs.least_leaving(legs, costs.at_percent(until)),
    ),
  )

  if percent < until {
    no_charge_is_better(costs, legs, kw, percent + 1, until)
    charge_splits(costs, kw, costs.at_percent(percent), percent + 1, until)
  }
}

proof fn none_is_better(search: Search, legs: [Leg], targets: [Percent], n: Int, level: Int) {
  spec costs = search.costs()

  decreases legs.size - n
  require 0 <= n <= legs.size, level >= 0

  claim is_at_most(costs.least(legs[n..], level), search.price(legs, targets, n, level))

  if n < legs.size {
    spec target = targets.get(n) else 0
    if legs[n].charger_kw is some(kw) and level < costs.at_percent(target) {
      spec next = level / costs.at_percent(1) + 1
      charge_splits(costs, kw, level, next, target)
      no_charge_is_better(costs, legs[n..], kw, next, target)
      if costs.cross(legs[n], costs.at_percent(target)) is some(after) {
        none_is_better(search, legs, targets, n + 1, after)
      }
    } else if costs.cross(legs[n], level) is some(after) {
      none_is_better(search, legs, targets, n + 1, after)
    }
  }
}

proof fn least_is_least(search: Search, legs: [Leg], start: Energy) {
  claim every targets: [Percent] {
    is_at_most(search.costs().least(legs, start), search.price(legs, targets, 0, start))
  } by {
    none_is_better(search, legs, targets, 0, start)
  }
}

spec fn difference(a: Price?, b: Price?) -> Price {
  Price {
    over: (a?.over else 0) - (b?.over else 0),
    us: (a?.us else 0) - (b?.us else 0),
    stops: (a?.stops else 0) - (b?.stops else 0),
  }
}

// Any targets that begin as these do bring the car to leg `passed` with this level, and add
// nothing to the least price on the way.
spec fn is_on_course(
  search: Search,
  legs: [Leg],
  targets: [Percent],
  start: Int,
  passed: Int,
  level: Int,
) -> Bool {
  if not (0 <= passed <= legs.size == targets.size) { return false }
  in_all = search.costs().least(legs, start)
  to_come = search.costs().least(legs[passed..], level)
  spent = difference(in_all, to_come)
  (in_all is none) == (to_come is none)
    and (every n in passed..legs.size { targets[n] == 0 })
    and every whole: [Percent] {
      if every n in 0..passed { whole.get(n) == targets.get(n) } {
        search.price(legs, whole, 0, start)
          == plus(spent.over, spent.us, spent.stops, search.price(legs, whole, passed, level))
      }
    }
}

// Legs with no stop cost nothing.
proof fn coasts(
  search: Search,
  legs: [Leg],
  targets: [Percent],
  from: Int,
  level: Energy,
  count: Int,
) {
  require 0 <= from <= from + count <= legs.size
  require every n in from..from + count { targets.get(n) == 0 }
  claim if search.costs().coast(legs[from..], level, count) is some(reached) {
    reached >= 0
      and search.price(legs, targets, from, level)
        == search.price(legs, targets, from + count, reached)
  }

  if count > 0 { coasts(search, legs, targets, from, level, count - 1) }
}

proof fn stays_on_course(
  search: Search,
  legs: [Leg],
  targets: [Percent],
  start: Int,
  passed: Int,
  level: Energy,
  stop: NextStop,
) {
  spec costs = search.costs()
  spec leg = passed + stop.leg
  spec longer = targets.with_item_at(leg, stop.until)

  require is_on_course(search, legs, targets, start, passed, level)
  require costs.least(legs[passed..], level) is some(price)
    and costs.is_way(legs[passed..], level, price, stop)

  claim costs.cross(legs[leg], costs.at_percent(stop.until)) is some(after)
    and is_on_course(search, legs, longer, start, leg + 1, after)

  spec reached = costs.cross(legs[leg], costs.at_percent(stop.until)) else 0
  spec spent = difference(costs.least(legs, start), costs.least(legs[leg + 1..], reached))
  prove every whole: [Percent] {
    if every n in 0..leg + 1 { whole.get(n) == longer.get(n) } {
      search.price(legs, whole, 0, start)
        == plus(spent.over, spent.us, spent.stops, search.price(legs, whole, leg + 1, reached))
    }
  } by {
    prove whole.get(leg) == stop.until
    coasts(search, legs, whole, passed, level, stop.leg)
  }
}
