// Decides what's safe. Only this module can make an `Itinerary`, so whatever chooses the stops,
// they're driven through the model here before anyone is offered them.
import ./batteries { Battery, Drain, Energy }
import ./cars { Kilowatts, Percent }
import ./wishes { Wishes }

// A stretch, or what's left of the one that the car is on. A charger is used before it's driven.
// `floor` is the least that a plan may leave at its end, for the sake of the buffer.
pub data Leg { drain: Drain, charger_kw: Kilowatts? = none, floor: Energy = 0 }

// Returns the level at the leg's end, or none if the car would go below its reserve or the floor.
pub fn Leg.cross(self, battery: Battery, level: Energy, reserve_percent: Percent) -> Energy? {
  after = try battery.cross(level, @drain, reserve_percent)
  if after < @floor { none } else { after }
}

pub data Trip { battery: Battery, wishes: Wishes, start: Energy, legs: List<Leg> }
  where start <= battery.capacity()

fn Trip.reserve(self) -> Energy { @wishes.reserve(@battery) }

// The model. `targets[n]` is the percent to charge to before leg n, if it has a charger.

spec fn after_charging(trip: Trip, targets: [Percent], n: Int, level: Int) -> Int {
  if trip.legs.get(n)?.charger_kw is none { return level }
  max(level, trip.battery.at_percent(targets.get(n) else 0))
}

pub spec fn on_arriving(trip: Trip, targets: [Percent], n: Int) -> Int {
  // The battery never holds more than its capacity.
  claim result <= trip.battery.capacity()

  if n <= 0 or n > trip.legs.size { return trip.start }
  left_with = after_charging(trip, targets, n - 1, on_arriving(trip, targets, n - 1))
  min(left_with - trip.legs[n - 1].drain, trip.battery.capacity())
}

pub spec fn on_leaving(trip: Trip, targets: [Percent], n: Int) -> Int {
  claim result <= trip.battery.capacity()

  after_charging(trip, targets, n, on_arriving(trip, targets, n))
}

pub spec fn crosses(trip: Trip, targets: [Percent], n: Int) -> Bool {
  reserve = trip.reserve()
  on_leaving(trip, targets, n) >= reserve and on_arriving(trip, targets, n + 1) >= reserve
}

// The lowest level while driving the first `count` legs.
pub spec fn lowest_over(trip: Trip, targets: [Percent], count: Int) -> Int {
  if count <= 0 { return trip.battery.capacity() }
  on_last = min(on_leaving(trip, targets, count - 1), on_arriving(trip, targets, count))
  min(lowest_over(trip, targets, count - 1), on_last)
}

// `shortfall` is how far below the reserve the car would get on that leg, at best.
pub data Blocked { leg: Size, shortfall: Int }

pub spec fn filling_up(trip: Trip) -> [Percent] { trip.legs.map(_ => Percent(100)) }

proof fn filling_up_is_best(trip: Trip, targets: [Percent], n: Int) {
  require 0 <= n <= trip.legs.size
  claim on_arriving(trip, targets, n) <= on_arriving(trip, filling_up(trip), n)
  claim on_leaving(trip, targets, n) <= on_leaving(trip, filling_up(trip), n)

  if n > 0 { filling_up_is_best(trip, targets, n - 1) }
}

// The reserve and the buffer, or else what filling up at every charger would leave after leg n.
// That's only negative on a trip that's impossible anyway.
pub spec fn floor_of(trip: Trip, n: Int) -> Int {
  wished = trip.wishes.reserve_and_buffer(trip.battery)
  max(min(wished, on_arriving(trip, filling_up(trip), n + 1)), 0)
}

pub spec fn has_floors(trip: Trip) -> Bool {
  every n, leg in trip.legs { leg.floor == floor_of(trip, n) }
}

pub spec fn keeps_floors(trip: Trip, targets: [Percent], from: Int) -> Bool {
  every n in from..trip.legs.size {
    on_arriving(trip, targets, n + 1) >= (trip.legs.get(n)?.floor else 0)
  }
}

// Gives each of the legs its floor.
pub fn Trip.new(battery: Battery, wishes: Wishes, start: Energy, take legs: List<Leg>) -> Trip {
  require start <= battery.capacity()

  claim result.battery == battery and result.wishes == wishes and result.start == start
  claim has_floors(result) and is_same_road(result.legs, old legs)

  spec given = Trip { battery, wishes, start, legs }
  var fullest: i128 = start  // The drains of an impossible trip may add up to more than an Int.
  for n, edit leg in legs {
    invariant fullest == on_arriving(given, filling_up(given), n) and is_same_road(legs, given.legs)
    invariant every done in 0..n { legs[done].floor == floor_of(given, done) }

    if leg.charger_kw is not none { fullest = battery.capacity() }
    fullest = min(fullest - leg.drain, i128(battery.capacity()))
    leg.floor = Int(fullest.clamp(0, wishes.reserve_and_buffer(battery)))
  }

  Trip { battery, wishes, start, legs }
}

// Whether the legs differ only in their floors.
pub spec fn is_same_road(legs: [Leg], others: [Leg]) -> Bool {
  legs.size == others.size and every n, leg in legs {
    leg.drain == others[n].drain and leg.charger_kw == others[n].charger_kw
  }
}

// Two trips that set off along the same last legs with the same level have the same levels on them.
proof fn full_levels_match(trip: Trip, whole: Trip, from: Int, n: Int) {
  spec passed = whole.legs.size - trip.legs.size

  require trip.battery == whole.battery, passed >= 0, 0 <= from <= n < trip.legs.size
  require is_same_road(trip.legs[from..], whole.legs[passed + from..])
  require on_leaving(trip, filling_up(trip), from)
    == on_leaving(whole, filling_up(whole), passed + from)

  claim on_arriving(trip, filling_up(trip), n + 1)
    == on_arriving(whole, filling_up(whole), passed + n + 1)

  if n > from { full_levels_match(trip, whole, from, n - 1) }
}

// From a charger on, the floors don't depend on where the trip began, or with what level.
pub proof fn floors_match(trip: Trip, whole: Trip, from: Int) {
  spec passed = whole.legs.size - trip.legs.size

  require trip.battery == whole.battery, passed >= 0, 0 <= from < trip.legs.size
  require trip.wishes == whole.wishes
  require has_floors(trip), has_floors(whole), trip.legs[from].charger_kw is not none
  require is_same_road(trip.legs[from..], whole.legs[passed + from..])

  claim trip.legs[from..] == whole.legs[passed + from..]

  prove every n in from..trip.legs.size { trip.legs[n] == whole.legs[passed + n] } by {
    full_levels_match(trip, whole, from, n)
  }
}

// The legs before it can be crossed, and it can't be, whatever the driver does at the chargers.
pub spec fn is_first_blocked(trip: Trip, blocked: Blocked) -> Bool {
  full = filling_up(trip)
  lowest = min(on_leaving(trip, full, blocked.leg), on_arriving(trip, full, blocked.leg + 1))
  blocked.leg < trip.legs.size
    and (every n in 0..blocked.leg { crosses(trip, full, n) })
    and (every targets: [Percent] { not crosses(trip, targets, blocked.leg) })
    and blocked.shortfall == trip.reserve() - lowest
}

// Returns the first leg that can't be crossed, or none if the trip is possible.
pub fn Trip.first_blocked(self) -> Blocked? {
  claim every n in 0..(result?.leg else @legs.size) { crosses(self, filling_up(self), n) }
  claim if result is some(blocked) { is_first_blocked(self, blocked) }

  var level = @start
  for n, leg in @legs {
    invariant level == on_arriving(self, filling_up(self), n)

    if leg.charger_kw is not none { level = @battery.capacity() }
    level = @battery.cross(level, leg.drain, @wishes.reserve_percent) else {
      prove every targets: [Percent] { not crosses(self, targets, n) } by {
        filling_up_is_best(self, targets, n)
      }

      return Blocked { leg: n, shortfall: @reserve() - min(level, level - leg.drain) }
    }
  }

  none
}

pub data Stop { leg: Size, from: Energy, to_percent: Percent }

// `lowest` is the lowest level while driving. It leaves out a start that's topped up on the spot.
pub type Itinerary {
  pub readonly stops: List<Stop>,
  pub readonly lowest: Energy,
  pub readonly end: Energy,
}

// Drives the trip, and returns none if these targets would take the car below its reserve.
pub fn Trip.drive(self, targets: [Percent]) -> Itinerary? {
  require targets.size == @legs.size

  claim (result is not none) == every n in 0..@legs.size { crosses(self, targets, n) }
  claim if result is some(itinerary) { lists_stops(self, targets, itinerary.stops, @legs.size) }
  claim if result is some(itinerary) { itinerary.stops.size <= @legs.size }
  claim if result is some(itinerary) { itinerary.end == on_arriving(self, targets, @legs.size) }
  claim if result is some(itinerary) { itinerary.lowest == lowest_over(self, targets, @legs.size) }
  claim if result is some(itinerary) {
    itinerary.lowest >= @reserve()
      and every n in 1..=@legs.size { itinerary.lowest <= on_arriving(self, targets, n) }
  }

  // Nobody is stranded: by the end of each leg, the energy that the car started with and has taken
  // on covers the road so far and the reserve. So a climb can't borrow from a later descent.
  claim if result is some(itinerary) {
    every n in 1..=@legs.size { balance(self, itinerary.stops, n) >= @reserve() }
  }

  var stops = List<Stop>(), level = @start, lowest = @battery.capacity()
  for n, leg in @legs {
    invariant level == on_arriving(self, targets, n)
    invariant lowest == lowest_over(self, targets, n)
    invariant lists_stops(self, targets, stops, n)
    invariant level <= balance(self, stops, n)
    invariant every done in 1..=n { balance(self, stops, done) >= @reserve() }

    target = @battery.at_percent(targets[n])
    if leg.charger_kw is not none and target > level {
      stops.push(Stop { leg: n, from: level, to_percent: targets[n] })
      level = target
    }

    after = try @battery.cross(level, leg.drain, @wishes.reserve_percent)
    lowest = min(lowest, min(level, after))
    level = after
  }

  Itinerary { stops, lowest, end: level }
}

// Whether `stops` has just the charges that the model makes before the first `count` legs, in
// order.
pub spec fn lists_stops(trip: Trip, targets: [Percent], stops: [Stop], count: Int) -> Bool {
  (every stop in stops {
    stop.leg < count
      and stop.from == on_arriving(trip, targets, stop.leg)
      and stop.from < on_leaving(trip, targets, stop.leg)
      and trip.battery.at_percent(stop.to_percent) == on_leaving(trip, targets, stop.leg)
  })
    and (every i in 1..stops.size { stops[i - 1].leg < stops[i].leg })
    and every n in 0..count {
      on_leaving(trip, targets, n) == on_arriving(trip, targets, n)
        or any stop in stops { stop.leg == n }
    }
}

// The energy that has gone into the battery, less what has come out, over the first `count` legs.
spec fn balance(trip: Trip, stops: [Stop], count: Int) -> Int {
  charged = stops.sum(stop => {
    if stop.leg < count { trip.battery.at_percent(stop.to_percent) - stop.from } else { 0 }
  })

  trip.start + charged - range_list(0, count).sum(n => trip.legs.get(n)?.drain else 0)
}
