// Turns a route and a reading into what the driver is told.
part proofs/plans
part proofs/plans/models
part proofs/plans/levels
part proofs/plans/stops
part proofs/plans/sums
part proofs/plans/prices
part proofs/plans/best

import json { Json }
import ./batteries { Battery, Energy }
import ./cars { Car, Extra, Kilowatts, Percent }
import ./charging { Charging }
import ./driving
import ./journeys { Journey, charging_us, start_m }
import ./promises
import ./routes { Meters, Name, Route, Stretch }
import ./search { Search }
import ./trips { Blocked, Itinerary, Leg, Trip }
import ./wishes { Wishes }

pub type Outcome = plan(Plan) | impossible(Impossible)
pub Outcome is Json { tag = :member("type") }

// Levels are rounded down, and minutes and energy are rounded up.
pub data Plan {
  minutes: Int,  // the driving and all the stops, rounded once
  driving_minutes: Int,
  used_wh: Int,
  lowest_percent: Percent,
  arrive_percent: Percent,
  stops: List<Stop>,
}

pub data Stop {
  stretch: Size,  // its position in the route, from 0
  name: Name?,
  in_meters: Int,  // how far it is from the car
  arrive_percent: Percent,
  leave_percent: Percent,
  minutes: Int,
}

// `short_wh` is how far below the reserve the car would get on that stretch, at best.
pub data Impossible { stretch: Size, name: Name?, short_wh: Int }

// The effect of driving slower. The differences are given only if both trips are possible, and they
// may be negative, as when the slower trip saves a long stop.
pub data Comparison {
  extra_minutes: Int? = none,
  saved_wh: Int? = none,
  usual: Outcome,
  slower: Outcome,
}

pub fn compare(usual: Outcome, slower: Outcome) -> Comparison {
  var comparison = Comparison { usual, slower }
  if usual is :plan(usual_plan) and slower is :plan(slower_plan) {
    comparison.extra_minutes = slower_plan.minutes - usual_plan.minutes
    comparison.saved_wh = usual_plan.used_wh - slower_plan.used_wh
  }

  comparison
}

// Plans one route for one car, from anywhere along it.
pub type Planner {
  car: Car,
  pub readonly extra_wh_per_km: Extra,
  route: Route,
  charging: Charging,
  wishes: Wishes,
  search: Search,
}
  claim @charging.battery.capacity_wh == @car.capacity_wh and @charging.curve == @car.curve
  claim identical(@search.charging, @charging) and @search.wishes == @wishes
  claim are_whole_legs(@car, @extra_wh_per_km, @route, @search.legs)
  claim trips.has_floors(whole_trip(@search))

pub spec fn Planner.is_for(self, car: Car, route: [Stretch], wishes: Wishes) -> Bool {
  @car == car and @route == route and @wishes == wishes
}

// The journey that a planner's outcome has to be true of.
pub spec fn Planner.journey(self, driven_m: Int, level: Int) -> Journey {
  Journey {
    car: @car,
    extra_wh_per_km: @extra_wh_per_km,
    route: @route,
    reserve_percent: @wishes.reserve_percent,
    buffer_percent: @wishes.buffer_percent,
    max_charge_percent: @wishes.max_charge_percent,
    stop_minutes: @wishes.stop_minutes,
    driven_m,
    level,
  }
}

pub fn Planner.new(car: Car, extra_wh_per_km: Extra, route: Route, wishes: Wishes) -> Planner {
  charging = Charging(Battery { capacity_wh: car.capacity_wh }, car.curve)
  search = new_search(car, extra_wh_per_km, route, charging, wishes)
  Planner { car, extra_wh_per_km, route, charging, wishes, search }
}

fn new_search(
  car: Car,
  extra_wh_per_km: Extra,
  route: Route,
  charging: Charging,
  wishes: Wishes,
) -> Search {
  claim identical(result.charging, charging) and result.wishes == wishes
  claim are_whole_legs(car, extra_wh_per_km, route, result.legs)
  claim trips.has_floors(whole_trip(result))

  legs = legs_of(car, extra_wh_per_km, route, parts_left(route, 0))

  // The start only matters to the floors before the first charger, which no row depends on.
  whole = Trip(charging.battery, wishes, 0, legs)
  Search(charging, wishes, whole.legs)
}

// Another extra changes every leg, so the planner then has to be prepared all over again.
pub fn Planner.set_extra(edit self, extra_wh_per_km: Extra) {
  if extra_wh_per_km == @extra_wh_per_km { return }
  @search = new_search(@car, extra_wh_per_km, @route, @charging, @wishes)
  @extra_wh_per_km = extra_wh_per_km
}

// No more than this many calls of `prepare` are needed.
pub spec fn Planner.work_left(self) -> Int { @search.unsolved }

pub fn Planner.is_ready(self) -> Bool { @search.is_done() }

// Does a small piece of the work that has to come before the first outcome.
pub fn Planner.prepare(edit self) { @search.advance() }

data Charger { stretch: Size, kw: Kilowatts }

// The strongest of the chargers that the car is at, and of those the nearest. It's at least as
// quick as the others at every percent, so no plan needs them.
fn charger_at(route: Route, driven_m: Size) -> Charger? {
  claim is_strongest(route, driven_m, result, route.size)

  var best: Charger? = none, start = 0
  for index, stretch in route {
    invariant start == start_m(route, index) and is_strongest(route, driven_m, best, index)

    if 0 <= driven_m - start <= routes.charger_reach_m
        and stretch.charger_kw is some(kw)
        and kw >= (best?.kw else 0) {
      best = Charger { stretch: index, kw }
    }

    start += stretch.meters
  }

  best
}

// What's left to drive of one stretch, and where the car can charge before it does. The first
// part's charger may belong to an earlier stretch.
data Part { stretch: Size, meters: Meters, charger: Charger? }

fn parts_left(route: Route, driven_m: Size) -> List<Part> {
  claim are_parts_left(route, driven_m, result, route.size)

  var parts = List<Part>(), end = 0
  for index, stretch in route {
    invariant end == start_m(route, index)
    invariant parts.is_empty() or end > driven_m

    end += stretch.meters
    if end <= driven_m { continue }
    charger = if parts.is_empty() {
      charger_at(route, driven_m)
    } else {
      stretch.charger_kw.map(kw => Charger { stretch: index, kw })
    }

    parts.push(Part { stretch: index, meters: min(stretch.meters, end - driven_m), charger })
  }

  parts
}

fn legs_of(car: Car, extra_wh_per_km: Extra, route: Route, parts: [Part]) -> List<Leg> {
  parts.map(part => Leg {
    drain: driving.drain_with_extra(car, extra_wh_per_km, route[part.stretch]) * part.meters,
    charger_kw: part.charger?.kw,
  })
}

// The outcome for a car that has driven `driven_m` of the route, and has `level` in its battery.
pub fn Planner.outcome(self, driven_m: Size, level: Energy) -> Outcome {
  require @is_ready()
  proved require driven_m < start_m(@route, @route.size)

  // The outcome is true of this route, from the car's place and with this battery.
  claim promises.is_true_outcome(@journey(driven_m, level), result)
  claim if result is :plan(plan) { plan.lowest_percent >= @wishes.reserve_percent }

  // The search always finds stops for a possible trip, and they always pass the check.
  claim not (Search.targets returned none or Trip.drive returned none)
  claim Search.solve.calls.size <= 1

  parts = parts_left(@route, driven_m)
  trip = Trip(@charging.battery, @wishes, level, legs_of(@car, @extra_wh_per_km, @route, parts))
  spec models = Models { journey: @journey(driven_m, level), parts, trip }
  proof models.agree_as_built()
  if trip.first_blocked() is some(blocked) {
    stretch = parts[blocked.leg].stretch
    short_wh = batteries.watt_hours_up(blocked.shortfall)
    impossible = Impossible { stretch, name: @route[stretch].name, short_wh }
    proof models.is_blocked_there(blocked, impossible)
    return :impossible(impossible)
  }

  proof models.is_covered(@search)
  proof safety_agrees(@search, trip, trips.filling_up(trip), 0)
  targets = @search.targets(trip.legs, level) else panic("the search missed a possible trip")
  proof safety_agrees(@search, trip, targets, 0)
  itinerary = trip.drive(targets) else panic("the search's stops go below the reserve")
  plan = @describe(parts, trip, itinerary)
  proof models.keeps_the_promises(@search, Offer { by_leg: targets, itinerary, plan })
  :plan(plan)
}

fn Planner.describe(self, parts: [Part], trip: Trip, itinerary: Itinerary) -> Plan {
  proved require trip.battery == @charging.battery, parts.size <= routes.max_stretches
  proved require itinerary.stops.size <= parts.size
  claim describes_stops(@car, @route, @wishes.stop_minutes, parts, itinerary.stops, result.stops)
  claim describes_energy(trip, itinerary, result)
  claim result.driving_minutes == parts_us(@route, parts).ceil_div(60_000_000)
  claim describes_total(@car, @route, @wishes.stop_minutes, parts, itinerary.stops, result)

  var driving_time = 0s, meters_to = List.filled(parts.size + 1, 0)
  for i, part in parts {
    invariant driving_time.micros() == parts_us(@route, parts[..i])
    invariant every n in 0..=i { meters_to[n] == parts[..n].sum(each => each.meters) }

    driving_time += driving.time(part.meters, @route[part.stretch].speed_kmh)
    meters_to[i + 1] = meters_to[i] + part.meters
  }

  battery = trip.battery
  var stops = List<Stop>(), stopped_time = 0s
  for i, stop in itinerary.stops {
    invariant describes_stops(
      @car,
      @route,
      @wishes.stop_minutes,
      parts,
      itinerary.stops[..i],
      stops,
    )
    invariant stopped_time.micros()
      == stops_us(@car, @wishes.stop_minutes, parts, itinerary.stops[..i])
    invariant 0 <= stopped_time.micros() <= i * 2_024 * 3_600_000_000

    Charger { stretch, kw } = parts[stop.leg].charger else panic("a stop is at a charger")
    time = @wishes.stop_time() + @charging.time(kw, stop.from, stop.to_percent)
    stopped_time += time
    stops.push(Stop {
      stretch,
      name: @route[stretch].name,
      in_meters: meters_to[stop.leg],
      arrive_percent: battery.percent_of(stop.from),
      leave_percent: stop.to_percent,
      minutes: minutes_up(time),
    })
  }

  charged = itinerary.stops.sum(stop => battery.at_percent(stop.to_percent) - stop.from)
  Plan {
    minutes: minutes_up(driving_time + stopped_time),
    driving_minutes: minutes_up(driving_time),
    used_wh: batteries.watt_hours_up(trip.start + charged - itinerary.end),
    lowest_percent: battery.percent_of(itinerary.lowest),
    arrive_percent: battery.percent_of(itinerary.end),
    stops,
  }
}

fn minutes_up(time: Duration) -> Int { time.micros().ceil_div(1m.micros()) }
