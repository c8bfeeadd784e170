// Why the trip that's checked, which is made of legs, says the same as the driver's journey.
part of plans

// The parts are just the stretches that the car hasn't finished, each with the meters that are
// left.
spec fn are_parts_left(route: [Stretch], driven_m: Int, parts: [Part], count: Int) -> Bool {
  passed = count - parts.size
  0 <= passed
    and count <= route.size
    and (every n in 0..passed { start_m(route, n + 1) <= driven_m })
    and every i, part in parts {
      part.stretch == passed + i
        and part.meters == min(route[passed + i].meters, start_m(route, passed + i + 1) - driven_m)
    }
}

// The trip has the journey's battery, and a leg for each stretch that's left.
spec fn is_trip_of(journey: Journey, trip: Trip) -> Bool {
  passed = journey.route.size - trip.legs.size
  passed >= 0
    and trip.start == journey.level
    and trip.battery.capacity_wh == journey.car.capacity_wh
    and trip.battery.reserve_percent == journey.reserve_percent
    and (every n in 0..passed { journey.meters_left(n) == 0 and not journey.can_charge(n) })
    and every i, leg in trip.legs {
      journey.meters_left(passed + i) > 0
        and leg.drain == journey.drain(passed + i, journey.meters_left(passed + i))
        and (leg.charger_kw is not none) == journey.can_charge(passed + i)
        and (leg.charger_kw is none or leg.charger_kw == journey.route[passed + i].charger_kw)
    }
}

// Whether the targets for each leg are those for its stretch.
spec fn are_same_targets(
  trip: Trip,
  by_leg: [Percent],
  passed: Int,
  by_stretch: [Percent],
) -> Bool {
  every i in 0..trip.legs.size {
    (by_leg.get(i) else 0) == (by_stretch.get(passed + i) else 0)
  }
}

// Whether the two models have the same levels at the start of stretch n.
spec fn have_same_levels(
  journey: Journey,
  by_stretch: [Percent],
  trip: Trip,
  by_leg: [Percent],
  n: Int,
) -> Bool {
  leg = n - (journey.route.size - trip.legs.size)
  journey.on_arriving(by_stretch, n) == trips.on_arriving(trip, by_leg, max(leg, 0))
    and (leg < 0 or journey.on_leaving(by_stretch, n) == trips.on_leaving(trip, by_leg, leg))
}

proof fn levels_agree(
  journey: Journey,
  by_stretch: [Percent],
  trip: Trip,
  by_leg: [Percent],
  n: Int,
) {
  spec passed = journey.route.size - trip.legs.size

  require is_trip_of(journey, trip), are_same_targets(trip, by_leg, passed, by_stretch)
  require 0 <= n <= journey.route.size

  claim have_same_levels(journey, by_stretch, trip, by_leg, n)

  if n > 0 { levels_agree(journey, by_stretch, trip, by_leg, n - 1) }
}

proof fn crossings_agree(
  journey: Journey,
  by_stretch: [Percent],
  trip: Trip,
  by_leg: [Percent],
  n: Int,
) {
  spec passed = journey.route.size - trip.legs.size

  require is_trip_of(journey, trip), are_same_targets(trip, by_leg, passed, by_stretch)
  require 0 <= n < journey.route.size

  claim journey.crosses(by_stretch, n) == (n < passed or trips.crosses(trip, by_leg, n - passed))

  levels_agree(journey, by_stretch, trip, by_leg, n)
}

proof fn is_blocked_there(journey: Journey, trip: Trip, blocked: Blocked, impossible: Impossible) {
  spec passed = journey.route.size - trip.legs.size

  require is_trip_of(journey, trip), trips.is_first_blocked(trip, blocked)
  require impossible.stretch == passed + blocked.leg
  require impossible.name == journey.route[impossible.stretch].name
  require impossible.short_wh == blocked.shortfall.ceil_div(3_600_000)

  claim promises.is_true_impossible(journey, impossible)

  spec n = impossible.stretch
  spec full = journey.filling_up()
  prove every targets: [Percent] { not journey.crosses(targets, n) } by {
    crossings_agree(journey, targets, trip, targets[min(passed, targets.size)..], n)
  }

  prove every earlier in 0..n { journey.crosses(full, earlier) } by {
    crossings_agree(journey, full, trip, trips.filling_up(trip), earlier)
  }

  levels_agree(journey, full, trip, trips.filling_up(trip), n)
}

// Whether these are the itinerary's stops, one for one.
spec fn are_same_stops(passed: Int, checked: [trips.Stop], offered: [Stop]) -> Bool {
  offered.size == checked.size and every i, stop in checked {
    offered[i].stretch == passed + stop.leg and offered[i].leave_percent == stop.to_percent
  }
}

// A driver who makes the stops that are offered has the levels that were checked.
proof fn offered_as_checked(
  journey: Journey,
  trip: Trip,
  by_leg: [Percent],
  checked: [trips.Stop],
  offered: [Stop],
  n: Int,
) {
  spec passed = journey.route.size - trip.legs.size
  spec by_stretch = promises.targets_of(journey, offered)

  require is_trip_of(journey, trip), trips.lists_stops(trip, by_leg, checked, trip.legs.size)
  require are_same_stops(passed, checked, offered), 0 <= n <= journey.route.size

  claim have_same_levels(journey, by_stretch, trip, by_leg, n)

  if n > 0 {
    offered_as_checked(journey, trip, by_leg, checked, offered, n - 1)
  }
}

proof fn meters_before(route: [Stretch], driven_m: Int, parts: [Part], i: Int) {
  spec passed = route.size - parts.size

  require are_parts_left(route, driven_m, parts, route.size), 0 <= i <= parts.size

  claim parts[..i].sum(each => each.meters)
    == if i == 0 { 0 } else { start_m(route, passed + i) - max(driven_m, 0) }

  if i > 0 { meters_before(route, driven_m, parts, i - 1) }
}

spec fn parts_us(route: [Stretch], parts: [Part]) -> Int {
  parts.sum(each => each.meters * 3_600_000 / (route.get(each.stretch)?.speed_kmh else 1))
}

proof fn driving_times_agree(journey: Journey, parts: [Part], count: Int) {
  spec passed = journey.route.size - parts.size

  require are_parts_left(journey.route, journey.driven_m, parts, journey.route.size)
  require 0 <= count <= journey.route.size

  claim journey.driving_us(count) == parts_us(journey.route, parts[..max(count - passed, 0)])

  if count > 0 { driving_times_agree(journey, parts, count - 1) }
}

// Whether each offered stop puts a checked one in the route's terms.
spec fn describes_stops(
  car: Car,
  route: [Stretch],
  stop_minutes: Int,
  parts: [Part],
  checked: [trips.Stop],
  offered: [Stop],
) -> Bool {
  offered.size == checked.size and every i, stop in checked {
    parts.get(stop.leg)?.stretch == offered[i].stretch
      and route.get(offered[i].stretch) is some(stretch)
      and stretch.charger_kw is some(kw)
      and offered[i].name == stretch.name
      and offered[i].in_meters == parts[..stop.leg].sum(each => each.meters)
      and offered[i].arrive_percent == stop.from / (car.capacity_wh * 36_000)
      and offered[i].leave_percent == stop.to_percent
      and offered[i].minutes
        == stop_minutes
          + charging_us(car.capacity_wh, car.curve, kw, stop.from, stop.to_percent)
            .ceil_div(60_000_000)
  }
}

proof fn is_the_checked_plan(
  journey: Journey,
  parts: [Part],
  trip: Trip,
  by_leg: [Percent],
  checked: [trips.Stop],
  plan: Plan,
) {
  require journey.driven_m >= 0, is_trip_of(journey, trip), parts.size == trip.legs.size
  require are_parts_left(journey.route, journey.driven_m, parts, journey.route.size)
  require every n in 0..trip.legs.size { trips.crosses(trip, by_leg, n) }
  require trips.lists_stops(trip, by_leg, checked, trip.legs.size)
  require describes_stops(
    journey.car, journey.route, journey.stop_minutes, parts, checked, plan.stops,
  )
  require plan.driving_minutes == parts_us(journey.route, parts).ceil_div(60_000_000)
  claim promises.is_safe(journey, plan)
  claim promises.has_true_stops(journey, plan)
  claim promises.has_true_minutes(journey, plan)

  spec passed = journey.route.size - parts.size
  spec by_stretch = promises.targets_of(journey, plan.stops)
  driving_times_agree(journey, parts, journey.route.size)
  prove are_same_stops(passed, checked, plan.stops)
  prove every n in 0..=journey.route.size {
    have_same_levels(journey, by_stretch, trip, by_leg, n)
  } by {
    offered_as_checked(journey, trip, by_leg, checked, plan.stops, n)
  }

  prove every i in 1..=parts.size {
    parts[..i].sum(each => each.meters) == start_m(journey.route, passed + i) - journey.driven_m
  } by {
    meters_before(journey.route, journey.driven_m, parts, i)
  }
}

// The microseconds that are spent at these stops.
spec fn stops_us(
  car: Car,
  route: [Stretch],
  stop_minutes: Int,
  parts: [Part],
  checked: [trips.Stop],
) -> Int {
  checked.sum(stop => {
    kw = route.get(parts.get(stop.leg)?.stretch else 0)?.charger_kw else 1
    stop_minutes * 60_000_000
      + charging_us(car.capacity_wh, car.curve, kw, stop.from, stop.to_percent)
  })
}

spec fn describes_total(
  car: Car,
  route: [Stretch],
  stop_minutes: Int,
  parts: [Part],
  checked: [trips.Stop],
  plan: Plan,
) -> Bool {
  time = parts_us(route, parts) + stops_us(car, route, stop_minutes, parts, checked)
  plan.minutes == time.ceil_div(60_000_000)
}

// The stops from number i on are those from stretch n on, and take the model's time.
proof fn stops_add_up(
  journey: Journey,
  by_stretch: [Percent],
  parts: [Part],
  trip: Trip,
  by_leg: [Percent],
  checked: [trips.Stop],
  n: Int,
  i: Int,
) {
  spec passed = journey.route.size - parts.size

  decreases journey.route.size - n
  require is_trip_of(journey, trip), parts.size == trip.legs.size
  require are_parts_left(journey.route, journey.driven_m, parts, journey.route.size)
  require trips.lists_stops(trip, by_leg, checked, trip.legs.size)
  require every m in 0..=journey.route.size {
    have_same_levels(journey, by_stretch, trip, by_leg, m)
  }

  require 0 <= n <= journey.route.size, 0 <= i <= checked.size
  require every j, stop in checked { (j < i) == (passed + stop.leg < n) }

  claim journey.stopped_us(by_stretch, n)
    == stops_us(journey.car, journey.route, journey.stop_minutes, parts, checked[i..])

  if n < journey.route.size {
    spec next = if checked.get(i)?.leg == n - passed { i + 1 } else { i }
    stops_add_up(journey, by_stretch, parts, trip, by_leg, checked, n + 1, next)
    prove have_same_levels(journey, by_stretch, trip, by_leg, n)
  }
}

proof fn has_the_checked_total(
  journey: Journey,
  parts: [Part],
  trip: Trip,
  by_leg: [Percent],
  checked: [trips.Stop],
  plan: Plan,
) {
  require is_trip_of(journey, trip), parts.size == trip.legs.size
  require are_parts_left(journey.route, journey.driven_m, parts, journey.route.size)
  require trips.lists_stops(trip, by_leg, checked, trip.legs.size)
  require are_same_stops(journey.route.size - parts.size, checked, plan.stops)
  require describes_total(journey.car, journey.route, journey.stop_minutes, parts, checked, plan)
  claim promises.has_true_total(journey, plan)

  spec by_stretch = promises.targets_of(journey, plan.stops)
  prove every n in 0..=journey.route.size {
    have_same_levels(journey, by_stretch, trip, by_leg, n)
  } by {
    offered_as_checked(journey, trip, by_leg, checked, plan.stops, n)
  }

  driving_times_agree(journey, parts, journey.route.size)
  stops_add_up(journey, by_stretch, parts, trip, by_leg, checked, 0, 0)
}

spec fn describes_energy(trip: Trip, itinerary: Itinerary, plan: Plan) -> Bool {
  charged = itinerary.stops.sum(stop => trip.battery.at_percent(stop.to_percent) - stop.from)
  plan.arrive_percent == itinerary.end / trip.battery.at_percent(1)
    and plan.lowest_percent == itinerary.lowest / trip.battery.at_percent(1)
    and plan.used_wh == (trip.start + charged - itinerary.end).ceil_div(3_600_000)
}

proof fn lowest_levels_agree(
  journey: Journey,
  by_stretch: [Percent],
  trip: Trip,
  by_leg: [Percent],
  count: Int,
) {
  spec passed = journey.route.size - trip.legs.size

  require is_trip_of(journey, trip), 0 <= count <= journey.route.size
  require every n in 0..=journey.route.size {
    have_same_levels(journey, by_stretch, trip, by_leg, n)
  }

  claim journey.lowest(by_stretch, count) == trips.lowest_over(trip, by_leg, max(count - passed, 0))

  if count > 0 {
    lowest_levels_agree(journey, by_stretch, trip, by_leg, count - 1)
  }
}

proof fn has_the_checked_energy(
  journey: Journey,
  trip: Trip,
  by_leg: [Percent],
  itinerary: Itinerary,
  plan: Plan,
) {
  require is_trip_of(journey, trip), describes_energy(trip, itinerary, plan)
  require trips.lists_stops(trip, by_leg, itinerary.stops, trip.legs.size)
  require are_same_stops(journey.route.size - trip.legs.size, itinerary.stops, plan.stops)
  require itinerary.end == trips.on_arriving(trip, by_leg, trip.legs.size)
  require itinerary.lowest == trips.lowest_over(trip, by_leg, trip.legs.size)
  claim promises.has_true_energy(journey, plan)

  spec by_stretch = promises.targets_of(journey, plan.stops)
  prove every n in 0..=journey.route.size {
    have_same_levels(journey, by_stretch, trip, by_leg, n)
  } by {
    offered_as_checked(journey, trip, by_leg, itinerary.stops, plan.stops, n)
  }

  lowest_levels_agree(journey, by_stretch, trip, by_leg, journey.route.size)
}

spec fn are_whole_legs(car: Car, route: [Stretch], legs: [Leg]) -> Bool {
  legs.size == route.size and every n, stretch in route {
    legs[n].drain == driving.drain_per_meter(car, stretch) * stretch.meters
      and legs[n].charger_kw == stretch.charger_kw
  }
}

spec fn is_search_of(journey: Journey, trip: Trip, search: Search) -> Bool {
  search.charging.battery == trip.battery
    and search.charging.curve == journey.car.curve
    and search.stop_time.micros() == journey.stop_minutes * 60_000_000
}

// The search takes for safe just what the check does.
proof fn safety_agrees(search: Search, trip: Trip, by_leg: [Percent], leg: Int) {
  decreases trip.legs.size - leg
  require search.charging.battery == trip.battery, 0 <= leg <= trip.legs.size
  claim (search.stopped_us(trip.legs, by_leg, leg, trips.on_arriving(trip, by_leg, leg))
      is not none)
    == every n in leg..trip.legs.size { trips.crosses(trip, by_leg, n) }

  if leg < trip.legs.size { safety_agrees(search, trip, by_leg, leg + 1) }
}

proof fn stop_times_agree(
  journey: Journey,
  by_stretch: [Percent],
  trip: Trip,
  by_leg: [Percent],
  search: Search,
  n: Int,
) {
  spec leg = max(n - (journey.route.size - trip.legs.size), 0)

  decreases journey.route.size - n
  require is_trip_of(journey, trip),
    is_search_of(journey, trip, search),
    0 <= n <= journey.route.size
  require every m in 0..=journey.route.size {
    have_same_levels(journey, by_stretch, trip, by_leg, m)
  }

  claim if search.stopped_us(trip.legs, by_leg, leg, trips.on_arriving(trip, by_leg, leg))
      is some(time) {
    time == journey.stopped_us(by_stretch, n)
  }

  if n < journey.route.size {
    stop_times_agree(journey, by_stretch, trip, by_leg, search, n + 1)
    prove have_same_levels(journey, by_stretch, trip, by_leg, n)
  }
}

// Any way that the driver could finish is one that the search weighed.
proof fn was_weighed(journey: Journey, by_stretch: [Percent], trip: Trip, search: Search) {
  spec passed = journey.route.size - trip.legs.size
  spec by_leg = by_stretch[min(max(passed, 0), by_stretch.size)..]

  require is_trip_of(journey, trip), is_search_of(journey, trip, search)

  claim if journey.finishes(by_stretch) {
    search.stopped_us(trip.legs, by_leg, 0, trip.start) == journey.stopped_us(by_stretch, 0)
  }

  prove every n in 0..=journey.route.size { have_same_levels(journey, by_stretch, trip, by_leg, n) }

  if journey.finishes(by_stretch) {
    prove every leg in 0..trip.legs.size { trips.crosses(trip, by_leg, leg) }
  }

  safety_agrees(search, trip, by_leg, 0)
  stop_times_agree(journey, by_stretch, trip, by_leg, search, 0)
}

proof fn is_the_quickest_plan(
  journey: Journey,
  trip: Trip,
  search: Search,
  by_leg: [Percent],
  checked: [trips.Stop],
  plan: Plan,
) {
  require is_trip_of(journey, trip), is_search_of(journey, trip, search)
  require trips.lists_stops(trip, by_leg, checked, trip.legs.size)
  require are_same_stops(journey.route.size - trip.legs.size, checked, plan.stops)
  require search.are_quickest(trip.legs, by_leg, trip.start)
  claim promises.is_quickest(journey, plan)

  spec by_stretch = promises.targets_of(journey, plan.stops)
  prove every n in 0..=journey.route.size {
    have_same_levels(journey, by_stretch, trip, by_leg, n)
  } by {
    offered_as_checked(journey, trip, by_leg, checked, plan.stops, n)
  }

  stop_times_agree(journey, by_stretch, trip, by_leg, search, 0)
  prove every other: [Percent] {
    not journey.finishes(other) or journey.stopped_us(by_stretch, 0) <= journey.stopped_us(other, 0)
  } by {
    was_weighed(journey, other, trip, search)
  }
}
