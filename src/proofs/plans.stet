// Why the trip that's checked, which is made of legs, says the same as the driver's journey.
part of plans

// The parts are just the stretches that the car hasn't finished, each with the meters that are
// left.
spec fn are_parts_left(route: [Stretch], driven_m: Int, parts: [Part], count: Int) -> Bool {
  passed = count - parts.size
  0 <= passed
    and count <= route.size
    and (every n in 0..passed { start_m(route, n + 1) <= driven_m })
    and every i, part in parts {
      part.stretch == passed + i
        and part.meters == min(route[passed + i].meters, start_m(route, passed + i + 1) - driven_m)
    }
}

// The trip has the journey's battery, and a leg for each stretch that's left.
spec fn is_trip_of(journey: Journey, trip: Trip) -> Bool {
  passed = journey.route.size - trip.legs.size
  passed >= 0
    and trip.start == journey.level
    and trip.battery.capacity_wh == journey.car.capacity_wh
    and trip.battery.reserve_percent == journey.reserve_percent
    and (every n in 0..passed { journey.meters_left(n) == 0 and not journey.can_charge(n) })
    and every i, leg in trip.legs {
      journey.meters_left(passed + i) > 0
        and leg.drain == journey.drain(passed + i, journey.meters_left(passed + i))
        and (leg.charger_kw is not none) == journey.can_charge(passed + i)
    }
}

// Whether the targets for each leg are those for its stretch.
spec fn are_same_targets(
  trip: Trip,
  by_leg: [Percent],
  passed: Int,
  by_stretch: [Percent],
) -> Bool {
  every i in 0..trip.legs.size {
    (by_leg.get(i) else 0) == (by_stretch.get(passed + i) else 0)
  }
}

proof fn levels_agree(
  journey: Journey,
  by_stretch: [Percent],
  trip: Trip,
  by_leg: [Percent],
  n: Int,
) {
  spec passed = journey.route.size - trip.legs.size

  require is_trip_of(journey, trip), are_same_targets(trip, by_leg, passed, by_stretch)
  require 0 <= n <= journey.route.size

  claim journey.on_arriving(by_stretch, n) == trips.on_arriving(trip, by_leg, max(n - passed, 0))
  claim if n >= passed {
    journey.on_leaving(by_stretch, n) == trips.on_leaving(trip, by_leg, n - passed)
  }

  if n > 0 { levels_agree(journey, by_stretch, trip, by_leg, n - 1) }
}

proof fn crossings_agree(
  journey: Journey,
  by_stretch: [Percent],
  trip: Trip,
  by_leg: [Percent],
  n: Int,
) {
  spec passed = journey.route.size - trip.legs.size

  require is_trip_of(journey, trip), are_same_targets(trip, by_leg, passed, by_stretch)
  require 0 <= n < journey.route.size

  claim journey.crosses(by_stretch, n) == (n < passed or trips.crosses(trip, by_leg, n - passed))

  levels_agree(journey, by_stretch, trip, by_leg, n)
  levels_agree(journey, by_stretch, trip, by_leg, n + 1)
}

proof fn is_blocked_there(journey: Journey, trip: Trip, blocked: Blocked, impossible: Impossible) {
  spec passed = journey.route.size - trip.legs.size

  require is_trip_of(journey, trip), trips.is_first_blocked(trip, blocked)
  require impossible.stretch == passed + blocked.leg
  require impossible.name == journey.route[impossible.stretch].name
  require impossible.short_wh == blocked.shortfall.ceil_div(3_600_000)

  claim promises.is_true_impossible(journey, impossible)

  spec n = impossible.stretch
  spec full = journey.filling_up()
  prove every targets: [Percent] { not journey.crosses(targets, n) } by {
    crossings_agree(journey, targets, trip, targets[min(passed, targets.size)..], n)
  }

  prove every earlier in 0..n { journey.crosses(full, earlier) } by {
    crossings_agree(journey, full, trip, trips.filling_up(trip), earlier)
  }

  levels_agree(journey, full, trip, trips.filling_up(trip), n)
  levels_agree(journey, full, trip, trips.filling_up(trip), n + 1)
}
