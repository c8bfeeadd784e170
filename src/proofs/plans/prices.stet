// The search serves for the trip, and puts the journey's price on a driver's stops.
part of plans

spec fn are_whole_legs(car: Car, extra_wh_per_km: Extra, route: [Stretch], legs: [Leg]) -> Bool {
  legs.size == route.size and every n, stretch in route {
    legs[n].drain == driving.drain_with_extra(car, extra_wh_per_km, stretch) * stretch.meters
      and legs[n].charger_kw == stretch.charger_kw
  }
}

spec fn whole_trip(search: Search) -> Trip {
  Trip { battery: search.charging.battery, wishes: search.wishes, start: 0, legs: search.legs }
}

// The rows that were solved for the whole route serve for what's left of it.
proof fn Models.is_covered(self, search: Search) {
  require @journey.driven_m >= 0, @agree()
  require search.charging.battery == @trip.battery, search.wishes == @trip.wishes
  require are_parts_left(@journey.route, @journey.driven_m, @parts, @journey.route.size)
  require are_whole_legs(@journey.car, @journey.extra_wh_per_km, @journey.route, search.legs)
  require trips.has_floors(@trip), trips.has_floors(whole_trip(search))

  claim search.covers(@trip.legs)

  prove every n in 1..@trip.legs.size {
    @trip.legs[n].drain == search.legs[@passed() + n].drain
      and @trip.legs[n].charger_kw == search.legs[@passed() + n].charger_kw
  }

  prove every n in 1..@trip.legs.size {
    if @trip.legs[n].charger_kw is not none { @trip.legs[n..] == search.legs[@passed() + n..] }
  } by {
    if @trip.legs[n].charger_kw is not none { trips.floors_match(@trip, whole_trip(search), n) }
  }
}

spec fn Models.agree_with(self, search: Search) -> Bool {
  search.charging.battery == @trip.battery
    and search.charging.curve == @journey.car.curve
    and search.wishes == @trip.wishes
    and search.wishes.stop_minutes == @journey.stop_minutes
}

// The search takes for safe just what the check does, if it also keeps the floors.
proof fn safety_agrees(search: Search, trip: Trip, by_leg: [Percent], leg: Int) {
  decreases trip.legs.size - leg
  require search.charging.battery == trip.battery, search.wishes == trip.wishes
  require 0 <= leg <= trip.legs.size
  claim (search.price(trip.legs, by_leg, leg, trips.on_arriving(trip, by_leg, leg)) is not none)
    == (trips.keeps_floors(trip, by_leg, leg)
      and every n in leg..trip.legs.size { trips.crosses(trip, by_leg, n) })

  if leg < trip.legs.size { safety_agrees(search, trip, by_leg, leg + 1) }
}

// From the second leg on, the search and the journey put the same price on the stops.
proof fn Models.prices_agree(
  self,
  by_stretch: [Percent],
  by_leg: [Percent],
  search: Search,
  n: Int,
) {
  spec leg = n - @passed()

  decreases @journey.route.size - n
  require @agree(), @agree_with(search)
  require 0 < leg <= @trip.legs.size
  require @have_same_levels(by_stretch, by_leg)

  claim if search.price(@trip.legs, by_leg, leg, trips.on_arriving(@trip, by_leg, leg))
      is some(price) {
    price.us == @journey.stopped_us(by_stretch, n)
      and price.over == @journey.over_limit(by_stretch, n)
      and price.stops == @journey.stop_count(by_stretch, n)
  }

  if n < @journey.route.size {
    @prices_agree(by_stretch, by_leg, search, n + 1)
    prove @have_same_levels_at(by_stretch, by_leg, n)
  }
}

// The microseconds that it takes to reach this level with one stop at the first leg's charger.
spec fn Models.first_stop_us(self, level: Int) -> Int {
  kw = @trip.legs.first()?.charger_kw else return 0
  if level <= @trip.start { return 0 }
  to_percent = level / @journey.at_percent(1)
  @journey.stop_minutes * 60_000_000
    + charging_us(@journey.car.capacity_wh, @journey.car.curve, kw, @trip.start, to_percent)
}

// How far that stop goes over the limit.
spec fn first_stop_over(journey: Journey, level: Int) -> Int {
  if level <= journey.level { return 0 }
  max(level / journey.at_percent(1) - journey.max_charge_percent, 0)
}

spec fn first_stop_count(journey: Journey, level: Int) -> Int {
  if level <= journey.level { 0 } else { 1 }
}

// The search's price is that of its first stop, and then the journey's.
proof fn Models.search_price_splits(
  self,
  by_stretch: [Percent],
  by_leg: [Percent],
  search: Search,
) {
  require @agree(), @agree_with(search)
  require @have_same_levels(by_stretch, by_leg)

  claim if search.price(@trip.legs, by_leg, 0, @trip.start) is some(price) {
    price.us
        == @first_stop_us(trips.on_leaving(@trip, by_leg, 0))
          + @journey.stopped_us(by_stretch, @passed() + 1)
      and price.over
        == first_stop_over(@journey, trips.on_leaving(@trip, by_leg, 0))
          + @journey.over_limit(by_stretch, @passed() + 1)
      and price.stops
        == first_stop_count(@journey, trips.on_leaving(@trip, by_leg, 0))
          + @journey.stop_count(by_stretch, @passed() + 1)
  }

  @prices_agree(by_stretch, by_leg, search, @passed() + 1)
}
