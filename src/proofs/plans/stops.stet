// A driver who makes the plan's stops has the levels that were checked, and so keeps the reserve
// and the buffer. Each stop is where the plan says, and takes as long.
part of plans

// Whether these are the itinerary's stops, one for one.
spec fn Models.are_same_stops(self, checked: [trips.Stop], offered: [Stop]) -> Bool {
  offered.size == checked.size and every i, stop in checked {
    offered[i].stretch == @stop_stretch(stop.leg) and offered[i].leave_percent == stop.to_percent
  }
}

// Whether the levels are the same at stretch n, and any charge before the first leg is made at the
// stretch that it's named for.
spec fn Models.is_as_checked_at(self, by_stretch: [Percent], by_leg: [Percent], n: Int) -> Bool {
  first = @stop_stretch(0)
  charged = trips.on_leaving(@trip, by_leg, 0)
  @have_same_levels_at(by_stretch, by_leg, n)
    and (n > @passed()
      or (@journey.on_arriving(by_stretch, n) == (if n <= first { @trip.start } else { charged })
        and @journey.on_leaving(by_stretch, n) == (if n < first { @trip.start } else { charged })))
}

spec fn Models.is_as_checked(self, by_stretch: [Percent], by_leg: [Percent]) -> Bool {
  every n in 0..=@journey.route.size { @is_as_checked_at(by_stretch, by_leg, n) }
}

// A driver who makes the stops that are offered has the levels that were checked.
proof fn Models.offered_as_checked(
  self,
  by_leg: [Percent],
  checked: [trips.Stop],
  offered: [Stop],
  n: Int,
) {
  spec by_stretch = promises.targets_of(@journey, offered)

  require @agree(), trips.lists_stops(@trip, by_leg, checked, @trip.legs.size)
  require @are_same_stops(checked, offered), 0 <= n <= @journey.route.size

  claim @is_as_checked_at(by_stretch, by_leg, n)

  if n > 0 { @offered_as_checked(by_leg, checked, offered, n - 1) }
}

// The search's targets, the itinerary that the check made of them, and the plan that describes it.
spec data Offer { by_leg: [Percent], itinerary: Itinerary, plan: Plan }

// Whether the plan has the stops that were checked, and a driver who makes them has their levels.
spec fn Models.agree_on(self, offer: Offer) -> Bool {
  trips.lists_stops(@trip, offer.by_leg, offer.itinerary.stops, @trip.legs.size)
    and @are_same_stops(offer.itinerary.stops, offer.plan.stops)
    and @is_as_checked(promises.targets_of(@journey, offer.plan.stops), offer.by_leg)
}

proof fn meters_before(route: [Stretch], driven_m: Int, parts: [Part], i: Int) {
  spec passed = route.size - parts.size

  require are_parts_left(route, driven_m, parts, route.size), 0 <= i <= parts.size

  claim parts[..i].sum(each => each.meters)
    == if i == 0 { 0 } else { start_m(route, passed + i) - max(driven_m, 0) }

  if i > 0 { meters_before(route, driven_m, parts, i - 1) }
}

spec fn parts_us(route: [Stretch], parts: [Part]) -> Int {
  parts.sum(each => each.meters * 3_600_000 / (route.get(each.stretch)?.speed_kmh else 1))
}

proof fn driving_times_agree(journey: Journey, parts: [Part], count: Int) {
  spec passed = journey.route.size - parts.size

  require are_parts_left(journey.route, journey.driven_m, parts, journey.route.size)
  require 0 <= count <= journey.route.size

  claim journey.driving_us(count) == parts_us(journey.route, parts[..max(count - passed, 0)])

  if count > 0 { driving_times_agree(journey, parts, count - 1) }
}

// Whether each offered stop puts a checked one in the route's terms.
spec fn describes_stops(
  car: Car,
  route: [Stretch],
  stop_minutes: Int,
  parts: [Part],
  checked: [trips.Stop],
  offered: [Stop],
) -> Bool {
  offered.size == checked.size and every i, stop in checked {
    parts.get(stop.leg)?.charger is some(charger)
      and offered[i].stretch == charger.stretch
      and route.get(charger.stretch) is some(stretch)
      and offered[i].name == stretch.name
      and offered[i].in_meters == parts[..stop.leg].sum(each => each.meters)
      and offered[i].arrive_percent == stop.from / (car.capacity_wh * 36_000)
      and offered[i].leave_percent == stop.to_percent
      and offered[i].minutes
        == stop_minutes
          + charging_us(car.capacity_wh, car.curve, charger.kw, stop.from, stop.to_percent)
            .ceil_div(60_000_000)
  }
}

proof fn Models.has_the_checked_stops(self, offer: Offer) {
  require @journey.driven_m >= 0, @agree(), @agree_on(offer)
  require are_parts_left(@journey.route, @journey.driven_m, @parts, @journey.route.size)
  require every n in 0..@trip.legs.size { trips.crosses(@trip, offer.by_leg, n) }
  require describes_stops(
    @journey.car, @journey.route, @journey.stop_minutes, @parts, offer.itinerary.stops,
    offer.plan.stops,
  )
  require offer.plan.driving_minutes == parts_us(@journey.route, @parts).ceil_div(60_000_000)
  claim promises.is_safe(@journey, offer.plan)
  claim promises.has_true_stops(@journey, offer.plan)
  claim promises.has_true_minutes(@journey, offer.plan)

  driving_times_agree(@journey, @parts, @journey.route.size)
  prove every i in 1..=@parts.size {
    @parts[..i].sum(each => each.meters)
      == start_m(@journey.route, @passed() + i) - @journey.driven_m
  } by {
    meters_before(@journey.route, @journey.driven_m, @parts, i)
  }
}

proof fn Models.keeps_the_buffer(self, offer: Offer) {
  spec by_stretch = promises.targets_of(@journey, offer.plan.stops)

  require @agree(), @agree_on(offer)
  require trips.has_floors(@trip), trips.keeps_floors(@trip, offer.by_leg, 0)
  require every leg in 0..@trip.legs.size { trips.crosses(@trip, offer.by_leg, leg) }

  claim @journey.keeps_buffer(by_stretch)

  @buffers_agree(by_stretch, offer.by_leg)
}
