// The plan's whole time and its energy are the journey's.
part of plans

// The microseconds that are spent at these stops.
spec fn stops_us(car: Car, stop_minutes: Int, parts: [Part], checked: [trips.Stop]) -> Int {
  checked.sum(stop => {
    kw = parts.get(stop.leg)?.charger?.kw else 1
    stop_minutes * 60_000_000
      + charging_us(car.capacity_wh, car.curve, kw, stop.from, stop.to_percent)
  })
}

spec fn describes_total(
  car: Car,
  route: [Stretch],
  stop_minutes: Int,
  parts: [Part],
  checked: [trips.Stop],
  plan: Plan,
) -> Bool {
  time = parts_us(route, parts) + stops_us(car, stop_minutes, parts, checked)
  plan.minutes == time.ceil_div(60_000_000)
}

// The stops from number i on are those from stretch n on, and take the model's time.
proof fn Models.stops_add_up(
  self,
  by_stretch: [Percent],
  by_leg: [Percent],
  checked: [trips.Stop],
  n: Int,
  i: Int,
) {
  decreases @journey.route.size - n
  require @agree()
  require trips.lists_stops(@trip, by_leg, checked, @trip.legs.size)
  require @is_as_checked(by_stretch, by_leg)
  require 0 <= n <= @journey.route.size, 0 <= i <= checked.size
  require every j, stop in checked { (j < i) == (@stop_stretch(stop.leg) < n) }

  claim @journey.stopped_us(by_stretch, n)
    == stops_us(@journey.car, @journey.stop_minutes, @parts, checked[i..])

  if n < @journey.route.size {
    spec stops_here = i < checked.size and @stop_stretch(checked[i].leg) == n
    spec next = if stops_here { i + 1 } else { i }
    @stops_add_up(by_stretch, by_leg, checked, n + 1, next)
    prove @is_as_checked_at(by_stretch, by_leg, n)
  }
}

proof fn Models.has_the_checked_total(self, offer: Offer) {
  require @agree(), @agree_on(offer)
  require are_parts_left(@journey.route, @journey.driven_m, @parts, @journey.route.size)
  require describes_total(
    @journey.car, @journey.route, @journey.stop_minutes, @parts, offer.itinerary.stops, offer.plan,
  )
  claim promises.has_true_total(@journey, offer.plan)

  spec by_stretch = promises.targets_of(@journey, offer.plan.stops)
  driving_times_agree(@journey, @parts, @journey.route.size)
  @stops_add_up(by_stretch, offer.by_leg, offer.itinerary.stops, 0, 0)
}

spec fn describes_energy(trip: Trip, itinerary: Itinerary, plan: Plan) -> Bool {
  charged = itinerary.stops.sum(stop => trip.battery.at_percent(stop.to_percent) - stop.from)
  plan.arrive_percent == itinerary.end / trip.battery.at_percent(1)
    and plan.lowest_percent == itinerary.lowest / trip.battery.at_percent(1)
    and plan.used_wh == (trip.start + charged - itinerary.end).ceil_div(3_600_000)
}

proof fn Models.lowest_levels_agree(self, by_stretch: [Percent], by_leg: [Percent], count: Int) {
  require @agree(), 0 <= count <= @journey.route.size
  require @have_same_levels(by_stretch, by_leg)

  claim @journey.lowest(by_stretch, count)
    == trips.lowest_over(@trip, by_leg, max(count - @passed(), 0))

  if count > 0 { @lowest_levels_agree(by_stretch, by_leg, count - 1) }
}

// The first `count` stops put the same energy in.
proof fn Models.charges_add_up(self, offer: Offer, count: Int) {
  spec by_stretch = promises.targets_of(@journey, offer.plan.stops)
  spec offered = offer.plan.stops[..count]
  spec checked = offer.itinerary.stops[..count]

  require @agree(), @agree_on(offer), 0 <= count <= offer.plan.stops.size

  claim checked.sum(stop => @trip.battery.at_percent(stop.to_percent) - stop.from)
    == offered.sum(stop => {
      @journey.at_percent(stop.leave_percent) - @journey.on_arriving(by_stretch, stop.stretch)
    })

  if count > 0 { @charges_add_up(offer, count - 1) }
}

proof fn Models.has_the_checked_energy(self, offer: Offer) {
  require @agree(), @agree_on(offer), describes_energy(@trip, offer.itinerary, offer.plan)
  require offer.itinerary.end == trips.on_arriving(@trip, offer.by_leg, @trip.legs.size)
  require offer.itinerary.lowest == trips.lowest_over(@trip, offer.by_leg, @trip.legs.size)
  claim promises.has_true_energy(@journey, offer.plan)

  spec by_stretch = promises.targets_of(@journey, offer.plan.stops)
  @lowest_levels_agree(by_stretch, offer.by_leg, @journey.route.size)
  @charges_add_up(offer, offer.plan.stops.size)
}
