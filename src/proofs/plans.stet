// Why the trip that's checked, which is made of legs, says the same as the driver's journey.
part of plans

// Whether it's the strongest charger that the car is at, of those on the first `count` stretches.
spec fn is_strongest(route: [Stretch], driven_m: Int, best: Charger?, count: Int) -> Bool {
  (best is not some(charger)
      or (charger.stretch < count
        and route.get(charger.stretch)?.charger_kw == charger.kw
        and 0 <= driven_m - start_m(route, charger.stretch) <= 200))
    and every n in 0..count {
      not (0 <= driven_m - start_m(route, n) <= 200)
        or (route.get(n)?.charger_kw else 0) <= (best?.kw else 0)
    }
}

// The parts are just the stretches that the car hasn't finished, each with the meters that are
// left and its charger.
spec fn are_parts_left(route: [Stretch], driven_m: Int, parts: [Part], count: Int) -> Bool {
  passed = count - parts.size
  0 <= passed
    and count <= route.size
    and (every n in 0..passed { start_m(route, n + 1) <= driven_m })
    and (parts.is_empty() or is_strongest(route, driven_m, parts[0].charger, route.size))
    and (every i in 1..parts.size {
      parts[i].charger?.kw == route[passed + i].charger_kw
        and (parts[i].charger?.stretch else passed + i) == passed + i
    })
    and every i, part in parts {
      part.stretch == passed + i
        and part.meters == min(route[passed + i].meters, start_m(route, passed + i + 1) - driven_m)
    }
}

// Two models of the road that's left, and the parts that say which stretch each leg comes from.
spec data Models { journey: Journey, parts: [Part], trip: Trip }

// How many stretches are behind the car.
spec fn Models.passed(self) -> Int { @journey.route.size - @trip.legs.size }

// The stretch that a stop before this leg is named for.
spec fn Models.stop_stretch(self, leg: Int) -> Int {
  if leg == 0 { @parts.first()?.charger?.stretch else @passed() } else { @passed() + leg }
}

// The trip has the journey's battery, and a leg for each stretch that's left. The first leg has the
// strongest of the chargers that the car can use before it drives on.
spec fn Models.agree(self) -> Bool {
  @passed() >= 0
    and 0 < @trip.legs.size == @parts.size
    and 0 <= @stop_stretch(0) <= @passed()
    and @trip.start == @journey.level
    and @trip.battery.capacity_wh == @journey.car.capacity_wh
    and @trip.wishes.reserve_percent == @journey.reserve_percent
    and @trip.wishes.buffer_percent == @journey.buffer_percent
    and @trip.wishes.max_charge_percent == @journey.max_charge_percent
    and (every n in 0..@passed() { @journey.meters_left(n) == 0 })
    and (every n in 0..=@passed() {
      not @journey.can_charge(n)
        or (@journey.route[n].charger_kw else 0) <= (@trip.legs[0].charger_kw else 0)
    })
    and every i, leg in @trip.legs {
      at = @stop_stretch(i)
      @journey.meters_left(@passed() + i) > 0
        and leg.drain == @journey.drain(@passed() + i, @journey.meters_left(@passed() + i))
        and leg.charger_kw == @parts[i].charger?.kw
        and (leg.charger_kw is not none) == @journey.can_charge(at)
        and (leg.charger_kw is none or leg.charger_kw == @journey.route[at].charger_kw)
    }
}

proof fn Models.agree_as_built(self) {
  require 0 <= @journey.driven_m < start_m(@journey.route, @journey.route.size)
  require are_parts_left(@journey.route, @journey.driven_m, @parts, @journey.route.size)
  require @trip.start == @journey.level, @trip.battery.capacity_wh == @journey.car.capacity_wh
  require @trip.wishes.reserve_percent == @journey.reserve_percent, @trip.legs.size == @parts.size
  require @trip.wishes.buffer_percent == @journey.buffer_percent
  require @trip.wishes.max_charge_percent == @journey.max_charge_percent
  require every i, part in @parts {
    @trip.legs[i].drain == @journey.drain(part.stretch, part.meters)
      and @trip.legs[i].charger_kw == part.charger?.kw
  }

  claim @agree()
}

// The highest target at the chargers that the car can use, up to stretch n.
spec fn highest_target(journey: Journey, by_stretch: [Percent], n: Int) -> Percent {
  if n < 0 { return 0 }
  earlier = highest_target(journey, by_stretch, n - 1)
  if journey.can_charge(n) { max(earlier, by_stretch.get(n) else 0) } else { earlier }
}

// The targets for each leg that leave the car with the same levels as these for each stretch.
spec fn Models.targets_by_leg(self, by_stretch: [Percent]) -> [Percent] {
  range_list(0, @trip.legs.size).map(leg => {
    if leg == 0 {
      highest_target(@journey, by_stretch, @passed())
    } else {
      by_stretch.get(@passed() + leg) else 0
    }
  })
}

// Charging at several chargers in one place leaves the car with the highest of their targets.
proof fn Models.charges_merge(self, by_stretch: [Percent], n: Int) {
  spec highest = highest_target(@journey, by_stretch, n)

  require @agree(), 0 <= n <= @passed()

  claim @journey.on_leaving(by_stretch, n) == max(@journey.level, @journey.at_percent(highest))
  claim @trip.legs[0].charger_kw is not none or highest == 0
  claim every m in 0..=n {
    not @journey.can_charge(m) or highest >= (by_stretch.get(m) else 0)
  }

  if n > 0 { @charges_merge(by_stretch, n - 1) }
}

// Whether the two models have the same levels at the start of stretch n, once the car is driving.
spec fn Models.have_same_levels_at(self, by_stretch: [Percent], by_leg: [Percent], n: Int) -> Bool {
  leg = n - @passed()
  (leg <= 0 or @journey.on_arriving(by_stretch, n) == trips.on_arriving(@trip, by_leg, leg))
    and (leg < 0 or @journey.on_leaving(by_stretch, n) == trips.on_leaving(@trip, by_leg, leg))
}

spec fn Models.have_same_levels(self, by_stretch: [Percent], by_leg: [Percent]) -> Bool {
  every n in 0..=@journey.route.size { @have_same_levels_at(by_stretch, by_leg, n) }
}

proof fn Models.levels_agree(self, by_stretch: [Percent], n: Int) {
  require @agree(), 0 <= n <= @journey.route.size

  claim @have_same_levels_at(by_stretch, @targets_by_leg(by_stretch), n)

  if n == @passed() { @charges_merge(by_stretch, n) }
  if n > @passed() { @levels_agree(by_stretch, n - 1) }
}

proof fn Models.crossings_agree(self, by_stretch: [Percent], n: Int) {
  spec by_leg = @targets_by_leg(by_stretch)

  require @agree(), 0 <= n < @journey.route.size

  claim @journey.crosses(by_stretch, n)
    == (n < @passed() or trips.crosses(@trip, by_leg, n - @passed()))

  @levels_agree(by_stretch, n)
}

proof fn Models.full_levels_agree(self, n: Int) {
  require @agree(), 0 <= n <= @journey.route.size

  claim @have_same_levels_at(@journey.filling_up(), trips.filling_up(@trip), n)

  if n == @passed() { @charges_merge(@journey.filling_up(), n) }
  if n > @passed() { @full_levels_agree(n - 1) }
}

proof fn Models.is_blocked_there(self, blocked: Blocked, impossible: Impossible) {
  require @agree(), trips.is_first_blocked(@trip, blocked)
  require impossible.stretch == @passed() + blocked.leg
  require impossible.name == @journey.route[impossible.stretch].name
  require impossible.short_wh == blocked.shortfall.ceil_div(3_600_000)

  claim promises.is_true_impossible(@journey, impossible)

  spec n = impossible.stretch
  spec full = @journey.filling_up()
  prove every targets: [Percent] { not @journey.crosses(targets, n) } by {
    @crossings_agree(targets, n)
  }

  prove every earlier in 0..n { @journey.crosses(full, earlier) } by {
    @full_levels_agree(earlier)
    @full_levels_agree(earlier + 1)
  }

  @full_levels_agree(n)
}

// Whether these are the itinerary's stops, one for one.
spec fn Models.are_same_stops(self, checked: [trips.Stop], offered: [Stop]) -> Bool {
  offered.size == checked.size and every i, stop in checked {
    offered[i].stretch == @stop_stretch(stop.leg) and offered[i].leave_percent == stop.to_percent
  }
}

// Whether the levels are the same at stretch n, and any charge before the first leg is made at the
// stretch that it's named for.
spec fn Models.is_as_checked_at(self, by_stretch: [Percent], by_leg: [Percent], n: Int) -> Bool {
  first = @stop_stretch(0)
  charged = trips.on_leaving(@trip, by_leg, 0)
  @have_same_levels_at(by_stretch, by_leg, n)
    and (n > @passed()
      or (@journey.on_arriving(by_stretch, n) == (if n <= first { @trip.start } else { charged })
        and @journey.on_leaving(by_stretch, n) == (if n < first { @trip.start } else { charged })))
}

spec fn Models.is_as_checked(self, by_stretch: [Percent], by_leg: [Percent]) -> Bool {
  every n in 0..=@journey.route.size { @is_as_checked_at(by_stretch, by_leg, n) }
}

// A driver who makes the stops that are offered has the levels that were checked.
proof fn Models.offered_as_checked(
  self,
  by_leg: [Percent],
  checked: [trips.Stop],
  offered: [Stop],
  n: Int,
) {
  spec by_stretch = promises.targets_of(@journey, offered)

  require @agree(), trips.lists_stops(@trip, by_leg, checked, @trip.legs.size)
  require @are_same_stops(checked, offered), 0 <= n <= @journey.route.size

  claim @is_as_checked_at(by_stretch, by_leg, n)

  if n > 0 { @offered_as_checked(by_leg, checked, offered, n - 1) }
}

// The search's targets, the itinerary that the check made of them, and the plan that describes it.
spec data Offer { by_leg: [Percent], itinerary: Itinerary, plan: Plan }

// Whether the plan has the stops that were checked, and a driver who makes them has their levels.
spec fn Models.agree_on(self, offer: Offer) -> Bool {
  trips.lists_stops(@trip, offer.by_leg, offer.itinerary.stops, @trip.legs.size)
    and @are_same_stops(offer.itinerary.stops, offer.plan.stops)
    and @is_as_checked(promises.targets_of(@journey, offer.plan.stops), offer.by_leg)
}

proof fn meters_before(route: [Stretch], driven_m: Int, parts: [Part], i: Int) {
  spec passed = route.size - parts.size

  require are_parts_left(route, driven_m, parts, route.size), 0 <= i <= parts.size

  claim parts[..i].sum(each => each.meters)
    == if i == 0 { 0 } else { start_m(route, passed + i) - max(driven_m, 0) }

  if i > 0 { meters_before(route, driven_m, parts, i - 1) }
}

spec fn parts_us(route: [Stretch], parts: [Part]) -> Int {
  parts.sum(each => each.meters * 3_600_000 / (route.get(each.stretch)?.speed_kmh else 1))
}

proof fn driving_times_agree(journey: Journey, parts: [Part], count: Int) {
  spec passed = journey.route.size - parts.size

  require are_parts_left(journey.route, journey.driven_m, parts, journey.route.size)
  require 0 <= count <= journey.route.size

  claim journey.driving_us(count) == parts_us(journey.route, parts[..max(count - passed, 0)])

  if count > 0 { driving_times_agree(journey, parts, count - 1) }
}

// Whether each offered stop puts a checked one in the route's terms.
spec fn describes_stops(
  car: Car,
  route: [Stretch],
  stop_minutes: Int,
  parts: [Part],
  checked: [trips.Stop],
  offered: [Stop],
) -> Bool {
  offered.size == checked.size and every i, stop in checked {
    parts.get(stop.leg)?.charger is some(charger)
      and offered[i].stretch == charger.stretch
      and route.get(charger.stretch) is some(stretch)
      and offered[i].name == stretch.name
      and offered[i].in_meters == parts[..stop.leg].sum(each => each.meters)
      and offered[i].arrive_percent == stop.from / (car.capacity_wh * 36_000)
      and offered[i].leave_percent == stop.to_percent
      and offered[i].minutes
        == stop_minutes
          + charging_us(car.capacity_wh, car.curve, charger.kw, stop.from, stop.to_percent)
            .ceil_div(60_000_000)
  }
}

proof fn Models.has_the_checked_stops(self, offer: Offer) {
  require @journey.driven_m >= 0, @agree(), @agree_on(offer)
  require are_parts_left(@journey.route, @journey.driven_m, @parts, @journey.route.size)
  require every n in 0..@trip.legs.size { trips.crosses(@trip, offer.by_leg, n) }
  require describes_stops(
    @journey.car, @journey.route, @journey.stop_minutes, @parts, offer.itinerary.stops,
    offer.plan.stops,
  )
  require offer.plan.driving_minutes == parts_us(@journey.route, @parts).ceil_div(60_000_000)
  claim promises.is_safe(@journey, offer.plan)
  claim promises.has_true_stops(@journey, offer.plan)
  claim promises.has_true_minutes(@journey, offer.plan)

  driving_times_agree(@journey, @parts, @journey.route.size)
  prove every i in 1..=@parts.size {
    @parts[..i].sum(each => each.meters)
      == start_m(@journey.route, @passed() + i) - @journey.driven_m
  } by {
    meters_before(@journey.route, @journey.driven_m, @parts, i)
  }
}

// The microseconds that are spent at these stops.
spec fn stops_us(car: Car, stop_minutes: Int, parts: [Part], checked: [trips.Stop]) -> Int {
  checked.sum(stop => {
    kw = parts.get(stop.leg)?.charger?.kw else 1
    stop_minutes * 60_000_000
      + charging_us(car.capacity_wh, car.curve, kw, stop.from, stop.to_percent)
  })
}

spec fn describes_total(
  car: Car,
  route: [Stretch],
  stop_minutes: Int,
  parts: [Part],
  checked: [trips.Stop],
  plan: Plan,
) -> Bool {
  time = parts_us(route, parts) + stops_us(car, stop_minutes, parts, checked)
  plan.minutes == time.ceil_div(60_000_000)
}

// The stops from number i on are those from stretch n on, and take the model's time.
proof fn Models.stops_add_up(
  self,
  by_stretch: [Percent],
  by_leg: [Percent],
  checked: [trips.Stop],
  n: Int,
  i: Int,
) {
  decreases @journey.route.size - n
  require @agree()
  require trips.lists_stops(@trip, by_leg, checked, @trip.legs.size)
  require @is_as_checked(by_stretch, by_leg)
  require 0 <= n <= @journey.route.size, 0 <= i <= checked.size
  require every j, stop in checked { (j < i) == (@stop_stretch(stop.leg) < n) }

  claim @journey.stopped_us(by_stretch, n)
    == stops_us(@journey.car, @journey.stop_minutes, @parts, checked[i..])

  if n < @journey.route.size {
    spec stops_here = i < checked.size and @stop_stretch(checked[i].leg) == n
    spec next = if stops_here { i + 1 } else { i }
    @stops_add_up(by_stretch, by_leg, checked, n + 1, next)
    prove @is_as_checked_at(by_stretch, by_leg, n)
  }
}

proof fn Models.has_the_checked_total(self, offer: Offer) {
  require @agree(), @agree_on(offer)
  require are_parts_left(@journey.route, @journey.driven_m, @parts, @journey.route.size)
  require describes_total(
    @journey.car, @journey.route, @journey.stop_minutes, @parts, offer.itinerary.stops, offer.plan,
  )
  claim promises.has_true_total(@journey, offer.plan)

  spec by_stretch = promises.targets_of(@journey, offer.plan.stops)
  driving_times_agree(@journey, @parts, @journey.route.size)
  @stops_add_up(by_stretch, offer.by_leg, offer.itinerary.stops, 0, 0)
}

spec fn describes_energy(trip: Trip, itinerary: Itinerary, plan: Plan) -> Bool {
  charged = itinerary.stops.sum(stop => trip.battery.at_percent(stop.to_percent) - stop.from)
  plan.arrive_percent == itinerary.end / trip.battery.at_percent(1)
    and plan.lowest_percent == itinerary.lowest / trip.battery.at_percent(1)
    and plan.used_wh == (trip.start + charged - itinerary.end).ceil_div(3_600_000)
}

proof fn Models.lowest_levels_agree(self, by_stretch: [Percent], by_leg: [Percent], count: Int) {
  require @agree(), 0 <= count <= @journey.route.size
  require @have_same_levels(by_stretch, by_leg)

  claim @journey.lowest(by_stretch, count)
    == trips.lowest_over(@trip, by_leg, max(count - @passed(), 0))

  if count > 0 { @lowest_levels_agree(by_stretch, by_leg, count - 1) }
}

// The first `count` stops put the same energy in.
proof fn Models.charges_add_up(self, offer: Offer, count: Int) {
  spec by_stretch = promises.targets_of(@journey, offer.plan.stops)
  spec offered = offer.plan.stops[..count]
  spec checked = offer.itinerary.stops[..count]

  require @agree(), @agree_on(offer), 0 <= count <= offer.plan.stops.size

  claim checked.sum(stop => @trip.battery.at_percent(stop.to_percent) - stop.from)
    == offered.sum(stop => {
      @journey.at_percent(stop.leave_percent) - @journey.on_arriving(by_stretch, stop.stretch)
    })

  if count > 0 { @charges_add_up(offer, count - 1) }
}

proof fn Models.has_the_checked_energy(self, offer: Offer) {
  require @agree(), @agree_on(offer), describes_energy(@trip, offer.itinerary, offer.plan)
  require offer.itinerary.end == trips.on_arriving(@trip, offer.by_leg, @trip.legs.size)
  require offer.itinerary.lowest == trips.lowest_over(@trip, offer.by_leg, @trip.legs.size)
  claim promises.has_true_energy(@journey, offer.plan)

  spec by_stretch = promises.targets_of(@journey, offer.plan.stops)
  @lowest_levels_agree(by_stretch, offer.by_leg, @journey.route.size)
  @charges_add_up(offer, offer.plan.stops.size)
}

spec fn are_whole_legs(car: Car, extra_wh_per_km: Extra, route: [Stretch], legs: [Leg]) -> Bool {
  legs.size == route.size and every n, stretch in route {
    legs[n].drain == driving.drain_with_extra(car, extra_wh_per_km, stretch) * stretch.meters
      and legs[n].charger_kw == stretch.charger_kw
  }
}

spec fn whole_trip(search: Search) -> Trip {
  Trip { battery: search.charging.battery, wishes: search.wishes, start: 0, legs: search.legs }
}

// The rows that were solved for the whole route serve for what's left of it.
proof fn Models.is_covered(self, search: Search) {
  require @journey.driven_m >= 0, @agree()
  require search.charging.battery == @trip.battery, search.wishes == @trip.wishes
  require are_parts_left(@journey.route, @journey.driven_m, @parts, @journey.route.size)
  require are_whole_legs(@journey.car, @journey.extra_wh_per_km, @journey.route, search.legs)
  require trips.has_floors(@trip), trips.has_floors(whole_trip(search))

  claim search.covers(@trip.legs)

  prove every n in 1..@trip.legs.size {
    @trip.legs[n].drain == search.legs[@passed() + n].drain
      and @trip.legs[n].charger_kw == search.legs[@passed() + n].charger_kw
  }

  prove every n in 1..@trip.legs.size {
    if @trip.legs[n].charger_kw is not none { @trip.legs[n..] == search.legs[@passed() + n..] }
  } by {
    if @trip.legs[n].charger_kw is not none { trips.floors_match(@trip, whole_trip(search), n) }
  }
}

// A driver who keeps the reserve keeps the buffer just when the car ends each leg at its floor or
// above.
proof fn Models.buffers_agree(self, by_stretch: [Percent], by_leg: [Percent]) {
  require @agree(), trips.has_floors(@trip)
  require every leg in 0..@trip.legs.size { trips.crosses(@trip, by_leg, leg) }
  require @have_same_levels(by_stretch, by_leg)

  claim @journey.keeps_buffer(by_stretch) == trips.keeps_floors(@trip, by_leg, 0)

  prove every leg in 0..@trip.legs.size {
    @journey.keeps_buffer_on(by_stretch, @passed() + leg)
      == (trips.on_arriving(@trip, by_leg, leg + 1) >= @trip.legs[leg].floor)
  } by {
    @full_levels_agree(@passed() + leg + 1)
  }
}

proof fn Models.keeps_the_buffer(self, offer: Offer) {
  spec by_stretch = promises.targets_of(@journey, offer.plan.stops)

  require @agree(), @agree_on(offer)
  require trips.has_floors(@trip), trips.keeps_floors(@trip, offer.by_leg, 0)
  require every leg in 0..@trip.legs.size { trips.crosses(@trip, offer.by_leg, leg) }

  claim @journey.keeps_buffer(by_stretch)

  @buffers_agree(by_stretch, offer.by_leg)
}

spec fn Models.agree_with(self, search: Search) -> Bool {
  search.charging.battery == @trip.battery
    and search.charging.curve == @journey.car.curve
    and search.wishes == @trip.wishes
    and search.wishes.stop_minutes == @journey.stop_minutes
}

// The search takes for safe just what the check does, if it also keeps the floors.
proof fn safety_agrees(search: Search, trip: Trip, by_leg: [Percent], leg: Int) {
  decreases trip.legs.size - leg
  require search.charging.battery == trip.battery, search.wishes == trip.wishes
  require 0 <= leg <= trip.legs.size
  claim (search.price(trip.legs, by_leg, leg, trips.on_arriving(trip, by_leg, leg)) is not none)
    == (trips.keeps_floors(trip, by_leg, leg)
      and every n in leg..trip.legs.size { trips.crosses(trip, by_leg, n) })

  if leg < trip.legs.size { safety_agrees(search, trip, by_leg, leg + 1) }
}

// From the second leg on, the search and the journey put the same price on the stops.
proof fn Models.prices_agree(
  self,
  by_stretch: [Percent],
  by_leg: [Percent],
  search: Search,
  n: Int,
) {
  spec leg = n - @passed()

  decreases @journey.route.size - n
  require @agree(), @agree_with(search)
  require 0 < leg <= @trip.legs.size
  require @have_same_levels(by_stretch, by_leg)

  claim if search.price(@trip.legs, by_leg, leg, trips.on_arriving(@trip, by_leg, leg))
      is some(price) {
    price.us == @journey.stopped_us(by_stretch, n)
      and price.over == @journey.over_limit(by_stretch, n)
      and price.stops == @journey.stop_count(by_stretch, n)
  }

  if n < @journey.route.size {
    @prices_agree(by_stretch, by_leg, search, n + 1)
    prove @have_same_levels_at(by_stretch, by_leg, n)
  }
}

// The microseconds that it takes to reach this level with one stop at the first leg's charger.
spec fn Models.first_stop_us(self, level: Int) -> Int {
  kw = @trip.legs.first()?.charger_kw else return 0
  if level <= @trip.start { return 0 }
  to_percent = level / @journey.at_percent(1)
  @journey.stop_minutes * 60_000_000
    + charging_us(@journey.car.capacity_wh, @journey.car.curve, kw, @trip.start, to_percent)
}

// How far that stop goes over the limit.
spec fn first_stop_over(journey: Journey, level: Int) -> Int {
  if level <= journey.level { return 0 }
  max(level / journey.at_percent(1) - journey.max_charge_percent, 0)
}

spec fn first_stop_count(journey: Journey, level: Int) -> Int {
  if level <= journey.level { 0 } else { 1 }
}

// The search's price is that of its first stop, and then the journey's.
proof fn Models.search_price_splits(
  self,
  by_stretch: [Percent],
  by_leg: [Percent],
  search: Search,
) {
  require @agree(), @agree_with(search)
  require @have_same_levels(by_stretch, by_leg)

  claim if search.price(@trip.legs, by_leg, 0, @trip.start) is some(price) {
    price.us
        == @first_stop_us(trips.on_leaving(@trip, by_leg, 0))
          + @journey.stopped_us(by_stretch, @passed() + 1)
      and price.over
        == first_stop_over(@journey, trips.on_leaving(@trip, by_leg, 0))
          + @journey.over_limit(by_stretch, @passed() + 1)
      and price.stops
        == first_stop_count(@journey, trips.on_leaving(@trip, by_leg, 0))
          + @journey.stop_count(by_stretch, @passed() + 1)
  }

  @prices_agree(by_stretch, by_leg, search, @passed() + 1)
}

// Charging all the way at a strong charger is as quick as finishing at a weaker one.
proof fn stronger_is_quicker(
  car: Car,
  strong_kw: Kilowatts,
  weak_kw: Kilowatts,
  from: Int,
  switch_at: Int,
  to_percent: Int,
) {
  spec one_percent = car.capacity_wh * 36_000

  require weak_kw <= strong_kw, 0 <= from, 0 <= switch_at <= to_percent

  claim charging_us(car.capacity_wh, car.curve, strong_kw, from, to_percent)
    <= charging_us(car.capacity_wh, car.curve, strong_kw, from, switch_at) + charging_us(
      car.capacity_wh,
      car.curve,
      weak_kw,
      max(from, one_percent * switch_at),
      to_percent,
    )

  if to_percent > switch_at {
    stronger_is_quicker(car, strong_kw, weak_kw, from, switch_at, to_percent - 1)
  }
}

// However the driver uses the chargers that the car is at, one stop at the strongest is as quick.
proof fn Models.one_stop_is_quickest(self, by_stretch: [Percent], n: Int) {
  require @agree(), @journey.stop_minutes >= 0
  require 0 <= n <= @passed()

  claim @first_stop_us(@journey.on_leaving(by_stretch, n))
    <= @journey.stopped_us(by_stretch, 0) - @journey.stopped_us(by_stretch, n + 1)

  spec from = highest_target(@journey, by_stretch, n - 1)
  spec to = highest_target(@journey, by_stretch, n)
  @charges_merge(by_stretch, n)
  if n > 0 {
    @one_stop_is_quickest(by_stretch, n - 1)
    @charges_merge(by_stretch, n - 1)
  }

  prove @journey.on_arriving(by_stretch, n) == max(@journey.level, @journey.at_percent(from))
  if @journey.can_charge(n)
      and @journey.route[n].charger_kw is some(kw)
      and @trip.legs[0].charger_kw is some(strongest) {
    stronger_is_quicker(@journey.car, strongest, kw, @journey.level, from, to)
  }
}

// Nor does that one stop go further over the limit, or make for more stops.
proof fn Models.one_stop_is_fewest_and_least_over(self, by_stretch: [Percent], n: Int) {
  require @agree(), 0 <= n <= @passed()

  claim first_stop_over(@journey, @journey.on_leaving(by_stretch, n))
    <= @journey.over_limit(by_stretch, 0) - @journey.over_limit(by_stretch, n + 1)
  claim first_stop_count(@journey, @journey.on_leaving(by_stretch, n))
    <= @journey.stop_count(by_stretch, 0) - @journey.stop_count(by_stretch, n + 1)

  if n > 0 { @one_stop_is_fewest_and_least_over(by_stretch, n - 1) }
}

// Any way that the driver could finish with the buffer is no better than one that the search
// weighed.
proof fn Models.was_weighed(self, by_stretch: [Percent], search: Search) {
  spec by_leg = @targets_by_leg(by_stretch)

  require @agree(), @agree_with(search)
  require trips.has_floors(@trip)

  claim if @journey.finishes(by_stretch) and @journey.keeps_buffer(by_stretch) {
    search.price(@trip.legs, by_leg, 0, @trip.start) is some(price)
      and price.us <= @journey.stopped_us(by_stretch, 0)
      and price.over <= @journey.over_limit(by_stretch, 0)
      and price.stops <= @journey.stop_count(by_stretch, 0)
  }

  prove every n in 0..=@journey.route.size { @have_same_levels_at(by_stretch, by_leg, n) } by {
    @levels_agree(by_stretch, n)
  }

  if @journey.finishes(by_stretch) {
    prove every leg in 0..@trip.legs.size { trips.crosses(@trip, by_leg, leg) } by {
      @crossings_agree(by_stretch, @passed() + leg)
    }

    @buffers_agree(by_stretch, by_leg)
  }

  safety_agrees(search, @trip, by_leg, 0)
  @search_price_splits(by_stretch, by_leg, search)
  @one_stop_is_quickest(by_stretch, @passed())
  @one_stop_is_fewest_and_least_over(by_stretch, @passed())
}

// The plan that's offered makes one stop at most before the first leg.
proof fn Models.offers_one_stop(self, by_stretch: [Percent], by_leg: [Percent], n: Int) {
  require @agree(), 0 <= n <= @passed()
  require @is_as_checked(by_stretch, by_leg)

  claim @first_stop_us(@journey.on_leaving(by_stretch, n))
    == @journey.stopped_us(by_stretch, 0) - @journey.stopped_us(by_stretch, n + 1)
  claim first_stop_over(@journey, @journey.on_leaving(by_stretch, n))
    == @journey.over_limit(by_stretch, 0) - @journey.over_limit(by_stretch, n + 1)
  claim first_stop_count(@journey, @journey.on_leaving(by_stretch, n))
    == @journey.stop_count(by_stretch, 0) - @journey.stop_count(by_stretch, n + 1)

  if n > 0 { @offers_one_stop(by_stretch, by_leg, n - 1) }
}

proof fn Models.is_the_best_plan(self, search: Search, offer: Offer) {
  require @agree(), @agree_on(offer), @agree_with(search)
  require search.are_best(@trip.legs, offer.by_leg, @trip.start), trips.has_floors(@trip)

  claim promises.is_best(@journey, offer.plan)

  spec by_stretch = promises.targets_of(@journey, offer.plan.stops)
  @search_price_splits(by_stretch, offer.by_leg, search)
  @offers_one_stop(by_stretch, offer.by_leg, @passed())
  prove every other: [Percent] {
    not (@journey.finishes(other) and @journey.keeps_buffer(other))
      or @journey.over_limit(by_stretch, 0) < @journey.over_limit(other, 0)
      or (@journey.over_limit(by_stretch, 0) == @journey.over_limit(other, 0)
        and promises.stops_as_well(@journey, by_stretch, other))
  } by {
    @was_weighed(other, search)
  }
}

// A plan keeps every promise, if it describes the search's best stops as the check drove them.
proof fn Models.keeps_the_promises(self, search: Search, offer: Offer) {
  spec route = @journey.route
  spec checked = offer.itinerary.stops
  spec plan = offer.plan

  // What `parts_left` and `Trip.new` give.
  require @agree(), @journey.driven_m >= 0, trips.has_floors(@trip)
  require are_parts_left(route, @journey.driven_m, @parts, route.size)

  // What `Search.targets` gives.
  require @agree_with(search), search.are_best(@trip.legs, offer.by_leg, @trip.start)
  require trips.keeps_floors(@trip, offer.by_leg, 0)

  // What `Trip.drive` gives.
  require every n in 0..@trip.legs.size { trips.crosses(@trip, offer.by_leg, n) }
  require trips.lists_stops(@trip, offer.by_leg, checked, @trip.legs.size)
  require offer.itinerary.end == trips.on_arriving(@trip, offer.by_leg, @trip.legs.size)
  require offer.itinerary.lowest == trips.lowest_over(@trip, offer.by_leg, @trip.legs.size)

  // What `Planner.describe` gives.
  require describes_stops(@journey.car, route, @journey.stop_minutes, @parts, checked, plan.stops)
  require describes_total(@journey.car, route, @journey.stop_minutes, @parts, checked, plan)
  require describes_energy(@trip, offer.itinerary, plan)
  require plan.driving_minutes == parts_us(route, @parts).ceil_div(60_000_000)

  claim promises.is_true_plan(@journey, plan)

  prove @are_same_stops(checked, plan.stops)
  prove every n in 0..=route.size {
    @is_as_checked_at(promises.targets_of(@journey, plan.stops), offer.by_leg, n)
  } by {
    @offered_as_checked(offer.by_leg, checked, plan.stops, n)
  }

  @has_the_checked_stops(offer)
  @keeps_the_buffer(offer)
  @has_the_checked_total(offer)
  @has_the_checked_energy(offer)
  @is_the_best_plan(search, offer)
}
