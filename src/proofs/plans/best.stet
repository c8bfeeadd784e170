// No way to charge beats the plan. The search sees just the strongest of the chargers that the car
// is at, so most of the work is to show that the others gain nothing.
part of plans

// Charging all the way at a strong charger is as quick as finishing at a weaker one.
proof fn stronger_is_quicker(
  car: Car,
  strong_kw: Kilowatts,
  weak_kw: Kilowatts,
  from: Int,
  switch_at: Int,
  to_percent: Int,
) {
  spec one_percent = car.capacity_wh * 36_000

  require weak_kw <= strong_kw, 0 <= from, 0 <= switch_at <= to_percent

  claim charging_us(car.capacity_wh, car.curve, strong_kw, from, to_percent)
    <= charging_us(car.capacity_wh, car.curve, strong_kw, from, switch_at) + charging_us(
      car.capacity_wh,
      car.curve,
      weak_kw,
      max(from, one_percent * switch_at),
      to_percent,
    )

  if to_percent > switch_at {
    stronger_is_quicker(car, strong_kw, weak_kw, from, switch_at, to_percent - 1)
  }
}

// However the driver uses the chargers that the car is at, one stop at the strongest is as quick.
proof fn Models.one_stop_is_quickest(self, by_stretch: [Percent], n: Int) {
  require @agree(), @journey.stop_minutes >= 0
  require 0 <= n <= @passed()

  claim @first_stop_us(@journey.on_leaving(by_stretch, n))
    <= @journey.stopped_us(by_stretch, 0) - @journey.stopped_us(by_stretch, n + 1)

  spec from = highest_target(@journey, by_stretch, n - 1)
  spec to = highest_target(@journey, by_stretch, n)
  @charges_merge(by_stretch, n)
  if n > 0 {
    @one_stop_is_quickest(by_stretch, n - 1)
    @charges_merge(by_stretch, n - 1)
  }

  prove @journey.on_arriving(by_stretch, n) == max(@journey.level, @journey.at_percent(from))
  if @journey.can_charge(n)
      and @journey.route[n].charger_kw is some(kw)
      and @trip.legs[0].charger_kw is some(strongest) {
    stronger_is_quicker(@journey.car, strongest, kw, @journey.level, from, to)
  }
}

// Nor does that one stop go further over the limit, or make for more stops.
proof fn Models.one_stop_is_fewest_and_least_over(self, by_stretch: [Percent], n: Int) {
  require @agree(), 0 <= n <= @passed()

  claim first_stop_over(@journey, @journey.on_leaving(by_stretch, n))
    <= @journey.over_limit(by_stretch, 0) - @journey.over_limit(by_stretch, n + 1)
  claim first_stop_count(@journey, @journey.on_leaving(by_stretch, n))
    <= @journey.stop_count(by_stretch, 0) - @journey.stop_count(by_stretch, n + 1)

  if n > 0 { @one_stop_is_fewest_and_least_over(by_stretch, n - 1) }
}

// Any way that the driver could finish with the buffer is no better than one that the search
// weighed.
proof fn Models.was_weighed(self, by_stretch: [Percent], search: Search) {
  spec by_leg = @targets_by_leg(by_stretch)

  require @agree(), @agree_with(search)
  require trips.has_floors(@trip)

  claim if @journey.finishes(by_stretch) and @journey.keeps_buffer(by_stretch) {
    search.price(@trip.legs, by_leg, 0, @trip.start) is some(price)
      and price.us <= @journey.stopped_us(by_stretch, 0)
      and price.over <= @journey.over_limit(by_stretch, 0)
      and price.stops <= @journey.stop_count(by_stretch, 0)
  }

  prove every n in 0..=@journey.route.size { @have_same_levels_at(by_stretch, by_leg, n) } by {
    @levels_agree(by_stretch, n)
  }

  if @journey.finishes(by_stretch) {
    prove every leg in 0..@trip.legs.size { trips.crosses(@trip, by_leg, leg) } by {
      @crossings_agree(by_stretch, @passed() + leg)
    }

    @buffers_agree(by_stretch, by_leg)
  }

  safety_agrees(search, @trip, by_leg, 0)
  @search_price_splits(by_stretch, by_leg, search)
  @one_stop_is_quickest(by_stretch, @passed())
  @one_stop_is_fewest_and_least_over(by_stretch, @passed())
}

// The plan that's offered makes one stop at most before the first leg.
proof fn Models.offers_one_stop(self, by_stretch: [Percent], by_leg: [Percent], n: Int) {
  require @agree(), 0 <= n <= @passed()
  require @is_as_checked(by_stretch, by_leg)

  claim @first_stop_us(@journey.on_leaving(by_stretch, n))
    == @journey.stopped_us(by_stretch, 0) - @journey.stopped_us(by_stretch, n + 1)
  claim first_stop_over(@journey, @journey.on_leaving(by_stretch, n))
    == @journey.over_limit(by_stretch, 0) - @journey.over_limit(by_stretch, n + 1)
  claim first_stop_count(@journey, @journey.on_leaving(by_stretch, n))
    == @journey.stop_count(by_stretch, 0) - @journey.stop_count(by_stretch, n + 1)

  if n > 0 { @offers_one_stop(by_stretch, by_leg, n - 1) }
}

proof fn Models.is_the_best_plan(self, search: Search, offer: Offer) {
  require @agree(), @agree_on(offer), @agree_with(search)
  require search.are_best(@trip.legs, offer.by_leg, @trip.start), trips.has_floors(@trip)

  claim promises.is_best(@journey, offer.plan)

  spec by_stretch = promises.targets_of(@journey, offer.plan.stops)
  @search_price_splits(by_stretch, offer.by_leg, search)
  @offers_one_stop(by_stretch, offer.by_leg, @passed())
  prove every other: [Percent] {
    not (@journey.finishes(other) and @journey.keeps_buffer(other))
      or @journey.over_limit(by_stretch, 0) < @journey.over_limit(other, 0)
      or (@journey.over_limit(by_stretch, 0) == @journey.over_limit(other, 0)
        and promises.stops_as_well(@journey, by_stretch, other))
  } by {
    @was_weighed(other, search)
  }
}
