// The same charging leaves the same levels in both models. So they agree on the reserve, the buffer
// and the first stretch that can't be crossed.
part of plans

// The highest target at the chargers that the car can use, up to stretch n.
spec fn highest_target(journey: Journey, by_stretch: [Percent], n: Int) -> Percent {
  if n < 0 { return 0 }
  earlier = highest_target(journey, by_stretch, n - 1)
  if journey.can_charge(n) { max(earlier, by_stretch.get(n) else 0) } else { earlier }
}

// The targets for each leg that leave the car with the same levels as these for each stretch.
spec fn Models.targets_by_leg(self, by_stretch: [Percent]) -> [Percent] {
  range_list(0, @trip.legs.size).map(leg => {
    if leg == 0 {
      highest_target(@journey, by_stretch, @passed())
    } else {
      by_stretch.get(@passed() + leg) else 0
    }
  })
}

// Charging at several chargers in one place leaves the car with the highest of their targets.
proof fn Models.charges_merge(self, by_stretch: [Percent], n: Int) {
  spec highest = highest_target(@journey, by_stretch, n)

  require @agree(), 0 <= n <= @passed()

  claim @journey.on_leaving(by_stretch, n) == max(@journey.level, @journey.at_percent(highest))
  claim @trip.legs[0].charger_kw is not none or highest == 0
  claim every m in 0..=n {
    not @journey.can_charge(m) or highest >= (by_stretch.get(m) else 0)
  }

  if n > 0 { @charges_merge(by_stretch, n - 1) }
}

// Whether the two models have the same levels at the start of stretch n, once the car is driving.
spec fn Models.have_same_levels_at(self, by_stretch: [Percent], by_leg: [Percent], n: Int) -> Bool {
  leg = n - @passed()
  (leg <= 0 or @journey.on_arriving(by_stretch, n) == trips.on_arriving(@trip, by_leg, leg))
    and (leg < 0 or @journey.on_leaving(by_stretch, n) == trips.on_leaving(@trip, by_leg, leg))
}

spec fn Models.have_same_levels(self, by_stretch: [Percent], by_leg: [Percent]) -> Bool {
  every n in 0..=@journey.route.size { @have_same_levels_at(by_stretch, by_leg, n) }
}

proof fn Models.levels_agree(self, by_stretch: [Percent], n: Int) {
  require @agree(), 0 <= n <= @journey.route.size

  claim @have_same_levels_at(by_stretch, @targets_by_leg(by_stretch), n)

  if n == @passed() { @charges_merge(by_stretch, n) }
  if n > @passed() { @levels_agree(by_stretch, n - 1) }
}

proof fn Models.crossings_agree(self, by_stretch: [Percent], n: Int) {
  spec by_leg = @targets_by_leg(by_stretch)

  require @agree(), 0 <= n < @journey.route.size

  claim @journey.crosses(by_stretch, n)
    == (n < @passed() or trips.crosses(@trip, by_leg, n - @passed()))

  @levels_agree(by_stretch, n)
}

proof fn Models.full_levels_agree(self, n: Int) {
  require @agree(), 0 <= n <= @journey.route.size

  claim @have_same_levels_at(@journey.filling_up(), trips.filling_up(@trip), n)

  if n == @passed() { @charges_merge(@journey.filling_up(), n) }
  if n > @passed() { @full_levels_agree(n - 1) }
}

proof fn Models.is_blocked_there(self, blocked: Blocked, impossible: Impossible) {
  require @agree(), trips.is_first_blocked(@trip, blocked)
  require impossible.stretch == @passed() + blocked.leg
  require impossible.name == @journey.route[impossible.stretch].name
  require impossible.short_wh == blocked.shortfall.ceil_div(3_600_000)

  claim promises.is_true_impossible(@journey, impossible)

  spec n = impossible.stretch
  spec full = @journey.filling_up()
  prove every targets: [Percent] { not @journey.crosses(targets, n) } by {
    @crossings_agree(targets, n)
  }

  prove every earlier in 0..n { @journey.crosses(full, earlier) } by {
    @full_levels_agree(earlier)
    @full_levels_agree(earlier + 1)
  }

  @full_levels_agree(n)
}

// A driver who keeps the reserve keeps the buffer just when the car ends each leg at its floor or
// above.
proof fn Models.buffers_agree(self, by_stretch: [Percent], by_leg: [Percent]) {
  require @agree(), trips.has_floors(@trip)
  require every leg in 0..@trip.legs.size { trips.crosses(@trip, by_leg, leg) }
  require @have_same_levels(by_stretch, by_leg)

  claim @journey.keeps_buffer(by_stretch) == trips.keeps_floors(@trip, by_leg, 0)

  prove every leg in 0..@trip.legs.size {
    @journey.keeps_buffer_on(by_stretch, @passed() + leg)
      == (trips.on_arriving(@trip, by_leg, leg + 1) >= @trip.legs[leg].floor)
  } by {
    @full_levels_agree(@passed() + leg + 1)
  }
}
