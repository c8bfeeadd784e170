// How the trip's legs stand for what's left of the journey's stretches.
part of plans

// Whether it's the strongest charger that the car is at, of those on the first `count` stretches.
spec fn is_strongest(route: [Stretch], driven_m: Int, best: Charger?, count: Int) -> Bool {
  (best is not some(charger)
      or (charger.stretch < count
        and route.get(charger.stretch)?.charger_kw == charger.kw
        and 0 <= driven_m - start_m(route, charger.stretch) <= 200))
    and every n in 0..count {
      not (0 <= driven_m - start_m(route, n) <= 200)
        or (route.get(n)?.charger_kw else 0) <= (best?.kw else 0)
    }
}

// The parts are just the stretches that the car hasn't finished, each with the meters that are
// left and its charger.
spec fn are_parts_left(route: [Stretch], driven_m: Int, parts: [Part], count: Int) -> Bool {
  passed = count - parts.size
  0 <= passed
    and count <= route.size
    and (every n in 0..passed { start_m(route, n + 1) <= driven_m })
    and (parts.is_empty() or is_strongest(route, driven_m, parts[0].charger, route.size))
    and (every i in 1..parts.size {
      parts[i].charger?.kw == route[passed + i].charger_kw
        and (parts[i].charger?.stretch else passed + i) == passed + i
    })
    and every i, part in parts {
      part.stretch == passed + i
        and part.meters == min(route[passed + i].meters, start_m(route, passed + i + 1) - driven_m)
    }
}

// Two models of the road that's left, and the parts that say which stretch each leg comes from.
spec data Models { journey: Journey, parts: [Part], trip: Trip }

// How many stretches are behind the car.
spec fn Models.passed(self) -> Int { @journey.route.size - @trip.legs.size }

// The stretch that a stop before this leg is named for.
spec fn Models.stop_stretch(self, leg: Int) -> Int {
  if leg == 0 { @parts.first()?.charger?.stretch else @passed() } else { @passed() + leg }
}

// The trip has the journey's battery, and a leg for each stretch that's left. The first leg has the
// strongest of the chargers that the car can use before it drives on.
spec fn Models.agree(self) -> Bool {
  @passed() >= 0
    and 0 < @trip.legs.size == @parts.size
    and 0 <= @stop_stretch(0) <= @passed()
    and @trip.start == @journey.level
    and @trip.battery.capacity_wh == @journey.car.capacity_wh
    and @trip.wishes.reserve_percent == @journey.reserve_percent
    and @trip.wishes.buffer_percent == @journey.buffer_percent
    and @trip.wishes.max_charge_percent == @journey.max_charge_percent
    and (every n in 0..@passed() { @journey.meters_left(n) == 0 })
    and (every n in 0..=@passed() {
      not @journey.can_charge(n)
        or (@journey.route[n].charger_kw else 0) <= (@trip.legs[0].charger_kw else 0)
    })
    and every i, leg in @trip.legs {
      at = @stop_stretch(i)
      @journey.meters_left(@passed() + i) > 0
        and leg.drain == @journey.drain(@passed() + i, @journey.meters_left(@passed() + i))
        and leg.charger_kw == @parts[i].charger?.kw
        and (leg.charger_kw is not none) == @journey.can_charge(at)
        and (leg.charger_kw is none or leg.charger_kw == @journey.route[at].charger_kw)
    }
}

proof fn Models.agree_as_built(self) {
  require 0 <= @journey.driven_m < start_m(@journey.route, @journey.route.size)
  require are_parts_left(@journey.route, @journey.driven_m, @parts, @journey.route.size)
  require @trip.start == @journey.level, @trip.battery.capacity_wh == @journey.car.capacity_wh
  require @trip.wishes.reserve_percent == @journey.reserve_percent, @trip.legs.size == @parts.size
  require @trip.wishes.buffer_percent == @journey.buffer_percent
  require @trip.wishes.max_charge_percent == @journey.max_charge_percent
  require every i, part in @parts {
    @trip.legs[i].drain == @journey.drain(part.stretch, part.meters)
      and @trip.legs[i].charger_kw == part.charger?.kw
  }

  claim @agree()
}
