// What a learning call should make of its readings, for the claims. None of it is built, and it
// shares just one function with the code that it judges, `driving.drain_per_meter`.
import ./cars { Car }
import ./driving
import ./journeys { start_m }
import ./learning { Tally }
import ./routes { Stretch }

// The way from a step's first reading to a later one. Meters count from the start of the route, and
// levels are in millijoules.
pub spec data Step {
  car: Car,
  route: [Stretch],
  from_m: Int,
  to_m: Int,
  from_level: Int,
  to_level: Int,
}

// Whether the car was at stretch n's charger anywhere on the step, ends included.
pub spec fn Step.is_at_charger(self, n: Int) -> Bool {
  @route.get(n)?.charger_kw is not none
    and start_m(@route, n) <= @to_m
    and @from_m <= start_m(@route, n) + 200
}

// Whether the later reading is more than 1 percent above both the first and the model's prediction.
pub spec fn Step.shows_top_up(self) -> Bool {
  one_percent = @car.capacity_wh * 36_000
  @to_level - @from_level > one_percent and @to_level - @predicted(@route.size) > one_percent
}

pub spec fn Step.may_have_charged(self) -> Bool {
  @shows_top_up() or any n in 0..@route.size { @is_at_charger(n) }
}

// How much of stretch n the step covers.
pub spec fn Step.meters_on(self, n: Int) -> Int {
  max(min(@to_m, start_m(@route, n + 1)) - max(@from_m, start_m(@route, n)), 0)
}

// What the model, with no extra, leaves after the step's share of the first `count` stretches.
pub spec fn Step.predicted(self, count: Int) -> Int {
  stretch = @route.get(count - 1) else return @from_level
  drain = driving.drain_per_meter(@car, stretch) * @meters_on(count - 1)
  min(@predicted(count - 1) - drain, @car.capacity_wh * 3_600_000)
}

// A reading that's further on ends the step and begins the next, and any other does neither. The
// step is left out if any of them shows that the car may have charged.
//
// A step that counts is added to the tally. At 20 km, the figure becomes the loss for each km,
// rounded up and kept within 0 to 1,000, and the count starts afresh. Unless the figure `may_fall`,
// a lower result leaves it as it was.
pub spec fn Step.is_tallied(self, was: Tally, now: Tally, may_fall: Bool) -> Bool {
  is_left_out = was.may_have_charged or @may_have_charged()
  if @to_m <= @from_m { return now == Tally { ..was, may_have_charged: is_left_out } }
  if now.first.driven_m != @to_m or now.first.level != @to_level or now.may_have_charged {
    return false
  }

  if is_left_out {
    return now == Tally { ..was, first: now.first, may_have_charged: false }
  }

  meters = was.meters + @to_m - @from_m
  loss = was.loss + @predicted(@route.size) - @to_level
  if meters < 20_000 {
    return now.extra_wh_per_km == was.extra_wh_per_km and now.meters == meters and now.loss == loss
  }

  least = if may_fall { 0 } else { was.extra_wh_per_km }
  now.meters == 0
    and now.loss == 0
    and now.extra_wh_per_km >= least
    and (now.extra_wh_per_km == 1_000 or loss <= now.extra_wh_per_km * 3_600 * meters)
    and (now.extra_wh_per_km == least or loss > (now.extra_wh_per_km - 1) * 3_600 * meters)
}

// The stretches that end before the step begins change nothing, and it's at none of their chargers
// if they end 200 m before.
pub proof fn ignores_earlier(step: Step, count: Int) {
  require 0 <= count <= step.route.size, step.from_level <= step.car.capacity_wh * 3_600_000
  require count == 0 or start_m(step.route, count) + 200 <= step.from_m

  claim step.predicted(count) == step.from_level
  claim every n in 0..count { not step.is_at_charger(n) }

  if count > 0 { ignores_earlier(step, count - 1) }
}

// Nor do those that begin after it ends.
pub proof fn ignores_later(step: Step, first: Int) {
  decreases step.route.size - first
  require 0 <= first <= step.route.size, start_m(step.route, first) > step.to_m
  require step.predicted(first) <= step.car.capacity_wh * 3_600_000

  claim step.predicted(step.route.size) == step.predicted(first)
  claim every n in first..step.route.size { not step.is_at_charger(n) }

  if first < step.route.size { ignores_later(step, first + 1) }
}
