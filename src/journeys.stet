// The model that the claims about answers are written in. It speaks of what a panel sent: a route's
// stretches, the meters driven and the battery's level. None of it is built, and it shares just one
// function with the code that it judges, `driving.drain_per_meter`.
import ./cars { Band, Capacity, Car, Extra, Kilowatts, Percent }
import ./driving
import ./routes { Speed, Stretch }

// A car that's `driven_m` along its route, with `level` millijoules in its battery.
pub spec data Journey {
  car: Car,
  extra_wh_per_km: Extra,
  route: [Stretch],
  reserve_percent: Int,
  buffer_percent: Int,
  max_charge_percent: Int,
  stop_minutes: Int,
  driven_m: Int,
  level: Int,
}

// How far it is from the start of the route to the start of stretch n.
pub spec fn start_m(route: [Stretch], n: Int) -> Int {
  claim if 0 <= n <= route.size { result == route[..n].sum(stretch => stretch.meters) }

  if n <= 0 or n > route.size { 0 } else { start_m(route, n - 1) + route[n - 1].meters }
}

// The same road, with each speed that's over the limit brought down to it.
pub spec fn at_most(route: [Stretch], limit: Speed) -> [Stretch] {
  route.map(stretch => {
    if stretch.speed_kmh > limit { Stretch { ..stretch, speed_kmh: limit } } else { stretch }
  })
}

pub spec fn Journey.at_percent(self, percent: Int) -> Int { @car.capacity_wh * 36_000 * percent }

pub spec fn Journey.capacity(self) -> Int { @at_percent(100) }

pub spec fn Journey.reserve(self) -> Int { @at_percent(@reserve_percent) }

// How much of stretch n the car has yet to drive.
pub spec fn Journey.meters_left(self, n: Int) -> Int {
  stretch = @route.get(n) else return 0
  max(min(start_m(@route, n + 1) - @driven_m, stretch.meters), 0)
}

// Whether stretch n has a charger that's ahead of the car, or at most 200 m behind it.
pub spec fn Journey.can_charge(self, n: Int) -> Bool {
  @route.get(n)?.charger_kw is not none and @driven_m - start_m(@route, n) <= 200
}

// A watt-hour is 3,600,000 mJ, and the extra is spread over a kilometer's meters.
pub spec fn Journey.per_meter(self, stretch: Stretch) -> Int {
  driving.drain_per_meter(@car, stretch) + @extra_wh_per_km * 3_600
}

pub spec fn Journey.drain(self, n: Int, meters: Int) -> Int {
  stretch = @route.get(n) else return 0
  @per_meter(stretch) * meters
}

// The microseconds that it takes to drive what's left of the first `count` stretches.
pub spec fn Journey.driving_us(self, count: Int) -> Int {
  stretch = @route.get(count - 1) else return 0
  @driving_us(count - 1) + @meters_left(count - 1) * 3_600_000 / stretch.speed_kmh
}

// The most power that the battery takes while it goes from this percent to the next.
pub spec fn curve_kw(curve: [Band], percent: Int) -> Int {
  claim result >= 1

  curve.first_where(band => percent < band.up_to_percent)?.kw else 1
}

// The microseconds that it takes to charge from a level to a percent. Each percent goes in at the
// curve's power or the charger's, whichever is less, and a kilowatt is a millijoule a microsecond.
pub spec fn charging_us(
  capacity_wh: Capacity,
  curve: [Band],
  charger_kw: Kilowatts,
  from: Int,
  to_percent: Int,
) -> Int {
  claim result >= 0

  one_percent = capacity_wh * 36_000
  missing = min(one_percent * to_percent - from, one_percent)
  if to_percent <= 0 or missing <= 0 { return 0 }
  kw = min(charger_kw, curve_kw(curve, to_percent - 1))
  charging_us(capacity_wh, curve, charger_kw, from, to_percent - 1) + missing.ceil_div(kw)
}

// In all that follows, `targets[n]` is the percent that the driver charges to before stretch n.

spec fn Journey.after_charging(self, targets: [Percent], n: Int, level: Int) -> Int {
  if @can_charge(n) { max(level, @at_percent(targets.get(n) else 0)) } else { level }
}

pub spec fn Journey.on_arriving(self, targets: [Percent], n: Int) -> Int {
  if n <= 0 or n > @route.size { return @level }
  left_with = @after_charging(targets, n - 1, @on_arriving(targets, n - 1))
  min(left_with - @drain(n - 1, @meters_left(n - 1)), @capacity())
}

pub spec fn Journey.on_leaving(self, targets: [Percent], n: Int) -> Int {
  @after_charging(targets, n, @on_arriving(targets, n))
}

// Whether the car is at or above its reserve at both ends of what's left of stretch n.
pub spec fn Journey.crosses(self, targets: [Percent], n: Int) -> Bool {
  @meters_left(n) == 0 or min(@on_leaving(targets, n), @on_arriving(targets, n + 1)) >= @reserve()
}

pub spec fn Journey.finishes(self, targets: [Percent]) -> Bool {
  every n in 0..@route.size { @crosses(targets, n) }
}

// The microseconds that are spent at stops, from stretch n on.
pub spec fn Journey.stopped_us(self, targets: [Percent], n: Int) -> Int {
  decreases max(@route.size - n, 0)

  stretch = @route.get(n) else return 0
  later = @stopped_us(targets, n + 1)
  kw = stretch.charger_kw else return later
  level = @on_arriving(targets, n)
  if @on_leaving(targets, n) == level { return later }
  to_percent = @on_leaving(targets, n) / @at_percent(1)
  @stop_minutes * 60_000_000
    + charging_us(@car.capacity_wh, @car.curve, kw, level, to_percent)
    + later
}

// How many stops there are, from stretch n on.
pub spec fn Journey.stop_count(self, targets: [Percent], n: Int) -> Int {
  decreases max(@route.size - n, 0)

  if not (0 <= n < @route.size) { return 0 }
  later = @stop_count(targets, n + 1)
  if @on_leaving(targets, n) == @on_arriving(targets, n) { later } else { later + 1 }
}

// The percents by which the stops go over the charge limit, added up from stretch n on.
pub spec fn Journey.over_limit(self, targets: [Percent], n: Int) -> Int {
  decreases max(@route.size - n, 0)
  claim result >= 0

  if not (0 <= n < @route.size) { return 0 }
  later = @over_limit(targets, n + 1)
  if @on_leaving(targets, n) == @on_arriving(targets, n) { return later }
  max(@on_leaving(targets, n) / @at_percent(1) - @max_charge_percent, 0) + later
}

// The lowest level while driving what's left of the first `count` stretches.
pub spec fn Journey.lowest(self, targets: [Percent], count: Int) -> Int {
  if count <= 0 { return @capacity() }
  so_far = @lowest(targets, count - 1)
  if @meters_left(count - 1) == 0 { return so_far }
  min(so_far, min(@on_leaving(targets, count - 1), @on_arriving(targets, count)))
}

pub spec fn Journey.filling_up(self) -> [Percent] { @route.map(_ => Percent(100)) }

// Whether what's left of stretch n ends with the reserve and the buffer, or else with as much as
// filling up at every charger would leave there.
pub spec fn Journey.keeps_buffer_on(self, targets: [Percent], n: Int) -> Bool {
  least = min(@reserve() + @at_percent(@buffer_percent), @on_arriving(@filling_up(), n + 1))
  @meters_left(n) == 0 or @on_arriving(targets, n + 1) >= least
}

pub spec fn Journey.keeps_buffer(self, targets: [Percent]) -> Bool {
  every n in 0..@route.size { @keeps_buffer_on(targets, n) }
}

// The level when the car has driven `meters` of what's left of stretch n.
pub spec fn Journey.partway(self, targets: [Percent], n: Int, meters: Int) -> Int {
  min(@on_leaving(targets, n) - @drain(n, meters), @capacity())
}

// Checking the ends of a stretch is enough for every meter of it.
pub proof fn no_dip_between_ends(journey: Journey, targets: [Percent], n: Int, meters: Int) {
  require 0 < journey.meters_left(n), journey.crosses(targets, n)
  require 0 <= meters <= journey.meters_left(n)
  claim journey.partway(targets, n, meters) >= journey.reserve()
}

// Neither a charger nor a descent fills the battery beyond its capacity.
pub proof fn never_overfull(journey: Journey, targets: [Percent], n: Int) {
  require journey.level <= journey.capacity()
  claim journey.on_arriving(targets, n) <= journey.on_leaving(targets, n) <= journey.capacity()
}

// With less extra, the same stops leave at least as much everywhere. The buffer and the limit
// change no level.
pub proof fn less_extra_leaves_more(journey: Journey, other: Journey, targets: [Percent], n: Int) {
  require identical(other, Journey {
    ..journey,
    extra_wh_per_km: other.extra_wh_per_km,
    buffer_percent: other.buffer_percent,
    max_charge_percent: other.max_charge_percent,
  })

  require other.extra_wh_per_km <= journey.extra_wh_per_km, 0 <= n <= journey.route.size

  claim other.on_arriving(targets, n) >= journey.on_arriving(targets, n)
  claim other.on_leaving(targets, n) >= journey.on_leaving(targets, n)

  if n > 0 { less_extra_leaves_more(journey, other, targets, n - 1) }
}

pub proof fn filling_up_leaves_most(journey: Journey, targets: [Percent], n: Int) {
  require 0 <= n <= journey.route.size
  claim journey.on_arriving(targets, n) <= journey.on_arriving(journey.filling_up(), n)

  if n > 0 { filling_up_leaves_most(journey, targets, n - 1) }
}

pub proof fn within_limit_is_never_over(journey: Journey, targets: [Percent], n: Int) {
  decreases journey.route.size - n
  require 0 <= n <= journey.route.size, journey.max_charge_percent >= 0
  require every target in targets { target <= journey.max_charge_percent }

  claim journey.over_limit(targets, n) == 0

  if n < journey.route.size { within_limit_is_never_over(journey, targets, n + 1) }
}

// The stop at stretch n is part of the total from any stretch before it.
pub proof fn each_stop_counts(journey: Journey, targets: [Percent], from: Int, n: Int) {
  decreases n - from
  require 0 <= from <= n < journey.route.size, n < targets.size, journey.can_charge(n)
  require journey.on_arriving(targets, n) < journey.at_percent(targets[n])

  claim targets[n] - journey.max_charge_percent <= journey.over_limit(targets, from)

  if from < n { each_stop_counts(journey, targets, from + 1, n) }
}

// The same stops are as safe and take as long, whatever the limit.
pub proof fn limit_changes_no_drive(journey: Journey, other: Journey, targets: [Percent]) {
  require identical(other, Journey { ..journey, max_charge_percent: other.max_charge_percent })

  claim other.finishes(targets) == journey.finishes(targets)
  claim other.keeps_buffer(targets) == journey.keeps_buffer(targets)
  claim other.stopped_us(targets, 0) == journey.stopped_us(targets, 0)
  claim other.stop_count(targets, 0) == journey.stop_count(targets, 0)
  claim other.driving_us(journey.route.size) == journey.driving_us(journey.route.size)
}
