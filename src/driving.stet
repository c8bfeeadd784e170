// What driving takes from the battery. Forces are in millinewtons, which are millijoules per meter.
// Every division rounds toward using more energy.
import ./batteries { Battery, Drain, Energy }
import ./cars { Car, Extra, Percent }
import ./journeys { Journey }
import ./promises
import ./routes { Meters, Speed, Stretch }

const gravity = 9_810  // mN per kg

// Drag is half of the air's density (1.2 kg/m³), times the drag area, times the speed squared.
// With the area in cm² and the speed in km/h, that comes to one mN for each 216.
const drag_divisor = 216

// A watt is 3,600 mJ for each meter at 1 km/h.
const accessories_factor = 3_600

// A watt-hour for each kilometer is 3,600 mJ for each meter.
pub const extra_factor = 3_600

pub fn drain_per_meter(car: Car, stretch: Stretch) -> Int {
  // Only a descent gives energy back, and never more than its height is worth.
  claim if stretch.rise_m >= 0 { result > 0 }
  claim result * stretch.meters >= car.mass_kg * gravity * stretch.rise_m

  rolling = car.mass_kg * car.rolling_n_per_t
  drag = (car.drag_area_cm2 * stretch.speed_kmh * stretch.speed_kmh).ceil_div(drag_divisor)
  slope = (car.mass_kg * gravity * stretch.rise_m).ceil_div(stretch.meters)
  at_wheels = rolling + drag + slope
  motor = if at_wheels >= 0 {
    (at_wheels * 100).ceil_div(car.drive_percent)
  } else {
    (at_wheels * car.regen_percent).ceil_div(100)
  }

  motor + (car.accessories_w * accessories_factor).ceil_div(stretch.speed_kmh)
}

// The extra is the same on every meter, downhill too.
pub fn drain_with_extra(car: Car, extra_wh_per_km: Extra, stretch: Stretch) -> Int {
  drain_per_meter(car, stretch) + extra_wh_per_km * extra_factor
}

pub fn time(meters: Meters, speed_kmh: Speed) -> Duration { 1h * meters / (speed_kmh * 1000) }

// Returns how many meters the car can go without charging before it reaches the reserve: first
// along the road `ahead`, and after that on level road at `speed_kmh`.
pub fn range(
  car: Car,
  extra_wh_per_km: Extra,
  reserve_percent: Percent,
  start: Energy,
  ahead: [Stretch],
  speed_kmh: Speed,
) -> Int {
  spec journey = Journey {
    car,
    extra_wh_per_km,
    route: ahead,
    reserve_percent,
    buffer_percent: 0,
    max_charge_percent: 100,
    stop_minutes: 0,
    driven_m: 0,
    level: start,
  }

  claim promises.is_true_range(journey, speed_kmh, result)

  battery = Battery { capacity_wh: car.capacity_wh }
  reserve = battery.at_percent(reserve_percent)
  if start < reserve { return 0 }
  var level = start, meters = 0
  for n, stretch in ahead {
    invariant level == journey.on_arriving([], n) and meters == journeys.start_m(ahead, n)
    invariant level >= journey.reserve() and meters >= 0
    invariant every earlier in 0..n { journey.crosses([], earlier) }

    per_meter = drain_with_extra(car, extra_wh_per_km, stretch)
    level = battery.cross(level, per_meter * stretch.meters, reserve_percent)
      else return meters + (level - reserve) / per_meter

    meters += stretch.meters
  }

  level_road = Stretch { meters: 1, speed_kmh }
  meters + (level - reserve) / drain_with_extra(car, extra_wh_per_km, level_road)
}
