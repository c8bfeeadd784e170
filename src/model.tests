// A plain model of the best stops, for any car and route. It works forward from the car, where
// the search works back from the end, and of the planner's code it only uses the drain per meter.
import random
import ./cars { Band, Car, Extra, Percent }
import ./driving
import ./routes { Stretch }
import ./wishes { ChargeLimit }

pub data Scene {
  car: Car,
  route: List<Stretch>,
  reserve_percent: Percent,
  stop_minutes: Int,
  driven_m: Size,
  battery_wh: Int,
  extra_wh_per_km: Extra = 0,
  buffer_percent: Percent = 0,
  max_charge_percent: ChargeLimit = 100,
  ticks_per_us: Int = 1,   // Times are exact if every power divides this.
  handicap_us: Int = 900,  // what each stop counts for, beyond its time
}

fn Scene.one_percent(self) -> Int { @car.capacity_wh * 36_000 }

// The ticks that it takes to add energy, all within one percent.
fn Scene.step_ticks(self, charger_kw: Int, percent: Int, energy: Int) -> Int {
  band = @car.curve.first_where(band => band.up_to_percent > percent) else panic("no band")
  (energy * @ticks_per_us).ceil_div(min(band.kw, charger_kw))
}

// The percents by which the stops go over the limit, the ticks that they count for, and how many
// there are. Costs are compared in that order.
pub type Cost = (Int, Int, Int)

// Keeps the least cost for every level that the car could have, and returns the least that
// finishes. `allowed(stretch, percent)` says whether it may charge to that, with 0 for not
// stopping.
pub fn Scene.least_cost(self, allowed: fn(Int, Int) -> Bool) -> Cost? {
  one = @one_percent()
  stop_ticks = (@stop_minutes * 60_000_000 + @handicap_us) * @ticks_per_us
  var costs = Map.of_pairs([(@battery_wh * 3_600_000, (0, 0, 0))]), position = 0
  var fullest = @battery_wh * 3_600_000  // for a driver who fills up at every charger
  for n, stretch in @route {
    is_in_reach = position + 200 >= @driven_m
    position += stretch.meters
    var leaving =
      costs.filter_map((level, cost) => if allowed(n, 0) { (level, cost) } else { none })
    if is_in_reach and stretch.charger_kw is some(kw) {
      fullest = 100 * one

      // The soonest that the car can be plugged in with each percent.
      var plugged = List<Cost?>.filled(101, none)
      for level, cost in costs {
        percent = level / one
        if percent == 100 { continue }
        (over, time, stops) = cost
        first_step = @step_ticks(kw, percent, one - level % one)
        ready = (over, time + stop_ticks + first_step, stops + 1)
        plugged[percent + 1] = min(ready, plugged[percent + 1] else ready)
      }

      for percent in 1..=100 {
        (over, time, stops) = plugged[percent] else continue
        unplugged = (over + max(percent - @max_charge_percent, 0), time, stops)
        if allowed(n, percent) { leaving.push((percent * one, unplugged)) }
        if percent == 100 { break }
        ready = (over, time + @step_ticks(kw, percent, one), stops)
        plugged[percent + 1] = min(ready, plugged[percent + 1] else ready)
      }
    }

    meters = (position - @driven_m).clamp(0, stretch.meters)
    extra = @extra_wh_per_km * 3_600_000 * meters / 1000
    drain = driving.drain_per_meter(@car, stretch) * meters + extra
    fullest = min(fullest - drain, 100 * one)
    costs = Map()
    for (level, cost) in leaving {
      if meters > 0 and min(level, level - drain) < @reserve_percent * one { continue }
      after = min(level - drain, 100 * one)
      if meters > 0 and after < (@reserve_percent + @buffer_percent) * one and after < fullest {
        continue
      }

      costs[after] = min(cost, costs.get(after) else cost)
    }
  }

  costs.values().min()
}

// The minutes that it takes to drive the rest of the route.
pub fn Scene.driving_minutes(self) -> F64 {
  var minutes = 0.0, position = 0
  for stretch in @route {
    position += stretch.meters
    meters = (position - @driven_m).clamp(0, stretch.meters)
    minutes += F64(meters) * 0.06 / F64(stretch.speed_kmh)
  }

  minutes
}

// A number from 1 to `limit`, which is as likely to have few digits as many.
fn any_size(edit rng: random.Rng, limit: Int) -> Int {
  F64(limit).pow(rng.float()).round().to_int_clamped(1, limit)
}

// Any capacity, and from one band to a hundred, which may rise or fall.
fn any_car(edit rng: random.Rng) -> Car {
  capacity_wh = any_size(edit rng, cars.max_capacity_wh)
  widest = any_size(edit rng, 100)
  var curve = List<Band>(), reached = 0
  while reached < 100 {
    reached = min(reached + rng.between(1, widest), 100)
    curve.push(Band { up_to_percent: reached, kw: any_power(edit rng, capacity_wh) })
  }

  // The rest is in proportion, so that stretches of any share of the battery can be made.
  Car {
    capacity_wh,
    mass_kg: rng.between(1, 1 + capacity_wh / 25),
    drag_area_cm2: rng.below(1 + capacity_wh / 10),
    rolling_n_per_t: rng.between(50, 200),
    drive_percent: rng.between(50, 100),
    regen_percent: rng.below(101),
    accessories_w: rng.below(1 + capacity_wh / 50),
    curve,
  }
}

// It's mostly a power that fills the battery in minutes or hours, so that stopping again competes
// with charging on.
fn any_power(edit rng: random.Rng, capacity_wh: Int) -> Int {
  if rng.below(10) == 0 { return any_size(edit rng, 5_000) }
  rng.between(1, min(3 + capacity_wh / 300, 5_000))
}

// A trip that usually needs several stops. The car may be anywhere on it, or right at a charger.
pub fn any_scene(seed: Int, max_stretches: Int) -> Scene {
  var rng = random.new(seed)
  car = any_car(edit rng)
  reserve_percent = rng.below(if rng.below(10) == 0 { 101 } else { 25 })
  longest_percent = rng.between(3, 35)
  route = List.filled_by(rng.between(1, max_stretches), _ => {
    speed_kmh = rng.between(20, 140)
    per_meter = driving.drain_per_meter(car, Stretch { meters: 1, speed_kmh })
    longest = (car.capacity_wh * 36_000 * longest_percent / per_meter).clamp(1, 1_000_000)
    meters = rng.between(1, longest)
    steepest = min(meters / 25, 10_000)
    Stretch {
      meters,
      rise_m: if rng.below(2) == 0 { 0 } else { rng.between(-steepest, steepest) },
      speed_kmh,
      charger_kw: if rng.below(3) == 0 { none } else { any_power(edit rng, car.capacity_wh) },
    }
  })

  at = rng.below(1 + (route.size - 1) / 2)
  along = if rng.below(2) == 0 { 0 } else { rng.below(route[at].meters) }
  Scene {
    car,
    route,
    reserve_percent,
    stop_minutes: any_size(edit rng, if rng.below(10) == 0 { 1_441 } else { 20 }) - 1,
    driven_m: route[..at].sum(stretch => stretch.meters) + along,
    battery_wh: rng.below(car.capacity_wh + 1),
  }
}

// A trip with a huddle of short stretches, and the car at or around 200 m past the start of one.
// Its battery is often so low that it has to charge there.
pub fn any_parked_scene(seed: Int) -> Scene {
  var scene = any_scene(seed, 12), rng = random.new(seed +% 1)
  at = rng.below(scene.route.size)
  huddle = List.filled_by(rng.between(1, 6), _ => {
    charger_kw = if rng.below(4) == 0 { none } else { any_power(edit rng, scene.car.capacity_wh) }
    Stretch { meters: any_size(edit rng, 300), speed_kmh: 30, charger_kw }
  })

  scene.route = scene.route[..at] + huddle + scene.route[at..]
  start_m = scene.route[..at + rng.below(huddle.size)].sum(stretch => stretch.meters)
  past_m = [0, 1, 200, 201, rng.below(250)][rng.below(5)]
  scene.driven_m = min(start_m + past_m, scene.route.sum(stretch => stretch.meters) - 1)
  scene.battery_wh /= rng.between(1, 5)
  scene
}

// The same trip, in a car that uses up to about half as much again as it should.
pub fn Scene.with_any_extra(self, seed: Int) -> Scene {
  var rng = random.new(seed +% 2)
  usual = driving.drain_per_meter(@car, Stretch { meters: 1, speed_kmh: 80 }) / 3_600
  Scene { ..self, extra_wh_per_km: rng.between(1, min(1 + usual / 2, 1_000)) }
}

// The same trip with a buffer, which is often too large to keep everywhere.
pub fn Scene.with_any_buffer(self, seed: Int) -> Scene {
  var rng = random.new(seed +% 3)
  Scene { ..self, buffer_percent: rng.between(1, [10, 50, 100][rng.below(3)]) }
}

// The same trip with a charge limit, which is often too low for some of its gaps.
pub fn Scene.with_any_limit(self, seed: Int) -> Scene {
  var rng = random.new(seed +% 4)
  Scene { ..self, max_charge_percent: rng.between(50, [60, 99][rng.below(2)]) }
}

// The same trip in exact times, with no handicap. It has just one or two powers, so that many plans
// tie, and most of them leave a remainder in microseconds.
pub fn Scene.with_exact_times(self, seed: Int) -> Scene {
  var rng = random.new(seed +% 5), scene = Scene { ..self, handicap_us: 0 }
  powers = List.filled_by(rng.between(1, 2), _ => rng.between(7, 350))
  for edit band in scene.car.curve { band.kw = powers[rng.below(powers.size)] }
  for edit stretch in scene.route {
    if stretch.charger_kw is not none { stretch.charger_kw = powers[rng.below(powers.size)] }
  }

  for kw in powers { scene.ticks_per_us *= kw }
  scene
}
