import random
import ./routes { Stretch }
import ./samples { hatchback, road }

// Each reading is its watt-hours and its meters. Returns the figure after each but the first.
fn figures(
  route: Route,
  readings: [(Int, Int)],
  given: Extra = 7,
  car: Car = hatchback(),
  may_fall: Bool = true,
) -> List<Int> {
  taken =
    readings.map(((wh, driven_m)) => Sample { driven_m, level: batteries.from_watt_hours(wh) })
  var learner = Learner(car, route, given, taken[0], may_fall), found = List<Int>()
  for sample in taken[1..] {
    learner.learn(sample)
    found.push(learner.tally.extra_wh_per_km)
  }

  found
}

// The hatchback uses 3,062.97 Wh for each level 20 km.
test "the figure is the loss for each km, rounded up, once there are 20 km" {
  expect figures([road(100)], [(40_000, 0), (36_300, 19_999), (36_300, 20_000)]) == [7, 32]
  expect figures([road(100)], [(40_000, 0), (36_938, 20_000), (33_875, 40_000)]) == [0, 1]
}

test "counting starts afresh, with nothing left over from a long step" {
  readings = [(60_000, 0), (50_000, 39_000), (48_000, 58_000), (47_900, 59_000)]
  expect figures([road(100)], readings) == [104, 104, 0]
}

test "a gain offsets a loss, and the figure stays within 0 to 1,000" {
  expect figures([road(100)], [(40_000, 0), (40_600, 10_000), (36_300, 20_000)]) == [7, 32]
  expect figures([road(100)], [(60_000, 0), (60_000, 20_000), (0, 40_000)]) == [0, 1_000]
}

test "what's lost while the car stands still counts once it moves" {
  expect figures([road(100)], [(50_000, 0), (40_000, 0), (36_300, 20_000)]) == [7, 532]
}

test "a top-up leaves its step out even if it's used up again, or comes a little at a time" {
  (early_wh, late_wh) = each((40_601, 40_000), (40_300, 40_601))
  readings = [(40_000, 0), (early_wh, 0), (late_wh, 0), (36_000, 20_000), (32_300, 40_000)]
  expect figures([road(100)], readings) == [7, 7, 7, 32]
}

test "a step is left out if it touches a charger's 200 m" {
  route = [road(50), Stretch { meters: 50, speed_kmh: 100, charger_kw: 150 }, road(50)]
  (from_m, to_m, figure) = each(
    (29_999, 49_999, 32),
    (30_000, 50_000, 7),
    (40_000, 60_000, 7),
    (50_200, 70_200, 7),
    (50_201, 70_201, 32),
  )

  expect figures(route, [(40_000, from_m), (36_300, to_m)]) == [figure]
}

test "the prediction stops at the capacity, but not at zero" {
  // Only the level half counts, since the descent finds the battery full.
  expect figures([road(10, -1_000), road(10)], [(60_000, 0), (58_000, 20_000)]) == [24]

  // The first step gains 531 Wh, by ending at 0 where the model says less.
  // The second passes a charger.
  readings = [(1_000, 0), (0, 10_000), (5_000, 12_000), (2_000, 22_000)]
  expect figures([road(11), road(100, charger_kw: 150)], readings) == [7, 7, 47]
}

test "one step may cover the hungriest route" {
  car = Car { ..hatchback(), mass_kg: 100_000, drag_area_cm2: 200_000, drive_percent: 1 }
  route = List.filled(10_000, Stretch { meters: 1_000_000, rise_m: 10_000, speed_kmh: 400 })
  expect figures(route, [(0, 0), (0, each(9_999_999_999, 1_000_000_000_000))], car: car) == [0]
}

// A plain model, which goes a meter at a time. `meters` has the drain of each.
fn plain_figures(route: Route, readings: [(Int, Int)], car: Car, may_fall: Bool) -> List<Int> {
  meters =
    route.flat_map(stretch => List.filled(stretch.meters, driving.drain_per_meter(car, stretch)))
  var is_at_charger = List.filled(meters.size + 201, false), start = 0
  for stretch in route {
    if stretch.charger_kw is not none {
      for at in start..=start + 200 { is_at_charger[at] = true }
    }

    start += stretch.meters
  }

  var figure = 7, counted = 0, loss = 0, found = List<Int>(), first = 0
  for i in 1..readings.size {
    (from_wh, from_m) = readings[first]
    (to_wh, to_m) = readings[i]
    var level = from_wh * 3_600_000
    for drain in meters[from_m..to_m] { level = min(level - drain, car.capacity_wh * 3_600_000) }
    has_top_up = readings[first..i + 1].any(((wh, at_m)) => {
      expected = if at_m == from_m { from_wh * 3_600_000 } else { level }
      (wh - from_wh) * 100 > car.capacity_wh
        and (wh * 3_600_000 - expected) * 100 > car.capacity_wh * 3_600_000
    })

    if to_m > from_m and not has_top_up and not is_at_charger[from_m..to_m + 1].has(true) {
      counted += to_m - from_m
      loss += level - to_wh * 3_600_000
    }

    if to_m > from_m { first = i }
    if counted >= 20_000 {
      measured = (loss * 1000).ceil_div(counted * 3_600_000).clamp(0, 1_000)
      if may_fall or measured > figure { figure = measured }
      counted = 0
      loss = 0
    }

    found.push(figure)
  }

  found
}

test "the figures are those of a plain model, on hills and among chargers" (seed: Int) {
  var rng = random.new(seed)
  route = List.filled_by(80, _ => {
    meters = rng.between(1, [150, 5_000][rng.below(2)])
    Stretch {
      meters,
      rise_m: rng.between(-meters / 12, meters / 12),
      speed_kmh: rng.between(30, 130),
      charger_kw: if rng.below(12) == 0 { 50 } else { none },
    }
  })

  // Many readings are at a full battery, at the edges of a stretch's first 200 m, or about 1
  // percent above the last.
  var readings = List<(Int, Int)>(), start_m = 0, wh = 60_000
  for stretch in route {
    for past_m in [0, 0, 200, 201, rng.below(stretch.meters)].sorted() {
      if rng.below(6) > 0 or past_m >= stretch.meters { continue }
      used = if rng.below(8) == 0 { -rng.between(598, 602) } else { rng.between(-200, 900) }
      wh = if rng.below(20) == 0 { 60_000 } else { (wh - used).clamp(0, 60_000) }
      readings.push((wh, start_m + past_m))
    }

    start_m += stretch.meters
  }

  may_fall = each(true, false)
  expect figures(route, readings, may_fall: may_fall)
    == plain_figures(route, readings, hatchback(), may_fall)
}
