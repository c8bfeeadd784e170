import ./model
import ./samples { hatchback, road, usual_wishes }
import ./wishes { ChargeLimit }

fn outcome(
  route: Route,
  battery_wh: cars.WattHours,
  driven_m: Int = 0,
  extra_wh_per_km: Extra = 0,
) -> Outcome {
  var planner = Planner(hatchback(), extra_wh_per_km, route, usual_wishes)
  while not planner.is_ready() { planner.prepare() }
  planner.outcome(driven_m, batteries.from_watt_hours(battery_wh))
}

fn named(name: Str, stretch: Stretch) -> Stretch { Stretch { ..stretch, name } }

// The hatchback uses 15,315 Wh, or 25.5%, for each level 100 km.
fn two_halves() -> Route { [road(200), named("Halfway", road(200, charger_kw: 150))] }

test "a plan has its stops and minutes" {
  stop = Stop {
    stretch: 1,
    name: "Halfway",
    in_meters: 200_000,
    arrive_percent: 15,
    leave_percent: 62,
    minutes: 23,  // 5 to stop, 10.3 up to half full at 120 kW, and 7.2 more at 60 kW
  }

  expect outcome(two_halves(), 40_000) == :plan(Plan {
    minutes: 263,
    driving_minutes: 240,
    used_wh: 61_260,
    lowest_percent: 10,
    arrive_percent: 10,
    stops: [stop],
  })
}

test "a plan from partway along covers just what's left" {
  expect outcome(two_halves(), 30_000, 150_000) is :plan(Plan {
    driving_minutes: 150,
    stops: [Stop { stretch: 1, in_meters: 50_000, arrive_percent: 37, .. }],
    ..,
  })
}

test "a charger can be used until the car is more than 200 m past it" {
  expect outcome(two_halves(), 9_000, each(200_000, 200_001, 200_200))
    is :plan(Plan { stops: [Stop { in_meters: 0, .. }], .. })
  expect outcome(two_halves(), 9_000, 200_201)
    == :impossible(Impossible { stretch: 1, name: "Halfway", short_wh: 27_599 })
}

test "of the chargers that the car is at, it's sent to the strongest, and then the nearest" {
  (powers, chosen) = each(([22, 100, 50], 1), ([100, 22, 50], 0), ([100, 100, 50], 1))
  huddle = powers.map(kw => Stretch { meters: 50, speed_kmh: 30, charger_kw: kw })
  :plan(plan) = outcome(huddle + [road(200)], 3_000, 100) else panic("there's no plan")
  expect plan.stops.map(stop => (stop.stretch, stop.in_meters)) == [(chosen, 0)]
}

test "a pass needs a stop that the same distance and net height wouldn't" {
  expect outcome([road(20, charger_kw: 50), road(20)], 16_000) is :plan(Plan { stops: [], .. })
  expect outcome([road(20, 1_500, 50), road(20, -1_500)], 16_000) is :plan(Plan {
    stops: [Stop { leave_percent: 31, .. }],
    lowest_percent: 10,
    arrive_percent: 16,
    ..,
  })

  expect outcome([road(1), named("Pass", road(20, 1_500)), road(20, -1_500)], 16_000)
    == :impossible(Impossible { stretch: 1, name: "Pass", short_wh: 2_300 })
}

test "a long descent fills the battery and no more" {
  expect outcome([road(30, -3_000)], 59_000)
    is :plan(Plan { arrive_percent: 100, used_wh: -1_000, .. })
}

type Km = Int where 1 <= it <= 150
type Climb = Int where -1_000 <= it <= 1_000
type Pace = Int where 30 <= it <= 130
type Pieces = List<(Km, Climb, Pace, cars.Kilowatts?)> where 1 <= it.size <= 12
type Level = Int where 0 <= it <= 60_000
type Permille = Int where 0 <= it < 1000

// Follows the plan as it's written, with the textbook's physics and none of the planner's code.
test "a driver who follows a plan sees what it promised" (
  pieces: Pieces,
  start_wh: Level,
  driven: Permille,
  extra: Extra,
) {
  extra_wh_per_km = each(0, extra / 10, extra)
  route = pieces.map(((km, rise_m, speed_kmh, charger_kw)) => {
    Stretch { meters: km * 1000, rise_m, speed_kmh, charger_kw }
  })

  driven_m = route.sum(stretch => stretch.meters) * driven / 1000
  :plan(plan) = outcome(route, start_wh, driven_m, extra_wh_per_km) else return

  var percent = F64(start_wh) / 600.0, position = 0, hours = 0.0, stops_made = 0
  for index, stretch in route {
    if plan.stops.first_where(stop => stop.stretch == index) is some(stop) {
      expect stretch.charger_kw is not none and position >= driven_m - 200
      expect stop.in_meters == max(position - driven_m, 0)
      expect F64(stop.arrive_percent) <= percent + 0.000_001
        and percent < F64(stop.leave_percent) + 0.01
      percent = F64(stop.leave_percent)
      stops_made += 1
    }

    position += stretch.meters
    meters = F64(min(stretch.meters, position - driven_m))
    if meters <= 0.0 { continue }
    expect percent >= 10.0
    per_meter = samples.textbook_drain(hatchback(), stretch) + F64(extra_wh_per_km) * 3.6
    percent = min(percent - per_meter * meters / 2_160_000.0, 100.0)
    expect percent >= 10.0 and percent >= F64(plan.lowest_percent)
    hours += meters / 1000.0 / F64(stretch.speed_kmh)
  }

  expect stops_made == plan.stops.size
  expect -0.000_001 <= percent - F64(plan.arrive_percent) < 1.01
  expect -0.000_001 <= F64(plan.driving_minutes) - hours * 60.0 < 1.0
}

test "with no chargers, the range runs out on the stretch that can't be crossed" (
  pieces: Pieces,
  start_wh: Level,
  extra: Extra,
) {
  extra_wh_per_km = each(0, extra)
  route =
    pieces.map(((km, rise_m, speed_kmh, _)) => Stretch { meters: km * 1000, rise_m, speed_kmh })
  start = batteries.from_watt_hours(start_wh)
  range = driving.range(hatchback(), extra_wh_per_km, 10, start, route, 100)
  match outcome(route, start_wh, 0, extra_wh_per_km) {
    :plan(_) => expect range >= route.sum(stretch => stretch.meters)
    :impossible(Impossible { stretch, .. }) => {
      expect 0 <= range - route[..stretch].sum(each => each.meters) < route[stretch].meters
    }
  }
}

fn outcome_of(scene: model.Scene) -> Outcome {
  model.Scene { reserve_percent, buffer_percent, max_charge_percent, stop_minutes, .. } = scene
  wishes = Wishes { reserve_percent, buffer_percent, max_charge_percent, stop_minutes }
  var planner = Planner(scene.car, scene.extra_wh_per_km, scene.route, wishes)
  while not planner.is_ready() { planner.prepare() }
  planner.outcome(scene.driven_m, batteries.from_watt_hours(scene.battery_wh))
}

// What the model says that a driver who makes just the plan's stops spends on them.
fn cost_of(scene: model.Scene, plan: Plan) -> model.Cost? {
  scene.least_cost((stretch, percent) => {
    percent == (plan.stops.first_where(stop => stop.stretch == stretch)?.leave_percent else 0)
  })
}

// Expects that no plan costs less in the model, and that the plan's minutes are its time.
// Returns how many stops the plan has, or none if the trip is impossible.
fn expect_best(scene: model.Scene) -> Int? {
  found = outcome_of(scene)
  least = scene.least_cost((_, _) => true)
  expect (found is :impossible(_)) == (least is none)

  :plan(plan) = found else return none
  expect cost_of(scene, plan) == least

  // The planner drops what's under a microsecond from each of up to 200 stretches.
  (_, counted_us, stops) = least else panic("it was compared")
  stopped_us = counted_us - stops * scene.handicap_us
  minutes = scene.driving_minutes() + F64(stopped_us) / 60_000_000.0
  expect -0.000_004 <= F64(plan.minutes) - minutes < 1.0
  plan.stops.size
}

test "no stops are quicker than the plan's, whatever the battery and its curve" (seed: Int) {
  _ = expect_best(model.any_scene(seed, 30))
}

// Many plans are equally quick if the chargers are all alike and stopping is free.
test "of the quickest plans, the one that's offered has the fewest stops" (seed: Int) {
  var scene = model.any_scene(seed, 30)
  scene.stop_minutes = 0
  for edit stretch in scene.route {
    if stretch.charger_kw is not none { stretch.charger_kw = scene.car.curve[0].kw }
  }

  _ = expect_best(scene)
}

// For a scene whose model rounds nothing, and so sees ties that microseconds hide.
fn expect_fewest_stops(scene: model.Scene) {
  :plan(plan) = outcome_of(scene) else return
  (least_over, least_time, its_stops) =
    scene.least_cost((_, _) => true) else panic("the trip is impossible")
  (over, time, stops) = cost_of(scene, plan) else panic("the plan isn't safe")
  expect over == least_over and stops <= its_stops

  // The planner compares whole microseconds, so it may see up to one too many in each percent.
  rounding_us = its_stops * 100
  expect time - least_time <= ((its_stops - stops) * 1_000 + rounding_us) * scene.ticks_per_us
}

test "no plan that's exactly as quick has fewer stops, and each saved costs a millisecond at most" (
  seed: Int,
) {
  drawn = each(model.any_scene(seed, 30), model.any_parked_scene(seed).with_any_limit(seed))
  expect_fewest_stops(model.Scene {
    ..drawn.with_exact_times(seed),
    stop_minutes: each(0, drawn.stop_minutes),
  })
}

test "the rounding of hundreds of stops doesn't add up to a needless one" {
  (kw, km) = each((22, 160), (110, 50), (70, 75))
  expect_fewest_stops(model.Scene {
    car: hatchback(),
    route: List.filled_by(1_000, n => road(km - n % 3 * 7, charger_kw: kw)),
    reserve_percent: 10,
    stop_minutes: 0,
    driven_m: 0,
    battery_wh: 30_000,
    ticks_per_us: kw * 60,
    handicap_us: 0,
  })
}

test "a car that's among chargers may use any that's up to 200 m back, and no other" (seed: Int) {
  _ = expect_best(model.any_parked_scene(seed))
}

test "no stops are quicker than the plan's on long routes" {
  stops = List.filled_by(30, seed => expect_best(model.any_scene(seed, 200)))

  // The comparison would show little if the trips were all impossible or easy.
  expect stops.count(count => (count else 0) >= 5) >= 8 and stops.has(none)
}

test "no stops are quicker than the plan's for a car that uses more" (seed: Int) {
  scene = each(model.any_scene(seed, 30), model.any_parked_scene(seed))
  _ = expect_best(scene.with_any_extra(seed))
}

test "no stops that keep the buffer are quicker than the plan's, or as quick and fewer" (
  seed: Int,
) {
  scene = each(model.any_scene(seed, 30), model.any_parked_scene(seed)).with_any_buffer(seed)
  _ = expect_best(each(scene, scene.with_any_extra(seed), model.Scene { ..scene, stop_minutes: 0 }))
}

test "a buffer changes neither whether a trip is impossible, nor where, nor by how much" (
  seed: Int,
) {
  scene = each(model.any_scene(seed, 30), model.any_parked_scene(seed))
  buffered = outcome_of(scene.with_any_buffer(seed))
  match outcome_of(scene) {
    :plan(bare) => expect buffered is :plan(plan) and plan.minutes >= bare.minutes
    :impossible(impossible) => expect buffered == :impossible(impossible)
  }
}

// A car that's anywhere or among chargers, with or without a buffer and an extra.
fn any_limited_scene(seed: Int) -> model.Scene {
  scene = each(model.any_scene(seed, 30), model.any_parked_scene(seed)).with_any_limit(seed)
  each(scene, scene.with_any_buffer(seed).with_any_extra(seed))
}

test "no stops go less far over the limit than the plan's, or as far and are quicker or fewer" (
  seed: Int,
) {
  scene = any_limited_scene(seed)
  _ = expect_best(each(scene, model.Scene { ..scene, stop_minutes: 0 }))
}

fn Plan.keeps(self, limit: ChargeLimit) -> Bool { @stops.all(stop => stop.leave_percent <= limit) }

type Limited = impossible | free | binds | gives_way

// Here the limit is a ban and not a cost, since the model may never charge above it.
fn expect_limit_kept(scene: model.Scene) -> Limited {
  limit = scene.max_charge_percent
  unlimited = model.Scene { ..scene, max_charge_percent: 100 }
  found = outcome_of(scene)
  usual = outcome_of(unlimited)
  :plan(quickest) = usual else {
    expect found == usual
    return :impossible
  }

  :plan(plan) = found else panic("the limit made the trip impossible")
  if quickest.keeps(limit) {
    expect plan == quickest
    return :free
  }

  least = unlimited.least_cost((_, percent) => percent <= limit) else return :gives_way
  expect plan.keeps(limit) and cost_of(unlimited, plan) == least
  :binds
}

test "a limit is kept if it can be, blocks no trip, and changes no plan that keeps it" (seed: Int) {
  _ = expect_limit_kept(any_limited_scene(seed))
}

test "a limit is kept on long routes, and the drawn trips have every kind of outcome" {
  kinds =
    List.filled_by(60, seed => expect_limit_kept(model.any_scene(seed, 100).with_any_limit(seed)))
  for kind in Limited.all { expect kinds.count(found => found == kind) >= 3 }
}
