import ./batteries { Battery }
import ./cars { Band, Kilowatts }
import ./samples { hatchback, usual_wishes }
import ./trips { Trip }

const battery: Battery = Battery { capacity_wh: 60_000 }
const one_percent = 600 * 3_600_000

fn finished(charging: Charging, wishes: Wishes, legs: [Leg]) -> Search {
  var search = Search(charging, wishes, legs)
  while not search.is_done() { search.advance() }
  search
}

// Each leg is the percent that it uses, and its charger's power, or 0 for none.
fn targets_for(
  start: Int,
  stop_minutes: Int,
  route: [(Int, Int)],
  max_charge_percent: Int = 100,
) -> List<Percent>? {
  legs = route.map(((used, kw)) => Leg { drain: used * one_percent, charger_kw: Kilowatts.of(kw) })
  wishes = Wishes { ..usual_wishes, max_charge_percent, stop_minutes }
  charging = Charging(battery, hatchback().curve)
  finished(charging, wishes, legs).targets(legs, start * one_percent)
}

test "it doesn't stop without need, or charge more than it has to" {
  expect targets_for(90, 5, [(40, 150), (40, 150)]) == [0, 0]
  expect targets_for(60, 5, [(40, 0), (40, 150)]) == [0, 50]
  expect targets_for(60, 5, [(40, 0), (91, 150)]) is none
}

test "two short stops beat filling up, unless stopping is slow" {
  expect targets_for(10, 5, [(40, 150), (40, 150)]) == [50, 50]
  expect targets_for(10, 30, [(40, 150), (40, 150)]) == [90, 0]
}

test "it takes just enough at a weak charger to reach a strong one" {
  expect targets_for(10, 5, [(5, 11), (40, 150)]) == [15, 50]
}

test "it leaves room for a descent" { expect targets_for(10, 5, [(-30, 150), (90, 0)]) == [70, 0] }

test "a stop may charge to exactly the limit, and a lower one takes another stop" {
  expect targets_for(10, 30, [(40, 150), (40, 150)], 90) == [90, 0]
  expect targets_for(10, 30, [(40, 150), (40, 150)], 89) == [50, 50]
}

test "a limit doesn't keep the car from using what it holds above it" {
  expect targets_for(95, 0, [(2, 150), (83, 150)], 50) == [0, 0]
}

test "it goes over the limit only for a gap that needs it, and no further than that needs" {
  expect targets_for(10, 5, [(40, 150), (81, 11), (75, 11)], 80) == [80, 91, 85]
  expect targets_for(10, 5, [(2, 150), (81, 11)], 80) == [80, 91]
  expect targets_for(10, 5, [(91, 150)], 80) is none
}

test "it charges before a descent, however slowly, to go less far over the limit after it" {
  expect targets_for(10, 5, [(-11, 11), (81, 150)]) == [0, 91]
  expect targets_for(10, 5, [(-11, 11), (81, 150)], 80) == [80, 0]
  expect targets_for(10, 5, [(-5, 11), (81, 150)], 80) == [86, 0]
}

// At 5,000 kW and 4,999, a percent takes 432,000 and 432,087 microseconds.
test "another stop is made to gain a millisecond, but not to gain much less" {
  (used, expected) = each((10, [21, 0]), (12, [11, 22]))
  charging = Charging(battery, [Band { up_to_percent: 100, kw: 5_000 }])
  legs = [
    Leg { drain: one_percent, charger_kw: 4_999 },
    Leg { drain: used * one_percent, charger_kw: 5_000 },
  ]

  wishes = Wishes { ..usual_wishes, stop_minutes: 0 }
  expect finished(charging, wishes, legs).targets(legs, 10 * one_percent) == expected
}

type SmallDrain = Int where -400 <= it <= 950  // in tenths of a percent
type Power = Int where 1 <= it <= 200
type Tenths = Int where 0 <= it <= 1000
type Reserve = Int where 0 <= it <= 30
type SmallRoute = List<(SmallDrain, Power?)> where it.size <= 8

const tenth = one_percent / 10

// A plain model, which calls nothing of the planner's. It keeps the least time for every level that
// the car could have, in tenths of a percent, and tries every target at every charger.
fn least_seconds(route: SmallRoute, start: Int, reserve: Int, powers: [Power], stop: F64) -> F64? {
  var times = Map.of_pairs([(start, 0.0)])
  for (drain, charger) in route {
    var leaving = List<(Int, F64)>()
    for level, time in times {
      leaving.push((level, time))
      kw = charger else continue
      var charged = time + stop
      for filled in level..1000 {
        charged += 0.06 * 3600.0 / F64(min(kw, powers[filled / 250]))
        if (filled + 1) % 10 == 0 { leaving.push((filled + 1, charged)) }
      }
    }

    times = Map()
    for (level, time) in leaving {
      if min(level, level - drain) < reserve * 10 { continue }
      after = min(level - drain, 1000)
      if time < (times.get(after) else F64.infinity()) { times[after] = time }
    }
  }

  times.values().min_by(time => time)
}

test "the stops are safe, and as quick as any others" (
  route: SmallRoute,
  start: Tenths,
  reserve: Reserve,
  powers: [Power; 4],
  stop_minutes: Reserve,
) {
  curve = List.filled_by(4, i => Band { up_to_percent: 25 * (i + 1), kw: powers[i] })
  wishes = Wishes { ..usual_wishes, reserve_percent: reserve, stop_minutes }
  charging = Charging(battery, curve)
  legs = route.map(((drain, kw)) => Leg { drain: drain * tenth, charger_kw: kw })
  search = finished(charging, wishes, legs)
  counted = stop_minutes * 1m + 900us  // A stop has to gain that much.

  // The one search has to serve wherever the car has got to.
  for passed in 0..=legs.size {
    trip = Trip { battery, wishes, start: start * tenth, legs: legs[passed..] }
    least = least_seconds(route[passed..], start, reserve, powers, counted.float_seconds())
    targets = search.targets(trip.legs, trip.start)
    expect (targets is none) == (least is none)
    expect (targets is none) == (trip.first_blocked() is not none)

    itinerary = trip.drive(targets else continue) else panic("the targets aren't safe")
    var time = 0s
    for stop in itinerary.stops {
      kw = trip.legs[stop.leg].charger_kw else panic("there's no charger")
      time += counted + charging.time(kw, stop.from, stop.to_percent)
    }

    // Each percent's time is rounded up to a microsecond.
    expect (time.float_seconds() - (least else panic("it was compared"))).abs() < 0.001
  }
}
