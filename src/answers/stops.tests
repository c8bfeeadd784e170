// How many stops a plan makes, and how long it takes.
import ../cars { Band, Car }
import ../panels { with_reading }
import ../samples { CallOptions, chargers_every_5_km, hatchback, plan, road, slower }

test "a panel may say what a stop costs, and then gets fewer stops" {
  var panels = with_reading(6_000)
  route = [road(150, charger_kw: 150), road(150, charger_kw: 150)]
  _ = panels.ask(plan("p", route))
  expect panels.finish().count(`"leave_percent"`) == 2
  _ = panels.ask(plan("p", route, CallOptions { stop_minutes: 30 }))
  expect panels.finish().count(`"leave_percent"`) == 1
}

// Up to half full, these chargers are all as quick as each other, so free stops tie. Five of them
// are enough at either speed.
test "a plan makes no stops that gain nothing, even if stopping is free" {
  var panels = with_reading(12_000)
  options = CallOptions { stop_minutes: 0 }
  comparison = panels.reply_to(slower("eco", chargers_every_5_km(), 118, options)).comparison()
  expect comparison.usual is :plan(usual) and usual.stops.size == 5
  expect comparison.slower is :plan(slower_plan) and slower_plan.stops.size == 5

  // The driving takes 5 minutes longer, and the charging 1.4 less. The rest is rounding.
  expect comparison.extra_minutes == 4
}

test "free stops are as few as they can be, whatever the chargers' power" {
  (count, km, kw, minutes, stops) =
    each((8, 50, 22, 342, 1), (8, 50, 110, 261, 3), (120, 5, 22, 546, 2), (120, 5, 70, 419, 4))
  var panels = with_reading(30_000)
  line = plan("p", List.filled(count, road(km, charger_kw: kw)), CallOptions { stop_minutes: 0 })
  found = panels.reply_to(line).plan()
  expect (found.minutes, found.stops.size) == (minutes, stops)
  if found.stops is [only] {
    expect (only.stretch, only.arrive_percent, only.leave_percent) == (3, 11, 74)
  }
}

// Each percent charges more slowly than the last, so the quickest plan has many short stops.
test "a plan that takes 339.9 minutes shows 340, however many stops it has" {
  curve = List.filled_by(100, i => Band { up_to_percent: i + 1, kw: 149 - i })
  var panels = with_reading(30_000, car: Car { ..hatchback(), curve })
  _ = panels.ask(plan("p", chargers_every_5_km(), CallOptions { stop_minutes: 0 }))
  expect panels.finish().contains(`"minutes":340,"driving_minutes":300,`)
}

test "a curve that's slow near empty moves the charging earlier" {
  slow_near_empty: List<Band> = [
    Band { up_to_percent: 20, kw: 20 },
    Band { up_to_percent: 80, kw: 120 },
    Band { up_to_percent: 100, kw: 30 },
  ]

  (curve, percents) = each((hatchback().curve, "20-62, 10-62"), (slow_near_empty, "20-71, 19-62"))
  var panels = with_reading(12_000, car: Car { ..hatchback(), curve })
  route = [road(200, charger_kw: 50), road(200, charger_kw: 150)]
  found = panels.reply_to(plan("p", route)).plan()
  expect found.stops.map(stop => "{stop.arrive_percent}-{stop.leave_percent}").join(", ")
    == percents
  expect found.minutes == 300
}
