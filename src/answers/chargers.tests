// A car that's at a charger, or just past one.
import ../panels { following, with_reading }
import ../plans { Impossible, Plan, Stop }
import ../routes { Stretch }
import ../samples { CallOptions, follow, motorway, plan, reading, road, services, slower }

test "a car that's parked up to 200 m past a charger can use it" {
  var panels = following(30_000, follow("nav", services()))
  parked = panels.reply_to(reading("b", 8_400, 140_001)).plan()
  expect (parked.minutes, parked.driving_minutes, parked.used_wh) == (143, 120, 30_630)
  expect parked.stops == [
    Stop {
      stretch: 1,
      name: "Services",
      in_meters: 0,
      arrive_percent: 14,
      leave_percent: 62,
      minutes: 23,
    },
  ]

  expect panels.reply_to(reading("b", 8_400, 140_200)).answer is :plan(Plan {
    minutes: 143,
    used_wh: 30_600,
    stops: [Stop { in_meters: 0, leave_percent: 61, .. }],
    ..,
  })

  expect panels.reply_to(reading("b", 8_400, 140_201)).answer
    is :impossible(Impossible { stretch: 1, short_wh: 28_199, .. })
}

test "a car that's under its reserve gets a plan just past a charger, but not just before it" {
  var panels = following(30_000, follow("nav", services()))
  expect panels.reply_to(reading("b", 3_000, 139_900)).answer
    is :impossible(Impossible { stretch: 0, short_wh: 3_016, .. })
  expect panels.reply_to(reading("b", 3_000, 140_030)).answer is :plan(Plan {
    minutes: 146,
    lowest_percent: 10,
    stops: [Stop { in_meters: 0, arrive_percent: 5, leave_percent: 62, minutes: 26, .. }],
    ..,
  })
}

test "each charger has its own 200 m, even if its stretch has ended" {
  fast = Stretch { name: "Fast", meters: 50, speed_kmh: 30, charger_kw: 150 }
  slow = Stretch { ..road(100, charger_kw: 50), name: "Slow" }
  var panels = following(12_000, follow("nav", [fast, slow]))
  expect panels.reply_to(reading("b", 12_000, 200)).answer is :plan(Plan {
    minutes: 70,
    stops: [Stop { stretch: 0, in_meters: 0, leave_percent: 36, minutes: 10, .. }],
    ..,
  })

  expect panels.reply_to(reading("b", 12_000, 201)).answer is :plan(Plan {
    minutes: 77,
    stops: [Stop { stretch: 1, in_meters: 0, leave_percent: 36, minutes: 17, .. }],
    ..,
  })

  expect panels.reply_to(reading("b", 12_000, 251)).answer
    is :impossible(Impossible { stretch: 1, short_wh: 9_285, .. })
}

test "both halves of a comparison can use the charger that the car is parked at" {
  var panels = with_reading(8_400, 140_001)
  comparison =
    panels.reply_to(slower("eco", services(), 80, CallOptions { start_odometer_m: 0 })).comparison()
  outcome = each(comparison.usual, comparison.slower)
  expect outcome is :plan(Plan { stops: [Stop { stretch: 1, in_meters: 0, .. }], .. })
}

test "a car that creeps past a charger doesn't set a comparison back" {
  var panels = with_reading(8_400)
  _ = panels.ask(slower("eco", motorway(100), 80))

  // Each half takes a turn for each of its ten chargers.
  for meter in 1..=21 {
    _ = panels.ask(reading("b", 8_400, meter))
    expect (panels.dashboard.work() is none) == (meter < 21)
  }
}

test "a car has arrived at the route's end, even within 200 m of a charger" {
  var panels =
    following(3_000, follow("nav", [Stretch { meters: 50, speed_kmh: 30, charger_kw: 150 }]))
  expect panels.reply_to(reading("b", 3_000, 50)).answer is :arrived
}

test "the strongest charger wins, though the curve makes another as quick" {
  (odometer_m, name) = each((100, "Far"), (201, "Near"))
  far = Stretch { name: "Far", meters: 100, speed_kmh: 30, charger_kw: 350 }
  near = Stretch { ..road(100, charger_kw: 150), name: "Near" }
  var panels = with_reading(12_000, odometer_m)
  stops = panels.reply_to(plan("p", [far, near], CallOptions { start_odometer_m: 0 })).plan().stops
  expect stops is [Stop { in_meters: 0, arrive_percent: 20, leave_percent: 36, minutes: 10, .. }]
  expect stops[0].name == name
}
