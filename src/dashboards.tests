import json
import ./batteries { ChargeLimit }
import ./cars { Band, Extra, Percent }
import ./panels { Panels, Told, following, leave_percents, with_car, with_reading }
import ./plans { Comparison, Impossible, Outcome, Plan, Stop }
import ./routes { Route, Stretch }
import ./samples {
  CallOptions, cancel, car_request, follow, hatchback, learns, motorway, outline, plan, range,
  reading, road, slower, with_field,
}

test "panels may repeat the car, but not change it" {
  var panels = with_car()
  expect panels.ask(car_request("again")) == `{"type":"ok","id":"again","open":false,"reading":0}`
  expect panels.refusal(car_request("c", Car { ..hatchback(), mass_kg: 9 })) == "different_car"
}

test "a reading needs a car" {
  var panels = Panels.new()
  expect panels.refusal(reading("b", 1)) == "no_car"
}

test "readings are numbered, and those that can't be true are refused" {
  var panels = with_car()
  expect panels.ask(reading("b", 60_000, 500)) == `{"type":"ok","id":"b","open":false,"reading":1}`
  expect panels.refusal(reading("b", 60_001, 500)) == "over_capacity"
  expect panels.refusal(reading("b", -1, 500)) == "bad_request"
  expect panels.refusal(reading("b", 100, 499)) == "stale_reading"
  expect panels.ask(reading("b", 0, 500)) == `{"type":"ok","id":"b","open":false,"reading":2}`
}

test "a range question uses the latest reading" {
  var panels = with_car()
  expect panels.refusal(range("r")) == "no_reading"
  _ = panels.ask(reading("b", 60_000))
  expect panels.ask(range("r"))
    == `{"type":"range","id":"r","open":false,"reading":1,"meters":352599}`
  _ = panels.ask(reading("b", 12_000))
  expect panels.ask(range("r"))
    == `{"type":"range","id":"r","open":false,"reading":2,"meters":39177}`
}

test "a range question may give the road ahead, which can't be steeper than a wall" {
  var panels = with_car()
  _ = panels.ask(reading("b", 12_000))
  hill = range("r", [road(10, 1_000)])
  expect panels.ask(hill) == `{"type":"range","id":"r","open":false,"reading":1,"meters":7908}`
  expect panels.refusal(hill.replace("10000", "999")) == "bad_request"
}

test "a reading amends a call at any point in its work, and doesn't set it back" {
  var panels = with_reading(60_000)
  expect panels.ask(plan("p", motorway(100))) == ""
  turns_before = each(0..=10)
  for _ in 0..turns_before { expect panels.dashboard.work() is none }
  _ = panels.ask(reading("b", 7_000, 30_000))
  for _ in turns_before..10 { expect panels.dashboard.work() is none }

  var fresh = with_reading(7_000)
  _ = fresh.ask(reading("b", 7_000, 30_000))
  _ = fresh.ask(plan("p", motorway(100), CallOptions { start_odometer_m: 0 }))
  expect panels.dashboard.work()?.line() == fresh.finish()
}

test "a route begins where the car is, unless it says that it began earlier" {
  var panels = with_reading(60_000, 500_000)
  _ = panels.ask(plan("p", [road(100)]))
  expect panels.finish().contains(`"minutes":60,`)
  _ = panels.ask(plan("p", [road(100)], CallOptions { start_odometer_m: 450_000 }))
  expect panels.finish().contains(`"minutes":30,`)
  expect panels.refusal(plan("p", [road(100)], CallOptions { start_odometer_m: 500_001 }))
    == "not_on_route"
}

test "a car that's at the end of the route has arrived" {
  var panels = with_reading(0, 100_000)
  _ = panels.ask(each(plan("p", []), plan("p", [road(100)], CallOptions { start_odometer_m: 0 })))
  expect outline(panels.finish()) == ["p arrived 1"]
}

test "a panel may say what a stop costs, and then gets fewer stops" {
  var panels = with_reading(6_000)
  route = [road(150, charger_kw: 150), road(150, charger_kw: 150)]
  _ = panels.ask(plan("p", route))
  expect panels.finish().count(`"leave_percent"`) == 2
  _ = panels.ask(plan("p", route, CallOptions { stop_minutes: 30 }))
  expect panels.finish().count(`"leave_percent"`) == 1
}

test "a short call passes a long one" {
  var panels = with_reading(60_000)
  _ = panels.ask(plan("long", motorway(900)))
  _ = panels.ask(plan("short", motorway(20)))
  expect outline(panels.finish()) == ["short plan 1", "long plan 1"]
}

test "an open call's id can't be taken, and is free once it's answered" {
  var panels = with_reading(60_000)
  _ = panels.ask(plan("p", motorway(20)))
  expect outline(panels.ask(range("p"))) == ["p id_in_use 1 open"]
  expect outline(panels.ask(`{"id":"p"}`)) == ["p bad_request 1 open"]
  expect outline(panels.finish()) == ["p plan 1"]
  expect outline(panels.ask(range("p"))) == ["p range 1"]
}

test "eight calls may be open, and range questions still pass" {
  var panels = with_reading(60_000)
  for n in 0..8 { expect panels.ask(plan("p{n}", motorway(20))) == "" }
  expect panels.refusal(plan("extra", motorway(20))) == "too_many_calls"
  expect outline(panels.ask(range("r"))) == ["r range 1"]
  expect outline(panels.finish()).size == 8
}

test "a call that follows is answered again for each reading, until the car arrives" {
  var panels = with_reading(40_000)
  _ = panels.ask(follow("nav", [road(200), road(200, charger_kw: 150)]))
  expect outline(panels.finish()) == ["nav plan 1 open"]
  expect panels.finish() == ""

  // A headwind has cost more than the model said.
  _ = panels.ask(reading("b", 20_000, 100_000))
  expect outline(panels.finish()) == ["nav impossible 2 open"]

  _ = panels.ask(reading("b", 4_000, 200_000))
  _ = panels.ask(reading("b", 37_200, 200_000))
  revised = panels.finish()
  expect outline(revised) == ["nav plan 4 open"] and revised.contains(`"stops":[]`)

  _ = panels.ask(reading("b", 6_500, 400_000))
  expect outline(panels.finish()) == ["nav arrived 5"]
}

fn services() -> List<Stretch> {
  [road(140), Stretch { ..road(200, charger_kw: 150), name: "Services" }]
}

test "a car that's parked up to 200 m past a charger can use it" {
  var panels = following(30_000, follow("nav", services()))
  parked = panels.reply_to(reading("b", 8_400, 140_001)).plan()
  expect (parked.minutes, parked.driving_minutes, parked.used_wh) == (143, 120, 30_630)
  expect parked.stops == [
    Stop {
      stretch: 1,
      name: "Services",
      in_meters: 0,
      arrive_percent: 14,
      leave_percent: 62,
      minutes: 23,
    },
  ]

  expect panels.reply_to(reading("b", 8_400, 140_200)).answer is :plan(Plan {
    minutes: 143,
    used_wh: 30_600,
    stops: [Stop { in_meters: 0, leave_percent: 61, .. }],
    ..,
  })

  expect panels.reply_to(reading("b", 8_400, 140_201)).answer
    is :impossible(Impossible { stretch: 1, short_wh: 28_199, .. })
}

test "a car that's under its reserve gets a plan just past a charger, but not just before it" {
  var panels = following(30_000, follow("nav", services()))
  expect panels.reply_to(reading("b", 3_000, 139_900)).answer
    is :impossible(Impossible { stretch: 0, short_wh: 3_016, .. })
  expect panels.reply_to(reading("b", 3_000, 140_030)).answer is :plan(Plan {
    minutes: 146,
    lowest_percent: 10,
    stops: [Stop { in_meters: 0, arrive_percent: 5, leave_percent: 62, minutes: 26, .. }],
    ..,
  })
}

test "each charger has its own 200 m, even if its stretch has ended" {
  fast = Stretch { name: "Fast", meters: 50, speed_kmh: 30, charger_kw: 150 }
  slow = Stretch { ..road(100, charger_kw: 50), name: "Slow" }
  var panels = following(12_000, follow("nav", [fast, slow]))
  expect panels.reply_to(reading("b", 12_000, 200)).answer is :plan(Plan {
    minutes: 70,
    stops: [Stop { stretch: 0, in_meters: 0, leave_percent: 36, minutes: 10, .. }],
    ..,
  })

  expect panels.reply_to(reading("b", 12_000, 201)).answer is :plan(Plan {
    minutes: 77,
    stops: [Stop { stretch: 1, in_meters: 0, leave_percent: 36, minutes: 17, .. }],
    ..,
  })

  expect panels.reply_to(reading("b", 12_000, 251)).answer
    is :impossible(Impossible { stretch: 1, short_wh: 9_285, .. })
}

test "both halves of a comparison can use the charger that the car is parked at" {
  var panels = with_reading(8_400, 140_001)
  comparison =
    panels.reply_to(slower("eco", services(), 80, CallOptions { start_odometer_m: 0 })).comparison()
  outcome = each(comparison.usual, comparison.slower)
  expect outcome is :plan(Plan { stops: [Stop { stretch: 1, in_meters: 0, .. }], .. })
}

test "a car that creeps past a charger doesn't set a comparison back" {
  var panels = with_reading(8_400)
  _ = panels.ask(slower("eco", motorway(100), 80))

  // Each half takes a turn for each of its ten chargers.
  for meter in 1..=21 {
    _ = panels.ask(reading("b", 8_400, meter))
    expect (panels.dashboard.work() is none) == (meter < 21)
  }
}

test "a car has arrived at the route's end, even within 200 m of a charger" {
  var panels =
    following(3_000, follow("nav", [Stretch { meters: 50, speed_kmh: 30, charger_kw: 150 }]))
  expect panels.reply_to(reading("b", 3_000, 50)).answer is :arrived
}

test "a canceled call gets its last reply at once, and the others go on" {
  var panels = with_reading(60_000)
  _ = panels.ask(plan("p", motorway(100)))
  _ = panels.ask(plan("q", motorway(100)))
  expect outline(panels.ask(cancel("x", "p"))) == ["p canceled 1", "x ok 1"]
  expect panels.refusal(cancel("x", "p")) == "no_such_call"
  expect outline(panels.finish()) == ["q plan 1"]
}

test "driving slower takes longer and saves energy" {
  var panels = with_reading(60_000)
  expect panels.reply_to(slower("eco", [road(200)], 80)).comparison()
    is Comparison { extra_minutes: some(30), saved_wh: some(6_417), .. }
}

test "driving slower can be quicker, if it saves a stop at a weak charger" {
  var panels = with_reading(31_000)
  comparison =
    panels.reply_to(slower("eco", [road(100), road(100, charger_kw: 7)], 80)).comparison()
  expect comparison.usual is :plan(Plan { stops: [_], minutes: 176, .. })
  expect comparison.slower is :plan(Plan { stops: [], minutes: 150, .. })
  expect comparison.extra_minutes == -26
}

test "driving slower can make a trip possible" {
  var panels = with_reading(31_000)
  expect panels.reply_to(slower("eco", [road(200)], 80)).comparison()
    is Comparison { usual: :impossible(_), slower: :plan(_), extra_minutes: none, saved_wh: none }
}

test "a stretch that's already slower keeps its speed" {
  var panels = with_reading(31_000)
  comparison = panels.reply_to(slower("eco", motorway(300), 120)).comparison()
  expect comparison.usual == comparison.slower and comparison.extra_minutes == 0
}

// Up to half full, these chargers are all as quick as each other, so free stops tie. Five of them
// are enough at either speed.
test "a plan makes no stops that gain nothing, even if stopping is free" {
  var panels = with_reading(12_000)
  options = CallOptions { stop_minutes: 0 }
  comparison = panels.reply_to(slower("eco", chargers_every_5_km(), 118, options)).comparison()
  expect comparison.usual is :plan(usual) and usual.stops.size == 5
  expect comparison.slower is :plan(slower_plan) and slower_plan.stops.size == 5

  // The driving takes 5 minutes longer, and the charging 1.4 less. The rest is rounding.
  expect comparison.extra_minutes == 4
}

test "free stops are as few as they can be, whatever the chargers' power" {
  (count, km, kw, minutes, stops) =
    each((8, 50, 22, 342, 1), (8, 50, 110, 261, 3), (120, 5, 22, 546, 2), (120, 5, 70, 419, 4))
  var panels = with_reading(30_000)
  line = plan("p", List.filled(count, road(km, charger_kw: kw)), CallOptions { stop_minutes: 0 })
  found = panels.reply_to(line).plan()
  expect (found.minutes, found.stops.size) == (minutes, stops)
  if found.stops is [only] {
    expect (only.stretch, only.arrive_percent, only.leave_percent) == (3, 11, 74)
  }
}

fn chargers_every_5_km() -> List<Stretch> {
  List.filled(120, Stretch { ..road(5, charger_kw: 150), speed_kmh: 120 })
}

// Each percent charges more slowly than the last, so the quickest plan has many short stops.
test "a plan that takes 339.9 minutes shows 340, however many stops it has" {
  curve = List.filled_by(100, i => Band { up_to_percent: i + 1, kw: 149 - i })
  var panels = with_reading(30_000, car: Car { ..hatchback(), curve })
  _ = panels.ask(plan("p", chargers_every_5_km(), CallOptions { stop_minutes: 0 }))
  expect panels.finish().contains(`"minutes":340,"driving_minutes":300,`)
}

test "the cost of driving slower doesn't count the rounding of each stop" {
  var panels = with_reading(30_000)
  expect panels.reply_to(slower("eco", chargers_every_5_km(), 110)).comparison() is Comparison {
    usual: :plan(Plan { minutes: 367, .. }),
    slower: :plan(Plan { minutes: 387, .. }),
    extra_minutes: some(20),
    ..,
  }
}

test "a range and a plan allow for the extra that the car uses" {
  var panels = with_reading(30_000)
  expect panels.ask(range("r", extra_wh_per_km: 30))
    == `{"type":"range","id":"r","open":false,"reading":1,"meters":131041}`

  _ = panels.ask(plan("p", services(), CallOptions { extra_wh_per_km: 10 }))
  reply = panels.finish()
  expect not reply.contains("extra_wh_per_km")
  expect Told(reply).answer is :plan(Plan {
    minutes: 230,
    used_wh: 55_471,
    stops: [Stop { arrive_percent: 11, leave_percent: 65, minutes: 26, .. }],
    ..,
  })

  expect panels.reply_to(plan("p", services(), CallOptions { extra_wh_per_km: 30 })).answer
    is :impossible(Impossible { stretch: 0, short_wh: 1_641, .. })
}

test "both halves of a comparison have the extra" {
  var panels = with_reading(60_000)
  options = CallOptions { extra_wh_per_km: 10 }
  expect panels.reply_to(slower("eco", [road(200)], 80, options)).comparison()
    is Comparison { usual: :plan(Plan { used_wh: 32_630, .. }), saved_wh: some(6_417), .. }
}

test "an extra is from 0 to 1,000" {
  var panels = with_reading(30_000)
  extra = each("-1", "1001", "1.5", "null")
  line = each(range("r"), plan("p", services()), slower("s", services(), 90))
  expect panels.refusal(with_field(line, "\"extra_wh_per_km\":{extra}")) == "bad_request"
}

test "a plan keeps the buffer from the first charger on, though the car gets there with less" {
  var panels = with_reading(30_000)
  expect panels.reply_to(plan("p", services(), CallOptions { buffer_percent: 5 })).answer
    is :plan(Plan {
      minutes: 230,
      lowest_percent: 14,
      arrive_percent: 15,
      stops: [Stop { leave_percent: 67, .. }],
      ..,
    })

  options = CallOptions { extra_wh_per_km: 30, buffer_percent: 5 }
  expect panels.reply_to(plan("p", services(), options)).answer
    is :impossible(Impossible { stretch: 0, short_wh: 1_641, .. })
}

test "a buffer gives way on a long gap, and the rest of the trip keeps it" {
  route = [road(50), road(100, charger_kw: 150), road(340, charger_kw: 50), road(100, 0, 150)]
  (buffer, leaves, minutes, lowest, arrive) = each(
    (0, [80, 97, 36], 438, 10, 10),
    (5, [80, 100, 41], 442, 13, 15),
    (100, [100, 100, 100], 496, 13, 74),
  )

  var panels = with_reading(30_000)
  found = panels.reply_to(plan("p", route, CallOptions { buffer_percent: buffer })).plan()
  expect leave_percents(found) == leaves and found.minutes == minutes
  expect (found.lowest_percent, found.arrive_percent) == (lowest, arrive)
}

fn over_the_summit() -> List<Stretch> {
  [
    Stretch { ..road(150), speed_kmh: 120 },
    Stretch { ..road(30, 1_500, 150), name: "Valley", speed_kmh: 70 },
    Stretch { ..road(40, -1_500), name: "Summit", speed_kmh: 70 },
  ]
}

test "both halves of a comparison keep the buffer, at the summit too" {
  var panels = with_reading(42_000)
  buffer = CallOptions { buffer_percent: 5 }
  calm = panels.reply_to(slower("eco", over_the_summit(), 90, buffer)).comparison()
  expect calm.usual is :plan(usual) and usual.minutes == 145 and leave_percents(usual) == [36]
  expect calm.slower is :plan(Plan { minutes: 160, stops: [], .. })

  options = CallOptions { buffer_percent: 5, extra_wh_per_km: 10 }
  windy = panels.reply_to(slower("eco", over_the_summit(), 90, options)).comparison()
  expect windy.usual is :plan(fast) and fast.minutes == 146 and leave_percents(fast) == [37]
  expect windy.slower is :plan(slow) and slow.minutes == 167 and leave_percents(slow) == [37]
  expect windy.extra_minutes == 21 and windy.saved_wh == 8_542

  outcome = each(calm.usual, calm.slower, windy.usual, windy.slower)
  expect outcome is :plan(Plan { lowest_percent: 15, arrive_percent: 19, .. })
}

// A full battery crosses this with 13% at 100 km/h, and with 31% at 80.
test "each half of a comparison gives way by itself" {
  var panels = with_reading(30_000)
  options = CallOptions { buffer_percent: 10 }
  expect panels.reply_to(slower("eco", [road(340, charger_kw: 150)], 80, options)).comparison()
    is Comparison {
      usual: :plan(Plan { arrive_percent: 13, .. }),
      slower: :plan(Plan { arrive_percent: 20, .. }),
      ..,
    }
}

test "a buffer is from 0 to 100 percent, and a range has none" {
  var panels = with_reading(30_000)
  options = CallOptions { buffer_percent: each(-1, 101) }
  line = each(plan("p", services(), options), slower("s", services(), 90, options))
  expect panels.refusal(line) == "bad_request"
  expect panels.refusal(with_field(range("r"), `"buffer_percent":0`)) == "bad_request"
}

test "a call can only learn if it follows" {
  var panels = with_reading(30_000)
  (follows, learn) =
    each((none, `"learn":true`), (some(false), `"learn":true`), (some(true), `"learn":1`))
  options = CallOptions { follow: follows }
  line = each(plan("p", services(), options), slower("s", services(), 90, options))
  expect panels.refusal(with_field(line, learn)) == "bad_request"
  expect panels.refusal(with_field(range("r"), `"learn":false`)) == "bad_request"
  expect panels.reply_to(plan("p", services(), CallOptions { learn: false })).answer is :plan(_)
}

fn figures(replies: [Told]) -> List<Int?> { replies.map(told => told.figure) }

test "a learning call measures its own extra, which changes no other call or range" {
  var panels = with_reading(40_000)
  _ = panels.ask(plan("learner", services(), learns))
  first = panels.replies_to(follow("other", services()))
  expect figures(first) == [0, none] and first[0].plan().minutes == 222
  at_10_km = panels.replies_to(reading("b", 38_150, 10_000))
  expect figures(at_10_km) == [0, none] and at_10_km[0].plan().minutes == 217

  // A new figure means planning again, so the other call is answered first.
  at_20_km = panels.replies_to(reading("b", 36_300, 20_000))
  expect figures(at_20_km) == [none, 32]
  (other, learned) = (at_20_km[0].plan(), at_20_km[1].plan())
  expect (learned.minutes, learned.used_wh) == (219, 59_248) and leave_percents(learned) == [72]
  expect other.minutes == 211 and leave_percents(other) == [62]
  expect panels.ask(range("r"))
    == `{"type":"range","id":"r","open":false,"reading":3,"meters":197847}`

  at_40_km = panels.replies_to(reading("b", 33_500, 40_000))
  expect figures(at_40_km) == [none, 0] and at_40_km[1].plan().minutes == 199
}

test "a step with a charger and refused readings teach nothing, in a burst or one by one" {
  is_burst = each(false, true)
  var panels = with_reading(40_000)
  options = CallOptions { ..learns, extra_wh_per_km: 10 }
  expect panels.reply_to(plan("p", services(), options)).figure == 10
  for (battery_wh, odometer_m) in [
    (38_150, 10_000),
    (37_000, 10_000),
    (12_000, 140_000),
    (45_000, 140_200),
    (44_000, 141_000),
  ] {
    _ = panels.ask(reading("b", battery_wh, odometer_m))
    if not is_burst { expect Told(panels.finish()).figure == 10 }
  }

  expect panels.refusal(reading("b", 60_001, 146_000)) == "over_capacity"
  expect panels.refusal(reading("b", 1, 140_999)) == "stale_reading"
  told = panels.reply_to(reading("b", 42_100, 151_000))
  expect told.figure == 35 and told.plan() is Plan { used_wh: 35_561, stops: [], .. }
}

test "a full battery loses nothing on a descent, and a figure can make a trip impossible" {
  var panels = with_reading(60_000)
  expect panels.reply_to(
    plan("p", [Stretch { ..road(10, -1_000), speed_kmh: 60 }, road(100)], learns)
  ).figure == 0
  expect panels.reply_to(reading("b", 60_000, 10_000)).figure == 0
  told = panels.reply_to(reading("b", 58_000, 20_000))
  expect told.figure == 24 and told.plan() is Plan { used_wh: 15_944, .. }

  _ = panels.ask(reading("b", 30_000, 40_000))
  expect panels.finish().trim()
    == `{"type":"impossible","id":"p","open":true,"reading":4,"extra_wh_per_km":1000,`
      + `"stretch":1,"short_wh":56721}`
  expect not panels.ask(range("p")).contains("extra_wh_per_km")
  expect panels.reply_to(reading("b", 0, 110_000)) == Told { answer: :arrived, figure: none }
}

test "a learning comparison has one figure, at its top level, for both halves" {
  var panels = with_reading(40_000)
  options = CallOptions { ..learns, buffer_percent: 5 }
  expect panels.reply_to(slower("eco", services(), 90, options)).figure == 0
  _ = panels.ask(reading("b", 36_300, 20_000))
  line = panels.finish()
  expect line.count("extra_wh_per_km") == 1 and json.parse(line).at("extra_wh_per_km").int() == 32

  both = Told(line).comparison()
  expect both.usual is :plan(fast) and fast.minutes == 222 and leave_percents(fast) == [77]
  expect both.slower is :plan(slow) and slow.minutes == 239 and leave_percents(slow) == [72]
  expect both.extra_minutes == 17 and both.saved_wh == 5_452
}

test "learning begins at the latest reading when the call opens, wherever its route began" {
  var panels = with_reading(60_000, 500_000)
  _ = panels.ask(reading("b", 40_000, 530_000))
  options = CallOptions { ..learns, start_odometer_m: 500_000 }
  _ = panels.ask(plan("p", [road(30, 900), road(100)], options))
  expect panels.reply_to(reading("b", 36_300, 550_000)).figure == 32
}

// The figure goes 22, 47, 22 and so on. The chargers are all beyond the readings.
test "a figure that keeps changing doesn't set an answer back, and the latest has the last word" {
  var panels = with_reading(60_000), battery_wh = 60_000
  _ = panels.ask(plan("p", [road(300)] + motorway(40), learns))

  // An answer takes six turns: one for each charger, one for the road before them, and its own.
  for n in 1..=6 {
    battery_wh -= if n % 2 == 1 { 3_500 } else { 4_000 }
    _ = panels.ask(reading("b", battery_wh, n * 20_000))
    reply = panels.dashboard.work()
    expect reply?.extra_wh_per_km == if n == 6 { 22 } else { none }
    expect reply?.reading == if n == 6 { 7 } else { none }
  }

  expect Told(panels.finish()).figure == 47
}

fn learns_from(extra_wh_per_km: Int) -> CallOptions { CallOptions { ..learns, extra_wh_per_km } }

// A learning plan's figure, and what its stops charge to.
fn Told.figure_and_stops(self) -> (Int, List<Int>) {
  (@figure else panic("there's no figure"), leave_percents(@plan()))
}

test "a car learns its extra though its readings come faster than its odometer ticks" {
  (options, tick_m) = each((learns_from(47), 100), (learns, 100), (learns_from(47), 1_000))
  var panels = following(40_000, plan("p", services(), options))
  for n in 1..1_200 {
    expect panels.reply_to(reading("b", 40_000 - 5 * n, 25 * n / tick_m * tick_m))
      is Told { answer: :plan(_), figure: some(_) }
  }

  expect panels.reply_to(reading("b", 34_000, 30_000)).figure_and_stops() == (47, [77])
}

test "energy that's used while parked raises the figure" {
  var panels = following(40_000, plan("p", services(), learns))
  expect panels.reply_to(reading("b", 38_150, 10_000)).figure_and_stops() is (0, _)
  expect panels.reply_to(reading("b", 37_150, 10_000)).figure_and_stops() is (0, _)
  expect panels.reply_to(reading("b", 35_300, 20_000)).figure_and_stops() == (82, [89])
}

fn plan_or_slower(compares: Bool, route: [Stretch], options: CallOptions) -> Text {
  if compares { slower("p", route, 90, options) } else { plan("p", route, options) }
}

type Used = Int where 0 <= it <= 400
type Tick = Int where 0 <= it <= 2_000
type Moves = List<(Used, Tick?)> where it.size <= 40

// This knows nothing of steps. It compares all that the battery lost with what the road takes.
test "all the energy that a car uses goes into its figure, wherever its readings fall" (
  moves: Moves,
  compares: Bool,
) {
  line = plan_or_slower(compares, [road(100)], learns)
  var panels = following(60_000, line, if compares { "comparison" } else { "plan" })
  var battery_wh = 60_000, odometer_m = 0
  for (used_wh, tick_m) in moves {
    battery_wh -= used_wh
    odometer_m = min(odometer_m + (tick_m else 0), 19_999)
    _ = panels.ask(reading("b", battery_wh, odometer_m))
  }

  // The model says 3,062.97 Wh for the 20 km.
  battery_wh -= 3_063
  figure = ((60_000 - battery_wh) * 100 - 306_297).ceil_div(2_000)
  expect panels.reply_to(reading("b", battery_wh, 20_000)).figure == figure
}

fn after_20_km() -> Panels {
  var panels = following(40_000, plan("p", services(), learns_from(47)))
  expect panels.reply_to(reading("b", 36_000, 20_000)).figure_and_stops() == (47, [77])
  panels
}

test "a top-up off the route leaves the figure alone, and the next step counts" {
  var panels = after_20_km()
  expect panels.reply_to(reading("b", 40_000, 40_000)).figure_and_stops() is (47, [77])
  expect panels.reply_to(reading("b", 36_300, 60_000)).figure_and_stops() == (32, [72])
}

test "a top-up is a rise of more than 1 percent" {
  (battery_wh, figure) = each((36_601, 47), (36_600, 0))
  var panels = after_20_km()
  expect panels.reply_to(reading("b", battery_wh, 40_000)).figure_and_stops().0 == figure
}

test "a top-up while the odometer stands leaves its whole step out" {
  var panels = after_20_km()
  expect panels.reply_to(reading("b", 40_000, 20_000)).figure_and_stops() is (47, _)
  expect panels.reply_to(reading("b", 32_000, 60_000)).figure_and_stops() is (47, _)
}

// The model predicts 53,778.3 Wh at the bottom.
test "a descent's gain is a top-up only if it's over 1 percent more than the model's" {
  (battery_wh, figure) = each((53_000, 39), (54_378, 0), (54_379, 47))
  route = [Stretch { ..road(20, -1_500), speed_kmh: 60 }, road(100)]
  var panels = following(50_000, plan("p", route, learns_from(47)))
  expect panels.reply_to(reading("b", battery_wh, 20_000)).figure_and_stops().0 == figure
}

type TopUp = Int where 601 <= it <= 5_000
type Hop = Int where 1 <= it <= 9

// A top-up is seen while the car is parked, or only once it has driven on.
type Errand = drive(Hop) | top_up(TopUp) | top_up_and_drive(TopUp, Hop)
type Errands = List<Errand> where it.size <= 30

// The car always uses 200 Wh/km, which is 46.85 more than the model says.
test "no top-up that shows changes what a car learns" (errands: Errands) {
  var battery_wh = 54_000, odometer_m = 0
  var panels = following(battery_wh, plan("p", [road(1_000)], learns_from(47)), "impossible")
  for errand in errands {
    (added_wh, km) = match errand {
      :drive(km) => (0, km)
      :top_up(wh) => (wh, 0)
      :top_up_and_drive(wh, km) => (wh + 200 * km, km)
    }

    if battery_wh + added_wh > 60_000 { continue }
    battery_wh += added_wh - 200 * km
    odometer_m += km * 1000
    expect panels.reply_to(reading("b", battery_wh, odometer_m)).figure == 47
  }
}

fn fast_road() -> List<Stretch> {
  [road(60), road(240, charger_kw: 150)].map(stretch => Stretch { ..stretch, speed_kmh: 120 })
}

// What the stops of a comparison's slower plan charge to.
fn Told.slower_stops(self) -> List<Int> {
  :plan(slowed) = @comparison().slower else panic("there's no slower plan")
  leave_percents(slowed)
}

fn comparing_fast_road() -> Panels {
  following(30_000, slower("eco", fast_road(), 90, learns_from(47)), "comparison")
}

test "a comparison keeps its figure for a driver who takes its advice" {
  var panels = comparing_fast_road()
  usual: Outcome = :impossible(Impossible { stretch: 1, name: none, short_wh: 3_614 })
  for (battery_wh, odometer_m) in [(26_340, 20_000), (22_680, 40_000), (19_020, 60_000)] {
    told = panels.reply_to(reading("b", battery_wh, odometer_m))
    expect told.figure == 47 and told.comparison().usual == usual and told.slower_stops() == [84]
  }
}

test "a comparison's figure may rise, and then stays" {
  var panels = comparing_fast_road()
  for (battery_wh, odometer_m) in [(24_800, 20_000), (21_140, 40_000)] {
    told = panels.reply_to(reading("b", battery_wh, odometer_m))
    expect told.figure == 67 and told.slower_stops() == [92]
  }
}

test "a comparison counts afresh after a lower result" {
  var panels = comparing_fast_road()
  for (battery_wh, odometer_m, figure) in [(26_340, 20_000, 47), (21_140, 40_000, 67)] {
    told = panels.reply_to(reading("b", battery_wh, odometer_m))
    expect told.figure == figure and told.comparison().slower is :plan(_)
  }
}

test "a plan's figure may fall" {
  var panels = following(30_000, plan("p", fast_road(), learns_from(47)), "impossible")
  expect panels.reply_to(reading("b", 26_340, 20_000)).figure_and_stops() is (0, _)
}

fn fast_then_slow() -> List<Stretch> {
  [
    road(100),
    Stretch { ..road(200, charger_kw: 150), name: "Fast" },
    Stretch { ..road(100, charger_kw: 22), name: "Slow" },
  ]
}

fn limit(percent: Int) -> CallOptions { CallOptions { max_charge_percent: percent } }

// A plan's minutes, and the percents that each of its stops goes from and to.
fn Plan.summary(self) -> Text {
  stops = @stops.map(stop => ", {stop.name else "?"} {stop.arrive_percent}-{stop.leave_percent}")
  "{@minutes} min{stops.join("")}"
}

test "a plan keeps a charge limit, though it takes another stop" {
  var panels = with_reading(30_000)
  expect panels.reply_to(plan("p", fast_then_slow())).plan().summary() == "280 min, Fast 24-87"

  limited = panels.reply_to(plan("p", fast_then_slow(), limit(80))).plan()
  expect limited.summary() == "288 min, Fast 24-80, Slow 28-36"
  expect limited.used_wh == 61_260 and limited.stops.map(stop => stop.minutes) == [31, 17]
}

test "a limit that the quickest plan keeps changes nothing, and one percent less does" {
  var panels = with_reading(30_000)
  unlimited = panels.reply_to(plan("p", fast_then_slow())).answer
  expect panels.reply_to(plan("p", fast_then_slow(), limit(each(100, 87)))).answer == unlimited
  expect panels.reply_to(plan("p", fast_then_slow(), limit(86))).plan().summary()
    == "285 min, Fast 24-86, Slow 34-36"
}

test "a limit is from 50 to 100 percent, and no other request has one" {
  var panels = with_reading(30_000)
  options = limit(each(49, 101))
  line = each(plan("p", services(), options), slower("s", services(), 90, options))
  expect panels.refusal(line) == "bad_request"

  other = each(range("r"), reading("b", 1), car_request("c"), cancel("x", "p"))
  expect panels.refusal(with_field(other, `"max_charge_percent":80`)) == "bad_request"
}

test "both halves of a comparison have the limit" {
  var panels = with_reading(30_000)
  high = panels.reply_to(slower("eco", fast_then_slow(), 90, limit(80))).comparison()
  expect high.usual is :plan(usual)
    and panels.reply_to(plan("p", fast_then_slow(), limit(80))).answer == :plan(usual)
  expect high.slower is :plan(slowed) and slowed.summary() == "296 min, Fast 27-79"
  expect high.extra_minutes == 8

  low = panels.reply_to(slower("eco", fast_then_slow(), 90, limit(70))).comparison()
  expect low.usual is :plan(fast) and fast.minutes == 298 and leave_percents(fast) == [70, 36]
  expect low.slower is :plan(slow) and slow.minutes == 310 and leave_percents(slow) == [70, 33]
  expect low.saved_wh == 6_815
}

test "a plan keeps a limit along with a buffer and an extra" {
  var panels = with_reading(30_000)
  options = CallOptions { buffer_percent: 5, extra_wh_per_km: 10 }
  expect panels.reply_to(plan("p", fast_then_slow(), options)).plan().summary()
    == "292 min, Fast 22-97"

  with_limit = CallOptions { ..options, max_charge_percent: 80 }
  limited = panels.reply_to(plan("p", fast_then_slow(), with_limit)).plan()
  expect limited.summary() == "305 min, Fast 22-80, Slow 25-43"
  expect (limited.lowest_percent, limited.arrive_percent) == (15, 15)
}

test "a plan uses all that a reading and a descent leave above the limit" {
  var panels = with_reading(54_000)
  route = [Stretch { ..road(20, -1_500), speed_kmh: 60 }, road(250, charger_kw: 150)]
  expect panels.reply_to(plan("p", route, each(CallOptions {}, limit(50)))).answer
    is :plan(Plan { minutes: 170, used_wh: 34_509, arrive_percent: 32, stops: [], .. })
}

test "a followed call keeps its limit, which changes no other call or range" {
  var panels = with_reading(30_000)
  gauge = panels.ask(range("r"))
  options = CallOptions { follow: true, max_charge_percent: 80 }
  _ = panels.ask(plan("limited", fast_then_slow(), options))
  _ = panels.ask(follow("other", fast_then_slow()))
  expect panels.ask(range("r")) == gauge
  expect outline(panels.finish()) == ["limited plan 1 open", "other plan 1 open"]

  low = panels.replies_to(reading("b", 14_000, 100_000))
  expect low.map(told => told.plan().summary())
    == ["228 min, Fast 23-80, Slow 28-36", "220 min, Fast 23-87"]
  expect low[0].plan().stops[0].in_meters == 0

  high = panels.replies_to(reading("b", 51_000, 100_000))
  expect high.map(told => told.plan().summary()) == ["189 min, Slow 33-36", "188 min, Fast 85-87"]
}

test "a learning call keeps its limit with each figure" {
  var panels = with_reading(60_000)
  options = CallOptions { ..learns, max_charge_percent: 80 }
  first = panels.reply_to(plan("p", fast_then_slow(), options))
  expect first.figure == 0 and first.plan().summary() == "265 min, Fast 74-80, Slow 28-36"
  next = panels.reply_to(reading("b", 56_300, 20_000))
  expect next.figure == 32 and next.plan().summary() == "282 min, Fast 69-80, Slow 18-41"
}

// The 340 km take 86.8% of the battery.
test "a limit gives way on a gap that needs more, and the rest of the trip keeps it" {
  route = [road(50), road(100, charger_kw: 150), road(340, charger_kw: 50), road(100, 0, 150)]
  (buffer, leaves) = each((0, [70, 97, 36]), (2, [70, 99, 38]), (5, [70, 100, 41]))

  var panels = with_reading(30_000)
  options = CallOptions { max_charge_percent: 70, buffer_percent: buffer }
  expect panels.reply_to(plan("p", route, options)).answer is :plan(found)
    and leave_percents(found) == leaves
}

test "a limit gives way to the buffer, even where the reserve alone would allow it" {
  (buffer, leave) = each((0, 74), (6, 80), (7, 81))
  var panels = with_reading(30_000)
  options = CallOptions { max_charge_percent: 80, buffer_percent: buffer }
  expect panels.reply_to(plan("p", [road(250, charger_kw: 150)], options)).answer is :plan(found)
    and leave_percents(found) == [leave]
}

test "a limit has no part in which stretch is impossible, or by how much" {
  var panels = with_reading(30_000)
  route = [road(340, charger_kw: 150), road(400, charger_kw: 150)]
  expect panels.reply_to(plan("p", route, each(CallOptions {}, limit(50)))).answer
    == :impossible(Impossible { stretch: 1, name: none, short_wh: 7_260 })
}

// From the second charger, it takes 86.6% to finish. The descent before it gives back 5.3%.
test "whether a followed call has to go over its limit depends on the latest reading" {
  route = [road(20, -1_500, 22), road(300, charger_kw: 150)]
  var panels = with_reading(30_000)
  _ = panels.ask(plan("p", route, CallOptions { follow: true, max_charge_percent: 85 }))
  expect panels.reply_to(reading("b", 30_000, 0)).answer is :plan(early)
    and leave_percents(early) == [82]
  expect panels.reply_to(reading("b", 30_000, 1_000)).answer is :plan(late)
    and leave_percents(late) == [87]
  expect panels.reply_to(reading("b", 52_000, 20_000)).answer is :plan(Plan { stops: [], .. })
}

type Panel = nav | eco | gauge
type Level = Int where 0 <= it <= 61_000
type Km = Int where 0 <= it <= 40
type Action = ask(Panel, follows: Bool) | ask_range(Panel) | stop(Panel) | drive(Level, Km) | turn

fn hilly() -> List<Stretch> { [road(30, 900, 50), road(30, -900), road(40, 0, 150)] }

// What a dashboard that had only this reading would say, apart from the envelope.
fn fresh_answer(start_m: Int, battery_wh: Int, odometer_m: Int) -> Answer {
  var fresh = with_reading(battery_wh, odometer_m)
  fresh.reply_to(plan("p", hilly(), CallOptions { start_odometer_m: start_m })).answer
}

data Awaited { start_m: Int, follows: Bool, answered: Int = 0 }

test "however the panels take turns, each gets its own answers, for the latest reading" (
  actions: List<Action>,
) {
  var panels = with_reading(20_000), awaited = Map<Text, Awaited>()
  var battery_wh = 20_000, odometer_m = 0, readings = 1

  // Three calls with two chargers each need twelve turns at most.
  for action in actions + List.filled(12, Action.turn) {
    match action {
      :ask(panel, follows) => {
        replies = outline(panels.ask(plan(panel.name, hilly(), CallOptions { follow: follows })))
        expect replies
          == if awaited.has(panel.name) { ["{panel.name} id_in_use {readings} open"] } else { [] }
        _ = awaited.get_or_insert(panel.name, Awaited { start_m: odometer_m, follows })
      }
      :ask_range(panel) => {
        expect outline(panels.ask(range("{panel.name}?"))) == ["{panel.name}? range {readings}"]
      }
      :stop(panel) => {
        replies = outline(panels.ask(cancel("x", panel.name)))
        expect replies
          == if awaited.swap_remove(panel.name) is none {
            ["x no_such_call {readings}"]
          } else {
            ["{panel.name} canceled {readings}", "x ok {readings}"]
          }
      }
      :drive(level, km) => {
        _ = panels.ask(reading("b", level, odometer_m + km * 1000))
        if level > 60_000 { continue }
        battery_wh = level
        odometer_m += km * 1000
        readings += 1
      }
      :turn => {
        reply = panels.dashboard.work() else continue
        some(:valid(id)) = reply.id else panic("a call's reply has its id")
        edit call = awaited.get(id) else panic("nobody is waiting for this reply")
        expect reply.reading == readings and call.answered < readings
        expect reply.answer.value == fresh_answer(call.start_m, battery_wh, odometer_m)
        expect reply.open == (call.follows and odometer_m - call.start_m < 100_000)
        call.answered = readings
        if not reply.open { awaited.swap_remove(id) }
      }
    }
  }

  expect not panels.dashboard.has_work()
  expect awaited.all((_, call) => call.follows and call.answered == readings)
}

type Loss = Int where 2_900 <= it <= 4_400
type Event = drive(Loss) | stand | turn

// Each drive is a level 20 km, for which the model says 3,062.97 Wh, and so gives a new figure.
test "however readings and turns mix, a learning call's answers are true, and end up the latest" (
  events: List<Event>,
  compares: Bool,
) {
  route = [road(1_000), road(100, charger_kw: 150), road(900, charger_kw: 50)]
  car = Car { ..hatchback(), capacity_wh: 250_000 }
  options = CallOptions { buffer_percent: 5, start_odometer_m: 0 }
  var battery_wh = 250_000, odometer_m = 0
  var panels = with_reading(battery_wh, odometer_m, car)
  learning = CallOptions { ..options, follow: true, learn: true }
  _ = panels.ask(plan_or_slower(compares, route, learning))

  // A comparison takes seven turns, and the one that's under way may need another after it.
  var figure = 0, began_with = 0, turns = 0, last_used: Int? = none
  for event in events + List.filled(14, Event.turn) {
    match event {
      :drive(loss) => if odometer_m < 900_000 {
        battery_wh -= loss
        odometer_m += 20_000
        figure = max((loss * 100 - 306_297).ceil_div(2_000), if compares { figure } else { 0 })
        _ = panels.ask(reading("b", battery_wh, odometer_m))
      }
      :stand => _ = panels.ask(reading("b", battery_wh, odometer_m))
      :turn => if panels.dashboard.has_work() {
        if turns == 0 { began_with = figure }
        turns += 1
        expect turns <= 7
        reply = panels.dashboard.work() else continue
        turns = 0
        last_used = reply.extra_wh_per_km
        expect last_used == began_with and panels.dashboard.has_work() == (began_with != figure)

        // It's what a panel would get that passed the figure on.
        var fresh = with_reading(battery_wh, odometer_m, car)
        passed_on = CallOptions { ..options, extra_wh_per_km: began_with }
        expect reply.answer.value
          == fresh.reply_to(plan_or_slower(compares, route, passed_on)).answer
      }
    }
  }

  expect not panels.dashboard.has_work() and last_used == figure
}

fn expect_answers(
  car: Car,
  route: [Stretch],
  battery_wh: Int,
  extra_wh_per_km: Extra,
  buffer_percent: Percent,
  max_charge_percent: ChargeLimit,
) {
  var panels = with_reading(battery_wh, car: car)
  expect outline(panels.ask(range("r", route, extra_wh_per_km))) == ["r range 1"]
  options = CallOptions { extra_wh_per_km, buffer_percent, max_charge_percent }
  _ = panels.ask(slower("eco", route, 1, options))
  expect outline(panels.finish())
    == [if route.is_empty() { "eco arrived 1" } else { "eco comparison 1" }]
}

test "any car on any route gets its answers" (
  car: Car,
  route: Route,
  percent: Percent,
  extra: Extra,
  buffer: Percent,
  max_charge: ChargeLimit,
) {
  expect_answers(
    car,
    route,
    car.capacity_wh * percent / 100,
    each(0, extra),
    each(0, buffer),
    each(100, max_charge),
  )
}

test "cars and roads at the ends of their ranges get their answers" {
  (mass_kg, drag_area_cm2, rolling_n_per_t, drive_percent, accessories_w) =
    each((1, 0, 1, 100, 0), (100_000, 200_000, 1_000, 1, 100_000))
  capacity_wh = each(1, 2_000_000)
  car = Car {
    capacity_wh,
    mass_kg,
    drag_area_cm2,
    rolling_n_per_t,
    drive_percent,
    regen_percent: 100,
    accessories_w,
    curve: [Band { up_to_percent: 100, kw: 1 }],
  }

  (meters, rise_m) = each((1, 1), (10_000, -10_000), (1_000_000, 10_000))
  stretch = Stretch { meters, rise_m, speed_kmh: each(1, 400) }
  route = [Stretch { ..stretch, charger_kw: 1 }] + List.filled(200, stretch)
  expect_answers(car, route, 0, each(0, 1_000), each(0, 100), each(50, 100))
}

// Each stretch takes 1,538 kWh, so the stops come to 35 years, and `forever` is only 31.
test "a trip is planned however long its charging takes" {
  stretch = Stretch { meters: 1_000_000, speed_kmh: 400, charger_kw: 1 }
  var panels = with_reading(0, car: Car { ..hatchback(), capacity_wh: 2_000_000 })
  _ = panels.ask(plan("p", List.filled(200, stretch)))
  expect outline(panels.finish()) == ["p plan 1"]
}
