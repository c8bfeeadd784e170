// The most that a driver wants a stop to charge to.
import ../panels { leave_percents, with_reading }
import ../plans { Impossible, Plan }
import ../routes { Stretch }
import ../samples {
  CallOptions, cancel, car_request, follow, learns, outline, plan, range, reading, road, services,
  slower, with_field,
}

fn fast_then_slow() -> List<Stretch> {
  [
    road(100),
    Stretch { ..road(200, charger_kw: 150), name: "Fast" },
    Stretch { ..road(100, charger_kw: 22), name: "Slow" },
  ]
}

fn limit(percent: Int) -> CallOptions { CallOptions { max_charge_percent: percent } }

// A plan's minutes, and the percents that each of its stops goes from and to.
fn Plan.summary(self) -> Text {
  stops = @stops.map(stop => ", {stop.name else "?"} {stop.arrive_percent}-{stop.leave_percent}")
  "{@minutes} min{stops.join("")}"
}

test "a plan keeps a charge limit, though it takes another stop" {
  var panels = with_reading(30_000)
  expect panels.reply_to(plan("p", fast_then_slow())).plan().summary() == "280 min, Fast 24-87"

  limited = panels.reply_to(plan("p", fast_then_slow(), limit(80))).plan()
  expect limited.summary() == "288 min, Fast 24-80, Slow 28-36"
  expect limited.used_wh == 61_260 and limited.stops.map(stop => stop.minutes) == [31, 17]
}

test "a limit that the quickest plan keeps changes nothing, and one percent less does" {
  var panels = with_reading(30_000)
  unlimited = panels.reply_to(plan("p", fast_then_slow())).answer
  expect panels.reply_to(plan("p", fast_then_slow(), limit(each(100, 87)))).answer == unlimited
  expect panels.reply_to(plan("p", fast_then_slow(), limit(86))).plan().summary()
    == "285 min, Fast 24-86, Slow 34-36"
}

test "a limit is from 50 to 100 percent, and no other request has one" {
  var panels = with_reading(30_000)
  options = limit(each(49, 101))
  line = each(plan("p", services(), options), slower("s", services(), 90, options))
  expect panels.refusal(line) == "bad_request"

  other = each(range("r"), reading("b", 1), car_request("c"), cancel("x", "p"))
  expect panels.refusal(with_field(other, `"max_charge_percent":80`)) == "bad_request"
}

test "both halves of a comparison have the limit" {
  var panels = with_reading(30_000)
  high = panels.reply_to(slower("eco", fast_then_slow(), 90, limit(80))).comparison()
  expect high.usual is :plan(usual)
    and panels.reply_to(plan("p", fast_then_slow(), limit(80))).answer == :plan(usual)
  expect high.slower is :plan(slowed) and slowed.summary() == "296 min, Fast 27-79"
  expect high.extra_minutes == 8

  low = panels.reply_to(slower("eco", fast_then_slow(), 90, limit(70))).comparison()
  expect low.usual is :plan(fast) and fast.minutes == 298 and leave_percents(fast) == [70, 36]
  expect low.slower is :plan(slow) and slow.minutes == 310 and leave_percents(slow) == [70, 33]
  expect low.saved_wh == 6_815
}

test "a plan keeps a limit along with a buffer and an extra" {
  var panels = with_reading(30_000)
  options = CallOptions { buffer_percent: 5, extra_wh_per_km: 10 }
  expect panels.reply_to(plan("p", fast_then_slow(), options)).plan().summary()
    == "292 min, Fast 22-97"

  with_limit = CallOptions { ..options, max_charge_percent: 80 }
  limited = panels.reply_to(plan("p", fast_then_slow(), with_limit)).plan()
  expect limited.summary() == "305 min, Fast 22-80, Slow 25-43"
  expect (limited.lowest_percent, limited.arrive_percent) == (15, 15)
}

test "a plan uses all that a reading and a descent leave above the limit" {
  var panels = with_reading(54_000)
  route = [Stretch { ..road(20, -1_500), speed_kmh: 60 }, road(250, charger_kw: 150)]
  expect panels.reply_to(plan("p", route, each(CallOptions {}, limit(50)))).answer
    is :plan(Plan { minutes: 170, used_wh: 34_509, arrive_percent: 32, stops: [], .. })
}

test "a followed call keeps its limit, which changes no other call or range" {
  var panels = with_reading(30_000)
  gauge = panels.ask(range("r"))
  options = CallOptions { follow: true, max_charge_percent: 80 }
  _ = panels.ask(plan("limited", fast_then_slow(), options))
  _ = panels.ask(follow("other", fast_then_slow()))
  expect panels.ask(range("r")) == gauge
  expect outline(panels.finish()) == ["limited plan 1 open", "other plan 1 open"]

  low = panels.replies_to(reading("b", 14_000, 100_000))
  expect low.map(told => told.plan().summary())
    == ["228 min, Fast 23-80, Slow 28-36", "220 min, Fast 23-87"]
  expect low[0].plan().stops[0].in_meters == 0

  high = panels.replies_to(reading("b", 51_000, 100_000))
  expect high.map(told => told.plan().summary()) == ["189 min, Slow 33-36", "188 min, Fast 85-87"]
}

test "a learning call keeps its limit with each figure" {
  var panels = with_reading(60_000)
  options = CallOptions { ..learns, max_charge_percent: 80 }
  first = panels.reply_to(plan("p", fast_then_slow(), options))
  expect first.figure == 0 and first.plan().summary() == "265 min, Fast 74-80, Slow 28-36"
  next = panels.reply_to(reading("b", 56_300, 20_000))
  expect next.figure == 32 and next.plan().summary() == "282 min, Fast 69-80, Slow 18-41"
}

// The 340 km take 86.8% of the battery.
test "a limit gives way on a gap that needs more, and the rest of the trip keeps it" {
  route = [road(50), road(100, charger_kw: 150), road(340, charger_kw: 50), road(100, 0, 150)]
  (buffer, leaves) = each((0, [70, 97, 36]), (2, [70, 99, 38]), (5, [70, 100, 41]))

  var panels = with_reading(30_000)
  options = CallOptions { max_charge_percent: 70, buffer_percent: buffer }
  expect panels.reply_to(plan("p", route, options)).answer is :plan(found)
    and leave_percents(found) == leaves
}

test "a limit gives way to the buffer, even where the reserve alone would allow it" {
  (buffer, leave) = each((0, 74), (6, 80), (7, 81))
  var panels = with_reading(30_000)
  options = CallOptions { max_charge_percent: 80, buffer_percent: buffer }
  expect panels.reply_to(plan("p", [road(250, charger_kw: 150)], options)).answer is :plan(found)
    and leave_percents(found) == [leave]
}

test "a limit has no part in which stretch is impossible, or by how much" {
  var panels = with_reading(30_000)
  route = [road(340, charger_kw: 150), road(400, charger_kw: 150)]
  expect panels.reply_to(plan("p", route, each(CallOptions {}, limit(50)))).answer
    == :impossible(Impossible { stretch: 1, name: none, short_wh: 7_260 })
}

// From the second charger, it takes 86.6% to finish. The descent before it gives back 5.3%.
test "whether a followed call has to go over its limit depends on the latest reading" {
  route = [road(20, -1_500, 22), road(300, charger_kw: 150)]
  var panels = with_reading(30_000)
  _ = panels.ask(plan("p", route, CallOptions { follow: true, max_charge_percent: 85 }))
  expect panels.reply_to(reading("b", 30_000, 0)).answer is :plan(early)
    and leave_percents(early) == [82]
  expect panels.reply_to(reading("b", 30_000, 1_000)).answer is :plan(late)
    and leave_percents(late) == [87]
  expect panels.reply_to(reading("b", 52_000, 20_000)).answer is :plan(Plan { stops: [], .. })
}
