// The extra that a learning call measures from the readings, which is called its figure.
import json
import ../cars { Car }
import ../panels { Panels, Told, following, leave_percents, with_reading }
import ../plans { Impossible, Outcome, Plan }
import ../routes { Stretch }
import ../samples {
  CallOptions, cancel, outline, follow, hatchback, learns, motorway, plan, range, reading, road,
  services, slower, with_field,
}

fn learns_from(extra_wh_per_km: Int) -> CallOptions { CallOptions { ..learns, extra_wh_per_km } }

fn plan_or_slower(compares: Bool, route: [Stretch], options: CallOptions) -> Text {
  if compares { slower("p", route, 90, options) } else { plan("p", route, options) }
}

fn fast_road() -> List<Stretch> {
  [road(60), road(240, charger_kw: 150)].map(stretch => Stretch { ..stretch, speed_kmh: 120 })
}

fn after_20_km() -> Panels {
  var panels = following(40_000, plan("p", services(), learns_from(47)))
  expect panels.reply_to(reading("b", 36_000, 20_000)).figure_and_stops() == (47, [77])
  panels
}

fn comparing_fast_road() -> Panels {
  following(30_000, slower("eco", fast_road(), 90, learns_from(47)), "comparison")
}

fn figures(replies: [Told]) -> List<Int?> { replies.map(told => told.figure) }

// A learning plan's figure, and what its stops charge to.
fn Told.figure_and_stops(self) -> (Int, List<Int>) {
  (@figure else panic("there's no figure"), leave_percents(@plan()))
}

// What the stops of a comparison's slower plan charge to.
fn Told.slower_stops(self) -> List<Int> {
  :plan(slowed) = @comparison().slower else panic("there's no slower plan")
  leave_percents(slowed)
}

test "a call can only learn if it follows" {
  var panels = with_reading(30_000)
  (follows, learn) =
    each((none, `"learn":true`), (some(false), `"learn":true`), (some(true), `"learn":1`))
  options = CallOptions { follow: follows }
  line = each(plan("p", services(), options), slower("s", services(), 90, options))
  expect panels.refusal(with_field(line, learn)) == "bad_request"
  expect panels.refusal(with_field(range("r"), `"learn":false`)) == "bad_request"
  expect panels.reply_to(plan("p", services(), CallOptions { learn: false })).answer is :plan(_)
}

test "a learning call measures its own extra, which changes no other call or range" {
  var panels = with_reading(40_000)
  _ = panels.ask(plan("learner", services(), learns))
  first = panels.replies_to(follow("other", services()))
  expect figures(first) == [0, none] and first[0].plan().minutes == 222
  at_10_km = panels.replies_to(reading("b", 38_150, 10_000))
  expect figures(at_10_km) == [0, none] and at_10_km[0].plan().minutes == 217

  // A new figure means planning again, so the other call is answered first.
  at_20_km = panels.replies_to(reading("b", 36_300, 20_000))
  expect figures(at_20_km) == [none, 32]
  (other, learned) = (at_20_km[0].plan(), at_20_km[1].plan())
  expect (learned.minutes, learned.used_wh) == (219, 59_248) and leave_percents(learned) == [72]
  expect other.minutes == 211 and leave_percents(other) == [62]
  expect panels.ask(range("r"))
    == `{"type":"range","id":"r","open":false,"reading":3,"meters":197847}`

  at_40_km = panels.replies_to(reading("b", 33_500, 40_000))
  expect figures(at_40_km) == [none, 0] and at_40_km[1].plan().minutes == 199
}

test "a step with a charger and refused readings teach nothing, in a burst or one by one" {
  is_burst = each(false, true)
  var panels = with_reading(40_000)
  options = CallOptions { ..learns, extra_wh_per_km: 10 }
  expect panels.reply_to(plan("p", services(), options)).figure == 10
  for (battery_wh, odometer_m) in [
    (38_150, 10_000),
    (37_000, 10_000),
    (12_000, 140_000),
    (45_000, 140_200),
    (44_000, 141_000),
  ] {
    _ = panels.ask(reading("b", battery_wh, odometer_m))
    if not is_burst { expect Told(panels.finish()).figure == 10 }
  }

  expect panels.refusal(reading("b", 60_001, 146_000)) == "over_capacity"
  expect panels.refusal(reading("b", 1, 140_999)) == "stale_reading"
  told = panels.reply_to(reading("b", 42_100, 151_000))
  expect told.figure == 35 and told.plan() is Plan { used_wh: 35_561, stops: [], .. }
}

test "a full battery loses nothing on a descent, and a figure can make a trip impossible" {
  var panels = with_reading(60_000)
  expect panels.reply_to(
    plan("p", [Stretch { ..road(10, -1_000), speed_kmh: 60 }, road(100)], learns)
  ).figure == 0
  expect panels.reply_to(reading("b", 60_000, 10_000)).figure == 0
  told = panels.reply_to(reading("b", 58_000, 20_000))
  expect told.figure == 24 and told.plan() is Plan { used_wh: 15_944, .. }

  _ = panels.ask(reading("b", 30_000, 40_000))
  expect panels.finish().trim()
    == `{"type":"impossible","id":"p","open":true,"reading":4,"extra_wh_per_km":1000,`
      + `"stretch":1,"short_wh":56721}`
  expect not panels.ask(range("p")).contains("extra_wh_per_km")
  expect panels.reply_to(reading("b", 0, 110_000)) == Told { answer: :arrived, figure: none }
}

test "a learning comparison has one figure, at its top level, for both halves" {
  var panels = with_reading(40_000)
  options = CallOptions { ..learns, buffer_percent: 5 }
  expect panels.reply_to(slower("eco", services(), 90, options)).figure == 0
  _ = panels.ask(reading("b", 36_300, 20_000))
  line = panels.finish()
  expect line.count("extra_wh_per_km") == 1 and json.parse(line).at("extra_wh_per_km").int() == 32

  both = Told(line).comparison()
  expect both.usual is :plan(fast) and fast.minutes == 222 and leave_percents(fast) == [77]
  expect both.slower is :plan(slow) and slow.minutes == 239 and leave_percents(slow) == [72]
  expect both.extra_minutes == 17 and both.saved_wh == 5_452
}

test "learning begins at the latest reading when the call opens, wherever its route began" {
  var panels = with_reading(60_000, 500_000)
  _ = panels.ask(reading("b", 40_000, 530_000))
  options = CallOptions { ..learns, start_odometer_m: 500_000 }
  _ = panels.ask(plan("p", [road(30, 900), road(100)], options))
  expect panels.reply_to(reading("b", 36_300, 550_000)).figure == 32
}

// The figure goes 22, 47, 22 and so on. The chargers are all beyond the readings.
test "a figure that keeps changing doesn't set an answer back, and the latest has the last word" {
  var panels = with_reading(60_000), battery_wh = 60_000
  _ = panels.ask(plan("p", [road(300)] + motorway(40), learns))

  // An answer takes six turns: one for each charger, one for the road before them, and its own.
  for n in 1..=6 {
    battery_wh -= if n % 2 == 1 { 3_500 } else { 4_000 }
    _ = panels.ask(reading("b", battery_wh, n * 20_000))
    reply = panels.dashboard.work()
    expect reply?.extra_wh_per_km == if n == 6 { 22 } else { none }
    expect reply?.reading == if n == 6 { 7 } else { none }
  }

  expect Told(panels.finish()).figure == 47
}

test "a car learns its extra though its readings come faster than its odometer ticks" {
  (options, tick_m) = each((learns_from(47), 100), (learns, 100), (learns_from(47), 1_000))
  var panels = following(40_000, plan("p", services(), options))
  for n in 1..1_200 {
    expect panels.reply_to(reading("b", 40_000 - 5 * n, 25 * n / tick_m * tick_m))
      is Told { answer: :plan(_), figure: some(_) }
  }

  expect panels.reply_to(reading("b", 34_000, 30_000)).figure_and_stops() == (47, [77])
}

test "energy that's used while parked raises the figure" {
  var panels = following(40_000, plan("p", services(), learns))
  expect panels.reply_to(reading("b", 38_150, 10_000)).figure_and_stops() is (0, _)
  expect panels.reply_to(reading("b", 37_150, 10_000)).figure_and_stops() is (0, _)
  expect panels.reply_to(reading("b", 35_300, 20_000)).figure_and_stops() == (82, [89])
}

type Used = Int where 0 <= it <= 400
type Tick = Int where 0 <= it <= 2_000
type Moves = List<(Used, Tick?)> where it.size <= 40

// This knows nothing of steps. It compares all that the battery lost with what the road takes.
test "all the energy that a car uses goes into its figure, wherever its readings fall" (
  moves: Moves,
  compares: Bool,
) {
  line = plan_or_slower(compares, [road(100)], learns)
  var panels = following(60_000, line, if compares { "comparison" } else { "plan" })
  var battery_wh = 60_000, odometer_m = 0
  for (used_wh, tick_m) in moves {
    battery_wh -= used_wh
    odometer_m = min(odometer_m + (tick_m else 0), 19_999)
    _ = panels.ask(reading("b", battery_wh, odometer_m))
  }

  // The model says 3,062.97 Wh for the 20 km.
  battery_wh -= 3_063
  figure = ((60_000 - battery_wh) * 100 - 306_297).ceil_div(2_000)
  expect panels.reply_to(reading("b", battery_wh, 20_000)).figure == figure
}

test "a top-up off the route leaves the figure alone, and the next step counts" {
  var panels = after_20_km()
  expect panels.reply_to(reading("b", 40_000, 40_000)).figure_and_stops() is (47, [77])
  expect panels.reply_to(reading("b", 36_300, 60_000)).figure_and_stops() == (32, [72])
}

test "a top-up is a rise of more than 1 percent" {
  (battery_wh, figure) = each((36_601, 47), (36_600, 0))
  var panels = after_20_km()
  expect panels.reply_to(reading("b", battery_wh, 40_000)).figure_and_stops().0 == figure
}

test "a top-up while the odometer stands leaves its whole step out" {
  var panels = after_20_km()
  expect panels.reply_to(reading("b", 40_000, 20_000)).figure_and_stops() is (47, _)
  expect panels.reply_to(reading("b", 32_000, 60_000)).figure_and_stops() is (47, _)
}

// The model predicts 53,778.3 Wh at the bottom.
test "a descent's gain is a top-up only if it's over 1 percent more than the model's" {
  (battery_wh, figure) = each((53_000, 39), (54_378, 0), (54_379, 47))
  route = [Stretch { ..road(20, -1_500), speed_kmh: 60 }, road(100)]
  var panels = following(50_000, plan("p", route, learns_from(47)))
  expect panels.reply_to(reading("b", battery_wh, 20_000)).figure_and_stops().0 == figure
}

type TopUp = Int where 601 <= it <= 5_000
type Hop = Int where 1 <= it <= 9

// A top-up is seen while the car is parked, or only once it has driven on.
type Errand = drive(Hop) | top_up(TopUp) | top_up_and_drive(TopUp, Hop)
type Errands = List<Errand> where it.size <= 30

// The car always uses 200 Wh/km, which is 46.85 more than the model says.
test "no top-up that shows changes what a car learns" (errands: Errands) {
  var battery_wh = 54_000, odometer_m = 0
  var panels = following(battery_wh, plan("p", [road(1_000)], learns_from(47)), "impossible")
  for errand in errands {
    (added_wh, km) = match errand {
      :drive(km) => (0, km)
      :top_up(wh) => (wh, 0)
      :top_up_and_drive(wh, km) => (wh + 200 * km, km)
    }

    if battery_wh + added_wh > 60_000 { continue }
    battery_wh += added_wh - 200 * km
    odometer_m += km * 1000
    expect panels.reply_to(reading("b", battery_wh, odometer_m)).figure == 47
  }
}

test "a comparison keeps its figure for a driver who takes its advice" {
  var panels = comparing_fast_road()
  usual: Outcome = :impossible(Impossible { stretch: 1, name: none, short_wh: 3_614 })
  for (battery_wh, odometer_m) in [(26_340, 20_000), (22_680, 40_000), (19_020, 60_000)] {
    told = panels.reply_to(reading("b", battery_wh, odometer_m))
    expect told.figure == 47 and told.comparison().usual == usual and told.slower_stops() == [84]
  }
}

test "a comparison's figure may rise, and then stays" {
  var panels = comparing_fast_road()
  for (battery_wh, odometer_m) in [(24_800, 20_000), (21_140, 40_000)] {
    told = panels.reply_to(reading("b", battery_wh, odometer_m))
    expect told.figure == 67 and told.slower_stops() == [92]
  }
}

test "a comparison counts afresh after a lower result" {
  var panels = comparing_fast_road()
  for (battery_wh, odometer_m, figure) in [(26_340, 20_000, 47), (21_140, 40_000, 67)] {
    told = panels.reply_to(reading("b", battery_wh, odometer_m))
    expect told.figure == figure and told.comparison().slower is :plan(_)
  }
}

test "asking again lowers a comparison's figure" {
  var panels = following(40_000, slower("eco", services(), 90, learns_from(47)), "comparison")
  kept = panels.reply_to(reading("b", 36_300, 20_000))
  expect kept.figure == 47 and kept.slower_stops() == [72]

  expect outline(panels.ask(cancel("x", "eco"))) == ["eco canceled 2", "x ok 2"]
  options = CallOptions { ..learns, start_odometer_m: 0 }
  again = panels.reply_to(slower("eco", services(), 90, options))
  expect again.figure == 0 and again.slower_stops() == [56]
  measured = panels.reply_to(reading("b", 32_600, 40_000))
  expect measured.figure == 32 and measured.slower_stops() == [67]
}

test "a plan's figure may fall" {
  var panels = following(30_000, plan("p", fast_road(), learns_from(47)), "impossible")
  expect panels.reply_to(reading("b", 26_340, 20_000)).figure_and_stops() is (0, _)
}

type Loss = Int where 2_900 <= it <= 4_400
type Event = drive(Loss) | stand | turn

// Each drive is a level 20 km, for which the model says 3,062.97 Wh, and so gives a new figure.
test "however readings and turns mix, a learning call's answers are true, and end up the latest" (
  events: List<Event>,
  compares: Bool,
) {
  route = [road(1_000), road(100, charger_kw: 150), road(900, charger_kw: 50)]
  car = Car { ..hatchback(), capacity_wh: 250_000 }
  options = CallOptions { buffer_percent: 5, start_odometer_m: 0 }
  var battery_wh = 250_000, odometer_m = 0
  var panels = with_reading(battery_wh, odometer_m, car)
  learning = CallOptions { ..options, follow: true, learn: true }
  _ = panels.ask(plan_or_slower(compares, route, learning))

  // A comparison takes seven turns, and the one that's under way may need another after it.
  var figure = 0, began_with = 0, turns = 0, last_used: Int? = none
  for event in events + List.filled(14, Event.turn) {
    match event {
      :drive(loss) => if odometer_m < 900_000 {
        battery_wh -= loss
        odometer_m += 20_000
        figure = max((loss * 100 - 306_297).ceil_div(2_000), if compares { figure } else { 0 })
        _ = panels.ask(reading("b", battery_wh, odometer_m))
      }
      :stand => _ = panels.ask(reading("b", battery_wh, odometer_m))
      :turn => if panels.dashboard.has_work() {
        if turns == 0 { began_with = figure }
        turns += 1
        expect turns <= 7
        reply = panels.dashboard.work() else continue
        turns = 0
        last_used = reply.extra_wh_per_km
        expect last_used == began_with and panels.dashboard.has_work() == (began_with != figure)

        // It's what a panel would get that passed the figure on.
        var fresh = with_reading(battery_wh, odometer_m, car)
        passed_on = CallOptions { ..options, extra_wh_per_km: began_with }
        expect reply.answer.value
          == fresh.reply_to(plan_or_slower(compares, route, passed_on)).answer
      }
    }
  }

  expect not panels.dashboard.has_work() and last_used == figure
}
