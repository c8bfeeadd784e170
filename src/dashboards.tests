// A dashboard's car, readings and open calls. The tests in answers/ check what the answers say.
import ./panels { Panels, following, with_car, with_reading }
import ./routes { Stretch }
import ./samples {
  CallOptions, cancel, car_request, follow, hatchback, motorway, outline, plan, range, reading,
  road, services,
}

test "panels may repeat the car, but not change it" {
  var panels = with_car()
  expect panels.ask(car_request("again")) == `{"type":"ok","id":"again","open":false,"reading":0}`
  expect panels.refusal(car_request("c", Car { ..hatchback(), mass_kg: 9 })) == "different_car"
}

test "a reading needs a car" {
  var panels = Panels.new()
  expect panels.refusal(reading("b", 1)) == "no_car"
}

test "readings are numbered, and those that can't be true are refused" {
  var panels = with_car()
  expect panels.ask(reading("b", 60_000, 500)) == `{"type":"ok","id":"b","open":false,"reading":1}`
  expect panels.refusal(reading("b", 60_001, 500)) == "over_capacity"
  expect panels.refusal(reading("b", -1, 500)) == "bad_request"
  expect panels.refusal(reading("b", 100, 499)) == "stale_reading"
  expect panels.ask(reading("b", 0, 500)) == `{"type":"ok","id":"b","open":false,"reading":2}`
}

test "a reading amends a call at any point in its work, and doesn't set it back" {
  var panels = with_reading(60_000)
  expect panels.ask(plan("p", motorway(100))) == ""
  turns_before = each(0..=10)
  for _ in 0..turns_before { expect panels.dashboard.work() is none }
  _ = panels.ask(reading("b", 7_000, 30_000))
  for _ in turns_before..10 { expect panels.dashboard.work() is none }

  var fresh = with_reading(7_000)
  _ = fresh.ask(reading("b", 7_000, 30_000))
  _ = fresh.ask(plan("p", motorway(100), CallOptions { start_odometer_m: 0 }))
  expect panels.dashboard.work()?.line() == fresh.finish()
}

test "a route begins where the car is, unless it says that it began earlier" {
  var panels = with_reading(60_000, 500_000)
  _ = panels.ask(plan("p", [road(100)]))
  expect panels.finish().contains(`"minutes":60,`)
  _ = panels.ask(plan("p", [road(100)], CallOptions { start_odometer_m: 450_000 }))
  expect panels.finish().contains(`"minutes":30,`)
  expect panels.refusal(plan("p", [road(100)], CallOptions { start_odometer_m: 500_001 }))
    == "not_on_route"
}

test "a car that's at the end of the route has arrived" {
  var panels = with_reading(0, 100_000)
  _ = panels.ask(each(plan("p", []), plan("p", [road(100)], CallOptions { start_odometer_m: 0 })))
  expect outline(panels.finish()) == ["p arrived 1"]
}

test "a short call passes a long one" {
  var panels = with_reading(60_000)
  _ = panels.ask(plan("long", motorway(900)))
  _ = panels.ask(plan("short", motorway(20)))
  expect outline(panels.finish()) == ["short plan 1", "long plan 1"]
}

test "an open call's id can't be taken, and is free once it's answered" {
  var panels = with_reading(60_000)
  _ = panels.ask(plan("p", motorway(20)))
  expect outline(panels.ask(range("p"))) == ["p id_in_use 1 open"]
  expect outline(panels.ask(`{"id":"p"}`)) == ["p bad_request 1 open"]
  expect outline(panels.finish()) == ["p plan 1"]
  expect outline(panels.ask(range("p"))) == ["p range 1"]
}

test "eight calls may be open, and range questions still pass" {
  var panels = with_reading(60_000)
  for n in 0..8 { expect panels.ask(plan("p{n}", motorway(20))) == "" }
  expect panels.refusal(plan("extra", motorway(20))) == "too_many_calls"
  expect outline(panels.ask(range("r"))) == ["r range 1"]
  expect outline(panels.finish()).size == 8
}

test "a call that follows is answered again for each reading, until the car arrives" {
  var panels = with_reading(40_000)
  _ = panels.ask(follow("nav", [road(200), road(200, charger_kw: 150)]))
  expect outline(panels.finish()) == ["nav plan 1 open"]
  expect panels.finish() == ""

  // A headwind has cost more than the model said.
  _ = panels.ask(reading("b", 20_000, 100_000))
  expect outline(panels.finish()) == ["nav impossible 2 open"]

  _ = panels.ask(reading("b", 4_000, 200_000))
  _ = panels.ask(reading("b", 37_200, 200_000))
  revised = panels.finish()
  expect outline(revised) == ["nav plan 4 open"] and revised.contains(`"stops":[]`)

  _ = panels.ask(reading("b", 6_500, 400_000))
  expect outline(panels.finish()) == ["nav arrived 5"]
}

test "an odometer's jump is believed" {
  var panels = following(40_000, follow("nav", services()))
  expect outline(panels.ask(reading("b", 39_000, 9_000_000))) == ["b ok 2"]
  expect outline(panels.finish()) == ["nav arrived 2"]
  expect panels.refusal(reading("b", 38_000, 10_000)) == "stale_reading"
  expect panels.ask(range("r"))
    == `{"type":"range","id":"r","open":false,"reading":2,"meters":215477}`
}

test "a canceled call gets its last reply at once, and the others go on" {
  var panels = with_reading(60_000)
  _ = panels.ask(plan("p", motorway(100)))
  _ = panels.ask(plan("q", motorway(100)))
  expect outline(panels.ask(cancel("x", "p"))) == ["p canceled 1", "x ok 1"]
  expect panels.refusal(cancel("x", "p")) == "no_such_call"
  expect outline(panels.finish()) == ["q plan 1"]
}

type Panel = nav | eco | gauge
type Level = Int where 0 <= it <= 61_000
type Km = Int where 0 <= it <= 40
type Action = ask(Panel, follows: Bool) | ask_range(Panel) | stop(Panel) | drive(Level, Km) | turn

fn hilly() -> List<Stretch> { [road(30, 900, 50), road(30, -900), road(40, 0, 150)] }

// What a dashboard that had only this reading would say, apart from the envelope.
fn fresh_answer(start_m: Int, battery_wh: Int, odometer_m: Int) -> Answer {
  var fresh = with_reading(battery_wh, odometer_m)
  fresh.reply_to(plan("p", hilly(), CallOptions { start_odometer_m: start_m })).answer
}

data Awaited { start_m: Int, follows: Bool, answered: Int = 0 }

test "however the panels take turns, each gets its own answers, for the latest reading" (
  actions: List<Action>,
) {
  var panels = with_reading(20_000), awaited = Map<Text, Awaited>()
  var battery_wh = 20_000, odometer_m = 0, readings = 1

  // Three calls with two chargers each need twelve turns at most.
  for action in actions + List.filled(12, Action.turn) {
    match action {
      :ask(panel, follows) => {
        replies = outline(panels.ask(plan(panel.name, hilly(), CallOptions { follow: follows })))
        expect replies
          == if awaited.has(panel.name) { ["{panel.name} id_in_use {readings} open"] } else { [] }
        _ = awaited.get_or_insert(panel.name, Awaited { start_m: odometer_m, follows })
      }
      :ask_range(panel) => {
        expect outline(panels.ask(range("{panel.name}?"))) == ["{panel.name}? range {readings}"]
      }
      :stop(panel) => {
        replies = outline(panels.ask(cancel("x", panel.name)))
        expect replies
          == if awaited.swap_remove(panel.name) is none {
            ["x no_such_call {readings}"]
          } else {
            ["{panel.name} canceled {readings}", "x ok {readings}"]
          }
      }
      :drive(level, km) => {
        _ = panels.ask(reading("b", level, odometer_m + km * 1000))
        if level > 60_000 { continue }
        battery_wh = level
        odometer_m += km * 1000
        readings += 1
      }
      :turn => {
        reply = panels.dashboard.work() else continue
        some(:valid(id)) = reply.id else panic("a call's reply has its id")
        edit call = awaited.get(id) else panic("nobody is waiting for this reply")
        expect reply.reading == readings and call.answered < readings
        expect reply.answer.value == fresh_answer(call.start_m, battery_wh, odometer_m)
        expect reply.open == (call.follows and odometer_m - call.start_m < 100_000)
        call.answered = readings
        if not reply.open { awaited.swap_remove(id) }
      }
    }
  }

  expect not panels.dashboard.has_work()
  expect awaited.all((_, call) => call.follows and call.answered == readings)
}
