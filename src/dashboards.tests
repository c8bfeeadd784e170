import json
import ./samples { car_request, hatchback, motorway, outline, plan, range, reading, request, road }

// Returns what the panels get back at once.
fn Dashboard.ask(edit self, line: Str) -> Text {
  replies = @receive(line.trim()) else return "closed"
  replies.map(reply => json.encode(reply)).join("\n")
}

fn Dashboard.refusal(edit self, line: Str) -> Text { json.parse(@ask(line)).at("code").text() }

fn with_car() -> Dashboard {
  var dashboard = Dashboard.new()
  expect dashboard.ask(car_request("c")) == `{"type":"ok","id":"c","open":false,"reading":0}`
  dashboard
}

test "panels may repeat the car, but not change it" {
  var dashboard = with_car()
  expect dashboard.ask(car_request("again"))
    == `{"type":"ok","id":"again","open":false,"reading":0}`
  expect dashboard.refusal(car_request("c", Car { ..hatchback(), mass_kg: 9 })) == "different_car"
}

test "a curve has to cover the whole battery, in order" {
  var dashboard = Dashboard.new()
  (good, bad) = each((":100,", ":99,"), (":80,", ":50,"), (":50,", ":0,"), (`"kw":30`, `"kw":0`))
  expect dashboard.refusal(car_request("c").replace(good, bad)) == "bad_request"
}

test "a reading needs a car" {
  var dashboard = Dashboard.new()
  expect dashboard.refusal(reading("b", 1)) == "no_car"
}

test "readings are numbered, and those that can't be true are refused" {
  var dashboard = with_car()
  expect dashboard.ask(reading("b", 60_000, 500))
    == `{"type":"ok","id":"b","open":false,"reading":1}`
  expect dashboard.refusal(reading("b", 60_001, 500)) == "over_capacity"
  expect dashboard.refusal(reading("b", -1, 500)) == "bad_request"
  expect dashboard.refusal(reading("b", 100, 499)) == "stale_reading"
  expect dashboard.ask(reading("b", 0, 500)) == `{"type":"ok","id":"b","open":false,"reading":2}`
}

test "a range question uses the latest reading" {
  var dashboard = with_car()
  expect dashboard.refusal(range("r")) == "no_reading"
  _ = dashboard.ask(reading("b", 60_000))
  expect dashboard.ask(range("r"))
    == `{"type":"range","id":"r","open":false,"reading":1,"meters":352599}`
  _ = dashboard.ask(reading("b", 12_000))
  expect dashboard.ask(range("r"))
    == `{"type":"range","id":"r","open":false,"reading":2,"meters":39177}`
}

test "a range question may give the road ahead, which can't be steeper than a wall" {
  var dashboard = with_car()
  _ = dashboard.ask(reading("b", 12_000))
  hill = range("r").replace("}", `,"route":[{"meters":10000,"rise_m":1000,"speed_kmh":100}]}`)
  expect dashboard.ask(hill) == `{"type":"range","id":"r","open":false,"reading":1,"meters":7908}`
  expect dashboard.refusal(hill.replace("10000", "999")) == "bad_request"
}

test "a bad request is answered by its id, and says what's wrong" {
  var dashboard = with_car()
  reply = json.parse(dashboard.ask(request("b", "reading", `"battery_wh":1,"odometer_m":1,"x":1`)))
  expect reply.at("id").text() == "b" and reply.at("code").text() == "bad_request"
  expect reply.at("message").text().contains(`"x"`)
  expect dashboard.refusal(`{"id":"a","type":"fly"}`) == "bad_request"
}

test "a line with no id ends the connection" {
  var dashboard = with_car()
  line = each("", "hello", "[]", `{"type":"car"}`, `{"id":7}`, `{"id":""}`, `{"id":"a"`)
  expect dashboard.ask(line) == "closed"
}

fn with_reading(battery_wh: Int, odometer_m: Int = 0) -> Dashboard {
  var dashboard = with_car()
  _ = dashboard.ask(reading("b", battery_wh, odometer_m))
  dashboard
}

// Works until there's nothing left to do, and returns the replies.
fn Dashboard.finish(edit self) -> Text {
  var replies = ""
  while @has_work() {
    if @work() is some(reply) { replies.add(reply.line()) }
  }

  replies
}

test "a reading amends a call at any point in its work, and doesn't set it back" {
  var dashboard = with_reading(60_000)
  expect dashboard.ask(plan("p", motorway(100))) == ""
  turns_before = each(0..=10)
  for _ in 0..turns_before { expect dashboard.work() is none }
  _ = dashboard.ask(reading("b", 7_000, 30_000))
  for _ in turns_before..10 { expect dashboard.work() is none }

  var fresh = with_reading(7_000)
  _ = fresh.ask(reading("b", 7_000, 30_000))
  _ = fresh.ask(plan("p", motorway(100), `,"start_odometer_m":0`))
  expect dashboard.work()?.line() == fresh.finish()
}

test "a route begins where the car is, unless it says that it began earlier" {
  var dashboard = with_reading(60_000, 500_000)
  _ = dashboard.ask(plan("p", [road(100)]))
  expect dashboard.finish().contains(`"minutes":60,`)
  _ = dashboard.ask(plan("p", [road(100)], `,"start_odometer_m":450000`))
  expect dashboard.finish().contains(`"minutes":30,`)
  expect dashboard.refusal(plan("p", [road(100)], `,"start_odometer_m":500001`)) == "not_on_route"
}

test "a car that's at the end of the route has arrived" {
  var dashboard = with_reading(0, 100_000)
  _ = dashboard.ask(each(plan("p", []), plan("p", [road(100)], `,"start_odometer_m":0`)))
  expect outline(dashboard.finish()) == ["p arrived 1"]
}

test "a short call passes a long one" {
  var dashboard = with_reading(60_000)
  _ = dashboard.ask(plan("long", motorway(900)))
  _ = dashboard.ask(plan("short", motorway(20)))
  expect outline(dashboard.finish()) == ["short plan 1", "long plan 1"]
}

test "an open call's id can't be taken, and is free once it's answered" {
  var dashboard = with_reading(60_000)
  _ = dashboard.ask(plan("p", motorway(20)))
  expect outline(dashboard.ask(range("p"))) == ["p id_in_use 1 open"]
  expect outline(dashboard.ask(`{"id":"p"}`)) == ["p bad_request 1 open"]
  expect outline(dashboard.finish()) == ["p plan 1"]
  expect outline(dashboard.ask(range("p"))) == ["p range 1"]
}

test "sixteen calls may be open, and range questions still pass" {
  var dashboard = with_reading(60_000)
  for n in 0..16 { expect dashboard.ask(plan("p{n}", motorway(20))) == "" }
  expect dashboard.refusal(plan("extra", motorway(20))) == "too_many_calls"
  expect outline(dashboard.ask(range("r"))) == ["r range 1"]
  expect outline(dashboard.finish()).size == 16
}

test "a route may have 10,000 stretches and 1,000 chargers" {
  var dashboard = with_reading(60_000)
  expect dashboard.ask(plan("p", motorway(10_000) + List.filled(9_000, road(1)))) == ""
  expect dashboard.refusal(plan("q", motorway(10_010))) == "bad_request"
  expect dashboard.refusal(plan("q", List.filled(10_001, road(1)))) == "bad_request"
}
