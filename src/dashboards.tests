import json
import ./samples { car_request, hatchback, range, reading, request }

// Returns what the panels get back at once.
fn Dashboard.ask(edit self, line: Str) -> Text {
  replies = @receive(line.trim()) else return "closed"
  replies.map(reply => json.encode(reply)).join("\n")
}

fn Dashboard.refusal(edit self, line: Str) -> Text { json.parse(@ask(line)).at("code").text() }

fn with_car() -> Dashboard {
  var dashboard = Dashboard.new()
  expect dashboard.ask(car_request("c")) == `{"type":"ok","id":"c"}`
  dashboard
}

test "panels may repeat the car, but not change it" {
  var dashboard = with_car()
  expect dashboard.ask(car_request("again")) == `{"type":"ok","id":"again"}`
  expect dashboard.refusal(car_request("c", Car { ..hatchback(), mass_kg: 9 })) == "different_car"
}

test "a curve has to cover the whole battery, in order" {
  var dashboard = Dashboard.new()
  (good, bad) = each((":100,", ":99,"), (":80,", ":50,"), (":50,", ":0,"), (`"kw":30`, `"kw":0`))
  expect dashboard.refusal(car_request("c").replace(good, bad)) == "bad_request"
}

test "a reading needs a car" {
  var dashboard = Dashboard.new()
  expect dashboard.refusal(reading("b", 1)) == "no_car"
}

test "readings are numbered, and those that can't be true are refused" {
  var dashboard = with_car()
  expect dashboard.ask(reading("b", 60_000, 500)) == `{"type":"accepted","id":"b","reading":1}`
  expect dashboard.refusal(reading("b", 60_001, 500)) == "over_capacity"
  expect dashboard.refusal(reading("b", -1, 500)) == "bad_request"
  expect dashboard.refusal(reading("b", 100, 499)) == "stale_reading"
  expect dashboard.ask(reading("b", 0, 500)) == `{"type":"accepted","id":"b","reading":2}`
}

test "a range question uses the latest reading" {
  var dashboard = with_car()
  expect dashboard.refusal(range("r")) == "no_reading"
  _ = dashboard.ask(reading("b", 60_000))
  expect dashboard.ask(range("r")) == `{"type":"range","id":"r","reading":1,"meters":352599}`
  _ = dashboard.ask(reading("b", 12_000))
  expect dashboard.ask(range("r")) == `{"type":"range","id":"r","reading":2,"meters":39177}`
}

test "a range question may give the road ahead, which can't be steeper than a wall" {
  var dashboard = with_car()
  _ = dashboard.ask(reading("b", 12_000))
  hill = range("r").replace("}", `,"route":[{"meters":10000,"rise_m":1000,"speed_kmh":100}]}`)
  expect dashboard.ask(hill) == `{"type":"range","id":"r","reading":1,"meters":7908}`
  expect dashboard.refusal(hill.replace("10000", "999")) == "bad_request"
}

test "a bad request is answered by its id, and says what's wrong" {
  var dashboard = with_car()
  reply = json.parse(dashboard.ask(request("b", "reading", `"battery_wh":1,"odometer_m":1,"x":1`)))
  expect reply.at("id").text() == "b" and reply.at("code").text() == "bad_request"
  expect reply.at("message").text().contains(`"x"`)
  expect dashboard.refusal(`{"id":"a","type":"fly"}`) == "bad_request"
}

test "a line with no id ends the connection" {
  var dashboard = with_car()
  line = each("", "hello", "[]", `{"type":"car"}`, `{"id":7}`, `{"id":""}`, `{"id":"a"`)
  expect dashboard.ask(line) == "closed"
}
