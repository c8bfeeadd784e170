// Talks to one dashboard as its panels would, with no connection, for the other tests.
import json
import ./cars { Car }
import ./dashboards { Dashboard }
import ./plans { Comparison, Plan }
import ./protocol { Answer, Reply }
import ./samples { car_request, hatchback, outline, reading }

pub data Panels { dashboard: Dashboard }

pub fn Panels.new() -> Panels { Panels { dashboard: Dashboard.new() } }

pub fn with_car(car: Car = hatchback()) -> Panels {
  var panels = Panels.new()
  expect panels.ask(car_request("c", car)) == `{"type":"ok","id":"c","open":false,"reading":0}`
  panels
}

pub fn with_reading(battery_wh: Int, odometer_m: Int = 0, car: Car = hatchback()) -> Panels {
  var panels = with_car(car)
  expect outline(panels.ask(reading("b", battery_wh, odometer_m))) == ["b ok 1"]
  panels
}

// Opens a call that follows its trip, and expects a first answer of the type that's given.
pub fn following(battery_wh: Int, call: Str, first_answer: Str = "plan") -> Panels {
  var panels = with_reading(battery_wh)
  expect panels.ask(call) == ""
  id = json.parse(call).at("id").text()
  expect outline(panels.finish()) == ["{id} {first_answer} 1 open"]
  panels
}

// Sends a line, and returns what comes back at once.
pub fn Panels.ask(edit self, line: Str) -> Text {
  replies = @dashboard.receive(line.trim()) else return "closed"
  replies.map(reply => json.encode(reply)).join("\n")
}

// Sends a line that should be refused, and returns the error's code.
pub fn Panels.refusal(edit self, line: Str) -> Text { json.parse(@ask(line)).at("code").text() }

// Works until there's nothing left to do, and returns the lines that the calls get.
pub fn Panels.finish(edit self) -> Text {
  var replies = ""
  while @dashboard.has_work() {
    if @dashboard.work() is some(reply) { replies.add(reply.line()) }
  }

  replies
}

// Sends a call or a reading, finishes the work, and returns what the calls are told.
pub fn Panels.replies_to(edit self, line: Str) -> List<Told> {
  at_once = @ask(line)
  if json.parse(line).at("type").text() == "reading" {
    expect json.parse(at_once).at("type").text() == "ok"
  } else {
    expect at_once == ""
  }

  @finish().lines().map(reply => Told(reply))
}

// The same, where exactly one reply is due.
pub fn Panels.reply_to(edit self, line: Str) -> Told {
  replies = @replies_to(line)
  expect replies.size == 1
  replies[0]
}

// A reply without its envelope. Only a learning call has a `figure`.
pub data Told { answer: Answer, figure: Int? }

pub fn Told.new(line: Str) -> Told {
  reply = json.decode<Reply>(line)
  Told { answer: reply.answer.value, figure: reply.extra_wh_per_km }
}

pub fn Told.meters(self) -> Int {
  :range(range) = @answer else panic("there's no range")
  range.meters
}

pub fn Told.plan(self) -> Plan {
  :plan(plan) = @answer else panic("there's no plan")
  plan
}

pub fn Told.comparison(self) -> Comparison {
  :comparison(comparison) = @answer else panic("there's no comparison")
  comparison
}

pub fn leave_percents(plan: Plan) -> List<Int> { plan.stops.map(stop => stop.leave_percent) }
