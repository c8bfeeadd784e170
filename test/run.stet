// Checks the built server for what a simulation can't show: real sockets, and the largest requests.
//
// It's run with the program's path in PROGRAM and a free port in PORT.
import exec
import format
import json { Json }
import net
import settings
import streams
import tasks

// The requests are declared apart from the server's own types, as another client's would be.
data Request is Json { id: Text, body: format.Flat<Body> }

type Body = car(Car) | reading(Reading) | range(Range) | plan(Call) | slower(Call)
Body is Json { tag = :member("type") }

data Band { up_to_percent: Int, kw: Int }

data Car {
  capacity_wh: Int = 60_000,
  mass_kg: Int = 2_000,
  drag_area_cm2: Int = 6_480,
  rolling_n_per_t: Int = 90,
  drive_percent: Int = 90,
  regen_percent: Int = 60,
  accessories_w: Int = 500,
  curve: List<Band> = [Band { up_to_percent: 50, kw: 120 }, Band { up_to_percent: 100, kw: 30 }],
}

data Reading { battery_wh: Int, odometer_m: Int }
data Stretch { name: Text? = none, meters: Int, speed_kmh: Int = 100, charger_kw: Int? = none }
data Range { reserve_percent: Int = 10, speed_kmh: Int = 100, route: List<Stretch>? }

data Call {
  reserve_percent: Int = 10,
  route: List<Stretch>,
  max_speed_kmh: Int? = none,
  start_odometer_m: Int? = none,
  max_charge_percent: Int? = none,
  follow: Bool? = none,
  learn: Bool? = none,
}

fn request(id: Str, take body: Body) -> Text {
  json.encode(Request { id, body: format.Flat(body) })
}

fn reading(battery_wh: Int, odometer_m: Int = 0) -> Text {
  request("battery", :reading(Reading { battery_wh, odometer_m }))
}

fn range(id: Str = "gauge", route: List<Stretch>? = none) -> Text {
  request(id, :range(Range { route }))
}

fn plan(route: [Stretch]) -> Text { request("nav", :plan(Call { route })) }

fn followed_comparison(id: Str, route: [Stretch]) -> Text {
  request(id, :slower(Call { route, max_speed_kmh: 90, follow: true }))
}

// A route of 10,000 stretches that are this long, with a 150 kW charger on every tenth.
fn even_route(meters: Int) -> List<Stretch> {
  List.filled_by(10_000, i => Stretch { meters, charger_kw: if i % 10 == 0 { 150 } else { none } })
}

// The same route at all of its limits, since it has the longest names. Its chargers' powers vary.
fn largest_route(meters: Int) -> List<Stretch> {
  var route = even_route(meters)
  for i, edit stretch in route {
    stretch.name = "n".repeat(100)
    if stretch.charger_kw is not none { stretch.charger_kw = 50 + i % 70 }
  }

  route
}

data Stop { leave_percent: Int }
data Plan is Json { stops: List<Stop> }

type Client { socket: net.Conn, lines: streams.LineReader }

fn Client.new(port: net.Port, car: Car = Car {}) -> Client {
  var client = Client {
    socket: net.connect("127.0.0.1", port),
    lines: streams.LineReader.new_fail_fast(4 << 20),
  }

  client.send(request("car", :car(car)))
  client.send(reading(car.capacity_wh))
  client.expect_replies(["car ok 0", "battery ok 1"])
  client
}

fn Client.send(self, line: Str) { @socket.add("{line}\n".bytes) }

// Returns the next reply's id, type, reading and any figure, or just the code of a last message.
fn Client.receive(edit self) -> Text {
  if not @socket.next_line(edit @lines) { return "closed" }
  reply = json.parse(@lines.line())
  id = reply.at("id").opt_text() else return reply.at("code").text()
  figure = reply.at("extra_wh_per_km").opt_int().map(extra => " with {extra}") else ""
  "{id} {reply.at("type").text()} {reply.at("reading").int()}{figure}"
}

fn Client.expect_replies(edit self, replies: [Str]) {
  for expected in replies {
    found = @receive()
    if found != expected { panic("expected {expected}, but found {found}") }
  }
}

fn expect_minutes(reply: [u8], expected: Int) {
  minutes = json.parse(reply).at("minutes").int()
  if minutes != expected { panic("expected {expected} minutes, but found {minutes}") }
}

// The route is only 400 km long, so nearly every charger is within reach of every other.
fn questions_pass_a_slow_plan(port: net.Port) {
  var client = Client(port)
  client.send(plan(largest_route(40)))
  _ = tasks.sleep(30ms)  // The plan is under way by now, so the rest isn't read along with it.
  client.send(range())
  client.expect_replies(["gauge range 1"])

  var other = Client(port)
  other.send(range())
  other.expect_replies(["gauge range 1"])

  // A dashboard that has finished sending still gets its answers.
  client.send(reading(20_000))
  Net.shutdown(client.socket)
  client.expect_replies(["battery ok 2", "nav plan 2", "closed"])
}

// The car is under its reserve, so it only has a plan while it's at the first charger.
fn a_parked_car_can_charge(port: net.Port) {
  var client = Client(port)
  client.send(request("nav", :plan(Call { route: largest_route(400), follow: true })))
  client.expect_replies(["nav plan 1"])
  client.send(reading(3_000, 200))
  client.expect_replies(["battery ok 2", "nav plan 2"])
  client.send(reading(3_000, 201))
  client.expect_replies(["battery ok 3", "nav impossible 3"])
}

// Half a battery is plenty for 4 km between chargers, but 300 km take 87 percent with the reserve.
fn a_limit_gives_way_only_to_long_gaps(port: net.Port) {
  var client = Client(port)
  for (meters, expected) in [(400, 50), (30_000, 87)] {
    route = largest_route(meters)
    client.send(request("nav", :plan(Call { route, max_charge_percent: 50 })))
    client.expect_replies(["nav plan 1"])
    stops = json.decode<Plan>(client.lines.line()).stops
    highest = stops.map(stop => stop.leave_percent).max() else panic("there's no stop")
    if highest != expected {
      panic("expected to charge to {expected}, but found {highest}")
    }
  }
}

// Each reply has some 2,000 stops, so those that aren't read fill the socket.
fn everything_is_sent_before_anything_is_read(port: net.Port) {
  var client = Client(port)
  route = largest_route(30_000)
  for n in 0..8 { client.send(followed_comparison("{n}", route)) }

  for _ in 0..8 {
    _ = tasks.sleep(100ms)
    client.send(reading(50_000))
  }

  for _ in 0..6 { client.send(range("gauge", route)) }

  var waiting = Set.of(List.filled_by(8, n => "{n} comparison 9"))
  while not waiting.is_empty() {
    reply = client.receive()
    if reply == "closed" or reply.contains("error") { panic("found {reply}") }
    waiting.swap_remove(reply)
  }
}

// Each reading changes the figure, which goes 22, 47, 22 and so on, and a new figure means solving
// 999 chargers that are all within reach of each other.
fn a_changing_figure_holds_nothing_up(port: net.Port) {
  route = List.filled(5, Stretch { meters: 1_000_000 }) + even_route(40)[..9_990]
  once = request("once", :plan(Call { route }))
  var client = Client(port, Car { capacity_wh: 2_000_000 })
  began = Clock.monotonic()
  client.send(once)
  client.expect_replies(["once plan 1"])
  gap = (Clock.monotonic() - began) * 3 / 200

  client.send(request("nav", :plan(Call { route, follow: true, learn: true })))
  var battery_wh = 2_000_000, replies = List<Text>()
  for n in 1..=200 {
    _ = tasks.sleep(gap)
    battery_wh -= if n % 2 == 1 { 3_500 } else { 4_000 }
    client.send(reading(battery_wh, n * 20_000))
    client.send(range())
  }

  while not (replies.has("nav plan 201 with 47") and replies.has("gauge range 201")) {
    reply = client.receive()
    if reply == "closed" or reply.contains("error") { panic("found {reply}") }
    replies.push(reply)
  }

  first_plan = replies.find_where(reply => reply.starts_with("nav")) else panic("there's one")
  if not replies[first_plan..].has("battery ok 201") { panic("the readings held the plan up") }
  if not replies[..first_plan].has("gauge range 3") { panic("the plan held the ranges up") }

  // Nothing more is owed once a plan has the latest reading and figure.
  Net.shutdown(client.socket)
  client.expect_replies(["closed"])
}

// What the other panels do while one waits for its answer. Each asks again once it's answered.
data Load {
  meters: Int,  // the length of each stretch of their route
  followed: Int = 0,
  gauges: Int = 0,
  readings: Int = 0,  // how many are on their way at once
  reading_gap: Duration = 0s,
}

// A dashboard whose car is parked, at the first charger if it has followed calls.
fn parked(port: net.Port, load: Load) -> Client {
  var client = Client(port)
  client.send(reading(30_000))
  client.expect_replies(["battery ok 2"])
  for n in 0..load.followed {
    client.send(followed_comparison("eco{n}", even_route(load.meters)))
    client.expect_replies(["eco{n} comparison 2"])
  }

  client.send(reading(30_000, if load.followed > 0 { 50 } else { 0 }))
  for _ in 0..=load.followed { _ = client.receive() }
  client
}

// Returns the reply to a call that's made under this load. It may take ten times as long as without
// the load, plus a second, and meanwhile no other panel may wait a second for its next reply.
fn answer_under(port: net.Port, load: Load, call: Body) -> Text {
  // The large lines are written beforehand, so that the time that's measured is the server's.
  question = request("nav", call)
  gauges = Map.of(
    List.filled_by(load.gauges, n => "gauge{n}"),
    id => (id, range(id, even_route(load.meters))),
  )

  var client = parked(port, load)
  asked = Clock.monotonic()
  client.send(question)
  _ = client.receive()
  began = Clock.monotonic()
  alone = began - asked

  var heard = Map<Text, MonotonicTime>(), taken = 0
  client.send(question)
  for n in 0..load.followed { heard["eco{n}"] = began }
  for id, line in gauges {
    client.send(line)
    heard[id] = began
  }

  for _ in 0..load.readings {
    client.send(reading(30_000, 50))
    heard["battery"] = began
  }

  loop {
    reply = client.receive()
    now = Clock.monotonic()
    if now - began > alone * 10 + 1s { panic("{load} held up an answer that takes {alone} alone") }
    for id, at in heard {
      if now - at > 1s { panic("{id} was held up under {load}") }
    }

    match reply.words().list() {
      ["nav", "plan" | "comparison", number] if number == "{3 + taken}" => {
        return client.lines.line().utf8_lossy()
      }
      [id, "comparison", _] if id != "nav" => heard[id] = now
      [id, "range", _] if json.parse(client.lines.line()).at("meters").int() == 156_710 => {
        heard[id] = now
        client.send(gauges[id])
      }
      ["battery", "ok", _] => {
        heard["battery"] = now
        taken += 1
        _ = tasks.sleep(max(began + load.reading_gap * taken - now, 0s))
        rise_wh = if load.gauges > 0 { 0 } else { (now - began) / 100ms }
        client.send(reading(30_000 + rise_wh, 50))
      }
      else => panic("found {reply}")
    }
  }
}

// The call that's timed. Its route begins at 0, wherever the car is parked.
fn timed_call(meters: Int, max_speed_kmh: Int? = none) -> Call {
  Call { route: even_route(meters), max_speed_kmh, start_odometer_m: 0 }
}

fn readings_dont_hold_up_a_plan(port: net.Port) {
  load = Load { meters: 40, followed: 7, readings: 1, reading_gap: 10ms }
  _ = answer_under(port, load, :plan(timed_call(40)))
}

fn ranges_dont_hold_up_a_plan(port: net.Port) {
  reply = answer_under(port, Load { meters: 400, gauges: 3 }, :plan(timed_call(400)))
  expect_minutes(reply, 2_820)
}

// The followed calls have some 2,000 stops to list for each reading, and the call that's timed has
// turns that are either short or very short.
fn no_load_holds_up_a_call(port: net.Port) {
  for followed in [0, 7] {
    for (gauges, readings) in [(0, 1), (0, 200), (6, 0), (3, 200)] {
      load = Load { meters: 30_000, followed, gauges, readings }
      _ = answer_under(port, load, :plan(timed_call(400)))
      _ = answer_under(port, load, :slower(timed_call(30_000, max_speed_kmh: 90)))
    }
  }
}

fn a_line_has_a_limit(port: net.Port) {
  var client = Client(port)
  client.send(range().pad_end(2 << 20))
  client.expect_replies(["gauge range 1"])

  // The plan takes far longer than the next line does to arrive, and is still answered.
  client.send(plan(largest_route(400)))
  client.send(range().pad_end((2 << 20) + 1))
  client.expect_replies(["nav plan 1", "line_too_long", "closed"])
}

fn a_last_line_needs_its_newline(port: net.Port) {
  curve = [(50, 120), (80, 60), (100, 30)].map(((up_to_percent, kw)) => Band { up_to_percent, kw })
  var client = Client(port, Car { curve })
  client.send(reading(40_000))
  client.expect_replies(["battery ok 2"])

  client.send(plan([Stretch { meters: 140_000 }, Stretch { meters: 200_000, charger_kw: 150 }]))
  client.socket.add(range().bytes)
  Net.shutdown(client.socket)
  client.expect_replies(["nav plan 2"])
  expect_minutes(client.lines.line(), 222)
  client.expect_replies(["closed"])
}

fn main() {
  program = Env.get("PROGRAM") else panic("PROGRAM isn't set")
  port = settings.port("PORT") else panic("PORT isn't set")
  command = exec.any_program(program, ["--listen", "127.0.0.1:{port}"])
  :started(server) = exec.start(command, exec.Start { output: :pipe, error: :inherit })
    else panic("the server didn't start")
  if Exec.stream(server, :output)?.next() is none { panic("the server didn't start") }

  questions_pass_a_slow_plan(port)
  a_parked_car_can_charge(port)
  a_limit_gives_way_only_to_long_gaps(port)
  everything_is_sent_before_anything_is_read(port)
  a_changing_figure_holds_nothing_up(port)
  readings_dont_hold_up_a_plan(port)
  ranges_dont_hold_up_a_plan(port)
  no_load_holds_up_a_call(port)
  a_line_has_a_limit(port)
  a_last_line_needs_its_newline(port)

  // A shutdown finishes the answer that's being worked out.
  var client = Client(port)
  client.send(plan(largest_route(400)))
  client.send(range())
  client.expect_replies(["gauge range 1"])
  if exec.stop(server, :term, 10s) is not :exited(0) { panic("the server didn't stop cleanly") }
  client.expect_replies(["nav plan 1", "shutting_down", "closed"])
}
