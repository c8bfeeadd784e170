// These tests run the real main on a simulated network and clock.
import tasks
import server/scenarios { checkpoint, send_sigterm, wait, write_bytes }
import ./samples {
  cancel, car_request, follow, motorway, outline, plan, range, reading, request, slower,
}

with scenarios

fn with_server(scenario: fn()) {
  scenarios.run(main, settings: ["--listen", "127.0.0.1:8090"], scenario)
}

// Sends text on the named connection, which stays open, and returns what arrives within a second.
fn send(connection: Str, text: Str) -> Text {
  write_bytes(connection, text, 1s).bytes().utf8_lossy()
}

fn set_off(connection: Str, battery_wh: Int) {
  expect outline(send(connection, car_request("c") + reading("b", battery_wh)))
    == ["c ok 0", "b ok 1"]
}

test "a range question passes a plan, which takes in a reading that came after it" {
  with_server(() => {
    set_off("a", 60_000)
    replies = send("a", plan("p", motorway(300)) + range("r") + reading("b", 20_000))
    expect outline(replies) == ["r range 1", "b ok 2", "p plan 2"]
    expect replies.contains(`"stops":[{`)  // The first reading needed none.
  })
}

test "three panels share a connection, and one reading amends both open calls" {
  with_server(() => {
    set_off("a", 60_000)
    questions = slower("eco", motorway(300), 80) + plan("nav", motorway(300)) + range("gauge")
    expect outline(send("a", questions + reading("b", 20_000)))
      == ["gauge range 1", "b ok 2", "nav plan 2", "eco comparison 2"]
  })
}

// The proofs stop at a reply's value, so this pins each kind of answer as the panels receive it.
test "README.md's example gets the lines that it shows, and then falls short and arrives" {
  with_server(() => {
    route = `[{"meters":150000,"speed_kmh":120},`
      + `{"name":"Valley","meters":30000,"rise_m":1500,"speed_kmh":70,"charger_kw":150},`
      + `{"name":"Summit","meters":40000,"rise_m":-1500,"speed_kmh":70}]`
    trip = "\"reserve_percent\":10,\"route\":{route}"
    questions = request("nav", "plan", "{trip},\"follow\":true")
      + request("eco", "slower", "{trip},\"max_speed_kmh\":90")
      + request("gauge", "range", `"reserve_percent":10,"speed_kmh":120`)
    expect send("a", car_request("car") + reading("battery", 42_000) + questions).lines() == [
      `{"type":"ok","id":"car","open":false,"reading":0}`,
      `{"type":"ok","id":"battery","open":false,"reading":1}`,
      `{"type":"range","id":"gauge","open":false,"reading":1,"meters":186474}`,
      `{"type":"plan","id":"nav","open":true,"reading":1,"minutes":143,`
        + `"driving_minutes":135,"used_wh":38845,"lowest_percent":10,"arrive_percent":14,`
        + `"stops":[{"stretch":1,"name":"Valley","in_meters":150000,"arrive_percent":21,`
        + `"leave_percent":31,"minutes":8}]}`,
      `{"type":"comparison","id":"eco","open":false,"reading":1,"extra_minutes":17,`
        + `"saved_wh":8542,"usual":{"type":"plan","minutes":143,"driving_minutes":135,`
        + `"used_wh":38845,"lowest_percent":10,"arrive_percent":14,"stops":[{"stretch":1,`
        + `"name":"Valley","in_meters":150000,"arrive_percent":21,"leave_percent":31,`
        + `"minutes":8}]},"slower":{"type":"plan","minutes":160,"driving_minutes":160,`
        + `"used_wh":30303,"lowest_percent":15,"arrive_percent":19,"stops":[]}}`,
    ]

    expect send("a", reading("battery", 27_000, 50_000)).lines()[1]
      == `{"type":"plan","id":"nav","open":true,"reading":2,"minutes":121,`
        + `"driving_minutes":110,"used_wh":29192,"lowest_percent":10,"arrive_percent":14,`
        + `"stops":[{"stretch":1,"name":"Valley","in_meters":100000,"arrive_percent":12,`
        + `"leave_percent":31,"minutes":11}]}`

    // The climb's last 20 km take 8,217 Wh by the textbook, and only 1,000 Wh are above the
    // reserve.
    expect send("a", reading("battery", 7_000, 160_000)).lines()[1]
      == `{"type":"impossible","id":"nav","open":true,"reading":3,"stretch":1,"name":"Valley",`
        + `"short_wh":7217}`
    expect send("a", reading("battery", 7_000, 220_000)).lines()[1]
      == `{"type":"arrived","id":"nav","open":false,"reading":4}`
  })
}

test "a followed plan is revised when another panel sends a reading, until it's canceled" {
  with_server(() => {
    set_off("a", 60_000)
    expect outline(send("a", follow("nav", motorway(300)))) == ["nav plan 1 open"]
    wait(30s)
    expect outline(send("a", reading("b", 30_000, 5_000))) == ["b ok 2", "nav plan 2 open"]
    expect outline(send("a", cancel("x", "nav"))) == ["nav canceled 2", "x ok 2"]
    expect outline(send("a", reading("b", 29_000, 9_000))) == ["b ok 3"]
  })
}

test "a flood of readings doesn't hold up a plan" {
  with_server(() => {
    set_off("a", 60_000)
    flood = reading("b", 50_000).repeat(400)
    replies = outline(send("a", plan("p", motorway(50)) + flood))
    expect replies.size == 401 and replies.last() == "b ok 401"
  })
}

test "half a line doesn't hold up a plan" {
  with_server(() => {
    set_off("a", 60_000)
    expect outline(send("a", plan("p", motorway(300)) + range("r")[..20])) == ["p plan 1"]
    expect outline(send("a", range("r")[20..])) == ["r range 1"]
  })
}

test "dashboards that plan at once each get the plan for their own battery" {
  with_server(() => {
    levels = [60_000, 20_000, 5_000]
    route = [samples.road(10)] + motorway(290)
    replies = simulate(only: [], () => tasks.map_index(3, i => {
      send("car-{i}", car_request("c") + reading("b", levels[i]) + plan("p", route))
    }))

    expect replies[0].contains(`"stops":[]`) and replies[1].contains(`"stops":[{`)
    expect outline(replies[2]) == ["c ok 0", "b ok 1", "p impossible 1"]
  })
}

// This is shorter than the last test, so that it's run in more orders.
test "a reading amends only its own dashboard's call" {
  with_server(() => {
    set_off("car-0", 60_000)
    set_off("car-1", 60_000)
    lines = [plan("p", motorway(10)) + reading("b", 50_000), plan("p", motorway(10))]
    replies = simulate(only: [], () => tasks.map_index(2, i => send("car-{i}", lines[i])))
    expect outline(replies[0]) == ["b ok 2", "p plan 2"]
    expect outline(replies[1]) == ["p plan 1"]
  })
}

test "a refused request leaves the connection open" {
  with_server(() => {
    replies = send("a", car_request("c") + reading("b1", 70_000) + reading("b2", 50_000))
    expect outline(replies) == ["c ok 0", "b1 over_capacity 0", "b2 ok 1"]
  })
}

test "one panel's repeated field doesn't cost another its plan" {
  with_server(() => {
    set_off("a", 60_000)
    repeated = `{"id":"gauge","type":"range","reserve_percent":10,"speed_kmh":100,"speed_kmh":90}`
    expect outline(send("a", plan("nav", motorway(300)) + "{repeated}\n"))
      == ["gauge bad_request 1", "nav plan 1"]
    expect outline(send("a", range("gauge"))) == ["gauge range 1"]
  })
}

test "one panel's unusable id doesn't cost another the plan that it follows" {
  id = each("7", `""`, "\"{"x".repeat(65)}\"")
  with_server(() => {
    set_off("a", 60_000)
    expect outline(send("a", follow("nav", motorway(300)))) == ["nav plan 1 open"]
    expect send("a", range("gauge").replace(`"gauge"`, id))
      .starts_with("\{\"type\":\"error\",\"id\":{id},\"open\":false,\"reading\":1,")
    expect outline(send("a", reading("b", 50_000))) == ["b ok 2", "nav plan 2 open"]
  })
}

test "one panel's missing id or blank line doesn't cost another the plan that it follows" {
  with_server(() => {
    set_off("a", 30_000)
    services = [samples.road(140), samples.road(200, charger_kw: 150)]
    expect outline(send("a", follow("nav", services))) == ["nav plan 1 open"]
    for line in [
      `{"type":"range","reserve_percent":10,"speed_kmh":100}`,
      `{"id":null,"type":"range","reserve_percent":10,"speed_kmh":100}`,
      `{"type":"reading","battery_wh":1,"odometer_m":5}`,
    ] {
      replies = send("a", "{line}\n")
      expect replies.lines().size == 1
      expect replies.starts_with(
        `{"type":"error","id":null,"open":false,"reading":1,"code":"bad_request",`
      )
    }

    expect send("a", "\n  \n") == ""
    expect send("a", range("g")).lines()
      == [`{"type":"range","id":"g","open":false,"reading":1,"meters":156710}`]
    expect outline(send("a", reading("b", 29_000, 4))) == ["b ok 2", "nav plan 2 open"]

    last = write_bytes("a", "hello\n", 1s)
    expect last.bytes().starts_with(`{"type":"error","open":false,"code":"bad_line",`)
    expect last.is_closed()
  })
}

test "dashboards don't share a car" {
  with_server(() => {
    expect outline(send("a", car_request("c"))) == ["c ok 0"]
    expect outline(send("b", reading("b", 1))) == ["b no_car 0"]
  })
}

test "a line that isn't a request closes the connection" {
  with_server(() => {
    reply = write_bytes("a", "hello\n" + car_request("c"), 1s)
    expect outline(reply.bytes().utf8_lossy()) == ["bad_line"]
    expect reply.is_closed()
  })
}

test "a line that closes the connection doesn't cost another panel the plan that it's owed" {
  with_server(() => {
    set_off("a", 60_000)
    reply = write_bytes("a", plan("nav", motorway(300)) + "hello\n" + reading("b", 1), 1s)
    expect outline(reply.bytes().utf8_lossy()) == ["nav plan 1", "bad_line"]
    expect reply.is_closed()
  })
}

test "a silent dashboard is dropped after a minute" {
  with_server(() => {
    _ = send("a", car_request("c"))
    wait(55s)
    expect send("a", "") == ""
    wait(5s)
    expect outline(send("a", "")) == ["idle"]
  })
}

test "a shutdown doesn't wait for an idle dashboard, even one that follows a plan" {
  with_server(() => {
    set_off("a", 60_000)
    _ = send("a", follow("nav", motorway(300)))
    since = checkpoint()
    send_sigterm()
    expect since.exit_codes() == [0]
    expect checkpoint().at - since.at < 1000
    expect outline(send("a", "")) == ["shutting_down"]
  })
}
