// These tests run the real main on a simulated network and clock.
import json
import tasks
import server/scenarios { checkpoint, send_sigterm, wait, write_bytes }
import ./samples { car_request, reading }

with scenarios

fn with_server(scenario: fn()) {
  scenarios.run(main, settings: ["--listen", "127.0.0.1:8090"], scenario)
}

// Sends text on the named connection, which stays open, and returns what arrives within a second.
fn send(connection: Str, text: Str) -> Text {
  write_bytes(connection, text, 1s).bytes().utf8_lossy()
}

// Shortens each reply to its id, its type or error code, and the reading that it used.
fn outline(replies: Str) -> List<Text> {
  replies.lines().map(line => {
    reply = json.parse(line)
    id = reply.at("id").opt_text() else "-"
    kind = reply.at("code").opt_text() else reply.at("type").text()
    if reply.at("reading").opt_int() is some(n) { "{id} {kind} {n}" } else { "{id} {kind}" }
  })
}

test "a refused request leaves the connection open" {
  with_server(() => {
    replies = send("a", car_request("c") + reading("b1", 70_000) + reading("b2", 50_000))
    expect outline(replies) == ["c ok", "b1 over_capacity", "b2 accepted 1"]
  })
}

test "dashboards don't share a car" {
  with_server(() => {
    expect outline(send("a", car_request("c"))) == ["c ok"]
    expect outline(send("b", reading("b", 1))) == ["b no_car"]
  })
}

test "a line that isn't a request closes the connection" {
  with_server(() => {
    reply = write_bytes("a", "hello\n" + car_request("c"), 1s)
    expect outline(reply.bytes().utf8_lossy()) == ["- bad_line"]
    expect reply.is_closed()
  })
}

test "a silent dashboard is dropped after a minute" {
  with_server(() => {
    _ = send("a", car_request("c"))
    wait(55s)
    expect send("a", "") == ""
    wait(5s)
    expect outline(send("a", "")) == ["- idle"]
  })
}

test "a shutdown doesn't wait for an idle dashboard" {
  with_server(() => {
    _ = send("a", car_request("c"))
    since = checkpoint()
    send_sigterm()
    expect since.exit_codes() == [0]
    expect checkpoint().at - since.at < 1000
    expect outline(send("a", "")) == ["- shutting_down"]
  })
}
