// Lines that aren't valid requests, and what the panels get back for them.
import json
import ./panels { Panels, following, with_car, with_reading }
import ./routes { Stretch }
import ./samples {
  car_request, follow, motorway, outline, plan, range, reading, request, road, slower, with_field,
}

test "a curve has to cover the whole battery, in order" {
  var panels = Panels.new()
  (good, bad) = each((":100,", ":99,"), (":80,", ":50,"), (":50,", ":0,"), (`"kw":30`, `"kw":0`))
  expect panels.refusal(car_request("c").replace(good, bad)) == "bad_request"
}

test "a route may have 10,000 stretches and 1,000 chargers" {
  var panels = with_reading(60_000)
  expect panels.ask(plan("p", motorway(10_000) + List.filled(9_000, road(1)))) == ""
  expect panels.refusal(plan("q", motorway(10_010))) == "bad_request"
  expect panels.refusal(plan("q", List.filled(10_001, road(1)))) == "bad_request"
}

test "a misspelled field of a comparison is refused" {
  var panels = with_reading(31_000)
  (good, bad) = each(("rise_m", "rise"), ("\"route", `"folow":true,"route`))
  expect panels.refusal(slower("eco", [road(9, 900)], 80).replace(good, bad)) == "bad_request"
}

test "a bad request is answered by its id, and says what's wrong" {
  var panels = with_car()
  reply = json.parse(panels.ask(request("b", "reading", `"battery_wh":1,"odometer_m":1,"x":1`)))
  expect reply.at("id").text() == "b" and reply.at("code").text() == "bad_request"
  expect reply.at("message").text().contains(`"x"`)
  expect panels.refusal(`{"id":"a","type":"fly"}`) == "bad_request"
}

test "an object with an id is answered by that id, whatever else is wrong with it" {
  var panels = with_reading(60_000)
  flaw = each(
    `"speed_kmh":90`,
    `"speed_kmh":100`,
    `"type":"range"`,
    `"id":"gauge"`,
    `"id":"nav"`,
    `"id":7`,
    `"route":[{"meters":1,"meters":1,"speed_kmh":1}]`,
    `"route":[{"name":"\ud83d","meters":1,"speed_kmh":1}]`,
    `"x":{"a":1,"a":2}`,
    `"x":1e999999`,
    "\"x\":{"[".repeat(20_000)}{"]".repeat(20_000)}",
  )

  expect outline(panels.ask(with_field(range("gauge"), flaw))) == ["gauge bad_request 1"]
}

type Copies = Int where 0 <= it <= 100
type Value = null | bool(Bool) | number(Int) | text(Text, Copies) | list(List<Int?>) | object(Text)

fn Value.json(self) -> Text {
  match self {
    :null => "null"
    :bool(bool) => json.encode(bool)
    :number(number) => json.encode(number)
    :text(text, copies) => json.quote(text.repeat(copies))
    :list(items) => json.encode(items)
    :object(name) => "\{{json.quote(name)}:1}"
  }
}

test "whatever a panel has for an id, it gets one reply under it, and the others go on" (
  id: Value,
  has_unknown_field: Bool,
) {
  given = if has_unknown_field { "{id.json()},\"x\":1" } else { id.json() }
  var panels = with_reading(60_000)
  _ = panels.ask(plan("another panel's call", motorway(20)))
  answer = panels.ask(range("gauge").replace(`"gauge"`, given))
  expect answer != "closed"
  reply = json.parse(answer)
  is_valid = id is :text(text, copies) and 1 <= text.size * copies <= 64 and not has_unknown_field
  expect reply.at("id").json() == id.json()
  expect reply.at("code").opt_text() == if is_valid { none } else { "bad_request" }
  expect outline(panels.finish()) == ["another panel's call plan 1"]
}

// The last two are half a surrogate pair, and "id" with an escape.
table FieldName | written: Str {
  id            | `"id"`
  kind          | `"type"`
  route         | `"route"`
  empty         | `""`
  broken        | `"\ud83d"`
  escaped_id    | `"\u0069d"`
}

type Blank = List<Space>

table Space       | written: Str {
  space           | " "
  tab             | "\t"
  carriage_return | "\r"
}

fn written(blank: Blank) -> Text { blank.map(space => space.written).join("") }

test "any JSON object gets one reply, under its first id or null, and the others go on" (
  members: List<(FieldName, Value)>,
  padding: Blank,
) {
  fields = members.map(((name, value)) => "{name.written}:{value.json()}")
  gap = written(padding)
  var panels = following(60_000, follow("nav", motorway(20)))
  replies = panels.dashboard.receive("{gap}\{{fields.join(",{gap}")}}{gap}") else panic("it closed")

  id = members.first_where(((name, _)) => name is :id | :escaped_id)?.1.json() else "null"
  expect replies.size == 1
  expect replies[0].line().starts_with("\{\"type\":\"error\",\"id\":{id},")
  expect panels.reply_to(reading("b", 50_000, 0)).answer is :plan(_)
}

test "a blank line is skipped, and any other that isn't an object ends the connection" (
  value: Value,
  padding: Blank,
) {
  var panels = following(60_000, follow("nav", motorway(20)))
  expect panels.dashboard.receive(written(padding))?.size == 0
  expect (panels.dashboard.receive(written(padding) + value.json()) is none)
    == (value is not :object(_))
}

test "an id that can't be used comes back as it was written" {
  var panels = with_reading(60_000)
  id = each("1e999999", `"\ud83d"`, `{"a":1,"a":2}`, "[".repeat(20_000) + "]".repeat(20_000))
  expect panels.ask(range("gauge").replace(`"gauge"`, id))
    .contains("\"id\":{id},\"open\":false,\"reading\":1,\"code\":\"bad_request\"")
}

test "a name that's cut in the middle of a character is a bad request" {
  var panels = with_reading(60_000)
  line = plan("p", [Stretch { ..road(1), name: "é" }]).trim().bytes.replace("é", [0xc3])
  replies = panels.dashboard.receive(line) else panic("the line has an id")
  expect replies.map(reply => outline(reply.line())) == [["p bad_request 1"]]
}

test "a line that isn't a JSON object ends the connection" {
  var panels = with_car()
  line = each("hello", "[]", `{"id":"a"`, "\{} \{}", "\u{b}", "\u{c}", "\u{a0}")
  expect panels.dashboard.receive(line) is none
}
