// How far the car can go without charging.
import ../panels { with_car }
import ../samples { range, reading, road }

test "a range question uses the latest reading" {
  var panels = with_car()
  expect panels.refusal(range("r")) == "no_reading"
  _ = panels.ask(reading("b", 60_000))
  expect panels.ask(range("r"))
    == `{"type":"range","id":"r","open":false,"reading":1,"meters":352599}`
  _ = panels.ask(reading("b", 12_000))
  expect panels.ask(range("r"))
    == `{"type":"range","id":"r","open":false,"reading":2,"meters":39177}`
}

test "a range question may give the road ahead, which can't be steeper than a wall" {
  var panels = with_car()
  _ = panels.ask(reading("b", 12_000))
  hill = range("r", [road(10, 1_000)])
  expect panels.ask(hill) == `{"type":"range","id":"r","open":false,"reading":1,"meters":7908}`
  expect panels.refusal(hill.replace("10000", "999")) == "bad_request"
}
