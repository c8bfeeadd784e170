// How far the car can go without charging.
import ../panels { Told, with_car, with_reading }
import ../plans { Impossible, Plan }
import ../routes { Stretch }
import ../samples { plan, range, reading, road }

test "a range question uses the latest reading" {
  var panels = with_car()
  expect panels.refusal(range("r")) == "no_reading"
  _ = panels.ask(reading("b", 60_000))
  expect panels.ask(range("r"))
    == `{"type":"range","id":"r","open":false,"reading":1,"meters":352599}`
  _ = panels.ask(reading("b", 12_000))
  expect panels.ask(range("r"))
    == `{"type":"range","id":"r","open":false,"reading":2,"meters":39177}`
}

test "a range question may give the road ahead, which can't be steeper than a wall" {
  var panels = with_car()
  _ = panels.ask(reading("b", 12_000))
  hill = range("r", [road(10, 1_000)])
  expect panels.ask(hill) == `{"type":"range","id":"r","open":false,"reading":1,"meters":7908}`
  expect panels.refusal(hill.replace("10000", "999")) == "bad_request"
}

test "a range's route begins at the car, and its chargers are ignored" {
  var panels = with_reading(30_000, 500_000)
  charger_kw = each(none, some(150))
  route = [120, 80].map(speed_kmh => Stretch { meters: 50_000, speed_kmh, charger_kw })
  expect Told(panels.ask(range("r", route))).meters() == 154_156
}

test "a descent doesn't help a car that's under its reserve" {
  descent = [road(10, -1_000)]
  var under = with_reading(5_999)
  expect Told(under.ask(range("r", descent))).meters() == 0
  expect under.reply_to(plan("p", descent)).answer
    is :impossible(Impossible { stretch: 0, short_wh: 1, .. })

  var at_reserve = with_reading(6_000)
  expect Told(at_reserve.ask(range("r", descent))).meters() == 25_801
  expect at_reserve.reply_to(plan("p", descent)).plan()
    is Plan { stops: [], used_wh: -2_420, lowest_percent: 10, arrive_percent: 14, .. }
}
