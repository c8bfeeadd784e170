// The charge that a driver wants to keep above the reserve.
import ../panels { leave_percents, with_reading }
import ../plans { Comparison, Impossible, Plan, Stop }
import ../routes { Stretch }
import ../samples { CallOptions, plan, range, road, services, slower, with_field }

test "a plan keeps the buffer from the first charger on, though the car gets there with less" {
  var panels = with_reading(30_000)
  expect panels.reply_to(plan("p", services(), CallOptions { buffer_percent: 5 })).answer
    is :plan(Plan {
      minutes: 230,
      lowest_percent: 14,
      arrive_percent: 15,
      stops: [Stop { leave_percent: 67, .. }],
      ..,
    })

  options = CallOptions { extra_wh_per_km: 30, buffer_percent: 5 }
  expect panels.reply_to(plan("p", services(), options)).answer
    is :impossible(Impossible { stretch: 0, short_wh: 1_641, .. })
}

test "a buffer gives way on a long gap, and the rest of the trip keeps it" {
  route = [road(50), road(100, charger_kw: 150), road(340, charger_kw: 50), road(100, 0, 150)]
  (buffer, leaves, minutes, lowest, arrive) = each(
    (0, [80, 97, 36], 438, 10, 10),
    (5, [80, 100, 41], 442, 13, 15),
    (100, [100, 100, 100], 496, 13, 74),
  )

  var panels = with_reading(30_000)
  found = panels.reply_to(plan("p", route, CallOptions { buffer_percent: buffer })).plan()
  expect leave_percents(found) == leaves and found.minutes == minutes
  expect (found.lowest_percent, found.arrive_percent) == (lowest, arrive)
}

fn over_the_summit() -> List<Stretch> {
  [
    Stretch { ..road(150), speed_kmh: 120 },
    Stretch { ..road(30, 1_500, 150), name: "Valley", speed_kmh: 70 },
    Stretch { ..road(40, -1_500), name: "Summit", speed_kmh: 70 },
  ]
}

test "both halves of a comparison keep the buffer, at the summit too" {
  var panels = with_reading(42_000)
  buffer = CallOptions { buffer_percent: 5 }
  calm = panels.reply_to(slower("eco", over_the_summit(), 90, buffer)).comparison()
  expect calm.usual is :plan(usual) and usual.minutes == 145 and leave_percents(usual) == [36]
  expect calm.slower is :plan(Plan { minutes: 160, stops: [], .. })

  options = CallOptions { buffer_percent: 5, extra_wh_per_km: 10 }
  windy = panels.reply_to(slower("eco", over_the_summit(), 90, options)).comparison()
  expect windy.usual is :plan(fast) and fast.minutes == 146 and leave_percents(fast) == [37]
  expect windy.slower is :plan(slow) and slow.minutes == 167 and leave_percents(slow) == [37]
  expect windy.extra_minutes == 21 and windy.saved_wh == 8_542

  outcome = each(calm.usual, calm.slower, windy.usual, windy.slower)
  expect outcome is :plan(Plan { lowest_percent: 15, arrive_percent: 19, .. })
}

// A full battery crosses this with 13% at 100 km/h, and with 31% at 80.
test "each half of a comparison gives way by itself" {
  var panels = with_reading(30_000)
  options = CallOptions { buffer_percent: 10 }
  expect panels.reply_to(slower("eco", [road(340, charger_kw: 150)], 80, options)).comparison()
    is Comparison {
      usual: :plan(Plan { arrive_percent: 13, .. }),
      slower: :plan(Plan { arrive_percent: 20, .. }),
      ..,
    }
}

test "a buffer is from 0 to 100 percent, and a range has none" {
  var panels = with_reading(30_000)
  options = CallOptions { buffer_percent: each(-1, 101) }
  line = each(plan("p", services(), options), slower("s", services(), 90, options))
  expect panels.refusal(line) == "bad_request"
  expect panels.refusal(with_field(range("r"), `"buffer_percent":0`)) == "bad_request"
}
