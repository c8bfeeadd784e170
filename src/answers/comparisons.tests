// The effect of driving slower.
import ../panels { with_reading }
import ../plans { Comparison, Impossible, Plan }
import ../samples { chargers_every_5_km, motorway, road, slower }

test "driving slower takes longer and saves energy" {
  var panels = with_reading(60_000)
  expect panels.reply_to(slower("eco", [road(200)], 80)).comparison()
    is Comparison { extra_minutes: some(30), saved_wh: some(6_417), .. }
}

test "driving slower can be quicker, if it saves a stop at a weak charger" {
  var panels = with_reading(31_000)
  comparison =
    panels.reply_to(slower("eco", [road(100), road(100, charger_kw: 7)], 80)).comparison()
  expect comparison.usual is :plan(Plan { stops: [_], minutes: 176, .. })
  expect comparison.slower is :plan(Plan { stops: [], minutes: 150, .. })
  expect comparison.extra_minutes == -26
}

test "driving slower can make a trip possible" {
  var panels = with_reading(31_000)
  expect panels.reply_to(slower("eco", [road(200)], 80)).comparison()
    is Comparison { usual: :impossible(_), slower: :plan(_), extra_minutes: none, saved_wh: none }
}

test "a stretch that's already slower keeps its speed" {
  var panels = with_reading(31_000)
  comparison = panels.reply_to(slower("eco", motorway(300), 120)).comparison()
  expect comparison.usual == comparison.slower and comparison.extra_minutes == 0
}

test "the cost of driving slower doesn't count the rounding of each stop" {
  var panels = with_reading(30_000)
  expect panels.reply_to(slower("eco", chargers_every_5_km(), 110)).comparison() is Comparison {
    usual: :plan(Plan { minutes: 367, .. }),
    slower: :plan(Plan { minutes: 387, .. }),
    extra_minutes: some(20),
    ..,
  }
}

test "crawling uses more energy, and can make a trip impossible" {
  var panels = with_reading(30_000)
  expect panels.reply_to(slower("eco", [road(100)], 4)).comparison()
    is Comparison { extra_minutes: some(1_440), saved_wh: some(-2_756), .. }
  expect panels.reply_to(slower("eco", [road(100)], 2)).comparison() is Comparison {
    usual: :plan(Plan { minutes: 60, .. }),
    slower: :impossible(Impossible { short_wh: 6_560, .. }),
    extra_minutes: none,
    saved_wh: none,
  }
}
