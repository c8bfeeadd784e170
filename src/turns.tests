import ./panels { with_reading }
import ./routes { Stretch }
import ./samples { follow, plan, reading, road }

type Micros = Int where 1 <= it <= 10_000
type Rival = answers(Micros) | searches(Micros)
type Rivals = List<Rival> where it.size <= 7

// Planning it takes a turn for each charger, and little real time.
fn long_gaps(chargers: Int) -> List<Stretch> { List.filled(chargers, road(340, 0, 150)) }

// This does what talk.stet does, with a line always waiting, and with drawn times for the work.
test "whatever each line and turn costs, a call has a ninth of the time, and nobody waits long" (
  rivals: Rivals,
  own: Micros,
  line: Micros,
) {
  var panels = with_reading(60_000), costs = Map<Text, Duration>(), heard = Map<Text, Duration>()
  for n, rival in rivals {
    :answers(cost) = rival else continue
    _ = panels.ask(follow("{n}", [road(1)]))
    costs["{n}"] = cost * 1us
    heard["{n}"] = 0s
  }

  _ = panels.finish()
  for n, rival in rivals {
    :searches(cost) = rival else continue
    _ = panels.ask(plan("{n}", long_gaps(100)))
    costs["{n}"] = cost * 1us
  }

  _ = panels.ask(plan("p", long_gaps(60)))
  costs["p"] = own * 1us
  alone = costs["p"] * 61
  var now = 0s, last_line = 0s
  while panels.dashboard.is_open("p") {
    if panels.dashboard.may_read() {
      _ = panels.ask(reading("b", 60_000))
      while panels.dashboard.may_read() {
        panels.dashboard.count_line(line * 1us)
        now += line * 1us
      }

      last_line = now
    }

    reply = panels.dashboard.work()
    id = panels.dashboard.schedule.last_turn else panic("a call had the turn")
    if reply is some(ready) { expect ready.id == :valid(id) }
    now += costs[id]
    if reply?.open == true { heard[id] = now }
    panels.dashboard.count_turn(costs[id], replies: reply is not none)
    expect now <= alone * 9 + 1s and now - last_line <= 250ms
    expect heard.all((_, at) => now - at <= 1s)
  }
}

test "a range question doesn't wait for the calls, even behind eight of the largest lines" {
  var panels = with_reading(60_000)
  for n in 0..8 {
    _ = panels.ask(plan("p{n}", long_gaps(2)))
    panels.dashboard.count_line(30ms)
  }

  expect panels.dashboard.may_read()
}

test "small lines get their share of a long turn, however many that is" {
  var panels = with_reading(60_000), lines = 0
  _ = panels.ask(plan("p", long_gaps(2)))
  reply = panels.dashboard.work()
  panels.dashboard.count_turn(4ms, replies: reply is not none)
  while panels.dashboard.may_read() {
    panels.dashboard.count_line(10us)
    lines += 1
  }

  expect lines == 200
}

test "a call that stalled on a slow reader soon has its next turn" {
  var panels = with_reading(60_000)
  _ = panels.ask(follow("nav", [road(1)]))
  _ = panels.ask(plan("p", long_gaps(100)))
  var answers = 0
  for _ in 0..30 {
    reply = panels.dashboard.work()
    if reply is not none { answers += 1 }
    panels.dashboard.count_turn(if reply is none { 10ms } else { 20s }, replies: reply is not none)
    _ = panels.ask(reading("b", 60_000))
  }

  expect answers == 2
}
