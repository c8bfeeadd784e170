import ./samples { usual_wishes }

// A battery of 100 Wh, so that a percent is a watt-hour.
const battery: Battery = Battery { capacity_wh: 100 }

fn percent(n: Int) -> Int { n * 3_600_000 }

fn road(drain: Int) -> Leg { Leg { drain: percent(drain) } }

fn charger(drain: Int) -> Leg { Leg { drain: percent(drain), charger_kw: 50 } }

fn trip(start: Int, legs: [Leg]) -> Trip {
  Trip { battery, wishes: usual_wishes, start: percent(start), legs }
}

test "a trip may touch the reserve, but not go under it" {
  expect trip(50, [road(40)]).first_blocked() is none
  expect trip(50, [Leg { drain: percent(40) + 1 }]).first_blocked()
    == Blocked { leg: 0, shortfall: 1 }
}

test "a climb can't borrow from the descent after it" {
  hill = trip(50, [road(5), road(40), road(-30)])
  expect hill.first_blocked() == Blocked { leg: 1, shortfall: percent(5) }
  expect hill.drive([0, 0, 0]) is none
}

test "a descent on a full battery isn't saved for later" {
  valley = trip(95, [road(-30), road(91)])
  expect valley.first_blocked() == Blocked { leg: 1, shortfall: percent(1) }
}

test "the first of several gaps is named, though every charger before it is used" {
  gaps = trip(20, [charger(80), charger(50), road(50), charger(95)])
  expect gaps.first_blocked() == Blocked { leg: 2, shortfall: percent(10) }
}

test "a car that's under its reserve only goes on from a charger" {
  expect trip(5, [road(-30)]).first_blocked() == Blocked { leg: 0, shortfall: percent(5) }
  expect trip(5, [charger(30)]).first_blocked() is none
  expect trip(5, [charger(30)]).drive([40])?.lowest == percent(10)
}

test "an itinerary stops only where there's a charger and something to add" {
  legs = [charger(20), road(10), charger(60), road(-15)]
  itinerary = trip(50, legs).drive([30, 100, 75, 0]) else panic("it's safe")
  expect itinerary.stops == [Stop { leg: 2, from: percent(20), to_percent: 75 }]
  expect itinerary.lowest == percent(15) and itinerary.end == percent(30)
  expect trip(50, legs).drive([30, 100, 69, 0]) is none
}

fn floors(buffer_percent: Percent, start: Int, legs: [Leg]) -> List<Int> {
  Trip(battery, Wishes { ..usual_wishes, buffer_percent }, percent(start), legs).legs
    .map(leg => leg.floor / percent(1))
}

test "a floor gives way to what filling up would leave, and only there" {
  legs = [road(38), charger(50), road(37), road(-5), charger(20)]
  expect floors(0, 50, legs) == [10, 10, 10, 10, 10]
  expect floors(5, 50, legs) == [12, 15, 13, 15, 15]
  expect floors(100, 50, legs) == [12, 50, 13, 18, 80]
  expect floors(100, 95, [road(-30), road(1)]) == [100, 99]
}

test "the floors after a charger don't depend on the road before it" {
  wall = List.filled(20, Leg { drain: 1 << 60 })
  expect floors(5, 50, wall + [charger(87)]) == List.filled(20, 0) + [13]
}
