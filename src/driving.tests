import ./batteries { from_watt_hours }
import ./samples { hatchback, road, textbook_drain }

test "the drain is the textbook's, rounded up" (
  mass: cars.Mass,
  drag: cars.DragArea,
  rolling: cars.Rolling,
  accessories: cars.Watts,
  drive: cars.Efficiency,
  regen: cars.Percent,
  stretch: Stretch,
) {
  car = Car {
    ..hatchback(),
    mass_kg: mass,
    drag_area_cm2: drag,
    rolling_n_per_t: rolling,
    accessories_w: accessories,
    drive_percent: drive,
    regen_percent: regen,
  }

  // Two forces and two results are each rounded up by less than 1 mN.
  excess = F64(drain_per_meter(car, stretch)) - textbook_drain(car, stretch) * 1000.0
  expect -0.001 < excess < 2.0 * 100.0 / F64(drive) + 2.0
}

// 180 N of rolling and 300 N of drag at 90%, and 18 N's worth of accessories.
expect drain_per_meter(hatchback(), road(1)) == 551_334

fn range_of(watt_hours: cars.WattHours, ahead: [Stretch], speed_kmh: Speed = 100) -> Int {
  range(hatchback(), 0, 10, from_watt_hours(watt_hours), ahead, speed_kmh)
}

test "the range ends at the reserve, and is longer at a lower speed" {
  expect range_of(60_000, []) == 352_599
  expect range_of(60_000, [road(100), road(900)]) == 352_599
  expect range_of(60_000, [], 80) == 446_041
  expect range_of(each(0, 5_999, 6_000), []) == 0
}

test "the range can end on a climb that the descent would pay back" {
  expect range_of(12_000, []) == 39_177
  expect range_of(12_000, [road(10, 1_000), road(10, -1_000)]) == 7_908
}

test "a descent adds range, but not beyond a full battery" {
  expect range_of(6_000, [road(10, -1_000)]) > 20_000
  expect range_of(60_000, [road(10, -1_000)]) == 10_000 + 352_599
}

// 10 km of this descent give back 2,420 Wh, and level road takes 153.1 Wh for each km.
test "extra use shortens the range, downhill too, and beyond the route" {
  start = from_watt_hours(30_000)
  expect range(hatchback(), 30, 10, start, each([], [road(100)], [road(900)]), 100) == 131_041
  expect range(hatchback(), 0, 10, start, [road(10, -1_000)], 100) == 182_512
  expect range(hatchback(), 1_000, 10, start, [road(10, -1_000)], 100) == 24_239
  expect range(hatchback(), 1_000, 10, start, [road(100, -10_000)], 100) == 31_662
}
