import ./samples { hatchback }

fn time(charger_kw: Kilowatts, from_wh: cars.WattHours, to_percent: Percent) -> Duration {
  charging = Charging(Battery { capacity_wh: 60_000 }, hatchback().curve)
  charging.time(charger_kw, batteries.from_watt_hours(from_wh), to_percent)
}

test "charging slows as the battery fills" {
  expect time(350, 0, 50) == 15m        // 30 kWh at 120 kW
  expect time(350, 30_000, 80) == 18m   // 18 kWh at 60 kW
  expect time(350, 48_000, 100) == 24m  // 12 kWh at 30 kW
  expect time(350, 0, 100) == 57m
}

test "a weak charger sets the pace until the curve falls below it" {
  expect time(40, 0, 100) == 72m + 24m
}

test "charging may begin between two percents" {
  expect time(350, 29_900, 51) == 3s + 36s
  expect time(350, 60_000, 100) == 0s
}
