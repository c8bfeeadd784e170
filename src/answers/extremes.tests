// No valid car or route makes the planner panic.
import ../cars { Band, Car, Extra, Percent }
import ../panels { with_reading }
import ../routes { Route, Stretch }
import ../samples { CallOptions, hatchback, outline, plan, range, slower }
import ../wishes { ChargeLimit }

fn expect_answers(
  car: Car,
  route: [Stretch],
  battery_wh: Int,
  extra_wh_per_km: Extra,
  buffer_percent: Percent,
  max_charge_percent: ChargeLimit,
) {
  var panels = with_reading(battery_wh, car: car)
  expect outline(panels.ask(range("r", route, extra_wh_per_km))) == ["r range 1"]
  options = CallOptions { extra_wh_per_km, buffer_percent, max_charge_percent }
  _ = panels.ask(slower("eco", route, 1, options))
  expect outline(panels.finish())
    == [if route.is_empty() { "eco arrived 1" } else { "eco comparison 1" }]
}

test "any car on any route gets its answers" (
  car: Car,
  route: Route,
  percent: Percent,
  extra: Extra,
  buffer: Percent,
  max_charge: ChargeLimit,
) {
  expect_answers(
    car,
    route,
    car.capacity_wh * percent / 100,
    each(0, extra),
    each(0, buffer),
    each(100, max_charge),
  )
}

test "cars and roads at the ends of their ranges get their answers" {
  (mass_kg, drag_area_cm2, rolling_n_per_t, drive_percent, accessories_w) =
    each((1, 0, 1, 100, 0), (100_000, 200_000, 1_000, 1, 100_000))
  capacity_wh = each(1, 2_000_000)
  car = Car {
    capacity_wh,
    mass_kg,
    drag_area_cm2,
    rolling_n_per_t,
    drive_percent,
    regen_percent: 100,
    accessories_w,
    curve: [Band { up_to_percent: 100, kw: 1 }],
  }

  (meters, rise_m) = each((1, 1), (10_000, -10_000), (1_000_000, 10_000))
  stretch = Stretch { meters, rise_m, speed_kmh: each(1, 400) }
  route = [Stretch { ..stretch, charger_kw: 1 }] + List.filled(200, stretch)
  expect_answers(car, route, 0, each(0, 1_000), each(0, 100), each(50, 100))
}

// Each stretch takes 1,538 kWh, so the stops come to 35 years, and `forever` is only 31.
test "a trip is planned however long its charging takes" {
  stretch = Stretch { meters: 1_000_000, speed_kmh: 400, charger_kw: 1 }
  var panels = with_reading(0, car: Car { ..hatchback(), capacity_wh: 2_000_000 })
  _ = panels.ask(plan("p", List.filled(200, stretch)))
  expect outline(panels.finish()) == ["p plan 1"]
}
