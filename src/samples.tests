// Sample values and request lines, for the other tests.
import json
import ./cars { Band, Car }
import ./routes { Stretch }

// A family car with a 60 kWh battery.
pub fn hatchback() -> Car {
  Car {
    capacity_wh: 60_000,
    mass_kg: 2_000,
    drag_area_cm2: 6_480,
    rolling_n_per_t: 90,
    drive_percent: 90,
    regen_percent: 60,
    accessories_w: 500,
    curve: [
      Band { up_to_percent: 50, kw: 120 },
      Band { up_to_percent: 80, kw: 60 },
      Band { up_to_percent: 100, kw: 30 },
    ],
  }
}

// A stretch that's driven at 100 km/h.
pub fn road(km: Int, rise_m: Int = 0, charger_kw: cars.Kilowatts? = none) -> Stretch {
  Stretch { meters: km * 1000, rise_m, speed_kmh: 100, charger_kw }
}

// The textbook formula, in joules per meter.
pub fn textbook_drain(car: Car, stretch: Stretch) -> F64 {
  speed = F64(stretch.speed_kmh) / 3.6
  mass = F64(car.mass_kg)
  force = mass / 1000.0 * F64(car.rolling_n_per_t)
    + 0.5 * 1.2 * F64(car.drag_area_cm2) / 10_000.0 * speed * speed
    + mass * 9.81 * F64(stretch.rise_m) / F64(stretch.meters)
  share = if force > 0.0 { 100.0 / F64(car.drive_percent) } else { F64(car.regen_percent) / 100.0 }
  force * share + F64(car.accessories_w) / speed
}

// `fields` is the rest of the object, as in `"speed_kmh":100`.
pub fn request(id: Str, kind: Str, fields: Str) -> Text {
  "\{\"id\":\"{id}\",\"type\":\"{kind}\",{fields}}\n"
}

pub fn car_request(id: Str, car: Car = hatchback()) -> Text {
  request(id, "car", json.encode(car).trim_prefix("\{").trim_suffix("}"))
}

pub fn reading(id: Str, battery_wh: Int, odometer_m: Int = 0) -> Text {
  request(id, "reading", "\"battery_wh\":{battery_wh},\"odometer_m\":{odometer_m}")
}

pub fn range(id: Str, more: Str = "") -> Text {
  request(id, "range", `"reserve_percent":10,"speed_kmh":100` + more)
}

// A level route with a charger every 10 km. Planning it takes a turn for each.
pub fn motorway(km: Int) -> List<Stretch> { List.filled(km / 10, road(10, charger_kw: 150)) }

// `more` is any other fields, each after a comma.
pub fn plan(id: Str, route: [Stretch], more: Str = "") -> Text {
  request(id, "plan", "\"reserve_percent\":10,\"route\":{json.encode(route)}{more}")
}

// Shortens each line of replies to its id, its type or error code, the reading that it's for, and
// whether its call is still open.
pub fn outline(replies: Str) -> List<Text> {
  replies.lines().map(line => {
    reply = json.parse(line)
    kind = reply.at("code").opt_text() else reply.at("type").text()
    id = reply.at("id").opt_text() else return kind
    "{id} {kind} {reply.at("reading").int()}{if reply.at("open").bool() { " open" } else { "" }}"
  })
}

pub fn follow(id: Str, route: [Stretch]) -> Text { plan(id, route, `,"follow":true`) }

pub fn cancel(id: Str, call: Str) -> Text { request(id, "cancel", "\"call\":\"{call}\"") }

pub fn slower(id: Str, route: [Stretch], max_speed_kmh: Int, more: Str = "") -> Text {
  plan(id, route, ",\"max_speed_kmh\":{max_speed_kmh}{more}").replace(`"plan"`, `"slower"`)
}
