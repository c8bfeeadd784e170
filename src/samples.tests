// Sample values and request lines, for the other tests.
import format
import json { Json }
import ./cars { Band, Car }
import ./routes { Stretch }
import ./wishes { Wishes }

// A family car with a 60 kWh battery.
pub fn hatchback() -> Car {
  Car {
    capacity_wh: 60_000,
    mass_kg: 2_000,
    drag_area_cm2: 6_480,
    rolling_n_per_t: 90,
    drive_percent: 90,
    regen_percent: 60,
    accessories_w: 500,
    curve: [
      Band { up_to_percent: 50, kw: 120 },
      Band { up_to_percent: 80, kw: 60 },
      Band { up_to_percent: 100, kw: 30 },
    ],
  }
}

// What a call with a reserve of 10 percent and no options asks for.
pub const usual_wishes: Wishes = Wishes {
  reserve_percent: 10,
  buffer_percent: 0,
  max_charge_percent: 100,
  stop_minutes: 5,
}

// A stretch that's driven at 100 km/h.
pub fn road(km: Int, rise_m: Int = 0, charger_kw: cars.Kilowatts? = none) -> Stretch {
  Stretch { meters: km * 1000, rise_m, speed_kmh: 100, charger_kw }
}

// A level route with a charger every 10 km. Planning it takes a turn for each.
pub fn motorway(km: Int) -> List<Stretch> { List.filled(km / 10, road(10, charger_kw: 150)) }

pub fn services() -> List<Stretch> {
  [road(140), Stretch { ..road(200, charger_kw: 150), name: "Services" }]
}

pub fn chargers_every_5_km() -> List<Stretch> {
  List.filled(120, Stretch { ..road(5, charger_kw: 150), speed_kmh: 120 })
}

// The textbook formula, in joules per meter.
pub fn textbook_drain(car: Car, stretch: Stretch) -> F64 {
  speed = F64(stretch.speed_kmh) / 3.6
  mass = F64(car.mass_kg)
  force = mass / 1000.0 * F64(car.rolling_n_per_t)
    + 0.5 * 1.2 * F64(car.drag_area_cm2) / 10_000.0 * speed * speed
    + mass * 9.81 * F64(stretch.rise_m) / F64(stretch.meters)
  share = if force > 0.0 { 100.0 / F64(car.drive_percent) } else { F64(car.regen_percent) / 100.0 }
  force * share + F64(car.accessories_w) / speed
}

// `fields` is the rest of the object, as in `"speed_kmh":100`.
pub fn request(id: Str, kind: Str, fields: Str) -> Text {
  "\{\"id\":\"{id}\",\"type\":\"{kind}\",{fields}}\n"
}

fn fields_of<T: Json>(record: T) -> Text { json.encode(record).trim_prefix("\{").trim_suffix("}") }

pub fn car_request(id: Str, car: Car = hatchback()) -> Text { request(id, "car", fields_of(car)) }

pub fn reading(id: Str, battery_wh: Int, odometer_m: Int = 0) -> Text {
  request(id, "reading", "\"battery_wh\":{battery_wh},\"odometer_m\":{odometer_m}")
}

data RangeFields is Json {
  reserve_percent: Int = 10,
  speed_kmh: Int = 100,
  route: List<Stretch>?,
  extra_wh_per_km: Int?,
}

pub fn range(id: Str, route: List<Stretch>? = none, extra_wh_per_km: Int? = none) -> Text {
  request(id, "range", fields_of(RangeFields { route, extra_wh_per_km }))
}

// An option that's none is left out of the line, and so gets the server's default. The numbers have
// no ranges, so that a test can send one that's refused.
pub data CallOptions {
  stop_minutes: Int? = none,
  start_odometer_m: Int? = none,
  follow: Bool? = none,
  extra_wh_per_km: Int? = none,
  buffer_percent: Int? = none,
  max_charge_percent: Int? = none,
  learn: Bool? = none,
}

pub const learns: CallOptions = CallOptions { follow: true, learn: true }

data CallFields is Json {
  reserve_percent: Int = 10,
  route: List<Stretch>,
  max_speed_kmh: Int? = none,
  options: format.Flat<CallOptions>,
}

pub fn plan(id: Str, route: [Stretch], options: CallOptions = CallOptions {}) -> Text {
  request(id, "plan", fields_of(CallFields { route, options: format.Flat(options) }))
}

pub fn follow(id: Str, route: [Stretch]) -> Text { plan(id, route, CallOptions { follow: true }) }

pub fn slower(
  id: Str,
  route: [Stretch],
  max_speed_kmh: Int,
  options: CallOptions = CallOptions {},
) -> Text {
  fields = CallFields { route, max_speed_kmh, options: format.Flat(options) }
  request(id, "slower", fields_of(fields))
}

pub fn cancel(id: Str, call: Str) -> Text { request(id, "cancel", "\"call\":\"{call}\"") }

// Adds a field as it's written, such as `"learn":1`, for a line that no valid request would have.
pub fn with_field(line: Str, field: Str) -> Text { "{line.trim().trim_suffix("}")},{field}}\n" }

// Shortens each line of replies to its id, its type or error code, the reading that it's for, and
// whether its call is still open.
pub fn outline(replies: Str) -> List<Text> {
  replies.lines().map(line => {
    reply = json.parse(line)
    kind = reply.at("code").opt_text() else reply.at("type").text()
    id = reply.at("id").opt_text() else return kind
    "{id} {kind} {reply.at("reading").int()}{if reply.at("open").bool() { " open" } else { "" }}"
  })
}
