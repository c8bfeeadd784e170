// The messages on the wire. Each is one line of JSON.
import format
import json { Json }
import ./cars { Car, Extra, Percent, WattHours }
import ./plans { Comparison, Impossible, Plan }
import ./routes { Route, Speed }
import ./wishes { ChargeLimit, StopMinutes, Wishes }

// A panel picks an id for each request, and the replies carry it back.
pub type Id = Text where 1 <= it.size <= 64

// What a panel gave as its id. One that's invalid is carried back too, in the request's refusal,
// and one that's missing is carried back as null.
pub type GivenId = valid(Id) | invalid(json.RawJson)

pub GivenId is Json

pub GivenId is StandIn {
  fn stand_in(self) -> json.RawJson {
    match self {
      :valid(id) => json.encode_raw(id)
      :invalid(value) => value
    }
  }

  fn from_stand_in(take value: json.RawJson) -> GivenId? {
    :valid(json.decode_strict<Id>(value.text()) catch _ { return :invalid(value) })
  }
}

pub type Odometer = Int where 0 <= it <= 1_000_000_000_000

pub data Request is Json { id: Id, command: format.Flat<Command> }

pub type Command =
  | car(Car)
  | reading(Reading)
  | range(RangeQuestion)
  | plan(PlanQuestion)
  | slower(SlowerQuestion)
  | cancel(Cancel)

pub Command is Json { tag = :member("type") }

pub data Reading { battery_wh: WattHours, odometer_m: Odometer }

// `speed_kmh` is for the level road that's assumed beyond the route.
pub data RangeQuestion {
  reserve_percent: Percent,
  speed_kmh: Speed,
  route: Route = [],
  extra_wh_per_km: Extra = 0,
}

pub data PlanQuestion {
  reserve_percent: Percent,
  route: Route,
  stop_minutes: StopMinutes = 5,
  start_odometer_m: Odometer? = none,  // where the route began, if not at the latest reading
  follow: Bool = false,  // whether to answer again after each reading
  extra_wh_per_km: Extra = 0,  // what the car uses beyond the model, or where learning starts
  buffer_percent: Percent = 0,
  max_charge_percent: ChargeLimit = 100,
  learn: Bool = false,  // whether to measure the extra from the readings
} where follow or not learn, "can't learn without following"

pub fn PlanQuestion.wishes(self) -> Wishes {
  PlanQuestion { reserve_percent, buffer_percent, max_charge_percent, stop_minutes, .. } = self
  Wishes { reserve_percent, buffer_percent, max_charge_percent, stop_minutes }
}

pub data SlowerQuestion { max_speed_kmh: Speed, trip: format.Flat<PlanQuestion> }

pub data Cancel { call: Id }

pub data Reply is Json {
  id: GivenId?,   // none in a message about the whole connection, which then closes
  open: Bool,     // whether a call with this id is still open
  reading: Int?,  // the number of the latest reading, counting from 1, which any answer is for
  // The figure that a learning call's answer used.
  extra_wh_per_km: Extra? = none,
  answer: format.Flat<Answer>,
}

pub type Answer =
  | ok
  | range(Range)
  | plan(Plan)
  | impossible(Impossible)
  | comparison(Comparison)
  | arrived
  | canceled
  | error(Refusal)

pub Answer is Json { tag = :member("type") }

pub data Range { meters: Int }

pub data Refusal { code: Code, message: Text }

pub type Code =
  | bad_line
  | line_too_long
  | server_full
  | idle
  | shutting_down
  | bad_request
  | no_car
  | different_car
  | no_reading
  | over_capacity
  | stale_reading
  | id_in_use
  | too_many_calls
  | not_on_route
  | no_such_call

// What a line turned out to be.
pub type Line = request(Request) | bad_request(id: GivenId, reason: Text) | blank | bad_line

const blanks = ascii_set(" \t\r")

// A misspelled field is refused, since skipping it could turn a hill into level road.
pub fn parse(line: [u8]) -> Line {
  if line.all(byte => blanks.has(byte)) { return :blank }

  :request(json.decode_strict<Request>(line) catch e {
    return :bad_request(id_in(line) else return :bad_line, e.public_message())
  })
}

// Returns none if the line isn't a JSON object. That closes the connection for every panel, so this
// overlooks all that it can: repeated fields, deep nesting and bytes that aren't UTF-8. Of several
// ids, it takes the first.
fn id_in(line: [u8]) -> GivenId? {
  lenient = json.Options { allow_duplicates: true, keep_deeper_raw: true }
  document = json.parse_with(line.utf8_lossy(), lenient) catch _ { return none }
  for member in try document.root().as_object() {
    if member.name == "id" {
      return member.value.decode<GivenId>() catch _ { break }
    }
  }

  :invalid(json.encode_raw<Id?>(none))
}

pub fn Reply.line(self) -> Text { "{json.encode(self)}\n" }

// The last line on a connection that the server closes.
pub fn goodbye(code: Code, message: Str) -> Text {
  answer: Answer = :error(Refusal { code, message })
  Reply { id: none, open: false, reading: none, answer: format.Flat(answer) }.line()
}
