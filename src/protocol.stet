// The messages on the wire. Each is one line of JSON.
import format
import json { Json }
import ./cars { Car, Percent, WattHours }
import ./routes { Route, Speed }

// A panel picks an id for each request, and the replies carry it back.
pub type Id = Text where 1 <= it.size <= 64

pub type Odometer = Int where 0 <= it <= 1_000_000_000_000

pub data Request is Json { id: Id, command: format.Flat<Command> }

pub type Command = car(Car) | reading(Reading) | range(RangeQuestion)
pub Command is Json { tag = :member("type") }

pub data Reading { battery_wh: WattHours, odometer_m: Odometer }

// `speed_kmh` is for the level road that's assumed beyond the route.
pub data RangeQuestion { reserve_percent: Percent, speed_kmh: Speed, route: Route = [] }

// `id` is none in a message about the whole connection, which then closes.
pub data Reply is Json { id: Id?, answer: format.Flat<Answer> }

pub type Answer = ok | accepted(Accepted) | range(Range) | error(Refusal)
pub Answer is Json { tag = :member("type") }

// A connection's readings are numbered from 1.
pub data Accepted { reading: Int }

// In each answer, `reading` is the number of the reading that it was worked out from.
pub data Range { reading: Int, meters: Int }

pub data Refusal { code: Code, message: Text }

pub type Code =
  | bad_line
  | line_too_long
  | server_full
  | idle
  | shutting_down
  | bad_request
  | no_car
  | different_car
  | no_reading
  | over_capacity
  | stale_reading

// What a line turned out to be.
pub type Line = request(Request) | bad_request(id: Id, reason: Text) | bad_line

// A misspelled field is refused, since skipping it could turn a hill into level road.
pub fn parse(line: [u8]) -> Line {
  :request(json.decode_strict<Request>(line) catch e {
    return :bad_request(id_in(line) else return :bad_line, e.public_message())
  })
}

fn id_in(line: [u8]) -> Id? {
  document = json.parse(line) catch _ { return none }
  Id.of(try document.at("id").as_text())
}

pub fn reply(id: Id?, answer: Answer) -> Reply { Reply { id, answer: format.Flat(answer) } }

pub fn Reply.line(self) -> Text { "{json.encode(self)}\n" }

// The last line on a connection that the server closes.
pub fn goodbye(code: Code, message: Str) -> Text {
  reply(none, :error(Refusal { code, message })).line()
}
