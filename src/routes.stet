// A route, as a panel describes it.
import json { Json }
import ./cars
import ./journeys

pub const max_stretches = 10_000
pub const max_chargers = 1_000

// No odometer matches a route to the meter, so a car is at a charger until it's further past it.
pub const charger_reach_m = 200

pub type Meters = Int where 1 <= it <= 1_000_000
pub type Rise = Int where -10_000 <= it <= 10_000
pub type Speed = Int where 1 <= it <= 400
pub type Name = Text where it.size <= 100

// A piece of road with one slope and one speed. A hill is two stretches, one up and one down.
pub data Stretch is Json {
  name: Name? = none,
  meters: Meters,
  rise_m: Rise = 0,  // negative for a descent
  speed_kmh: Speed,
  charger_kw: cars.Kilowatts? = none,  // a charger at the start of the stretch
} where -meters <= rise_m <= meters, "can't rise or fall by more than its length"

pub type Route = List<Stretch>
  where is_within_limits(it), "must have at most 10000 stretches and 1000 chargers"

fn is_within_limits(route: [Stretch]) -> Bool {
  route.size <= max_stretches
    and route.count(stretch => stretch.charger_kw is not none) <= max_chargers
}

pub fn slowed(route: Route, max_speed_kmh: Speed) -> Route {
  claim result == journeys.at_most(route, max_speed_kmh)

  route.map(stretch => Stretch { ..stretch, speed_kmh: min(stretch.speed_kmh, max_speed_kmh) })
}
