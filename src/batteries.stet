// The energy in a battery, and what a stretch of road does to it.
import ./cars { Capacity, Percent, WattHours }

// Energy is counted in millijoules, so that a watt-hour and a percent are both whole numbers.
const per_watt_hour = 3_600_000

pub type Energy = Int where 0 <= it <= cars.max_capacity_wh * per_watt_hour

// What a piece of road takes from the battery. It's negative if the road gives energy back.
pub type Drain = Int where -(1 << 60) <= it <= 1 << 60

pub fn from_watt_hours(watt_hours: WattHours) -> Energy { watt_hours * per_watt_hour }

pub fn watt_hours_up(energy: Int) -> Int { energy.ceil_div(per_watt_hour) }

pub data Battery { capacity_wh: Capacity }

pub fn Battery.at_percent(self, percent: Percent) -> Energy {
  claim result * 100 == from_watt_hours(@capacity_wh) * percent

  @capacity_wh * (per_watt_hour / 100) * percent
}

// Rounds down.
pub fn Battery.percent_of(self, level: Energy) -> Percent {
  require level <= @capacity()

  level / @at_percent(1)
}

pub fn Battery.capacity(self) -> Energy { from_watt_hours(@capacity_wh) }

// Returns the level at the far end of a stretch, or none if the car would be below the reserve
// anywhere on it. The level changes steadily along a stretch, so it's lowest at one of the ends.
pub fn Battery.cross(self, level: Energy, drain: Drain, reserve_percent: Percent) -> Energy? {
  claim (result is none) == (min(level, level - drain) < @at_percent(reserve_percent))
  claim if result is some(after) { @at_percent(reserve_percent) <= after <= @capacity() }

  reserve = @at_percent(reserve_percent)
  if level < reserve or level - drain < reserve { return none }

  // A full battery takes nothing more from a descent. The brakes turn the rest into heat.
  min(level - drain, @capacity())
}
