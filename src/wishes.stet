// What a driver asks of a plan. Only the reserve can make a trip impossible, since the buffer and
// the charge limit give way.
import ./batteries { Battery, Energy }
import ./cars { Percent }

pub type ChargeLimit = Int where 50 <= it <= 100
pub type StopMinutes = Int where 0 <= it <= 24 * 60

pub data Wishes {
  reserve_percent: Percent,         // what the battery mustn't go below
  buffer_percent: Percent,          // what to keep above the reserve, where charging can
  max_charge_percent: ChargeLimit,  // where to unplug at the latest, if the trip allows
  stop_minutes: StopMinutes,        // what each stop costs besides charging
}

pub fn Wishes.reserve(self, battery: Battery) -> Energy { battery.at_percent(@reserve_percent) }

// This may be more than the capacity.
pub fn Wishes.reserve_and_buffer(self, battery: Battery) -> Int {
  @reserve(battery) + battery.at_percent(@buffer_percent)
}

// By how many percent a stop that charges this far goes over the limit.
pub fn Wishes.over_limit(self, percent: Percent) -> Percent {
  max(percent - @max_charge_percent, 0)
}

pub fn Wishes.stop_time(self) -> Duration { @stop_minutes * 1m }
