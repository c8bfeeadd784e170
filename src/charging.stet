// How long charging takes. The power is the curve's or the charger's, whichever is less.
import ./batteries { Battery, Energy }
import ./cars { Curve, Kilowatts, Percent }

// `powers[p]` is the most that the battery takes while it goes from p percent to the next.
pub type Charging { pub readonly battery: Battery, powers: List<Kilowatts> }
  where powers.size == 100

pub fn Charging.new(battery: Battery, curve: Curve) -> Charging {
  powers = List.filled_by(100, percent => {
    band = curve.first_where(band => percent < band.up_to_percent)
      else panic("a curve ends at 100 percent")
    band.kw
  })

  Charging { battery, powers }
}

// The time from `level` to the next whole percent above it.
pub fn Charging.time_to_next_percent(self, charger_kw: Kilowatts, level: Energy) -> Duration {
  require level < @battery.capacity()

  percent = @battery.percent_of(level)
  missing = @battery.at_percent(percent + 1) - level

  // A kilowatt is a millijoule each microsecond.
  missing.ceil_div(min(charger_kw, @powers[percent])) * 1us
}

pub fn Charging.time(self, charger_kw: Kilowatts, from: Energy, to_percent: Percent) -> Duration {
  var total = 0s
  for percent in @battery.percent_of(from)..to_percent {
    total += @time_to_next_percent(charger_kw, max(from, @battery.at_percent(percent)))
  }

  total
}
