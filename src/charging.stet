// How long charging takes. The power is the curve's or the charger's, whichever is less.
import ./batteries { Battery, Energy }
import ./cars { Curve, Kilowatts, Percent }
import ./journeys

// `powers[p]` is the most that the battery takes while it goes from p percent to the next.
pub type Charging {
  pub readonly battery: Battery,
  pub readonly curve: ProofOnly<Curve>,
  powers: List<Kilowatts>,
} where powers.size == 100
  claim every percent in 0..100 { @powers[percent] == journeys.curve_kw(@curve, percent) }

pub fn Charging.new(battery: Battery, curve: Curve) -> Charging {
  claim result.battery == battery and result.curve == curve

  powers = List.filled_by(100, percent => {
    band = curve.first_where(band => percent < band.up_to_percent)
      else panic("a curve ends at 100 percent")
    band.kw
  })

  Charging { battery, curve: proof_only(curve), powers }
}

pub spec fn Charging.time_us(self, charger_kw: Kilowatts, from: Int, to_percent: Int) -> Int {
  journeys.charging_us(@battery.capacity_wh, @curve, charger_kw, from, to_percent)
}

// The time from `level` to the next whole percent above it.
pub fn Charging.time_to_next_percent(self, charger_kw: Kilowatts, level: Energy) -> Duration {
  require level < @battery.capacity()

  claim result.micros() == @time_us(charger_kw, level, @battery.percent_of(level) + 1)
  claim 0s < result <= 20h

  percent = @battery.percent_of(level)
  missing = @battery.at_percent(percent + 1) - level

  // A kilowatt is a millijoule each microsecond.
  missing.ceil_div(min(charger_kw, @powers[percent])) * 1us
}

pub fn Charging.time(self, charger_kw: Kilowatts, from: Energy, to_percent: Percent) -> Duration {
  claim result.micros() == @time_us(charger_kw, from, to_percent)
  claim result <= 2_000h

  var total = 0s
  for percent in @battery.percent_of(from)..to_percent {
    invariant total.micros() == @time_us(charger_kw, from, percent) <= percent * 20h.micros()

    total += @time_to_next_percent(charger_kw, max(from, @battery.at_percent(percent)))
  }

  total
}
