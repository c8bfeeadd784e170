// How long charging takes. The power is the curve's or the charger's, whichever is less.
import ./batteries { Battery, Energy }
import ./cars { Car, Curve, Kilowatts, Percent }
import ./journeys

// `powers[p]` is the most that the battery takes while it goes from p percent to the next.
pub type Charging { pub readonly battery: Battery, powers: List<Kilowatts> }
  where powers.size == 100

pub spec fn Charging.has_curve(self, curve: Curve) -> Bool {
  every percent in 0..100 { @powers[percent] == journeys.curve_kw(curve, percent) }
}

pub spec fn Charging.is_for(self, car: Car) -> Bool {
  @battery.capacity_wh == car.capacity_wh and @has_curve(car.curve)
}

pub fn Charging.new(battery: Battery, curve: Curve) -> Charging {
  claim result.battery == battery and result.has_curve(curve)

  powers = List.filled_by(100, percent => {
    band = curve.first_where(band => percent < band.up_to_percent)
      else panic("a curve ends at 100 percent")
    band.kw
  })

  Charging { battery, powers }
}

// The time from `level` to the next whole percent above it.
pub fn Charging.time_to_next_percent(self, charger_kw: Kilowatts, level: Energy) -> Duration {
  require level < @battery.capacity()

  percent = @battery.percent_of(level)
  missing = @battery.at_percent(percent + 1) - level

  // A kilowatt is a millijoule each microsecond.
  missing.ceil_div(min(charger_kw, @powers[percent])) * 1us
}

pub fn Charging.time(self, charger_kw: Kilowatts, from: Energy, to_percent: Percent) -> Duration {
  claim every car: Car {
    if @is_for(car) {
      result.micros() == journeys.charging_us(car, charger_kw, from, to_percent)
    }
  }

  claim 0s <= result <= 2000h

  var total = 0s
  for percent in @battery.percent_of(from)..to_percent {
    invariant 0 <= total.micros() <= percent * 72_000_000_000
    invariant every car: Car {
      if @is_for(car) {
        total.micros() == journeys.charging_us(car, charger_kw, from, percent)
      }
    }

    total += @time_to_next_percent(charger_kw, max(from, @battery.at_percent(percent)))
  }

  total
}
