// What each answer promises the driver. The code that answers is proved to keep these promises.
import ./cars { Percent }
import ./journeys { Journey }
import ./plans { Impossible }

// The stretch that's named is ahead, and no charging gets the car across it. Filling up at every
// charger crosses all those before it, and then falls short by the amount that's given.
pub spec fn is_true_impossible(journey: Journey, impossible: Impossible) -> Bool {
  n = impossible.stretch
  full = journey.filling_up()
  lowest = min(journey.on_leaving(full, n), journey.on_arriving(full, n + 1))
  n < journey.route.size
    and impossible.name == journey.route[n].name
    and (every targets: [Percent] { not journey.crosses(targets, n) })
    and (every earlier in 0..n { journey.crosses(full, earlier) })
    and impossible.short_wh == (journey.reserve() - lowest).ceil_div(3_600_000)
}
