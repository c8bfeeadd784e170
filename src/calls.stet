// A question about a route, which stays open while its answer is worked out. One that follows the
// trip stays open after that too.
import ./batteries
import ./cars { Car }
import ./plans { Planner }
import ./protocol { Answer, Id, Odometer, PlanQuestion, Reading }
import ./routes { Speed }

pub type Call {
  pub readonly id: Id,
  start_odometer_m: Odometer,  // what the odometer showed at the start of the route
  length_m: Int,
  follows: Bool,
  usual: Planner,
  slower: Planner?,  // only in a comparison
}

// With `max_speed_kmh`, the call compares the route as it's given with the route at that speed.
pub fn Call.new(
  id: Id,
  car: Car,
  question: PlanQuestion,
  start_odometer_m: Odometer,
  max_speed_kmh: Speed?,
) -> Call {
  PlanQuestion { route, reserve_percent, stop_minutes, follow, .. } = question
  Call {
    id,
    start_odometer_m,
    length_m: route.sum(stretch => stretch.meters),
    follows: follow,
    usual: Planner(car, route, reserve_percent, stop_minutes),
    slower: max_speed_kmh.map(
      speed => Planner(car, routes.slowed(route, speed), reserve_percent, stop_minutes)
    ),
  }
}

// Does a small piece of the work, and returns the answer for this reading once there is one.
pub fn Call.work(edit self, reading: Reading) -> Answer? {
  driven_m = reading.odometer_m - @start_odometer_m
  if driven_m >= @length_m { return :arrived }

  if not @usual.is_ready() {
    @usual.prepare()
    return none
  }

  if edit @slower is some(slower) and not slower.is_ready() {
    slower.prepare()
    return none
  }

  level = batteries.from_watt_hours(reading.battery_wh)
  usual = @usual.outcome(driven_m, level)
  if @slower is some(slower) {
    return :comparison(plans.compare(usual, slower.outcome(driven_m, level)))
  }

  match usual {
    :plan(plan) => :plan(plan)
    :impossible(impossible) => :impossible(impossible)
  }
}

pub fn Call.ends_with(self, answer: Answer) -> Bool { not @follows or answer is :arrived }
