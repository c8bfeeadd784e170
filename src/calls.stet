// A question about a route, which stays open while its answer is worked out. One that follows the
// trip stays open after that too.
import ./batteries
import ./cars { Car }
import ./plans { Planner }
import ./protocol { Answer, Id, Odometer, PlanQuestion, Reading }

pub type Call {
  pub readonly id: Id,
  start_odometer_m: Odometer,  // what the odometer showed at the start of the route
  length_m: Int,
  follows: Bool,
  planner: Planner,
}

pub fn Call.new(id: Id, car: Car, question: PlanQuestion, start_odometer_m: Odometer) -> Call {
  Call {
    id,
    start_odometer_m,
    length_m: question.route.sum(stretch => stretch.meters),
    follows: question.follow,
    planner: Planner(car, question.route, question.reserve_percent, question.stop_minutes * 1m),
  }
}

// Does a small piece of the work, and returns the answer for this reading once there is one.
pub fn Call.work(edit self, reading: Reading) -> Answer? {
  driven_m = reading.odometer_m - @start_odometer_m
  if driven_m >= @length_m { return :arrived }
  if not @planner.is_ready() {
    @planner.prepare()
    return none
  }

  match @planner.outcome(driven_m, batteries.from_watt_hours(reading.battery_wh)) {
    :plan(plan) => :plan(plan)
    :impossible(impossible) => :impossible(impossible)
  }
}

pub fn Call.ends_with(self, answer: Answer) -> Bool { not @follows or answer is :arrived }
