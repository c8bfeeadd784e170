// A question about a route, which stays open while its answer is worked out. One that follows the
// trip stays open after that too.
import ./batteries
import ./cars { Car }
import ./journeys { Journey }
import ./promises
import ./plans { Planner }
import ./protocol { Answer, Id, Odometer, PlanQuestion, Reading }
import ./routes { Route, Speed, Stretch }

// What a panel asked, which only the proofs remember.
pub spec data Asked {
  car: Car,
  question: PlanQuestion,
  start_odometer_m: Odometer,
  max_speed_kmh: Speed?,
}

// Whether this is a true answer for a car that has the reading's battery, and is at its odometer.
pub spec fn Asked.is_answered_by(self, answer: Answer, reading: Reading) -> Bool {
  journey = Journey {
    car: @car,
    extra_wh_per_km: @question.extra_wh_per_km,
    route: @question.route,
    reserve_percent: @question.reserve_percent,
    buffer_percent: @question.buffer_percent,
    stop_minutes: @question.stop_minutes,
    driven_m: reading.odometer_m - @start_odometer_m,
    level: reading.battery_wh * 3_600_000,
  }

  if journey.driven_m >= journeys.start_m(journey.route, journey.route.size) {
    return answer is :arrived
  }

  match (answer, @max_speed_kmh) {
    (:plan(plan), none) => promises.is_true_plan(journey, plan)
    (:impossible(impossible), none) => promises.is_true_impossible(journey, impossible)
    (:comparison(both), some(speed)) => promises.is_true_comparison(journey, speed, both)
    else => false
  }
}

spec fn Asked.is_planned_by(self, planner: Planner, route: [Stretch]) -> Bool {
  planner.is_for(
    @car, route, @question.reserve_percent, @question.buffer_percent, @question.stop_minutes,
  ) and planner.extra_wh_per_km == @question.extra_wh_per_km
}

pub type Call {
  pub readonly id: Id,
  pub readonly asked: ProofOnly<Asked>,
  start_odometer_m: Odometer,  // what the odometer showed at the start of the route
  length_m: Int,
  follows: Bool,
  usual: Planner,
  slower: Planner?,  // only in a comparison
}
  claim @start_odometer_m == @asked.start_odometer_m and @follows == @asked.question.follow
  claim @length_m == journeys.start_m(@asked.question.route, @asked.question.route.size)
  claim @asked.is_planned_by(@usual, @asked.question.route)
  claim (@slower is none) == (@asked.max_speed_kmh is none)
  claim if @slower is some(slower) and @asked.max_speed_kmh is some(speed) {
    @asked.is_planned_by(slower, journeys.at_most(@asked.question.route, speed))
  }

// With `max_speed_kmh`, the call compares the route as it's given with the route at that speed.
pub fn Call.new(
  id: Id,
  car: Car,
  question: PlanQuestion,
  start_odometer_m: Odometer,
  max_speed_kmh: Speed?,
) -> Call {
  claim result.id == id and result.asked == Asked { car, question, start_odometer_m, max_speed_kmh }

  route = question.route
  Call {
    id,
    asked: proof_only(Asked { car, question, start_odometer_m, max_speed_kmh }),
    start_odometer_m,
    length_m: route.sum(stretch => stretch.meters),
    follows: question.follow,
    usual: planner_for(car, question, route),
    slower: max_speed_kmh.map(speed => planner_for(car, question, routes.slowed(route, speed))),
  }
}

fn planner_for(car: Car, question: PlanQuestion, route: Route) -> Planner {
  PlanQuestion { extra_wh_per_km, reserve_percent, buffer_percent, stop_minutes, .. } = question
  Planner(car, extra_wh_per_km, route, reserve_percent, buffer_percent, stop_minutes)
}

// Does a small piece of the work, and returns the answer for this reading once there is one.
pub fn Call.work(edit self, reading: Reading) -> Answer? {
  claim @id == old @id and @asked == old @asked
  claim if result is some(answer) { @asked.is_answered_by(answer, reading) }

  driven_m = reading.odometer_m - @start_odometer_m
  if driven_m >= @length_m { return :arrived }

  if not @usual.is_ready() {
    @usual.prepare()
    return none
  }

  if edit @slower is some(slower) and not slower.is_ready() {
    slower.prepare()
    return none
  }

  level = batteries.from_watt_hours(reading.battery_wh)
  usual = @usual.outcome(driven_m, level)
  if @slower is some(slower) {
    return :comparison(plans.compare(usual, slower.outcome(driven_m, level)))
  }

  match usual {
    :plan(plan) => :plan(plan)
    :impossible(impossible) => :impossible(impossible)
  }
}

pub fn Call.ends_with(self, answer: Answer) -> Bool { not @follows or answer is :arrived }
