// A question about a route, which stays open while its answer is worked out. One that follows the
// trip stays open after that too.
import ./batteries
import ./cars { Car, Extra }
import ./journeys { Journey }
import ./learning { Learner, Sample, Tally }
import ./promises
import ./plans { Planner }
import ./protocol { Answer, Id, Odometer, PlanQuestion, Reading }
import ./routes { Route, Speed, Stretch }
import ./steps { Step }

// What a panel asked, which only the proofs remember.
pub spec data Asked {
  car: Car,
  question: PlanQuestion,
  start_odometer_m: Odometer,
  max_speed_kmh: Speed?,
}

// Whether this is a true answer for a car that has the reading's battery, and is at its odometer.
// The extra is the `figure` that a learning call reports, and otherwise the one that was given.
pub spec fn Asked.is_answered_by(self, answer: Answer, reading: Reading, figure: Extra?) -> Bool {
  if (figure is not none) != (@question.learn and answer is not :arrived) { return false }
  journey = Journey {
    car: @car,
    extra_wh_per_km: figure else @question.extra_wh_per_km,
    route: @question.route,
    reserve_percent: @question.reserve_percent,
    buffer_percent: @question.buffer_percent,
    max_charge_percent: @question.max_charge_percent,
    stop_minutes: @question.stop_minutes,
    driven_m: reading.odometer_m - @start_odometer_m,
    level: reading.battery_wh * 3_600_000,
  }

  if journey.driven_m >= journeys.start_m(journey.route, journey.route.size) {
    return answer is :arrived
  }

  match (answer, @max_speed_kmh) {
    (:plan(plan), none) => promises.is_true_plan(journey, plan)
    (:impossible(impossible), none) => promises.is_true_impossible(journey, impossible)
    (:comparison(both), some(speed)) => promises.is_true_comparison(journey, speed, both)
    else => false
  }
}

spec fn Asked.is_planned_by(self, planner: Planner, route: [Stretch]) -> Bool {
  planner.is_for(@car, route, @question.wishes())
    and (@question.learn or planner.extra_wh_per_km == @question.extra_wh_per_km)
}

spec fn Asked.step(self, first: Sample, later: Reading) -> Step {
  Step {
    car: @car,
    route: @question.route,
    from_m: first.driven_m,
    to_m: later.odometer_m - @start_odometer_m,
    from_level: first.level,
    to_level: later.battery_wh * 3_600_000,
  }
}

pub type Call {
  pub readonly id: Id,
  pub readonly asked: ProofOnly<Asked>,
  start_odometer_m: Odometer,  // what the odometer showed at the start of the route
  length_m: Int,
  follows: Bool,
  usual: Planner,
  slower: Planner?,  // only in a comparison
  learner: Learner?,
  pub readonly is_under_way: Bool = false,  // whether work on the next answer has begun
}
  claim @start_odometer_m == @asked.start_odometer_m and @follows == @asked.question.follow
  claim @length_m == journeys.start_m(@asked.question.route, @asked.question.route.size)
  claim @asked.is_planned_by(@usual, @asked.question.route)
  claim (@slower is none) == (@asked.max_speed_kmh is none)
  claim if @slower is some(slower) and @asked.max_speed_kmh is some(speed) {
    @asked.is_planned_by(slower, journeys.at_most(@asked.question.route, speed))
      and slower.extra_wh_per_km == @usual.extra_wh_per_km
  }
  claim (@learner is not none) == @asked.question.learn
  claim if @learner is some(learner) {
    learner.car == @asked.car
      and learner.route == @asked.question.route
      and learner.may_fall == (@asked.max_speed_kmh is none)
  }
  // A comparison never plans with less than the extra that it was given, or than it last used.
  claim if @asked.max_speed_kmh is not none and @learner is some(learner) {
    @asked.question.extra_wh_per_km <= @usual.extra_wh_per_km <= learner.tally.extra_wh_per_km
  }

// With `max_speed_kmh`, the call compares the route as it's given with the route at that speed.
pub fn Call.new(
  id: Id,
  car: Car,
  question: PlanQuestion,
  start_odometer_m: Odometer,
  max_speed_kmh: Speed?,
  latest: Reading,
) -> Call {
  proved require start_odometer_m <= latest.odometer_m, latest.battery_wh <= car.capacity_wh

  claim result.id == id and result.asked == Asked { car, question, start_odometer_m, max_speed_kmh }
  claim result.is_fresh(latest)

  route = question.route
  first = sample_of(latest, start_odometer_m)

  // A driver who takes a comparison's advice uses less than the route's speeds predict, and
  // readings can't tell that from a lower extra.
  may_fall = max_speed_kmh is none
  Call {
    id,
    asked: proof_only(Asked { car, question, start_odometer_m, max_speed_kmh }),
    start_odometer_m,
    length_m: route.sum(stretch => stretch.meters),
    follows: question.follow,
    usual: planner_for(car, question, route),
    slower: max_speed_kmh.map(speed => planner_for(car, question, routes.slowed(route, speed))),
    learner: if question.learn {
      Learner(car, route, question.extra_wh_per_km, first, may_fall)
    } else {
      none
    },
  }
}

fn planner_for(car: Car, question: PlanQuestion, route: Route) -> Planner {
  Planner(car, question.extra_wh_per_km, route, question.wishes())
}

// What the call has learned so far, if it learns.
pub spec fn Call.tally(self) -> Tally? { @learner?.tally }

// Whether no work has begun, and any learning starts from the given extra and this reading.
pub spec fn Call.is_fresh(self, latest: Reading) -> Bool {
  if @is_under_way { return false }
  tally = @tally() else return not @asked.question.learn
  tally == Tally { extra_wh_per_km: @asked.question.extra_wh_per_km, first: tally.first }
    and tally.first.driven_m == latest.odometer_m - @asked.start_odometer_m
    and tally.first.level == latest.battery_wh * 3_600_000
}

// Whether the call has tallied this reading if it learns, and is otherwise just as it was. So a
// reading never undoes any work.
pub spec fn Call.has_learned(self, was: Call, reading: Reading) -> Bool {
  before = was.tally() else return identical(self, was)
  @tally() is some(after)
    and @asked.step(before.first, reading)
      .is_tallied(before, after, may_fall: @asked.max_speed_kmh is none)
    and @id == was.id
    and identical(@asked, was.asked)
    and @is_under_way == was.is_under_way
    and identical(@usual, was.usual)
    and identical(@slower, was.slower)
}

// Takes in the next accepted reading.
pub fn Call.learn(edit self, reading: Reading) {
  proved require @asked.start_odometer_m <= reading.odometer_m
  proved require reading.battery_wh <= @asked.car.capacity_wh
  claim @has_learned(old self, reading)

  if edit @learner is some(learner) { learner.learn(sample_of(reading, @start_odometer_m)) }
}

fn sample_of(reading: Reading, start_odometer_m: Odometer) -> Sample {
  Sample {
    driven_m: reading.odometer_m - start_odometer_m,
    level: batteries.from_watt_hours(reading.battery_wh),
  }
}

// The latest figure, if the call learns.
pub fn Call.figure(self) -> Extra? { @learner?.tally.extra_wh_per_km }

// The figure to report with the answer that `work` has just returned.
pub fn Call.figure_used(self, answer: Answer) -> Extra? {
  if @learner is none or answer is :arrived { none } else { @usual.extra_wh_per_km }
}

// No answer that's still to come has a lower figure than this.
pub spec fn Call.least_figure(self) -> Int {
  claim if @asked.max_speed_kmh is not none { result >= @asked.question.extra_wh_per_km }

  if @asked.max_speed_kmh is none { 0 } else { @usual.extra_wh_per_km }
}

spec fn Call.work_left(self) -> Int { @usual.work_left() + (@slower?.work_left() else 0) }

// Does a small piece of the work, and returns the answer for this reading once there is one.
pub fn Call.work(edit self, reading: Reading) -> Answer? {
  claim @id == old @id and @asked == old @asked and @tally() == (old self).tally()
  claim if result is some(answer) { @asked.is_answered_by(answer, reading, @figure_used(answer)) }
  claim @least_figure() >= (old self).least_figure()

  // An answer uses the figure that was the latest at its first turn, and each turn after that one
  // brings it nearer.
  claim result is some(:arrived) or @is_under_way == (result is none)
  claim if result is not some(:arrived) and @figure() is some(figure) {
    @usual.extra_wh_per_km == if old @is_under_way { old @usual.extra_wh_per_km } else { figure }
  }

  claim if old @is_under_way and result is none { 0 <= @work_left() < (old self).work_left() }

  driven_m = reading.odometer_m - @start_odometer_m
  if driven_m >= @length_m { return :arrived }

  // If each new figure started the work again, a stream of readings could hold the answer up.
  if not @is_under_way and @figure() is some(figure) {
    @usual.set_extra(figure)
    if edit @slower is some(slower) { slower.set_extra(figure) }
  }

  @is_under_way = true
  if not @usual.is_ready() {
    @usual.prepare()
    return none
  }

  if edit @slower is some(slower) and not slower.is_ready() {
    slower.prepare()
    return none
  }

  @is_under_way = false
  level = batteries.from_watt_hours(reading.battery_wh)
  usual = @usual.outcome(driven_m, level)
  if @slower is some(slower) {
    return :comparison(plans.compare(usual, slower.outcome(driven_m, level)))
  }

  match usual {
    :plan(plan) => :plan(plan)
    :impossible(impossible) => :impossible(impossible)
  }
}

pub fn Call.ends_with(self, answer: Answer) -> Bool { not @follows or answer is :arrived }
