// What each answer promises the driver. The code that answers is proved to keep these promises.
import ./cars { Extra, Percent }
import ./journeys { Journey, charging_us, start_m }
import ./plans { Comparison, Impossible, Outcome, Plan, Stop }
import ./routes { Speed, Stretch }

pub spec fn is_true_outcome(journey: Journey, outcome: Outcome) -> Bool {
  match outcome {
    :plan(plan) => is_true_plan(journey, plan)
    :impossible(impossible) => is_true_impossible(journey, impossible)
  }
}

pub spec fn is_true_plan(journey: Journey, plan: Plan) -> Bool {
  is_safe(journey, plan)
    and journey.keeps_buffer(targets_of(journey, plan.stops))
    and is_best(journey, plan)
    and has_true_stops(journey, plan)
    and has_true_total(journey, plan)
    and has_true_minutes(journey, plan)
    and has_true_energy(journey, plan)
}

// Both outcomes are for the same car, place and battery, and the differences are slower from usual.
pub spec fn is_true_comparison(journey: Journey, max_speed_kmh: Speed, both: Comparison) -> Bool {
  slowed = Journey { ..journey, route: journeys.at_most(journey.route, max_speed_kmh) }
  is_true_outcome(journey, both.usual)
    and is_true_outcome(slowed, both.slower)
    and if both.usual is :plan(usual) and both.slower is :plan(slower) {
      both.extra_minutes is some(extra)
        and usual.minutes + extra == slower.minutes
        and both.saved_wh is some(saved)
        and usual.used_wh - saved == slower.used_wh
    } else {
      both.extra_minutes is none and both.saved_wh is none
    }
}

// The stretch that's named is ahead, and no charging gets the car across it. Filling up at every
// charger crosses all those before it, and then falls short by the amount that's given.
pub spec fn is_true_impossible(journey: Journey, impossible: Impossible) -> Bool {
  n = impossible.stretch
  full = journey.filling_up()
  lowest = min(journey.on_leaving(full, n), journey.on_arriving(full, n + 1))
  n < journey.route.size
    and impossible.name == journey.route[n].name
    and (every targets: [Percent] { not journey.crosses(targets, n) })
    and (every earlier in 0..n { journey.crosses(full, earlier) })
    and impossible.short_wh == (journey.reserve() - lowest).ceil_div(3_600_000)
}

// What a driver who makes just these stops charges to before each stretch.
pub spec fn targets_of(journey: Journey, stops: [Stop]) -> [Percent] {
  range_list(0, journey.route.size).map(n => {
    stops.first_where(stop => stop.stretch == n)?.leave_percent else 0
  })
}

// A driver who makes just the plan's stops never goes below the reserve.
pub spec fn is_safe(journey: Journey, plan: Plan) -> Bool {
  journey.finishes(targets_of(journey, plan.stops))
}

// Any other safe way to charge to whole percents that keeps the buffer goes further over the charge
// limit, or else as far and is no better. The driving is the same for them all.
pub spec fn is_best(journey: Journey, plan: Plan) -> Bool {
  ours = targets_of(journey, plan.stops)
  over = journey.over_limit(ours, 0)
  every other: [Percent] {
    not (journey.finishes(other) and journey.keeps_buffer(other))
      or over < journey.over_limit(other, 0)
      or (over == journey.over_limit(other, 0) and stops_as_well(journey, ours, other))
  }
}

pub spec fn stops_as_well(journey: Journey, ours: [Percent], other: [Percent]) -> Bool {
  is_as_good(
    journey.stopped_us(ours, 0),
    journey.stop_count(ours, 0),
    journey.stopped_us(other, 0),
    journey.stop_count(other, 0),
  )
}

// What each stop counts for beyond its time. The search has its own copy, which this one judges.
const stop_handicap_us = 900

// The quicker is better, once each stop has its handicap. On a tie, fewer stops are.
pub spec fn is_as_good(us: Int, stops: Int, other_us: Int, other_stops: Int) -> Bool {
  ours = us + stop_handicap_us * stops
  theirs = other_us + stop_handicap_us * other_stops
  ours < theirs or (ours == theirs and stops <= other_stops)
}

// The stops are in order. Each is at a charger that the car can still use, is where it's said to
// be, and adds something to the level that the car comes with.
pub spec fn has_true_stops(journey: Journey, plan: Plan) -> Bool {
  (every i in 1..plan.stops.size { plan.stops[i - 1].stretch < plan.stops[i].stretch })
    and every stop in plan.stops {
      level = journey.on_arriving(targets_of(journey, plan.stops), stop.stretch)
      journey.can_charge(stop.stretch)
        and stop.name == journey.route[stop.stretch].name
        and stop.in_meters == max(start_m(journey.route, stop.stretch) - journey.driven_m, 0)
        and stop.arrive_percent == level / journey.at_percent(1)
        and level < journey.at_percent(stop.leave_percent)
    }
}

// The plan's minutes are all of its driving and stopping, and less than a minute more.
pub spec fn has_true_total(journey: Journey, plan: Plan) -> Bool {
  time =
    journey.driving_us(journey.route.size) + journey.stopped_us(targets_of(journey, plan.stops), 0)
  time <= plan.minutes * 60_000_000 < time + 60_000_000
}

// Each part's minutes are those of the route's speeds or the car's charging curve, rounded up.
pub spec fn has_true_minutes(journey: Journey, plan: Plan) -> Bool {
  car = journey.car
  plan.driving_minutes == journey.driving_us(journey.route.size).ceil_div(60_000_000)
    and every stop in plan.stops {
      level = journey.on_arriving(targets_of(journey, plan.stops), stop.stretch)
      journey.route.get(stop.stretch)?.charger_kw is some(kw)
        and stop.minutes
          == journey.stop_minutes
            + charging_us(car.capacity_wh, car.curve, kw, level, stop.leave_percent)
              .ceil_div(60_000_000)
    }
}

// The levels are rounded down. The energy that's used is all that the battery loses, counting what
// the stops put in, rounded up.
pub spec fn has_true_energy(journey: Journey, plan: Plan) -> Bool {
  targets = targets_of(journey, plan.stops)
  end = journey.on_arriving(targets, journey.route.size)
  charged = plan.stops.sum(stop => {
    journey.at_percent(stop.leave_percent) - journey.on_arriving(targets, stop.stretch)
  })

  plan.arrive_percent == end / journey.at_percent(1)
    and plan.lowest_percent == journey.lowest(targets, journey.route.size) / journey.at_percent(1)
    and plan.used_wh == (journey.level + charged - end).ceil_div(3_600_000)
}

// Without charging, a car at the start of its route can drive this many meters and keep its reserve
// all the way, and can't drive one more. Beyond the route, the road is level and has `speed_kmh`.
pub spec fn is_true_range(journey: Journey, speed_kmh: Speed, meters: Int) -> Bool {
  if journey.level < journey.reserve() { return meters == 0 }
  any n in 0..=journey.route.size { runs_out_on(journey, speed_kmh, meters, n) }
}

pub spec fn runs_out_on(journey: Journey, speed_kmh: Speed, meters: Int, n: Int) -> Bool {
  stretch = journey.route.get(n) else Stretch { meters: 1, speed_kmh }
  per_meter = journey.per_meter(stretch)
  level = journey.on_arriving([], n)
  along = meters - start_m(journey.route, n)
  (every earlier in 0..n { journey.crosses([], earlier) })
    and 0 <= along
    and (along < stretch.meters or n == journey.route.size)
    and level - per_meter * (along + 1) < journey.reserve() <= level - per_meter * along
}

// Whatever extra a plan used, learned or given, it also keeps the reserve with less, or with none.
pub proof fn is_never_bolder(journey: Journey, plan: Plan, less: Extra) {
  spec calmer = Journey { ..journey, extra_wh_per_km: less }
  spec targets = targets_of(journey, plan.stops)

  require is_true_plan(journey, plan), less <= journey.extra_wh_per_km

  claim is_safe(calmer, plan)

  prove every n in 0..journey.route.size { calmer.crosses(targets, n) } by {
    journeys.less_extra_leaves_more(journey, calmer, targets, n)
    journeys.less_extra_leaves_more(journey, calmer, targets, n + 1)
  }
}

// A trip that's called impossible couldn't be finished with no buffer either.
pub proof fn buffer_blocks_nothing(journey: Journey, impossible: Impossible, targets: [Percent]) {
  spec bare = Journey { ..journey, buffer_percent: 0 }

  require is_true_impossible(journey, impossible)

  claim not bare.finishes(targets)
}

// Where a plan ends a stretch inside the buffer, no other charging would leave more.
pub proof fn dips_only_if_forced(journey: Journey, plan: Plan, other: [Percent], n: Int) {
  spec level = journey.on_arriving(targets_of(journey, plan.stops), n + 1)

  require is_true_plan(journey, plan), journey.meters_left(n) > 0

  claim level >= journey.at_percent(journey.reserve_percent + journey.buffer_percent)
    or level >= journey.on_arriving(other, n + 1)

  journeys.filling_up_leaves_most(journey, other, n + 1)
}

// Of the other ways that are allowed, none with fewer stops is as quick, or even nearly, and none
// is quicker by more than a millisecond for each stop that it adds.
pub proof fn makes_no_needless_stop(journey: Journey, plan: Plan, other: [Percent]) {
  spec ours = targets_of(journey, plan.stops)
  spec added = journey.stop_count(other, 0) - journey.stop_count(ours, 0)
  spec gain = journey.stopped_us(ours, 0) - journey.stopped_us(other, 0)

  require is_true_plan(journey, plan), journey.finishes(other), journey.keeps_buffer(other)
  require journey.over_limit(other, 0) <= journey.over_limit(ours, 0)

  claim if added < 0 { gain < -stop_handicap_us } else { gain <= 1_000 * added }
}

// If the reserve and the buffer can be kept within the limit at all, then no stop goes over it, and
// no other way to keep all three is better.
pub proof fn keeps_limit_if_it_can(journey: Journey, plan: Plan, other: [Percent]) {
  spec targets = targets_of(journey, plan.stops)

  require is_true_plan(journey, plan), journey.max_charge_percent >= 0
  require journey.finishes(other), journey.keeps_buffer(other)
  require every target in other { target <= journey.max_charge_percent }

  claim every stop in plan.stops { stop.leave_percent <= journey.max_charge_percent }
  claim stops_as_well(journey, targets, other)

  journeys.within_limit_is_never_over(journey, other, 0)
  prove every i in 0..plan.stops.size {
    plan.stops[i].leave_percent <= journey.max_charge_percent
  } by {
    is_its_target(journey, plan.stops, i)
    journeys.each_stop_counts(journey, targets, 0, plan.stops[i].stretch)
  }
}

proof fn is_its_target(journey: Journey, stops: [Stop], i: Int) {
  require every j in 1..stops.size { stops[j - 1].stretch < stops[j].stretch }
  require 0 <= i < stops.size, stops[i].stretch < journey.route.size

  claim targets_of(journey, stops)[stops[i].stretch] == stops[i].leave_percent
}

// A limit that the quickest plan already keeps costs no time.
pub proof fn kept_limit_is_free(journey: Journey, plan: Plan, quickest: Plan) {
  spec unlimited = Journey { ..journey, max_charge_percent: 100 }
  spec ours = targets_of(journey, plan.stops)
  spec theirs = targets_of(journey, quickest.stops)

  require is_true_plan(journey, plan),
    is_true_plan(unlimited, quickest),
    journey.max_charge_percent >= 0
  require journey.route.size <= routes.max_stretches
  require every stop in quickest.stops { stop.leave_percent <= journey.max_charge_percent }

  claim journey.stopped_us(ours, 0) == unlimited.stopped_us(theirs, 0)
  claim plan.minutes == quickest.minutes

  journeys.limit_changes_no_drive(journey, unlimited, ours)
  journeys.limit_changes_no_drive(journey, unlimited, theirs)
  journeys.within_limit_is_never_over(journey, theirs, 0)
}

// A trip that's called impossible couldn't be finished with no limit either.
pub proof fn limit_blocks_nothing(journey: Journey, impossible: Impossible, targets: [Percent]) {
  spec unlimited = Journey { ..journey, max_charge_percent: 100 }

  require is_true_impossible(journey, impossible)

  claim not unlimited.finishes(targets)

  // The limit only decides among the ways that finish.
  journeys.limit_changes_no_drive(journey, unlimited, targets)
}
