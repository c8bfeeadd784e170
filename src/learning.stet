// Measures how much more a car uses than the model says, from its readings along a route.
import ./batteries { Energy }
import ./cars { Car, Extra }
import ./driving
import ./journeys
import ./routes { Route }
import ./steps { Step }

// How far the counted steps have to cover to give a new figure.
const sample_m = 20_000

// A reading, by how far along the route it was taken.
pub data Sample { driven_m: Size, level: Energy }

// The latest figure, and the meters and the loss of the steps that have counted since. On a route
// that no car could drive, a loss may not fit in an Int.
pub data Tally {
  extra_wh_per_km: Extra,
  meters: Size = 0,
  loss: i128 = 0,
  first: Sample,                   // where the step that's under way began
  may_have_charged: Bool = false,  // whether a reading on that step has ruled it out
}

fn Tally.add(edit self, meters: Size, loss: i128, may_fall: Bool) {
  @meters += meters
  @loss += loss
  if @meters < sample_m { return }

  rounded_up = -(-@loss).floor_div(@meters * driving.extra_factor)
  least = if may_fall { 0 } else { @extra_wh_per_km }
  @extra_wh_per_km = Int(rounded_up.clamp(least, cars.max_extra_wh_per_km))
  @meters = 0
  @loss = 0
}

// A stretch with its place on the route, so that a step finds its own without passing the rest.
data Piece { start_m: Int, end_m: Int, drain_per_meter: Int, has_charger: Bool }

pub type Learner {
  pub readonly car: ProofOnly<Car>,
  pub readonly route: ProofOnly<Route>,
  pub readonly may_fall: Bool,  // whether a lower result replaces the figure
  pub readonly tally: Tally,
  capacity: Energy,
  pieces: List<Piece>,
}
  claim @capacity == @car.capacity_wh * 3_600_000 and @pieces.size == @route.size
  claim @tally.first.level <= @capacity
  claim every n, piece in @pieces { is_piece_of(@car, @route, n, piece) }

spec fn is_piece_of(car: Car, route: [routes.Stretch], n: Int, piece: Piece) -> Bool {
  route.get(n) is some(stretch)
    and piece.start_m == journeys.start_m(route, n)
    and piece.end_m == journeys.start_m(route, n + 1)
    and piece.drain_per_meter == driving.drain_per_meter(car, stretch)
    and piece.has_charger == (stretch.charger_kw is not none)
}

pub fn Learner.new(
  car: Car,
  route: Route,
  extra_wh_per_km: Extra,
  first: Sample,
  may_fall: Bool,
) -> Learner {
  proved require first.level <= car.capacity_wh * 3_600_000

  claim result.car == car and result.route == route and result.may_fall == may_fall
  claim result.tally == Tally { extra_wh_per_km, first }

  var pieces = List<Piece>(), start_m = 0
  for stretch in route {
    pieces.push(Piece {
      start_m,
      end_m: start_m + stretch.meters,
      drain_per_meter: driving.drain_per_meter(car, stretch),
      has_charger: stretch.charger_kw is not none,
    })

    start_m += stretch.meters
  }

  Learner {
    car: proof_only(car),
    route: proof_only(route),
    may_fall,
    tally: Tally { extra_wh_per_km, first },
    capacity: batteries.from_watt_hours(car.capacity_wh),
    pieces,
  }
}

pub spec fn Learner.step(self, from: Sample, to: Sample) -> Step {
  Step {
    car: @car,
    route: @route,
    from_m: from.driven_m,
    to_m: to.driven_m,
    from_level: from.level,
    to_level: to.level,
  }
}

// Takes in the next reading, which ends the step that's under way if the car has moved.
pub fn Learner.learn(edit self, to: Sample) {
  proved require to.level <= @car.capacity_wh * 3_600_000

  claim @car == old @car and @route == old @route and @may_fall == old @may_fall
  claim @step(old @tally.first, to).is_tallied(old @tally, @tally, @may_fall)

  from = @tally.first
  loss = @loss(from, to)
  if to.driven_m <= from.driven_m {
    if loss is none { @tally.may_have_charged = true }
    return
  }

  if not @tally.may_have_charged and loss is some(counted) {
    @tally.add(to.driven_m - from.driven_m, counted, @may_fall)
  }

  @tally.first = to
  @tally.may_have_charged = false
}

// Returns how far the later reading is below the model's prediction, or none if the car may have
// charged. A descent can raise the battery too, so a top-up has to beat the prediction as well.
fn Learner.loss(self, from: Sample, to: Sample) -> i128? {
  proved require from.level <= @capacity

  predicted = try @predict(from, to)
  is_top_up = to.level > max(predicted, i128(from.level)) + @capacity / 100
  if is_top_up { none } else { predicted - to.level }
}

// Returns the level that the model expects at the later reading, which may be below zero. It's none
// if the car was at a charger on the way, since it may have charged.
fn Learner.predict(self, from: Sample, to: Sample) -> i128? {
  spec step = @step(from, to)

  proved require from.level <= @capacity
  claim (result is none) == any n in 0..@route.size { step.is_at_charger(n) }
  claim if result is some(predicted) { predicted == step.predicted(@route.size) }

  first = @pieces.partition_point(piece => piece.end_m + routes.charger_reach_m <= from.driven_m)
  proof steps.ignores_earlier(step, first)
  var level: i128 = from.level
  for n in first..@pieces.size {
    invariant level == step.predicted(n) <= @capacity

    piece = @pieces[n]
    if piece.start_m > to.driven_m {
      proof steps.ignores_later(step, n)
      break
    }

    if piece.has_charger and from.driven_m - piece.start_m <= routes.charger_reach_m { return none }

    meters = max(min(piece.end_m, to.driven_m) - max(piece.start_m, from.driven_m), 0)
    level = min(level - piece.drain_per_meter * meters, i128(@capacity))
  }

  level
}
