// Finds the best stops, among those that keep the reserve and each leg's floor. It compares:
//   1. The percents by which the stops go over the charge limit. That's a cost and not a ban, since
//      whether a stop has to go over depends on the reading.
//   2. Their time, where each stop has to gain more than rounding could.
//   3. How many stops there are.
//
// It works back from the end of the route, one charger at a time, and records the best way to
// finish from each percent at each charger. None of that depends on where the car is or how full
// its battery is, since the floors after a charger are those of a car that filled up there. So a
// fresh reading never sets a search back, and a finished search answers for any reading at once.
// Only a charger that the car has just passed is solved again, since less road is left after it.
part proofs/search

import ./batteries { Energy }
import ./cars { Kilowatts, Percent }
import ./charging { Charging }
import ./promises
import ./routes
import ./trips { Leg }
import ./wishes { Wishes }

// Each percent's time is rounded up to a microsecond, so a needless stop can seem to gain a few. A
// stop has to gain more than this, which leaves room in a millisecond for its own rounding.
const least_gain = 900us

// What some stops come to: the percents by which they go `over` the limit, how many there are, and
// their time. The counts are narrow, since the rows are a large part of a connection's memory.
data Totals { over: i32, stops: i32, time: Duration }

const no_stops: Totals = Totals { over: 0, stops: 0, time: 0s }

// Whether these go less far over the limit than the others, or else are quicker once each stop has
// paid its `least_gain`, or else have fewer stops.
fn Totals.beats(self, other: Totals) -> Bool {
  if @over != other.over { return @over < other.over }

  // This shortcut saves a tenth of a search's time.
  if @stops == other.stops { return @time < other.time }

  gain = (other.time - @time).micros()
  needed = (Int(@stops) - Int(other.stops)) * least_gain.micros()
  gain > needed or (gain == needed and @stops < other.stops)
}

// The best that a car can do once it's plugged in, which is to charge to `until`. The totals have
// the rest of this charge and all the later stops. They don't count this stop or its stop time.
data Plugged { totals: Totals, until: Percent }

// An entry for each percent from 0 to 100, which is none if the trip can't be finished from there.
// The row of a leg with no charger is empty.
type Row = List<Plugged?>

pub type Search {
  pub readonly charging: Charging,
  pub readonly wishes: Wishes,
  pub readonly legs: List<Leg>,
  rows: List<Row>,              // one for each leg
  pub readonly unsolved: Size,  // how many legs at the start have yet to get their rows
}
  claim @unsolved <= @legs.size <= routes.max_stretches
  claim @rows.size == @legs.size
  claim every n in @unsolved..@legs.size {
    @rows.get(n) is some(row) and costs_of(@charging, @wishes).is_row(@legs[n..], row)
  }

pub fn Search.new(take charging: Charging, wishes: Wishes, take legs: List<Leg>) -> Search {
  proved require legs.size <= routes.max_stretches

  unsolved = legs.size
  Search { charging, wishes, legs, rows: List.filled(unsolved, []), unsolved }
}

pub fn Search.is_done(self) -> Bool { @unsolved == 0 }

// Solves one more charger.
pub fn Search.advance(edit self) {
  leg = @legs[..@unsolved].find_last_where(leg => leg.charger_kw is not none) else {
    @unsolved = 0
    return
  }

  @rows[leg] = @solve(@legs[leg..])
  @unsolved = leg
}

// Returns the row for the first of the route's last legs, `ahead`.
fn Search.solve(self, ahead: [Leg]) -> Row {
  proved require 0 < ahead.size <= @legs.size, @has_rows_for(ahead[1..], none)
  claim @costs().is_row(ahead, result)

  charger_kw = ahead[0].charger_kw else panic("only a charger has a row")
  var row: Row = List.filled(101, none)
  for percent in reverse 0..101 {
    invariant row.size == 101 and every lower in 0..percent { row[lower] is none }
    invariant every done in percent..101 { @costs().is_entry(ahead, charger_kw, done, row[done]) }

    level = @charging.battery.at_percent(percent)
    if percent < 100 and row[percent + 1] is some(fuller) {
      proof charge_splits(@costs(), charger_kw, level, percent + 1, fuller.until)
      var staying = fuller
      staying.totals.time += @charging.time_to_next_percent(charger_kw, level)
      row[percent] = staying
    }

    after = @cross(ahead[0], level) else continue
    var leaving = @best_way(ahead[1..], after)?.totals else continue
    leaving.over += i32(@wishes.over_limit(percent))

    // On a tie it stays plugged in, since charge that's in hand is worth more than charge to come.
    if row[percent] is not some(staying) or leaving.beats(staying.totals) {
      row[percent] = Plugged { totals: leaving, until: percent }
    }
  }

  row
}

// `leg` counts from the start of the legs that were looked at.
data NextStop { leg: Size, until: Percent }

// A way to finish the trip. `next` is none if the car needn't stop again.
data Way { totals: Totals, next: NextStop? }

// Returns the best way to finish, for a car that comes to the last legs of the route, `ahead`,
// with `start` in its battery. `first_row` stands in for the row that's kept for the first of them.
fn Search.best_way(self, ahead: [Leg], start: Energy, first_row: Row? = none) -> Way? {
  proved require @has_rows_for(ahead, first_row)
  claim @costs().least(ahead, start) == price_of(result)
  claim if result is some(way) { @costs().is_way(ahead, start, way.totals.price(), way.next) }

  battery = @charging.battery
  rows = @rows.last_items(ahead.size)
  var level = start, best: Way? = none
  for n, leg in ahead {
    invariant @costs().coast(ahead, start, n) == level
    invariant @costs().least(ahead, start)
      == lesser(price_of(best), @costs().least(ahead[n..], level))

    proof stops_or_passes(@costs(), ahead, n, level, row_of(n, rows, first_row))
    if leg.charger_kw is some(charger_kw)
        and level < battery.capacity()
        and row_of(n, rows, first_row)[battery.percent_of(level) + 1] is some(plugged) {
      proof charge_splits(@costs(), charger_kw, level, battery.percent_of(level) + 1, plugged.until)
      var totals = plugged.totals
      totals.stops += 1
      totals.time += @wishes.stop_time() + @charging.time_to_next_percent(charger_kw, level)
      if best is not some(earlier) or totals.beats(earlier.totals) {
        best = Way { totals, next: NextStop { leg: n, until: plugged.until } }
      }
    }

    level = @cross(leg, level) else return best
  }

  Way { totals: no_stops, next: none }
}

fn Search.cross(self, leg: Leg, level: Energy) -> Energy? {
  leg.cross(@charging.battery, level, @wishes.reserve_percent)
}

fn row_of(n: Size, rows: [Row], first_row: Row?) -> read Row {
  if n == 0 and first_row is some(row) { row } else { rows[n] }
}

// Whether these are the route's last legs. The first may be partly driven, and have any charger,
// and those before the next charger may have any floors.
pub spec fn Search.covers(self, ahead: [Leg]) -> Bool {
  ahead.size <= @legs.size and every n in 1..ahead.size {
    ahead[n].charger_kw is none or ahead[n..] == @legs[@legs.size - ahead.size + n..]
  }
}

// What some stops come to, for the claims: the percents by which they go over the limit, their
// microseconds, and how many there are. It's kept apart from `Totals`, which it judges.
pub spec data Price { over: Int, us: Int, stops: Int }

// Whether it goes less far over the limit than the other, or as far and is as good on time.
pub spec fn Price.is_at_most(self, other: Price) -> Bool {
  @over < other.over
    or (@over == other.over and promises.is_as_good(@us, @stops, other.us, other.stops))
}

// The price of the stops from leg n on, for a car that comes to it with `level` and charges to
// these targets. It's none if the car would go below its reserve or a floor.
pub spec fn Search.price(self, ahead: [Leg], targets: [Percent], n: Int, level: Int) -> Price? {
  decreases max(ahead.size - n, 0)

  leg = ahead.get(n) else return Price { over: 0, us: 0, stops: 0 }
  target = targets.get(n) else 0
  after = try @costs().cross(
    leg,
    if leg.charger_kw is none { level } else { max(level, @costs().at_percent(target)) },
  )
  rest = try @price(ahead, targets, n + 1, after)
  kw = leg.charger_kw else return rest
  if @costs().at_percent(target) <= level { return rest }
  plus(@costs().over(target), @costs().stop_us() + @charging.time_us(kw, level, target), 1, rest)
}

// Whether these targets are safe, and no other safe ones have a lower price.
pub spec fn Search.are_best(self, ahead: [Leg], targets: [Percent], start: Int) -> Bool {
  price = @price(ahead, targets, 0, start) else return false
  every other: [Percent] { price.is_at_most(@price(ahead, other, 0, start) else price) }
}

// Returns the percent to charge to before each leg of `ahead`, with 0 for no stop, or none if
// there's no way to finish. `ahead` is the end of the route, and its first leg may be partly
// driven.
pub fn Search.targets(self, ahead: [Leg], start: Energy) -> List<Percent>? {
  require @is_done(), ahead.size <= @legs.size
  proved require @covers(ahead)

  claim Search.solve.calls.size <= 1
  claim if result is some(found) {
    found.size == ahead.size and @are_best(ahead, found, start)
  } else {
    every targets: [Percent] { @price(ahead, targets, 0, start) is none }
  }

  proof least_is_least(self, ahead, start)
  battery = @charging.battery
  var first_row: Row? = none
  if ahead.first()?.charger_kw is not none and ahead != @legs.last_items(ahead.size) {
    first_row = @solve(ahead)
  }

  var targets = List<Percent>.filled(ahead.size, 0), passed = 0, level = start
  while (try @best_way(ahead[passed..], level, first_row)).next is some(stop) {
    // The stops so far are the start of a best way.
    invariant is_on_course(self, ahead, targets, start, passed, level)

    proof stays_on_course(self, ahead, targets, start, passed, level, stop)
    leg = passed + stop.leg
    targets[leg] = stop.until
    level = @cross(ahead[leg], battery.at_percent(stop.until))
      else panic("a row only leaves a charger with enough for its leg")
    passed = leg + 1
    first_row = none
  }

  proof coasts(self, ahead, targets, passed, level, ahead.size - passed)
  targets
}
