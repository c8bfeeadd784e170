// Why a planner's outcome keeps the promises in promises.stet.
//
// The promises speak of a `Journey`, which has all of a route's stretches. The code searches and
// checks a `Trip`, which has a leg for each stretch that's left. `Models` holds the two, and most
// lemmas are its methods. Throughout, `by_stretch` is what a driver charges to on the journey, and
// `by_leg` is the same on the trip.
//
// Each file in plans/ builds on those above it:
//
//   File     Main lemmas                              Promises
//   models   agree_as_built
//   levels   is_blocked_there                         is_true_impossible
//   stops    has_the_checked_stops                    is_safe, has_true_stops, has_true_minutes
//            keeps_the_buffer                         Journey.keeps_buffer
//   sums     has_the_checked_total                    has_true_total
//            has_the_checked_energy                   has_true_energy
//   prices   is_covered, safety_agrees, prices_agree
//   best     is_the_best_plan                         is_best
//
// The lemma below puts them together for a plan.
part of plans

// A plan keeps every promise, if it describes the search's best stops as the check drove them.
proof fn Models.keeps_the_promises(self, search: Search, offer: Offer) {
  spec route = @journey.route
  spec checked = offer.itinerary.stops
  spec plan = offer.plan

  // What `parts_left` and `Trip.new` give.
  require @agree(), @journey.driven_m >= 0, trips.has_floors(@trip)
  require are_parts_left(route, @journey.driven_m, @parts, route.size)

  // What `Search.targets` gives.
  require @agree_with(search), search.are_best(@trip.legs, offer.by_leg, @trip.start)
  require trips.keeps_floors(@trip, offer.by_leg, 0)

  // What `Trip.drive` gives.
  require every n in 0..@trip.legs.size { trips.crosses(@trip, offer.by_leg, n) }
  require trips.lists_stops(@trip, offer.by_leg, checked, @trip.legs.size)
  require offer.itinerary.end == trips.on_arriving(@trip, offer.by_leg, @trip.legs.size)
  require offer.itinerary.lowest == trips.lowest_over(@trip, offer.by_leg, @trip.legs.size)

  // What `Planner.describe` gives.
  require describes_stops(@journey.car, route, @journey.stop_minutes, @parts, checked, plan.stops)
  require describes_total(@journey.car, route, @journey.stop_minutes, @parts, checked, plan)
  require describes_energy(@trip, offer.itinerary, plan)
  require plan.driving_minutes == parts_us(route, @parts).ceil_div(60_000_000)

  claim promises.is_true_plan(@journey, plan)

  prove every n in 0..=route.size {
    @is_as_checked_at(promises.targets_of(@journey, plan.stops), offer.by_leg, n)
  } by {
    @offered_as_checked(offer.by_leg, checked, plan.stops, n)
  }

  @has_the_checked_stops(offer)
  @keeps_the_buffer(offer)
  @has_the_checked_total(offer)
  @has_the_checked_energy(offer)
  @is_the_best_plan(search, offer)
}
