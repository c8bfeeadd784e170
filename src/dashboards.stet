// What the server knows about one dashboard, and how it answers that dashboard's panels. Nothing
// here waits: `receive` takes one line, and `work` does a small piece of one open call.
part requests, turns

import format
import ./batteries
import ./calls { Call }
import ./cars { Car }
import ./driving
import ./journeys { Journey }
import ./promises
import ./protocol {
  Answer, Command, GivenId, Id, PlanQuestion, Range, RangeQuestion, Reading, Refusal, Reply,
}
import ./routes { Speed }
import ./search

pub const max_open_calls = 8

// `answered` is the number of the reading that the call last answered for, or 0 if it hasn't yet.
// An answer that used an earlier figure than the latest doesn't count, so another one follows.
data OpenCall { call: Call, answered: Int = 0, share: Share }

pub type Dashboard {
  car: Car? = none,
  latest: Reading? = none,
  reading_count: Size = 0,
  calls: List<OpenCall> = [],
  schedule: Schedule = Schedule {},
}
  // No reading that's kept says that the battery holds more than it can.
  claim if @latest is some(reading) { @car is some(car) and reading.battery_wh <= car.capacity_wh }
  claim @calls.size <= max_open_calls
  claim every open in @calls { open.answered <= @reading_count }
  claim (@latest is none) == (@reading_count == 0)
  // Each call is about this car, on a route that it has reached, and has an id to itself.
  claim every open in @calls {
    @car == open.call.asked.car
      and @latest is some(reading)
      and open.call.asked.start_odometer_m <= reading.odometer_m
  }
  claim every j in 0..@calls.size {
    every i in 0..j { @calls[i].call.id != @calls[j].call.id }
  }

pub fn Dashboard.new() -> Dashboard { Dashboard {} }

// Returns the replies that are due at once, or none if the line shows that the caller doesn't speak
// this protocol.
pub fn Dashboard.receive(edit self, line: [u8]) -> List<Reply>? {
  // A line is answered without any searching, so a range question never waits for a whole plan.
  claim search.Search.solve never called

  claim match protocol.parse(line) {
    :request(request) => {
      result is some(replies) and @has_handled(old self, request.id, request.command.value, replies)
    }
    :bad_request(id, _) => result is some(replies) and @has_refused(old self, id, replies)
    :blank => result is some(replies) and replies.is_empty() and identical(self, old self)
    :bad_line => result is none and identical(self, old self)
  }

  match protocol.parse(line) {
    :request(request) => @handle(request.id, request.command.value)
    :bad_request(id, message) => [@refuse(id, Refusal { code: :bad_request, message })]
    :blank => []
    :bad_line => none
  }
}

fn Dashboard.is_owed(self, open: OpenCall) -> Bool { open.answered < @reading_count }

spec fn Dashboard.has_call(self, call: Call, answered: Int) -> Bool {
  any open in @calls {
    open.call.id == call.id
      and open.call.asked == call.asked
      and open.call.tally() == call.tally()
      and open.answered == answered
  }
}

pub fn Dashboard.has_work(self) -> Bool { @calls.any(open => @is_owed(open)) }

// Gives a turn to the next call that's owed an answer, and returns its reply if that's ready.
pub fn Dashboard.work(edit self) -> Reply? {
  // A call holds no reading of its own, so its answer is for the latest, whenever that came.
  claim before Call.work(_, used) { old @latest == used }
  claim @car == old @car and @latest == old @latest and @reading_count == old @reading_count

  // A call that's owed an answer gets a turn, and a turn solves one charger at most. The one that
  // answers a comparison may solve the charger that the car has just passed once for each half.
  claim (Call.work called) == (old self).has_work()
  claim search.Search.solve.calls.size
    <= if result?.answer.value is some(:comparison(_)) { 2 } else { 1 }

  // A reply goes to a call that was owed one, and is true of its question and the latest reading.
  // Any figure is the latest, unless the work began before this turn.
  claim if result is some(reply) {
    reply.reading == @reading_count and @latest is some(reading) and any open in old @calls {
      reply.id == :valid(open.call.id)
        and @is_owed(open)
        and open.call.asked.is_answered_by(reply.answer.value, reading, reply.extra_wh_per_km)
        and (not reply.open
          or reply.extra_wh_per_km == open.call.figure()
          or open.call.is_under_way)
        and reply.open == (open.call.asked.question.follow and reply.answer.value is not :arrived)
    }
  }

  // No call is lost or changed, or counts as answered without a reply that has its latest figure.
  claim every open in old @calls {
    if result is some(reply) and reply.id == :valid(open.call.id) {
      is_latest = reply.extra_wh_per_km == open.call.figure()
      reply.open == @has_call(open.call, if is_latest { @reading_count } else { open.answered })
    } else {
      @has_call(open.call, open.answered)
    }
  }

  // A comparison's figure is never lower than in an earlier answer, or than the extra it was given.
  claim every was in old @calls {
    every open in @calls {
      if open.call.id == was.call.id { open.call.least_figure() >= was.call.least_figure() }
    }
  }

  claim if result is some(reply) and reply.extra_wh_per_km is some(figure) {
    (every was in old @calls {
      if reply.id == :valid(was.call.id) { figure >= was.call.least_figure() }
    })
      and every open in @calls {
        if reply.id == :valid(open.call.id) and open.call.asked.max_speed_kmh is not none {
          open.call.least_figure() == figure
        }
      }
  }

  claim @calls.size == old @calls.size - if result?.open == false { 1 } else { 0 }

  next = try @next_call()
  reading = @latest else panic("a call needs a reading to open")
  @begin_turn(next)
  edit open = @calls[next]
  answer = try open.call.work(reading)

  id = open.call.id
  extra_wh_per_km = open.call.figure_used(answer)
  if open.call.ends_with(answer) {
    _ = @calls.remove(next)
  } else if extra_wh_per_km == open.call.figure() {
    open.answered = @reading_count
  }

  Reply { ..@reply(id, answer), extra_wh_per_km }
}

fn Dashboard.find_call(self, id: Id) -> Size? { @calls.find_where(open => open.call.id == id) }

fn Dashboard.is_open(self, id: Id) -> Bool { @find_call(id) is not none }

fn Dashboard.reply(self, id: Id, take answer: Answer) -> Reply {
  Reply { id: :valid(id), open: @is_open(id), reading: @reading_count, answer: format.Flat(answer) }
}

fn Dashboard.refuse(self, id: GivenId, refusal: Refusal) -> Reply {
  answer: Answer = :error(refusal)
  match id {
    :valid(valid) => @reply(valid, answer)
    :invalid(_) => Reply { id, open: false, reading: @reading_count, answer: format.Flat(answer) }
  }
}

fn Dashboard.handle(edit self, id: Id, command: Command) -> List<Reply> {
  @run(id, command) catch refusal { [@refuse(:valid(id), refusal)] }
}

fn Dashboard.run(edit self, id: Id, command: Command) -> List<Reply> {
  // A refused request changes nothing.
  claim if fails { identical(self, old self) }
  claim succeeds == (old self).accepts(id, command)
  claim if succeeds { @has_obeyed(old self, id, command, result) }

  if @is_open(id) {
    fail Refusal { code: :id_in_use, message: "an open call has this id" }
  }

  match command {
    :car(car) => @set_car(car)
    :reading(reading) => @take_reading(reading)
    :range(question) => return [@reply(id, :range(@range(question)))]
    :plan(question) => {
      @open(id, question)
      return []
    }
    :slower(question) => {
      @open(id, question.trip.value, question.max_speed_kmh)
      return []
    }
    :cancel(cancel) => {
      @cancel(cancel.call)
      return [@reply(cancel.call, :canceled), @reply(id, :ok)]
    }
  }

  [@reply(id, :ok)]
}

// Each panel may describe the car, as long as they agree.
fn Dashboard.set_car(edit self, car: Car) {
  if @car is some(known) and known != car {
    fail Refusal { code: :different_car, message: "this connection already has another car" }
  }

  @car = car
}

fn Dashboard.known_car(self) -> read Car {
  @car else fail Refusal { code: :no_car, message: "describe the car first" }
}

fn Dashboard.latest_reading(self) -> Reading {
  @latest else fail Refusal { code: :no_reading, message: "send a battery reading first" }
}

fn Dashboard.take_reading(edit self, reading: Reading) {
  // Each open call is then owed an answer for this reading.
  claim if succeeds {
    @latest == reading and every open in @calls { @is_owed(open) }
  }

  capacity_wh = @known_car().capacity_wh
  if reading.battery_wh > capacity_wh {
    fail Refusal { code: :over_capacity, message: "the battery holds at most {capacity_wh} Wh" }
  }

  if @latest is some(latest) and reading.odometer_m < latest.odometer_m {
    fail Refusal { code: :stale_reading, message: "the odometer has reached {latest.odometer_m} m" }
  }

  for edit open in @calls { open.call.learn(reading) }
  @latest = reading
  @reading_count += 1
}

fn Dashboard.range(self, question: RangeQuestion) -> Range {
  car = @known_car()
  level = batteries.from_watt_hours(@latest_reading().battery_wh)
  RangeQuestion { reserve_percent, speed_kmh, route, extra_wh_per_km } = question
  Range { meters: driving.range(car, extra_wh_per_km, reserve_percent, level, route, speed_kmh) }
}

fn Dashboard.open(edit self, id: Id, question: PlanQuestion, max_speed_kmh: Speed? = none) {
  proved require not @is_open(id)

  car = @known_car()
  latest = @latest_reading()
  odometer_m = latest.odometer_m
  start_odometer_m = question.start_odometer_m else odometer_m
  if start_odometer_m > odometer_m {
    fail Refusal { code: :not_on_route, message: "the odometer has only reached {odometer_m} m" }
  }

  if @calls.size >= max_open_calls {
    fail Refusal { code: :too_many_calls, message: "at most {max_open_calls} calls may be open" }
  }

  call = Call(id, car, question, start_odometer_m, max_speed_kmh, latest)
  @calls.push(OpenCall { call, share: Share { place: @place_at_back() } })
}

fn Dashboard.cancel(edit self, id: Id) {
  index = @find_call(id) else fail Refusal { code: :no_such_call, message: "that call isn't open" }
  _ = @calls.remove(index)
}
