// What each request does to a dashboard, for the claims. `was` is the dashboard before the request.
part of dashboards

// A request is carried out if it's valid, and otherwise refused.
spec fn Dashboard.has_handled(
  self,
  was: Dashboard,
  id: Id,
  command: Command,
  replies: [Reply],
) -> Bool {
  if was.accepts(id, command) {
    @has_obeyed(was, id, command, replies)
  } else {
    @has_refused(was, :valid(id), replies)
  }
}

// Only the panel that asked hears of a refusal, and nothing changes.
spec fn Dashboard.has_refused(self, was: Dashboard, id: GivenId, replies: [Reply]) -> Bool {
  identical(self, was)
    and replies is [reply]
    and @is_addressed(reply, id)
    and reply.answer.value is :error(_)
}

spec fn Dashboard.is_addressed(self, reply: Reply, id: GivenId) -> Bool {
  reply.id == id
    and reply.reading == @reading_count
    and reply.open == (id is :valid(valid) and @has_id(valid))
    and reply.extra_wh_per_km is none
}

spec fn Dashboard.has_id(self, id: Id) -> Bool {
  any open in @calls { open.call.id == id }
}

spec fn Dashboard.accepts(self, id: Id, command: Command) -> Bool {
  not @has_id(id) and match command {
    :car(car) => @car is none or @car == car
    :reading(reading) => {
      @car is some(car)
        and reading.battery_wh <= car.capacity_wh
        and reading.odometer_m >= (@latest?.odometer_m else 0)
    }
    :range(_) => @latest is not none
    :plan(question) => @has_room_for(question)
    :slower(question) => @has_room_for(question.trip.value)
    :cancel(cancel) => @has_id(cancel.call)
  }
}

spec fn Dashboard.has_room_for(self, question: PlanQuestion) -> Bool {
  @latest is some(reading)
    and (question.start_odometer_m else 0) <= reading.odometer_m
    and @calls.size < 8
}

spec fn Dashboard.has_obeyed(
  self,
  was: Dashboard,
  id: Id,
  command: Command,
  replies: [Reply],
) -> Bool {
  keeps_car = @car == was.car
  keeps_reading = @latest == was.latest and @reading_count == was.reading_count
  keeps_calls = identical(@calls, was.calls)
  is_ok = replies is [reply] and @is_addressed(reply, :valid(id)) and reply.answer.value is :ok
  match command {
    :car(car) => @car == car and keeps_reading and keeps_calls and is_ok
    :reading(reading) => {
      @latest == reading
        and @reading_count == was.reading_count + 1
        and keeps_car
        and @has_taught(was, reading)
        and is_ok
    }
    :range(question) => {
      identical(self, was)
        and replies is [reply]
        and @is_addressed(reply, :valid(id))
        and @is_range(question, reply.answer.value)
    }
    :plan(question) =>
      keeps_car and keeps_reading and replies.is_empty() and @has_opened(was, id, question, none)
    :slower(question) => {
      keeps_car
        and keeps_reading
        and replies.is_empty()
        and @has_opened(was, id, question.trip.value, question.max_speed_kmh)
    }
    :cancel(cancel) => {
      keeps_car
        and keeps_reading
        and identical(@calls, was.calls.filter(open => open.call.id != cancel.call))
        and replies is [last, reply]
        and @is_addressed(last, :valid(cancel.call))
        and last.answer.value is :canceled
        and @is_addressed(reply, :valid(id))
        and reply.answer.value is :ok
    }
  }
}

// Whether each call that learns has taken in this reading, and nothing else about the calls has
// changed.
spec fn Dashboard.has_taught(self, was: Dashboard, reading: Reading) -> Bool {
  @calls.size == was.calls.size and every i, open in @calls {
    open.answered == was.calls[i].answered and open.call.has_learned(was.calls[i].call, reading)
  }
}

// Whether this is the range for the latest reading.
spec fn Dashboard.is_range(self, question: RangeQuestion, answer: Answer) -> Bool {
  car = @car else return false
  reading = @latest else return false
  journey = Journey {
    car,
    extra_wh_per_km: question.extra_wh_per_km,
    route: question.route,
    reserve_percent: question.reserve_percent,
    buffer_percent: 0,
    max_charge_percent: 100,
    stop_minutes: 0,
    driven_m: 0,
    level: reading.battery_wh * 3_600_000,
  }

  answer is :range(range) and promises.is_true_range(journey, question.speed_kmh, range.meters)
}

// Whether there's one more call, which has this question and is owed an answer.
spec fn Dashboard.has_opened(
  self,
  was: Dashboard,
  id: Id,
  question: PlanQuestion,
  max_speed_kmh: Speed?,
) -> Bool {
  car = @car else return false
  reading = @latest else return false
  open = @calls.last() else return false
  start_odometer_m = question.start_odometer_m else reading.odometer_m
  identical(@calls[..@calls.size - 1], was.calls)
    and open.call.id == id
    and open.call.asked == calls.Asked { car, question, start_odometer_m, max_speed_kmh }
    and open.call.is_fresh(reading)
    and open.answered < @reading_count
}
