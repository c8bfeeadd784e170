// What the server knows about one dashboard, and how it answers that dashboard's panels.
import ./batteries { Battery }
import ./cars { Car }
import ./driving
import ./protocol { Accepted, Answer, Command, Id, Range, RangeQuestion, Reading, Refusal, Reply }

pub type Dashboard { car: Car? = none, latest: Reading? = none, reading_count: Int = 0 }
  // No reading that's kept says that the battery holds more than it can.
  claim if @latest is some(reading) { @car is some(car) and reading.battery_wh <= car.capacity_wh }

pub fn Dashboard.new() -> Dashboard { Dashboard {} }

// Returns the replies that are due at once, or none if the line shows that the caller doesn't speak
// this protocol.
pub fn Dashboard.receive(edit self, line: [u8]) -> List<Reply>? {
  match protocol.parse(line) {
    :request(request) => @handle(request.id, request.command.value)
    :bad_request(id, message) => [refuse(id, Refusal { code: :bad_request, message })]
    :bad_line => none
  }
}

fn Dashboard.handle(edit self, id: Id, command: Command) -> List<Reply> {
  @run(id, command) catch refusal { [refuse(id, refusal)] }
}

fn refuse(id: Id, refusal: Refusal) -> Reply { protocol.reply(id, :error(refusal)) }

fn Dashboard.run(edit self, id: Id, command: Command) -> List<Reply> {
  // A refused request changes nothing.
  claim if fails { identical(self, old self) }

  answer: Answer = match command {
    :car(car) => {
      @set_car(car)
      :ok
    }
    :reading(reading) => {
      @take_reading(reading)
      :accepted(Accepted { reading: @reading_count })
    }
    :range(question) => :range(@range(question))
  }

  [protocol.reply(id, answer)]
}

// Each panel may describe the car, as long as they agree.
fn Dashboard.set_car(edit self, car: Car) {
  if @car is some(known) and known != car {
    fail Refusal { code: :different_car, message: "this connection already has another car" }
  }

  @car = car
}

fn Dashboard.known_car(self) -> read Car {
  @car else fail Refusal { code: :no_car, message: "describe the car first" }
}

fn Dashboard.latest_reading(self) -> Reading {
  @latest else fail Refusal { code: :no_reading, message: "send a battery reading first" }
}

fn Dashboard.take_reading(edit self, reading: Reading) {
  capacity_wh = @known_car().capacity_wh
  if reading.battery_wh > capacity_wh {
    fail Refusal { code: :over_capacity, message: "the battery holds at most {capacity_wh} Wh" }
  }

  if @latest is some(latest) and reading.odometer_m < latest.odometer_m {
    fail Refusal { code: :stale_reading, message: "the odometer has reached {latest.odometer_m} m" }
  }

  @latest = reading
  @reading_count += 1
}

fn Dashboard.range(self, question: RangeQuestion) -> Range {
  car = @known_car()
  level = batteries.from_watt_hours(@latest_reading().battery_wh)
  battery = Battery { capacity_wh: car.capacity_wh, reserve_percent: question.reserve_percent }
  meters = driving.range(car, battery, level, question.route, question.speed_kmh)
  Range { reading: @reading_count, meters }
}
