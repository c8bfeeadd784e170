# Dashboard Charging Planner

A TCP server that plans an electric car's charging stops. The panels of one dashboard share a connection, and ask for the remaining range, for stops along a route, or for the effect of driving slower. Fresh battery readings amend the calls that are open, and range questions don't wait for them. A plan can allow for a car that uses more than the model says, keep a buffer above the reserve, unplug at a charge limit, and learn the extra use from the readings.

    stet build
    tmp/main --listen 127.0.0.1:9000

Then, in bash:

```bash
exec 3<>/dev/tcp/127.0.0.1/9000
route='[{"meters":150000,"speed_kmh":120},
  {"name":"Valley","meters":30000,"rise_m":1500,"speed_kmh":70,"charger_kw":150},
  {"name":"Summit","meters":40000,"rise_m":-1500,"speed_kmh":70}]'
cat >&3 <<END
{"id":"car","type":"car","capacity_wh":60000,"mass_kg":2000,"drag_area_cm2":6480,"rolling_n_per_t":90,"drive_percent":90,"regen_percent":60,"accessories_w":500,"curve":[{"up_to_percent":50,"kw":120},{"up_to_percent":80,"kw":60},{"up_to_percent":100,"kw":30}]}
{"id":"battery","type":"reading","battery_wh":42000,"odometer_m":0}
{"id":"nav","type":"plan","reserve_percent":10,"follow":true,"route":$(echo $route)}
{"id":"eco","type":"slower","reserve_percent":10,"max_speed_kmh":90,"route":$(echo $route)}
{"id":"gauge","type":"range","reserve_percent":10,"speed_kmh":120}
END
timeout 1 cat <&3
echo '{"id":"battery","type":"reading","battery_wh":27000,"odometer_m":50000}' >&3
timeout 1 cat <&3
```

The range passes the two calls. At 90 km/h the car needs no stop, and the low second reading lengthens the stop in the plan that's followed:

```
{"type":"ok","id":"car","open":false,"reading":0}
{"type":"ok","id":"battery","open":false,"reading":1}
{"type":"range","id":"gauge","open":false,"reading":1,"meters":186474}
{"type":"plan","id":"nav","open":true,"reading":1,"minutes":143,"driving_minutes":135,"used_wh":38845,"lowest_percent":10,"arrive_percent":14,"stops":[{"stretch":1,"name":"Valley","in_meters":150000,"arrive_percent":21,"leave_percent":31,"minutes":8}]}
{"type":"comparison","id":"eco","open":false,"reading":1,"extra_minutes":17,"saved_wh":8542,"usual":{"type":"plan","minutes":143,"driving_minutes":135,"used_wh":38845,"lowest_percent":10,"arrive_percent":14,"stops":[{"stretch":1,"name":"Valley","in_meters":150000,"arrive_percent":21,"leave_percent":31,"minutes":8}]},"slower":{"type":"plan","minutes":160,"driving_minutes":160,"used_wh":30303,"lowest_percent":15,"arrive_percent":19,"stops":[]}}
{"type":"ok","id":"battery","open":false,"reading":2}
{"type":"plan","id":"nav","open":true,"reading":2,"minutes":121,"driving_minutes":110,"used_wh":29192,"lowest_percent":10,"arrive_percent":14,"stops":[{"stretch":1,"name":"Valley","in_meters":100000,"arrive_percent":12,"leave_percent":31,"minutes":11}]}
```

## The protocol

Each message is one line of JSON, with whole numbers only. A request has a `type`, and an `id` that the panel chooses, which is a string of 1 to 64 bytes. Unknown fields are refused. Fields in brackets may be left out. A line that's empty, or has only spaces, tabs and carriage returns, is skipped without a reply.

| Request | Fields | Reply |
|-|-|-|
| `car` | `capacity_wh`, `mass_kg`, `drag_area_cm2` (frontal area times drag coefficient), `rolling_n_per_t` (newtons per tonne), `drive_percent` and `regen_percent` (efficiencies), `accessories_w`, `curve` | `ok` |
| `reading` | `battery_wh`, `odometer_m` | `ok` |
| `range` | `reserve_percent`, `speed_kmh`, [`route`], [`extra_wh_per_km`] | `range`: the `meters` to the reserve without charging, along the route and then on level road at that speed |
| `plan` | `reserve_percent`, `route`, [`stop_minutes`], [`start_odometer_m`], [`follow`], [`extra_wh_per_km`], [`buffer_percent`], [`max_charge_percent`], [`learn`] | `plan`, `impossible` or `arrived` |
| `slower` | those of `plan`, and `max_speed_kmh` | `comparison` or `arrived` |
| `cancel` | `call`, the id of an open call | `canceled` to that call, and then `ok` |

Send the car first, and then a reading.

- **A reading** is believed however far its odometer has jumped. One that's wrongly high ends the followed calls with `arrived`, and makes the true ones after it `stale_reading`. The way back is to reconnect.
- **A curve** is a list of `{up_to_percent, kw}` that ends at 100. Charging runs at that band's power or the charger's, whichever is less.
- **A route** is a list of stretches, each `{meters, speed_kmh, [rise_m], [charger_kw], [name]}`. A stretch has one slope, so a hill is two of them. Its charger is at its start. The route begins at the latest reading, or at an earlier `start_odometer_m`, and later readings move the car along it.
- **A car is at a charger** from the start of that charger's stretch until it's more than 200 m past that, even if the stretch has ended by then. A reading can't tell parking from driving by, so a car that has just driven past may be offered that charger. A stop there has the charger's own `stretch` and `name`, and `in_meters` 0. The car goes on from where its odometer puts it.
- **A reply** has its request's `id`, and may pass earlier ones. `reading` is the number of the reading that it's for, which is always the latest that the server has acknowledged. `open` says whether a call with that id is still open.
- **A call** (`plan` or `slower`) is open until it's answered. With `"follow":true` it stays open, and is answered again after each reading, until it's canceled or the car has `arrived`. A burst of readings may get just one answer.
- **A plan** is the quickest that keeps the reserve, the buffer and the charge limit, and whose stops each charge to a whole percent. Of several, it's one with the fewest stops. Each stop that's saved may cost up to a millisecond, so that rounding doesn't add needless ones. Each stop costs `stop_minutes` (5 by default) besides its charging. `stretch` is a position in the route, from 0, and `in_meters` is the distance from the car.
- **A plan's `minutes`** is its whole time, driving and stops together, rounded up once. `driving_minutes` and each stop's `minutes` are rounded up by themselves, so they may add up to more.
- **`extra_wh_per_km`** (0 to 1,000, and 0 by default) is what the car uses beyond the model, as in wind or cold. It's added evenly to every meter, downhill too, and also beyond a range question's route.
- **`buffer_percent`** (0 to 100, and 0 by default) is charge to keep above the reserve. A plan leaves at least the reserve plus the buffer at the end of each stretch that's left. Where even filling up at every charger would leave less, it leaves as much as that would, and the rest of the trip keeps the whole buffer. Each half of a comparison gives way by itself.
- **`max_charge_percent`** (50 to 100, and 100 by default) is the most that a stop charges to, so the plan may have more stops, or use other chargers. The battery may hold more, from a reading or a descent, and the plan uses all of it. The limit holds for both halves of a comparison and for every answer to a followed call, and has no part in learning.
- **The limit gives way** only if no plan within it keeps the reserve and the buffer, as before a long gap between chargers. The percents by which the stops go over it then add up to as little as they can, and the plan is the quickest of those. Only a stop's `leave_percent` shows that it goes over, so a panel should compare that with the limit. Each half of a comparison gives way by itself.
- **`"learn":true`** needs `"follow":true`. The call then measures its own extra, starting from the one that it was given, as [Learning](#learning) describes.
- **`impossible`** names the first `stretch` that can't be crossed, even by filling up at every charger. `short_wh` is how far below the reserve it would go. Neither counts the buffer or the charge limit.
- **A comparison** has a `usual` and a `slower` outcome. If both are plans, it also has `extra_minutes` and `saved_wh`, which may be negative.
- **An `error`** has a `code` and a `message`. A refused request changes nothing: `bad_request`, `no_car`, `different_car`, `no_reading`, `over_capacity`, `stale_reading` (the odometer went back), `id_in_use`, `too_many_calls`, `not_on_route` or `no_such_call`. An object whose `id` is missing or null gets `bad_request` with `"id":null`. An error with no `id` field closes the connection: `bad_line` (it isn't a JSON object), `line_too_long`, `idle`, `server_full` or `shutting_down`.

Anyone who can reach the port may connect. There's no sign-in, since connections share nothing and nothing is saved. Each is budgeted 100 MiB, so a server with 24 GiB takes 120, and one caller can hold them all.

A connection may have 8 open calls, and is closed after a minute of silence. A line has at most 2 MiB, and a route at most 10,000 stretches and 1,000 chargers. Such a route takes from 20 ms to plan, up to about 3 s if all of its chargers are within reach of each other. A learning call takes that long again for each new figure. Range questions are usually answered within 10 ms meanwhile, and within about 30 ms behind one of the largest lines.

The open calls and the incoming lines share a connection's time. However fast readings or range questions come, a plan or comparison takes at most about ten times as long as without them, plus a second, and followed calls keep getting answers. Lines that come faster than their share allows wait in order, so a new request also waits for those that were sent before it.

## Learning

A step runs from its first reading to the next accepted one whose odometer is further on, which begins the next step. The first begins at the latest reading when the call opens. Each reading of a burst counts, answered or not. One at the same odometer neither ends a step nor begins one, so no energy is missed between an odometer's ticks. Energy that's used while parked away from a charger raises the figure too.

A step is left out if the car was at one of the route's chargers anywhere on it, ends included, since it may have charged. It's also left out if it shows a top-up: a reading that's more than 1 percent of the capacity above both the step's first reading and the model's prediction for that place. That may be its last reading, or one where the odometer stood.

The model predicts the battery from the step's first reading, at the route's own speeds and with no extra. The prediction never rises above the capacity, but may fall below zero. A step's loss is the prediction minus its last reading, and may be negative. Once the counted steps cover 20 km or more, the extra becomes their total loss per km, rounded up and kept within 0 to 1,000, and counting starts afresh.

A `plan`'s figure may fall, but a comparison's never does, since readings don't say whether the driver has taken its advice. A lower result leaves it as it was, and counting still starts afresh. The way to a lower figure is to ask again. Driving slower than the route says can still hide a rise in extra use.

Each `plan`, `impossible` or `comparison` reply to such a call has `extra_wh_per_km` at its top level. It's the figure that the reply used, for both halves. Another panel may pass it on, but it changes no other call or range question by itself.

A new figure means planning the route again. If the figure changes while an answer is being worked out, that answer keeps the figure that it began with, though it's still for the latest reading. Another then follows, without waiting for a reading, until one has the latest figure.

A top-up off the route that doesn't show in that way still misleads the figure, and so does driving at other speeds than the route's. A comparison keeps one that's too high.

## What's proved, and what's tested

The proofs are about a model, which gives each meter an energy cost from rolling resistance, drag, slope and accessories, and then adds the extra. A car that uses more than that can still go below its reserve.

They start at a request that has been read from its line, and stop before its reply is written. They say that an answer is right if it comes, and not that it comes, or how soon. src/promises.stet, src/requests.stet and src/steps.stet say exactly what's promised.

**Proved about plans,** and about both halves of a comparison:
- A driver who makes just a plan's stops is at or above the reserve on every meter that's left, so a climb can't borrow from a later descent. That also holds with a smaller extra than the plan used, or with none.
- The battery never holds more than its capacity, and a descent never gives back more energy than its height is worth.
- Each stop is at a charger that's ahead of the car, or at most 200 m behind it.
- A plan ends each stretch that's left with the reserve and the buffer, or else with as much as any charging could leave there.
- No stop charges above the limit if the reserve and the buffer can be kept without that. Otherwise the stops do go over it, by as few percent in all as they can.
- No other way of charging to whole percents is quicker by more than a millisecond for each stop that it adds, among those that keep the reserve and the buffer and go no further over the limit. Any with fewer stops is over 0.9 ms slower. A limit that the plan would keep anyway costs no time.
- A plan's positions, names, percents, energy and minutes are the model's, and the minutes follow the charging curve. Its `minutes` is its whole time, rounded up by less than a minute. Plans are compared before that rounding, with each percent's charging time rounded up to a microsecond.
- A trip is called impossible only if no charging gets the car across the stretch that's named, and all those before it can be crossed. Its name and `short_wh` are right. Stops are found for every other trip, whatever its buffer and limit.

**Proved about requests and replies:**
- Each answer goes to the call that asked, and is for the latest reading's battery and odometer. It uses that call's own route, reserve, buffer, charge limit, stop time and extra. For a learning call, the extra is the figure that the reply shows.
- Each accepted reading leaves every open call owed an answer, and no call is dropped without a last reply while the connection lasts. An answer is `arrived` just when the odometer has reached the route's end.
- A comparison's slower half is the same road with only the higher speeds lowered, and `extra_minutes` and `saved_wh` are the differences.
- A learning call's figure starts at the extra that it was given, and is measured from the readings as [Learning](#learning) says. No other request or call changes it. That the answers then take up the latest figure is only tested.
- No answer to a learning comparison has a lower figure than an earlier one, or than the extra that it was given.
- The range is for the latest reading and the question's own extra. The car keeps its reserve for that many meters, and not for one more. It's 0 for a car that's already under its reserve. No call's limit has a part in it.
- A valid request is carried out. A refused one, such as a reading above the capacity, gets one error under its own id and changes nothing.
- Planning is done in turns, and never as part of taking in a request or working out a range. A turn works out the choices at one charger at most, or at one for each half of a comparison. A reading undoes none of that work.

**Checked on every call:** a plan's stops are driven through the model once more before they're offered. Arithmetic and list positions are checked as the server runs, and not all of those checks are proved to pass. One that failed would drop the connection, so tests try cars and routes at the ends of their ranges.

**Only tested:**
- The energy costs, against the textbook formula.
- That those microseconds don't add up to 0.9 ms between two plans that are exactly as quick, and so hide one with fewer stops. A search in exact fractions checks that, with up to 1,000 chargers.
- Which of several chargers in one place wins a tie, and that a limit which the quickest plan keeps changes none of its stops.
- That a learning call's answer uses the latest figure, or else is followed by one that does.
- Reading and writing the JSON, the defaults for fields that are left out, refusing a field that's out of range or out of place, sending each reply, finding the id of a line that's refused, and which code a refusal has.
- That a blank line is skipped, and that no JSON object closes the connection.
- That an answer that's owed does come, even if the connection is closing, and that a call keeps its progress from one turn to the next.
- That calls, readings and range questions all get their share of the time. test/run.stet times that on the built server, with the largest requests, followed calls, floods of readings and range questions, and readings that keep changing the figure.

Tests also check the proofs' model from outside. One follows generated plans with separate physics, and another compares them with a plain search, for any capacity and curve and up to 200 stretches, for a car that's among several chargers, and with an extra, a buffer and a limit. A third compares learned figures with a model that goes a meter at a time.

## The code

| In src/ | |
|-|-|
| main, talk | The listener, and each connection's turns between lines and work |
| protocol, dashboards, calls, turns | The messages, one dashboard's state, its open calls, and how they share its time |
| plans, search, trips | A trip's outcome, the search that proposes stops, and the check that decides |
| learning | What a call's readings say about its extra |
| cars, routes, batteries, driving, charging | The model |
| journeys, promises, requests, steps | For the claims only: a car on its route, what each answer promises, what each request does, and what each reading teaches |
| proofs/ | The lemmas for plans and search |
