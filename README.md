# Dashboard Charging Planner

This is a TCP server that tells the driver of an electric car where to charge along a route, and for how long. It allows for hills, for speed, and for the way that charging slows as the battery fills. No plan takes the car below the driver's *reserve*, which is the percent of the battery that they never want to use.

The panels of one dashboard share a connection. One may ask how far the car can go, another for a plan of charging stops, and a third for the effect of driving slower. Every answer uses the latest battery reading, even one that came after the question, and a range question doesn't wait for a long plan.

The reserve and the choice of stops are proved for the server's model of the car. The physics, the JSON and the timing are only tested. [What's proved, and what's tested](#whats-proved-and-whats-tested) says more.

## Planning a trip

Build the server and start it:

    stet build
    tmp/main --listen 127.0.0.1:9000

Then run this in bash, in another terminal. It describes a car, sends a battery reading, and asks all three questions about a trip over a mountain. A second reading follows 50 km later.

```bash
exec 3<>/dev/tcp/127.0.0.1/9000
route='[{"meters":150000,"speed_kmh":120},
  {"name":"Valley","meters":30000,"rise_m":1500,"speed_kmh":70,"charger_kw":150},
  {"name":"Summit","meters":40000,"rise_m":-1500,"speed_kmh":70}]'
cat >&3 <<END
{"id":"car","type":"car","capacity_wh":60000,"mass_kg":2000,"drag_area_cm2":6480,"rolling_n_per_t":90,"drive_percent":90,"regen_percent":60,"accessories_w":500,"curve":[{"up_to_percent":50,"kw":120},{"up_to_percent":80,"kw":60},{"up_to_percent":100,"kw":30}]}
{"id":"battery","type":"reading","battery_wh":42000,"odometer_m":0}
{"id":"nav","type":"plan","reserve_percent":10,"follow":true,"route":$(echo $route)}
{"id":"eco","type":"slower","reserve_percent":10,"max_speed_kmh":90,"route":$(echo $route)}
{"id":"gauge","type":"range","reserve_percent":10,"speed_kmh":120}
END
timeout 1 cat <&3
echo '{"id":"battery","type":"reading","battery_wh":27000,"odometer_m":50000}' >&3
timeout 1 cat <&3
```

The range comes back first, though it was asked for last. The plan has one stop of 8 minutes, at Valley, and at 90 km/h the car would need none. Since the plan was asked with `"follow":true`, it's sent again after the second reading. That reading is lower than expected, so the stop grows to 11 minutes.

```
{"type":"ok","id":"car","open":false,"reading":0}
{"type":"ok","id":"battery","open":false,"reading":1}
{"type":"range","id":"gauge","open":false,"reading":1,"meters":186474}
{"type":"plan","id":"nav","open":true,"reading":1,"minutes":143,"driving_minutes":135,"used_wh":38845,"lowest_percent":10,"arrive_percent":14,"stops":[{"stretch":1,"name":"Valley","in_meters":150000,"arrive_percent":21,"leave_percent":31,"minutes":8}]}
{"type":"comparison","id":"eco","open":false,"reading":1,"extra_minutes":17,"saved_wh":8542,"usual":{"type":"plan","minutes":143,"driving_minutes":135,"used_wh":38845,"lowest_percent":10,"arrive_percent":14,"stops":[{"stretch":1,"name":"Valley","in_meters":150000,"arrive_percent":21,"leave_percent":31,"minutes":8}]},"slower":{"type":"plan","minutes":160,"driving_minutes":160,"used_wh":30303,"lowest_percent":15,"arrive_percent":19,"stops":[]}}
{"type":"ok","id":"battery","open":false,"reading":2}
{"type":"plan","id":"nav","open":true,"reading":2,"minutes":121,"driving_minutes":110,"used_wh":29192,"lowest_percent":10,"arrive_percent":14,"stops":[{"stretch":1,"name":"Valley","in_meters":100000,"arrive_percent":12,"leave_percent":31,"minutes":11}]}
```

## Requests and replies

Each message is one line of JSON, with whole numbers only. A request has a `type`, and an `id` that the panel chooses, which is a string of 1 to 64 bytes. Send the car first, and then a reading. The fields in brackets may be left out, and unknown fields are refused.

| Request | Fields | Reply |
|-|-|-|
| `car` | `capacity_wh`, `mass_kg`, `drag_area_cm2` (frontal area times drag coefficient), `rolling_n_per_t` (newtons per tonne), `drive_percent` and `regen_percent` (efficiencies), `accessories_w`, `curve` | `ok` |
| `reading` | `battery_wh`, `odometer_m` | `ok` |
| `range` | `reserve_percent`, `speed_kmh`, [`route`], [`extra_wh_per_km`] | `range`: the `meters` to the reserve without charging, along the route and then on level road at that speed |
| `plan` | `reserve_percent`, `route`, [`stop_minutes`], [`start_odometer_m`], [`follow`], [`extra_wh_per_km`], [`buffer_percent`], [`max_charge_percent`], [`learn`] | `plan`, `impossible` or `arrived` |
| `slower` | those of `plan`, and `max_speed_kmh` | `comparison` or `arrived` |
| `cancel` | `call`, the id of an open call | `canceled` to that call, and then `ok` |

A car's **curve** is a list of `{up_to_percent, kw}` bands that ends at 100. Charging runs at the band's power or the charger's, whichever is less.

A **route** is a list of **stretches**, each `{meters, speed_kmh, [rise_m], [charger_kw], [name]}`. A stretch has one slope, so a hill is two of them, and its charger is at its start. The route begins at the latest reading, or at an earlier `start_odometer_m`, and later readings move the car along it.

A `plan` or `slower` request opens a **call**, which stays open until it's answered. With `"follow":true` it's answered again after each reading, until it's canceled or the car has `arrived`. A burst of readings may get just one answer.

A **reply** has its request's `id`, and may pass earlier ones. Its `reading` is the number of the reading that it's for, which is always the latest that the server has acknowledged. Its `open` says whether a call with that id is still open.

### What a call's answer says

A **`plan`** has the quickest stops that keep the reserve, along with any buffer or charge limit (see [Options](#options)). Each stop charges to a whole percent. Its `stretch` is a position in the route, counted from 0, and `in_meters` is its distance from the car. The plan's `minutes` is its whole time, driving and stops together.

An **`impossible`** reply names the first `stretch` that can't be crossed, even by filling up at every charger. Its `short_wh` is how far below the reserve the car would go there.

A **`comparison`** has two **halves**, each of which is a plan or is impossible. The `usual` half is for the route as it was given. The `slower` half is for the same road, with every speed above `max_speed_kmh` lowered to it. If both are plans, the reply also has their differences, `extra_minutes` and `saved_wh`, which may be negative.

### Options

- **`stop_minutes`** is what each stop costs besides its charging. It's 5 by default.
- **`extra_wh_per_km`**, the **extra**, is what the car uses beyond the model, as in wind or cold. It's from 0 to 1,000, and 0 by default. It's added evenly to every meter, downhill too, and also beyond a range question's route.
- **`buffer_percent`**, the **buffer**, is charge to keep above the reserve at the end of each stretch that's left. It's from 0 to 100, and 0 by default.
- **`max_charge_percent`**, the **charge limit**, is the most that a stop charges to, so the plan may have more stops or use other chargers. It's from 50 to 100, and 100 by default. The battery may hold more, from a reading or a descent, and the plan uses all of it.
- **`"learn":true`** has the call measure its own extra, as [Learning](#learning) describes. It needs `"follow":true`.

A call's options hold for all of its answers, and for both halves of a comparison.

### When the buffer or the limit can't be kept

Neither makes a trip impossible, or has any part in an `impossible` reply. They give way instead, and in a comparison they do that in each half by itself.

Where even filling up at every charger would leave less than the reserve plus the buffer, a plan leaves as much as filling up would. The rest of the trip keeps the whole buffer.

The limit gives way only if no plan within it keeps the reserve and the buffer, as before a long gap between chargers. The percents by which the stops go over it then add up to as little as they can, and the plan is the quickest of those. Only a stop's `leave_percent` shows that it goes over, so a panel should compare that with the limit.

### Errors

An `error` has a `code` and a `message`. A refused request changes nothing, and the connection stays open. Its code is `bad_request`, `no_car`, `different_car`, `no_reading`, `over_capacity`, `stale_reading` (the odometer went back), `id_in_use`, `too_many_calls`, `not_on_route` or `no_such_call`. An object whose `id` is missing or null gets `bad_request` with `"id":null`.

An error with no `id` field closes the connection. Its code is `bad_line` (the line isn't a JSON object), `line_too_long`, `idle`, `server_full` or `shutting_down`.

## Learning

A learning call compares the readings with the model, to find the extra that the car really uses. Its current value for that extra is called its **figure**. The figure starts at the extra that the call was given, and is measured again after every 20 km of driving that counts.

Each `plan`, `impossible` or `comparison` reply to such a call has `extra_wh_per_km` at its top level. That's the figure that the reply used, for both halves if it's a comparison. Another panel may pass it on, but by itself it changes no other call or range question.

A `plan`'s figure may fall, even below the extra that it was given. A comparison's never does, since readings don't say whether the driver has taken its advice to slow down. The way to a lower figure is to ask again.

### How the figure is measured

The drive is cut into **steps**. The first begins at the latest reading when the call opens. A step ends at the next accepted reading whose odometer is further on, which also begins the next step. Each reading of a burst counts, answered or not. One at the same odometer neither ends a step nor begins one, so no energy is missed between an odometer's ticks. Energy that's used while parked away from a charger raises the figure too.

The model predicts the battery from the step's first reading, at the route's own speeds and with no extra. The prediction never rises above the capacity, but may fall below zero, and the charge limit has no part in it. A step's **loss** is the prediction minus its last reading, and may be negative.

A step is left out if the car was at one of the route's chargers anywhere on it, ends included, since it may have charged. It's also left out if it shows a top-up, which is a reading that's more than 1 percent of the capacity above both the step's first reading and the prediction for that place. That may be its last reading, or one where the odometer stood.

Once the steps that count cover 20 km or more, the figure becomes their total loss per km, rounded up and kept within 0 to 1,000. So a car that matches the model may get 1. Counting then starts afresh, even in a comparison that kept its higher figure.

### What to watch for

A top-up off the route that doesn't show in that way misleads the figure, and so does driving at other speeds than the route's. Driving slower can hide a rise in extra use, and a comparison keeps a figure that's too high.

A new figure means planning the route again. If the figure changes while an answer is being worked out, that answer keeps the figure that it began with, though it's still for the latest reading. Another then follows, without waiting for a reading, until one has the latest figure.

## Rare cases

- **A car is at a charger** from the start of that charger's stretch until it's more than 200 m past that, even if the stretch has ended by then. A reading can't tell parking from driving by, so a car that has just driven past may be offered that charger. A stop there has the charger's own `stretch` and `name`, and `in_meters` 0. The car goes on from where its odometer puts it.
- **If several plans are equally quick,** the answer is one with the fewest stops. Each stop that's saved may cost up to a millisecond, so that rounding doesn't add needless ones.
- **A plan's minutes may not add up.** Its `minutes` is rounded up once, while `driving_minutes` and each stop's `minutes` are rounded up by themselves, so together they may come to more.
- **A reading is believed** however far its odometer has jumped. One that's wrongly high ends the followed calls with `arrived`, and the true ones after it get `stale_reading`. The way back is to reconnect.
- **A blank line is skipped** without a reply. That's one that's empty, or has only spaces, tabs and carriage returns.

## Access, sizes and speed

Anyone who can reach the port may connect. There's no sign-in, since connections share nothing and nothing is saved. Each is budgeted 100 MiB, so a server with 24 GiB takes 120, and one caller can hold them all.

A connection may have 8 open calls, and is closed after a minute of silence. A line has at most 2 MiB, and a route at most 10,000 stretches and 1,000 chargers. Such a route takes from 20 ms to plan, up to about 3 s if all of its chargers are within reach of each other. A learning call takes that long again for each new figure. Range questions are usually answered within 10 ms meanwhile, and within about 30 ms behind one of the largest lines.

The open calls and the incoming lines share a connection's time. Lines that come faster than their share allows wait in order, so a request waits for those that were sent before it. After that, however fast readings or range questions come, a plan or comparison takes at most about ten times as long as without them, plus a second, and followed calls keep getting answers.

## What's proved, and what's tested

In short, it's proved that a plan keeps the reserve and never overfills the battery, that it's the quickest that the driver's options allow, to within a millisecond a stop, and that a trip is called impossible only if it is. It's also proved that each answer goes to the call that asked, and is for the latest reading. It's only tested that the model follows the physics, that the JSON is read and written correctly, and that answers do come, and come soon.

The proofs are about a model, which gives each meter an energy cost from rolling resistance, drag, slope and accessories, and then adds the extra. **A car that uses more than that can still go below its reserve.** They start at a request that has been read from its line, and stop before its reply is written. The exact promises are in src/promises.stet, src/requests.stet and src/steps.stet.

### Proved

What's said of plans here holds for both halves of a comparison too.

**Plans are safe.** A driver who makes just a plan's stops is at or above the reserve on every meter that's left, so a climb can't borrow from a later descent. That also holds with a smaller extra than the plan used, or with none. Each stretch that's left ends with the buffer too, or else with as much as any charging could leave there. The battery never holds more than its capacity, and a descent never gives back more energy than its height is worth.

**Plans are the best there are.** Of the ways to charge to whole percents that keep the reserve and the buffer, a plan goes over the limit by the fewest percent in all, and so by none if it can. Among those, no other is quicker by more than a millisecond for each stop that it adds, and any with fewer stops is over 0.9 ms slower. A limit that the plan would keep anyway costs no time. Plans are compared before their minutes are rounded, with each percent's charging time rounded up to a microsecond.

**An impossible trip really is impossible.** No charging gets the car across the stretch that's named, all those before it can be crossed, and its name and `short_wh` are right. Stops are found for every other trip, whatever its buffer and limit.

**The numbers are the model's.** That covers a plan's positions, names, percents, energy and minutes. The minutes follow the charging curve, and the total is rounded up by less than a minute. Each stop is at a charger that's ahead of the car, or at most 200 m behind it. A comparison lowers only the higher speeds, and its differences are right.

**The range is exact.** With the latest reading and the question's own extra, the car keeps its reserve for that many meters, and not for one more. The range is 0 for a car that's already under its reserve, and no call's limit has a part in it.

**Each call gets its own answers.** They use its own route and options, and the latest reading's battery and odometer. An answer is `arrived` just when the odometer has reached the route's end. Each accepted reading leaves every open call owed an answer, and no call is dropped without a last reply while the connection lasts. A valid request is carried out, and a refused one gets one error under its own id and changes nothing.

**A figure is measured as [Learning](#learning) says.** It starts at the extra that was given, and no other request or call changes it. Each reply uses the figure that it shows. No answer to a comparison has a lower figure than an earlier one, or than the extra that it was given.

**Planning is done in small turns,** and never as part of taking in a request or working out a range. A turn works out the choices at one charger at most, or at one for each half of a comparison. A reading undoes none of that work.

### Checked on every call

A plan's stops are driven through the model once more before they're offered. Arithmetic and list positions are checked as the server runs, and not all of those checks are proved to pass. One that failed would drop the connection, so tests try cars and routes at the ends of their ranges.

### Only tested

- **The energy costs** are compared with the textbook formula.
- **Lines and JSON** are tested for reading and writing, the defaults for fields that are left out, refusing a field that's out of range or out of place, and which id and code a refusal has. Tests also show that a blank line is skipped, and that no JSON object closes the connection.
- **An answer that's owed is sent,** even if the connection is closing, and a call keeps its progress from one turn to the next. A learning call's answer uses the latest figure, or else is followed by one that does.
- **Calls, readings and range questions all get their share of the time.** The script test/run.stet times that on the built server, with the largest requests, followed calls, floods of readings and range questions, and readings that keep changing the figure.
- **Ties are settled rightly.** Tests show which of several chargers in one place wins, and that a limit which the quickest plan keeps changes none of its stops. A search in exact fractions, with up to 1,000 chargers, checks that the rounded microseconds don't add up to 0.9 ms between two plans that are exactly as quick, and so hide one with fewer stops.

Tests also check the proofs' model from outside. One follows generated plans with separate physics. Another compares them with a plain search, for any capacity and curve and up to 200 stretches, for a car that's among several chargers, and with an extra, a buffer and a limit. A third compares learned figures with a model that goes a meter at a time.

## Working on the code

These two commands run all the proofs and tests:

    stet prove --thorough
    stet test --thorough --scripts

Between edits, `stet test --fix` is quicker. Don't use `--scripts` without `--thorough`, since it then times a development build, which is too slow for the bounds in test/run.stet.

| In src/ | |
|-|-|
| main, talk | The listener, and each connection's turns between lines and work |
| protocol, dashboards, calls, turns | The messages, one dashboard's state, its open calls, and how they share its time |
| wishes | The reserve, buffer, charge limit and stop time that a driver asks for |
| plans, search, trips | A trip's outcome, the search that proposes stops, and the check that decides |
| learning | What a call's readings say about its extra |
| cars, routes, batteries, driving, charging | The model |
| journeys, promises, requests, steps | For the claims only: a car on its route, what each answer promises, what each request does, and what each reading teaches |
| proofs/ | The lemmas for search and plans, with a map at the top of proofs/plans.stet |
| answers/ | Tests of what the panels are told, with a file for each topic |
| samples, panels, model | For the tests only: cars, routes and requests, a way to talk to a dashboard, and a plain search |

The spec functions and slow models look like the code that they check on purpose. Keep them apart from it, along with their own constants, or one slip would change both.
