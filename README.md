# Dashboard Charging Planner

A TCP server that plans an electric car's charging stops. The panels of one dashboard share a connection, and ask for the remaining range, for stops along a route, or for the effect of driving slower. Fresh battery readings amend the calls that are open, and range questions don't wait for them.

    stet build
    tmp/main --listen 127.0.0.1:9000

Then, in bash:

```bash
exec 3<>/dev/tcp/127.0.0.1/9000
route='[{"meters":150000,"speed_kmh":120},
  {"name":"Valley","meters":30000,"rise_m":1500,"speed_kmh":70,"charger_kw":150},
  {"name":"Summit","meters":40000,"rise_m":-1500,"speed_kmh":70}]'
cat >&3 <<END
{"id":"car","type":"car","capacity_wh":60000,"mass_kg":2000,"drag_area_cm2":6480,"rolling_n_per_t":90,"drive_percent":90,"regen_percent":60,"accessories_w":500,"curve":[{"up_to_percent":50,"kw":120},{"up_to_percent":80,"kw":60},{"up_to_percent":100,"kw":30}]}
{"id":"battery","type":"reading","battery_wh":42000,"odometer_m":0}
{"id":"nav","type":"plan","reserve_percent":10,"follow":true,"route":$(echo $route)}
{"id":"eco","type":"slower","reserve_percent":10,"max_speed_kmh":90,"route":$(echo $route)}
{"id":"gauge","type":"range","reserve_percent":10,"speed_kmh":120}
END
timeout 1 cat <&3
echo '{"id":"battery","type":"reading","battery_wh":27000,"odometer_m":50000}' >&3
timeout 1 cat <&3
```

The range passes the two calls. At 90 km/h the car needs no stop, and the low second reading lengthens the stop in the plan that's followed:

```
{"type":"ok","id":"car","open":false,"reading":0}
{"type":"ok","id":"battery","open":false,"reading":1}
{"type":"range","id":"gauge","open":false,"reading":1,"meters":186474}
{"type":"plan","id":"nav","open":true,"reading":1,"minutes":143,"driving_minutes":135,"used_wh":38845,"lowest_percent":10,"arrive_percent":14,"stops":[{"stretch":1,"name":"Valley","in_meters":150000,"arrive_percent":21,"leave_percent":31,"minutes":8}]}
{"type":"comparison","id":"eco","open":false,"reading":1,"extra_minutes":17,"saved_wh":8542,"usual":{"type":"plan","minutes":143,"driving_minutes":135,"used_wh":38845,"lowest_percent":10,"arrive_percent":14,"stops":[{"stretch":1,"name":"Valley","in_meters":150000,"arrive_percent":21,"leave_percent":31,"minutes":8}]},"slower":{"type":"plan","minutes":160,"driving_minutes":160,"used_wh":30303,"lowest_percent":15,"arrive_percent":19,"stops":[]}}
{"type":"ok","id":"battery","open":false,"reading":2}
{"type":"plan","id":"nav","open":true,"reading":2,"minutes":121,"driving_minutes":110,"used_wh":29192,"lowest_percent":10,"arrive_percent":14,"stops":[{"stretch":1,"name":"Valley","in_meters":100000,"arrive_percent":12,"leave_percent":31,"minutes":11}]}
```

## The protocol

Each message is one line of JSON, with whole numbers only. A request has a `type`, and an `id` that the panel chooses. Unknown fields are refused. Fields in brackets may be left out.

| Request | Fields | Reply |
|-|-|-|
| `car` | `capacity_wh`, `mass_kg`, `drag_area_cm2` (frontal area times drag coefficient), `rolling_n_per_t` (newtons per tonne), `drive_percent` and `regen_percent` (efficiencies), `accessories_w`, `curve` | `ok` |
| `reading` | `battery_wh`, `odometer_m` | `ok` |
| `range` | `reserve_percent`, `speed_kmh`, [`route`] | `range`: the `meters` to the reserve without charging, along the route and then on level road at that speed |
| `plan` | `reserve_percent`, `route`, [`stop_minutes`], [`start_odometer_m`], [`follow`] | `plan`, `impossible` or `arrived` |
| `slower` | those of `plan`, and `max_speed_kmh` | `comparison` or `arrived` |
| `cancel` | `call`, the id of an open call | `canceled` to that call, and then `ok` |

Send the car first, and then a reading.

- **A curve** is a list of `{up_to_percent, kw}` that ends at 100. Charging runs at that band's power or the charger's, whichever is less.
- **A route** is a list of stretches, each `{meters, speed_kmh, [rise_m], [charger_kw], [name]}`. A stretch has one slope, so a hill is two of them. Its charger is at its start. The route begins at the latest reading, or at an earlier `start_odometer_m`, and later readings move the car along it.
- **A reply** has its request's `id`, and may pass earlier ones. `reading` is the number of the reading that it's for, which is always the latest that the server has acknowledged. `open` says whether a call with that id is still open.
- **A call** (`plan` or `slower`) is open until it's answered. With `"follow":true` it stays open, and is answered again after each reading, until it's canceled or the car has `arrived`. A burst of readings may get just one answer.
- **A plan** is the quickest whose stops each charge to a whole percent. Each stop costs `stop_minutes` (5 by default) besides its charging. `stretch` is a position in the route, from 0, and `in_meters` is the distance from the car.
- **`impossible`** names the first `stretch` that can't be crossed, even by filling up at every charger. `short_wh` is how far below the reserve it would go.
- **A comparison** has a `usual` and a `slower` outcome. If both are plans, it also has `extra_minutes` and `saved_wh`, which may be negative.
- **An `error`** has a `code` and a `message`. A refused request changes nothing: `bad_request`, `no_car`, `different_car`, `no_reading`, `over_capacity`, `stale_reading` (the odometer went back), `id_in_use`, `too_many_calls`, `not_on_route` or `no_such_call`. An error with no `id` closes the connection: `bad_line`, `line_too_long`, `idle`, `server_full` or `shutting_down`.

A connection may have 8 open calls, and is closed after a minute of silence. A line has at most 2 MiB, and a route at most 10,000 stretches and 1,000 chargers. Such a route takes from 20 ms to plan, up to about 3 s if all of its chargers are within reach of each other. Range questions are answered within 10 ms meanwhile.

## What's proved, and what's tested

The model gives each stretch an energy cost, from rolling resistance, drag, slope and accessories. The proofs are about the model, given those costs.

**Proved:**
- Stops that pass the safety check keep the battery at or above the reserve at both ends of every stretch, and never above its capacity. A climb can't borrow from a later descent. The check passes all stops that are safe.
- No plan is made without passing that check. So the reserve is *checked on every call*: the search for stops isn't proved, and if it ever proposed unsafe ones, the connection would be dropped.
- A stretch is found impossible only if no choice of charging crosses it, and all those before it can be crossed.
- A descent never gives back more energy than its height is worth.
- A reading above the capacity is never kept, and a refused request changes nothing.
- Each accepted reading leaves every open call owed an answer, and a call is always given the latest reading.

**Only tested:**
- The energy costs, against the textbook formula, and the range.
- Finding the car on the route, and turning the checked stops or the blocked stretch into a reply's positions, percents and minutes. A test follows generated plans with separate physics.
- That the search finds a plan whenever there is one, and the quickest, against a model that tries every choice.
- That each panel gets its own replies, and that calls, readings and range questions don't hold each other up. test/run.stet tries that on the built server, with the largest requests.

## The code

| In src/ | |
|-|-|
| main, talk | The listener, and each connection's turns between lines and work |
| protocol, dashboards, calls | The messages, one dashboard's state, and its open calls |
| plans, search, trips | A trip's outcome, the search that proposes stops, and the check that decides |
| cars, routes, batteries, driving, charging | The model |
