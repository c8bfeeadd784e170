# Reviews

## 2027-01-07, at 52b296d

One bug, which is a delay under heavy load. No wrong answer, lost reply or panic was found.

### Bug: a stream of readings holds up a new plan while other calls are followed

**Input.** Use README.md's car, and `reserve_percent` 10. The route is 10,000 times `{"meters":40,"speed_kmh":100}`, with `"charger_kw":150` on the first stretch and every tenth after it.
1. Read 30,000 Wh at 0 m. Follow seven `slower` calls for the route, with `max_speed_kmh` 90, and await their answers.
2. Read 30,000 Wh at 50 m, so that the car is parked at the first charger, and await the answers.
3. Ask for a `plan` of the same route, with `start_odometer_m` 0. Until it's answered, send 100 readings a second at 50 m, with the battery rising by 10 Wh a second. Read every reply as it comes.

**The right answer** is the plan in about the time that it takes with no readings, which is 0.4 s with the same seven calls open. NOTES.md's rule 5 says that a stream of readings never holds up a plan, and README.md gives up to about 3 s for such a route. Even an eighth of the core would give it in about 3 s.

**What it did.** The plan came after 19 s in one run, and 22 s in another.

| Followed calls | Each stretch | Readings | The plan alone | With the readings |
|-|-|-|-|-|
| 7 | 40 m | 100 a second | 0.4 s | 19 to 22 s |
| 7 | 30,000 m, as in test/run.stet | 50 a second | 0.007 s | 28 s |
| 2 | 40 m | each sent at the last one's `ok` | 0.4 s | 5 s |
| 7 | 40 m | 10 a second | 0.4 s | 0.5 s |

It takes both a very large route and fast readings. A route of 1,000 stretches and 50 chargers was never noticeably delayed.

### For the owner to decide

Each of these is as README.md or NOTES.md says, but could hurt a driver. They use README.md's car, a reserve of 10 and level road at 100 km/h.

1. **Should a reply say when a plan goes over the charge limit?** Read 30,000 Wh, and plan one stretch of 300,000 m with a 150 kW charger, and a limit of 80. The stop leaves at 87, though the ticket says "that percent at most", and nothing but that number shows it. A driver who unplugs at 80 anyway is told `impossible`, 3,944 Wh short, once 201 m past the charger. This is NOTES.md's open question.
2. **Should the buffer outrank the limit?** Make that stretch 270,000 m, and the stop leaves at 79. With a buffer of 5 it leaves at 84, and with 20 at 99, though the trip can be made within the limit.
3. **Should a learning call say when it has measured nothing?** Read 60,000 Wh, and follow a learning plan of 120 stretches of 5,000 m, each with a 150 kW charger. Read 1,200 Wh less every 6,000 m, which is an extra of 47. Every step passes a charger and is left out, so after 150 km the reply still has `extra_wh_per_km` 0, as for a car that matches the model. Its first stop is 155 km on, and this car would be empty after 150.
4. **Should a step count if the battery rose where the model says that it falls?** Read 40,000 Wh, and follow a learning plan with an extra of 47, for 140,000 m and then 200,000 and 250,000 m that each have a 150 kW charger. Read 36,000 Wh at 20,000 m, top up off the route, and read 40,000 Wh at 40,000 m. The figure drops from 47 to 0, and the stops from 77 and 94 percent to 62 and 74, until the next figure.

### What was tried

All of it was on the built server.
- **Answers:** 3,000 drawn trips, followed through readings and compared with a separate search, for 19,360 outcomes. They mixed limits, buffers, extras, learning, rising curves, descents, ties, and cars 0, 1, 200 and 201 m past a charger. The percents over the limit, the time, the number of stops, each `impossible` and each figure all agreed. A limit that the quickest plan kept never changed that plan.
- **Odd lines,** with seven of the largest calls open: null, fractional, repeated, escaped and misplaced fields, half a surrogate pair, bytes that aren't UTF-8, ids of 2 MB, and nesting a million deep. None closed the connection.
- **Extremes:** 300 cars and 10,000-stretch routes at the ends of their ranges, and a plan of 1,000 stops at 1 kW.
- **Connections:** a request sent a byte at a time, an id in use, a repeated cancel, a half close and a bad line with answers owed, a minute of silence, a 121st dashboard, and a restart. Range questions took at most 3 ms behind eight of the slowest plans.

## 2027-01-07, at 670d0cf

A second look at the same code, where the first didn't look. One bug, which gives needless stops. No unsafe plan, lost reply or panic was found. Every case uses README.md's car, `reserve_percent` 10, and level road at 100 km/h unless it says otherwise.

### Bug: with `stop_minutes` 0, a plan makes needless stops

**Input.** Read 30,000 Wh. Plan 8 times `{"meters":50000,"speed_kmh":100,"charger_kw":22}`, with `"stop_minutes":0`.

**The right answer** has one stop, at stretch 3, from 11 to 74 percent. README.md says that of several quickest plans it's "one with the fewest stops", and NOTES.md that the quickest "is chosen before rounding". All charging here is at 22 kW, so any plan that last leaves stretch 3 at 74 percent takes on 37,372.25 Wh, in exactly the same time.

**What it did.** It gave three stops, in that same time: stretch 1 from 37 to 98 percent, stretch 2 from 85 to 86, and stretch 3 from 73 to 74. With `stop_minutes` 1 it gives the one stop.

| Route, with a charger on each stretch | Stops offered | Fewest in exactly the same time |
|-|-|-|
| 8 of 50,000 m, 22 kW | 3 | 1 |
| 8 of 50,000 m, 110 kW | 7 | 3 |
| 120 of 5,000 m, 22 kW | 25 | 2 |
| 120 of 5,000 m, 70 kW | 17 | 4 |

On drawn hilly trips of 15 stretches, 71 of 100 had too many stops when every charger had 22 kW, and 1 of 100 with mixed chargers. Routes like those in the table, with 50 or 150 kW, were right. README.md does say that plans are compared in microseconds, but these plans don't differ by any part of one. The reserve and `minutes` are right.

### For the owner to decide

None of these breaks a rule as it's written, but each could hurt a driver. "Services" is 140,000 m, and then 200,000 m with a 150 kW charger.

1. **Should learning work when readings come faster than the odometer ticks?** Read 40,000 Wh, and follow a learning plan for Services with an extra of 47, in a car that really uses that. Read once a second for 30 km. With an odometer in meters, the figure is 48 and the stop leaves at 78 percent. With one that ticks every 100 m, the figure is 0 and the stop leaves at 62, so the car would be empty 14 km short. Steps where the odometer didn't move are left out, with the energy that they used, and README.md doesn't warn of this.
2. **Should a learning comparison allow for a driver who takes its advice?** Read 30,000 Wh, and follow a learning `slower` with `max_speed_kmh` 90 and an extra of 47. The route is 60,000 m, and then 240,000 m with a 150 kW charger, all at 120 km/h. Only `slower` is possible, and it leaves at 84 percent. Drive at 90 with that extra. The figure is 0 from 20 km on, and at the charger `slower` says 65 percent, so the car would be empty 27 km short. README.md says that other speeds mislead the figure "until the next one", but the next is as wrong.
3. **Should rounding alone give a figure of 1?** A car that matched the model exactly, read in whole Wh every km, followed its plans on 200 drawn trips, and never went under its reserve. With learning it was told `impossible` on 3 of them, as in `short_wh` 1 with a figure of 1. Without learning it never was.
4. **Should rule 5 also keep range questions from holding up a plan?** Read 30,000 Wh, and plan 10,000 stretches of 400 m with 150 kW on every tenth, which takes 0.15 s. Meanwhile, let panels ask for the range along that route, each asking again as soon as it's answered. The plan took up to 1 s with one such panel, 8 to 30 s with two, and 49 s with three. One panel that paused 5 ms between questions hardly delayed it. Whoever mends the first review's bug should try this too.

### What was tried

All of it was on the built server.
- **Ties:** 236 trips with `stop_minutes` 0, against a separate search in exact fractions. No plan was slower than the quickest.
- **Whole journeys:** a simulated car that obeys its latest plan, with and without learning, and the odometers and speeds above.
- **Other dashboards:** behind 16 that kept all cores planning, or 4 that sent the largest range questions without pause, a range took at most 14 ms and the 0.15 s plan 2 s. Behind 4 that sent refused lines of 2 MB, a range took up to 0.23 s.
- **Lines that are costly to read:** 200,000 fields, 340,000 repeats of one, 77,000 stretches, numbers of two million digits, and lines at the limit with either ending. Each was answered, and none within the limit closed the connection.
- **Slow and hasty callers:** eight large answers owed to a slow reader at a half close, a bad line or an overlong one, with more still being sent. Also a line cut off or trickled over a minute, and 250,000 questions sent before any reply was read. All were served as README.md says. A caller that sent 600,000 (38 MB) without reading stalled.
- **Running:** 20,000 calls opened and canceled on one connection, with no growth in memory, a second server on the same port, and the slowest route that I could make, which took 3 s.
