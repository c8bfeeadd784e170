# Reviews

## 2027-01-07, at 52b296d

One bug, which is a delay under heavy load. No wrong answer, lost reply or panic was found.

### Bug: a stream of readings holds up a new plan while other calls are followed

**Input.** Use README.md's car, and `reserve_percent` 10. The route is 10,000 times `{"meters":40,"speed_kmh":100}`, with `"charger_kw":150` on the first stretch and every tenth after it.
1. Read 30,000 Wh at 0 m. Follow seven `slower` calls for the route, with `max_speed_kmh` 90, and await their answers.
2. Read 30,000 Wh at 50 m, so that the car is parked at the first charger, and await the answers.
3. Ask for a `plan` of the same route, with `start_odometer_m` 0. Until it's answered, send 100 readings a second at 50 m, with the battery rising by 10 Wh a second. Read every reply as it comes.

**The right answer** is the plan in about the time that it takes with no readings, which is 0.4 s with the same seven calls open. NOTES.md's rule 5 says that a stream of readings never holds up a plan, and README.md gives up to about 3 s for such a route. Even an eighth of the core would give it in about 3 s.

**What it did.** The plan came after 19 s in one run, and 22 s in another.

| Followed calls | Each stretch | Readings | The plan alone | With the readings |
|-|-|-|-|-|
| 7 | 40 m | 100 a second | 0.4 s | 19 to 22 s |
| 7 | 30,000 m, as in test/run.stet | 50 a second | 0.007 s | 28 s |
| 2 | 40 m | each sent at the last one's `ok` | 0.4 s | 5 s |
| 7 | 40 m | 10 a second | 0.4 s | 0.5 s |

It takes both a very large route and fast readings. A route of 1,000 stretches and 50 chargers was never noticeably delayed.

### For the owner to decide

Each of these is as README.md or NOTES.md says, but could hurt a driver. They use README.md's car, a reserve of 10 and level road at 100 km/h.

1. **Should a reply say when a plan goes over the charge limit?** Read 30,000 Wh, and plan one stretch of 300,000 m with a 150 kW charger, and a limit of 80. The stop leaves at 87, though the ticket says "that percent at most", and nothing but that number shows it. A driver who unplugs at 80 anyway is told `impossible`, 3,944 Wh short, once 201 m past the charger. This is NOTES.md's open question.
2. **Should the buffer outrank the limit?** Make that stretch 270,000 m, and the stop leaves at 79. With a buffer of 5 it leaves at 84, and with 20 at 99, though the trip can be made within the limit.
3. **Should a learning call say when it has measured nothing?** Read 60,000 Wh, and follow a learning plan of 120 stretches of 5,000 m, each with a 150 kW charger. Read 1,200 Wh less every 6,000 m, which is an extra of 47. Every step passes a charger and is left out, so after 150 km the reply still has `extra_wh_per_km` 0, as for a car that matches the model. Its first stop is 155 km on, and this car would be empty after 150.
4. **Should a step count if the battery rose where the model says that it falls?** Read 40,000 Wh, and follow a learning plan with an extra of 47, for 140,000 m and then 200,000 and 250,000 m that each have a 150 kW charger. Read 36,000 Wh at 20,000 m, top up off the route, and read 40,000 Wh at 40,000 m. The figure drops from 47 to 0, and the stops from 77 and 94 percent to 62 and 74, until the next figure.

### What was tried

All of it was on the built server.
- **Answers:** 3,000 drawn trips, followed through readings and compared with a separate search, for 19,360 outcomes. They mixed limits, buffers, extras, learning, rising curves, descents, ties, and cars 0, 1, 200 and 201 m past a charger. The percents over the limit, the time, the number of stops, each `impossible` and each figure all agreed. A limit that the quickest plan kept never changed that plan.
- **Odd lines,** with seven of the largest calls open: null, fractional, repeated, escaped and misplaced fields, half a surrogate pair, bytes that aren't UTF-8, ids of 2 MB, and nesting a million deep. None closed the connection.
- **Extremes:** 300 cars and 10,000-stretch routes at the ends of their ranges, and a plan of 1,000 stops at 1 kW.
- **Connections:** a request sent a byte at a time, an id in use, a repeated cancel, a half close and a bad line with answers owed, a minute of silence, a 121st dashboard, and a restart. Range questions took at most 3 ms behind eight of the slowest plans.
