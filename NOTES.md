# Notes

## Open questions about the spec
None.

## Rules that must always hold
1. No plan takes me below my reserve, even at the top of a climb that the descent would pay back. That holds with the extra use that the plan allowed for, given or learned, and with none.
2. My battery never holds more than its capacity, whether from a charger, a descent or a reading.
3. I'm told that a trip is impossible only if it is, and then I'm told the first stretch that can't be crossed. Neither a buffer nor a charge limit makes it impossible.
4. A plan dips into my buffer only as far as no charging could prevent.
5. No stop charges above my limit if any plan can keep my reserve and buffer without that. Otherwise the stops go over it by as few percent in all as they can. A limit that my quickest plan already keeps costs me no time.
6. No other plan that keeps my reserve and buffer, and goes no further over my limit, is quicker by more than a millisecond for each stop that it adds. Of plans that are exactly as quick, I get one with the fewest stops, whatever the chargers' power.
7. A plan's `minutes` is the model's time for it, which counts the slower charging of a fuller battery, rounded up by less than a minute.
8. Within 200 m past a charger I can still use it. Further on I'm never sent back to it.
9. Every answer uses my latest battery reading, even one that came after I asked, and adds my extra use to each meter.
10. Each panel gets its own answers. One call's charge limit changes no other call and no range question. A refused request doesn't disturb the other panels, and no JSON object within the limit on a line closes their connection.
11. A request waits for the lines that were sent before it. Beyond that, readings and range questions never hold up a plan, and a plan never holds them up, even if each reading changes a learned figure. However fast they come, a plan or comparison whose line has been read takes at most about ten times as long as without them, plus a second, and every followed call keeps getting answers.
12. A learning call's answer says which figure it used. That's the latest, unless it changed while the answer was being worked out, and then another answer follows.
13. All the energy that I use on a counted step goes into my figure, however many readings came while the odometer stood.
14. No answer to a learning comparison has a lower figure than an earlier one, or than the extra that I gave.

## Other rules
- A JSON object with an id is refused under that id, even if it repeats a field, has bytes that aren't UTF-8, or its id is too long or isn't a string. If it has several ids, the first counts, even if it's null.
- A last line with no newline is dropped without a reply.
- A connection has one car. Any panel may describe it again, but not differently.
- Of several chargers that the car is at, a plan uses the one with the most kW, even if the curve makes another as quick. Of equals, it uses the nearest.
- A plan never changes the route's speeds.
- A curve may rise as well as fall, as real ones do near empty. Charging has no losses, and the accessories use nothing during a stop.
- Percents are rounded down, and energy is rounded up.
- `lowest_percent` is the lowest while driving, so it leaves out a start that's topped up on the spot. `used_wh` is negative if the trip gains energy.
- A car that's under its reserve gets a plan only if it's at a charger, and the plan charges first. Otherwise the stretch that it's on can't be crossed, even downhill or 100 m before a charger.
- A reserve and a buffer may add up to more than 100 percent. The plan then leaves as much as filling up would.
- A call's first answer gets more of the connection's time than later ones do. While a large plan is worked out, followed calls may skip more readings than usual.
- A range question's route begins where the car is, and its chargers are ignored.
- An impossible trip doesn't end a call that follows it, since a later reading may make it possible.
- A dashboard that closes its sending side still gets the answers that it's owed, and so does one that's closed for a bad or overlong line. They're worked out even if it has hung up, which can slow other dashboards' plans.
- A server that's stopping sends the answers that it owes for about three seconds. A connection that's still busy then may be reset without `shutting_down`.
