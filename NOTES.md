# Notes

## Open questions about the spec
None.

## Rules that must always hold
1. No plan takes me below my reserve, even at the top of a climb that the descent would pay back.
2. My battery never holds more than its capacity, whether from a charger, a descent or a reading.
3. I'm told that a trip is impossible only if it is, and then I'm told the first stretch that can't be crossed.
4. Every answer uses my latest battery reading, even one that came after I asked.
5. Readings and range questions never hold up a plan, and a plan never holds them up. However fast they come, a plan or comparison takes at most about ten times as long as without them, plus a second, and every followed call keeps getting answers.
6. Each panel gets its own answers, and one panel's refused request doesn't disturb the others.
7. A plan's minutes count the slower charging of a fuller battery, and no other plan that keeps my reserve and buffer, and goes no further over my charge limit, is quicker by more than a millisecond for each stop that it adds. Of plans that are exactly as quick, I get one with the fewest stops, whatever the chargers' power.
8. A plan's `minutes` is the model's time for it, rounded up by less than a minute.
9. Within 200 m past a charger I can still use it. Further on I'm never sent back to it.
10. No JSON object that one panel sends, within the limit on a line, closes the connection for the others.
11. Every rule for plans, `impossible`, comparisons and range holds with my extra use added to each meter.
12. A buffer never makes my trip impossible, and a plan dips into it only as far as no charging could prevent.
13. Learning never makes a plan bolder. Each plan keeps my reserve with the extra that it used, and with none.
14. A learning call's answer says which figure it used. That's the latest, unless it changed while the answer was being worked out, and then another answer follows.
15. Readings that keep changing the figure never hold up a plan or a range question.
16. No stop charges above my limit if any plan can keep my reserve and buffer without that. Otherwise the stops go over it by as few percent in all as they can.
17. A limit that my quickest plan already keeps costs me no time.
18. My limit belongs to my call. It changes no other call, and no range question.
19. All the energy that I use on a counted step goes into my figure, however many readings came while the odometer stood.
20. No answer to a learning comparison has a lower figure than an earlier one, or than the extra that I gave.

## Other rules
- A JSON object with an id is refused under that id, even if it repeats a field, has bytes that aren't UTF-8, or its id is too long or isn't a string. If it has several ids, the first counts, even if it's null.
- A last line with no newline is dropped without a reply.
- A connection has one car. Any panel may describe it again, but not differently.
- Of several chargers that the car is at, a plan uses the one with the most kW, even if the curve makes another as quick. Of equals, it uses the nearest.
- A plan never changes the route's speeds. A comparison only lowers those above `max_speed_kmh`.
- A curve may rise as well as fall, as real ones do near empty. Charging has no losses, and the accessories use nothing during a stop.
- Percents are rounded down, and minutes and energy up. The quickest plan is chosen before rounding.
- `lowest_percent` is the lowest while driving, so it leaves out a start that's topped up on the spot. `used_wh` is negative if the trip gains energy.
- A car that's under its reserve has a range of 0. It gets a plan only if it's at a charger, and the plan charges first. Otherwise the stretch that it's on can't be crossed, even downhill or 100 m before a charger.
- A reserve and a buffer may add up to more than 100 percent. The plan then leaves as much as filling up would.
- A charge limit gives way to the reserve and the buffer, and only `leave_percent` shows that.
- A learning call that has measured nothing reports the extra that it was given.
- A figure is rounded up, so a car that matches the model may get 1.
- A `plan`'s learned figure replaces the extra that it was given, even if it's lower.
- A learning call may be answered twice for one reading, the second time with a newer figure.
- A call's first answer gets more of the connection's time than later ones do. While a large plan is worked out, followed calls may skip more readings than usual.
- A range question's route begins where the car is, and its chargers are ignored.
- An impossible trip doesn't end a call that follows it, since a later reading may make it possible.
- Answers that are owed are still worked out after a dashboard hangs up, which can slow other dashboards' plans.
- A dashboard that closes its sending side still gets the answers that it's owed, and so does one that's closed for a bad or overlong line. If the server is stopping, it gets them for about three seconds, and a connection that's still busy then may be reset without `shutting_down`.
