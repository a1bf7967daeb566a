# Notes

## Rules that must always hold
1. **Nobody is left behind.** The convoy doesn't depart, and the tour doesn't end, until every rider is present or explicitly accounted for. Only the captain's word does that.
2. **A missing rider is listed with the last place they were seen,** and with where they were seen before it, if that's a `HERE` of this tour. A sighting is never made up or erased.
3. **Everyone who rides on is in exactly one group,** and nobody else is in any. Nobody rides on unless they've answered the roll call since they were last reported by `SEEN`.
4. **Every group is small, and has a qualified rider at the front and another at the rear.**
5. **Teammates who are present always depart in the same group.** A departure is refused because of teams only if no grouping could keep the rules that README.md gives for them.
6. **Only `TEAM`, `UNTEAM`, `KEEP` and `DROP` change a team.**
7. **Nobody is sent further than their fuel goes.** No leg is longer than any continuing bike's remaining range, less its reserve. That range is counted from the bike's last `REFUEL` or `GAUGE` by what `ROUTE` shows, however the route is changed. So only a refill, a reading or a `KM` that shortens the ride since then adds to it.
8. **No bike departs on fuel that was recorded before its rider's last `SEEN`,** or before the convoy returned to the stop that it left.
9. **We stop for fuel only when we have to.** A leg ends at the finish if every bike can get there, and otherwise at the furthest pump that they all can reach.
10. **If `STATUS` on a leg has no warning that names a rider on it, their bike can finish.** It reaches the next pump or the finish on its recorded fuel, and crosses each later gap on a full tank.
11. **`KM` changes only the stop that it names, and can be undone.** It never adds, removes or reorders stops. Undoing it at once always succeeds, and restores every bike's fuel that's still known.
12. **`STATUS` never disagrees with `ROUTE`** about where the halt is or how long the leg is.
13. **What the server has confirmed isn't lost,** even if the power fails.
14. **Only a captain can see or change the tour.** Riders' whereabouts are private, so every client signs in as one.

## Other rules
### Tours and roll calls
- A server holds one route, one roster and one tour at a time, and keeps no history.
- A new tour calls everyone on the roster, including those who withdrew from the last. Sightings are kept from tour to tour.
- A roll call may be at any stop from the one that the convoy left onward, even past the leg's end, but never at an earlier one. For a halt that isn't on the route, add a stop first.
- The sighting that was reported last is the one in a `missing` line. Answering a roll call and departing both count as being seen at that stop.
- A sighting doesn't account for a rider, and it leaves an excused or withdrawn rider as they are.
- While the convoy is riding, the roster, the teams, the group size, attendance and fuel can't change, even by `SEEN`, except that `KM` counts fuel again.

### Fuel and the route
- A bike's fuel is unknown when a tour starts, after `BIKE`, once its rider is marked absent, excused or withdrawn, and at a roll call that's further than that fuel would go. It's never assumed to be full.
- A rider who is late to a roll call is assumed to have kept to the route, unless they're reported by `SEEN`.
- A warning of a later gap doesn't stop today's departure. The leg across the gap is refused when its turn comes.
- The route can change on a leg. If the leg's end is left without fuel, `STATUS` and the reply to each change warn of it.
- The stop where the convoy is halted, and the two ends of its leg, can't be removed. A rider's `SEEN` on a leg frees the stop of their last reading only at the next roll call, when their fuel becomes unknown.
- `KM` is refused as `out-of-range` only if it has no other fault. Its `short` lines give each bike's fuel at the leg's start, as the correction would have left it.

### Groups and teams
- One rider can't be both a group's front and its rear, so a lone rider can't depart, and with `GROUPSIZE 2` neither can an odd number.
- Groups are formed afresh at each departure, and depend only on who is present, their skills, their order on the roster, the teams and the group size. If no two teammates are present, they're as few as the group size allows, and their sizes differ by one at most.
- A team's only qualified rider, if their skill is `both`, takes the front unless the free riders are too few for the rears. Then as few such riders as will do take the rear, the newest team's first.
- Free riders who can take only one end get the open ends before those who can take either. Each of the rest joins the smallest group, or the first of those in a tie.
- An `ERR unled` has no `needs` line for a group of free riders, so it may have only `spare` lines, or no lines at all.
- A team that's named again by `TEAM` becomes the newest. `KEEP` leaves every rider who isn't present without a team.
- `TEAM` is refused for its form, such as a repeated name, before `riding`, and for that before an unknown name. `UNTEAM` may repeat a name.

### Values and limits
- No two stops share a name or a km, and no two riders share a name. A reserve is less than its bike's range.
- A place or a reason has to have something visible in it. Spaces, Unicode's default-ignorable characters, U+2800 and U+FFF9 to U+FFFB are blank. Its first word is its first run of characters that aren't blank.
- The limits are 500 riders, 500 stops, 100,000 km, 32 bytes for a name, 200 for a place or a reason, and 4,096 for a line, without its LF or CR LF.
- A connection is closed after a failed sign-in, a line that's too long or takes over a minute to arrive, or 30 minutes of silence. Once a captain has signed in, a typo doesn't close it.

### Older saves
What an older version saved stands as it was recorded, even a place or a reason that would now be refused. The rules above apply to what's sent from then on, and where the record lacks something that they need, these take their place:
- A sighting from before there were `earlier` lines doesn't count as a `HERE`. So it has no such line, and the next `HERE` makes it one, even at the same roll call.
- Saved fuel stands until the next `KM` of any stop, which counts it afresh. But if its stop wasn't recorded or had been removed, it never rises and keeps no stop in use, even one that's added again, until the bike's next `REFUEL` or `GAUGE`. A removed stop counts at the km that it last had. With no recorded stop, the fuel drops by as much as `KM` moves the latest halt forward, or an earlier stop back. So for saved fuel, rule 7's count by `ROUTE` and rule 11's undoing aren't promised.
