# Notes

## Open questions about the spec
- **Should a name with punctuation after it count as a second rider?** `SEEN citra budi, tyre shop` is accepted, since `budi,` isn't a name, so budi stays present. Ignoring punctuation would catch that, but would also refuse `Budi's house`.

## Rules that must always hold
1. **Nobody is left behind.** The convoy doesn't depart, and the tour doesn't end, until every rider is present or explicitly accounted for. Only the captain's word does that.
2. **Everyone who rides on is in exactly one group,** and nobody else is in any, with teams or without.
3. **Every group is small, and has a qualified rider at the front and another at the rear,** with teams or without.
4. **Nobody is sent further than their fuel goes.** No leg is longer than any continuing bike's remaining range, less its reserve. Only a refill, a reading or a `KM` that shortens the ride since then adds to that range.
5. **We stop for fuel only when we have to.** A leg ends at the finish if every bike can get there, and otherwise at the furthest pump that they all can reach.
6. **A missing rider is listed with the last place they were seen.** A sighting is never made up or erased.
7. **What the server has confirmed isn't lost,** even if the power fails.
8. **Only a captain can see or change the tour.** Riders' whereabouts are private, so every client signs in as one.
9. **Nobody departs in a group unless they've answered the roll call** since they were last reported by `SEEN`.
10. **No bike departs on fuel that was recorded before its rider's last `SEEN`,** or before the convoy returned to the stop that it left.
11. **A missing rider whose latest sighting is a `HERE` of this tour is listed with where they were seen before it, too.**
12. **Teammates who are present always depart in the same group.**
13. **Only `TEAM`, `UNTEAM`, `KEEP` and `DROP` change a team.**
14. **A departure is refused because of teams only if no grouping could keep the rules** that README.md gives for them.
15. **A correction by `KM` never adds, removes or reorders stops,** and changes no stop but the one that it names.
16. **`STATUS` never disagrees with `ROUTE`** about where the halt is or how long the leg is.
17. **However the route is changed, no leg ends further from a bike's last `REFUEL` or `GAUGE` than that fuel goes,** less its reserve, by what `ROUTE` shows.
18. **Undoing a `KM` at once always succeeds,** and restores every bike's fuel that's still known.
19. **If `STATUS` on a leg has no warning that names a rider on it, their bike can finish.** It reaches the next pump or the finish on its recorded fuel, and crosses each later gap on a full tank.

## Other rules
- A group has six riders at most, unless the captain sets another size from 2 to 20. One rider can't be both its front and its rear, so a lone rider can't depart, and with `GROUPSIZE 2` neither can an odd number.
- A rider who isn't present is accounted for when the captain excuses or withdraws them, with a reason. An excuse lasts for one halt, and a withdrawal for the rest of the tour. A sighting isn't enough, and it leaves an excused or withdrawn rider as they are.
- A later gap that a bike couldn't cross even on a full tank gets a warning, and doesn't stop today's departure. The leg across the gap is refused when its turn comes.
- A server holds one route, one roster and one tour at a time, and keeps no history.
- A bike's fuel is unknown when a tour starts, after `BIKE`, and once its rider is marked absent, excused or withdrawn. It's never assumed to be full.
- A rider who is late to a roll call is assumed to have kept to the route, unless they're reported by `SEEN`.
- A roll call may be at any stop from the one that the convoy left onward, even past the leg's end. For a halt that isn't on the route, add a stop first.
- The convoy never goes back beyond the stop that it left. To undo a roll call at the wrong stop, account for everyone, `FINISH`, and start again at the right one.
- A new tour calls everyone on the roster, including those who withdrew from the last. Sightings are kept from tour to tour.
- The sighting that was reported last is the one in a `missing` line. Answering a roll call and departing both count as being seen at that stop.
- While the convoy is riding, the roster, the teams, the group size, attendance and fuel can't change, even by `SEEN`, except that `KM` counts fuel again. The route can change, and if the leg's end is left without fuel, `STATUS` and the reply to each change warn of it.
- The stop where the convoy is halted, and the two ends of its leg, can't be removed. A rider's `SEEN` on a leg frees the stop of their last reading only at the next roll call, when their fuel becomes unknown.
- `KM` is refused as `out-of-range` only if it has no other fault. Its `short` lines give each bike's fuel at the leg's start, as the correction would have left it.
- No two stops share a name or a km, and no two riders share a name. A reserve is less than its bike's range.
- Groups are formed afresh at each departure, and depend only on who is present, their skills, their order on the roster, the teams and the group size. If no two teammates are present, their sizes differ by one at most.
- A team's only qualified rider, if their skill is `both`, takes the front unless the free riders are too few for the rears. Then as few such riders as will do take the rear, the newest team's first.
- Free riders who can take only one end get the open ends before those who can take either. Each of the rest joins the smallest group, or the first of those in a tie.
- An `ERR unled` has no `needs` line for a group of free riders, so it may have only `spare` lines.
- A team that's named again by `TEAM` becomes the newest. `KEEP` leaves every rider who isn't present without a team.
- `TEAM` is refused for its form, such as a repeated name, before `riding`, and for that before an unknown name. `UNTEAM` may repeat a name.
- A place or a reason has to have something visible in it. Spaces, Unicode's default-ignorable characters, U+2800 and U+FFF9 to U+FFFB are blank. A blank one that's already saved stands.
- The first word of a place or a reason is its first run of characters that aren't blank. Punctuation is part of it.
- The limits are 500 riders, 500 stops, 100,000 km, 32 bytes for a name, 200 for a place or a reason, and 4,096 for a line.
- In a tour that was saved before rules 9 to 11, the marks and fuel stand as they were recorded, and the rules apply to what's sent from then on. A sighting from before then doesn't count as a `HERE`, so it has no `earlier` line, and the next `HERE` makes it one, even at the same roll call.
- Fuel that was saved before there was a `KM` may have been recorded at any stop so far. Until that bike's next `REFUEL` or `GAUGE`, it drops by as much as `KM` moves the latest halt forward, or an earlier stop back.
- Rules 17 and 18 don't cover fuel that was saved before them. If its stop wasn't recorded or had been removed, it never rises and keeps no stop in use, even one that's added again, until the bike's next `REFUEL` or `GAUGE`. A removed stop counts at the km that it last had. Other saved fuel stands until the next `KM` of any stop, which counts it afresh.
- A connection is closed after a failed sign-in, a line that's too long or takes over a minute to arrive, or 30 minutes of silence. Once a captain has signed in, a typo doesn't close it.
