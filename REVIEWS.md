# Reviews

## 2027-01-07, at 6610b4a
Three bugs, each seen on the built server. Every example starts on a fresh one, with a route and then these lines:

    RIDER ayu 300 30 front
    RIDER budi 180 20 rear
    ROLLCALL palu
    HERE ayu budi
    REFUEL ayu budi
    DEPART

The route is README.md's (palu 0 fuel, toboli 65 dry, parigi 85 fuel, poso 220 fuel), except where a km is given.

### Bugs
**1. Correcting a stop by `UNSTOP` and `STOP` sends a bike further than its tank goes, with no warning.**
- **Input:** palu was mistyped as km 60. `ROLLCALL parigi`, `HERE ayu budi`, `UNSTOP palu`, `STOP palu 0 fuel`, `DEPART`.
- **Right answer:** a refusal. Budi last filled up at palu, which `ROUTE` now puts 220 km from poso, and his tank goes 180. That's rule 4, and README.md promised it "however the stops are corrected". The same correction by `KM palu 0` does make `DEPART` give `short budi fuel 95 reserve 20`.
- **What it did:** `STATUS` has `present budi fuel 155`, and `DEPART` gives `leg parigi poso 135 finish`. Even `KM` has no effect on his fuel once palu has been added again at another km: `UNSTOP palu`, `STOP palu 6 fuel`, `KM palu 0` ends the same way.
- NOTES.md says that a removed stop counts at the km that it last had, so this may be deliberate. But the ticket says that this is how the captain corrects a stop today, and will still reorder them.

**2. On a leg, a mistyped `KM` can't be put right, because a bike with enough fuel is called short.**
- **Input:** parigi is at km 150. `ROLLCALL toboli`, `HERE ayu budi`, `DEPART`. Then `KM toboli 86`, a slip for 68, which succeeds. Then `KM toboli 68`.
- **Right answer:** `OK`, as it is without the slip. The ticket asks for `KM` to mend typos, at either end of a leg. Rule 4 isn't in the way: wherever toboli is, budi rides 150 km from his refill, and may ride 160.
- **What it did:** `short budi fuel 94 reserve 20` and `ERR out-of-range 1 bike can't cover the 82 km to parigi`. It also refuses `KM toboli 65`, the km that the convoy departed on. README.md's remedy, `GAUGE`, is `ERR no-roll-call`. So `ROUTE` and `STATUS` stay wrong for the leg, and an early halt (`STOP warung 80 dry`, `ROLLCALL warung`) is `ERR behind`.
- It needs no typo: `KM toboli 54`, as the first correction on that leg, is refused too.

**3. A place with nothing visible can replace a sighting (minor).**
- **Input:** `SEEN budi Kebun Kopi`, then `SEEN budi` with only U+2800, the blank Braille pattern, as the place. `ROLLCALL parigi`, `MISSING`.
- **Right answer:** `ERR bad-value`, as for U+3164. NOTES.md says that a place has to have something visible in it.
- **What it did:** `OK`. Budi is listed at a blank place, and Kebun Kopi is gone.

### For the owner to decide
README.md or NOTES.md names the first three gaps, and each could hurt.
- **Should a correction give fuel back?** Today, the order of corrections matters. With parigi at 150 and everyone present at toboli, add 15 km to each stop, from poso back to palu. No distance has changed, but budi's fuel falls from 115 to 100, and `PLAN` is refused. Each reply is a plain `OK`. With another pump at km 100, `KM toboli 54` alone makes the convoy stop there needlessly.
- **Should a leg that's really too long be recorded, with a warning?** `KM parigi 190` on the first leg is refused, and leaves no trace. `STATUS` shows every captain an 85 km leg with no warning. At parigi, budi is credited with 95 km, after 190 km on a 180 km tank, unless someone remembers to send it again.
- **Should fuel from before the upgrade lose range at each correction?** In a tour that the last build saved, after a refill at parigi and a departure for poso, `KM toboli 50` takes 15 km from tanks that were filled beyond toboli. Undoing and repeating it would take 15 more, and is refused as `out-of-range`.
- **Is a line in the log enough when the data is damaged after a crash?** If the server is killed and its journal is then cut short, it starts with an earlier tour, and the captains aren't told. After a clean stop, the same damage gives exit code 4.

### Tried, with nothing found
- `KM` at and past each neighbour, in each phase, and with turning back, `SEEN`, a dry leg's end and a new finish. Odd numbers and text, lines of 4,096 and 4,097 bytes, a line cut off by a hang-up, and strangers.
- 50,000 random commands, with 360 departures. I checked that `STATUS` agrees with `ROUTE`, that groups are led and keep teams whole, that no leg outruns a reading, and that a refusal changes nothing.
- Eight captains correcting at once, through eight kills. No confirmed change was missing after any restart.
- A second server on the same data, and data that's reached by a link, or replaced or removed while in use. Just after the folder was moved away, one more change was confirmed. Two seconds later they were refused.
- 500 riders, 500 stops and 250 teams. `KM`, `PLAN`, `DEPART` and `STATUS` each take under 5 ms.
