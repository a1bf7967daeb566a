# Reviews

## 2027-01-07, at 6610b4a
Three bugs, each seen on the built server. Every example starts on a fresh one, with a route and then these lines:

    RIDER ayu 300 30 front
    RIDER budi 180 20 rear
    ROLLCALL palu
    HERE ayu budi
    REFUEL ayu budi
    DEPART

The route is README.md's (palu 0 fuel, toboli 65 dry, parigi 85 fuel, poso 220 fuel), except where a km is given.

### Bugs
**1. Correcting a stop by `UNSTOP` and `STOP` sends a bike further than its tank goes, with no warning.**
- **Input:** palu was mistyped as km 60. `ROLLCALL parigi`, `HERE ayu budi`, `UNSTOP palu`, `STOP palu 0 fuel`, `DEPART`.
- **Right answer:** a refusal. Budi last filled up at palu, which `ROUTE` now puts 220 km from poso, and his tank goes 180. That's rule 4, and README.md promised it "however the stops are corrected". The same correction by `KM palu 0` does make `DEPART` give `short budi fuel 95 reserve 20`.
- **What it did:** `STATUS` has `present budi fuel 155`, and `DEPART` gives `leg parigi poso 135 finish`. Even `KM` has no effect on his fuel once palu has been added again at another km: `UNSTOP palu`, `STOP palu 6 fuel`, `KM palu 0` ends the same way.
- NOTES.md says that a removed stop counts at the km that it last had, so this may be deliberate. But the ticket says that this is how the captain corrects a stop today, and will still reorder them.

**2. On a leg, a mistyped `KM` can't be put right, because a bike with enough fuel is called short.**
- **Input:** parigi is at km 150. `ROLLCALL toboli`, `HERE ayu budi`, `DEPART`. Then `KM toboli 86`, a slip for 68, which succeeds. Then `KM toboli 68`.
- **Right answer:** `OK`, as it is without the slip. The ticket asks for `KM` to mend typos, at either end of a leg. Rule 4 isn't in the way: wherever toboli is, budi rides 150 km from his refill, and may ride 160.
- **What it did:** `short budi fuel 94 reserve 20` and `ERR out-of-range 1 bike can't cover the 82 km to parigi`. It also refuses `KM toboli 65`, the km that the convoy departed on. README.md's remedy, `GAUGE`, is `ERR no-roll-call`. So `ROUTE` and `STATUS` stay wrong for the leg, and an early halt (`STOP warung 80 dry`, `ROLLCALL warung`) is `ERR behind`.
- It needs no typo: `KM toboli 54`, as the first correction on that leg, is refused too.

**3. A place with nothing visible can replace a sighting (minor).**
- **Input:** `SEEN budi Kebun Kopi`, then `SEEN budi` with only U+2800, the blank Braille pattern, as the place. `ROLLCALL parigi`, `MISSING`.
- **Right answer:** `ERR bad-value`, as for U+3164. NOTES.md says that a place has to have something visible in it.
- **What it did:** `OK`. Budi is listed at a blank place, and Kebun Kopi is gone.

### For the owner to decide
README.md or NOTES.md names the first three gaps, and each could hurt.
- **Should a correction give fuel back?** Today, the order of corrections matters. With parigi at 150 and everyone present at toboli, add 15 km to each stop, from poso back to palu. No distance has changed, but budi's fuel falls from 115 to 100, and `PLAN` is refused. Each reply is a plain `OK`. With another pump at km 100, `KM toboli 54` alone makes the convoy stop there needlessly.
- **Should a leg that's really too long be recorded, with a warning?** `KM parigi 190` on the first leg is refused, and leaves no trace. `STATUS` shows every captain an 85 km leg with no warning. At parigi, budi is credited with 95 km, after 190 km on a 180 km tank, unless someone remembers to send it again.
- **Should fuel from before the upgrade lose range at each correction?** In a tour that the last build saved, after a refill at parigi and a departure for poso, `KM toboli 50` takes 15 km from tanks that were filled beyond toboli. Undoing and repeating it would take 15 more, and is refused as `out-of-range`.
- **Is a line in the log enough when the data is damaged after a crash?** If the server is killed and its journal is then cut short, it starts with an earlier tour, and the captains aren't told. After a clean stop, the same damage gives exit code 4.

### Tried, with nothing found
- `KM` at and past each neighbour, in each phase, and with turning back, `SEEN`, a dry leg's end and a new finish. Odd numbers and text, lines of 4,096 and 4,097 bytes, a line cut off by a hang-up, and strangers.
- 50,000 random commands, with 360 departures. I checked that `STATUS` agrees with `ROUTE`, that groups are led and keep teams whole, that no leg outruns a reading, and that a refusal changes nothing.
- Eight captains correcting at once, through eight kills. No confirmed change was missing after any restart.
- A second server on the same data, and data that's reached by a link, or replaced or removed while in use. Just after the folder was moved away, one more change was confirmed. Two seconds later they were refused.
- 500 riders, 500 stops and 250 teams. `KM`, `PLAN`, `DEPART` and `STATUS` each take under 5 ms.

## 2027-01-07, a second review, at ccb7551
One new bug, seen on the built server. The code hasn't changed since the review above, so its three still stand. Every example here starts on a fresh server, with README.md's example up to its first `DEPART`.

### Bugs
**1. After a halt at a dry stop, `STATUS` doesn't warn of the gap that a dry pump leaves.**
- **Input:** `ROLLCALL toboli`, `HERE ayu budi citra`, `DEPART`, `PUMP parigi dry`, `STATUS`.
- **Right answer:** `warning budi can't cover the 220 km from palu to poso on a full tank`, as it gives without the halt at toboli, where nobody took on fuel. NOTES.md says that such a gap gets a warning, measured "from the last pump before it".
- **What it did:** no warning names budi, who has 115 km of fuel, and 155 km to the next pump. There's only `warning parigi has no fuel, so halt sooner if you can and plan again`, which doesn't say whether anyone is short. The captain is first told at parigi, when `DEPART` is refused, and the convoy can't go back.
- NOTES.md goes on, "or from the leg's start", so this may be deliberate. But that counts a full tank from a stop that has no pump.

### For the owner to decide
Each of these follows the rules as they're written, or is a case that they leave open. The likeliest to hurt come first.
- **Should a roll call at the wrong stop be easy to undo?** After `SEEN citra Kebun Kopi` and a mistaken `ROLLCALL poso`, NOTES.md's remedy is to account for everyone, `FINISH` and start again. If that's done by `HERE`, the roll call at parigi lists citra as seen at poso, with no `earlier` line, and Kebun Kopi is gone. Even by `EXCUSE`, all fuel and withdrawals are lost.
- **How should a bike cross a gap with a jerrycan?** With poso at 260 and a dry stop at 170, `DEPART` from parigi is refused for budi, and `GAUGE budi 240` is `ERR over-range`. The leg can't end at the dry stop either. He can go only if something false is recorded, such as a pump there.
- **Should every gap get a warning, and not just each bike's first?** With pumps added at 385 and 630, budi is warned of the 165 km gap, which he misses by 5 km. He isn't warned of the 245 km one, which he misses by 85. That warning names only citra, whose tank is larger.
- **Should `SEEN` refuse a place that begins with a rider's name?** At a halt, `SEEN citra budi tyre shop` puts citra at "budi tyre shop". Once she's excused, budi departs as the rear rider. NOTES.md gives this trap only for `EXCUSE` and `WITHDRAW`.
- **Should a second mistaken `HERE` lose the real sighting?** Send `SEEN citra Kebun Kopi`. At toboli, mark everyone `HERE` and then excuse her. At parigi, do the same and then `ABSENT citra`. She's listed at parigi, and earlier at toboli, and was at neither.
- **Should a missing rider's last excuse be shown?** After `EXCUSE citra at the clinic in Toboli` at parigi, the roll call at poso says only that she was seen at palu. And no reply shows a withdrawn rider's sighting, though `SEEN` accepts one.
- **Should `EXCUSE` end a withdrawal?** It does, with a plain `OK`, and the rider is missing at the next halt. README.md names only `HERE` as bringing them back.
- **Should `ERR unled` always name a team?** It can have no lines at all. On another roster, with two `both`, two `front` and three `plain` riders, make a team of the two `both`. `PLAN` gives only the error. So did 8 of the 365 such refusals in the random convoys below.

### Tried, with nothing new found
- 6,000 random convoys of up to 16 riders, against a model of my own of README.md's five rules for teams, the refusals and their lines. `KEEP` never changed the plan.
- Data saved by real builds of all five older layouts, between tours, on a leg and at a halt, after a clean stop and after a kill. Each opened unchanged. An older build refused to start where it would have lost newer data.
- A flipped bit at 145 places in the saved files, and each file removed. The server either had the same tour or exited with code 4. While writes failed, changes were `ERR not-saved` and left no trace, and it recovered by itself.
- `--data` as a file, as `-`, and as a folder with other files in it. Odd tokens and lists of captains.
- 300 races of `SEEN`, `TEAM`, `KEEP`, `GAUGE` and two `DEPART`s, each followed by a kill. A shutdown with 500 requests sent ahead.
- Requests sent ahead of a line that's too long, a client that doesn't read, half a line left for a minute, and 500 stalled strangers.
- Emoji, control characters and every Unicode space and format character in a note. U+FFF9 to U+FFFB pass as a whole note, as U+2800 does in bug 3 above.
- 6,000 changes to the largest tour took 13 s, and left 5 MB on disk. It restarted in under 0.1 s.
