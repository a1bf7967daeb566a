# Touring Convoy Roll Call

A TCP server that takes a motorbike club through roll calls and departures. The captain enters the route and each bike's range, and calls the roll at every halt. The server lists who is missing and where they were last seen, forms small groups with a qualified rider at each end, keeps teams together, and picks the next necessary fuel stop for the bikes that are there.

## Running it

    stet build
    export TOKEN=$(openssl rand -hex 16); echo $TOKEN
    CAPTAINS=ayu:$TOKEN tmp/main --listen 127.0.0.1:7000 --data data

`CAPTAINS` is a list of `name:token` pairs, with commas between them. A token can't contain a space. The tour is saved in the `--data` folder. Copy that before an upgrade, since an older build may not open it afterwards. Connections aren't encrypted, so reach the server through a VPN or an SSH tunnel.

Connect with `nc 127.0.0.1 7000`, and send `AUTH` and your token. Below, `>` marks what you send, and a plain `OK` in reply is left out.

    > STOP palu 0 fuel
    > STOP toboli 65 dry
    > STOP parigi 85 fuel
    > STOP poso 220 fuel
    > RIDER ayu 300 30 front
    > RIDER budi 180 20 rear
    > RIDER citra 260 30
    > ROLLCALL palu
    > HERE ayu budi citra
    > REFUEL ayu budi citra
    > DEPART
    leg palu parigi 85 fuel
    group 1 ayu citra budi
    OK
    > SEEN citra Kebun Kopi
    > ROLLCALL parigi
    > HERE ayu budi
    > DEPART
    missing citra seen 2027-01-07T02:41:09.512Z at Kebun Kopi
    ERR missing 1 rider not accounted for
    > WITHDRAW citra broken chain
    > DEPART
    short budi fuel 95 reserve 20
    ERR out-of-range 1 bike can't cover the 135 km to poso
    > REFUEL budi
    > DEPART
    leg parigi poso 135 finish
    group 1 ayu budi
    OK
    > ROLLCALL poso
    > HERE ayu budi
    > FINISH

## The protocol
A request is one line of UTF-8. Its reply is any number of lines that begin in lower case, and then `OK` or `ERR code message`. A refused request changes nothing. But after `ERR maybe-saved`, or no reply, look before you send it again.

Distances and fuel are in whole kilometres. A name is the letters a to z, in either case, digits and hyphens. Times are in UTC.

| Request | What it does |
|-|-|
| `AUTH token` | Signs in. It has to be the first line |
| `STOP name km fuel\|dry` | Adds a stop, `km` along the route. The furthest one is the finish |
| `PUMP stop fuel\|dry`, `UNSTOP stop` | Says whether a stop has fuel, or removes it |
| `KM stop km` | Corrects how far along the route a stop is, even while the convoy is using it. It has to stay between its neighbours |
| `RIDER name range reserve [skill]` | Adds a rider, with their bike's range on a full tank. The skill is `front`, `rear`, `both` or `plain`, which is the default |
| `BIKE rider range reserve`, `SKILL rider skill` | Changes a rider's bike or skill |
| `DROP rider` | Takes a rider off the roster and out of their team, between tours |
| `GROUPSIZE riders` | Sets the most riders in a group, from 2 to 20. It starts at 6 |
| `TEAM rider...` | Makes a new team of two or more, in riding order. They leave any team that they were in. Not on a leg |
| `UNTEAM rider...` | Takes riders out of their teams, if they have any. Not on a leg |
| `TEAMS` | Lists the teams, oldest first |
| `KEEP` | Replaces all teams with the groups that `PLAN` would give, and lists them. It's refused as `PLAN` would be |
| `ROLLCALL stop` | Opens the roll call where the convoy has halted. The first one starts the tour. One at the stop that the convoy left makes everyone's fuel unknown |
| `HERE rider...`, `ABSENT rider...` | Marks riders as present, or as missing again |
| `EXCUSE rider reason` | Accounts for a rider who won't ride this leg. They're called again at the next halt |
| `WITHDRAW rider reason` | Accounts for a rider for the rest of the tour. `HERE`, `EXCUSE` and `ABSENT` each end the withdrawal |
| `SEEN rider place` | Records where a rider was last seen, at any time. Their fuel becomes unknown: at once at a halt, and from the next roll call on a leg. At a halt, a present rider becomes missing again, whatever the place, and the reply has their `missing` line |
| `REFUEL rider...` | Records full tanks from this stop's pump |
| `GAUGE rider km` | Records how far a bike can go now, reserve included. Use it after a part fill, a jerrycan or a detour |
| `PLAN` | Shows what `DEPART` would do |
| `DEPART` | Closes the roll call. Gives the leg, each group from front to rear, and any warnings |
| `FINISH` | Closes the roll call and ends the tour, at any stop. The route and the roster are kept |
| `MISSING` | Lists the riders who haven't answered this roll call, and where each was last seen |
| `STATUS`, `ROUTE`, `ROSTER`, `HELP` | Show the halt or leg with everyone's attendance and fuel, the stops, the riders, and these forms |

`SEEN`, `EXCUSE` and `WITHDRAW` take one rider, so send one line for each. They're `ERR bad-value` if the first word of the place or reason names another rider on the roster, in either case, and there's no other fault. Only that word is checked, so a place such as Budi Motor needs a word before it, as in `SEEN citra bengkel Budi Motor`. A name with punctuation after it isn't taken for a second rider, so `SEEN citra budi, tyre shop` is accepted, and records nothing about budi.

A `HERE` may be a mistake. So if a missing rider's latest sighting is a `HERE` of this tour, every reply that lists them also gives their last sighting that wasn't a `HERE` at that same roll call, if they have one:

    missing citra seen 2027-01-07T03:10:44.087Z at parigi
    earlier citra seen 2027-01-07T02:41:09.512Z at Kebun Kopi

The server only knows what it's told. A detour that nobody reports, or turning back to a stop partway along the leg, still needs `GAUGE`.

### Warnings
`PLAN`, `DEPART` and `STATUS` on a leg warn of the first gap between pumps that each bike can't cross with its reserve left over. The stretch from the leg's start to the next pump, or the finish, is judged by the bike's fuel at the leg's start, and later ones by a full tank. So send `STATUS` after a pump turns out dry:

    warning parigi has no fuel, so halt sooner if you can and plan again
    warning budi can't cover the 155 km from toboli to poso with fuel 115

### A roll call at the wrong stop
A roll call can't be moved or canceled, so end the tour and start it again:
1. Account for everyone by `EXCUSE`, as in `EXCUSE citra wrong stop`. **Don't use `HERE` for this,** since it replaces a missing rider's real sighting with the wrong stop.
2. Send `FINISH`, and then `ROLLCALL` at the right stop.

The route, the roster, the teams and each rider's last sighting are kept. But it's a new tour, so send each `WITHDRAW` again, and a `REFUEL` or a `GAUGE` for every bike that rides on.

### Correcting a stop
`KM` works between tours, at a halt and on a leg. A roll call stays open, and a leg keeps its stops and its groups. A km at or past a neighbouring stop is `ERR out-of-order`.

During a tour, `UNSTOP` is `ERR stop-in-use` for the stop of any bike's last `REFUEL` or `GAUGE`, while that bike's fuel is known, even if its rider hasn't answered yet. Use `KM` to correct it.

After a correction, a bike's fuel is its last `REFUEL` or `GAUGE`, less the corrected distance from there to the latest halt, whether that's more than before or less. So to undo a mistyped `KM`, send the right one. But fuel that would be below zero becomes unknown, and stays so until the next `REFUEL` or `GAUGE`.

On a leg, a correction is refused if it would leave any bike short for that leg. Halt where you safely can, open the roll call, and send it again:

    > KM parigi 170
    short budi fuel 180 reserve 20
    ERR out-of-range 1 bike can't cover the 170 km to parigi

### Teams
A team keeps its riders in one group. Teams are saved, and last from tour to tour. Being missing, excused or withdrawn doesn't take a rider out of theirs, and a team that's left with one rider ends. They don't affect attendance, fuel or where a leg ends.

`PLAN` and `DEPART` count only the riders who are present, and one with no teammate present is free. Unless everyone is free:
1. Each team rides in one group. **Two teams never share a group,** so to put two couples in one, make them one team.
2. The teams' groups come first, oldest first. There are more only if the convoy wouldn't fit in those, and then as few as will hold it.
3. A team fills as many of its group's two ends as it can. Given a choice, the front goes to the earliest named, and then the rear to the latest. But a team's only qualified rider, if their skill is `both`, takes whichever end lets the convoy leave. Free riders fill all other ends.
4. In the middle, the team's other riders keep their order, with any free riders behind them.
5. No free rider is in the middle of a group that's two or more larger than another.

`TEAM`, `SKILL` and `GROUPSIZE` are never refused for a team's size or skills. A departure may be, if nothing else stops it. These lines name only present riders, in the order of `TEAMS`:

| Refusal | When | Its lines |
|-|-|-|
| `ERR crowded` | A team, with the ends that it lacks, is over the group size | `crowded rider...` for each such team |
| `ERR unled` | No team is crowded, but the free riders can't fill every open end | `needs front\|rear\|either\|both rider...` for each team that lacks an end. Then `spare rider skill` for each qualified rider in the middle of a team, whom you could free |

NOTES.md has the finer rules and the limits.

## What's proved
These are about what the captain has recorded. The server can't know of a wrong reading or an unreported detour.

The proofs cover what a command does to the tour, on a server that began with no data. Reading requests, wording replies and opening an older version's data are only tested. A command that isn't refused can still fail to be saved.

**Who is there**
- The convoy doesn't depart, and the tour doesn't finish, while a rider is marked as missing. Nobody can be taken off the roster during a tour.
- Only `HERE`, `EXCUSE` and `WITHDRAW` account for a rider, and only for those they name. A new rider is missing, and each roll call marks everyone as missing who hasn't withdrawn from this tour.
- Nobody departs in a group unless they've answered that halt's roll call, and have done so since they were last reported by `SEEN`. At a halt, `SEEN` makes a present rider missing, and it changes no other mark.
- The list of missing riders has exactly those who are marked as missing, each with their last sighting. Showing that list in a reply is only tested. While a rider is on the roster, their sighting changes only by `SEEN` or `HERE` for that rider, or by a departure that they ride in, and then to that place and time.
- If a rider's latest sighting is a `HERE` of this tour, their record also has their last sighting that wasn't a `HERE` at that roll call. Otherwise it has no second sighting. Showing it as an `earlier` line is only tested.

**Groups**
- From departure until the next roll call, every rider who was present is in exactly one group, and nobody else is in any. No group is over the size limit, and each has a qualified front rider and a different, qualified rear rider.
- If no two teammates are present, the groups are as few as the limit allows, their sizes differ by one at most, and they're the same as with no teams.

**Teams**
- Teammates who are present depart in the same group. Each team with two or more present has its own group, oldest first, and there are more groups only as the convoy needs them. Which riders take the ends, the order in the middle and how even the sizes are is only tested.
- Nobody is in two teams, or twice in one, and a team has two riders or more.
- Only `TEAM`, `UNTEAM`, `KEEP` and `DROP` change a team. `UNTEAM` and `DROP` take out just the riders that they name, and end any team that's left with one. `TEAM` does that too, and adds its team last. `KEEP` leaves just the planned groups as teams.

**Fuel**
- No leg is longer than any continuing bike's remaining range less its reserve, and no bike departs with unknown fuel.
- Apart from `KM`, only `REFUEL` and `GAUGE` add fuel, and only to the present riders that they name. `REFUEL` needs a pump. `BIKE`, `ABSENT`, `EXCUSE` and `WITHDRAW` forget that rider's fuel. So does `SEEN`, but on a leg it waits for the next roll call. Once a rider is added, only `BIKE` changes their range or reserve, and only `SKILL` their skill.
- A roll call opens at the stop that was named. There a bike has the fuel that it left with, less the distance ridden. That's unknown if it would be below zero, if its rider was reported by `SEEN` on the leg, if the convoy is back at the stop that it left, and at the start of a tour.
- No bike departs on fuel that was recorded before its rider's last `SEEN`, or before the convoy returned to the stop that it left.
- No leg ends further from a bike's last `REFUEL` or `GAUGE` than that fuel goes, less its reserve. That's by the kms that the route has now, however it has been changed.
- During a tour, a bike's known fuel is exactly its last `REFUEL` or `GAUGE`, less the route's distance from there to the latest halt. `KM` makes it unknown only if that's below zero, and never makes unknown fuel known.
- Undoing a `KM` at once is never refused, and restores every bike's fuel that's still known.
- At departure, a leg ends at a pump or the finish, and at the furthest one that every bike can reach.
- On a leg, `STATUS` has a warning that names each rider on it whose bike can't get from pump to pump until the finish, starting on its recorded fuel. The search finds the first gap that a bike can't cross, and finds none if there's none. The rest of a warning's words, and that `PLAN` and `DEPART` give it too, are only tested.

**Leaving, and the route**
- `DEPART` is refused only if no roll call is open, someone is missing, nobody is present, no pump or finish ahead is known to be in every bike's reach, too few riders are qualified, or no way of putting everyone in small, well-led groups gives each team its own. `KEEP` is refused just when `DEPART` would be.
- The stops are in order, and no two share a name or a km. Only `STOP`, `UNSTOP`, `PUMP` and `KM` change the route, each just at the stop that it names.
- The halt and the two ends of a leg stay on the route, at the km that the route gives them. Showing those in `STATUS` and `ROUTE` is only tested.
- During a tour, the stop of a bike's last `REFUEL` or `GAUGE` stays on the route while its fuel is known. `UNSTOP` is refused only for such a stop, the halt, the leg's ends or an unknown stop.
- `KM` sets the km of the stop that it names, and never adds, removes or reorders stops. It keeps the same roll call, or the same leg and groups, and everyone's attendance and sightings. It's refused just when the stop is unknown, would reach or pass another, or would leave a bike's recorded fuel short for the current leg.

**The server**
- A connection can't read or change the saved tour until the library has accepted a captain's token on it.
- A command succeeds only once it has run to its end and the store has answered. That its change is then on disk is only tested.
- Some rules are proved of every change that's saved, whichever code makes it: a new halt calls everyone who hasn't withdrawn, no roll call closes with a rider missing, each continuing rider has one small, well-led group, no team is split, and no leg outruns a bike's recorded fuel. How marks and fuel come to be recorded is proved only of the commands above.
- No index or conversion in the server's own code can be out of range.

The proofs take the libraries' word that the store syncs a change before it hands back the reply, that it discards one that fails, and that tokens are checked properly. They don't rule out running out of memory, or a panic inside a library or at the server's own checks, two on teams and one on corrected fuel.

## What's checked as it runs
- The form of names and notes, the range of each distance, that a reserve is less than its range, and that no bike has more fuel than its tank holds. These are checked when the saved tour is read too, as are the order of the stops and that the teams name nobody twice, but not the place in a sighting.

## What's only tested
- Reading a line as the right request, passing the time on, and wording the replies. That includes which refusal is given, the places in the `missing` and `earlier` lines, which replies have those lines, the `group`, `team`, `crowded`, `needs` and `spare` lines, and the warnings. Random tours send every command, between tours, at halts and on legs, and compare the replies with a separate model.
- Rules 3 to 5 for teams. Random convoys are judged by a slow model that tries every way to fill the ends.
- That a list of riders with one wrong name changes nothing, nor does giving a stop the km that it has, and that the other commands are accepted when they should be.
- That confirmed changes survive a crash or a power failure, that nobody sees a change before it's saved, and that captains who act at once don't lose each other's changes.
- That a stranger's reply doesn't depend on the tour, that a place or a reason is refused if it's blank or begins with another rider's name, that a reply doesn't wait for later requests, and the limits on a line's length and on silence.
- That a tour in an older layout opens with no teams and carries on, and how `KM` and `UNSTOP` treat the fuel that it recorded.
- A tour of 500 riders, 250 teams and 500 stops, on the built server.
