# Touring Convoy Roll Call

This is a TCP server for the captain of a motorbike club that tours for days, on roads with long gaps between fuel stops. It's there so that nobody is left behind, and nobody runs out of fuel.

The captain enters the route and each bike's range, and calls the roll at every halt. The server lists who is missing and where they were last seen. It forms small groups with a qualified rider at each end, keeps teams together, and picks the next necessary fuel stop for the bikes that are there.

## Running it
Build the server, and start it:

    stet build
    CAPTAINS=ayu:5f0c9e71b3a84d26c7e1908a4bd3f652 tmp/main --listen 127.0.0.1:7000 --data data

`CAPTAINS` is a list of `name:token` pairs, with commas between them. A token can't contain a space. The one above is only for trying the example, so give each real captain their own, from `openssl rand -hex 16`. Connections aren't encrypted, so reach the server through a VPN or an SSH tunnel.

The tour is saved in the `--data` folder. Copy that before an upgrade, since an older build may not open it afterwards.

## Taking a club through a tour
This example begins on a server with no data. Connect from another terminal with `nc 127.0.0.1 7000`. Below, `>` marks what you send, and the other lines are the replies. Only the time will differ.

**Sign in, and enter the route and the riders.** A stop has its km along the route, and either has fuel or is dry. A rider has their bike's range on a full tank, a reserve that no plan may use, and any end of a group that they're qualified for.

    > AUTH 5f0c9e71b3a84d26c7e1908a4bd3f652
    OK
    > STOP palu 0 fuel
    OK
    > STOP toboli 65 dry
    OK
    > STOP parigi 85 fuel
    OK
    > STOP poso 220 fuel
    OK
    > RIDER ayu 300 30 front
    OK
    > RIDER budi 180 20 rear
    OK
    > RIDER citra 260 30
    OK

**Call the roll, record the fuel, and depart.** The leg ends at the furthest pump that every bike can reach, or at the finish if they can all get there. Budi can't reach poso, so this one ends at parigi, 85 km away. Each group is listed from front to rear.

    > ROLLCALL palu
    OK
    > HERE ayu budi citra
    OK
    > REFUEL ayu budi citra
    OK
    > DEPART
    leg palu parigi 85 fuel
    group 1 ayu citra budi
    OK

**Call the roll again at each halt.** The convoy can't leave until everyone is present, excused or withdrawn. Here citra is seen on the way, but doesn't arrive.

    > SEEN citra Kebun Kopi
    OK
    > ROLLCALL parigi
    OK
    > HERE ayu budi
    OK
    > DEPART
    missing citra seen 2027-01-07T02:41:09.512Z at Kebun Kopi
    ERR missing 1 rider not accounted for
    > WITHDRAW citra broken chain
    OK

**Fill up the bikes that need it.** The server counts each bike's fuel from halt to halt, and refuses to send one into its reserve.

    > DEPART
    short budi fuel 95 reserve 20
    ERR out-of-range 1 bike can't cover the 135 km to poso
    > REFUEL budi
    OK
    > DEPART
    leg parigi poso 135 finish
    group 1 ayu budi
    OK

**Call the roll once more, and finish.**

    > ROLLCALL poso
    OK
    > HERE ayu budi
    OK
    > FINISH
    OK

## The protocol
A request is one line of UTF-8. Its reply is any number of lines that begin in lower case, and then `OK` or `ERR code message`. A refused request changes nothing. But after `ERR maybe-saved`, or no reply, look before you send it again.

Distances and fuel are in whole kilometres. A name is the letters a to z, in either case, digits and hyphens. Times are in UTC.

| Request | What it does |
|-|-|
| `AUTH token` | Signs in. It has to be the first line |
| `STOP name km fuel\|dry` | Adds a stop, `km` along the route. The furthest one is the finish |
| `PUMP stop fuel\|dry`, `UNSTOP stop` | Says whether a stop has fuel, or removes it |
| `KM stop km` | Corrects how far along the route a stop is, even while the convoy is using it. It has to stay between its neighbours |
| `RIDER name range reserve [skill]` | Adds a rider, with their bike's range on a full tank. The skill is `front`, `rear`, `both` or `plain`, which is the default. One who joins at a halt has to answer its roll call |
| `BIKE rider range reserve`, `SKILL rider skill` | Changes a rider's bike or skill |
| `DROP rider` | Takes a rider off the roster and out of their team, between tours |
| `GROUPSIZE riders` | Sets the most riders in a group, from 2 to 20. It starts at 6 |
| `TEAM rider...` | Makes a new team of two or more, in riding order. They leave any team that they were in. Not on a leg |
| `UNTEAM rider...` | Takes riders out of their teams, if they have any. Not on a leg |
| `TEAMS` | Lists the teams, oldest first |
| `KEEP` | Replaces all teams with the groups that `PLAN` would give, and lists them. It's refused as `PLAN` would be |
| `ROLLCALL stop` | Opens the roll call where the convoy has halted. The first one starts the tour. One at the stop that the convoy left makes everyone's fuel unknown |
| `HERE rider...`, `ABSENT rider...` | Marks riders as present, or as missing again |
| `EXCUSE rider reason` | Accounts for a rider who won't ride this leg. They're called again at the next halt |
| `WITHDRAW rider reason` | Accounts for a rider for the rest of the tour. `HERE`, `EXCUSE` and `ABSENT` each end the withdrawal |
| `SEEN rider place` | Records where a rider was last seen, at any time. Their fuel becomes unknown: at once at a halt, and from the next roll call on a leg. At a halt, a present rider becomes missing again, whatever the place, and the reply has their `missing` line |
| `REFUEL rider...` | Records full tanks from this stop's pump, for riders who are present |
| `GAUGE rider km` | Records how far a present rider's bike can go now, reserve included. Use it after a part fill, a jerrycan or a detour |
| `PLAN` | Shows what `DEPART` would do |
| `DEPART` | Closes the roll call. Gives the leg, each group from front to rear, and any warnings |
| `FINISH` | Closes the roll call and ends the tour, at any stop. The route and the roster are kept |
| `MISSING` | Lists the riders who haven't answered this roll call, and where each was last seen |
| `STATUS`, `ROUTE`, `ROSTER`, `HELP` | Show the halt or leg with everyone's attendance and fuel, the stops, the riders, and these forms |

`SEEN`, `EXCUSE` and `WITHDRAW` take one rider, so send one line for each. They're `ERR bad-value` if the first word of the place or reason names another rider on the roster, in either case, and there's no other fault. Only that word is checked, so a place such as Budi Motor needs a word before it, as in `SEEN citra bengkel Budi Motor`. A name with punctuation after it isn't taken for a second rider, so `SEEN citra budi, tyre shop` is accepted, and records nothing about budi.

A `HERE` may be a mistake. So if a missing rider's latest sighting is a `HERE` of this tour, every reply that lists them also gives their last sighting that wasn't a `HERE` at that same roll call, if they have one:

    missing citra seen 2027-01-07T03:10:44.087Z at parigi
    earlier citra seen 2027-01-07T02:41:09.512Z at Kebun Kopi

The server only knows what it's told. A detour that nobody reports, or turning back to a stop partway along the leg, still needs `GAUGE`.

### Warnings
`PLAN`, `DEPART` and `STATUS` on a leg warn of the first gap between pumps that each bike can't cross with its reserve left over. The stretch from the leg's start to the next pump, or the finish, is judged by the bike's fuel at the leg's start, and later ones by a full tank. So if a pump turns out dry, send `PUMP` and then `STATUS`, and look for lines like these:

    warning parigi has no fuel, so halt sooner if you can and plan again
    warning budi can't cover the 155 km from toboli to poso with fuel 115

### A roll call at the wrong stop
A roll call can't be moved or canceled, so end the tour and start it again:
1. Account for everyone by `EXCUSE`, as in `EXCUSE citra wrong stop`. **Don't use `HERE` for this,** since it replaces a missing rider's real sighting with the wrong stop.
2. Send `FINISH`, and then `ROLLCALL` at the right stop.

The route, the roster, the teams and each rider's last sighting are kept. But it's a new tour, so send each `WITHDRAW` again, and a `REFUEL` or a `GAUGE` for every bike that rides on.

### Correcting a stop
`KM` works between tours, at a halt and on a leg. A roll call stays open, and a leg keeps its stops and its groups. A km at or past a neighbouring stop is `ERR out-of-order`.

During a tour, `UNSTOP` is `ERR stop-in-use` for the stop of any bike's last `REFUEL` or `GAUGE`, while that bike's fuel is known, even if its rider hasn't answered yet. Use `KM` to correct it.

After a correction, a bike's fuel is its last `REFUEL` or `GAUGE`, less the corrected distance from there to the latest halt, whether that's more than before or less. So to undo a mistyped `KM`, send the right one. But fuel that would be below zero becomes unknown, and stays so until the next `REFUEL` or `GAUGE`.

On a leg, a correction is refused if it would leave any bike short for that leg. Halt where you safely can, open the roll call, and send it again. This example starts just after the first `DEPART` in the tour above, on the leg from palu to parigi:

    > KM parigi 170
    short budi fuel 180 reserve 20
    ERR out-of-range 1 bike can't cover the 170 km to parigi

### Teams
A team keeps its riders in one group. Teams are saved, and last from tour to tour. Being missing, excused or withdrawn doesn't take a rider out of theirs, and a team that's left with one rider ends. They don't affect attendance, fuel or where a leg ends.

`PLAN` and `DEPART` count only the riders who are present, and one with no teammate present is free. Unless everyone is free:
1. Each team rides in one group. **Two teams never share a group,** so to put two couples in one, make them one team.
2. The teams' groups come first, oldest first. There are more only if the convoy wouldn't fit in those, and then as few as will hold it.
3. A team fills as many of its group's two ends as it can. Given a choice, the front goes to the earliest named, and then the rear to the latest. But a team's only qualified rider, if their skill is `both`, takes whichever end lets the convoy leave. Free riders fill all other ends.
4. In the middle, the team's other riders keep their order, with any free riders behind them.
5. No free rider is in the middle of a group that's two or more larger than another.

`TEAM`, `SKILL` and `GROUPSIZE` are never refused for a team's size or skills. A departure may be, if nothing else stops it. These lines name only present riders, in the order of `TEAMS`:

| Refusal | When | Its lines |
|-|-|-|
| `ERR crowded` | A team, with the ends that it lacks, is over the group size | `crowded rider...` for each such team |
| `ERR unled` | No team is crowded, but the free riders can't fill every open end | `needs front\|rear\|either\|both rider...` for each team that lacks an end. Then `spare rider skill` for each qualified rider in the middle of a team, whom you could free |

NOTES.md has the finer rules and the limits.

## What's proved
The proofs are about what each command does to the captain's record, on a server that began with no data. They can't know of a wrong reading or an unreported detour.

- **Attendance.** The convoy doesn't depart, and the tour doesn't finish, while a rider is missing. Everyone who departs has answered that roll call, and hasn't been reported by `SEEN` since.
- **Sightings.** A rider's last sighting changes only by `SEEN`, `HERE` or a departure that they ride in. While it's a `HERE` of this tour, their place before it is kept too.
- **Groups.** Everyone who departs is in exactly one group, which is within the size limit and has a qualified rider at each end. Teammates who are present share a group.
- **Fuel.** No leg is longer than a departing bike's recorded fuel less its reserve, however the route is changed. At departure, a leg ends at the furthest pump or finish that every bike can reach.
- **Warnings.** The lines for a leg, whether it's planned or under way, warn each rider whose bike can't get from pump to pump until the finish.
- **Refusals.** At a halt where everyone is accounted for and someone is present, `DEPART` is refused only if no pump or finish ahead is known to be in reach, too few riders are qualified, or no grouping would suit the teams.
- **Corrections.** `KM` moves only the stop that it names. Undoing it at once is never refused, and restores every bike's fuel that's still known.
- **Access.** A connection can't read or change the tour until a captain's token has been accepted on it.

The proofs trust Stet's libraries to save changes and to check tokens. They don't rule out a save that fails, running out of memory, or a panic inside a library or at one of the server's three checks on itself.

## What's only tested
- **Requests and replies.** Reading a line, refusing a bad value, choosing among refusals, and wording and sending each reply, with its warnings and missing riders, are only tested. Random tours compare the replies with a separate model.
- **Places in a group.** Rules 3 to 5 for teams are checked on random convoys, by a slow model.
- **Failures and races.** Simulations check that a confirmed change survives a crash or a power failure, that nobody sees it before it's saved, and that captains who act at once don't lose each other's changes.
- **Older saves.** Samples of older layouts open and carry on.
- **Limits.** Tests cover long lines and silence, and take the built server through a tour of 500 riders, 250 teams and 500 stops.
