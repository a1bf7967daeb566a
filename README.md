# Touring Convoy Roll Call

A TCP server that takes a motorbike club through roll calls and departures. The captain enters the route and each bike's range, and calls the roll at every halt. The server lists who is missing and where they were last seen, forms small groups with a qualified rider at each end, and picks the next necessary fuel stop for the bikes that are there.

## Running it

    stet build
    export TOKEN=$(openssl rand -hex 16); echo $TOKEN
    CAPTAINS=ayu:$TOKEN tmp/main --listen 127.0.0.1:7000 --data data

`CAPTAINS` is a list of `name:token` pairs, with commas between them. The tour is saved in the `--data` folder. Connections aren't encrypted, so reach the server through a VPN or an SSH tunnel.

Connect with `nc 127.0.0.1 7000`, and send `AUTH` and your token. Below, `>` marks what you send, and a plain `OK` in reply is left out.

    > STOP palu 0 fuel
    > STOP toboli 65 dry
    > STOP parigi 85 fuel
    > STOP poso 220 fuel
    > RIDER ayu 300 30 front
    > RIDER budi 180 20 rear
    > RIDER citra 260 30
    > ROLLCALL palu
    > HERE ayu budi citra
    > REFUEL ayu budi citra
    > DEPART
    leg palu parigi 85 fuel
    group 1 ayu citra budi
    OK
    > SEEN citra Kebun Kopi
    > ROLLCALL parigi
    > HERE ayu budi
    > DEPART
    missing citra seen 2027-01-07T02:41:09.512Z at Kebun Kopi
    ERR missing 1 rider not accounted for
    > WITHDRAW citra broken chain
    > DEPART
    short budi fuel 95 reserve 20
    ERR out-of-range 1 bike can't cover the 135 km to poso
    > REFUEL budi
    > DEPART
    leg parigi poso 135 finish
    group 1 ayu budi
    OK
    > ROLLCALL poso
    > HERE ayu budi
    > FINISH

## The protocol
A request is one line of UTF-8. Its reply is any number of lines that begin in lower case, and then `OK` or `ERR code message`. A refused request changes nothing. But after `ERR maybe-saved`, or no reply, look before you send it again.

Distances and fuel are in whole kilometres. A name is letters, digits and hyphens, in either case. Times are in UTC.

| Request | What it does |
|-|-|
| `AUTH token` | Signs in. It has to be the first line |
| `STOP name km fuel\|dry` | Adds a stop, `km` along the route. The furthest one is the finish |
| `PUMP stop fuel\|dry`, `UNSTOP stop` | Says whether a stop has fuel, or removes it |
| `RIDER name range reserve [skill]` | Adds a rider, with their bike's range on a full tank. The skill is `front`, `rear`, `both` or `plain`, which is the default |
| `BIKE rider range reserve`, `SKILL rider skill` | Changes a rider's bike or skill |
| `DROP rider` | Takes a rider off the roster, between tours |
| `GROUPSIZE riders` | Sets the most riders in a group, from 2 to 20. It starts at 6 |
| `ROLLCALL stop` | Opens the roll call where the convoy has halted. The first one starts the tour |
| `HERE rider...`, `ABSENT rider...` | Marks riders as present, or as missing again |
| `EXCUSE rider reason` | Accounts for a rider who won't ride this leg. They're called again at the next halt |
| `WITHDRAW rider reason` | Accounts for a rider for the rest of the tour. `HERE` brings them back |
| `SEEN rider place` | Records where a rider was last seen, at any time |
| `REFUEL rider...` | Records full tanks from this stop's pump |
| `GAUGE rider km` | Records how far a bike can go now, reserve included. Use it after a part fill, a jerrycan or a detour |
| `PLAN` | Shows what `DEPART` would do |
| `DEPART` | Closes the roll call. Gives the leg, each group from front to rear, and any warnings |
| `FINISH` | Closes the roll call and ends the tour, at any stop. The route and the roster are kept |
| `MISSING` | Lists the riders who haven't answered this roll call, and where each was last seen |
| `STATUS`, `ROUTE`, `ROSTER`, `HELP` | Show the halt or leg with everyone's attendance and fuel, the stops, the riders, and these forms |

NOTES.md has the finer rules and the limits.

## What's proved
These are about what the captain has recorded. The server can't know of a wrong reading or an unreported detour.
- The convoy doesn't depart, and the tour doesn't finish, while a rider is marked as missing. Nobody can be taken off the roster during a tour, and each roll call marks everyone as missing who hasn't withdrawn.
- From departure until the next roll call, every rider who was present is in exactly one group, and nobody else is in any. No group is over the size limit, and each has a qualified front rider and a different, qualified rear rider.
- No leg is longer than any of those bikes' remaining range less its reserve. At the next roll call, a bike's fuel is what it left with less the distance ridden, or else is unknown, and no bike departs with unknown fuel.
- At departure, a leg ends at a pump or the finish, and at the furthest one that every bike can reach.
- The search for a stop fails only if none is in reach, and the grouping only if there are too few qualified riders.
- The list of missing riders has exactly those who are marked as missing, and opening a roll call keeps each one's last sighting.
- No command or query runs until the library has accepted a captain's token.

## What's only tested
- Reading requests, calling the right rule for each, and wording the replies, including the place that `MISSING` shows. Random tours are compared with a separate model.
- That `DEPART` goes through when nothing is in its way, that groups are as few and as even as they can be, and the warnings.
- That confirmed changes survive a crash or a power failure, and that captains who act at once don't lose each other's changes.
- A tour of 500 riders and 500 stops, on the built server.
