# Touring Convoy Roll Call

A TCP server that takes a motorbike club through roll calls and departures. Send `HELP` for its commands.
