import ./helpers { outcome, send, tour_after }

test "stops are listed by distance, whatever order they were entered in" {
  var tour = tour_after(["STOP poso 220 fuel", "stop Palu 0 FUEL", "  STOP  toboli 65 dry "])
  expect send(edit tour, "ROUTE") == "stop palu 0 fuel\nstop toboli 65 dry\nstop poso 220 fuel\nOK"
}

test "two stops can't share a name or a distance" {
  var tour = tour_after(["STOP palu 0 fuel"])
  expect send(edit tour, each("STOP PALU 5 dry", "STOP poso 0 dry"))
    == "ERR stop-exists palu already has that name or km"
}

test "a route has 500 stops at most" {
  var tour = tour_after([])
  for km in 0..500 { expect outcome(edit tour, "STOP s{km} {km} dry") == "OK" }
  expect outcome(edit tour, "STOP last 500 dry") == "route-full"
}

test "a stop can be removed, and a pump can run dry" {
  var tour = tour_after(["STOP palu 0 fuel", "STOP poso 220 fuel", "UNSTOP palu", "PUMP poso dry"])
  expect send(edit tour, "ROUTE") == "stop poso 220 dry\nOK"
  expect outcome(edit tour, each("UNSTOP palu", "PUMP palu fuel")) == "no-such-stop"
}
