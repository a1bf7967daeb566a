import ../helpers { club_of_two, fuel_shown, on_first_leg, outcome, send, send_all, tour_after }

fn road_book() -> Tour { tour_after(club_of_two) }

// Two riders fill up at palu, and then the captain sends these lines.
fn pair_after(lines: [Str]) -> Tour {
  var tour = road_book()
  send_all(edit tour, ["ROLLCALL palu", "HERE ayu budi", "REFUEL ayu budi"])
  send_all(edit tour, lines)
  tour
}

// The pair have ridden to parigi without filling up again, which leaves them 215 and 95 km.
fn pair_at_parigi() -> Tour { pair_after(["DEPART", "ROLLCALL parigi", "HERE ayu budi"]) }

// ## Correcting a stop's km

test "a corrected stop keeps its name and its pump" {
  var tour = road_book()
  for line in ["KM toboli 62", "KM toboli 62", "KM palu 3", "KM poso 100000"] {
    expect send(edit tour, line) == "OK"
  }

  expect send(edit tour, "ROUTE") == """
    stop palu 3 fuel
    stop toboli 62 dry
    stop parigi 85 fuel
    stop poso 100000 fuel
    OK
    """
}

test "a correction is refused for its form, and then for an unknown stop" {
  var tour = road_book()
  (line, code) = each(
    ("KM parigi", "usage"),
    ("KM parigi 90 fuel", "usage"),
    ("KM parigi 85.5", "bad-value"),
    ("KM pari_gi 85", "bad-value"),
    ("KM ampana 100001", "bad-value"),
    ("KM ampana 85", "no-such-stop"),
  )
  expect outcome(edit tour, line) == code
  expect tour == road_book()
  expect send(edit tour, "HELP").lines().has("usage KM stop km")
}

test "a stop can't be moved to or past a neighbour" {
  var tour = road_book()
  expect send(edit tour, "KM parigi {each(65, 0)}")
    == "ERR out-of-order that's at or past toboli, which is at km 65"
  expect send(edit tour, "KM parigi {each(220, 230)}")
    == "ERR out-of-order that's at or past poso, which is at km 220"
  expect tour == road_book()
  send_all(edit tour, ["KM parigi 66", "KM parigi 219"])
}

test "a plan uses the corrected km" {
  var tour = pair_after([])
  expect send(edit tour, "PLAN").starts_with("leg palu parigi 85 fuel\n")
  send_all(edit tour, ["KM poso 160"])
  expect send(edit tour, "PLAN").starts_with("leg palu poso 160 finish\n")
  send_all(edit tour, ["KM poso 161"])
  expect send(edit tour, "PLAN").starts_with("leg palu parigi 85 fuel\n")
}

test "either end of a leg can be corrected, and the next roll call counts from that" {
  (correction, km) = each(("KM parigi 80", 80), ("KM palu 5", 85))
  var tour = pair_after(["DEPART", correction])
  expect send(edit tour, "STATUS").starts_with("leg palu parigi 80 fuel\ngroup 1 ayu budi\n")
  send_all(edit tour, ["ROLLCALL parigi", "HERE ayu budi"])
  expect send(edit tour, "STATUS")
    == "halted parigi {km}\npresent ayu fuel 220\npresent budi fuel 100\nOK"
}

test "a correction on a leg is answered as PUMP is" {
  var tour = pair_after(["DEPART"])
  expect send(edit tour, "KM poso 250") == "OK"
  expect send(edit tour, "STATUS")
    .contains("warning budi can't cover the 165 km from parigi to poso on a full tank\n")
  send_all(edit tour, ["PUMP parigi dry"])
  expect send(edit tour, "KM toboli 60")
    == "warning parigi has no fuel, so halt sooner if you can and plan again\nOK"
}

test "a roll call stays open while its stop is corrected" {
  var tour = road_book()
  send_all(edit tour, ["ROLLCALL parigi", "HERE ayu", "KM parigi 88"])
  expect send(edit tour, "STATUS")
    == "halted parigi 88\npresent ayu fuel unknown\nmissing budi never seen\nOK"
  send_all(edit tour, ["HERE budi", "REFUEL ayu budi"])
  expect send(edit tour, "DEPART") == "leg parigi poso 132 finish\ngroup 1 ayu budi\nOK"
}

test "a correction that would stretch the leg past a bike's fuel has to wait for the roll call" {
  var tour = pair_after(["KM palu 10", "DEPART", "KM parigi 170"])
  correction = each("KM parigi 171", "KM palu 9")
  expect send(edit tour, correction)
    == "short budi fuel 180 reserve 20\nERR out-of-range 1 bike can't cover the 161 km to parigi"
  expect outcome(edit tour, "KM parigi 220") == "out-of-order"
  send_all(edit tour, ["ROLLCALL parigi", correction])
}

test "moving the halt closer to the next pump doesn't bring that pump into range" {
  var tour = pair_at_parigi()
  send_all(edit tour, ["KM parigi 150"])
  expect send(edit tour, "DEPART")
    == "short budi fuel 30 reserve 20\nERR out-of-range 1 bike can't cover the 70 km to poso"
  send_all(edit tour, ["KM parigi 181"])
  expect fuel_shown(edit tour) == ["119", "unknown"]
}

test "fuel that was recorded at the halt stands when the halt is corrected" {
  var tour = pair_at_parigi()
  send_all(edit tour, [each("REFUEL budi", "GAUGE budi 180"), "KM parigi 88"])
  expect fuel_shown(edit tour) == ["212", "180"]
}

test "a series of corrections doesn't count a kilometre twice, either way" {
  var tour = pair_at_parigi()
  for (line, left) in [
    ("KM parigi 70", "230 110"),
    ("KM parigi 85", "215 95"),
    ("KM palu 3", "218 98"),
    ("KM parigi 88", "215 95"),
    ("KM toboli 4", "215 95"),
  ] {
    send_all(edit tour, [line])
    expect fuel_shown(edit tour).join(" ") == left
  }
}

test "fuel is counted again when the stop where it was recorded is corrected, halts later" {
  var tour = pair_after(["KM palu 10", "DEPART", "ROLLCALL toboli", "HERE ayu budi"])
  send_all(edit tour, ["GAUGE budi 120", "DEPART", "ROLLCALL parigi", "HERE ayu budi"])
  expect fuel_shown(edit tour) == ["225", "100"]
  send_all(edit tour, ["KM palu 0"])
  expect fuel_shown(edit tour) == ["215", "100"]
  send_all(edit tour, ["KM toboli 60"])
  expect fuel_shown(edit tour) == ["215", "95"]
}

test "moving a leg's start forward doesn't lose the kilometres before it" {
  var tour = pair_at_parigi()
  send_all(edit tour, ["REFUEL budi", "DEPART", "KM parigi 90", "ROLLCALL poso", "HERE ayu budi"])
  expect fuel_shown(edit tour) == ["80", "50"]
}

test "a stop behind the leg can't be corrected so that a bike is short for it" {
  var tour = pair_after(["KM palu 10", "KM poso 280", "BIKE budi 220 20", "REFUEL budi", "DEPART"])
  send_all(edit tour, ["ROLLCALL parigi", "HERE ayu budi", "REFUEL budi", "DEPART"])
  expect send(edit tour, "KM palu 9")
    == "short ayu fuel 224 reserve 30\nERR out-of-range 1 bike can't cover the 195 km to poso"
}

test "undoing a correction at a halt gives the fuel back, unless it became unknown" {
  var tour = on_first_leg()
  send_all(edit tour, ["ROLLCALL parigi", "HERE ayu budi citra", "GAUGE citra 200"])
  for (line, left) in [
    ("KM parigi 150", "150 30 200"),
    ("KM parigi 85", "215 95 200"),
    ("KM palu 10", "225 105 200"),
    ("KM parigi 191", "119 unknown 200"),
    ("KM parigi 85", "225 unknown 200"),
  ] {
    send_all(edit tour, [line])
    expect fuel_shown(edit tour).join(" ") == left
  }
}

test "a correction that leaves a tank exactly empty can be undone" {
  var tour = on_first_leg()
  send_all(edit tour, ["ROLLCALL parigi", "HERE ayu budi citra", "KM parigi 180"])
  expect fuel_shown(edit tour) == ["120", "0", "80"]
  send_all(edit tour, ["KM parigi 85"])
  expect fuel_shown(edit tour) == ["215", "95", "175"]
}

// ## Removing a stop

test "the stop that a bike's fuel is counted from can be corrected, but not removed" {
  var tour = on_first_leg()
  send_all(edit tour, ["KM palu 60", "ROLLCALL parigi"])
  expect outcome(edit tour, "UNSTOP palu") == "stop-in-use"
  send_all(edit tour, ["HERE ayu budi citra"])
  expect outcome(edit tour, "UNSTOP palu") == "stop-in-use"
  send_all(edit tour, ["UNSTOP toboli", "KM palu 0"])
  expect send(edit tour, "DEPART")
    == "short budi fuel 95 reserve 20\nERR out-of-range 1 bike can't cover the 135 km to poso"
}

test "a stop is free once the fuel that was recorded there is unknown" {
  var tour = pair_at_parigi()
  send_all(edit tour, ["REFUEL ayu"])
  expect outcome(edit tour, "UNSTOP palu") == "stop-in-use"
  change = each("ABSENT budi", "SEEN budi hotel", "BIKE budi 180 20", "KM parigi 181")
  send_all(edit tour, [change, "UNSTOP palu"])
}

test "a sighting on a leg frees the stop of the rider's last reading only at the next roll call" {
  var tour = on_first_leg()
  send_all(edit tour, ["ROLLCALL parigi", "HERE ayu budi citra", "REFUEL ayu budi", "DEPART"])
  send_all(edit tour, ["SEEN citra wrong road"])
  expect send(edit tour, "UNSTOP palu") == "ERR stop-in-use the convoy is using palu"
  send_all(edit tour, ["ROLLCALL poso", "UNSTOP palu"])
}
