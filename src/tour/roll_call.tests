import ../helpers {
  at_palu, first_leg, fuel_shown, on_first_leg, outcome, send, send_all, tour_after,
}

// Sends requests that all have to succeed, that many minutes after 1970 began.
fn send_at(edit tour: Tour, minute: Int, lines: [Str]) {
  for line in lines {
    expect send(edit tour, line, Moment.epoch() + 1m * minute).ends_with("OK")
  }
}

// ## The roll call

test "a roll call records arrivals, excuses and withdrawals" {
  var tour = at_palu()
  send_all(edit tour, [
    "HERE ayu",
    "EXCUSE budi ban  bocor",
    "WITHDRAW citra pulang ke Donggala 🏠",
  ])
  expect send(edit tour, "STATUS") == """
    halted palu 0
    present ayu fuel unknown
    excused budi ban bocor
    withdrawn citra pulang ke Donggala 🏠
    OK
    """
  expect send(edit tour, "MISSING") == "OK"
}

test "the tour can't finish while a rider is missing" {
  var tour = at_palu()
  send_all(edit tour, ["HERE ayu budi citra", "ABSENT budi"])
  expect send(edit tour, "FINISH") == """
    missing budi seen 1970-01-01T00:00:00.000Z at palu
    ERR missing 1 rider not accounted for
    """
  expect outcome(edit tour, "DROP budi") == "tour-under-way"
  send_all(edit tour, ["HERE budi", "FINISH"])
  expect send(edit tour, "STATUS") == "idle\nOK"
}

test "a missing rider is listed with the last place they were seen" {
  var tour = at_palu()
  send_all(edit tour, ["HERE ayu", "ABSENT ayu", "SEEN budi hotel", "SEEN budi Warung Bu Sri"])
  expect send(edit tour, "MISSING") == """
    missing ayu seen 1970-01-01T00:00:00.000Z at palu
    missing budi seen 1970-01-01T00:00:00.000Z at Warung Bu Sri
    missing citra never seen
    OK
    """
  expect outcome(edit tour, "SEEN dewi hotel") == "no-such-rider"
}

test "a rider who joins at a halt has to answer too" {
  var tour = at_palu()
  send_all(edit tour, ["HERE ayu budi citra", "RIDER dewi 200 20"])
  expect send(edit tour, "MISSING") == "missing dewi never seen\nOK"
}

test "a new tour calls everyone, even those who withdrew from the last one" {
  var tour = at_palu()
  send_all(edit tour, ["HERE ayu budi", "WITHDRAW citra ill", "FINISH", "ROLLCALL poso"])
  expect tour.missing_riders().keys() == ["ayu", "budi", "citra"]
}

test "an open roll call can't be restarted, or lose its stop" {
  var tour = at_palu()
  expect outcome(edit tour, each("ROLLCALL palu", "ROLLCALL poso")) == "roll-call-open"
  expect outcome(edit tour, "UNSTOP palu") == "stop-in-use"
}

test "nothing is recorded without a roll call" {
  var tour = tour_after(["RIDER ayu 300 30"])
  expect outcome(edit tour, each("HERE ayu", "EXCUSE ayu late", "MISSING", "FINISH"))
    == "no-roll-call"
  expect outcome(edit tour, "ROLLCALL palu") == "no-such-stop"
}

test "excusing everyone is a way out of a roll call at the wrong stop, and keeps the sightings" {
  var tour = on_first_leg()
  send_at(edit tour, 1, ["SEEN citra Kebun Kopi", "ROLLCALL poso"])
  for name in ["ayu", "budi", "citra"] { send_at(edit tour, 2, ["EXCUSE {name} wrong stop"]) }
  send_at(edit tour, 3, ["FINISH", "ROLLCALL parigi", "HERE ayu budi"])
  expect send(edit tour, "STATUS") == """
    halted parigi 85
    present ayu fuel unknown
    present budi fuel unknown
    missing citra seen 1970-01-01T00:01:00.000Z at Kebun Kopi
    OK
    """
}

test "EXCUSE and ABSENT each end a withdrawal" {
  var tour = on_first_leg()
  refusal = """
    missing citra seen 1970-01-01T00:00:00.000Z at palu
    ERR missing 1 rider not accounted for
    """
  send_all(edit tour, ["ROLLCALL parigi", "HERE ayu budi", "REFUEL budi", "WITHDRAW citra ill"])
  send_all(edit tour, ["EXCUSE citra resting", "DEPART", "ROLLCALL poso", "HERE ayu budi"])
  expect send(edit tour, "FINISH") == refusal
  send_all(edit tour, ["WITHDRAW citra ill", "ABSENT citra"])
  expect send(edit tour, "FINISH") == refusal
}

// ## Fuel

test "a bike's fuel is unknown until it's filled or read" {
  var tour = at_palu()
  send_all(edit tour, ["HERE ayu budi citra", "REFUEL ayu budi", "GAUGE budi 95", "HERE ayu"])
  expect send(edit tour, "STATUS") == """
    halted palu 0
    present ayu fuel 300
    present budi fuel 95
    present citra fuel unknown
    OK
    """
}

test "fuel is recorded only for a bike that's here, and no more than it holds" {
  var tour = at_palu()
  expect outcome(edit tour, each("REFUEL budi", "GAUGE budi 95")) == "not-present"
  send_all(edit tour, ["HERE budi", "GAUGE budi 180"])
  expect outcome(edit tour, "GAUGE budi 181") == "over-range"
}

test "a pump that turns out to be dry fills no tank" {
  var tour = at_palu()
  send_all(edit tour, ["HERE budi", "PUMP palu dry"])
  expect outcome(edit tour, "REFUEL budi") == "no-pump"
  expect outcome(edit tour, "GAUGE budi 95") == "OK"
}

test "a reading is forgotten if the rider goes away, or changes bikes" {
  var tour = at_palu()
  change = each("ABSENT ayu", "EXCUSE ayu workshop", "WITHDRAW ayu ill", "BIKE ayu 300 30")
  send_all(edit tour, ["HERE ayu", "REFUEL ayu", change, "HERE ayu"])
  expect send(edit tour, "STATUS").contains("present ayu fuel unknown")
}

test "a new tour doesn't trust the last one's readings" {
  var tour = at_palu()
  send_all(edit tour, ["HERE ayu budi citra", "REFUEL ayu", "FINISH", "ROLLCALL palu", "HERE ayu"])
  expect send(edit tour, "STATUS").contains("present ayu fuel unknown")
}

// ## Sightings and turning back

test "a present rider who is seen at any place has to answer again" {
  var tour = on_first_leg()
  send_all(edit tour, ["ROLLCALL parigi", "HERE ayu budi citra", "REFUEL budi"])
  place = each("tyre shop", "parigi")
  missing = "missing budi seen 1970-01-01T00:00:00.000Z at {place}"
  expect send(edit tour, "SEEN budi {place}") == "{missing}\nOK"
  expect send(edit tour, each("DEPART", "FINISH"))
    == "{missing}\nERR missing 1 rider not accounted for"

  send_all(edit tour, ["HERE budi"])
  expect send(edit tour, "DEPART") == "unknown budi\nERR fuel-unknown use REFUEL or GAUGE"
  send_all(edit tour, ["REFUEL budi"])
  expect send(edit tour, "DEPART") == "leg parigi poso 135 finish\ngroup 1 ayu citra budi\nOK"
}

test "a blank Braille cell or an annotation mark doesn't erase a sighting" {
  var tour = on_first_leg()
  send_all(edit tour, ["SEEN budi Kebun Kopi", "ROLLCALL parigi", "HERE ayu citra"])
  blank = each("\u{2800}", "\u{fff9}", "\u{fffa} \u{fffb}\u{3164}")
  expect outcome(edit tour, "{each("SEEN", "EXCUSE", "WITHDRAW")} budi {blank}") == "bad-value"
  expect send(edit tour, "MISSING")
    == "missing budi seen 1970-01-01T00:00:00.000Z at Kebun Kopi\nOK"
  send_all(edit tour, ["SEEN budi \u{2800}warung", "SEEN budi \u{2800} warung"])
}

test "a second rider's name isn't taken for a place or a reason" {
  var tour = on_first_leg()
  expect outcome(edit tour, "EXCUSE citra budi flat tyre") == "no-roll-call"
  expect outcome(edit tour, "SEEN dewi budi tyre shop") == "no-such-rider"
  send_all(edit tour, ["ROLLCALL parigi", "HERE ayu budi citra"])
  for line in ["SEEN citra budi tyre shop", "EXCUSE citra BUDI flat tyre", "WITHDRAW citra ayu"] {
    reply = send(edit tour, line)
    expect reply.starts_with("ERR bad-value ") and reply.contains("send one line for each rider")
  }

  expect fuel_shown(edit tour) == ["215", "95", "175"]
  expect send(edit tour, "SEEN citra bengkel Budi Motor")
    == "missing citra seen 1970-01-01T00:00:00.000Z at bengkel Budi Motor\nOK"
  send_all(edit tour, [
    "SEEN citra Citra Hotel",
    "SEEN citra Dewi Motor",
    "SEEN citra Budi's house",
  ])
}

test "a name with punctuation after it isn't a second rider" {
  var tour = on_first_leg()
  send_all(edit tour, ["ROLLCALL parigi", "HERE ayu budi citra"])
  expect send(edit tour, "SEEN citra budi, tyre shop")
    == "missing citra seen 1970-01-01T00:00:00.000Z at budi, tyre shop\nOK"
  expect send(edit tour, "STATUS").contains("present budi fuel 95\n")
}

test "a sighting leaves an excused or withdrawn rider accounted for" {
  var tour = on_first_leg()
  mark = each("EXCUSE citra flat tyre", "WITHDRAW citra flat tyre")
  send_all(edit tour, ["ROLLCALL parigi", "HERE ayu budi", "REFUEL budi", mark])
  expect send(edit tour, "SEEN citra toboli") == "OK"
  expect send(edit tour, "DEPART") == "leg parigi poso 135 finish\ngroup 1 ayu budi\nOK"
}

test "a late rider who is seen during the roll call needs a new reading" {
  var tour = on_first_leg()
  send_all(edit tour, ["ROLLCALL parigi", "HERE ayu budi", "REFUEL budi"])
  expect send(edit tour, "SEEN citra Kebun Kopi") == "OK"
  send_all(edit tour, ["HERE citra"])
  expect send(edit tour, "DEPART") == "unknown citra\nERR fuel-unknown use REFUEL or GAUGE"
  send_all(edit tour, ["GAUGE citra 165"])
  expect send(edit tour, "DEPART") == "leg parigi poso 135 finish\ngroup 1 ayu citra budi\nOK"
}

test "a sighting on one leg doesn't cost the reading for the next" {
  var tour = on_first_leg()
  send_all(edit tour, ["SEEN citra wrong road", "ROLLCALL toboli", "HERE ayu budi citra"])
  send_all(edit tour, ["GAUGE citra 150", "DEPART", "ROLLCALL parigi", "HERE citra"])
  expect send(edit tour, "STATUS").contains("present citra fuel 130\n")
}

test "a convoy that turns back needs new readings, and then counts from those" {
  var tour = on_first_leg()
  send_all(edit tour, ["ROLLCALL palu", "HERE ayu budi citra"])
  expect send(edit tour, "DEPART") == """
    unknown ayu
    unknown budi
    unknown citra
    ERR fuel-unknown use REFUEL or GAUGE
    """

  send_all(edit tour, ["REFUEL ayu budi citra"])
  expect send(edit tour, "DEPART") == first_leg
  send_all(edit tour, ["ROLLCALL toboli", "HERE ayu budi citra"])
  expect send(edit tour, "STATUS") == """
    halted toboli 65
    present ayu fuel 235
    present budi fuel 115
    present citra fuel 195
    OK
    """
}

// ## The place before a HERE

test "a mistaken HERE doesn't lose the place before it, in any reply that lists the rider" {
  var tour = on_first_leg()
  send_at(edit tour, 1, ["SEEN citra Kebun Kopi"])
  send_at(edit tour, 2, ["ROLLCALL parigi", "HERE ayu budi citra", "ABSENT citra"])
  send_at(edit tour, 3, ["HERE citra citra", "ABSENT citra"])
  expect send(edit tour, each("MISSING", "STATUS", "PLAN", "DEPART", "FINISH")).contains("""
    missing citra seen 1970-01-01T00:03:00.000Z at parigi
    earlier citra seen 1970-01-01T00:01:00.000Z at Kebun Kopi
    """)
}

test "the place before a HERE is still listed at the next halt, unless the rider departed" {
  var tour = on_first_leg()
  send_at(edit tour, 1, ["SEEN citra Kebun Kopi"])
  send_at(edit tour, 2, ["ROLLCALL parigi", "HERE ayu budi citra"])
  send_at(edit tour, 3, [
    "EXCUSE citra not here after all",
    "REFUEL budi",
    "DEPART",
    "ROLLCALL poso",
  ])
  expect send(edit tour, "MISSING") == """
    missing ayu seen 1970-01-01T00:03:00.000Z at parigi
    missing budi seen 1970-01-01T00:03:00.000Z at parigi
    missing citra seen 1970-01-01T00:02:00.000Z at parigi
    earlier citra seen 1970-01-01T00:01:00.000Z at Kebun Kopi
    OK
    """
}

test "a HERE from the last tour has no earlier line, but can be one" {
  var tour = on_first_leg()
  send_at(edit tour, 1, ["ROLLCALL parigi", "HERE ayu budi citra", "FINISH", "ROLLCALL palu"])
  others = """
    missing budi seen 1970-01-01T00:01:00.000Z at parigi
    missing citra seen 1970-01-01T00:01:00.000Z at parigi
    OK
    """
  expect send(edit tour, "MISSING")
    == "missing ayu seen 1970-01-01T00:01:00.000Z at parigi\n{others}"

  send_at(edit tour, 2, ["HERE ayu", "ABSENT ayu"])
  expect send(edit tour, "MISSING") == """
    missing ayu seen 1970-01-01T00:02:00.000Z at palu
    earlier ayu seen 1970-01-01T00:01:00.000Z at parigi
    {others}
    """
}

test "a second roll call at one stop isn't taken for the first" {
  var tour = on_first_leg()
  send_at(edit tour, 1, ["ROLLCALL parigi", "HERE ayu budi citra", "EXCUSE citra late"])
  send_at(edit tour, 2, ["REFUEL budi", "DEPART", "ROLLCALL parigi", "HERE ayu budi citra"])
  send_all(edit tour, ["ABSENT citra"])
  expect send(edit tour, "MISSING") == """
    missing citra seen 1970-01-01T00:02:00.000Z at parigi
    earlier citra seen 1970-01-01T00:01:00.000Z at parigi
    OK
    """
}
