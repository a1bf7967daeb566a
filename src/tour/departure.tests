import ../helpers { at_palu, first_leg, outcome, ready_at_palu, send, send_all }

// ## Planning

test "the plan has the next necessary fuel stop and the groups" {
  var tour = ready_at_palu()
  expect send(edit tour, "PLAN") == first_leg
}

test "only the bikes that are present count" {
  var tour = ready_at_palu()
  send_all(edit tour, ["SKILL citra rear", each("EXCUSE budi workshop", "WITHDRAW budi ill")])
  expect send(edit tour, "PLAN") == "leg palu poso 220 fuel\ngroup 1 ayu citra\nOK"

  send_all(edit tour, ["BIKE ayu 305 30", "BIKE citra 305 30", "REFUEL ayu citra"])
  expect send(edit tour, "PLAN") == "leg palu tentena 275 finish\ngroup 1 ayu citra\nOK"
}

test "a plan or a departure that's refused says what stands in the way" {
  var tour = ready_at_palu()
  (change, refusal) = each(
    ("RIDER dewi 200 20", "missing dewi never seen\nERR missing 1 rider not accounted for"),
    ("BIKE budi 200 20", "unknown budi\nERR fuel-unknown use REFUEL or GAUGE"),
    (
      "GAUGE budi 104",
      "short budi fuel 104 reserve 20\nERR out-of-range 1 bike can't cover the 85 km to parigi",
    ),
    (
      "SKILL budi plain",
      "ERR unqualified need 1 front and 1 rear, have 0 front, 0 rear and 1 both",
    ),
    ("GROUPSIZE 2", "ERR unqualified need 2 front and 2 rear, have 0 front, 0 rear and 2 both"),
  )
  send_all(edit tour, [change])
  expect send(edit tour, each("PLAN", "DEPART", "KEEP")) == refusal
}

test "there's no plan if nobody rides on" {
  var tour = at_palu()
  send_all(edit tour, ["EXCUSE ayu rain", "EXCUSE budi rain", "WITHDRAW citra rain"])
  expect outcome(edit tour, "PLAN") == "nobody-present"
}

// ## Riding

test "a tour from start to finish" {
  var tour = ready_at_palu()
  expect send(edit tour, "DEPART") == first_leg

  send_all(edit tour, ["SEEN citra Kebun Kopi", "ROLLCALL parigi", "HERE ayu"])
  expect send(edit tour, "DEPART") == """
    missing budi seen 1970-01-01T00:00:00.000Z at palu
    missing citra seen 1970-01-01T00:00:00.000Z at Kebun Kopi
    ERR missing 2 riders not accounted for
    """

  send_all(edit tour, ["HERE budi", "WITHDRAW citra broken chain"])
  expect send(edit tour, "DEPART").starts_with("short budi fuel 95 reserve 20\nERR out-of-range")
  send_all(edit tour, ["REFUEL budi"])
  expect send(edit tour, "DEPART") == "leg parigi poso 135 fuel\ngroup 1 ayu budi\nOK"

  send_all(edit tour, ["ROLLCALL poso", "HERE ayu budi", "REFUEL ayu budi"])
  expect send(edit tour, "DEPART") == "leg poso tentena 55 finish\ngroup 1 ayu budi\nOK"

  send_all(edit tour, ["ROLLCALL tentena", "HERE ayu budi"])
  expect outcome(edit tour, "DEPART") == "end-of-route"
  send_all(edit tour, ["FINISH"])
}

test "an excused rider is called again at the next halt, with unknown fuel" {
  var tour = ready_at_palu()
  send_all(edit tour, ["EXCUSE citra workshop", "DEPART", "ROLLCALL parigi", "HERE ayu budi"])
  expect tour.missing_riders().keys() == ["citra"]
  send_all(edit tour, ["HERE citra", "REFUEL budi"])
  expect outcome(edit tour, "DEPART") == "fuel-unknown"
}

test "fuel is counted to wherever the convoy really halts" {
  (stop, left) = each(("palu", "unknown"), ("toboli", "115"), ("parigi", "95"), ("poso", "unknown"))
  var tour = ready_at_palu()
  send_all(edit tour, ["DEPART", "ROLLCALL {stop}", "HERE budi"])
  expect send(edit tour, "STATUS").contains("present budi fuel {left}\n")
}

test "the convoy can't be put behind the stop that it left" {
  var tour = ready_at_palu()
  send_all(edit tour, ["DEPART", "ROLLCALL toboli", "HERE ayu budi citra", "DEPART"])
  expect outcome(edit tour, "ROLLCALL palu") == "behind"
}

test "what a leg was planned for can't change while it's ridden" {
  var tour = ready_at_palu()
  send_all(edit tour, ["DEPART"])
  for line in ["RIDER dewi 200 20", "BIKE budi 50 20", "SKILL budi plain", "GROUPSIZE 2"] {
    expect outcome(edit tour, line) == "riding"
  }

  for line in ["DEPART", "FINISH", "GAUGE budi 1", "REFUEL budi", "WITHDRAW budi ill"] {
    expect outcome(edit tour, line) == "no-roll-call"
  }

  for line in ["UNSTOP palu", "UNSTOP parigi"] { expect outcome(edit tour, line) == "stop-in-use" }
  expect send(edit tour, "STATUS").starts_with("leg palu parigi 85 fuel\ngroup 1 ayu citra budi\n")
}
