import ./helpers { club_after, outcome, send, send_all }

test "a new team takes its riders from their old ones, and a team of one ends" {
  var tour = club_after(["TEAM ayu budi citra", "TEAM dewi eko", "TEAM eko citra", "UNTEAM hadi"])
  expect send(edit tour, "TEAMS") == "team ayu budi\nteam eko citra\nOK"
  send_all(edit tour, ["FINISH", "DROP budi", "ROLLCALL palu"])
  expect send(edit tour, "TEAMS") == "team eko citra\nOK"
}

test "a team that's named again becomes the newest" {
  var tour = club_after(["TEAM ayu budi", "TEAM dewi eko", "FINISH"])
  expect send(edit tour, "TEAM Budi ayu") == "OK"
  expect send(edit tour, "TEAMS") == "team dewi eko\nteam budi ayu\nOK"
}

test "riders who leave their teams don't disturb the others' order" {
  var tour = club_after(["TEAM hadi ayu gita budi", "TEAM dewi eko", "TEAM fajar citra"])
  expect send(edit tour, "UNTEAM ayu eko ayu") == "OK"
  expect send(edit tour, "TEAMS") == "team hadi gita budi\nteam fajar citra\nOK"
}

test "a refused request changes no team" {
  var tour = club_after(["TEAM ayu budi"])
  (line, code) = each(
    ("TEAM", "usage"),
    ("TEAM ayu", "usage"),
    ("UNTEAM", "usage"),
    ("TEAM ayu ayu", "bad-value"),
    ("TEAM ayu citra AYU", "bad-value"),
    ("TEAM ayu zed", "no-such-rider"),
    ("UNTEAM ayu zed", "no-such-rider"),
    ("DROP ayu", "tour-under-way"),
  )
  expect outcome(edit tour, line) == code
  expect send(edit tour, "TEAMS") == "team ayu budi\nOK"
}

test "a rider who is away stays in their team" {
  var tour =
    club_after(["TEAM ayu budi", each("ABSENT ayu", "EXCUSE ayu late", "WITHDRAW ayu ill")])
  expect send(edit tour, "TEAMS") == "team ayu budi\nOK"
}

test "on a leg, teams can be listed but not changed" {
  var tour = club_after(["TEAM ayu budi", "DEPART"])
  expect outcome(edit tour, each("TEAM ayu eko", "UNTEAM ayu")) == "riding"
  expect outcome(edit tour, "KEEP") == "no-roll-call"
  expect send(edit tour, "TEAMS") == "team ayu budi\nOK"
}
