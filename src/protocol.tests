import ./helpers { outcome, send, tour_after }

test "a malformed request is told what's wrong" {
  var tour = tour_after([])
  for (line, code) in [
    ("", "unknown-command"),
    ("RIDE", "unknown-command"),
    ("ROUTE now", "usage"),
    ("STOP palu 0", "usage"),
    ("STOP palu -1 fuel", "bad-value"),
    ("STOP palu 1.5 fuel", "bad-value"),
    ("STOP palu 100001 fuel", "bad-value"),
    ("STOP palu 99999999999999999999 fuel", "bad-value"),
    ("GROUPSIZE 1", "bad-value"),
    ("GROUPSIZE 21", "bad-value"),
    ("HERE", "usage"),
    ("EXCUSE budi", "usage"),
    ("WITHDRAW budi \u{1b}[2J", "bad-value"),
    ("STOP palu 0 maybe", "bad-value"),
    ("STOP pal_u 0 fuel", "bad-value"),
    ("STOP abcdefghijklmnopqrstuvwxyz0123456 0 fuel", "bad-value"),
  ] {
    expect outcome(edit tour, line) == code
  }
}

test "HELP gives each command's form" {
  var tour = tour_after([])
  help = send(edit tour, "HELP")
  for verb in Verb.all { expect help.contains("usage {verb.name.upper_ascii()}") }
}

test "no line makes the parser panic" (line: List<u8>) {
  _ = parse(line) catch _ { return }
}
