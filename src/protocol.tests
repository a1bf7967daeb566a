import unicode
import ./helpers { club_after, outcome, send, send_all, tour_after }

test "a malformed request is told what's wrong" {
  var tour = tour_after([])
  for (line, code) in [
    ("", "unknown-command"),
    ("RIDE", "unknown-command"),
    ("ROUTE now", "usage"),
    ("STOP palu 0", "usage"),
    ("STOP palu -1 fuel", "bad-value"),
    ("STOP palu 1.5 fuel", "bad-value"),
    ("STOP palu 100001 fuel", "bad-value"),
    ("STOP palu 99999999999999999999 fuel", "bad-value"),
    ("GROUPSIZE 1", "bad-value"),
    ("GROUPSIZE 21", "bad-value"),
    ("HERE", "usage"),
    ("EXCUSE budi", "usage"),
    ("WITHDRAW budi \u{1b}[2J", "bad-value"),
    ("STOP palu 0 maybe", "bad-value"),
    ("STOP pal_u 0 fuel", "bad-value"),
    ("STOP abcdefghijklmnopqrstuvwxyz0123456 0 fuel", "bad-value"),
  ] {
    expect outcome(edit tour, line) == code
  }
}

test "a place has 200 bytes at most, and can't forge a line of another captain's reply" {
  var tour = tour_after(["RIDER budi 180 20", "STOP palu 0 fuel", "ROLLCALL palu"])
  expect outcome(edit tour, "SEEN budi {"é".repeat(100)}") == "OK"
  for place in ["{"é".repeat(100)}x", "hotel\u{85}OK", "hotel\u{2028}OK", "hotel\u{0}"] {
    expect outcome(edit tour, "SEEN budi {place}") == "bad-value"
  }

  expect outcome(edit tour, "SEEN budi hotel\rOK") == "OK"
  expect send(edit tour, "MISSING").ends_with(" at hotel OK\nOK")
}

test "a no-break space doesn't erase a sighting, or account for a rider" {
  var tour =
    tour_after(["RIDER budi 180 20", "SEEN budi hotel", "STOP palu 0 fuel", "ROLLCALL palu"])
  expect outcome(edit tour, "{each("SEEN", "EXCUSE", "WITHDRAW")} budi \u{a0}") == "bad-value"
  expect send(edit tour, "MISSING").ends_with(" at hotel\nOK")
}

fn chars_with(property: Str) -> List<Char> {
  ranges = unicode.property_ranges(property) else panic("Unicode has no such property")
  var chars = List<Char>()
  for range in ranges.chunks(2) {
    for code in range[0]..=range[1] {
      if Char.of(u32(code)) is some(c) { chars.push(c) }
    }
  }

  chars
}

// A format character draws nothing, unless it's part of some script or a sign that spans a number.
// A Braille cell has a dot for each bit of its code's low byte.
fn inkless_chars() -> List<Char> {
  signs = chars_with("Prepended_Concatenation_Mark")
  common = Set.of(chars_with("Script=Common"))
  chars_with("White_Space")
    + chars_with("Default_Ignorable_Code_Point")
    + chars_with("Format").filter(c => common.has(c) and not signs.has(c))
    + chars_with("Script=Braille").filter(cell => Int(cell) % 256 == 0)
}

test "a place or a reason is accepted only if there's something in it to see" {
  start = "{each("SEEN", "EXCUSE", "WITHDRAW")} budi"
  for blank in inkless_chars() {
    expect parse("{start} {blank}") fails _
    expect parse("{start} {blank} \u{a0}{blank}\u{200b}") fails _
    if not blank.is_unsafe_to_print() {
      for mark in ["x", "7", "?", "山", "🏠"] {
        expect parse("{start} {blank}{mark}{blank}") is :command(_)
      }
    }
  }
}

test "any other character that's safe to print will do as a place" {
  inkless = Set.of(inkless_chars())
  for c in chars_with("Assigned") {
    if inkless.has(c) or c.is_unsafe_to_print() { continue }
    expect parse("SEEN budi {c}") is :command(_)
  }
}

test "a line that begins with two riders is refused, or does what a line for each would" {
  start =
    club_after(each(["PLAN"], ["EXCUSE budi late"], ["WITHDRAW budi ill"], ["DEPART"], ["FINISH"]))
  second = each("budi", "BuDI", "\u{200b}budi", "\u{2800} budi")
  rest = each("", " 100", " 200 20", " tyre shop", "\tlate", "\u{a0}late")
  for verb in Verb.all {
    if verb is :team { continue }  // It's about the riders together.
    var together = copy start, apart = copy start
    if outcome(edit together, "{verb.name} citra {second}{rest}") != "OK" { continue }
    send_all(edit apart, ["{verb.name} citra{rest}", "{verb.name} budi{rest}"])
    expect together == apart
  }
}

test "HELP gives each command's form" {
  var tour = tour_after([])
  help = send(edit tour, "HELP")
  for verb in Verb.all { expect help.contains("usage {verb.name.upper_ascii()}") }
}

test "no line makes the parser panic" (line: List<u8>) {
  _ = parse(line) catch _ { return }
}
