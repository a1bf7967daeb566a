import bytes
import codec
import ../helpers { fuel_shown, outcome, send, send_all }

fn open_saved(hex: [Text]) -> Tour {
  saved = codec.from_hex(hex.join("")) else panic("that isn't hex")
  bytes.try_decode<Tour>(saved) else panic("the tour can't be read")
}

// A tour in the layout of saved/0002. It's on the leg from palu to parigi, after
// `SEEN citra Kebun Kopi`.
const older_tour: List<Text> = [
  "847c23048d2bb678e80681cea3a203df30918cb9b84470616c75010046706172696769011855664361797585231a",
  "1035e5760cb808e2c0a13ac06c02192c0182d8c62afa004470616c7582623c0ef6181e192c01446275646985231a",
  "1035e5760cb808e2c05c6bc06c0218b482d8c62afa004470616c7582623c0ef61418b445636974726185231a1035",
  "e5760cb808e2c0d9ecc06c0219040182d8c62afa004a4b6562756e204b6f706982623c0ef6181e190401c13b7883",
  "610ab815066482df30b9b846706172696769185582df30b9b84470616c7500a103a13a5c6b9a6e43617975446275",
  "646961456369747261",
]

test "a tour that was saved in an older layout carries on from what it recorded" {
  var tour = open_saved(older_tour)
  expect send(edit tour, "TEAMS") == "OK"
  send_all(edit tour, ["SEEN budi wrong road", "ROLLCALL parigi", "HERE ayu budi citra"])
  expect send(edit tour, "STATUS") == """
    halted parigi 85
    present ayu fuel 215
    present budi fuel unknown
    present citra fuel 175
    OK
    """

  send_all(edit tour, ["ABSENT citra"])
  expect send(edit tour, "MISSING") == """
    missing citra seen 1970-01-01T00:00:00.000Z at parigi
    earlier citra seen 1970-01-01T00:00:00.000Z at Kebun Kopi
    OK
    """
}

test "fuel that was saved without its reading loses all that a correction may have cost it" {
  var tour = open_saved(older_tour)
  send_all(edit tour, ["KM parigi 80", "ROLLCALL parigi", "HERE ayu budi", "REFUEL budi"])
  for (line, left) in [
    ("KM parigi 80", "220"),
    ("KM parigi 83", "217"),
    ("KM parigi 82", "217"),
    ("KM palu 5", "217"),
    ("KM palu 3", "215"),
  ] {
    send_all(edit tour, [line])
    expect fuel_shown(edit tour) == [left, "180"]
  }
}

// A tour in the layout of saved/0006, halted at parigi. Ayu filled up at palu, which has been
// removed, and budi's gauge read 115 at toboli. A KM that was undone has cost each of them 10 km.
const tour_without_palu: List<Text> = [
  "857c23048de19a2bb678e80681cea3a303df30918cb9b846746f626f6c690018414670617269676901185544706f",
  "736f0118dc81e15860644361797589160d231a1035e576ea820cb877d208e22df000c0a13ac06c0218cd0182d8c6",
  "2afa004670617269676982d8c62afa0046746f626f6c6982623c0ef6181e192c0182ad42e57682df30b9b8447061",
  "6c7500192c01446275646989160d231a1035e576ea820cb877d208e22df000c05c6bc06c0218550182d8c62afa00",
  "4670617269676982d8c62afa0046746f626f6c6982623c0ef61418b482ad42e57682df30b9b846746f626f6c6918",
  "411873c1f6fc82df30b9b8467061726967691855",
]

test "saved fuel is still counted from a stop that was removed, even if another takes its name" {
  var tour = open_saved(tour_without_palu)
  expect fuel_shown(edit tour) == ["205", "85"]
  send_all(edit tour, ["STOP palu 400 fuel", "KM palu 410", "KM parigi 98"])
  expect fuel_shown(edit tour) == ["202", "82"]
}

test "saved fuel keeps its stop in use, unless that was already removed" {
  var tour = open_saved(tour_without_palu)
  expect outcome(edit tour, "UNSTOP toboli") == "stop-in-use"
  send_all(edit tour, ["STOP palu {each(0, 5)} fuel"])
  tour = bytes.try_decode<Tour>(bytes.encode(tour)) else panic("the tour can't be read")
  send_all(edit tour, ["UNSTOP palu", "REFUEL ayu budi", "DEPART", "ROLLCALL poso", "ABSENT budi"])
  expect outcome(edit tour, "UNSTOP parigi") == "stop-in-use"
}

test "a correction gives saved fuel back, unless its stop was removed" {
  var tour = open_saved(tour_without_palu)
  send_all(edit tour, ["KM parigi 84"])
  expect fuel_shown(edit tour) == ["205", "96"]
  send_all(edit tour, ["STOP palu {each(0, 5)} fuel", "KM palu 0", "KM palu 20"])
  expect fuel_shown(edit tour) == ["205", "96"]

  send_all(edit tour, ["REFUEL ayu budi", "DEPART", "ROLLCALL poso", "HERE ayu", "KM poso 184"])
  expect fuel_shown(edit tour) == ["200"]
}

// Another in that layout. Both riders filled up at palu, at km 60, and rode 25 km to parigi. Then
// came `UNSTOP palu`, `UNSTOP toboli`, `KM parigi 50` and `STOP palu 60 fuel`.
const tour_with_palu_ahead: List<Text> = [
  "857c23048de19a2bb678e80681cea3a303df30918cb9b8467061726967690118324470616c7501183c44706f736f",
  "0118dc81e15860644361797589160d231a1035e576ea820cb877d208e22df000c0a13ac06c021913010182d8c62a",
  "fa004670617269676982d8c62afa004470616c7582623c0ef6181e192c0182ad42e57682df30b9b84470616c7518",
  "3c192c01446275646989160d231a1035e576ea820cb877d208e22df000c05c6bc06c02189b0182d8c62afa004670",
  "617269676982d8c62afa004470616c7582623c0ef61418b482ad42e57682df30b9b84470616c75183c18b4c1f6fc",
  "82df30b9b8467061726967691832",
]

test "saved fuel isn't counted from a stop that was added again past the halt" {
  var tour = open_saved(tour_with_palu_ahead)
  send_all(edit tour, ["KM parigi 49", "UNSTOP palu"])
  expect fuel_shown(edit tour) == ["275", "155"]
}

// Another in that layout, with a place and two reasons that would now be refused.
const tour_with_odd_notes: List<Text> = [
  "857c23048de19a2bb678e80681cea3a103df30918cb9b84470616c75010081e15860664361797589160d231a1035",
  "e576ea820cb877d208e22df000c0d9ecc0f3b4e00082d8c62afa0043e2a080e082623c0ef6181e192c01e0446275",
  "646989160d231a1035e576ea820cb877d208e22df000c0d9ecc110e143efbfb9e000e0e082623c0ef61418b4e045",
  "636974726189160d231a1035e576ea820cb877d208e22df000c0d9ecc19661486275646920696c6ce000e0e08262",
  "3c0ef6181e190401e0c1f6fc82df30b9b84470616c7500",
]

test "saved places and reasons stand, even if they would now be refused" {
  var tour = open_saved(tour_with_odd_notes)
  expect send(edit tour, "STATUS") == """
    halted palu 0
    missing ayu seen 1970-01-01T00:00:00.000Z at \u{2800}
    excused budi \u{fff9}
    withdrawn citra budi ill
    OK
    """
}
