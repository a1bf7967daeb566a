import ./helpers { first_leg, on_first_leg, ready_at_palu, send, send_all }

const parigi_is_dry = "warning parigi has no fuel, so halt sooner if you can and plan again"

fn warnings(edit tour: Tour) -> List<Text> {
  status = send(edit tour, "STATUS")
  status.lines().filter(line => line.starts_with("warning ")).map(line => Text(line))
}

// ## Refusals

test "a request that comes at the wrong time is told why" {
  var tour = on_first_leg()
  for (line, reply) in [
    ("SKILL citra both", "ERR riding that has to wait for the next roll call"),
    ("DROP citra", "ERR tour-under-way use WITHDRAW until the tour is finished"),
    ("ROLLCALL toboli", "OK"),
    ("ROLLCALL parigi", "ERR roll-call-open one is already open at toboli"),
    ("REFUEL budi", "ERR not-present mark budi with HERE first"),
    ("HERE ayu budi citra", "OK"),
    ("REFUEL budi", "ERR no-pump toboli has no fuel, so use GAUGE for a jerrycan"),
    ("GAUGE budi 181", "ERR over-range a full tank takes budi only 180 km"),
  ] {
    expect send(edit tour, line) == reply
  }

  send_all(edit tour, ["DEPART"])
  expect send(edit tour, "ROLLCALL palu")
    == "ERR behind that stop comes before toboli, which the convoy has left"
}

// ## Warnings

test "the captain is warned of a later gap that a full tank won't cross" {
  var tour = ready_at_palu()
  send_all(edit tour, ["BIKE budi 155 20", "BIKE citra 164 30", "REFUEL budi citra"])
  expect send(edit tour, each("PLAN", "DEPART")) == """
    leg palu parigi 85 fuel
    group 1 ayu citra budi
    warning citra can't cover the 135 km from parigi to poso on a full tank
    OK
    """
}

test "the last stretch to the finish counts as a gap, and an absent bike doesn't count" {
  var tour = ready_at_palu()
  send_all(edit tour, ["STOP pendolo 460 dry", "EXCUSE citra workshop"])
  expect send(edit tour, "PLAN").lines()[2..]
    == ["warning budi can't cover the 240 km from poso to pendolo on a full tank", "OK"]
}

test "the captain is warned if the pump ahead runs dry during the ride" {
  var tour = ready_at_palu()
  send_all(edit tour, ["DEPART"])
  expect send(edit tour, "PUMP parigi dry") == "{parigi_is_dry}\nOK"
  expect send(edit tour, "STATUS").lines()[..3]
    == ["leg palu parigi 85 dry", "group 1 ayu citra budi", parigi_is_dry]
  expect send(edit tour, "PUMP parigi fuel") == "OK"
}

test "a pump that runs dry during the ride doesn't hide the gap that it leaves" {
  var tour = ready_at_palu()
  send_all(edit tour, ["PUMP toboli fuel", "BIKE budi 160 20", "REFUEL budi"])
  expect send(edit tour, "DEPART") == first_leg
  send_all(edit tour, ["PUMP parigi dry"])
  expect warnings(edit tour)
    == [parigi_is_dry, "warning budi can't cover the 155 km from toboli to poso on a full tank"]
}

test "a bike that left a dry stop is judged by the fuel that it left with" {
  var tour = on_first_leg()
  send_all(edit tour, ["ROLLCALL toboli", "HERE ayu budi citra", "DEPART", "PUMP parigi dry"])
  expect warnings(edit tour)
    == [parigi_is_dry, "warning budi can't cover the 155 km from toboli to poso with fuel 115"]
  send_all(edit tour, ["KM poso 160"])
  expect warnings(edit tour) == [parigi_is_dry]
  send_all(edit tour, ["KM poso 161"])
  expect warnings(edit tour)
    == [parigi_is_dry, "warning budi can't cover the 96 km from toboli to poso with fuel 115"]
}

test "a bike that left a pump without filling up isn't taken to be full" {
  var tour = on_first_leg()
  send_all(edit tour, [
    "ROLLCALL palu",
    "HERE ayu budi citra",
    "REFUEL ayu budi",
    "GAUGE citra 249",
  ])
  expect send(edit tour, "DEPART") == first_leg
  send_all(edit tour, ["PUMP parigi dry"])
  expect warnings(edit tour) == [
    parigi_is_dry,
    "warning budi can't cover the 220 km from palu to poso on a full tank",
    "warning citra can't cover the 220 km from palu to poso with fuel 249",
  ]
}
