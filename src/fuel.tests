import ./riders { Bike }

const stops: List<Stop> = [
  Stop { name: "palu", km: 0, has_fuel: true },
  Stop { name: "toboli", km: 65, has_fuel: false },
  Stop { name: "parigi", km: 85, has_fuel: true },
  Stop { name: "poso", km: 220, has_fuel: true },
  Stop { name: "tentena", km: 275, has_fuel: false },
]

// Ayu has plenty, so it's Budi's fuel that decides. His reserve is 20 km.
fn convoy_with(budi_fuel: Km?) -> Map<Name, Rider> {
  var convoy = Map<Name, Rider>()
  convoy["ayu"] = Rider { bike: Bike { range: 400, reserve: 30 }, skill: :both, fuel: 400 }
  convoy["budi"] = Rider { bike: Bike { range: 300, reserve: 20 }, skill: :both, fuel: budi_fuel }
  convoy
}

test "a leg goes as far as the shortest range allows, to the kilometre" {
  expect next_stop(stops, 0, convoy_with(105)).name == "parigi"
  expect next_stop(stops, 0, convoy_with(239)).name == "parigi"
  expect next_stop(stops, 0, convoy_with(240)).name == "poso"
  expect next_stop(stops, 0, convoy_with(294)).name == "poso"
  expect next_stop(stops, 0, convoy_with(295)).name == "tentena"
  expect next_stop(stops.reversed(), 85, convoy_with(155)).name == "poso"
}

test "a dry stop won't do, and the refusal names only the bikes that are short" {
  _ = next_stop(stops, 0, convoy_with(each(0, 19, 104))) catch refusal {
    expect refusal is :out_of_range("parigi", 85, short) and short.keys() == ["budi"]
    return
  }

  panic("the leg was allowed")
}

test "unknown fuel isn't taken for a full tank" {
  expect next_stop(stops, 0, convoy_with(none)) fails :fuel_unknown(["budi"])
}

test "there's no leg from the finish, or without a route" {
  expect next_stop(stops, 275, convoy_with(300)) fails :end_of_route
  expect next_stop([], 0, convoy_with(300)) fails :end_of_route
}
