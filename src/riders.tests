import ./helpers { outcome, send, tour_after }

test "the roster has each rider's bike and skill, in the order they were entered" {
  var tour = tour_after(["RIDER Dewi 250 30 both", "RIDER budi 180 0", "RIDER eko 200 20 REAR"])
  expect send(edit tour, "ROSTER") == """
    rider dewi 250 30 both
    rider budi 180 0 plain
    rider eko 200 20 rear
    OK
    """
}

test "a second rider of the same name doesn't replace the first" {
  var tour = tour_after(["RIDER budi 180 20"])
  expect outcome(edit tour, "RIDER Budi 300 20") == "rider-exists"
}

test "a rider's bike and skill can be changed, and a rider can be dropped" {
  var tour = tour_after(["RIDER a 9 0", "RIDER b 9 0", "RIDER c 9 0"])
  for line in ["DROP a", "BIKE b 200 25", "SKILL c front"] { expect send(edit tour, line) == "OK" }
  expect send(edit tour, "ROSTER") == "rider b 200 25 plain\nrider c 9 0 front\nOK"
  expect outcome(edit tour, each("DROP a", "BIKE a 9 0", "SKILL a rear")) == "no-such-rider"
}

test "a reserve has to leave some range" {
  var tour = tour_after(["RIDER budi 20 19"])
  expect outcome(edit tour, each("RIDER eko 20 20", "RIDER eko 0 0", "BIKE budi 20 21"))
    == "bad-value"
}

test "a roster has 500 riders at most" {
  var tour = tour_after([])
  for number in 0..500 { expect outcome(edit tour, "RIDER r{number} 9 0") == "OK" }
  expect outcome(edit tour, "RIDER last 9 0") == "roster-full"
}
