// What the club knows about one rider.
import ./older_fuel
import ./route { Correction, Place }
import ./values { Km, Name, Note }

// `range` is how far a full tank goes, and `reserve` is the part of that which no plan may use.
pub data Bike { range: Km, reserve: Km } where reserve < range

// The ends of a group that a rider is qualified for.
pub table Skill | can_lead: Bool | can_sweep: Bool {
  plain         | false          | false
  front         | true           | false
  rear          | false          | true
  both          | true           | true
}

// An excuse lasts for one halt, and a withdrawal for the rest of the tour.
pub type Attendance = missing | present | excused(reason: Note) | withdrawn(reason: Note)

pub fn Attendance.reason(self) -> Note? {
  match self {
    :excused(reason) | :withdrawn(reason) => reason
    :missing | :present => none
  }
}

pub data Sighting { place: Text, time: Moment }

// A REFUEL or a GAUGE, which said how far a bike could go from a stop.
pub data Reading {
  at: Place,
  fuel: Km,
  // Only in a tour that an older version saved, since the stop can't be removed while it's needed.
  was_stop_removed: Bool = false,
}

// What's left of the reading at `halt`, once a correction has moved either stop.
pub fn Reading.left_at(self, halt: Place, correction: Correction) -> Int {
  ridden = halt.corrected(correction).km - @at.corrected(correction).km
  @fuel - ridden
}

pub data Rider {
  bike: Bike,
  skill: Skill,
  attendance: Attendance = :missing,
  last_seen: Sighting? = none,
  // A HERE may be a mistake. If `last_seen` is one from this tour, this is the last sighting that
  // wasn't a HERE at the same roll call.
  seen_earlier: Sighting? = none,
  // Whether `last_seen` is a HERE at the latest roll call. Its place can't tell us, since there may
  // be two roll calls at one stop, and SEEN may name it too.
  is_seen_at_roll_call: Bool = false,
  // How far the bike can go from the convoy's latest halt. It's none if nobody has vouched for it.
  fuel: Km? = none,
  // What `fuel` is counted from, if it's known. A tour that was saved without readings has none.
  last_reading: Reading? = none,
  // Whether a sighting was reported on this leg. The leg was planned on `fuel`, so that stands
  // until the next roll call.
  may_have_detoured: Bool = false,
} where (fuel else 0) <= bike.range

// Records a sighting other than a HERE.
pub fn Rider.see(edit self, take sighting: Sighting) {
  @last_seen = sighting
  @seen_earlier = none
  @is_seen_at_roll_call = false
}

pub fn Rider.see_at_roll_call(edit self, take sighting: Sighting) {
  if not @is_seen_at_roll_call { @seen_earlier = @last_seen }
  @last_seen = sighting
  @is_seen_at_roll_call = true
}

pub fn Rider.record(edit self, take reading: Reading) {
  require reading.fuel <= @bike.range

  @fuel = reading.fuel
  @last_reading = reading
}

// The stop on the route that the bike's known fuel is counted from.
pub fn Rider.counted_from(self) -> Name? {
  reading = try @last_reading
  if @fuel is none or reading.was_stop_removed { none } else { reading.at.name }
}

// Only the bike, the skill and the last sighting are kept from one tour to the next.
pub fn Rider.called_to_start(self) -> Rider {
  Rider {
    ..self,
    attendance: :missing,
    seen_earlier: none,
    is_seen_at_roll_call: false,
    fuel: none,
    may_have_detoured: false,
  }
}

// Calls the rider at the end of a ride. A distance of 0 means that the convoy turned back, and
// nobody knows how far out. If it rode past its planned stop, and further than the recorded fuel
// goes, the record was wrong. Either way, the fuel is unknown.
pub fn Rider.called_after(self, distance: Km) -> Rider {
  is_distance_known = distance > 0 and not @may_have_detoured
  Rider {
    ..self,
    attendance: if @attendance is :withdrawn(_) { @attendance } else { :missing },
    is_seen_at_roll_call: false,
    fuel: if is_distance_known and @fuel is some(before) { Km.of(before - distance) } else { none },
    may_have_detoured: false,
  }
}

// The bike's fuel after a correction, which is unknown if it would be below zero. `halt` is the
// convoy's latest, as it was before the correction.
pub fn Rider.corrected_fuel(self, halt: Place, correction: Correction) -> Size? {
  counted = try @fuel
  Size.of(match @last_reading {
    some(reading) if not reading.was_stop_removed => reading.left_at(halt, correction)
    some(reading) => older_fuel.from_removed_stop(counted, reading, halt, correction)
    none => older_fuel.from_unknown_stop(counted, halt, correction)
  })
}

fn Rider.corrected_reading(self, correction: Correction) -> Reading? {
  reading = try @last_reading
  Reading { ..reading, at: reading.at.corrected(correction) }
}

// Whether the fuel and its reading have followed a correction, and nothing else has changed.
pub spec fn Rider.is_recount_of(self, was: Rider, halt: Place, correction: Correction) -> Bool {
  @fuel == was.corrected_fuel(halt, correction)
    and Rider { ..self, fuel: none }
      == Rider { ..was, fuel: none, last_reading: was.corrected_reading(correction) }
}

// This edits in place, since KM has already copied every rider. `called_after` and
// `called_to_start` return a rider so that the invariant in `open_roll_call` can name them.
//
// It's also the only one of the three that can add fuel, so it checks the tank. No series of
// commands overfills one (`readings_are_kept`), but a Rider alone doesn't show that.
pub fn Rider.recount(edit self, halt: Place, correction: Correction) {
  if @corrected_fuel(halt, correction) is some(left) {
    if left > @bike.range {
      panic("a reading fits its tank, and its stop isn't past the halt")
    }

    @fuel = left
  } else {
    @fuel = none
  }

  @last_reading = @corrected_reading(correction)
}
