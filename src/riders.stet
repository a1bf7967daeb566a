// What the club knows about one rider.
import ./values { Km, Note }

// `range` is how far a full tank goes, and `reserve` is the part of that which no plan may use.
pub data Bike { range: Km, reserve: Km } where reserve < range

// The ends of a group that a rider is qualified for.
pub table Skill | can_lead: Bool | can_sweep: Bool {
  plain         | false          | false
  front         | true           | false
  rear          | false          | true
  both          | true           | true
}

// An excuse lasts for one halt, and a withdrawal for the rest of the tour.
pub type Attendance = missing | present | excused(reason: Note) | withdrawn(reason: Note)

pub data Sighting { place: Text, time: Moment }

pub data Rider {
  bike: Bike,
  skill: Skill,
  attendance: Attendance = :missing,
  last_seen: Sighting? = none,
  // How far the bike can go from the convoy's latest halt. It's none if nobody has vouched for it.
  fuel: Km? = none,
  // Whether a sighting was reported on this leg. The leg was planned on `fuel`, so that stands
  // until the next roll call.
  may_have_detoured: Bool = false,
} where (fuel else 0) <= bike.range

pub fn Rider.call_to_start(edit self) {
  @attendance = :missing
  @fuel = none
  @may_have_detoured = false
}

// Calls the rider at the end of a ride. A distance of 0 means that the convoy turned back, and
// nobody knows how far out. If it rode past its planned stop, and further than the recorded fuel
// goes, the record was wrong. Either way, the fuel is unknown.
pub fn Rider.call_after(edit self, distance: Km) {
  if @attendance is not :withdrawn(_) { @attendance = :missing }
  if @may_have_detoured or distance == 0 { @fuel = none }
  if @fuel is some(before) { @fuel = Km.of(before - distance) }
  @may_have_detoured = false
}
