// How a correction counts fuel that an older version saved without a stop on the route to count it
// from. Such fuel only drops, since the route can't vouch for more. Nothing that's recorded today
// needs this module.
import ./riders { Reading }
import ./route { Correction, Place }
import ./values { Km }

// UNSTOP could once remove a reading's stop. That counts at the km that it last had.
pub fn from_removed_stop(
  counted: Km,
  reading: Reading,
  halt: Place,
  correction: Correction,
) -> Int {
  min(counted, reading.left_at(halt, correction))
}

// Readings weren't always saved, and fuel without one may have been recorded at any stop so far.
pub fn from_unknown_stop(counted: Km, halt: Place, correction: Correction) -> Int {
  counted - most_added_before(halt, correction)
}

// The most that a correction adds to a ride that ended at `halt`, wherever it began.
fn most_added_before(halt: Place, correction: Correction) -> Int {
  Correction { stop, km } = correction
  if stop == halt { return max(km - halt.km, 0) }
  if stop.km < halt.km { max(stop.km - km, 0) } else { 0 }
}
