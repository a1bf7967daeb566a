// Where the convoy is: between tours, at a halt or on a leg.
part of tour

// One ride from a halt to the next necessary stop.
pub data Leg { from: Place, to: Place, groups: List<Group> }

// A roll call is open for as long as the convoy is halted.
pub type Phase = idle | halted(at: Place) | riding(Leg)

// Where the convoy is halted, or the stop that it left.
pub fn Phase.latest_halt(self) -> Place? {
  match self {
    :idle => none
    :halted(at) => at
    :riding(leg) => leg.from
  }
}

fn Phase.corrected(self, correction: Correction) -> Phase {
  match self {
    :idle => :idle
    :halted(at) => :halted(at.corrected(correction))
    :riding(leg) =>
      :riding(Leg { ..leg, from: leg.from.corrected(correction), to: leg.to.corrected(correction) })
  }
}

// Whether it's the same halt, or the same leg in the same groups, though a km may be corrected.
pub spec fn is_same_stage(before: Phase, after: Phase) -> Bool {
  match before {
    :idle => after is :idle
    :halted(was) => after is :halted(at) and at.name == was.name
    :riding(was) => after is :riding(leg)
      and leg.from.name == was.from.name
      and leg.to.name == was.to.name
      and leg.groups == was.groups
  }
}
