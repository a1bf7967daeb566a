// A crew is the riders of one team who are present, and the places that they take in their group.
import ./riders { Rider }
import ./values { Name }

// An end that's none is left for a free rider. A group of free riders begins as an empty crew.
pub data Crew {
  riders: List<Name> = [],  // These are in the team's order.
  front: Name? = none,
  middle: List<Name> = [],
  rear: Name? = none,
  // Whether the front rider is the only qualified one, and could take the rear instead.
  can_switch: Bool = false,
}

// The ends that a crew can't fill by itself.
pub type Need = front | rear | either | both

pub fn can_lead(convoy: Map<Name, Rider>, name: Name) -> Bool {
  convoy.get(name) is some(rider) and rider.skill.can_lead
}

pub fn can_sweep(convoy: Map<Name, Rider>, name: Name) -> Bool {
  convoy.get(name) is some(rider) and rider.skill.can_sweep
}

// The number of places that the crew gives to a rider.
pub spec fn Crew.places_of(self, name: Name) -> Int {
  Int(@front == name) + @middle.count_of(name) + Int(@rear == name)
}

pub spec fn Crew.has_qualified_ends(self, convoy: Map<Name, Rider>) -> Bool {
  (if @front is some(front) { can_lead(convoy, front) })
    and (if @rear is some(rear) { can_sweep(convoy, rear) })
    and (if @can_switch {
      @rear is none and @front is some(front) and can_sweep(convoy, front)
    })
}

// Whether an end is open only if these riders couldn't fill it in any order.
pub spec fn Crew.lacks_only_what_it_must(self, convoy: Map<Name, Rider>) -> Bool {
  every name in @riders {
    (if can_lead(convoy, name) { @front is not none })
      and (if can_sweep(convoy, name) { @rear is not none or @can_switch })
      and (if @can_switch and (can_lead(convoy, name) or can_sweep(convoy, name)) {
        @front == name
      })
  }
}

// Fills as many ends as it can. Within that, the front goes to the earliest named, and then the
// rear to the latest.
pub fn Crew.new(riders: [Name], convoy: Map<Name, Rider>) -> Crew {
  claim result.riders == riders
  claim result.has_qualified_ends(convoy)
  claim result.lacks_only_what_it_must(convoy)
  claim every name: Name {
    if riders.count_of(name) <= 1 { result.places_of(name) == riders.count_of(name) }
  }

  leaders = riders.filter(name => can_lead(convoy, name))
  sweepers = riders.filter(name => can_sweep(convoy, name))
  front: Name? =
    leaders.first_where(name => sweepers.any(other => other != name)) else leaders.first()
  rear: Name? = sweepers.last_where(name => name != front)
  middle = riders.filter(name => name != front and name != rear)
  Crew { riders, front, middle, rear, can_switch: rear is none and not sweepers.is_empty() }
}

pub fn Crew.switch_to_rear(edit self) {
  @rear = @front.take()
  @can_switch = false
}

pub fn Crew.need(self) -> Need? {
  match (@front, @rear) {
    (some(_), some(_)) => none
    (some(_), none) => if @can_switch { :either } else { :rear }
    (none, some(_)) => :front
    (none, none) => :both
  }
}
