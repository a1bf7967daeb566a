// A crew is the riders of one team who are present, and the places that they take in their group.
import ./riders { Rider }
import ./values { Name }

// An end that's none is left for a free rider. A group of free riders begins as an empty crew.
pub data Crew {
  riders: List<Name> = [],  // These are in the team's order.
  front: Name? = none,
  middle: List<Name> = [],
  rear: Name? = none,
  // Whether the front rider is the only qualified one, and could take the rear instead.
  can_switch: Bool = false,
}

// The ends that a crew can't fill by itself.
pub type Need = front | rear | either | both

pub fn can_lead(convoy: Map<Name, Rider>, name: Name) -> Bool {
  convoy.get(name) is some(rider) and rider.skill.can_lead
}

pub fn can_sweep(convoy: Map<Name, Rider>, name: Name) -> Bool {
  convoy.get(name) is some(rider) and rider.skill.can_sweep
}

// Fills as many ends as it can. Within that, the front goes to the earliest named, and then the
// rear to the latest.
pub fn Crew.new(riders: [Name], convoy: Map<Name, Rider>) -> Crew {
  leaders = riders.filter(name => can_lead(convoy, name))
  sweepers = riders.filter(name => can_sweep(convoy, name))
  front: Name? =
    leaders.first_where(name => sweepers.any(other => other != name)) else leaders.first()
  rear: Name? = sweepers.last_where(name => name != front)
  middle = riders.filter(name => name != front and name != rear)
  Crew { riders, front, middle, rear, can_switch: rear is none and not sweepers.is_empty() }
}

pub fn Crew.switch_to_rear(edit self) {
  @rear = @front.take()
  @can_switch = false
}

pub fn Crew.need(self) -> Need? {
  match (@front, @rear) {
    (some(_), some(_)) => none
    (some(_), none) => if @can_switch { :either } else { :rear }
    (none, some(_)) => :front
    (none, none) => :both
  }
}
