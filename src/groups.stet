// Divides the riders who go on into small groups, each with a qualified front and rear rider.
part proofs/groups

import ./refusal { Refusal }
import ./riders { Rider }
import ./values { Name }

pub const max_group_size = 20

// The most riders in one group, counting its front and its rear.
pub type GroupSize = Int where 2 <= it <= max_group_size

pub data Group { front: Name, middle: List<Name>, rear: Name }

pub fn Group.in_order(self) -> List<Name> { [@front] + @middle + [@rear] }

pub spec fn Group.has(self, name: Name) -> Bool {
  @front == name or @middle.has(name) or @rear == name
}

// The number of places that the groups give to a rider.
pub spec fn places_of(groups: [Group], name: Name) -> Int {
  groups.sum(
    group => Int(group.front == name) + group.middle.count_of(name) + Int(group.rear == name)
  )
}

pub spec fn is_small_and_led(group: Group, roster: Map<Name, Rider>, size: GroupSize) -> Bool {
  group.middle.size + 2 <= size
    and roster.get(group.front) is some(front)
    and front.skill is :front | :both
    and roster.get(group.rear) is some(rear)
    and rear.skill is :rear | :both
}

spec fn are_even(groups: [Group]) -> Bool {
  every one in groups {
    every other in groups { one.middle.size <= other.middle.size + 1 }
  }
}

// Whether each of the fewest groups that hold these riders can have a front and another at the
// rear.
pub spec fn has_enough_qualified(convoy: Map<Name, Rider>, size: GroupSize) -> Bool {
  fewest = convoy.size.ceil_div(size)
  convoy.values().count(rider => rider.skill.can_lead) >= fewest
    and convoy.values().count(rider => rider.skill.can_sweep) >= fewest
    and convoy.values().count(rider => rider.skill is not :plain) >= 2 * fewest
}

// Forms as few groups as their size allows, and as evenly as it can. The same riders always get the
// same groups.
pub fn form(convoy: Map<Name, Rider>, size: GroupSize) -> List<Group> {
  // **One group each.** Every rider has exactly one place, and nobody else has any.
  claim if succeeds {
    every name: Name { places_of(result, name) == Int(convoy.has(name)) }
  }

  // **Small, and well led.**
  claim if succeeds {
    every group in result { is_small_and_led(group, convoy, size) }
  }

  // As few, and as even, as they can be.
  claim if succeeds {
    result.size == convoy.size.ceil_div(size) and are_even(result)
  }

  // It's refused only if there are too few qualified riders for even the fewest groups.
  claim succeeds == has_enough_qualified(convoy, size)

  count = convoy.size.ceil_div(size)
  pools = sort_by_skill(convoy)
  Lineup { fronts, others, rears } = line_up(pools, count, count)
    else fail Refusal.too_few_qualified(count, pools.front.size, pools.rear.size, pools.both.size)
  deal(fronts, others, rears, size)
}

pub data Pools {
  plain: List<Name> = [],
  front: List<Name> = [],
  rear: List<Name> = [],
  both: List<Name> = [],
}

pub spec fn Pools.total(self) -> Int { @plain.size + @front.size + @rear.size + @both.size }

pub spec fn Pools.count_of(self, name: Name) -> Int {
  @plain.count_of(name) + @front.count_of(name) + @rear.count_of(name) + @both.count_of(name)
}

pub fn sort_by_skill(convoy: Map<Name, Rider>) -> Pools {
  claim result.total() == convoy.size
  claim every name: Name { result.count_of(name) == Int(convoy.has(name)) }
  claim every name in result.front + result.both {
    convoy.get(name) is some(rider) and rider.skill.can_lead
  }

  claim every name in result.rear + result.both {
    convoy.get(name) is some(rider) and rider.skill.can_sweep
  }

  claim every name in result.plain + result.rear {
    convoy.get(name) is some(rider) and not rider.skill.can_lead
  }

  claim every name in result.plain + result.front {
    convoy.get(name) is some(rider) and not rider.skill.can_sweep
  }

  claim convoy.values().count(rider => rider.skill.can_lead) == result.front.size + result.both.size
  claim convoy.values().count(rider => rider.skill.can_sweep) == result.rear.size + result.both.size
  claim convoy.values().count(rider => rider.skill is not :plain) == convoy.size - result.plain.size

  var pools = Pools {}
  for name, rider in convoy {
    match rider.skill {
      :plain => pools.plain.push(name)
      :front => pools.front.push(name)
      :rear => pools.rear.push(name)
      :both => pools.both.push(name)
    }
  }

  pools
}

pub data Lineup { fronts: List<Name>, others: List<Name>, rears: List<Name> }

// Picks that many front and rear riders, if there are enough. Riders who can take only one end go
// first, and those who can take either fill the gaps.
pub fn line_up(pools: Pools, fronts: Size, rears: Size) -> Lineup? {
  claim (result is not none)
    == (pools.front.size + pools.both.size >= fronts
      and pools.rear.size + pools.both.size >= rears
      and pools.front.size + pools.rear.size + pools.both.size >= fronts + rears)
  claim if result is some(lineup) {
    lineup.fronts.size == fronts
      and lineup.rears.size == rears
      and lineup.others.size == pools.total() - fronts - rears
  }

  claim if result is some(lineup) {
    every name in lineup.fronts { pools.front.has(name) or pools.both.has(name) }
  }

  claim if result is some(lineup) {
    every name in lineup.rears { pools.rear.has(name) or pools.both.has(name) }
  }

  claim if result is some(lineup) {
    every name: Name {
      lineup.fronts.count_of(name) + lineup.others.count_of(name) + lineup.rears.count_of(name)
        == pools.count_of(name)
    }
  }

  Pools { plain, front, rear, both } = pools
  (led, swept) = (min(fronts, front.size), min(rears, rear.size))
  gaps = (fronts - led) + (rears - swept)
  if gaps > both.size { return none }
  Lineup {
    fronts: front[..led] + both[..fronts - led],
    others: plain + front[led..] + rear[swept..] + both[gaps..],
    rears: rear[..swept] + both[fronts - led..gaps],
  }
}

// Shares the others out among the pairs of front and rear riders, keeping neighbors together.
fn deal(fronts: [Name], others: [Name], rears: [Name], size: GroupSize) -> List<Group> {
  proved require fronts.size == rears.size and others.size <= fronts.size * (size - 2)
  claim result.size == fronts.size and are_even(result)
  claim every name: Name {
    places_of(result, name) == fronts.count_of(name) + others.count_of(name) + rears.count_of(name)
  }

  claim every group in result {
    group.middle.size + 2 <= size and fronts.has(group.front) and rears.has(group.rear)
  }

  spec least = others.size / max(fronts.size, 1)
  var groups = List<Group>(), dealt = 0
  for at, front in fronts {
    invariant least * (fronts.size - at) <= others.size - dealt <= (least + 1) * (fronts.size - at)
    invariant every group in groups { least <= group.middle.size <= least + 1 }
    invariant 0 <= dealt <= others.size and others.size - dealt <= (fronts.size - at) * (size - 2)
    invariant every name: Name {
      places_of(groups, name)
        == fronts[..at].count_of(name) + others[..dealt].count_of(name) + rears[..at].count_of(name)
    }

    share = (others.size - dealt).ceil_div(fronts.size - at)
    groups.push(Group { front, middle: others[dealt..dealt + share], rear: rears[at] })
    dealt += share
  }

  groups
}
