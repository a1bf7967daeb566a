// Changes to the roster, the group size and the teams.
part of tour

fn Tour.check_on_roster(self, name: Name) {
  if not @riders.has(name) { fail Refusal.no_such_rider(name) }
}

// A leg was planned for the roster as it was at the departure.
fn Tour.check_not_riding(self) {
  if @phase is :riding(_) { fail Refusal.riding }
}

pub fn Tour.add_rider(edit self, name: Name, bike: Bike, skill: Skill) {
  claim succeeds
    == (@phase is not :riding(_) and not (old @riders).has(name) and old @riders.size < max_riders)
  claim if succeeds {
    @riders.get(name) is some(rider) and rider.bike == bike and rider.skill == skill
  }

  claim differs_only_at(old @riders, @riders, name)

  @check_not_riding()
  if @riders.has(name) { fail Refusal.rider_exists(name) }
  if @riders.size >= max_riders { fail Refusal.roster_full }
  @riders[name] = Rider { bike, skill }
}

pub fn Tour.drop_rider(edit self, name: Name) {
  claim succeeds == (@phase is :idle and (old @riders).has(name))
  claim if succeeds { not @riders.has(name) }
  claim if succeeds { @teams.all == left_without(old @teams.all, [name]) }
  claim differs_only_at(old @riders, @riders, name)

  @check_on_roster(name)
  if @phase is not :idle { fail Refusal.tour_under_way }
  @riders.retain((other, _) => other != name)  // This keeps the others in order.
  @teams.remove([name])
}

pub fn Tour.set_bike(edit self, name: Name, bike: Bike) {
  claim succeeds == (@phase is not :riding(_) and (old @riders).has(name))
  claim if succeeds {
    @riders[name] == Rider { ..(old @riders)[name], bike, fuel: none }
  }

  claim differs_only_at(old @riders, @riders, name)

  @check_not_riding()
  @check_on_roster(name)
  @riders[name].fuel = none  // This may be another bike, with another tank.
  @riders[name].bike = bike
}

pub fn Tour.set_skill(edit self, name: Name, skill: Skill) {
  claim succeeds == (@phase is not :riding(_) and (old @riders).has(name))
  claim if succeeds { @riders[name] == Rider { ..(old @riders)[name], skill } }
  claim differs_only_at(old @riders, @riders, name)

  @check_not_riding()
  @check_on_roster(name)
  @riders[name].skill = skill
}

pub fn Tour.set_group_size(edit self, size: GroupSize) {
  claim succeeds == (@phase is not :riding(_))
  claim if succeeds { @group_size == size }

  @check_not_riding()
  @group_size = size
}

// ## Teams

pub fn Tour.add_team(edit self, team: Team) {
  claim succeeds == (@phase is not :riding(_) and every name in team { @riders.has(name) })
  claim if succeeds { @teams.all == left_without(old @teams.all, team) + [team] }

  @check_not_riding()
  for name in team { @check_on_roster(name) }
  @teams.add(team)
}

pub fn Tour.leave_teams(edit self, names: [Name]) {
  claim succeeds == (@phase is not :riding(_) and every name in names { @riders.has(name) })
  claim if succeeds { @teams.all == left_without(old @teams.all, names) }

  @check_not_riding()
  for name in names { @check_on_roster(name) }
  @teams.remove(names)
}

// Replaces all the teams with the groups that would ride if the convoy left now.
pub fn Tour.keep_groups(edit self) {
  claim succeeds == (old self).is_ready()
  claim if succeeds { teams.are_groups(@teams.all, (old self).plan().groups) }

  @teams = Teams.of_groups(@plan().groups)
}
