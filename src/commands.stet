// Carries out each request, and returns its reply. Nothing here waits.
import ./meaning { phase_follows, riders_follow, setup_follows, teams_follow }
import ./protocol { Command, Query, Verb }
import ./replies
import ./riders { Attendance }
import ./tour { Tour, rides_safely }
import ./values { Name }

// If this fails, discard the tour, since part of the command may have been done.
pub fn run(edit tour: Tour, command: Command, now: Moment) -> Text {
  claim if succeeds { riders_follow(command, now, old tour, tour) }
  claim if succeeds { phase_follows(command, old tour, tour) }
  claim if succeeds { setup_follows(command, old tour, tour) }
  claim if succeeds { teams_follow(command, old tour, tour) }
  claim if command is :depart | :keep_groups { succeeds == (old tour).is_ready() }
  claim if command is :remove_stop(name) { succeeds == (old tour).can_remove(name) }
  claim if command is :set_km(name, km) { succeeds == (old tour).can_correct(name, km) }
  claim if rides_safely(old tour) { rides_safely(tour) }

  match command {
    :add_stop(stop) => tour.add_stop(stop)
    :remove_stop(name) => tour.remove_stop(name)
    :set_pump(name, has_fuel) => tour.set_pump(name, has_fuel)
    :set_km(name, km) => {
      tour.set_km(name, km)
      prove riders_follow(:set_km(name, km), now, old tour, tour)
    }
    :add_rider(name, bike, skill) => tour.add_rider(name, bike, skill)
    :drop_rider(name) => tour.drop_rider(name)
    :set_bike(name, bike) => tour.set_bike(name, bike)
    :set_skill(name, skill) => tour.set_skill(name, skill)
    :set_group_size(size) => tour.set_group_size(size)
    :add_team(team) => tour.add_team(team)
    :leave_teams(names) => tour.leave_teams(names)
    :keep_groups => {
      tour.keep_groups()
      return replies.ok(replies.team_lines(tour))
    }
    :open_roll_call(stop) => {
      tour.open_roll_call(stop)
      prove riders_follow(:open_roll_call(stop), now, old tour, tour)
    }
    :mark(names, attendance) => mark_all(edit tour, names, attendance, now)
    :record_sighting(name, place) => {
      has_left = tour.record_sighting(name, place, now)
      if has_left {
        return replies.ok(replies.missing_lines(name, tour.riders[name]))
      }
    }
    :refuel(names) => refuel_all(edit tour, names)
    :set_fuel(name, fuel) => tour.set_fuel(name, fuel)
    :depart => {
      leg = tour.depart(now)
      return replies.ok(replies.leg_lines(tour, leg))
    }
    :finish => tour.finish()
  }

  replies.ok(replies.dry_stop_warning(tour))
}

fn mark_all(edit tour: Tour, names: [Name], attendance: Attendance, now: Moment) {
  claim if succeeds { riders_follow(:mark(names, attendance), now, old tour, tour) }
  claim if rides_safely(old tour) { rides_safely(tour) }

  for at, name in names {
    invariant riders_follow(:mark(names[..at], attendance), now, old tour, tour)

    tour.mark(name, attendance, now)
  }
}

fn refuel_all(edit tour: Tour, names: [Name]) {
  claim if succeeds {
    every now: Moment { riders_follow(:refuel(names), now, old tour, tour) }
  }

  claim if rides_safely(old tour) { rides_safely(tour) }

  for at, name in names {
    invariant every now: Moment { riders_follow(:refuel(names[..at]), now, old tour, tour) }

    tour.refuel(name)
  }
}

pub fn answer(tour: Tour, query: Query) -> Text {
  replies.ok(match query {
    :help => Verb.all.map(verb => "usage {verb.usage}")
    :route => tour.route.stops.map(replies.stop_line)
    :roster => tour.riders.map(replies.rider_line)
    :teams => replies.team_lines(tour)
    :missing => {
      _ = tour.halt()  // With no roll call, an empty list would wrongly say that all is well.
      replies.attendance_lines(tour.missing_riders())
    }
    :status => replies.status_lines(tour)
    :plan => replies.leg_lines(tour, tour.plan())
  })
}
