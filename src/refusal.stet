// Why a request was refused. replies.stet has the words for each case.
import ./crews { Crew }
import ./riders { Rider }
import ./values { Km, Name }

pub type Refusal =
  | unknown_command
  | usage(form: Text)
  | bad_value(expected: Text)
  | second_rider(Name)
  | stop_exists(Name)
  | no_such_stop(Name)
  | out_of_order(neighbour: Name, km: Km)
  | route_full
  | rider_exists(Name)
  | no_such_rider(Name)
  | roster_full
  | stop_in_use(Name)
  | tour_under_way
  | no_roll_call
  | roll_call_open(at: Name)
  | riders_missing(Map<Name, Rider>)
  | not_present(Name)
  | no_pump(at: Name)
  | over_range(name: Name, range: Km)
  | too_few_qualified(groups: Int, front_only: Int, rear_only: Int, either: Int)
  | crowded(teams: List<Crew>, group_size: Int)
  | unled(teams: List<Crew>, convoy: Map<Name, Rider>)
  | end_of_route
  | fuel_unknown(List<Name>)
  | out_of_range(leg_end: Name, distance: Int, short: Map<Name, Rider>)
  | nobody_present
  | riding
  | behind(left: Name)
