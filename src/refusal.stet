// Why a request was refused. replies.stet has the words for each case.
import ./values { Name }

pub type Refusal =
  | unknown_command
  | usage(form: Text)
  | bad_value(expected: Text)
  | stop_exists(Name)
  | no_such_stop(Name)
  | route_full
  | rider_exists(Name)
  | no_such_rider(Name)
  | roster_full
