// Why a command that the observer typed correctly can't be carried out.

pub table Refusal  | message: Str {
  unknown_bulletin | "there's no such bulletin from the last 24 hours"
  already_issued   | "that bulletin has been issued, so use correct"
  still_a_draft    | "that bulletin is still a draft, so use amend"
  no_change        | "the bulletin says that already"
  unknown_sensor   | "there's no such sensor"
  already_out      | "that sensor is already out"
  already_in       | "that sensor is already in"
  not_held         | "that element isn't held"
  bad_span         | "a hold lasts from 1s up to the config's longest_hold"
  missing_value    | "a missing value can't be held"
}
