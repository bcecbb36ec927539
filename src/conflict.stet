// How an event contradicts the ones before it, and how that's put to the dealer.

pub type Conflict =
  | name_taken(lot: Text)
  | unknown_lot(lot: Text)
  | merged_away(lot: Text, into: Text)
  | already_ended(lot: Text)
  | still_in_tank(lot: Text, tank: Text)
  | tank_left_out(lot: Text, tank: Text)
  | not_in_tank(lot: Text, tank: Text)
  | apart(lot: Text, other: Text)
  | already_running(tank: Text)
  | not_running(tank: Text)
  | never_shipped(lot: Text, customer: Text)

pub fn Conflict.message(self) -> Text {
  match self {
    :name_taken(lot) => "there's already a lot named {lot}"
    :unknown_lot(lot) => "there's no lot named {lot} at that time"
    :merged_away(lot, into) => "lot {lot} has already been merged into {into}"
    :already_ended(lot) => "lot {lot} has already ended"
    :still_in_tank(lot, tank) => "lot {lot} is still in tank {tank}"
    :tank_left_out(lot, tank) => "lot {lot} is in tank {tank}, but the tank column is blank"
    :not_in_tank(lot, tank) => "lot {lot} isn't in tank {tank}"
    :apart(_, other) => "lot {other} isn't in the same place as the lots that it's merged with"
    :already_running(tank) => "tank {tank} is already running, so a stop is missing"
    :not_running(tank) => "tank {tank} isn't running, so a start is missing"
    :never_shipped(lot, customer) => "{customer} had no earlier shipment from lot {lot}"
  }
}
