// How the views word a distance or a design, so that it reads the same wherever it's shown.
import ../rules/design { Notch }
import ../rules/distances { Reach }

// This stands in a table for a figure that isn't there yet.
pub const blank = "–"

pub fn meters_in_words(distance: Int?) -> Text {
  meters = distance else return blank
  "{meters} m"
}

// A seed that blew out went on beyond the edge.
pub fn reach_in_words(reach: Reach?) -> Text {
  Reach { meters, is_crossing } = reach else return blank
  if is_crossing { "{meters}+ m" } else { "{meters} m" }
}

pub fn balance_in_words(balance: Notch) -> Text {
  if balance == 0 { return "in the middle" }
  if balance > 0 { "{balance} forward" } else { "{-balance} back" }
}

expect meters_in_words(12) == "12 m" and meters_in_words(none) == "–"
expect reach_in_words(Reach { meters: 30, is_crossing: true }) == "30+ m"
expect reach_in_words(Reach { meters: 30, is_crossing: false }) == "30 m"
expect reach_in_words(none) == "–"
