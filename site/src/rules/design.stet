// What a child decides about a seed: how its budget is shared, and where its weight sits.

pub const budget = 20
pub const smallest_share = 2
pub const largest_share = budget - smallest_share
pub const farthest_notch = 10

pub type Share = Int where smallest_share <= it <= largest_share

// The weight sits this many notches ahead of the wing's middle, or behind it if it's negative.
pub type Notch = Int where -farthest_notch <= it <= farthest_notch

pub type Design {
  pub readonly wing: Share,
  pub readonly kernel: Share,
  pub readonly balance: Notch,
}
  claim @wing + @kernel == budget

// The kernel gets whatever the wing leaves.
pub fn Design.new(wing: Share, balance: Notch) -> Design {
  claim result.wing == wing and result.balance == balance

  Design { wing, kernel: budget - wing, balance }
}

// No design can beat another at both: a longer wing always costs some kernel.
pub proof fn nothing_is_free(one: Design, other: Design) {
  claim if one.wing > other.wing { one.kernel < other.kernel }
}

// The numbers are written out, so that a slip in a constant can't take the claims along with it.
pub proof fn shares_twenty(design: Design) {
  claim design.wing + design.kernel == 20 and design.wing >= 2 and design.kernel >= 2
}

expect Design(13, -4).kernel == 7
expect Share.of(19) is none and Share.of(1) is none
