// One shake of the tree, which lets go of the same number of seeds of every design.

pub type Amount = full | handful

pub data Shake { tick: Int, amount: Amount }

// How many seeds of each design that is. A handful shrinks with the small shakes that tests use.
pub fn Amount.count(self, seeds_per_shake: Size) -> Size {
  claim if seeds_per_shake == 1000 {
    result == (if self == :full { 1000 } else { 10 })
  }

  claim result <= seeds_per_shake and (result > 0) == (seeds_per_shake > 0)

  match self {
    :full => seeds_per_shake
    :handful => seeds_per_shake.ceil_div(100)
  }
}
