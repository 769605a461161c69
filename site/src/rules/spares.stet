// Hands out colors. The round's four designs keep theirs, and a new shape on the bench takes one of
// the rest.
import ./bench { Bench, Slot }
import ./carpet { Carpet }
import ./design { Design }
import ./entry { Entry, Hue }

// The colors that aren't in the round, with the longest unused first.
pub type Spares { hues: List<Hue> }

pub fn Spares.new(lineup: [Entry]) -> Spares {
  claim result.are_left_by(lineup)

  Spares { hues: left_by(lineup, Hue.all) }
}

// One round has ended, and the `next` begins.
pub fn Spares.turn_over(edit self, ended: [Entry], next: [Entry]) {
  proved require @are_left_by(ended)
  claim @are_left_by(next) and @follow_from(old self, ended, next)

  @hues = left_by(next, @hues + ended.map(entry => entry.hue))
}

// Those of the hues that the lineup doesn't use, in the same order.
fn left_by(lineup: [Entry], hues: [Hue]) -> List<Hue> {
  claim every hue: Hue {
    result.has(hue) == (hues.has(hue) and not has_hue(lineup, hue))
  }

  hues.filter(hue => lineup.all(entry => entry.hue != hue))
}

// The color for a design that's put in this slot of the bench.
pub fn Spares.hue_for(
  self,
  design: Design,
  slot: Slot,
  shapes: Bench,
  lineup: [Entry],
  painted: Carpet,
) -> Hue {
  proved require is_lineup(lineup) and @are_left_by(lineup)
  proved require every tab: Slot { suits(shapes.entry(tab), tab, lineup) }
  claim shapes.is_free(result, slot) and suits(Entry { hue: result, design }, slot, lineup)

  // A design only costs paint if none of the free colors is its own, and then it's the oldest.
  spec choices = @hues.filter(hue => shapes.is_free(hue, slot))
  claim if design == lineup[slot].design {
    result == lineup[slot].hue
  } else if any hue in choices { painted.has_layer_for(Entry { hue, design }) } {
    @hues.has(result) and painted.has_layer_for(Entry { hue: result, design })
  } else {
    @hues.has(result) and choices.first() == result
  }

  flown = lineup[slot]
  if design == flown.design { return flown.hue }
  free = @hues.filter(hue => shapes.is_free(hue, slot))
  own = free.first_where(hue => painted.has_layer_for(Entry { hue, design }))

  // No claim needs this step, but it shows that no child can reach the panic.
  prove not free.is_empty() by { has_a_free_hue(shapes, slot, lineup) }
  own else free.first() else panic("three other designs can't hold all four spare colors")
}

// The round and the other three designs hold seven of the eight colors at most.
proof fn has_a_free_hue(shapes: Bench, slot: Slot, lineup: [Entry]) {
  require lineup.size == 4
  claim any hue: Hue { shapes.is_free(hue, slot) and not has_hue(lineup, hue) }

  prove any hue in Hue.all {
    (every at in 0..4 { lineup[at].hue != hue })
      and every at in 0..4 { at == slot or shapes.entry(at).hue != hue }
  }
}

// There's a design for each slot, and no two have the same color.
pub spec fn is_lineup(entries: [Entry]) -> Bool {
  entries.size == bench.slot_count and every later, entry in entries {
    every earlier in 0..later { entries[earlier].hue != entry.hue }
  }
}

// A design that's shaped as it flew from this slot has the color that it flew in. A new shape never
// has the color of a design in the round, whose paint it would rake away.
pub spec fn suits(entry: Entry, slot: Slot, lineup: [Entry]) -> Bool {
  if entry.design == lineup[slot].design {
    entry.hue == lineup[slot].hue
  } else {
    not has_hue(lineup, entry.hue)
  }
}

// No color has been lost, and none is spare while it's in the round.
pub spec fn Spares.are_left_by(self, lineup: [Entry]) -> Bool {
  every hue: Hue { @hues.has(hue) == not has_hue(lineup, hue) }
}

// The colors that a round retires wait behind those that were spare `earlier`.
pub spec fn Spares.follow_from(self, earlier: Spares, ended: [Entry], next: [Entry]) -> Bool {
  @hues == (earlier.hues + ended.map(entry => entry.hue)).filter(hue => not has_hue(next, hue))
}

spec fn has_hue(lineup: [Entry], hue: Hue) -> Bool {
  any entry in lineup { entry.hue == hue }
}
