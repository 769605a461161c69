// The four designs that a child can reshape, which fly together at the next shake.
import ./design { Design }
import ./entry { Entry, Hue }

pub const slot_count = 4

pub type Slot = Int where 0 <= it < slot_count

// The first hues are those of the designs. The rest are spare, with the longest unused first.
pub type Bench { designs: List<Design>, hues: List<Hue> }
  claim @designs.size == slot_count and @hues.size == Hue.all.size
  claim every later in 0..@hues.size {
    every earlier in 0..later { @hues[earlier] != @hues[later] }
  }

// There's one of each habit to begin with, and each can be bettered.
pub fn Bench.new() -> Bench {
  Bench { designs: [Design(10, 0), Design(12, 7), Design(13, 3), Design(4, 3)], hues: Hue.all }
}

pub fn Bench.entry(self, slot: Slot) -> Entry { Entry { hue: @hues[slot], design: @designs[slot] } }

pub spec fn Bench.spares(self) -> [Hue] { @hues[slot_count..] }

pub fn Bench.lineup(self) -> List<Entry> {
  claim result.size == slot_count and every slot in 0..slot_count { result[slot] == @entry(slot) }
  claim every later in 0..result.size {
    every earlier in 0..later { result[earlier].hue != result[later].hue }
  }

  List.filled_by(slot_count, slot => @entry(slot))
}

pub fn Bench.reshape(edit self, slot: Slot, design: Design) {
  claim @entry(slot) == Entry { hue: old @entry(slot).hue, design } and @spares() == old @spares()
  claim every other: Slot { other == slot or @entry(other) == old @entry(other) }

  @designs[slot] = design
}

// Swaps a design's hue for the spare one that has been unused the longest.
pub fn Bench.recolor(edit self, slot: Slot) {
  claim @entry(slot) == Entry { hue: (old @spares())[0], design: old @entry(slot).design }
  claim @spares() == (old @spares())[1..] + [old @entry(slot).hue]
  claim every other: Slot { other == slot or @entry(other) == old @entry(other) }

  @hues.swap(slot, slot_count)
  retired = @hues.remove(slot_count)
  @hues.push(retired)
}
