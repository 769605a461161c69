// The four designs that a child can reshape, which fly together at the next shake.
import ./design { Design }
import ./entry { Entry, Hue }

pub const slot_count = 4

pub type Slot = Int where 0 <= it < slot_count

// `entries` has one for each slot.
pub type Bench { pub readonly entries: List<Entry> }
  claim @entries.size == slot_count
  claim every later in 0..@entries.size {
    every earlier in 0..later { @entries[earlier].hue != @entries[later].hue }
  }

// There's one of each habit to begin with, and each can be bettered.
pub fn Bench.new() -> Bench {
  designs = [Design(10, 0), Design(12, 7), Design(13, 3), Design(4, 3)]
  Bench {
    entries: List.filled_by(slot_count, slot => Entry {
      hue: Hue.all[slot],
      design: designs[slot],
    }),
  }
}

pub fn Bench.entry(self, slot: Slot) -> Entry { @entries[slot] }

// A color is free for one design if none of the other three has it.
pub fn Bench.is_free(self, hue: Hue, slot: Slot) -> Bool {
  claim result == every other: Slot { other == slot or @entry(other).hue != hue }

  @entry(slot).hue == hue or @entries.all(it => it.hue != hue)
}

pub fn Bench.put(edit self, slot: Slot, entry: Entry) {
  proved require @is_free(entry.hue, slot)
  claim @entry(slot) == entry
  claim every other: Slot { other == slot or @entry(other) == old @entry(other) }

  @entries[slot] = entry
}
