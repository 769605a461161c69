// The paint that landings leave. Each recording has its own, with a layer for each color, which
// counts the seeds on each spot.
import ./design { Design }
import ./entry { Entry, Hue }
import ./forest { Spot, column_count, lane_count }
import ./wind { Recording }

pub const layer_count = Hue.all.size
pub const fleck_count = lane_count * column_count * layer_count
const total_fleck_count = Recording.all.size * fleck_count

// `owners` has the design that each layer belongs to, which is the same in every recording.
pub type Carpet { pub readonly counts: List<u32>, pub readonly owners: List<Design?> }
  claim @counts.size == total_fleck_count and @owners.size == layer_count

  // All paint is some design's.
  claim every index, count in @counts { count == 0 or @owners[index % layer_count] is not none }

pub fn Carpet.new() -> Carpet {
  claim every count in result.counts { count == 0 }

  Carpet { counts: List.filled(total_fleck_count, 0), owners: List.filled(layer_count, none) }
}

// The recordings' counts follow one another. Each runs from the back lane to the front, with all
// the layers of a spot together.
pub fn index_of(recording: Recording, spot: Spot, hue: Hue) -> Int {
  claim 0 <= result < total_fleck_count and result % layer_count == Int(hue)
  claim spot_of(result) == spot and result / fleck_count == Int(recording)

  Int(recording) * fleck_count + (spot.lane * column_count + spot.column) * layer_count + Int(hue)
}

pub fn spot_of(index: Size) -> Spot {
  place = index / layer_count
  Spot { column: place % column_count, lane: place / column_count % lane_count }
}

// Which layer a count is in. The shaders call this and the next, so their indexes are u32s.
pub fn layer_of(index: u32) -> u32 { index % u32(layer_count) }

// The index of the count that's on the same spot as this one, in that layer.
pub fn index_beside(index: u32, layer: u32) -> u32 { index - layer_of(index) + layer }

// All of a color's landings, among the counts of one recording.
pub fn landings_of(hue: Hue, counts: [u32]) -> Int {
  var landings = 0
  for index in Int(hue)..counts.size by layer_count { landings += counts[index] }
  landings
}

// The counts of one recording alone.
pub fn Carpet.counts_in(self, recording: Recording) -> [u32] {
  claim result.size == fleck_count and every spot: Spot {
    every hue: Hue {
      index = index_of(recording, spot, hue)
      result[index % fleck_count] == @counts[index]
    }
  }

  @counts[Int(recording) * fleck_count..(Int(recording) + 1) * fleck_count]
}

pub fn Carpet.has_layer_for(self, entry: Entry) -> Bool { @owners[Int(entry.hue)] == entry.design }

// The colors that these entries would take from other designs, in their order.
pub fn Carpet.hues_to_rake(self, entries: [Entry]) -> List<Hue> {
  claim every hue: Hue {
    result.has(hue) == any entry in entries {
      entry.hue == hue and @owners[Int(hue)] is some(owner) and owner != entry.design
    }
  }

  entries
    .filter(entry => @owners[Int(entry.hue)] is not none and not @has_layer_for(entry))
    .map(entry => entry.hue)
}

// Gives a color to a design. If that color was another design's, its old paint is first raked away
// in every recording, so that a color never stands for two designs.
pub fn Carpet.assign(edit self, entry: Entry) {
  claim @has_layer_for(entry)
  claim every other: Entry {
    if other.hue != entry.hue { @has_layer_for(other) == old @has_layer_for(other) }
  }

  claim every index in 0..total_fleck_count {
    is_raked = index % layer_count == Int(entry.hue) and not old @has_layer_for(entry)
    @counts[index] == (if is_raked { 0 } else { (old @counts)[index] })
  }

  if @has_layer_for(entry) { return }
  @owners[Int(entry.hue)] = entry.design
  for index in 0..total_fleck_count {
    if index % layer_count == Int(entry.hue) { @counts[index] = 0 }
  }
}

pub fn Carpet.assign_all(edit self, entries: [Entry]) {
  proved require every one in entries {
    every other in entries { one.hue != other.hue or one == other }
  }

  claim @is_ready_for(entries, old self)

  for entry in entries { @assign(entry) }
}

// This is the `earlier` carpet with a layer for each of the entries. The colors that had to change
// hands for that are bare, and all the others are as they were.
pub spec fn Carpet.is_ready_for(self, entries: [Entry], earlier: Carpet) -> Bool {
  (every entry in entries { @has_layer_for(entry) })
    and (every layer in 0..layer_count {
      @owners[layer] == earlier.owners[layer] or any entry in entries { Int(entry.hue) == layer }
    })
    and every index in 0..total_fleck_count {
      is_kept = @owners[index % layer_count] == earlier.owners[index % layer_count]
      @counts[index] == (if is_kept { earlier.counts[index] } else { 0 })
    }
}

// No paint has gone since `earlier`, and no color has changed hands.
pub spec fn Carpet.has_all_of(self, earlier: Carpet) -> Bool {
  @owners == earlier.owners
    and every index in 0..total_fleck_count { @counts[index] >= earlier.counts[index] }
}

// A seed leaves no paint if its color was given to another design while it flew.
pub fn Carpet.paint(edit self, entry: Entry, recording: Recording, spot: Spot) {
  claim @owners == old @owners
  claim every index in 0..total_fleck_count {
    is_painted = index == index_of(recording, spot, entry.hue) and @has_layer_for(entry)
    @counts[index] == (old @counts)[index] + (if is_painted { 1 } else { 0 })
  }

  if @has_layer_for(entry) { @counts[index_of(recording, spot, entry.hue)] += 1 }
}
