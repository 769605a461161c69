// The trees, and the ground that they shade. It's all in whole meters from the forest's left edge.
//
// Flight is in two dimensions, where any trunk would be a wall. So the ground is a strip of lanes,
// from 0 at the back, and a seed keeps to its lane and meets only the trees that stand near it.

pub const width = 160
pub const lane_count = 20
pub const columns_per_meter = 2
pub const column_count = width * columns_per_meter

pub type Lane = Int where 0 <= it < lane_count
pub type Column = Int where 0 <= it < column_count

// One small patch of ground.
pub data Spot { column: Column, lane: Lane }

pub type Kind = oak | birch | pine
pub type Meters = Int where 0 <= it <= width

// `spread` is how far the crown reaches on each side of the trunk.
pub data Tree { kind: Kind, x: Meters, lane: Lane, height: Meters, spread: Meters }

// The tree that the seeds grow on.
pub const mother = Tree { kind: :oak, x: 30, lane: 3, height: 47, spread: 13 }

pub const trees: List<Tree> = [
  Tree { kind: :pine, x: 2, lane: 10, height: 24, spread: 5 },
  mother,
  Tree { kind: :birch, x: 48, lane: 16, height: 15, spread: 4 },
  Tree { kind: :pine, x: 67, lane: 3, height: 22, spread: 4 },
  Tree { kind: :oak, x: 75, lane: 16, height: 21, spread: 7 },
  Tree { kind: :birch, x: 82, lane: 10, height: 28, spread: 4 },
  Tree { kind: :pine, x: 111, lane: 16, height: 30, spread: 5 },
  Tree { kind: :birch, x: 118, lane: 10, height: 20, spread: 4 },
  Tree { kind: :oak, x: 124, lane: 3, height: 25, spread: 7 },
  Tree { kind: :pine, x: 156, lane: 10, height: 21, spread: 5 },
]

// The sun is a little to the left, so a taller tree's shadow falls farther to the right.
pub fn Tree.shades(self, meter: Int) -> Bool {
  middle = @x + @height / 8
  middle - @spread <= meter < middle + @spread
}

pub fn is_sunlit(column: Column) -> Bool {
  claim result == every tree in trees { not tree.shades(column / columns_per_meter) }

  not trees.any(tree => tree.shades(column / columns_per_meter))
}

// A stretch of sunlit ground, which includes `from` and stops short of `to`.
pub data Clearing { from: Int, to: Int }

pub const clearings = find_clearings()

fn find_clearings() -> List<Clearing> {
  var found = List<Clearing>(), from = 0
  for meter in 0..=width {
    if meter < width and is_sunlit(meter * columns_per_meter) { continue }
    if from < meter { found.push(Clearing { from, to: meter }) }
    from = meter + 1
  }

  found
}

// Where a seed can leave the forest, and how far that is from the mother tree.
pub table Edge | meters: Meters {
  left         | mother.x
  right        | width - mother.x
}

// This is none beyond either edge of the forest.
pub fn column_at(x: F64) -> Column? { Column.of(try (x * F64(columns_per_meter)).floor().to_int()) }

// How far a column is from the mother tree, on either side.
pub fn meters_from_mother(column: Column) -> Meters {
  (column / columns_per_meter - mother.x).abs()
}
