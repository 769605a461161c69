// How far a group of seeds got from the mother tree. A round's flock and a trial are both measured
// here, so Usual and Longest mean the same on the scoreboard and in the notebook.
import ./forest { Column, Edge }
import ./seed { Ending }

// How far one seed got. One that blew out is measured to the edge that it crossed.
pub data Reach { meters: Int, is_crossing: Bool }

// A number to sort by, which puts a crossing just above a landing at the same distance.
pub fn Reach.rank(self) -> Int {
  @meters * 2 + (if @is_crossing { 1 } else { 0 })
}

// `landings` counts the seeds on each column of ground, and `crossings` those that blew out over
// each edge.
pub type Distances { pub readonly landings: List<Int>, pub readonly crossings: List<Int> }
  claim @landings.size == forest.column_count and @crossings.size == 2

pub fn Distances.new() -> Distances {
  Distances { landings: List.filled(forest.column_count, 0), crossings: [0, 0] }
}

// A seed that's caught in a tree has no distance.
pub fn Distances.add(edit self, ending: Ending) {
  if ending is :landed(spot) { @landings[spot.column] += 1 }
  if ending is :blown_away(edge) { @crossings[Int(edge)] += 1 }
}

// Half of the landings are within this many meters. It's none until a seed has landed.
pub fn Distances.usual(self) -> Int? {
  total = @landings.sum()
  if total == 0 { return none }

  var by_distance = List.filled(forest.width + 1, 0)
  for column, count in @landings { by_distance[forest.meters_from_mother(column)] += count }

  var usual = 0, within = by_distance[0]
  while within * 2 < total {
    usual += 1
    within += by_distance[usual]
  }

  usual
}

// This is none until a seed has landed or blown out.
pub fn Distances.longest(self) -> Reach? {
  // No seed got farther than it says, and a crossing wins a tie.
  claim every column: Column {
    if @landings[column] > 0 {
      result is some(best) and best.meters >= (column / 2 - 30).abs()
    }
  }

  claim if @has_crossed(:right) { result == Reach { meters: 130, is_crossing: true } }
  claim if @has_crossed(:left) {
    result is some(best) and (best.meters > 30 or best == Reach { meters: 30, is_crossing: true })
  }

  // Some seed really did get that far.
  claim if result is some(best) {
    if best.is_crossing {
      (best.meters == 30 and @has_crossed(:left)) or (best.meters == 130 and @has_crossed(:right))
    } else {
      any column: Column {
        @landings[column] > 0 and best.meters == (column / 2 - 30).abs()
      }
    }
  }

  var longest = @farthest_landing().map(meters => Reach { meters, is_crossing: false })
  for edge in [Edge.left, Edge.right] {
    if @crossings[Int(edge)] > 0 and edge.meters >= (longest?.meters else 0) {
      longest = Reach { meters: edge.meters, is_crossing: true }
    }
  }

  longest
}

fn Distances.farthest_landing(self) -> Int? {
  claim is_farthest(result, @landings)

  var farthest: Int? = none
  for column, count in @landings {
    invariant is_farthest(farthest, @landings[..column])

    if count > 0 {
      farthest = max(farthest else 0, forest.meters_from_mother(column))
    }
  }

  farthest
}

spec fn is_farthest(farthest: Int?, landings: [Int]) -> Bool {
  meters = farthest else return every count in landings { count <= 0 }
  (every column, count in landings { count <= 0 or (column / 2 - 30).abs() <= meters })
    and any column, count in landings { count > 0 and (column / 2 - 30).abs() == meters }
}

spec fn Distances.has_crossed(self, edge: Edge) -> Bool { @crossings[Int(edge)] > 0 }

// Since `earlier`, each of these endings has been counted where it happened, and nothing else has.
pub spec fn Distances.has_counted(self, endings: [Ending], earlier: Distances) -> Bool {
  (every column, count in @landings {
    count
      == earlier.landings[column]
        + endings.count(it => it is :landed(spot) and spot.column == column)
  })
    and every side, count in @crossings {
      count
        == earlier.crossings[side]
          + endings.count(it => it is :blown_away(edge) and Int(edge) == side)
    }
}
