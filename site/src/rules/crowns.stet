// The shapes of the trees. A seed runs into the same trunks and clumps of leaves that are drawn.
import shading
import vectors { vec2 }
import ./flight { Vector }
import ./forest { Lane, Tree }

// How many lanes a tree fills on each side of its own.
const trunk_lanes = 1
const crown_lanes = 3

const golden_angle = 2.39996

// An ellipse of leaves.
pub data Clump { center: Vector, radii: Vector }

data Crown { tree: Tree, clumps: List<Clump> }

// The mother tree's leaves don't count, since the shaking clears its seeds out of them.
const crowns = forest.trees
  .filter(tree => tree != forest.mother)
  .map(tree => Crown { tree, clumps: clumps_of(tree) })

const trunks_by_lane = List.filled_by(forest.lane_count, lane => {
  forest.trees.filter(tree => (tree.lane - lane).abs() <= trunk_lanes)
})

pub fn clumps_of(tree: Tree) -> List<Clump> {
  (height, spread) = (F64(tree.height), F64(tree.spread))
  match tree.kind {
    :oak => round_crown(tree, spread * 0.85, tree.spread * 2 - 3, 2.35)
    :birch => round_crown(tree, height * 0.3, tree.height / 2, 1.6)
    :pine => tiers(tree)
  }
}

// The clumps spiral out from the middle like a sunflower's seeds, which leaves gaps between them.
fn round_crown(tree: Tree, half_height: F64, count: Int, radius: F64) -> List<Clump> {
  middle = vec2(F64(tree.x), F64(tree.height) - half_height)
  reach = vec2(F64(tree.spread) - radius * 0.7, half_height - radius * 0.5)
  List.filled_by(count, k => {
    angle = F64(k + tree.x) * golden_angle
    outward = vec2(angle.cos(), angle.sin()) * ((F64(k) + 0.5) / F64(count)).sqrt()
    size = radius * (0.9 + 0.35 * F64(shading.random(tree.x * 100 + k)))
    Clump { center: middle + outward * reach, radii: vec2(size, size * 0.75) }
  })
}

fn tiers(tree: Tree) -> List<Clump> {
  count = tree.height / 3
  List.filled_by(count, k => {
    up = F64(k) / F64(count)
    Clump {
      center: vec2(F64(tree.x), F64(tree.height) * (0.36 + 0.68 * up)),
      radii: vec2(F64(tree.spread) * (1.0 - up * 0.95), 1.0),
    }
  })
}

// A trunk ends inside its crown.
pub fn trunk_height(tree: Tree) -> F64 { F64(tree.height) * 0.88 }

// A trunk tapers as it rises.
pub fn trunk_radius(tree: Tree, y: F64) -> F64 {
  F64(tree.spread) * 0.125 * (1.0 - 0.85 * y / trunk_height(tree))
}

// The trunk that a move ends in, or has crossed, since a thin one can be passed in a single tick.
pub fn trunk_hit(from: Vector, to: Vector, lane: Lane) -> Tree? {
  for tree in trunks_by_lane[lane] {
    if to.y > trunk_height(tree) { continue }
    middle = F64(tree.x)
    has_crossed = (from.x < middle) != (to.x < middle)
    if has_crossed or (to.x - middle).abs() < trunk_radius(tree, to.y) { return tree }
  }

  none
}

pub fn is_in_leaves(place: Vector, lane: Lane) -> Bool {
  for crown in crowns {
    tree = crown.tree
    if (place.x - F64(tree.x)).abs() > F64(tree.spread + 1) { continue }
    if (tree.lane - lane).abs() > crown_lanes { continue }
    for clump in crown.clumps {
      if ((place - clump.center) / clump.radii).length_squared() < 1.0 { return true }
    }
  }

  false
}
