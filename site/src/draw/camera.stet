// Which part of the picture is on the screen. The picture is measured in meters, with y pointing up
// from the back edge of the ground.
import shading { Camera2d, Vec2, clamp, vec2 }
import ../rules/forest

pub const bottom: F32 = -22
const least_overview: F32 = 74
const closest: F32 = 14

// `height` is how many meters the viewer would like to see from top to bottom, and `aspect` is the
// canvas's width over its height. A wide canvas begins with the whole forest, and a narrow one with
// the mother tree.
pub data Camera { center: Vec2 = vec2(0, 0), height: F32 = 92, aspect: F32 = 2 }

pub fn Camera.size(self) -> Vec2 {
  overview = max(F32(forest.width) / @aspect, least_overview)
  vec2(@aspect, 1) * clamp(@height, closest, overview)
}

// The center, moved as little as it takes to keep the forest in view.
pub fn Camera.middle(self) -> Vec2 {
  (half, width) = (@size() / 2, F32(forest.width))
  margin = min(half.x, width / 2)
  vec2(clamp(@center.x, margin, width - margin), max(min(@center.y, 66 - half.y), bottom + half.y))
}

// A pass's y points down, so the height is negative.
pub fn Camera.for_pass(self) -> Camera2d {
  size = @size() * vec2(1, -1)
  Camera2d { top_left: @middle() - size / 2, size }
}
