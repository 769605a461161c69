// Which part of the picture is on the screen. The picture is measured in meters, with y pointing up
// from the back edge of the ground.
import shading { Camera2d, Vec2, clamp, mix, vec2 }
import ../rules/forest

const top: F32 = 66
const bottom: F32 = -22
const least_overview: F32 = 74
const closest: F32 = 14

// `height` is how many meters the viewer would like to see from top to bottom, and `aspect` is the
// canvas's width over its height. A wide canvas begins with the whole forest, and a narrow one with
// the mother tree.
pub data Camera { center: Vec2 = vec2(0, 0), height: F32 = 92, aspect: F32 = 2 }

pub fn Camera.size(self) -> Vec2 {
  overview = max(F32(forest.width) / @aspect, least_overview)
  vec2(@aspect, 1) * clamp(@height, closest, overview)
}

// The center, moved as little as it takes to keep the forest in view.
pub fn Camera.middle(self) -> Vec2 {
  (half, width) = (@size() / 2, F32(forest.width))
  margin = min(half.x, width / 2)
  vec2(clamp(@center.x, margin, width - margin), max(min(@center.y, top - half.y), bottom + half.y))
}

// A pass's y points down, so the height is negative.
pub fn Camera.for_pass(self) -> Camera2d {
  size = @size() * vec2(1, -1)
  Camera2d { top_left: @middle() - size / 2, size }
}

// `uv` runs from (0, 0) at the canvas's top left corner to (1, 1).
pub fn Camera.point_at(self, uv: Vec2) -> Vec2 { @for_pass().top_left + uv * @for_pass().size }

pub fn Camera.uv_of(self, point: Vec2) -> Vec2 { (point - @for_pass().top_left) / @for_pass().size }

// Magnifies the picture by `scale`, and brings what was at one uv to another.
pub fn Camera.drag(edit self, from: Vec2, to: Vec2, scale: F32) {
  held = @point_at(from)
  @height = @size().y / max(scale, 0.01)
  @center = held - (to - 0.5) * @for_pass().size
}

// Goes part of the way toward another camera's view.
pub fn Camera.approach(edit self, goal: Camera, part: F32) {
  (@center, @height) = (@middle().mix(goal.middle(), part), mix(@size().y, goal.size().y, part))
}
