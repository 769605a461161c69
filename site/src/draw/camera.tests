test "zooming keeps what's under the pointer there" {
  var camera = Camera {}
  pointer = vec2(0.625, 0.5)
  expect camera.point_at(pointer) == vec2(100, 18)
  camera.drag(pointer, pointer, 4)
  expect camera.size() == vec2(40, 20) and camera.uv_of(vec2(100, 18)) == pointer
}

test "no dragging or zooming can lose the forest" (drags: List<(i8, i8, u8)>) {
  var camera = Camera { aspect: each(0.5, 2, 4) }
  for (x, y, scale) in drags {
    camera.drag(vec2(0, 0), vec2(F32(x), F32(y)), F32(scale) / 16)
    expect 0 < camera.middle().x < 160 and -22.01 < camera.point_at(vec2(0, 1)).y < 53
  }
}
