test "wisps blow downwind, and the golden ones rise" {
  all = streaks(Air { recording: :noon, tick: 200 }, 1.0)
  golden = all.filter(stroke => stroke.color.b < 0.4)
  expect all.all(stroke => stroke.to.x > stroke.from.x - 0.1)
  expect golden.size > 20 and golden.all(stroke => stroke.to.y > stroke.from.y)
}
