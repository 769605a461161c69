fn morning_at(second: Int) -> Air { Air { recording: :morning, tick: second * 60 } }

test "every tape is 48 digits" {
  expect Recording.all.all(it => it.tape.size == 48 and it.tape.bytes.all(byte => byte.is_digit()))
}

test "the wind at the mother tree is what's on the tape, each time round" {
  start = each(0, 48, 48_000)
  heard = [0, 3, 4, 8].map(second => morning_at(start + second).gust(30.0).round())
  expect heard == [3.0, 4.0, 5.0, 2.0]
}

test "a gust reaches the far trees later" {
  expect morning_at(4).gust(100.0).round() == 3.0
  expect morning_at(9).gust(100.0).round() == 5.0
}

test "air rises over a clearing, and not over a grove" {
  noon = Air { recording: :noon, tick: 0 }
  expect noon.at(vec2(102.0, 20.0)).y > 3.0
  expect noon.updraft(vec2(78.0, 20.0)) == 0.0
}

test "no air blows into the ground or out of it" (recording: Recording, tick: u16, x: u8) {
  expect Air { recording, tick }.at(vec2(F64(x), 0.0)).y == 0.0
}
