const left = Disc { center: vec2(0.0, 0.0), radius: 10.0 }
const right = Disc { center: vec2(140.0, 0.0), radius: 30.0 }

test "ticks are evenly spaced, halfway between the nodes' edges" {
  expect place_ticks(left, right, 3, []) == [vec2(54.0, 0.0), vec2(60.0, 0.0), vec2(66.0, 0.0)]
}

test "ticks move away from a line that crosses theirs" {
  crossing = Segment { from: vec2(60.0, -50.0), to: vec2(60.0, 50.0) }
  for tick in place_ticks(left, right, 3, [crossing]) {
    expect (tick.x - 60.0).abs() >= tick_length and 10.0 < tick.x < 110.0
  }
}

test "a label goes below its node, unless something is there" {
  below = place_label("V1 (12)", left, [], [left])
  expect below.center.x.abs() < 0.01 and below.center.y > left.radius

  down = Segment { from: left.center, to: vec2(0.0, 90.0) }
  for letter in place_label("V1 (12)", left, [down], [left]).letters {
    expect down.intrusion(letter, 0.0) == 0.0 and letter.gap_to(left) > 0.0
  }

  for letter in place_label("V2", left, [], below.letters).letters {
    expect below.letters.all(other => other.gap_to(letter) > 0.0)
  }
}
