const left = Disc { center: vec2(0.0, 0.0), radius: 10.0 }
const right = Disc { center: vec2(140.0, 0.0), radius: 30.0 }

test "ticks are evenly spaced, halfway between the nodes' edges" {
  expect place_ticks(left, right, 3, []) == [vec2(54.0, 0.0), vec2(60.0, 0.0), vec2(66.0, 0.0)]
}

test "ticks move away from a line that crosses theirs" {
  crossing = Segment { from: vec2(60.0, -50.0), to: vec2(60.0, 50.0) }
  ticks = place_ticks(left, right, 3, [crossing]) else panic("there's room")
  for tick in ticks {
    expect (tick.x - 60.0).abs() >= tick_length and 10.0 < tick.x < 110.0
  }
}

test "ticks that can't all move away leave a gap for the line, if there's room" {
  crossing = Segment { from: vec2(58.0, -50.0), to: vec2(58.0, 50.0) }
  ticks = place_ticks(left, right, 14, [crossing]) else panic("there's room")
  expect ticks.map(tick => tick.x)
    == [16.0, 22.0, 28.0, 34.0, 40.0, 46.0, 52.0, 64.0, 70.0, 76.0, 82.0, 88.0, 94.0, 100.0]
  expect place_ticks(left, right, 15, [crossing]) is none
}

fn label_of(text: Str, lines: [Segment], taken: [Disc]) -> Label {
  place_label(text, left, [], lines, taken) else panic("there are no other nodes")
}

test "a label goes below its node, unless something is there" {
  below = label_of("V1 (12)", [], [left])
  expect below.center.x.abs() < 0.01 and below.center.y > left.radius

  down = Segment { from: left.center, to: vec2(0.0, 90.0) }
  for letter in label_of("V1 (12)", [down], [left]).letters {
    expect down.intrusion(letter, 0.0) == 0.0 and letter.gap_to(left) > 0.0
  }

  for letter in label_of("V2", [], below.letters).letters {
    expect below.letters.all(other => other.gap_to(letter) > 0.0)
  }
}

test "a node that's hemmed in has no place for its label" {
  around = List.filled_by(8, side => Disc {
    center: direction(tau * F64(side) / 8.0) * 40.0,
    radius: 10.0,
  })

  expect place_label("V1", left, around, [], []) is none
}
