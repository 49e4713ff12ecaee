fn segment(x1: F64, y1: F64, x2: F64, y2: F64) -> Segment {
  Segment { from: vec2(x1, y1), to: vec2(x2, y2) }
}

test "a segment intrudes by its side or by its end" {
  line = segment(0.0, 0.0, 10.0, 0.0)
  expect line.intrusion(Disc { center: vec2(5.0, each(3.0, -3.0)), radius: 2.0 }, 4.0) == 3.0
  expect line.intrusion(Disc { center: vec2(each(13.0, -3.0), 4.0), radius: 2.0 }, 4.0) == 1.0
  expect line.intrusion(Disc { center: vec2(15.0, 5.0), radius: 2.0 }, 4.0) == 0.0
}

expect segment(0.0, 0.0, 2.0, 2.0).crosses(segment(0.0, 2.0, 2.0, 0.0))
expect not segment(0.0, 0.0, 2.0, 2.0).crosses(segment(2.0, 2.0, 3.0, 0.0))
expect not segment(0.0, 0.0, 2.0, 2.0).crosses(segment(0.0, 5.0, 5.0, 0.0))

expect segment(0.0, 0.0, 2.0, 2.0).gap_to(segment(0.0, 2.0, 2.0, 0.0)) == 0.0

test "the gap between segments may be at any of their ends" {
  upright = each(segment(5.0, 3.0, 5.0, 9.0), segment(5.0, 9.0, 5.0, 3.0))
  level = segment(0.0, 0.0, 10.0, 0.0)
  expect level.gap_to(upright) == 3.0 and upright.gap_to(level) == 3.0
}
