import vectors { vec2 }
import ./fixtures { network_of }

test "a rare variant's circle stays larger than a diamond, beside a very common one" {
  common = each(1, 100, 2500)
  var text = ">rare|wild\nC\n"
  for animal in 0..common { text.add(">{animal}|zoo\nA\n") }

  [large, small] = Figure.of(network_of(text)).nodes else panic("there are two variants")
  :circle(large_radius, ..) = large.shape else panic("a variant is a circle")
  :circle(small_radius, ..) = small.shape else panic("a variant is a circle")
  expect small_radius > diamond_radius + 1.0
  expect ((large_radius / small_radius).powi(2) - F64(common)).abs() < 1e-6
}

test "where two links cross, neither's ticks touch the other" {
  // The four variants make a square, which is laid out here as a bow tie.
  network = network_of(">1|zoo\nAA\n>2|zoo\nAC\n>3|zoo\nCA\n>4|zoo\nCC")
  corners = [vec2(0.0, 0.0), vec2(100.0, 100.0), vec2(100.0, 0.0), vec2(0.0, 100.0)]
  lines = lines_of(network, corners.map(center => Disc { center, radius: 11.0 }))
    else panic("there's room")
  expect lines[0].segment.crosses(lines[3].segment)
  for (own, other) in [(0, 3), (3, 0)] {
    [tick] = lines[own].ticks else panic("each link is one change")
    expect (lines[other].segment.nearest_to(tick) - tick).length() > marks.tick_length
  }
}
