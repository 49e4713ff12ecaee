test "sites get different colors, and only captive ones are gray" {
  palette = of(List.filled_by(60, index => Site { name: "", is_captive: index % 10 == 3 }))
  expect Set.of(palette.map(color => color.rgba)).size == 60
  for index, color in palette {
    expect (color.red() == color.green() == color.blue()) == (index % 10 == 3)
  }
}

fn distance(a: Color, b: Color) -> F64 {
  (x, y) = (a.to_oklab(), b.to_oklab())
  ((x.0 - y.0).powi(2) + (x.1 - y.1).powi(2) + (x.2 - y.2).powi(2)).sqrt()
}

const style: Str = embed "style.html"

fn ring_color() -> Color {
  rule = style.cut_text(".ring").1 else panic("rings have a style")
  stroke = rule.cut_text("stroke: ").1 else panic("a ring has a stroke")
  colors.parse(stroke.first_bytes(7)) else panic("that's a color")
}

// How far a color is from the gray of its lightness.
fn chroma(color: Color) -> F64 {
  (_, a, b) = color.to_oklab()
  (a * a + b * b).sqrt()
}

// Black and white are 1 apart.
expect (distance(colors.rgb(0, 0, 0), colors.rgb(255, 255, 255)) - 1.0).abs() < 0.001

type Place = Int where 0 <= it <= 20

test "up to 20 wild sites look unlike each other, any gray and the ring" (captives: List<Place>) {
  var sites = List.filled(each(1..=20), Site { name: "", is_captive: false })
  for place in captives {
    sites.insert(place % (sites.size + 1), Site { name: "", is_captive: true })
  }

  var seen = List<Color>()
  for index, color in of(sites) {
    if sites[index].is_captive { continue }
    for other in seen { expect distance(color, other) >= 0.1 }
    expect chroma(color) >= 0.1
    expect distance(color, ring_color()) >= 0.15
    seen.push(color)
  }
}

test "the first eight colors and the grays are those of earlier pictures" {
  palette = of(List.filled_by(11, index => Site { name: "", is_captive: index >= 8 }))
  expect palette.map(color => color.text()).join(" ")
    == "#0072b2 #e69f00 #009e73 #cc79a7 #56b4e9 #f0e442 #6a3d9a #8c510a #b6b6b6 #8f8f8f #6a6a6a"
}
