fn distance(a: Color, b: Color) -> F64 {
  (x, y) = (a.to_oklab(), b.to_oklab())
  ((x.0 - y.0).powi(2) + (x.1 - y.1).powi(2) + (x.2 - y.2).powi(2)).sqrt()
}

test "the 4th and the 14th wild site don't get the same pink" {
  palette = of(List.filled(14, Site { name: "", is_captive: false }))
  expect distance(palette[3], palette[13]) >= 0.1
}
