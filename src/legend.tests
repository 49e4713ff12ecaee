import ./fixtures { survey_of }

test "a long name in capitals doesn't cover its count of animals" {
  // Chromium draws this name 400 pixels wide, from x = 22.
  name = "WARRUMBUNGLE NATIONAL PARK WESTERN WOMBAT GORGE"
  survey = survey_of(">a|{name}\nA", captive: [name])
  parts = draw_table(SiteTable.of(survey), [colors.rgb(0, 0, 0)]).parts.map(part => part.text())
  count = parts.first_where(part => part.contains("right cell")) else panic("there's a count")
  right_edge = count.split('"').get(3)?.to_float() else panic("x follows the class")
  expect right_edge - 7.3 > 22.0 + 400.0
}
