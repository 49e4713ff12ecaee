import ./fixtures { survey_of }
import ./fonts

test "a long name in capitals doesn't cover its count of animals" {
  // Chromium draws this name 400 pixels wide, from x = 22.
  name = "WARRUMBUNGLE NATIONAL PARK WESTERN WOMBAT GORGE"
  survey = survey_of(">a|{name}\nA", captive: [name])
  parts = draw_table(SiteTable.of(survey), [colors.rgb(0, 0, 0)]).parts.map(part => part.text())
  count = parts.first_where(part => part.contains("right cell")) else panic("there's a count")
  right_edge = count.split('"').get(3)?.to_float() else panic("x follows the class")
  expect right_edge - 7.3 > 22.0 + 400.0
}

test "no ASCII text is wider than its room" {
  for index, thousandths in fonts.regular {
    text = "{Char(u8(' ' + index))}".repeat(50)
    expect text_width(text) >= 50.0 * 13.0 * F64(thousandths) / 1000.0
  }
}

expect text_width("ÖÉ") == text_width("OE")
