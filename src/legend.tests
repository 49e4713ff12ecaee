import ./fasta

test "a long name in capitals doesn't cover its count of animals" {
  // Chromium draws this name 400 pixels wide, from x = 22.
  name = "WARRUMBUNGLE NATIONAL PARK WESTERN WOMBAT GORGE"
  survey = Survey.of(fasta.parse(">a|{name}\nA"), [name])
  parts = site_table(survey, [colors.rgb(0, 0, 0)]).parts.map(part => part.text())
  count = parts.first_where(part => part.contains("right cell")) else panic("there's a count")
  right_edge = count.split('"').get(3)?.to_float() else panic("x follows the class")
  expect right_edge - 7.3 > 22.0 + 400.0
}

// The widths of ' ' to '~' in Helvetica and Arial, in thousandths of the font's size.
const font_widths = [
  278, 278, 355, 556, 556, 889, 667, 191, 333, 333, 389, 584, 278, 333, 278, 278, 556, 556, 556,
  556, 556, 556, 556, 556, 556, 556, 278, 278, 584, 584, 584, 556, 1015, 667, 667, 722, 722, 667,
  611, 778, 722, 278, 500, 667, 556, 833, 722, 778, 667, 778, 722, 667, 611, 722, 667, 944, 667,
  667, 611, 278, 278, 278, 469, 556, 333, 556, 556, 500, 556, 556, 278, 556, 556, 222, 222, 500,
  222, 833, 556, 556, 556, 556, 333, 500, 278, 556, 500, 722, 500, 500, 500, 334, 260, 334, 584,
]

test "no ASCII text is wider than its room" {
  for index, thousandths in font_widths {
    text = "{Char(u8(' ' + index))}".repeat(50)
    expect text_width(text) >= 50.0 * 13.0 * F64(thousandths) / 1000.0
  }
}

expect text_width("ÖÉ") == text_width("OE")
