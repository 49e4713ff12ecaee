import ./fonts

test "no ASCII text is wider than its room" {
  for index, thousandths in fonts.regular {
    text = "{Char(u8(' ' + index))}".repeat(50)
    expect text_width(text) >= 50.0 * 13.0 * F64(thousandths) / 1000.0
  }
}

expect text_width("ÖÉ") == text_width("OE")
