// The blocks that the picture is put together from, and the room that their text needs.
import markup
import unicode
import ./geometry { Point }

// Parts that fill the area from the origin to `size`.
pub data Panel { parts: List<Html>, size: Point }

// SVG can't measure text, so this is a generous guess, for text that's 13 pixels high.
pub fn text_width(text: Str) -> F64 { text.char_list().sum(letter_width) }

fn letter_width(letter: Char) -> F64 {
  if letter is 'M' | 'W' | 'm' | 'w' | '@' | '%' { return 13.2 }
  if unicode.is_upper(letter) or letter == '&' { return 10.2 }
  7.6 * F64(unicode.char_width(letter))
}
