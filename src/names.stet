// Compares the names of animals and sites as a reader would.
import unicode

// Two names have the same key if they differ only in case, in how an accent was typed, in the kind
// or number of spaces between their words, or in characters that can't be seen.
pub fn key(name: Str) -> Text {
  var visible = ""
  for letter in name.chars {
    if not unicode.is_default_ignorable(letter) { visible.push_char(letter) }
  }

  unicode.name_key(unicode.words(visible).join(" "))
}

// Puts names in alphabetical order. Accents only break ties.
pub fn sort_key(name: Str) -> (Text, Text) {
  var unaccented = ""
  for letter in unicode.nfd(key(name)).chars {
    if unicode.category(letter) is not :nonspacing_mark { unaccented.push_char(letter) }
  }

  (unaccented, key(name))
}
