// Compares and shows the names of animals and sites as a reader would.
import printf
import unicode

// Two names have the same key if they differ only in case, in how an accent was typed, in the kind
// or number of spaces between their words, or in characters that can't be seen.
pub fn key(name: Str) -> Text {
  var visible = ""
  for letter in name.chars {
    if not unicode.is_default_ignorable(letter) { visible.push_char(letter) }
  }

  unicode.name_key(unicode.words(visible).join(" "))
}

// Makes a name safe to print. Of the characters that aren't, one that `key` ignores is dropped, one
// that it takes as a space becomes a space, and any other becomes U+FFFD.
pub fn shown(name: Str) -> Text {
  var plain = ""
  for letter in name.chars {
    if letter.is_unsafe_to_print() and unicode.is_default_ignorable(letter) { continue }
    plain.push_char(if letter.is_unsafe_to_print() and letter.is_space() { ' ' } else { letter })
  }

  printf.replace_control_chars(plain)
}

// Puts names in alphabetical order. Accents only break ties.
pub fn sort_key(name: Str) -> (Text, Text) {
  var unaccented = ""
  for letter in unicode.nfd(key(name)).chars {
    if unicode.category(letter) is not :nonspacing_mark { unaccented.push_char(letter) }
  }

  (unaccented, key(name))
}
