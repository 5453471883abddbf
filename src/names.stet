// Says when two surcharges have the same name, as a customer would read them.
import unicode

// Case, the kind and number of spaces, and invisible characters make no difference to a key. It's
// empty for a name that has nothing to see.
pub fn name_key(name: Str) -> Text {
  var visible = ""
  for char in name.chars {
    if not is_invisible(char) { visible.push_char(char) }
  }

  unicode.name_key(unicode.words(visible).join(" "))
}

const blank_braille_cell: Char = '\u{2800}'

// A tab is a control character too, but it's seen as the space between two words.
fn is_invisible(char: Char) -> Bool {
  unicode.is_default_ignorable(char)
    or (unicode.category(char) is :control and not char.is_space())
    or char == blank_braille_cell
}
