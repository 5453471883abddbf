// Says when two surcharges have the same name, as a customer would read them.
import unicode

// Case, the kind and number of spaces, and invisible characters make no difference to a key. It's
// empty for a name that has nothing to see.
pub fn name_key(name: Str) -> Text {
  var visible = ""
  for char in name.chars {
    if not unicode.is_default_ignorable(char) { visible.push_char(char) }
  }

  unicode.name_key(unicode.words(visible).join(" "))
}
