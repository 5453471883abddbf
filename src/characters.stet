// Characters that need care both in a tariff and in a file of shipments.

pub const byte_order_mark = "\u{feff}"

// Only some editors end a line at these characters.
pub fn is_rare_line_break(char: Char) -> Bool {
  char is '\u{b}' | '\u{c}' | '\u{85}' | '\u{2028}' | '\u{2029}'
}

// Names a character in a message, by its code unless it's sure to be seen.
pub fn char_text(char: Char) -> Text {
  if char is '!'..='~' { "'{char}'" } else { "the character U+{Int(char).hex(4).upper_ascii()}" }
}
