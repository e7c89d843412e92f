// What the Arabic script says of its characters, whatever the font.

// Where a letter is among those that it's joined to.
pub table Place | joins_previous: Bool | joins_next: Bool {
  isolated      | false                | false
  initial       | false                | true
  medial        | true                 | true
  final         | true                 | false
}

// Messages name a character by its number, since a mark or a space is hard to see by itself.
pub fn code_point(character: Char) -> Text { "U+{Int(character).hex(4).upper_ascii()}" }
