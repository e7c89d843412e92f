// What the Arabic script says of its characters, whatever the font.

// Where a letter is among those that it's joined to.
pub table Place | joins_previous: Bool | joins_next: Bool {
  isolated      | false                | false
  initial       | false                | true
  medial        | true                 | true
  final         | true                 | false
}

pub table place_between(joins_previous: Bool, joins_next: Bool) -> Place {
  false | false => :isolated
  false | true  => :initial
  true  | true  => :medial
  true  | false => :final
}

// Which neighbors a character can join.
pub type Joining = neither | previous | both

// It's none for a character that's left to the alphabet.
pub fn fixed_joining(character: Char) -> Joining? {
  if is_digit(character) { return :neither }
  match Int(character) {
    0x621 => :neither
    0x622..=0x625 | 0x627 | 0x629 | 0x62f..=0x632 | 0x648 => :previous
    0x626..=0x64a => :both
    else => none
  }
}

pub const lam: Char = '\u{644}'

// Whether a character makes one form with a lam before it.
pub fn is_alef(character: Char) -> Bool { Int(character) is 0x622 | 0x623 | 0x625 | 0x627 }

pub const shadda: Char = '\u{651}'

pub fn is_mark(character: Char) -> Bool { Int(character) is 0x64b..=0x652 | 0x670 }

// Whether a mark is kasratan or kasra.
pub fn is_below(mark: Char) -> Bool { Int(mark) is 0x64d | 0x650 }

pub fn is_digit(character: Char) -> Bool {
  Int(character) is 0x30..=0x39 | 0x660..=0x669 | 0x6f0..=0x6f9
}

// Whether a character is part of a number if it has a digit on each side.
pub fn is_separator(character: Char) -> Bool {
  character is '.' | ',' | ':' | '/' | '\u{66b}' | '\u{66c}'
}

// Messages name a character by its number, since a mark or a space is hard to see by itself.
pub fn code_point(character: Char) -> Text { "U+{Int(character).hex(4).upper_ascii()}" }
