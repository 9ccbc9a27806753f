// The two encodings of a text message, and how much room a character takes in each. The basic
// alphabet is GSM 7-bit, from 3GPP TS 23.038, with no national shift table.

// A part of a long message holds less than a whole one, since a header says how to join the parts.
pub table Encoding | label: Str | whole_room: Int | part_room: Int {
  basic            | "Basic"    | 160             | 153
  unicode          | "Unicode"  | 70              | 67
}

// An `extended` character is sent as an escape and a code. A `costly` one isn't in the alphabet,
// and so puts its whole message in Unicode.
pub type Class = plain | extended | costly

pub type Width = Int where 1 <= it <= 2

pub fn class_of(char: Char) -> Class {
  match char {
    '^' | '{' | '}' | '\\' | '[' | '~' | ']' | '|' | '€' | '\u{c}' => :extended
    '`' => :costly
    ' '..='z' | '\n' | '\r' => :plain
    'à' | 'ä' | 'å' | 'æ' | 'è' | 'é' | 'ì' | 'ñ' | 'ò' | 'ö' | 'ø' | 'ù' | 'ü' | 'ß' => :plain
    'Ä' | 'Å' | 'Æ' | 'Ç' | 'É' | 'Ñ' | 'Ö' | 'Ø' | 'Ü' => :plain
    'Γ' | 'Δ' | 'Θ' | 'Λ' | 'Ξ' | 'Π' | 'Σ' | 'Φ' | 'Ψ' | 'Ω' => :plain
    '¡' | '£' | '¤' | '¥' | '§' | '¿' => :plain
    else => :costly
  }
}

pub fn is_costly(char: Char) -> Bool { class_of(char) == :costly }

// The claims about counts go by these two, and share only `class_of` with the code. A test tries
// that on every character there is.
pub spec fn needs_unicode(chars: [Char]) -> Bool {
  any char in chars { class_of(char) == :costly }
}

pub spec fn places(char: Char, is_unicode: Bool) -> Width {
  if is_unicode {
    return if Int(char) < 0x1_0000 { 1 } else { 2 }
  }

  if class_of(char) == :plain or class_of(char) == :costly { 1 } else { 2 }
}

pub fn encoding_for(chars: [Char]) -> Encoding {
  claim (result == :unicode) == needs_unicode(chars)

  if chars.any(is_costly) { :unicode } else { :basic }
}

// Unicode is sent as UTF-16, where an emoji takes two places.
pub fn Encoding.width(self, char: Char) -> Width {
  claim result == places(char, self == :unicode)

  is_wide = match self {
    :basic => class_of(char) == :extended
    :unicode => char > '\u{ffff}'
  }

  if is_wide { 2 } else { 1 }
}
