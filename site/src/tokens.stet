// Cuts text into tokens, which are what a change replaces and what a protection covers.
import unicode

// A token is a word, a run of whitespace, or any other single character, along with the marks and
// invisible characters that follow it.
pub type Kind = word | space | symbol

// Tokens that read the same have the same `key`.
pub data Token { text: Text, kind: Kind, key: Text }

pub spec fn spelled(tokens: [Token]) -> [u8] { tokens.flat_map(each => each.text.bytes) }

pub fn tokenize(text: Str) -> List<Token> {
  claim spelled(result) == text and every each in result { each.text.size > 0 }

  var tokens = List<Token>(), current = "", kind = Kind.space
  for char in text.chars {
    invariant spelled(tokens) + current + _rest == text

    if not current.is_empty() and not continues(kind, char) {
      tokens.push(token(current, kind))
      current = ""
    }

    if current.is_empty() { kind = kind_of(char) }
    current.push_char(char)
  }

  if not current.is_empty() { tokens.push(token(current, kind)) }
  tokens
}

fn kind_of(char: Char) -> Kind {
  if char.is_space() { :space } else if unicode.is_word_char(char) { :word } else { :symbol }
}

pub fn has_space(text: Str) -> Bool { text.char_list().any(char => char.is_space()) }

// A mark stays with what it follows, so that the one after an emoji doesn't begin the next word. So
// does an invisible character, which a reader wouldn't take for the end of a word.
fn continues(kind: Kind, char: Char) -> Bool {
  (kind != :symbol and kind_of(char) == kind)
    or unicode.mark_category(char) is not none
    or unicode.is_default_ignorable(char)
}

// A key ignores case, invisible characters and the style of punctuation. It keeps accents: "país"
// isn't "pais".
fn token(text: Str, kind: Kind) -> Token {
  key: Text = match kind {
    :space => " "
    :word => unicode.fold_simple(unicode.nfc(as_read(text)))
    :symbol => as_read(text)
  }

  Token { text, kind, key }
}

fn as_read(text: Str) -> Text {
  var seen = ""
  for char in text.chars {
    if not unicode.is_default_ignorable(char) { seen.push_char(unstyled(char)) }
  }

  seen
}

// On a Brazilian keyboard, an accent's key often stands in for the apostrophe.
fn unstyled(char: Char) -> Char {
  match char {
    '‘' | '’' | '´' | '`' => '\''
    '“' | '”' => '"'
    '\u{2010}'..='\u{2015}' | '\u{2212}' => '-'
    else => char
  }
}

// One or more words to look for.
pub data Phrase { keys: List<Text> }

// The text is cut as it would be between two spaces of a message, where a stray accent or an
// invisible character at its start would belong to the space. Those spaces aren't part of the
// phrase.
pub fn Phrase.new(text: Str) -> Phrase {
  spaced = tokenize(" {text} ")
  Phrase { keys: spaced[1..max(spaced.size - 1, 1)].map(each => each.key) }
}

pub fn Phrase.is_at(self, tokens: [Token], at: Size) -> Bool {
  claim result
    == (at + @keys.size <= tokens.size
      and every i in 0..@keys.size { tokens[at + i].key == @keys[i] })

  if at + @keys.size > tokens.size { return false }
  for i, key in @keys {
    if tokens[at + i].key != key { return false }
  }

  true
}
