// Works out how each character is highlighted, in the editor and in a finished version.
import ./alphabet { Encoding }
import ./campaign { Mailing }
import ./protection { Lock }
import ./template { Piece }
import ./version { Version }

pub type Tone = ordinary | costly | extended | changed | field | unknown

// A character may be in a protected field as well as in a link or a protected word.
pub data Mark { char: Char, tone: Tone, lock: Lock = :free, is_in_field: Bool = false }

// Neighboring characters that are highlighted alike.
pub data Run { text: Text, tone: Tone, lock: Lock }

// An extended character only takes extra room in the basic alphabet.
fn tone_of(char: Char, encoding: Encoding) -> Tone {
  match alphabet.class_of(char) {
    :costly => :costly
    :extended if encoding == :basic => :extended
    else => :ordinary
  }
}

// Marks a version as it's sent. A costly character stands out even if a change put it there.
pub fn as_sent(version: Version, choice: [Bool]) -> List<Mark> {
  // The phone draws and counts these characters.
  claim shown(result) == version.sent(choice)

  encoding = alphabet.encoding_for(version.text(choice).char_list())
  var marks = List<Mark>()
  words = version.wording(choice)
  for i, word in words {
    invariant shown(marks) == words[..i].join("")

    prove words[..i + 1].join("") == words[..i].join("") + word
    is_changed = word != version.tokens[i].text
    for char in word.chars {
      invariant shown(marks) + _rest == words[..i].join("") + word

      own_tone = tone_of(char, encoding)
      tone: Tone = if is_changed and own_tone == :ordinary { :changed } else { own_tone }
      marks.push(Mark { char, tone, lock: version.locks[i], is_in_field: version.in_field[i] })
    }

    // This keeps the search short.
    prove shown(marks) == words[..i].join("") + word
  }

  marks
}

spec fn shown(marks: [Mark]) -> [u8] { marks.flat_map(mark => "{mark.char}".bytes) }

// Marks a version as it's written. What a change replaces is no longer costly.
fn as_written(version: Version, choice: [Bool]) -> List<Mark> {
  encoding = alphabet.encoding_for(version.text(choice).char_list())
  var marks = List<Mark>()
  for i, word in version.wording(choice) {
    written = version.tokens[i].text
    for char in written.chars {
      tone: Tone = if word != written { :changed } else { tone_of(char, encoding) }
      marks.push(Mark { char, tone, lock: version.locks[i] })
    }
  }

  marks
}

// Marks the writer's own text. It goes by a version of that text, since a field can complete a
// link or a protected phrase.
pub fn in_editor(pieces: [Piece], mailing: Mailing, choice: [Bool]) -> List<Mark> {
  filled = as_written(mailing.version, choice)
  var marks = List<Mark>(), at = 0
  for i, piece in pieces {
    kept = mailing.closed.pieces[i].filled(mailing.place)
    end = at + kept.char_count()
    chars = piece.written().char_list()
    match piece {
      :words(text) => {
        before = text[..mailing.closed.skipped[i]].char_count()
        marks.append(
          dropped(chars[..before]) + filled[at..end] + dropped(chars[before + end - at..])
        )
      }
      :field(field) => {
        lock: Lock = if field.is_protected { :field } else { :free }
        marks.append(chars.map(char => Mark { char, tone: :field, lock }))
      }
      :unknown(_) => marks.append(chars.map(char => Mark { char, tone: :unknown }))
    }

    at = end
  }

  marks
}

// What a gap drops from a version costs it nothing.
fn dropped(chars: [Char]) -> List<Mark> { chars.map(char => Mark { char, tone: :ordinary }) }

pub fn runs(marks: [Mark]) -> List<Run> {
  var found = List<Run>()
  for i, mark in marks {
    is_new = i == 0 or marks[i - 1].tone != mark.tone or marks[i - 1].lock != mark.lock
    if is_new {
      found.push(Run { text: "", tone: mark.tone, lock: mark.lock })
    }

    found[found.size - 1].text.push_char(mark.char)
  }

  found
}
