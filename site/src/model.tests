// A slow, plain reading of the three rules, for tests to compare the program with. It shares only
// types with the program, and has to stay that way.
import unicode
import ./accents { Accent }
import ./changes { Change }
import ./draft { Draft }
import ./field { Field }
import ./neighborhood { Neighborhood }

// The standard's table, in the order of its codes and without the escape.
const one_place = "@£$¥èéùìòÇ\nØø\rÅåΔ_ΦΓΛΩΠΨΣΘΞÆæßÉ !\"#¤%&'()*+,-./0123456789:;<=>?"
  + "¡ABCDEFGHIJKLMNOPQRSTUVWXYZÄÖÑÜ§¿abcdefghijklmnopqrstuvwxyzäöñüà"

const two_places = "\u{c}^\{}\\[~]|€"

fn is_basic(char: Char) -> Bool {
  one_place.contains("{char}") or two_places.contains("{char}")
}

pub fn count_segments(text: Str) -> Int {
  chars = text.char_list()
  is_unicode = not chars.all(is_basic)
  widths = chars.map(char => {
    if is_unicode { "{char}".utf16_size() } else if two_places.contains("{char}") { 2 } else { 1 }
  })

  if widths.sum() <= if is_unicode { 70 } else { 160 } { return min(chars.size, 1) }
  var count = 0, left = 0
  for width in widths {
    if width > left {
      (count, left) = (count + 1, if is_unicode { 67 } else { 153 })
    }

    left -= width
  }

  count
}

pub fn value(field: Field, place: Neighborhood) -> Text {
  if field.source is :own(id) {
    own = place.values.get(id) else ""
    return if own.trim() == "" { field.usual } else { own }
  }

  match field.name {
    "neighborhood" => place.name
    "clinic" => place.clinic
    else => place.address
  }
}

// This goes before each word that's from a protected field.
const flag = "\u{1}"

// These stand for a blank optional field, and for each end of any other value.
const gap = "\u{2}"
const edge = "\u{3}"

// The values mustn't have placeholders of their own.
fn flagged(draft: Draft, place: Neighborhood) -> Text {
  var text = copy draft.message
  for field in draft.fields.all {
    prefix = if field.is_protected { flag } else { "" }
    filled = edge + prefix + value(field, place).replace(" ", " {prefix}") + edge
    is_gap = field.is_optional and value(field, place).trim() == ""
    text = text.replace("\{{field.name}}", if is_gap { gap } else { filled })
  }

  closed_up(with_spared(text, draft.policy.protected)).replace(edge, "")
}

const separators: List<Text> = [" ", ",", "-", "–", "—"]

const closers = `.,;:!?…)]"'“”‘’«»`

fn closed_up(text: Str) -> Text {
  (left, some(right)) = text.cut_text(gap) else return text
  var before = left, after = right
  while separators.first_where(each => before.ends_with(each)) is some(last) {
    before = before.trim_suffix(last)
  }

  following = unmarked(after).replace("\n", " ").cut(' ').0.char_list()
  stays_open = (following.first() is some(next) and is_wordy(next))
    or (left[before.size..].has(' ') and not following.all(char => closers.contains("{char}")))
  if stays_open { return closed_up(left + edge + right) }
  if "\n{unmarked(before)}".ends_with("\n") {
    while separators.first_where(each => after.starts_with(each)) is some(first) {
      after = after.trim_prefix(first)
    }
  }

  closed_up(before + edge + after)
}

fn is_wordy(char: Char) -> Bool { unicode.is_letter(char) or unicode.is_digit(char) }

// Puts an edge on each side of every character of a link or a protected word, so that it stays.
fn with_spared(text: Str, protected: [Text]) -> Text {
  plain = unmarked(text)
  var is_spared = List<Bool>()
  for run in plain.replace("\n", " ").split(' ') {
    link = if is_link(run.char_list()) { run.trim_end_chars(ascii_set(",")) } else { "" }
    is_spared.append(List.filled_by(run.char_count() + 1, at => at < link.char_count()))
  }

  chars = unicode.lower(plain).replace("–", "-").replace("—", "-").replace("\n", " ").char_list()
  for phrase in protected {
    for start in 0..chars.size {
      end = phrase_end(unicode.lower(phrase).char_list(), chars, start) else continue
      is_spared[start..end].fill(true)
    }
  }

  var marked = "", at = 0
  for char in text.chars {
    is_plain = unmarked("{char}") != ""
    marked.add(if is_plain and is_spared[at] { "{edge}{char}{edge}" } else { "{char}" })
    if is_plain { at += 1 }
  }

  marked
}

// This knows domain names and IP addresses, and no schemes.
fn is_link(run: [Char]) -> Bool {
  var dots = 0
  for at in 1..run.size - 1 {
    if run[at] != '.' or not is_wordy(run[at - 1]) or not is_wordy(run[at + 1]) { continue }
    if unicode.is_letter(run[at + 1]) and is_wordy(run.get(at + 2) else ' ') { return true }
    dots += 1
  }

  dots >= 3
}

// A phrase matches whole words, and each of its spaces stands for any number.
fn phrase_end(phrase: [Char], chars: [Char], start: Int) -> Int? {
  var at = start
  for char in phrase {
    if chars.get(at) != char { return none }
    at += 1
    while char == ' ' and chars.get(at) == ' ' { at += 1 }
  }

  cuts_word = [start, at].any(
    cut => 0 < cut < chars.size and is_wordy(chars[cut - 1]) and is_wordy(chars[cut])
  )
  if cuts_word { none } else { at }
}

fn unmarked(text: Str) -> Text { text.replace(flag, "").replace(gap, "").replace(edge, "") }

pub fn as_written(draft: Draft, place: Neighborhood) -> Text {
  flagged(draft, place).replace(flag, "")
}

pub fn as_sent(draft: Draft, place: Neighborhood) -> Text {
  (written, changed) = (as_written(draft, place), with_changes(draft, place))
  if count_segments(changed) < count_segments(written) { changed } else { written }
}

// This is for text that has a space between any two words, and links that end in ".example".
fn with_changes(draft: Draft, place: Neighborhood) -> Text {
  words = as_written(draft, place).split(' ').list()
  var is_locked = flagged(draft, place)
    .split(' ')
    .list()
    .map(word => word.contains(".example") or word.contains(flag))
  for phrase in draft.policy.protected {
    for at in 0..words.size {
      if is_at(phrase, words, at) { is_locked[at..at + word_count(phrase)].fill(true) }
    }
  }

  var sent = List<Text>(), at = 0
  while at < words.size {
    usable = draft.policy.abbreviations.filter(each => {
      draft.accepted.has(Change { kind: :abbreviation, from: each.long, to: each.short })
        and is_at(each.long, words, at)
        and not is_locked[at..at + word_count(each.long)].has(true)
    })

    if usable.max_by(each => word_count(each.long)) is some(longest) {
      sent.push(longest.short)
      at += word_count(longest.long)
    } else {
      sent.push(if is_locked[at] { words[at] } else { without_accents(words[at], draft) })
      at += 1
    }
  }

  sent.join(" ")
}

pub fn total(draft: Draft) -> Int {
  draft.places.sum(place => count_segments(as_sent(draft, place)) * place.audience)
}

fn word_count(phrase: Str) -> Int { phrase.split(' ').list().size }

fn is_at(phrase: Str, words: [Str], at: Int) -> Bool {
  end = at + word_count(phrase)
  end <= words.size and unicode.lower(words[at..end].join(" ")) == unicode.lower(phrase)
}

fn without_accents(word: Str, draft: Draft) -> Text {
  var plain = ""
  for char in word.chars {
    if is_basic(char) {
      plain.push_char(char)
      continue
    }

    [letter, mark] = unicode.nfd("{char}").char_list() else return word
    if not draft.policy.accents.has(accent_for(mark) else return word) { return word }
    plain.push_char(letter)
  }

  if draft.accepted.has(Change { kind: :accent, from: word, to: plain }) { plain } else { word }
}

table accent_for(mark: Char) -> Accent? {
  '\u{301}' => :acute
  '\u{302}' => :circumflex
  '\u{303}' => :tilde
  '\u{327}' => :cedilla
  else      => none
}
