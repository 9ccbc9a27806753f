// One neighborhood's message, and how it reads with any choice of changes.
import ./changes { Change, Finder }
import ./protection { Lock }
import ./segments
import ./tokens { Token, tokenize }

// Whether each of a campaign's changes is on, by the change's number. Any past the end of the list
// are off, so `[]` is the message as it was written.
pub type Choice = List<Bool>

// While change number `change` is on, `text` replaces the tokens from `start` up to `end`.
pub data Edit { change: Size, start: Size, end: Size, text: Text }

fn Edit.is_on(self, choice: [Bool]) -> Bool { choice.get(@change) == true }

pub type Version {
  pub readonly tokens: List<Token>,
  pub readonly locks: List<Lock>,
  pub readonly edits: List<Edit>,
}
  claim @locks.size == @tokens.size
  // No edit reaches into a link or a protected word.
  claim every each in @edits { is_free(@locks, each.start, each.end) }

fn is_free(locks: [Lock], start: Size, end: Size) -> Bool {
  claim result == (start < end <= locks.size and every i in start..end { locks[i] == :free })

  start < end <= locks.size and locks[start..end].all(lock => lock == :free)
}

// `numbers` is shared by a campaign's versions, and gains each change that's first seen here.
pub fn Version.new(text: Str, finder: Finder, edit numbers: Map<Change, Size>) -> Version {
  claim every phrase in finder.protected { protection.covers(result.locks, result.tokens, phrase) }

  found = tokenize(text)
  locks = protection.find_locks(found, finder.protected)
  var edits = List<Edit>()
  for place in finder.matches(found) {
    if not is_free(locks, place.start, place.end) { continue }
    next_number = numbers.size
    change = numbers.get_or_insert(place.change, next_number)
    edits.push(Edit { change, start: place.start, end: place.end, text: place.text })
  }

  Version { tokens: found, locks, edits }
}

// Returns what's sent for each token. An edit's text goes in its first token, and leaves its others
// empty. Of two edits that overlap, only the earlier is made.
pub fn Version.wording(self, choice: [Bool]) -> List<Text> {
  claim result.size == @tokens.size

  // Links and protected words are sent exactly as they were written.
  claim every i in 0..@tokens.size {
    if @locks[i] != :free { result[i] == @tokens[i].text }
  }

  // So is everything else, unless the writer has turned on a change that covers it.
  claim every i in 0..@tokens.size {
    result[i] == @tokens[i].text
      or any each in @edits { each.is_on(choice) and each.start <= i < each.end }
  }

  apply(@chosen_edits(choice), @tokens)
}

fn Version.chosen_edits(self, choice: [Bool]) -> List<Edit> {
  @edits.filter(each => each.is_on(choice))
}

fn apply(edits: [Edit], written: [Token]) -> List<Text> {
  require every each in edits { each.start < each.end <= written.size }

  var words = written.map(token => token.text), edited_until = 0
  for each in edits {
    if each.start < edited_until { continue }
    words[each.start..each.end].fill("")
    words[each.start] = each.text
    edited_until = each.end
  }

  words
}

pub fn Version.text(self, choice: [Bool]) -> Text { @wording(choice).join("") }

pub fn Version.has(self, change: Size) -> Bool { @edits.any(each => each.change == change) }

pub fn Version.segment_count(self, choice: [Bool]) -> Int {
  claim result == counted(self, choice)

  count_segments(@chosen_edits(choice), @tokens)
}

fn count_segments(edits: [Edit], written: [Token]) -> Int {
  segments.split(apply(edits, written).join("").char_list()).parts.size
}

// This is `segment_count` for proofs. They can only add up a call that might run out of memory if
// its result is optional.
pub spec fn counted(version: Version, choice: [Bool]) -> Int {
  known_count(version.edits.filter(each => each.is_on(choice)), version.tokens) else 0
}

fn known_count(edits: [Edit], written: [Token]) -> Int? { count_segments(edits, written) }

// A version that a change doesn't occur in needn't be counted again when that's switched.
pub proof fn ignores_other_changes(version: Version, one: [Bool], other: [Bool]) {
  require every each in version.edits { each.is_on(one) == each.is_on(other) }
  claim counted(version, one) == counted(version, other)

  filter_same(version.edits, each => each.is_on(one), each => each.is_on(other))
}
