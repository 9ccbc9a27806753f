// One neighborhood's message, and what's sent for any choice of changes. It's *reworded* by making
// all the changes that are on, and it's *sent* that way only if it then has fewer segments.
import ./changes { Change, Finder, Numbering, Policy }
import ./masks { Masks, has_masked, is_masked_at }
import ./protection { Lock }
import ./segments
import ./tokens { Token, spelled, tokenize }

part proofs/version

// Whether each of a campaign's changes is on, by the change's number. Any past the end of the list
// are off, so `[]` is the message as it was written.
pub type Choice = List<Bool>

// While change number `change` is on, `text` replaces the tokens from `start` up to `end`.
pub data Edit { change: Size, start: Size, end: Size, text: Text }

fn Edit.is_on(self, choice: [Bool]) -> Bool {
  claim result == (@change < choice.size and choice[@change])

  choice.get(@change) == true
}

pub type Version {
  pub readonly tokens: List<Token>,
  pub readonly locks: List<Lock>,
  pub readonly in_field: List<Bool>,  // Whether each token has part of a protected field's value.
  pub readonly edits: List<Edit>,
  pub readonly written: Text,
  pub readonly written_count: Int,
}
  claim @locks.size == @tokens.size and protection.are_locked_as(:field, @locks, @in_field)
  claim every token in @tokens { token.text.size > 0 }
  claim @written == spelled(@tokens) and @written_count == segments_in(@written)
  // No edit reaches into a link, a protected word or a protected field.
  claim every each in @edits { is_free(@locks, each.start, each.end) }
  claim is_in_order(@edits)

spec fn is_in_order(edits: [Edit]) -> Bool {
  every later in 0..edits.size {
    every earlier in 0..later { edits[earlier].start <= edits[later].start }
  }
}

fn is_free(locks: [Lock], start: Size, end: Size) -> Bool {
  claim result == (start < end <= locks.size and every i in start..end { locks[i] == :free })

  start < end <= locks.size and locks[start..end].all(lock => lock == :free)
}

// Whether the text as written is cut, locked and edited as the city's policy says. `changes` names
// each edit's number.
pub spec fn Version.follows(self, policy: Policy, changes: [Change]) -> Bool {
  @tokens == tokenize(@written)
    and protection.are_locks_for(@locks, @tokens, policy.protected)
    and are_approved(@edits, @tokens, policy, changes)
    and has_every_change(self, policy, changes)
}

// Whether the tokens that count as a protected field's are just those that have a masked byte.
pub spec fn Version.locks_fields(self, mask: [Bool]) -> Bool {
  every i in 0..@tokens.size { @in_field[i] == protection.touches(@tokens, i, mask) }
}

// Whether each token that has a masked byte is locked, and no other counts as spared.
pub spec fn Version.locks_spared(self, mask: [Bool]) -> Bool {
  every i in 0..@tokens.size {
    if protection.touches(@tokens, i, mask) { @locks[i] != :free } else { @locks[i] != :spared }
  }
}

// Each edit is one that the policy allows in that place, and writes what its change says.
spec fn are_approved(edits: [Edit], written: [Token], policy: Policy, changes: [Change]) -> Bool {
  every each in edits {
    each.change < changes.size
      and policy.allows(changes[each.change], written, each.start, each.end)
      and policy.writes(changes[each.change], each.text, written, each.start, each.end)
  }
}

// Only a lock keeps an approved change from being offered.
spec fn has_every_change(version: Version, policy: Policy, changes: [Change]) -> Bool {
  every change: Change {
    every start: Size {
      every end: Size {
        if policy.allows(change, version.tokens, start, end)
            and is_free(version.locks, start, end) {
          has_edit(version.edits, changes, change, start, end)
        }
      }
    }
  }
}

spec fn has_edit(edits: [Edit], changes: [Change], change: Change, start: Size, end: Size) -> Bool {
  any each in edits {
    changes.get(each.change) == change and each.start == start and each.end == end
  }
}

// `numbering` is shared by a campaign's versions, and gains each change that's first seen here.
pub fn Version.new(text: Str, masks: Masks, finder: Finder, edit numbering: Numbering) -> Version {
  claim result.written == text and result.follows(finder.policy, numbering.changes)
  claim result.locks_fields(masks.in_field) and result.locks_spared(masks.spared)
  claim (old numbering.changes).is_prefix_of(numbering.changes)

  found = tokenize(text)
  in_field = protection.touching(found, masks.in_field)
  var locks = protection.find_locks(found, finder.phrases)
  protection.add_lock(edit locks, :field, in_field)
  protection.add_lock(edit locks, :spared, protection.touching(found, masks.spared))

  var edits = List<Edit>()
  matches = finder.matches(found)
  for at, place in matches {
    invariant every each in edits { at > 0 and each.start <= matches[at - 1].start }
    invariant are_approved(edits, found, finder.policy, numbering.changes)
    invariant every seen in matches[..at] {
      if is_free(locks, seen.start, seen.end) {
        has_edit(edits, numbering.changes, seen.change, seen.start, seen.end)
      }
    }

    if not is_free(locks, place.start, place.end) { continue }
    change = numbering.number_for(place.change)
    edits.push(Edit { change, start: place.start, end: place.end, text: place.text })
  }

  Version {
    tokens: found,
    locks,
    in_field,
    edits,
    written: text,
    written_count: count_segments(text),
  }
}

// Returns what each token is reworded to. An edit's text goes in its first token, and leaves its
// others empty. Of two edits that overlap, only the earlier is made.
fn Version.rewording(self, choice: [Bool]) -> List<Text> {
  claim result.size == @tokens.size

  // Links, protected words and protected fields stay exactly as they were written.
  claim every i in 0..@tokens.size {
    if @locks[i] != :free { result[i] == @tokens[i].text }
  }

  // So does everything else, unless it's replaced by the whole text of a change that's on.
  claim every i in 0..@tokens.size {
    result[i] == @tokens[i].text or any each in @edits {
      each.is_on(choice) and each.start <= i < each.end and is_made(each, result)
    }
  }

  // Each change that's on is made, or else one that overlaps it is.
  claim every each in @edits {
    if each.is_on(choice) {
      any other in @edits {
        other.is_on(choice) and other.start <= each.start < other.end and is_made(other, result)
      }
    }
  }

  claim result == worded(@made(choice), @tokens)

  chosen = @chosen_edits(choice)
  words = apply(chosen, @tokens)
  proof only_overlaps_are_skipped(chosen)
  proof edits_are_made_whole(without_overlaps(chosen), @tokens, words)
  words
}

spec fn is_made(each: Edit, words: [Text]) -> Bool {
  words.get(each.start) == each.text and every i in each.start + 1..each.end { words.get(i) == "" }
}

// The edits that take effect.
pub spec fn Version.made(self, choice: [Bool]) -> [Edit] {
  without_overlaps(@edits.filter(each => each.is_on(choice)))
}

spec fn without_overlaps(edits: [Edit]) -> [Edit] {
  require every each in edits { each.start < each.end }
  claim every each in result { edits.has(each) }
  claim are_apart(result)

  last = edits.last() else return []
  before = without_overlaps(edits[..edits.size - 1])
  if last.start < (before.last()?.end else 0) { before } else { before + [last] }
}

spec fn are_apart(edits: [Edit]) -> Bool {
  every later in 0..edits.size {
    every earlier in 0..later { edits[earlier].end <= edits[later].start }
  }
}

spec fn worded(made: [Edit], written: [Token]) -> [Text] {
  range_list(0, written.size).map(i => word_at(i, made, written))
}

spec fn word_at(i: Int, made: [Edit], written: [Token]) -> Text {
  last = made.last() else return written.get(i)?.text else ""
  if i == last.start { return last.text }
  if last.start < i < last.end { "" } else { word_at(i, made[..made.size - 1], written) }
}

fn Version.chosen_edits(self, choice: [Bool]) -> List<Edit> {
  @edits.filter(each => each.is_on(choice))
}

fn apply(edits: [Edit], written: [Token]) -> List<Text> {
  require every each in edits { each.start < each.end <= written.size }
  claim result == worded(without_overlaps(edits), written)

  var words = written.map(token => token.text), edited_until = 0
  for at, each in edits {
    invariant edited_until == (without_overlaps(edits[..at]).last()?.end else 0)
    invariant every i in 0..written.size {
      words[i] == word_at(i, without_overlaps(edits[..at]), written)
    }

    if each.start < edited_until { continue }
    words[each.start..each.end].fill("")
    words[each.start] = each.text
    edited_until = each.end
  }

  words
}

// Whether every link and protected phrase is in `text`, each in one piece.
pub spec fn Version.keeps_locked(self, text: Str) -> Bool {
  every end in 0..=@tokens.size {
    every start in 0..end {
      if not @locks[start..end].has(:free) { text.contains(spelled(@tokens[start..end])) }
    }
  }
}

fn Version.reworded_text(self, choice: [Bool]) -> Text {
  claim result == @reworded(choice) and @keeps_locked(result)
  claim if not choice.has(true) { result == @written }

  words = @rewording(choice)

  proof unedited_is_as_written(self, choice)
  prove every end in 0..=@tokens.size {
    every start in 0..end {
      if not @locks[start..end].has(:free) { words.join("").contains(spelled(@tokens[start..end])) }
    }
  } by {
    kept_words_are_sent(words, @tokens, start, end)
  }

  words.join("")
}

pub spec fn Version.reworded(self, choice: [Bool]) -> Str {
  worded(@made(choice), @tokens).join("")
}

// The message that reaches the phones.
pub spec fn Version.sent(self, choice: [Bool]) -> Str {
  if segments_in(@reworded(choice)) < segments_in(@written) { @reworded(choice) } else { @written }
}

pub fn Version.text(self, choice: [Bool]) -> Text {
  claim result == @sent(choice)
  claim if not choice.has(true) { result == spelled(@tokens) }

  // A whole link or protected phrase reaches the phone in one piece, whichever changes are on.
  claim @keeps_locked(result)

  reworded = @reworded_text(choice)
  if count_segments(reworded) < @written_count { reworded } else { @reworded_text([]) }
}

// Returns what's sent for each token.
pub fn Version.wording(self, choice: [Bool]) -> List<Text> {
  claim result.size == @tokens.size and result.join("") == @sent(choice)
  claim every i in 0..@tokens.size {
    if @locks[i] != :free { result[i] == @tokens[i].text }
  }

  proof unedited_is_as_written(self, [])
  if @reworded_count(choice) < @written_count { @rewording(choice) } else { @rewording([]) }
}

pub fn Version.has(self, change: Size) -> Bool { @edits.any(each => each.change == change) }

// Whether a change that's on fits this version, whether or not it's made.
pub fn Version.has_any(self, choice: [Bool]) -> Bool { @edits.any(each => each.is_on(choice)) }

pub fn Version.reworded_count(self, choice: [Bool]) -> Int {
  claim result == segments_in(@reworded(choice))

  proof unedited_is_as_written(self, choice)
  if @has_any(choice) { count_segments(@reworded_text(choice)) } else { @written_count }
}

pub fn Version.segment_count(self, choice: [Bool]) -> Int {
  claim result == counted(self, choice) and result <= @written_count

  min(@reworded_count(choice), @written_count)
}

// The segments that the sent text needs.
pub spec fn counted(version: Version, choice: [Bool]) -> Int {
  opaque

  claim result >= 0

  segments_in(version.sent(choice))
}

fn count_segments(text: Str) -> Int {
  claim result == segments_in(text)

  segments.split(text.char_list()).parts.size
}

pub spec fn segments_in(text: Str) -> Int {
  claim result >= 0

  // A proof's text has no limit, but no program can hold one that's longer than this.
  if text.size > Size.max_items() { return 0 }
  segments.needed(text.chars.remaining())
}

// A version that a change doesn't occur in needn't be counted again when that's switched.
pub proof fn ignores_other_changes(version: Version, one: [Bool], other: [Bool]) {
  require every each in version.edits { each.is_on(one) == each.is_on(other) }
  claim counted(version, one) == counted(version, other)

  filter_same(version.edits, each => each.is_on(one), each => each.is_on(other))
}
