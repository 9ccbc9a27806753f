// Lemmas about a version's edits: which are made, and what they leave in each token.
part of version

proof fn only_overlaps_are_skipped(edits: [Edit]) {
  require is_in_order(edits) and every each in edits { each.start < each.end }
  claim every each in edits {
    any other in without_overlaps(edits) { other.start <= each.start < other.end }
  }

  if edits.size > 0 { only_overlaps_are_skipped(edits[..edits.size - 1]) }
}

proof fn edits_are_made_whole(made: [Edit], written: [Token], words: [Text]) {
  require are_apart(made) and every each in made { each.start < each.end <= written.size }
  require words == worded(made, written)
  claim every each in made { is_made(each, words) }
  claim every i in 0..written.size {
    words[i] == written[i].text or any each in made { each.start <= i < each.end }
  }
}

proof fn kept_words_are_sent(words: [Text], written: [Token], start: Int, end: Int) {
  require 0 <= start <= end <= words.size and words.size == written.size
  require every i in start..end { words[i] == written[i].text }
  claim words.join("").contains(spelled(written[start..end]))

  spec before = words[..start].flat_map(word => word.bytes)
  flat_map_same(words[start..end], word => word.bytes, written[start..end], each => each.text.bytes)
  joins_end_to_end(words)
  prove words.join("")
    == before + spelled(written[start..end]) + words[end..].flat_map(word => word.bytes)
}

// With none of its edits on, each word is its token's.
proof fn unedited_is_as_written(version: Version, choice: [Bool]) {
  claim version.has_any(choice) or version.reworded(choice) == version.written

  if version.has_any(choice) { return }
  spec words = worded(version.made(choice), version.tokens)
  joins_end_to_end(words)
  flat_map_same(words, word => word.bytes, version.tokens, each => each.text.bytes)
}

proof fn joins_end_to_end(words: [Text]) {
  claim words.join("") == words.flat_map(word => word.bytes)

  if words.size > 0 { joins_end_to_end(words[..words.size - 1]) }
}

// Later versions add to the list of changes, and that leaves this one's numbers as they were.
pub proof fn keeps_its_numbers(
  version: Version,
  policy: Policy,
  changes: [Change],
  later: [Change],
) {
  require version.follows(policy, changes) and changes.is_prefix_of(later)
  claim version.follows(policy, later)
}

// A stretch of masked bytes lies in tokens that are all locked, so it's sent whole.
pub proof fn masked_bytes_are_kept(version: Version, mask: [Bool], from: Int, to: Int, sent: Str) {
  require (version.locks_fields(mask) or version.locks_spared(mask)) and version.keeps_locked(sent)
  require 0 <= from <= to <= version.written.size and every at in from..to { mask.get(at) == true }
  claim sent.contains(version.written.bytes[from..to])

  if from == to { return }
  spec written = version.tokens
  spec first = token_at(written, from)
  spec last = token_at(written, to - 1)
  prove every i in first..=last { version.locks[i] != :free } by {
    offsets_rise(written, i, last)
    spec at = max(from, offset(written, i))
    prove offset(written, i) <= at < offset(written, i + 1) and mask.get(at) == true
  }

  spec run = spelled(written[first..last + 1])

  // Locked tokens are sent in one piece, and the bytes are part of that piece.
  prove sent.contains(run)
  spec skipped = offset(written, first)
  contains_parts(sent, run, from - skipped, to - skipped)
}

pub proof fn masked_part_is_kept(version: Version, mask: [Bool], part: [u8], sent: Str) {
  require version.locks_spared(mask) and version.keeps_locked(sent)
  require has_masked(version.written, mask, part)
  claim sent.contains(part)

  prove every at in 0..=version.written.size {
    if is_masked_at(version.written, mask, part, at) { sent.contains(part) }
  } by {
    masked_bytes_are_kept(version, mask, at, at + part.size, sent)
  }
}

spec fn offset(written: [Token], i: Int) -> Int {
  require 0 <= i <= written.size

  spelled(written[..i]).size
}

proof fn offsets_rise(written: [Token], one: Int, other: Int) {
  require 0 <= one <= written.size and 0 <= other <= written.size
  claim if one <= other { offset(written, one) <= offset(written, other) }
}

// The token that has this byte.
spec fn token_at(written: [Token], at: Int) -> Int {
  require 0 <= at < spelled(written).size
  claim 0 <= result < written.size and offset(written, result) <= at < offset(written, result + 1)

  earlier = written[..written.size - 1]
  if at < spelled(earlier).size { token_at(earlier, at) } else { written.size - 1 }
}

proof fn contains_parts(text: [u8], run: [u8], from: Int, to: Int) {
  require text.contains(run) and 0 <= from <= to <= run.size
  claim text.contains(run[from..to])
}
