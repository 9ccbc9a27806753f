// Lemmas about a version's edits: which are made, and what they leave in each token.
part of version

proof fn only_overlaps_are_skipped(edits: [Edit]) {
  require is_in_order(edits) and every each in edits { each.start < each.end }
  claim every each in edits {
    any other in without_overlaps(edits) { other.start <= each.start < other.end }
  }

  if edits.size > 0 { only_overlaps_are_skipped(edits[..edits.size - 1]) }
}

proof fn edits_are_made_whole(made: [Edit], written: [Token], words: [Text]) {
  require are_apart(made) and every each in made { each.start < each.end <= written.size }
  require words == worded(made, written)
  claim every each in made { is_made(each, words) }
  claim every i in 0..written.size {
    words[i] == written[i].text or any each in made { each.start <= i < each.end }
  }
}

proof fn kept_words_are_sent(words: [Text], written: [Token], start: Int, end: Int) {
  require 0 <= start <= end <= words.size and words.size == written.size
  require every i in start..end { words[i] == written[i].text }
  claim words.join("").contains(spelled(written[start..end]))

  spec before = words[..start].flat_map(word => word.bytes)
  flat_map_same(words[start..end], word => word.bytes, written[start..end], each => each.text.bytes)
  joins_end_to_end(words)
  prove words.join("")
    == before + spelled(written[start..end]) + words[end..].flat_map(word => word.bytes)
}

// With none of its edits on, each word is its token's.
proof fn unedited_is_as_written(version: Version, choice: [Bool]) {
  claim version.has_any(choice) or version.reworded(choice) == version.written

  if version.has_any(choice) { return }
  spec words = worded(version.made(choice), version.tokens)
  joins_end_to_end(words)
  flat_map_same(words, word => word.bytes, version.tokens, each => each.text.bytes)
}

proof fn joins_end_to_end(words: [Text]) {
  claim words.join("") == words.flat_map(word => word.bytes)

  if words.size > 0 { joins_end_to_end(words[..words.size - 1]) }
}

// Later versions add to the list of changes, and that leaves this one's numbers as they were.
pub proof fn keeps_its_numbers(
  version: Version,
  text: [u8],
  policy: Policy,
  changes: [Change],
  later: [Change],
) {
  require version.is_of(text, policy, changes) and changes.is_prefix_of(later)
  claim version.is_of(text, policy, later)
}
