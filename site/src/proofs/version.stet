// Lemmas about which edits are made, and what they leave in each token.
part of version

proof fn only_overlaps_are_skipped(edits: [Edit]) {
  require is_in_order(edits) and every each in edits { each.start < each.end }
  claim every each in edits {
    any other in without_overlaps(edits) { other.start <= each.start < other.end }
  }

  if edits.size > 0 { only_overlaps_are_skipped(edits[..edits.size - 1]) }
}

proof fn edits_are_made_whole(made: [Edit], written: [Token], words: [Text]) {
  require are_apart(made) and every each in made { each.start < each.end <= written.size }
  require words == worded(made, written)
  claim every each in made { is_made(each, words) }
  claim every i in 0..written.size {
    words[i] == written[i].text or any each in made { each.start <= i < each.end }
  }

  prove every at, each in made { is_made(each, words) } by {
    prove every i in each.start..each.end {
      word_at(i, made, written) == if i == each.start { each.text } else { "" }
    } by {
      covered_word(i, made, at, written)
    }
  }
}

proof fn covered_word(i: Int, made: [Edit], at: Int, written: [Token]) {
  require are_apart(made) and 0 <= at < made.size and made[at].start <= i < made[at].end
  claim word_at(i, made, written) == if i == made[at].start { made[at].text } else { "" }

  if at < made.size - 1 { covered_word(i, made[..made.size - 1], at, written) }
}

proof fn kept_words_are_sent(words: [Text], written: [Token], start: Int, end: Int) {
  require 0 <= start <= end <= words.size and words.size == written.size
  require every i in start..end { words[i] == written[i].text }
  claim words.join("").contains(spelled(written[start..end]))

  spec before = words[..start].flat_map(word => word.bytes)
  flat_map_same(words[start..end], word => word.bytes, written[start..end], each => each.text.bytes)
  prove words == words[..start] + words[start..end] + words[end..]
  joins_end_to_end(words)
  prove words.join("")
    == before + spelled(written[start..end]) + words[end..].flat_map(word => word.bytes)
  prove appears_at(words.join(""), spelled(written[start..end]), before.size)
}

proof fn joins_end_to_end(words: [Text]) {
  claim words.join("") == words.flat_map(word => word.bytes)

  if words.size > 0 { joins_end_to_end(words[..words.size - 1]) }
}
