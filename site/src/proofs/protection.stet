// Lemmas about the tokens that closing a gap has to spare.
part of protection

// A stretch of spared tokens is a stretch of flagged bytes.
pub proof fn spared_are_flagged(tokens: [Token], start: Int, end: Int, protected: [Phrase]) {
  require 0 <= start <= end <= tokens.size
  require every i in start..end { is_spared(tokens, i, protected) }
  claim every at in spelled(tokens[..start]).size..spelled(tokens[..end]).size {
    spared_flags(tokens, protected).get(at) == true
  }

  flagged_until(tokens, start, end, tokens.size, protected)
}

pub proof fn spared_are_locked(locks: [Lock], tokens: [Token], words: [Text], protected: [Phrase]) {
  require are_locks_for(locks, tokens, words)
  require protected.size == words.size and every at, each in words { protected[at] == Phrase(each) }
  claim every i in 0..tokens.size {
    if is_spared(tokens, i, protected) { locks[i] != :free }
  }
}

proof fn flagged_until(tokens: [Token], start: Int, end: Int, count: Int, protected: [Phrase]) {
  require 0 <= start <= end <= count <= tokens.size
  require every i in start..end { is_spared(tokens, i, protected) }
  claim every at in spelled(tokens[..start]).size..spelled(tokens[..end]).size {
    flags_until(tokens, count, protected).get(at) == true
  }

  decreases count

  if count > start {
    flagged_until(tokens, start, min(end, count - 1), count - 1, protected)
  }
}
