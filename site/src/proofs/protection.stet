// Lemmas about the tokens that closing a gap has to spare.
part of protection

// A stretch of spared tokens is a stretch of masked bytes.
pub proof fn spared_are_masked(tokens: [Token], start: Int, end: Int, phrases: [Phrase]) {
  require 0 <= start <= end <= tokens.size
  require every i in start..end { is_spared(tokens, i, phrases) }
  claim every at in spelled(tokens[..start]).size..spelled(tokens[..end]).size {
    spared_mask_of(tokens, phrases).get(at) == true
  }

  masked_until(tokens, start, end, tokens.size, phrases)
}

pub proof fn spared_are_locked(
  locks: [Lock],
  tokens: [Token],
  protected_words: [Text],
  phrases: [Phrase],
) {
  require are_locks_for(locks, tokens, protected_words)
  require phrases.size == protected_words.size
    and every at, words in protected_words { phrases[at] == Phrase(words) }
  claim every i in 0..tokens.size {
    if is_spared(tokens, i, phrases) { locks[i] != :free }
  }
}

proof fn masked_until(tokens: [Token], start: Int, end: Int, count: Int, phrases: [Phrase]) {
  require 0 <= start <= end <= count <= tokens.size
  require every i in start..end { is_spared(tokens, i, phrases) }
  claim every at in spelled(tokens[..start]).size..spelled(tokens[..end]).size {
    spared_mask_until(tokens, count, phrases).get(at) == true
  }

  decreases count

  if count > start {
    masked_until(tokens, start, min(end, count - 1), count - 1, phrases)
  }
}
