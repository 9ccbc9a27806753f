// Finds the tokens that no change may touch: those of links and of protected words.
import ./tokens { Phrase, Token }

pub type Lock = free | link | protected

// Returns a lock for each token.
pub fn find_locks(tokens: [Token], protected: [Phrase]) -> List<Lock> {
  claim result.size == tokens.size
  claim every phrase in protected { covers(result, tokens, phrase) }

  var locks = link_locks(tokens)
  for phrase in protected { lock_phrase(edit locks, tokens, phrase) }

  locks
}

// Wherever the phrase occurs, all of it is locked.
pub spec fn covers(locks: [Lock], tokens: [Token], phrase: Phrase) -> Bool {
  every at in 0..tokens.size {
    if phrase.is_at(tokens, at) {
      every i in at..at + phrase.keys.size { locks.get(i) != some(Lock.free) }
    }
  }
}

fn lock_phrase(edit locks: List<Lock>, tokens: [Token], phrase: Phrase) {
  for at in 0..tokens.size {
    if not phrase.is_at(tokens, at) { continue }
    for i in at..at + phrase.keys.size {
      if locks[i] == :free { locks[i] = :protected }
    }
  }
}

// A link is locked from one space to the next. Phones disagree about which punctuation belongs to
// a link, and this way it doesn't matter.
pub fn link_locks(tokens: [Token]) -> List<Lock> {
  claim result.size == tokens.size

  var locks = List.filled(tokens.size, Lock.free), start = 0
  for end in 0..=tokens.size {
    if end < tokens.size and tokens[end].kind != :space { continue }
    if is_link(tokens[start..end]) { locks[start..end].fill(:link) }
    start = end + 1
  }

  locks
}

// Whether a run with no spaces has "://", a domain name or an IP address in it. This errs toward
// yes, since a missed saving does less harm than a broken link.
fn is_link(run: [Token]) -> Bool {
  var inner_dots = 0
  for at in 1..run.size - 1 {
    (before, middle, after) = (run[at - 1], run[at], run[at + 1])
    if before.text == ":" and middle.text == "/" and after.text == "/" { return true }
    if before.kind != :word or middle.text != "." or after.kind != :word { continue }
    inner_dots += 1
    if inner_dots == 3 or could_end_domain(after.text) { return true }
  }

  false
}

fn could_end_domain(word: Str) -> Bool { word.char_count() >= 2 and not word[0].is_digit() }
