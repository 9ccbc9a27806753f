// Finds the tokens that no change may touch: those of links, protected words and protected fields.
import ./template { repeated }
import ./tokens { Phrase, Token, spelled, tokenize }

part proofs/protection

// A token has the first lock that fits it. One that's `spared` was part of a link or a protected
// word until a gap was closed.
pub type Lock = free | link | protected | field | spared

// Returns a lock for each token. `in_field` says which are part of a protected field's value.
pub fn find_locks(
  tokens: [Token],
  protected: [Phrase],
  in_field: [Bool],
  spared: [Bool],
) -> List<Lock> {
  require in_field.size == tokens.size and spared.size == tokens.size
  claim result.size == tokens.size
  claim every phrase in protected { covers(result, tokens, phrase) }
  claim every i in 0..tokens.size { (result[i] == :link) == is_in_link(tokens, i) }

  // Nothing else is locked, since that would hide a saving.
  claim are_locked_as(:field, result, in_field) and are_locked_as(:spared, result, spared)
  claim every i in 0..tokens.size {
    if result[i] == :protected {
      any phrase in protected { is_in_phrase(tokens, i, phrase) }
    }
  }

  var locks = link_locks(tokens)
  for phrase in protected { lock_phrase(edit locks, tokens, phrase) }
  for i in 0..tokens.size {
    if in_field[i] and locks[i] == :free { locks[i] = :field }
    if spared[i] and locks[i] == :free { locks[i] = :spared }
  }

  locks
}

// Whether each flagged token is locked, and no other has this lock.
pub spec fn are_locked_as(lock: Lock, locks: [Lock], flags: [Bool]) -> Bool {
  locks.size == flags.size and every i in 0..locks.size {
    if flags[i] { locks[i] != :free } else { locks[i] != lock }
  }
}

// Returns whether each token has any of the bytes that are flagged. A change replaces whole tokens,
// so a word that's only partly from a protected field has to stay too.
pub fn touching(tokens: [Token], flags: [Bool]) -> List<Bool> {
  claim result.size == tokens.size
  claim every i in 0..tokens.size { result[i] == touches(tokens, i, flags) }

  var found = List<Bool>(), start = 0
  for i, token in tokens {
    invariant start == spelled(tokens[..i]).size and found.size == i

    end = start + token.text.size
    found.push(flags[start..end].has(true))
    start = end
  }

  found
}

pub spec fn touches(tokens: [Token], i: Int, flags: [Bool]) -> Bool {
  0 <= i < tokens.size
    and any at in spelled(tokens[..i]).size..spelled(tokens[..i + 1]).size { flags.get(at) == true }
}

// Whether just the links and the protected words are locked as such.
pub spec fn are_locks_for(locks: [Lock], tokens: [Token], protected: [Text]) -> Bool {
  locks.size == tokens.size
    and (every words in protected { covers(locks, tokens, Phrase(words)) })
    and (every i in 0..tokens.size { (locks[i] == :link) == is_in_link(tokens, i) })
    and every i in 0..tokens.size {
      if locks[i] == :protected {
        any words in protected { is_in_phrase(tokens, i, Phrase(words)) }
      }
    }
}

pub fn has_locks(tokens: [Token], protected: [Phrase]) -> Bool {
  claim result == any i in 0..tokens.size {
    is_in_link(tokens, i) or any phrase in protected { is_in_phrase(tokens, i, phrase) }
  }

  unflagged = List.filled(tokens.size, false)
  find_locks(tokens, protected, unflagged, unflagged).any(lock => lock != :free)
}

// Whether the tokens have no link and no protected word.
pub spec fn has_no_locks(tokens: [Token], protected: [Text]) -> Bool {
  every i in 0..tokens.size {
    not is_in_link(tokens, i)
      and every words in protected { not is_in_phrase(tokens, i, Phrase(words)) }
  }
}

// Wherever the phrase occurs, all of it is locked.
pub spec fn covers(locks: [Lock], tokens: [Token], phrase: Phrase) -> Bool {
  every at in 0..tokens.size {
    if phrase.is_at(tokens, at) {
      every i in at..at + phrase.keys.size { locks.get(i) != some(Lock.free) }
    }
  }
}

pub spec fn is_in_phrase(tokens: [Token], i: Int, phrase: Phrase) -> Bool {
  any at in 0..tokens.size { at <= i < at + phrase.keys.size and phrase.is_at(tokens, at) }
}

// Whether token `i` is part of a protected word, or of a link less any commas at its end.
pub spec fn is_spared(tokens: [Token], i: Int, protected: [Phrase]) -> Bool {
  (is_in_link(tokens, i) and goes_on(tokens, i))
    or any phrase in protected { is_in_phrase(tokens, i, phrase) }
}

// Whether there's more than commas from token `i` to the next space.
spec fn goes_on(tokens: [Token], i: Int) -> Bool {
  0 <= i <= tokens.size and any at in i..run_end(tokens, i) { tokens[at].text != "," }
}

// The same, for each byte.
pub spec fn spared_flags(tokens: [Token], protected: [Phrase]) -> [Bool] {
  flags_until(tokens, tokens.size, protected)
}

spec fn flags_until(tokens: [Token], end: Int, protected: [Phrase]) -> [Bool] {
  require 0 <= end <= tokens.size
  claim result.size == spelled(tokens[..end]).size

  if end == 0 { return [] }
  flags_until(tokens, end - 1, protected)
    + repeated(is_spared(tokens, end - 1, protected), tokens[end - 1].text.size)
}

// Returns whether closing a gap has to spare each byte of a filled-in text.
pub fn spared_bytes(text: Str, protected: [Phrase]) -> List<Bool> {
  claim result == spared_flags(tokenize(text), protected) and result.size == text.size

  found = tokenize(text)
  locks = spared_locks(found, protected)
  var flags = List<Bool>()
  for i, token in found { flags.grow_by(token.text.size, locks[i] != :free) }

  flags
}

fn spared_locks(tokens: [Token], protected: [Phrase]) -> List<Lock> {
  claim result.size == tokens.size
  claim every i in 0..tokens.size { (result[i] != :free) == is_spared(tokens, i, protected) }

  var locks = link_locks(tokens)
  for i, token in reverse tokens {
    invariant locks.size == tokens.size and every at in 0..tokens.size {
      locks[at]
        == if is_in_link(tokens, at) and (at < i or goes_on(tokens, at)) {
          Lock.link
        } else {
          :free
        }
    }

    if token.text == "," and locks.get(i + 1) != some(Lock.link) { locks[i] = :free }
  }

  for done, phrase in protected {
    invariant every i in 0..tokens.size {
      (locks[i] != :free) == is_spared(tokens, i, protected[..done])
    }

    lock_phrase(edit locks, tokens, phrase)
  }

  locks
}

fn lock_phrase(edit locks: List<Lock>, tokens: [Token], phrase: Phrase) {
  require locks.size == tokens.size
  claim locks.size == tokens.size
  claim every i in 0..tokens.size {
    locks[i]
      == if (old locks)[i] == :free and is_in_phrase(tokens, i, phrase) {
        Lock.protected
      } else {
        (old locks)[i]
      }
  }

  for at in 0..tokens.size {
    if not phrase.is_at(tokens, at) { continue }
    for i in at..at + phrase.keys.size {
      if locks[i] == :free { locks[i] = :protected }
    }
  }
}

// Whether token `i` is in a run of tokens, from one space to the next, that looks like a link.
pub spec fn is_in_link(tokens: [Token], i: Int) -> Bool {
  0 <= i < tokens.size
    and tokens[i].kind != :space
    and looks_like_link(tokens[run_start(tokens, i)..run_end(tokens, i)])
}

spec fn run_start(tokens: [Token], i: Int) -> Int {
  require 0 <= i <= tokens.size
  claim 0 <= result <= i
  claim result == 0 or tokens[result - 1].kind == :space
  claim every at in result..i { tokens[at].kind != :space }

  if i == 0 or tokens[i - 1].kind == :space { i } else { run_start(tokens, i - 1) }
}

spec fn run_end(tokens: [Token], i: Int) -> Int {
  require 0 <= i <= tokens.size
  claim i <= result <= tokens.size
  claim result == tokens.size or tokens[result].kind == :space
  claim every at in i..result { tokens[at].kind != :space }
  decreases tokens.size - i

  if i == tokens.size or tokens[i].kind == :space { i } else { run_end(tokens, i + 1) }
}

// It has "://", or a scheme that needs no slashes, or a dot before what could end a domain name, or
// an IP address's three dots.
spec fn looks_like_link(run: [Token]) -> Bool {
  opaque

  (any at in 1..run.size - 1 {
    run[at - 1].key == ":" and run[at].key == "/" and run[at + 1].key == "/"
  })
    or (any at in 1..run.size - 1 {
      run[at].key == ":" and run[at - 1].key is "geo" | "mailto" | "sms" | "smsto" | "tel"
    })
    or (any at in 1..run.size - 1 {
      is_inner_dot(run, at)
        and run[at + 1].text.char_count() > 1
        and run[at + 1].text[0] is not '0'..='9'
    })
    or range_list(1, run.size - 1).count(at => is_inner_dot(run, at)) >= 3
}

spec fn is_inner_dot(run: [Token], at: Int) -> Bool {
  0 < at < run.size - 1
    and run[at].key == "."
    and run[at - 1].kind == :word
    and run[at + 1].kind == :word
}

// A link is locked from one space to the next. Phones disagree about which punctuation belongs to
// a link, and this way it doesn't matter.
pub fn link_locks(tokens: [Token]) -> List<Lock> {
  claim result.size == tokens.size
  claim every i in 0..tokens.size {
    result[i] == if is_in_link(tokens, i) { Lock.link } else { :free }
  }

  var locks = List.filled(tokens.size, Lock.free), start = 0
  for end in 0..=tokens.size {
    invariant start == run_start(tokens, end)
    invariant every i in 0..tokens.size {
      locks[i] == if i < start and is_in_link(tokens, i) { Lock.link } else { :free }
    }

    if end < tokens.size and tokens[end].kind != :space { continue }
    if is_link(tokens[start..end]) { locks[start..end].fill(:link) }
    start = end + 1
  }

  locks
}

// Whether a run with no spaces has a scheme, a domain name or an IP address in it. This errs toward
// yes, since a missed saving does less harm than a broken link.
fn is_link(run: [Token]) -> Bool {
  claim result == looks_like_link(run)

  var inner_dots = 0
  for at in 1..run.size - 1 {
    (before, middle, after) = (run[at - 1], run[at], run[at + 1])
    if before.key == ":" and middle.key == "/" and after.key == "/" { return true }
    if middle.key == ":" and opens_an_app(before.key) { return true }
    if before.kind != :word or middle.key != "." or after.kind != :word { continue }
    inner_dots += 1
    if inner_dots == 3 or could_end_domain(after.text) { return true }
  }

  false
}

fn opens_an_app(scheme: Str) -> Bool { scheme is "geo" | "mailto" | "sms" | "smsto" | "tel" }

fn could_end_domain(word: Str) -> Bool { word.char_count() >= 2 and not word[0].is_digit() }
