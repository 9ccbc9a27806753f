// Finds the tokens that no change may touch: those of links, protected words and protected fields.
//
// `in_links`, `choose_phrases` and `touching` each choose some tokens, with a Bool for each. A
// *phrase* is one of the policy's protected words, cut into tokens and ready to look for.
import ./masks { repeated }
import ./tokens { Phrase, Token, spelled, tokenize }

part proofs/protection

// Why a token can't be changed. It has the first lock that fits it.
pub type Lock =
  | free
  | link
  | protected  // It's in a protected word.
  | field      // It has part of a protected field's value.
  | spared     // It was in a link or a protected word until a gap was closed.

// Returns a lock for each token, going by the text alone. A version adds those for its masks.
pub fn find_locks(tokens: [Token], phrases: [Phrase]) -> List<Lock> {
  claim result.size == tokens.size
  claim every phrase in phrases { covers(result, tokens, phrase) }
  claim every i in 0..tokens.size { (result[i] == :link) == is_in_link(tokens, i) }

  // Nothing else is locked, since that would hide a saving.
  claim every lock in result { lock is :free | :link | :protected }
  claim every i in 0..tokens.size {
    if result[i] == :protected {
      any phrase in phrases { is_in_phrase(tokens, i, phrase) }
    }
  }

  var chosen = in_links(tokens)
  var locks = chosen.map(is_chosen => if is_chosen { Lock.link } else { :free })
  choose_phrases(edit chosen, tokens, phrases)
  add_lock(edit locks, :protected, chosen)
  locks
}

// Gives the lock to each chosen token that has none yet.
pub fn add_lock(edit locks: List<Lock>, lock: Lock, chosen: [Bool]) {
  require chosen.size == locks.size
  claim locks.size == chosen.size
  claim every i, before in old locks {
    locks[i] == if chosen[i] and before == :free { lock } else { before }
  }

  for i, is_chosen in chosen {
    if is_chosen and locks[i] == :free { locks[i] = lock }
  }
}

// Whether each chosen token is locked, and no other has this lock.
pub spec fn are_locked_as(lock: Lock, locks: [Lock], chosen: [Bool]) -> Bool {
  locks.size == chosen.size and every i in 0..locks.size {
    if chosen[i] { locks[i] != :free } else { locks[i] != lock }
  }
}

// Whether just the links and the protected words are locked as such.
pub spec fn are_locks_for(locks: [Lock], tokens: [Token], protected_words: [Text]) -> Bool {
  locks.size == tokens.size
    and (every words in protected_words { covers(locks, tokens, Phrase(words)) })
    and (every i in 0..tokens.size { (locks[i] == :link) == is_in_link(tokens, i) })
    and every i in 0..tokens.size {
      if locks[i] == :protected {
        any words in protected_words { is_in_phrase(tokens, i, Phrase(words)) }
      }
    }
}

// Wherever the phrase occurs, all of it is locked.
pub spec fn covers(locks: [Lock], tokens: [Token], phrase: Phrase) -> Bool {
  every at in 0..tokens.size {
    if phrase.is_at(tokens, at) {
      every i in at..at + phrase.keys.size { locks.get(i) != some(Lock.free) }
    }
  }
}

pub fn has_locks(tokens: [Token], phrases: [Phrase]) -> Bool {
  claim result == any i in 0..tokens.size {
    is_in_link(tokens, i) or any phrase in phrases { is_in_phrase(tokens, i, phrase) }
  }

  find_locks(tokens, phrases).any(lock => lock != :free)
}

// Whether the tokens have no link and no protected word.
pub spec fn has_no_locks(tokens: [Token], protected_words: [Text]) -> Bool {
  every i in 0..tokens.size {
    not is_in_link(tokens, i)
      and every words in protected_words { not is_in_phrase(tokens, i, Phrase(words)) }
  }
}

// Returns whether each token has any of the bytes that are masked. A change replaces whole tokens,
// so a word that's only partly from a protected field has to stay too.
pub fn touching(tokens: [Token], mask: [Bool]) -> List<Bool> {
  claim result.size == tokens.size
  claim every i in 0..tokens.size { result[i] == touches(tokens, i, mask) }

  var found = List<Bool>(), start = 0
  for i, token in tokens {
    invariant start == spelled(tokens[..i]).size and found.size == i

    end = start + token.text.size
    found.push(mask[start..end].has(true))
    start = end
  }

  found
}

pub spec fn touches(tokens: [Token], i: Int, mask: [Bool]) -> Bool {
  0 <= i < tokens.size
    and any at in spelled(tokens[..i]).size..spelled(tokens[..i + 1]).size { mask.get(at) == true }
}

// Returns the mask of a filled-in text's bytes that closing a gap has to spare.
pub fn spared_mask(text: Str, phrases: [Phrase]) -> List<Bool> {
  claim result == spared_mask_of(tokenize(text), phrases) and result.size == text.size

  found = tokenize(text)
  var chosen = in_links_less_commas(found)
  choose_phrases(edit chosen, found, phrases)
  var mask = List<Bool>()
  for i, token in found { mask.grow_by(token.text.size, chosen[i]) }

  mask
}

// As `in_links`, less any commas at a link's end.
fn in_links_less_commas(tokens: [Token]) -> List<Bool> {
  claim result.size == tokens.size
  claim every i in 0..tokens.size { result[i] == (is_in_link(tokens, i) and goes_on(tokens, i)) }

  var found = in_links(tokens)
  for i, token in reverse tokens {
    invariant found.size == tokens.size and every at in 0..tokens.size {
      found[at] == (is_in_link(tokens, at) and (at < i or goes_on(tokens, at)))
    }

    if token.text == "," and found.get(i + 1) != true { found[i] = false }
  }

  found
}

// Whether token `i` is part of a protected word, or of a link less any commas at its end.
pub spec fn is_spared(tokens: [Token], i: Int, phrases: [Phrase]) -> Bool {
  (is_in_link(tokens, i) and goes_on(tokens, i))
    or any phrase in phrases { is_in_phrase(tokens, i, phrase) }
}

// Whether there's more than commas from token `i` to the next space.
spec fn goes_on(tokens: [Token], i: Int) -> Bool {
  0 <= i <= tokens.size and any at in i..run_end(tokens, i) { tokens[at].text != "," }
}

// Whether each byte is in a token that's spared.
pub spec fn spared_mask_of(tokens: [Token], phrases: [Phrase]) -> [Bool] {
  spared_mask_until(tokens, tokens.size, phrases)
}

spec fn spared_mask_until(tokens: [Token], end: Int, phrases: [Phrase]) -> [Bool] {
  require 0 <= end <= tokens.size
  claim result.size == spelled(tokens[..end]).size

  if end == 0 { return [] }
  spared_mask_until(tokens, end - 1, phrases)
    + repeated(is_spared(tokens, end - 1, phrases), tokens[end - 1].text.size)
}

// Also chooses each token that's in an occurrence of one of the phrases.
fn choose_phrases(edit chosen: List<Bool>, tokens: [Token], phrases: [Phrase]) {
  require chosen.size == tokens.size
  claim chosen.size == tokens.size
  claim every i in 0..tokens.size {
    chosen[i] == ((old chosen)[i] or any phrase in phrases { is_in_phrase(tokens, i, phrase) })
  }

  for phrase in phrases { choose_phrase(edit chosen, tokens, phrase) }
}

fn choose_phrase(edit chosen: List<Bool>, tokens: [Token], phrase: Phrase) {
  require chosen.size == tokens.size
  claim chosen.size == tokens.size
  claim every i in 0..tokens.size {
    chosen[i] == ((old chosen)[i] or is_in_phrase(tokens, i, phrase))
  }

  for at in 0..tokens.size {
    if phrase.is_at(tokens, at) { chosen[at..at + phrase.keys.size].fill(true) }
  }
}

pub spec fn is_in_phrase(tokens: [Token], i: Int, phrase: Phrase) -> Bool {
  any at in 0..tokens.size { at <= i < at + phrase.keys.size and phrase.is_at(tokens, at) }
}

// Returns whether each token is in a link, which runs from one space to the next. Phones disagree
// about which punctuation belongs to a link, and this way it doesn't matter.
pub fn in_links(tokens: [Token]) -> List<Bool> {
  claim result.size == tokens.size
  claim every i in 0..tokens.size { result[i] == is_in_link(tokens, i) }

  var found = List.filled(tokens.size, false), start = 0
  for end in 0..=tokens.size {
    invariant start == run_start(tokens, end)
    invariant every i in 0..tokens.size { found[i] == (i < start and is_in_link(tokens, i)) }

    if end < tokens.size and tokens[end].kind != :space { continue }
    if is_link(tokens[start..end]) { found[start..end].fill(true) }
    start = end + 1
  }

  found
}

// Whether a run with no spaces has a scheme, a domain name or an IP address in it. This errs toward
// yes, since a missed saving does less harm than a broken link.
fn is_link(run: [Token]) -> Bool {
  claim result == looks_like_link(run)

  var inner_dots = 0
  for at in 1..run.size - 1 {
    (before, middle, after) = (run[at - 1], run[at], run[at + 1])
    if before.key == ":" and middle.key == "/" and after.key == "/" { return true }
    if middle.key == ":" and opens_an_app(before.key) { return true }
    if before.kind != :word or middle.key != "." or after.kind != :word { continue }
    inner_dots += 1
    if inner_dots == 3 or could_end_domain(after.text) { return true }
  }

  false
}

fn opens_an_app(scheme: Str) -> Bool { scheme is "geo" | "mailto" | "sms" | "smsto" | "tel" }

fn could_end_domain(word: Str) -> Bool { word.char_count() >= 2 and not word[0].is_digit() }

// Whether token `i` is in a run of tokens, from one space to the next, that looks like a link.
pub spec fn is_in_link(tokens: [Token], i: Int) -> Bool {
  0 <= i < tokens.size
    and tokens[i].kind != :space
    and looks_like_link(tokens[run_start(tokens, i)..run_end(tokens, i)])
}

spec fn run_start(tokens: [Token], i: Int) -> Int {
  require 0 <= i <= tokens.size
  claim 0 <= result <= i
  claim result == 0 or tokens[result - 1].kind == :space
  claim every at in result..i { tokens[at].kind != :space }

  if i == 0 or tokens[i - 1].kind == :space { i } else { run_start(tokens, i - 1) }
}

spec fn run_end(tokens: [Token], i: Int) -> Int {
  require 0 <= i <= tokens.size
  claim i <= result <= tokens.size
  claim result == tokens.size or tokens[result].kind == :space
  claim every at in i..result { tokens[at].kind != :space }
  decreases tokens.size - i

  if i == tokens.size or tokens[i].kind == :space { i } else { run_end(tokens, i + 1) }
}

// It has "://", or a scheme that needs no slashes, or a dot before what could end a domain name, or
// an IP address's three dots.
spec fn looks_like_link(run: [Token]) -> Bool {
  opaque

  (any at in 1..run.size - 1 {
    run[at - 1].key == ":" and run[at].key == "/" and run[at + 1].key == "/"
  })
    or (any at in 1..run.size - 1 {
      run[at].key == ":" and run[at - 1].key is "geo" | "mailto" | "sms" | "smsto" | "tel"
    })
    or (any at in 1..run.size - 1 {
      is_inner_dot(run, at)
        and run[at + 1].text.char_count() > 1
        and run[at + 1].text[0] is not '0'..='9'
    })
    or range_list(1, run.size - 1).count(at => is_inner_dot(run, at)) >= 3
}

spec fn is_inner_dot(run: [Token], at: Int) -> Bool {
  0 < at < run.size - 1
    and run[at].key == "."
    and run[at - 1].kind == :word
    and run[at + 1].kind == :word
}
