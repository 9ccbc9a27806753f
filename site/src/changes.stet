// The changes that a city allows, and the places in a text where they could be made.
import json { Json }
import unicode
import ./accents { Accent }
import ./protection
import ./tokens { Phrase, Token, tokenize }

pub data Abbreviation { long: Text, short: Text }
pub Abbreviation is Json

pub data Policy {
  abbreviations: List<Abbreviation> = [],
  accents: List<Accent> = [],
  protected: List<Text> = [],  // The protected words, as the writer typed them.
}

pub Policy is Json

// Returns why an abbreviation can't be approved, or none if it can.
pub fn Policy.objection_to(self, proposed: Abbreviation) -> Text? {
  if proposed.long.is_blank() or proposed.short.is_blank() { return "Fill in both forms." }
  if proposed.short.char_count() >= proposed.long.char_count() {
    return "The short form has to be shorter than the full one."
  }

  is_taken = @abbreviations.any(other => Phrase(other.long) == Phrase(proposed.long))
  if is_taken { "That already has an abbreviation. Remove it first." } else { none }
}

pub fn Policy.set_approved(edit self, accent: Accent, is_approved: Bool) {
  @accents.retain(other => other != accent)
  if is_approved { @accents.push(accent) }
}

pub table Kind | label: Str {
  abbreviation | "Abbreviation"
  accent       | "Accent removal"
}

pub Kind is Json

// Something that the writer can turn on or off for the whole campaign.
pub data Change { kind: Kind, from: Text, to: Text }
pub Change is Json

pub spec fn are_distinct(changes: [Change]) -> Bool {
  every later in 0..changes.size {
    every earlier in 0..later { changes[earlier] != changes[later] }
  }
}

// The changes that a campaign's versions have, each numbered by its place in the list.
pub type Numbering { pub readonly changes: List<Change> = [], numbers: Map<Change, Size> = Map() }
  claim every number, change in @changes { @numbers.get(change) == number }
  claim every change, number in @numbers { @changes.get(number) == change }

pub fn Numbering.new() -> Numbering {
  claim result.changes.is_empty()

  Numbering {}
}

// A change that's new gets the next number.
pub fn Numbering.number_for(edit self, change: Change) -> Size {
  claim @changes.get(result) == change
  claim (old @changes).is_prefix_of(@changes)

  if @numbers.get(change) is some(number) { return number }
  @numbers[change] = @changes.size
  @changes.push(change)
  @changes.size - 1
}

// A place where a change would put `text` instead of the tokens from `start` up to `end`.
pub data Match { change: Change, start: Size, end: Size, text: Text }

// Whether the policy allows this change, and it fits the tokens from `start` up to `end`.
pub spec fn Policy.allows(self, change: Change, tokens: [Token], start: Size, end: Size) -> Bool {
  start < end <= tokens.size and match change.kind {
    :abbreviation => @abbreviations.has(Abbreviation { long: change.from, short: change.to })
      and Phrase(change.from).is_at(tokens, start)
      and end == start + Phrase(change.from).keys.size
      and (start == 0 or tokens[start - 1].kind != :word)
      and (end == tokens.size or tokens[end].kind != :word)
    :accent => end == start + 1
      and change.from == tokens[start].text
      and accents.respell(change.from, @accents) == change.to
  }
}

// Whether `text` is what the change says that it writes in place of the tokens from `start` up to
// `end`. An abbreviation may share its period with the one that follows. It may gain capitals, but
// only if those tokens have some, and it has no link or protected word.
pub spec fn Policy.writes(
  self,
  change: Change,
  text: Str,
  tokens: [Token],
  start: Size,
  end: Size,
) -> Bool {
  short = if tokens.get(end)?.key == "." { change.to.trim_suffix(".") } else { change.to }
  match change.kind {
    :accent => text == change.to
    :abbreviation => text == short
      or (is_capitalized_from(text, short)
        and (any at, token in tokens { start <= at < end and has_capital(token.text) })
        and protection.has_no_locks(tokenize(change.to), @protected))
  }
}

spec fn is_capitalized_from(text: Str, short: Str) -> Bool {
  first = short.first_chars(1)
  text == unicode.upper(short) or text == unicode.upper(first) + short[first.size..]
}

// A policy whose phrases are ready to look for.
pub type Finder {
  pub readonly policy: Policy,
  pub readonly phrases: List<Phrase>,  // One for each of the policy's protected words.
  abbreviations: List<(Phrase, Abbreviation)>,
}
  // It has all of the policy's phrases, and no others.
  claim @phrases.size == @policy.protected.size
  claim every i, words in @policy.protected { @phrases[i] == Phrase(words) }
  claim every (phrase, each) in @abbreviations {
    @policy.abbreviations.has(each) and phrase == Phrase(each.long) and phrase.keys.size > 0
  }
  claim every each in @policy.abbreviations {
    Phrase(each.long).keys.is_empty() or any (_, kept) in @abbreviations { kept == each }
  }

pub fn Finder.new(policy: Policy) -> Finder {
  claim identical(result.policy, policy)

  var abbreviations = policy.abbreviations.map(each => (Phrase(each.long), each))
  abbreviations.retain(((phrase, _)) => not phrase.keys.is_empty())
  abbreviations.sort_by(((phrase, _)) => -phrase.keys.size)
  Finder { policy, phrases: policy.protected.map(words => Phrase(words)), abbreviations }
}

// The matches are in order of where they start. At one place, the longest abbreviation comes first
// and an accent removal last.
pub fn Finder.matches(self, tokens: [Token]) -> List<Match> {
  claim every i in 1..result.size { result[i - 1].start <= result[i].start }

  // Only what's approved is found, and all of it.
  claim every place in result {
    @policy.allows(place.change, tokens, place.start, place.end)
      and @policy.writes(place.change, place.text, tokens, place.start, place.end)
  }

  claim @policy.are_all_in(result, tokens, tokens.size)

  var found = List<Match>()
  for start, token in tokens {
    invariant @policy.are_all_in(found, tokens, start)

    for tried, (phrase, abbreviation) in @abbreviations {
      invariant every (words, each) in @abbreviations[..tried] {
        if words.is_at(tokens, start) and not touches_word(tokens, start, start + words.keys.size) {
          is_found(
            found,
            Change { kind: :abbreviation, from: each.long, to: each.short },
            start,
            start + words.keys.size,
          )
        }
      }

      end = start + phrase.keys.size
      if not phrase.is_at(tokens, start) or touches_word(tokens, start, end) { continue }
      change = Change { kind: :abbreviation, from: abbreviation.long, to: abbreviation.short }
      found.push(Match { change, start, end, text: @fitted(abbreviation, tokens, start, end) })
    }

    if accents.respell(token.text, @policy.accents) is some(text) {
      change = Change { kind: :accent, from: token.text, to: text }
      found.push(Match { change, start, end: start + 1, text })
    }
  }

  found
}

// Whether `found` has every change that's allowed in a place that starts before `until`.
pub spec fn Policy.are_all_in(self, found: [Match], tokens: [Token], until: Int) -> Bool {
  every change: Change {
    every start: Size {
      every end: Size {
        if start < until and @allows(change, tokens, start, end) {
          is_found(found, change, start, end)
        }
      }
    }
  }
}

spec fn is_found(found: [Match], change: Change, start: Int, end: Int) -> Bool {
  any place in found {
    place.change == change and place.start == start and place.end == end
  }
}

// Replacing the "c/" of "c/RG" would run two words together.
fn touches_word(tokens: [Token], start: Size, end: Int) -> Bool {
  (start > 0 and tokens[start - 1].kind == :word)
    or (end < tokens.size and tokens[end].kind == :word)
}

// Returns the short form with the capitals that the writer added, and with no period of its own if
// one follows. Capitals could break a link or a protected word, so a form with one gains none.
fn Finder.fitted(self, abbreviation: Abbreviation, tokens: [Token], start: Size, end: Int) -> Text {
  ends_sentence = end < tokens.size and tokens[end].key == "."
  short = if ends_sentence { abbreviation.short.trim_suffix(".") } else { abbreviation.short[..] }
  written = tokens[start..end].map(token => token.text).join("")
  if written == abbreviation.long
      or not tokens[start..end].any(token => has_capital(token.text))
      or protection.has_locks(tokenize(abbreviation.short), @phrases) {
    return short
  }

  if written == unicode.upper(written) { return unicode.upper(short) }
  if starts_with_capital(abbreviation.long) or not starts_with_capital(written) { return short }
  first = short.first_chars(1)
  unicode.upper(first) + short[first.size..]
}

fn starts_with_capital(text: Str) -> Bool { text.first_chars(1).char_list().any(unicode.is_upper) }

fn has_capital(text: Str) -> Bool { text.char_list().any(unicode.is_upper) }
