// The changes that a city allows, and the places in a text where they could be made.
import json { Json }
import unicode
import ./accents { Accent }
import ./tokens { Phrase, Token }

pub data Abbreviation { long: Text, short: Text }
pub Abbreviation is Json

pub data Policy {
  abbreviations: List<Abbreviation> = [],
  accents: List<Accent> = [],
  protected: List<Text> = [],
}

pub Policy is Json

// Returns why an abbreviation can't be approved, or none if it can.
pub fn Policy.objection_to(self, proposed: Abbreviation) -> Text? {
  if proposed.long.is_blank() or proposed.short.is_blank() { return "Fill in both forms." }
  if proposed.short.char_count() >= proposed.long.char_count() {
    return "The short form has to be shorter than the full one."
  }

  is_taken = @abbreviations.any(other => Phrase(other.long) == Phrase(proposed.long))
  if is_taken { "That already has an abbreviation. Remove it first." } else { none }
}

pub fn Policy.set_approved(edit self, accent: Accent, is_approved: Bool) {
  @accents.retain(other => other != accent)
  if is_approved { @accents.push(accent) }
}

pub table Kind | label: Str {
  abbreviation | "Abbreviation"
  accent       | "Accent removal"
}

pub Kind is Json

// Something that the writer can turn on or off for the whole campaign.
pub data Change { kind: Kind, from: Text, to: Text }
pub Change is Json

// A place where a change would put `text` instead of the tokens from `start` up to `end`.
pub data Match { change: Change, start: Size, end: Size, text: Text }

// A policy whose phrases are ready to look for.
pub type Finder {
  pub readonly protected: List<Phrase>,
  abbreviations: List<(Phrase, Abbreviation)>,
  accents: List<Accent>,
}

pub fn Finder.new(policy: Policy) -> Finder {
  var abbreviations = policy.abbreviations.map(each => (Phrase(each.long), each))
  abbreviations.retain(((phrase, _)) => not phrase.keys.is_empty())
  abbreviations.sort_by(((phrase, _)) => -phrase.keys.size)
  Finder {
    protected: policy.protected.map(words => Phrase(words)),
    abbreviations,
    accents: policy.accents,
  }
}

// The matches are in order of where they start. At one place, the longest abbreviation comes first
// and an accent removal last.
pub fn Finder.matches(self, tokens: [Token]) -> List<Match> {
  var found = List<Match>()
  for start, token in tokens {
    for (phrase, abbreviation) in @abbreviations {
      end = start + phrase.keys.size
      if not phrase.is_at(tokens, start) or touches_word(tokens, start, end) { continue }
      change = Change { kind: :abbreviation, from: abbreviation.long, to: abbreviation.short }
      found.push(Match { change, start, end, text: fitted(abbreviation, tokens, start, end) })
    }

    if accents.respell(token.text, @accents) is some(text) {
      change = Change { kind: :accent, from: token.text, to: text }
      found.push(Match { change, start, end: start + 1, text })
    }
  }

  found
}

// Replacing the "c/" of "c/RG" would run two words together.
fn touches_word(tokens: [Token], start: Size, end: Int) -> Bool {
  (start > 0 and tokens[start - 1].kind == :word)
    or (end < tokens.size and tokens[end].kind == :word)
}

// Returns the short form with the capitals that the writer added, and with no period of its own if
// one follows.
fn fitted(abbreviation: Abbreviation, tokens: [Token], start: Size, end: Int) -> Text {
  ends_sentence = end < tokens.size and tokens[end].text == "."
  short = if ends_sentence { abbreviation.short.trim_suffix(".") } else { abbreviation.short[..] }
  written = tokens[start..end].map(token => token.text).join("")
  if written == abbreviation.long { return short }
  if written == unicode.upper(written) { return unicode.upper(short) }
  if starts_with_capital(abbreviation.long) or not starts_with_capital(written) { return short }
  first = short.first_chars(1)
  unicode.upper(first) + short[first.size..]
}

fn starts_with_capital(text: Str) -> Bool { text.first_chars(1).char_list().any(unicode.is_upper) }
