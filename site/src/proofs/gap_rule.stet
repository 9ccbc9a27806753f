// What the rule for closing a gap promises. Each promise is followed by the lemmas that it needs.
part of gap_rule

// Nothing that carries meaning is lost. A field or a stray placeholder stays whole, and typed words
// lose only spaces, commas and dashes from their ends, and never a line break.
pub proof fn only_separators_are_dropped(
  closed: [Piece],
  pieces: [Piece],
  place: Neighborhood,
  spared: [Bool],
  at: Int,
) {
  require is_closed_up(closed, pieces, place, spared) and 0 <= at < pieces.size

  spec typed = chars_in(pieces[at], place)
  spec kept = chars_in(closed[at], place)
  claim pieces[at] is :words(_) or closed[at] == pieces[at]
  claim any start in 0..=typed.size - kept.size {
    kept == typed[start..start + kept.size] and every i, char in typed {
      start <= i < start + kept.size
        or ((char.is_space() or char is ',' | '-' | '–' | '—') and char is not '\n' | '\r')
    }
  }

  prove is_closed_at(closed, pieces, at, place, mask_of_piece(pieces, at, place, spared))
}

// Two words never run together. Wherever a letter or a digit follows something else on its line,
// the same character came straight before it when the gaps were open.
pub proof fn words_stay_apart(
  closed: [Piece],
  pieces: [Piece],
  place: Neighborhood,
  spared: [Bool],
  at: Int,
) {
  require is_closed_up(closed, pieces, place, spared)
  require is_word_at(closed, at, place) and not starts_line(closed, at, place)
  claim first_char(closed[at..], place) == first_char(pieces[at..], place)
  claim last_char(closed[..at], place) == last_char(pieces[..at], place)

  word_was_there(closed, pieces, place, spared, at)
  neighbor_was_there(closed, pieces, place, spared, at)
}

proof fn word_was_there(
  closed: [Piece],
  pieces: [Piece],
  place: Neighborhood,
  spared: [Bool],
  at: Int,
) {
  require is_closed_up(closed, pieces, place, spared)
  require is_word_at(closed, at, place) and not starts_line(closed, at, place)
  claim first_char(closed[at..], place) == first_char(pieces[at..], place)
  decreases pieces.size - at

  if chars_in(closed[at], place).is_empty() {
    word_was_there(closed, pieces, place, spared, at + 1)
  }
}

proof fn neighbor_was_there(
  closed: [Piece],
  pieces: [Piece],
  place: Neighborhood,
  spared: [Bool],
  at: Int,
) {
  require is_closed_up(closed, pieces, place, spared)
  require is_word_at(pieces, at, place) and not starts_line(closed, at, place)
  claim last_char(closed[..at], place) == last_char(pieces[..at], place)
  decreases at

  if chars_in(closed[at - 1], place).is_empty() {
    neighbor_was_there(closed, pieces, place, spared, at - 1)
  }
}

// Nothing but closers is joined to a link or a word. A space is dropped only if just closers follow
// in the filled-in text, and that's still all that follows once the later gaps are closed too.
pub proof fn only_closers_are_joined(
  closed: [Piece],
  pieces: [Piece],
  place: Neighborhood,
  spared: [Bool],
  at: Int,
) {
  require is_closed_up(closed, pieces, place, spared) and 0 <= at <= pieces.size
  require only_closers(pieces[at..], place) and not starts_line(closed, at, place)
  claim only_closers(closed[at..], place)
  decreases pieces.size - at

  if at == pieces.size { return }
  prove is_closed_at(closed, pieces, at, place, mask_of_piece(pieces, at, place, spared))
  spec kept = chars_in(closed[at], place)
  if kept.all(is_closer) {
    only_closers_are_joined(closed, pieces, place, spared, at + 1)
  }
}

// Links and protected words are still in one piece, and masked, once the gaps are closed up.
pub proof fn spared_are_carried(
  closed: ClosedUp,
  pieces: [Piece],
  place: Neighborhood,
  phrases: [Phrase],
  found: [Token],
  start: Int,
  end: Int,
) {
  require spelled(found) == joined(pieces, place)
  require carries_over(closed, pieces, place, protection.spared_mask_of(found, phrases))
  require 0 <= start <= end <= found.size and spelled(found).size <= Size.max_items()
  require every i in start..end { protection.is_spared(found, i, phrases) }
  claim has_masked(joined(closed.pieces, place), closed.spared, spelled(found[start..end]))

  protection.spared_are_masked(found, start, end, phrases)
  prove is_masked_at(
    spelled(found),
    protection.spared_mask_of(found, phrases),
    spelled(found[start..end]),
    spelled(found[..start]).size,
  )
}

// Cutting piece `at` down to the bytes from `start` up to `end` loses nothing that's spared.
pub proof fn cut_carries_over(
  at: Int,
  closed: ClosedUp,
  pieces: [Piece],
  place: Neighborhood,
  spared: [Bool],
  start: Int,
  end: Int,
) {
  require 0 <= at < pieces.size and spared.size == joined(pieces, place).size
  require carries_until(at, closed, pieces, place, spared)

  spec whole = joined(pieces, place)
  spec before = joined(closed.pieces, place)
  spec text = joined(pieces[at..at + 1], place)
  spec own = mask_of_piece(pieces, at, place, spared)
  spec after = joined(pieces[at + 1..], place)
  spec after_mask = spared[joined(pieces[..at + 1], place).size..]

  require 0 <= start <= end <= own.size and not own[..start].has(true) and not own[end..].has(true)

  claim keeps_masked(
    whole,
    spared,
    before + text[start..end] + after,
    closed.spared + own[start..end] + after_mask,
  )

  masks.cuts_keep_masked(
    whole, spared, before, closed.spared, text, own, after, after_mask, start, end,
  )
}

// Messages that are alike close up to the same text, with the same parts of it protected.
pub proof fn alike_are_written_alike(
  one: [Piece],
  other: [Piece],
  place: Neighborhood,
  phrases: [Phrase],
) {
  require are_alike(one, other, place)
  claim are_written_alike(one, other, place, phrases)

  fill_alike(one, other, place)
  (closed, twin) = (gaps.close_up(one, place, phrases), gaps.close_up(other, place, phrases))
  if has_gap(one, place) {
    spec spared = spared_mask_in(one, place, phrases)
    stay_alike(one, other, closed.pieces, twin.pieces, place, spared, one.size)
    fill_alike(closed.pieces, twin.pieces, place)
  }
}

proof fn stay_alike(
  one: [Piece],
  other: [Piece],
  closed: [Piece],
  other_closed: [Piece],
  place: Neighborhood,
  spared: [Bool],
  count: Int,
) {
  require are_alike(one, other, place) and 0 <= count <= one.size
  require is_closed_up(closed, one, place, spared)
    and is_closed_up(other_closed, other, place, spared)
  claim are_alike(closed[..count], other_closed[..count], place)
  decreases count

  if count == 0 { return }
  spec at = count - 1
  stay_alike(one, other, closed, other_closed, place, spared, at)
  end_alike(closed[..at], other_closed[..at], place)
  start_alike(one[at + 1..], other[at + 1..], place)
  fill_alike(one[..at], other[..at], place)
  fill_alike(one[..count], other[..count], place)
  if at > 0 { start_alike(one[at - 1..], other[at - 1..], place) }
  if closed[at] is :words(text) and other_closed[at] is :words(twin) {
    cuts.same_chars_are_same_text(text, twin)
  }
}

proof fn start_alike(one: [Piece], other: [Piece], place: Neighborhood) {
  require are_alike(one, other, place)
  claim first_char(one, place) == first_char(other, place)
  claim only_closers(one, place) == only_closers(other, place)

  if one.size > 0 { start_alike(one[1..], other[1..], place) }
}

proof fn end_alike(one: [Piece], other: [Piece], place: Neighborhood) {
  require are_alike(one, other, place)
  claim last_char(one, place) == last_char(other, place)

  if one.size > 0 { end_alike(one[..one.size - 1], other[..one.size - 1], place) }
}

proof fn fill_alike(one: [Piece], other: [Piece], place: Neighborhood) {
  require are_alike(one, other, place)
  claim template.joined(one, place) == template.joined(other, place)
  claim template.field_mask_of(one, place) == template.field_mask_of(other, place)

  if one.size > 0 {
    fill_alike(one[..one.size - 1], other[..one.size - 1], place)
  }
}
