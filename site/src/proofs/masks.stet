// Lemmas about cutting any text that has a mask.
part of masks

// Cutting unmasked bytes from both ends of one piece leaves every masked stretch whole.
pub proof fn cuts_keep_masked(
  text: [u8],
  mask: [Bool],
  before: [u8],
  before_mask: [Bool],
  piece: [u8],
  own: [Bool],
  after: [u8],
  after_mask: [Bool],
  start: Int,
  end: Int,
) {
  require before.size == before_mask.size and piece.size == own.size
  require 0 <= start <= end <= own.size and not own[..start].has(true) and not own[end..].has(true)
  require keeps_masked(text, mask, before + piece + after, before_mask + own + after_mask)
  claim keeps_masked(
    text,
    mask,
    before + piece[start..end] + after,
    before_mask + own[start..end] + after_mask,
  )

  cut_keeps_masked(
    text,
    mask,
    before + piece[..end],
    before_mask + own[..end],
    piece[end..],
    own[end..],
    after,
    after_mask,
  )
  cut_keeps_masked(
    text,
    mask,
    before,
    before_mask,
    piece[..start],
    own[..start],
    piece[start..end] + after,
    own[start..end] + after_mask,
  )
}

proof fn cut_keeps_masked(
  text: [u8],
  mask: [Bool],
  before: [u8],
  before_mask: [Bool],
  cut: [u8],
  cut_mask: [Bool],
  after: [u8],
  after_mask: [Bool],
) {
  require before.size == before_mask.size and cut.size == cut_mask.size and not cut_mask.has(true)
  require keeps_masked(text, mask, before + cut + after, before_mask + cut_mask + after_mask)
  claim keeps_masked(text, mask, before + after, before_mask + after_mask)

  spec whole = before + cut + after
  spec whole_mask = before_mask + cut_mask + after_mask
  prove every part: List<u8> {
    every at in 0..=whole.size {
      if is_masked_at(whole, whole_mask, part, at) {
        has_masked(before + after, before_mask + after_mask, part)
      }
    }
  } by {
    spec moved = if part.is_empty() { 0 } else if at < before.size { at } else { at - cut.size }
    prove is_masked_at(before + after, before_mask + after_mask, part, moved)
  }
}
