// A *mask* has a Bool for each byte of a text, which is true where that byte must stay unchanged.

part proofs/masks

// A closed-up text's two masks. They say what can't be told from reading that text.
pub data Masks {
  in_field: [Bool],  // The bytes of protected fields' values.
  spared: [Bool],    // The bytes that were in a link or a protected word before a gap was closed.
}

pub spec fn repeated(is_masked: Bool, count: Int) -> [Bool] {
  require count >= 0
  claim result.size == count and every each in result { each == is_masked }

  range_list(0, count).map(_ => is_masked)
}

// Whether each stretch that's masked in `text` is in `kept` too, in one piece and still masked.
pub spec fn keeps_masked(text: [u8], mask: [Bool], kept: [u8], kept_mask: [Bool]) -> Bool {
  every part: List<u8> {
    if has_masked(text, mask, part) { has_masked(kept, kept_mask, part) }
  }
}

pub spec fn has_masked(text: [u8], mask: [Bool], part: [u8]) -> Bool {
  any at in 0..=text.size { is_masked_at(text, mask, part, at) }
}

pub spec fn is_masked_at(text: [u8], mask: [Bool], part: [u8], at: Int) -> Bool {
  0 <= at <= text.size - part.size
    and text[at..at + part.size] == part
    and every i in at..at + part.size { mask.get(i) == true }
}
