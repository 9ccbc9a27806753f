fn used(text: Str) -> List<Int> { split(text.char_list()).parts.map(part => part.used) }

fn letters(count: Int) -> Text { "a".repeat(count) }

expect used("") == []

test "a basic message holds 160, and each part of a longer one 153" {
  expect used(letters(160)) == [160]
  expect used(letters(161)) == [153, 8]
  expect used(letters(306)) == [153, 153]
  expect used(letters(307)) == [153, 153, 1]
}

test "one costly character makes that 70 and 67" {
  expect used("{letters(69)}ã") == [70]
  expect used("{letters(70)}ã") == [67, 4]
  expect used("ã{letters(133)}") == [67, 67]
  expect used("{letters(134)}ã") == [67, 67, 1]
}

test "an extended character takes two places, but only one in Unicode" {
  expect used("{letters(158)}€") == [160]
  expect used("{letters(159)}€") == [153, 8]
  expect used("{letters(68)}€ã") == [70]
}

test "a character of two places moves whole to the next part" {
  expect used("{letters(152)}€{letters(152)}") == [152, 153, 1]
  expect used("{letters(66)}💉{letters(66)}") == [66, 67, 1]
}

test "an accent that's typed as a separate mark is costly, and takes a place" {
  expect split("e\u{301}".char_list()).encoding == :unicode
  expect used("e\u{301}") == [2]
}
