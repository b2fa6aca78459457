fn words_of(text: Str) -> List<Text> { Prose(text).words.map(word => word.folded) }

test "letters and digits make separate words" {
  expect words_of("On the 14th, O'Brien_left.") == ["on", "the", "14", "th", "o", "brien", "left"]
  expect words_of("王明said") == ["王", "明", "said"]
  expect words_of(" … ").is_empty()
}

test "case, accents and soft hyphens don't hide a word" {
  expect words_of("JOSÉ Jose\u{301} Jo\u{ad}se") == ["jose", "jose", "jose"]
}

test "the words and their gaps are the text as it looks, up to its last word" (text: Text) {
  rebuilt = Prose(text).words.map(word => word.gap + as_it_looks(word.text)).join("")
  expect as_it_looks(text).starts_with(rebuilt)
}
