test "a name is trimmed in any script, and is otherwise as it was typed" {
  expect tidy_name("  <b>Зоя & 星  ") == "<b>Зоя & 星"
  expect tidy_name("\u{3000}نور  Ali\u{a0}") == "نور  Ali"
}

test "a name has up to 20 characters, however many bytes each one takes" {
  letter = each("a", "星", "e\u{301}", "कि", "👩\u{200d}🚀")
  expect tidy_name("  {letter.repeat(20)}  ") == letter.repeat(20)
  expect tidy_name(letter.repeat(21)) == letter.repeat(20)
  expect tidy_name("{letter.repeat(19)} {letter}") == letter.repeat(19)
}

test "a name has no control characters, and one that can't be seen is blank" {
  expect tidy_name("Co\nm\u{2069}\u{202e}et") == "Comet"
  expect tidy_name(each("", " \t ", "\u{200b} \u{3164}")) == ""
}

const awkward = [
  "a",
  " ",
  "\n",
  "\u{301}",
  "\u{200d}",
  "\u{feff}",
  "\u{600}",
  "🚀",
  "🇫",
  "abcdefgh",
]

// A link whose name isn't tidy is called damaged, so this keeps real links from being refused.
test "tidying a name twice changes nothing more" (typed: Text, picks: List<u8>) {
  for text in [typed, picks.map(pick => awkward[pick % awkward.size]).join("")] {
    expect tidy_name(tidy_name(text)) == tidy_name(text)
  }
}
