test "a file's start, wherever it's cut, gets the whole file's answer or asks for more" {
  (first, is_keyword) = each(("default", true), ("word", true), ("words", false), ("wordé", false))
  text = "\u{feff}# é\n\u{3000}{first}\u{3000}w"
  bytes = each(copy text.bytes, text.to_utf16().flat_map(unit => concat([unit.le_bytes()])))
  expect is_first_word_keyword(bytes, is_whole: false) == is_keyword
  for size in 2..bytes.size {
    expect is_first_word_keyword(bytes[..size], is_whole: false) != not is_keyword
  }
}

test "a long first line needn't be read to its end" {
  expect is_first_word_keyword("<sv", is_whole: false) == false
  expect is_first_word_keyword("title A", is_whole: false) == true
}

test "every keyword that the reader takes marks a file as an analysis" {
  expect is_first_word_keyword(each(Keyword.all).name, is_whole: true) == true
}
