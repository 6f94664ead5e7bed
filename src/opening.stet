// Tells an analysis from other files by how it begins, even if it's unfinished or has mistakes.
import unicode

const keywords: List<Text> = ["title", "rule", "word", "default"]

// Whether a file's first word, after any blank lines and comments, is one that can begin an
// analysis. `start` is as much as has been read, and the answer is none if more is needed.
pub fn is_like_analysis(start: [u8], is_whole: Bool) -> Bool? {
  claim if is_whole { result is not none }

  text = decode_lossy(start, is_whole)
  entry = skip_comments(text.trim_prefix("\u{feff}"))
  (first, after) = unicode.split_prefix_where(entry, c => not c.is_space())
  may_go_on = not is_whole and after.is_empty()
  if may_go_on and keywords.any(keyword => keyword.starts_with(first)) { return none }
  keywords.any(keyword => keyword == first)
}

// An analysis that an editor saved in the wrong encoding can't be drawn, but has to be kept.
fn decode_lossy(bytes: [u8], is_whole: Bool) -> Text {
  match bytes {
    [0xff, 0xfe, ..] => Text.from_utf16(bytes.chunks(2).filter_map(pair => pair.le16(0)))
    [0xfe, 0xff, ..] => Text.from_utf16(bytes.chunks(2).filter_map(pair => pair.be16(0)))
    _ if is_whole => bytes.utf8_lossy()
    else => bytes.trim_partial_char().utf8_lossy()
  }
}

// Returns the text from its first word that isn't in a comment.
fn skip_comments(text: Str) -> Str {
  var rest = text
  loop {
    rest = unicode.split_prefix_where(rest, c => c.is_space()).1
    if not rest.starts_with("#") { return rest }
    rest = rest.cut('\n').1 else ""
  }
}
