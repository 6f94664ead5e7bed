// Keeps `-o` from saving over an analysis, even one that's unfinished or has mistakes.
import io
import unicode
import ./analysis { Keyword }

pub table Refusal | message: Str {
  the_input       | "the sheet would overwrite the analysis"
  another         | "the sheet would overwrite an analysis"
}

// Says why a file mustn't be saved over, or returns none if it may be. `source` is the analysis
// that was read, and `input` is the file that it came from, unless that was standard input.
pub fn refusal(file: Path, input: Path?, source: Str) -> Refusal? {
  // The input may be a pipe or a device, which the next test would let through.
  if input is some(named) and io.is_same_file(named, file) { return :the_input }
  if not begins_like_analysis(file) { return none }

  // This only chooses the wording. Standard input doesn't say which file it came from, so a copy of
  // what was read is taken for the input too.
  is_copy = io.stat(file)?.size == source.size and io.read(file) == source.bytes
  if is_copy { :the_input } else { :another }
}

// This is what protects an ordinary file. It reads no more than it has to, since an old sheet can
// be huge, and never reads a pipe or a device.
pub fn begins_like_analysis(file: Path) -> Bool {
  stat = io.stat(file) else return false
  if stat.kind != :file or stat.size == 0 { return false }

  var reader = io.reader(file), wanted = 4096
  loop {
    is_whole = reader.fill(wanted) < wanted
    if is_first_word_keyword(reader.buffered(), is_whole) is some(answer) { return answer }
    wanted *= 2
  }
}

// Blank lines and comments don't count. `start` is as much of a file as has been read, and the
// answer is none if more is needed.
fn is_first_word_keyword(start: [u8], is_whole: Bool) -> Bool? {
  claim if is_whole { result is not none }

  text = decode_lossy(start, is_whole)
  entry = skip_comments(text.trim_prefix("\u{feff}"))
  (first, after) = unicode.split_prefix_where(entry, c => not c.is_space())
  may_go_on = not is_whole and after.is_empty()
  if may_go_on and Keyword.all.any(keyword => keyword.name.starts_with(first)) { return none }
  Keyword.from_name(first) is not none
}

// An analysis that an editor saved in the wrong encoding can't be drawn, but has to be kept.
fn decode_lossy(bytes: [u8], is_whole: Bool) -> Text {
  match bytes {
    [0xff, 0xfe, ..] => Text.from_utf16(bytes.chunks(2).filter_map(pair => pair.le16(0)))
    [0xfe, 0xff, ..] => Text.from_utf16(bytes.chunks(2).filter_map(pair => pair.be16(0)))
    _ if is_whole => bytes.utf8_lossy()
    else => bytes.trim_partial_char().utf8_lossy()
  }
}

// Returns the text from its first word that isn't in a comment.
fn skip_comments(text: Str) -> Str {
  var rest = text
  loop {
    rest = unicode.split_prefix_where(rest, c => c.is_space()).1
    if not rest.starts_with("#") { return rest }
    rest = rest.cut('\n').1 else ""
  }
}
