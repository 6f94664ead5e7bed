// An SVG is drawn in whatever font its viewer has, so widths are estimates. They err on the wide
// side of the common serif fonts.
import unicode

pub fn text_width(text: Str, font_size: Int) -> Int {
  var tenths = 0
  for c in text.chars { tenths += tenths_of_em(c) }
  (tenths * font_size).ceil_div(10)
}

fn tenths_of_em(c: Char) -> Int {
  columns = unicode.char_width(c)
  if columns != 1 { return 5 * columns }
  match c {
    ' ' | '.' | ',' | '-' | 'f' | 'i' | 'j' | 'l' | 'r' | 't' => 4
    'M' | 'W' | 'm' | 'w' | '%' | '@' | 'æ' | 'œ' | 'ɯ' | 'ɰ' | 'ɱ' | 'ʍ' | 'ʣ'..='ʨ' => 10
    else => if unicode.is_upper(c) { 8 } else { 6 }
  }
}

test "an accent takes no room, and a Chinese character a whole em" {
  expect text_width("ɛ\u{301}", 10) == text_width("ɛ", 10)
  expect text_width("媽", 10) == 10
}
