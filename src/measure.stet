// An SVG is drawn in whatever font its viewer has, so widths are estimates. They mostly err on the
// wide side, and measure.tests compares them with a common serif font.
import unicode

const wide = "MWmw%@&©®æÆœƕƜƠƢƣƴȡȵȸȹɚɝɮɯɰɱɶɷʍʘʛʠʩʪỚỜỞỠỢШЩЮшщюљњ—―‰"

pub fn text_width(text: Str, font_size: Int) -> Int {
  var tenths = 0
  for c in text.chars { tenths += tenths_of_em(c) }
  (tenths * font_size).ceil_div(10)
}

// An accented letter or a ligature is at least as wide as what it's made of.
fn tenths_of_em(c: Char) -> Int {
  if Int(c) < 128 { return own_tenths(c) }
  max(own_tenths(c), unicode.nfkd("{c}").char_list().sum(own_tenths))
}

fn own_tenths(c: Char) -> Int {
  columns = unicode.char_width(c)
  if columns != 1 { return 5 * columns }
  match c {
    ' ' | '.' | ',' | '-' | 'f' | 'i' | 'j' | 'l' | 'r' | 't' => 4
    'ʣ'..='ʨ' | '←'..='↙' => 10
    'Ƕ' => 12
    _ if wide.chars.has(c) => 10
    else => if unicode.is_upper(c) { 8 } else { 6 }
  }
}

test "an accent takes no room, and a Chinese character a whole em" {
  expect text_width("ɛ\u{301}", 10) == text_width("ɛ", 10)
  expect text_width("媽", 10) == 10
}
