test "a tone mark doesn't narrow a wide letter, and an arrow is as wide as in a font" {
  expect text_width("ǣǣ", 10) == text_width("ææ", 10)
  expect text_width("ḿ", 10) == text_width("m", 10)
  expect text_width("→", 10) == 10
}

// These were measured in Chromium, in Liberation Serif, with DejaVu Serif for what that lacks. They
// are the usual Latin, IPA, Greek and Cyrillic letters, punctuation and arrows that were wider
// than 0.7 em, by their widths in tenths of an em, rounded up.
const measured: List<(Int, Text)> = [
  (8, "&ADGHKNOQUVXYmw©®¼½¾ÀÁÂÃÄÅÐÑÒÓÔÕÖØÙÚÛÜÝĀĂĄĎĐĜĞĠĢĤĦĲĶŃŅŇŊŌŎŐœŨŪŬŮ"),
  (8, "ŰŲŵŶŸƁƆƉƏƓƘƝƟƣƱƲƳƴǈǌǑǓǕǗǙǛǤǦǪǬǴǸǺǾȌȎȔȖȞȠȪȬȮȰɄɊɝɮɷʘʛʠʨʪΑΗΘΚΛΝΟΠΥΦ"),
  (8, "ΧΨΩΫЂЋЍЎЏАИЙНОПУФХЦЪшщюљњḊḌḎḐḒḠḢḤḦḨḪṄṆṈṊṌṎṐṒṲṴṶṸṺẁẃẅẞỌỎỐỒỔỖỘỤỦỲỺ"),
  (9, "%MÆŒƊƯǇǼȡȵɚɶʍʦʩΜЉЊЖМЫḾṀṂẇẉẘỨỪỬỮỰ↖↗↘↙"),
  (10, "@WŴƕƜƠƢǊǋǢǣȸȹɯɰɱḿṁṃẀẂẄẆẈỚỜỞỠỢ—―…‰←→↔"),
  (11, "ʣʤʥШЩЮ"),
  (12, "ǆǳǶ"),
  (13, "ǅǲ"),
  (15, "ǄǱ"),
]

// The layout leaves a fifth of an em between two sounds.
test "no character is more than a tenth of an em wider than its estimate" {
  for (tenths, characters) in measured {
    expect characters.char_list().filter(c => text_width("{c}", 10) < tenths - 1) == []
  }
}

test "no letter is narrower with an accent than without" {
  for code in 0..0x2000 {
    c = Char.of(u32(code)) else continue
    letter = "{c}"
    if unicode.nfd(letter).char_list() is [base, _, ..] and unicode.is_letter(base) {
      expect text_width(letter, 10) >= text_width("{base}", 10)
    }
  }
}
