# Reviews

## 2027-01-09, at 5878ac1
No bug found.

### What was tried
- 6,000 random analyses of ten words each, with every kind of rule, chains, `within`, `of` and the
  default, against a new model written for this review. `--text` agreed, and so did the tones, lines
  and marks read back from about 314,000 panels of SVG.
- Odd text: control characters, markup, odd spaces, numbers as labels, huge counts, and rules that
  are nearly right. Every sheet was well-formed XML. One example cut short at each byte, and 6,000
  garbled ones, gave no panic.
- Files: `-o` through symbolic and hard links, six saves at once, a full disk, a closed output, the
  same word twice, and the program piped into itself.
- Size: a word of 16,000 syllables in 8,000 domains with a default, 10,000 words, 4,000 rules, and a
  chain of 1,000 neighbors. None took over 4 seconds.
- Two sheets were looked at in Chromium. It had no fonts for Burmese, Tamil, Thai or Chinese, so the
  fit of those labels is still untried.

### For the owner to decide
Each of these could hurt a user, and exits with 0 and no warning. The likeliest to hurt come first.
The words have four syllables, and the answers are those of `--text`.

1. **The default skips syllables between two links of one tone.** `tones H:1` with
   `link last linked H to final syllable` and `default L` gives `H:1,4`. Two syllables stay toneless,
   and the Default panel says "does not apply". This is the open question in NOTES.md, but one
   ordinary rule leads to it, with no gap in the input. Should it get a warning?
2. **A comment at the end of a line becomes tones or sounds.** `tones H # verb root` with
   `link tones to toneless syllables` gives `H:1 #:2 verb:3 root:4`. On a `sounds` line, a dot in
   the comment adds a syllable. NOTES.md says that such a `#` is ordinary text. Should a `#` that
   stands alone get a warning?
3. **`-o` can save over a file that was piped in with anything else.**
   `cat rules.tiers words.tiers | tiers -o words.tiers` replaces the words with the sheet. So does
   `(read first; tiers -o a.tiers) < a.tiers`, where the first line is a comment. NOTES.md says that
   a piped or redirected analysis is never saved over, but that holds only if the file is exactly
   what was read. Should `-o` refuse any file that looks like an analysis, or the rule say less?
4. **`link last H` means the last floating H.** README.md's
   `Attraction: link last H to penultimate syllable` does nothing to `tones H:1`. On `tones H H:4`
   it links the first H, and gives `H:3 H:4`. README.md does say that only floating tones link, but
   not that this is settled before `last`. Is that what the example should teach?
5. **A slip on a `tones` line can read as floating tones.** `H:1 - 3` is H on syllable 1 and two
   floating tones, `-` and `3`. `H：1`, with a full-width colon, is one floating tone.
6. **A lone CR can hide a line.** It counts as a space, as NOTES.md says. So a rule is dropped if a
   lone CR parts it from a comment, and `default L` after `tones H:1` and a CR is two floating tones.
7. **A cross can touch lines that were kept.** With `H:1-30` detached from syllable 2, the cross
   also reaches the lines on each side. The removed line can still be told by its lighter gray.

## 2027-01-09, a second review, at be3c182
No bug found. The seven cases above are still open, and aren't repeated here.

### What was tried
- Old analyses, for rules 14 and 18. The program was built as it stood before chains, before domains
  and before the default. Each build ran 3,000 random analyses, some with tones, sounds or domains
  called `of`, `within` or `default`. Today's sheets were the same, byte for byte.
- 3,000 random analyses, each changed in ways that shouldn't matter: mirrored, stopped halfway and
  resumed from `--text`, given a second default, written with decomposed accents, CR LF and a byte
  order mark, and with the domains shuffled. No answer changed.
- Real text widths: about 950 panels were measured in Chromium, with IPA, tone letters and Cyrillic.
  In Liberation Serif, no writing overlapped, left its panel or was cut off. With only the DejaVu
  fonts, the one fault was case 5. Hebrew, Arabic, Georgian and Armenian were looked at by eye.
  Charis SIL and Doulos SIL, the sheet's first choices, weren't at hand, and are still untried.
- About 40 odd command lines and inputs: `-o` through `..`, descriptors and named pipes, names that
  aren't UTF-8, closed streams, UTF-16, and the edges of `--columns`. Counts in rules were tried
  around each power of two from 2^28 to 2^65.
- Two kinds of size at once, with 30 rules that use domains. A phrase of 2,000 syllables took 1.4
  seconds, and one of 8,000 took 23. 10,000 words took 10 seconds and 2.7 GB of memory.

### For the owner to decide
Each of these could hurt a user, and exits with 0 and no warning. None breaks a written rule. The
likeliest to hurt come first.

1. **A slip in one word gets no warning if another word is typed rightly.** With
   `spread H right onto syllables without g` and `tones H:1`, the word `b a . g a . l a` gives `H:1`,
   and the same word with IPA's `ɡ` gives `H:1-3`. That's the slip that the warnings were asked for,
   but they look at the file as a whole. Likewise, `within noun` passes over a word that has
   `Noun:1-2` or no `domains` line, and `with a` passes over `á`. Should names that differ only by
   case, an accent or a look-alike letter get a warning?
2. **`-o` saves over any other analysis.** In a folder with a.tiers and b.tiers, `tiers -o *.tiers`
   replaces a.tiers with the sheet of b.tiers. Refusing any file that looks like an analysis would
   settle both this and case 3 of the first review.
3. **A floating tone can be drawn over the next word.** Take `sounds b a . k u . l a`,
   `tones H:1 L:(1) H:3` and `domains noun:1 verb:2-3`. The L is the noun's, but it stands nearer to
   syllable 2 than to its home, with its center over the verb's bracket. Rule 13 allows that, since
   H is in the way. But a floating tone at a word's end is common, and nothing else on the sheet
   shows whose it is. Should the syllables move apart to keep it over its own domain?
4. **Docking ignores a tone's home.** README.md's `link floating tones to any syllable`, on
   `tones H:(4)` with `domains word:1-2 word:3-4`, gives `H:1`, in the other word. With
   `within word` it gives `H:3`. That's the first syllable from the left, as README.md says, but the
   panel before draws H over syllable 4, and no rule can ask for a tone's home. Should one be able to?
5. **A title can be cut off, and sounds can overlap, in fonts that weren't measured.** README.md
   names this gap. Where the viewer falls back to DejaVu Serif, a small sheet with
   `title Unbounded spreading and downstep in Shona nouns` loses its last two letters. The Georgian
   `sounds ღლ დღ` are drawn on top of each other. Should the sheet hold each label to its estimated
   width?
