# Reviews

## 2027-01-09, at 5878ac1
No bug found.

### What was tried
- 6,000 random analyses of ten words each, with every kind of rule, chains, `within`, `of` and the
  default, against a new model written for this review. `--text` agreed, and so did the tones, lines
  and marks read back from about 314,000 panels of SVG.
- Odd text: control characters, markup, odd spaces, numbers as labels, huge counts, and rules that
  are nearly right. Every sheet was well-formed XML. One example cut short at each byte, and 6,000
  garbled ones, gave no panic.
- Files: `-o` through symbolic and hard links, six saves at once, a full disk, a closed output, the
  same word twice, and the program piped into itself.
- Size: a word of 16,000 syllables in 8,000 domains with a default, 10,000 words, 4,000 rules, and a
  chain of 1,000 neighbors. None took over 4 seconds.
- Two sheets were looked at in Chromium. It had no fonts for Burmese, Tamil, Thai or Chinese, so the
  fit of those labels is still untried.

### For the owner to decide
Each of these could hurt a user, and exits with 0 and no warning. The likeliest to hurt come first.
The words have four syllables, and the answers are those of `--text`.

1. **The default skips syllables between two links of one tone.** `tones H:1` with
   `link last linked H to final syllable` and `default L` gives `H:1,4`. Two syllables stay toneless,
   and the Default panel says "does not apply". This is the open question in NOTES.md, but one
   ordinary rule leads to it, with no gap in the input. Should it get a warning?
2. **A comment at the end of a line becomes tones or sounds.** `tones H # verb root` with
   `link tones to toneless syllables` gives `H:1 #:2 verb:3 root:4`. On a `sounds` line, a dot in
   the comment adds a syllable. NOTES.md says that such a `#` is ordinary text. Should a `#` that
   stands alone get a warning?
3. **`-o` can save over a file that was piped in with anything else.**
   `cat rules.tiers words.tiers | tiers -o words.tiers` replaces the words with the sheet. So does
   `(read first; tiers -o a.tiers) < a.tiers`, where the first line is a comment. NOTES.md says that
   a piped or redirected analysis is never saved over, but that holds only if the file is exactly
   what was read. Should `-o` refuse any file that looks like an analysis, or the rule say less?
4. **`link last H` means the last floating H.** README.md's
   `Attraction: link last H to penultimate syllable` does nothing to `tones H:1`. On `tones H H:4`
   it links the first H, and gives `H:3 H:4`. README.md does say that only floating tones link, but
   not that this is settled before `last`. Is that what the example should teach?
5. **A slip on a `tones` line can read as floating tones.** `H:1 - 3` is H on syllable 1 and two
   floating tones, `-` and `3`. `H：1`, with a full-width colon, is one floating tone.
6. **A lone CR can hide a line.** It counts as a space, as NOTES.md says. So a rule is dropped if a
   lone CR parts it from a comment, and `default L` after `tones H:1` and a CR is two floating tones.
7. **A cross can touch lines that were kept.** With `H:1-30` detached from syllable 2, the cross
   also reaches the lines on each side. The removed line can still be told by its lighter gray.
