# Notes

## Open questions about the spec
1. Should `first` and `last` count inside each domain that `of` names? The ticket says so of
   `within`, but gives `of` only edges and positions. So `first H of stem` picks one tone in the
   word, and `first H within stem` one in each stem.
2. Which line is at fault when a floating tone has no home, in a word with domains? The `tones` line
   is reported, since that's where the home is missing.
3. Should a tone go to its home in the very panel that sets it afloat? It stays over its crossed-out
   lines there, as rule 6 needs for a shared tone, and goes home in the next.

## Rules that must always hold
1. Links between two tiers never cross, and starting links that cross are refused.
2. Spreading stops where it would make links cross, and goes as far as its rule allows until then.
3. Tones, syllables and sounds keep their order, and none is drawn on top of another.
4. Each panel differs from the one before by exactly what its rule did: new links are dashed, lost
   links are crossed out, and tones that are left unattached are circled.
5. A rule changes only the tones that it names.
6. A shared tone sits centered over its syllables, and a syllable over its sounds.
7. A rule picks a tone just when every neighbor that it describes stands where the rule says. Each
   `after` is one tone further left than the last, and each `before` one further right.
8. Every tone, sound or domain that a rule names, and that no word has, is named in a warning, and
   no other is. Warnings change neither the sheet nor the exit code.
9. Domains of one name never overlap. A tone's home never changes, homes never run backward along
   the tier, and in a word with domains every tone has one.
10. A rule `within` a domain changes only that domain's tones, and only their links to its
    syllables, unless it deletes them.
11. Where no link passes a domain's edges, a rule `within` it, with no `of`, does just what it would
    do to that domain as a word alone.
12. Every panel has a labelled bracket under the sounds of each domain, and no bracket or label
    overlaps another.
13. In a word with domains, floating tones stand as near their homes as order and spacing allow.
14. An analysis with no domains, homes, `within` or `of` draws the sheet that it drew before those
    were added, even if it has a tone or a sound called `of` or `within`.

## Other rules that a user would notice
- A rule picks all of its tones before it changes any, so `delete H after H` leaves one H of three.
- A rule judges syllables as they were before it, except that `link` looks again for each tone.
- `link linked H` doesn't pass over H's own syllables, so if the first that it can reach is its own,
  it gains nothing.
- Spreading passes onto a syllable that already has a tone, and makes a contour, unless the rule
  asks for toneless syllables.
- A floating tone has no link to cross, so it doesn't block spreading.
- Each sound has one syllable, for good. A geminate is written twice.
- The SVG sequence is one sheet, with the panels of each word in order.
- A rule that changes nothing still gets its panel, which says "does not apply".
- Spreading starts from a tone's outermost link, so it doesn't fill a gap between two of its links.
- A list of tones that are all missing is quoted as it's written, so `delete X, X` "needs the tone X
  or X". A list of sounds that are all missing gets the same warning as any other list of sounds.
- A rule is refused if it names what no word could have: a sound with a dot, a tone with a colon, or
  a domain with a colon or a comma.
- A word's syllables are evenly spaced, and they and its sounds stand still from panel to panel.
  Only tones move.
- A tone is centered over its crossed-out lines too, so it moves only in the panel after it's cut.
- A deleted tone is struck through in its rule's panel, and isn't in later ones.
- A floating tone whose label is too long for a circle gets an oval.
- A line ends with LF or CR LF, and a lone CR is a space. A `#` later in a line is ordinary text.
- Labels, sounds and domains' names are case-sensitive, and an accented letter matches however it's
  encoded.
- In a rule, the grammar's own words, such as `final` or `tones`, are never taken as a tone's label
  where they could be read as grammar. Whatever follows `of` or `within` is a domain's name.
- `-o` never saves the sheet over the analysis, whether that's named, redirected or piped in, nor
  over an exact copy of it. A run that fails leaves an old sheet as it was.
- A word with no domains may give homes. They mustn't run backward, and they change nothing.
- A rule `within` a name picks its tones in all of those domains before it changes any.
- A domain that a rule names twice gets one warning.
- The rows of brackets are in the order that their names first appear on the `domains` line.
- Floating tones that stand together and share a home are centered on it as a group. A word's
  syllables move apart until each such group fits over one, and each domain's name under its
  bracket.
- `--text` writes a tab or a lone CR in a word's name as a space, so each line has just one tab. It
  ignores `--columns`.
