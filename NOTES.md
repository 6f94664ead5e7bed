# Notes

## Rules that must always hold
1. Links between two tiers never cross. Starting links that cross are refused, and spreading goes as
   far as its rule allows until the next link would cross.
2. Tones, syllables and sounds keep their order, and none is drawn on top of another.
3. Each panel differs from the one before by exactly what its rule did: new links are dashed, lost
   links are crossed out, and tones that are left unattached are circled.
4. A shared tone sits centered over its syllables, and a syllable over its sounds.
5. A rule changes only the tones that it names, and picks a tone just when every neighbor that it
   describes stands where the rule says. Each `after` is one tone further left than the last, and
   each `before` one further right.
6. Domains of one name never overlap. A tone's home never changes, homes never run backward along
   the tier, and in a word with domains every tone has one, except the default's.
7. A rule `within` a domain changes only that domain's tones, and only their links to its syllables,
   unless it deletes them. Where no link passes the domain's edges and the rule has no `of`, it does
   just what it would do to that domain as a word alone.
8. Every panel has a labelled bracket under the sounds of each domain, and no bracket or label
   overlaps another.
9. In a word with domains, floating tones stand as near their homes as order and spacing allow. A
   tone with no lines is centered nearer its home than any other syllable, wherever wider spacing
   can achieve that, and the syllables move no further apart than is needed.
10. After the last rule, the default gives each toneless syllable a new tone of its own or, if that
    link would cross another, names the syllable in a warning. No rule sees the new tones. Every
    tone and link that the rules left stays, and no syllable that had a tone gains another.
11. Between the same linked tones, or at the same end of the tier, floating tones come before the
    default's. But in a word with domains, a new tone goes ahead of those whose homes are to the
    right of its syllable.
12. Every tone, sound or domain that a rule names, and that no word has, is named in a warning, and
    no other is said to be missing. The default's label doesn't count as a tone that a word has. No
    warning of any kind changes the sheet, the text or the exit code.
13. `-o` never changes a file that begins like an analysis.

## Other rules that a user would notice
### Reading an analysis
- A line ends with LF or CR LF, and a lone CR is a space.
- Labels, sounds and domains' names are case-sensitive, and an accented letter matches however it's
  encoded.
- Each sound has one syllable, for good. A geminate is written twice.
- A floating tone that lacks a home, in a word with domains, is reported on the `tones` line.
- A word with no domains may give homes. They mustn't run backward, and they change nothing.
- In a rule, the grammar's own words, such as `final` or `tones`, are never taken as a tone's label
  where they could be read as grammar. A tone or a sound may be called `of` or `within`. Where
  either word is grammar, whatever follows it is a domain's name.
- A rule is refused if it names what no word could have: a sound with a dot, a tone with a colon, or
  a domain with a colon or a comma.

### Applying the rules
- A rule picks all of its tones, in all of the domains that it's `within`, before it changes any. So
  `delete H after H` leaves one H of three.
- A rule judges syllables as they were before it, except that `link` looks again for each tone.
- Spreading starts from a tone's outermost link, so it doesn't fill a gap between two of its links.
- Spreading passes onto a syllable that already has a tone, and makes a contour, unless the rule
  asks for toneless syllables.
- A floating tone has no link to cross, so it doesn't block spreading.

### The sheet
- A word's syllables are evenly spaced, and they and its sounds stand still from panel to panel.
  Only tones move.
- A tone is centered over its crossed-out lines too, so it moves only in the panel after it's cut.
  One that's set afloat goes to its home then too.
- A deleted tone isn't in any panel after its rule's.
- A floating tone whose label is too long for a circle gets an oval.
- The rows of brackets are in the order that their names first appear on the `domains` line.
- Floating tones that stand together and share a home are centered on it as a group. A word's
  syllables move apart until each such group fits over one, and each domain's name under its
  bracket.
- A floating tone between two tones of a contour moves with them. If its home is another syllable,
  only some spacings put it nearest there, and a wider one that the word needs for anything else
  wins.
- A default label that's longer than a word's own spaces out all of that word's panels, but only if
  the word gets such a tone.

### Warnings
- A list of tones that are all missing is quoted as it's written, so `delete X, X` "needs the tone X
  or X". A list of sounds that are all missing gets the same warning as any other list of sounds.
- A domain that a rule names twice gets one warning.
- Warnings about look-alike sounds and domains are mixed, word by word, and both spellings may be in
  one word. A `g` counts even under an accent, so `ǵ` is compared with `ɡ́`.

### The command
- `--text` writes a tab or a lone CR in a word's name as a space, so each line has just one tab. It
  ignores `--columns`.
- `-o` says that it would overwrite "the analysis" of the input or an exact copy of it, and "an
  analysis" of any other. A mistake in the input is reported first.
- A run that fails leaves an old sheet as it was.
