# Notes

## Open questions about the spec
1. Is a tone "written as just `#`" when it has links, as in `#:2`, or is named by a rule or a
   `default` line? The ticket shows only a bare `#` on a word's lines. All of these are refused, so
   no tone or sound is ever called `#`. A domain still may be, since the ticket doesn't name domains.
2. Should `-o` replace a file that it can't read? The ticket has other files written as before, but
   this one might be an analysis. So rule 19 wins: unless it's empty, it's left alone, and the exit
   code is 3.

## Rules that must always hold
1. Links between two tiers never cross, and starting links that cross are refused.
2. Spreading stops where it would make links cross, and goes as far as its rule allows until then.
3. Tones, syllables and sounds keep their order, and none is drawn on top of another.
4. Each panel differs from the one before by exactly what its rule did: new links are dashed, lost
   links are crossed out, and tones that are left unattached are circled.
5. A rule changes only the tones that it names.
6. A shared tone sits centered over its syllables, and a syllable over its sounds.
7. A rule picks a tone just when every neighbor that it describes stands where the rule says. Each
   `after` is one tone further left than the last, and each `before` one further right.
8. Every tone, sound or domain that a rule names, and that no word has, is named in a warning, and
   no other is said to be missing. The default's label doesn't count as a tone that a word has. No
   warning of any kind changes the sheet, the text or the exit code.
9. Domains of one name never overlap. A tone's home never changes, homes never run backward along
   the tier, and in a word with domains every tone has one, except the default's.
10. A rule `within` a domain changes only that domain's tones, and only their links to its
    syllables, unless it deletes them.
11. Where no link passes a domain's edges, a rule `within` it, with no `of`, does just what it would
    do to that domain as a word alone.
12. Every panel has a labelled bracket under the sounds of each domain, and no bracket or label
    overlaps another.
13. In a word with domains, floating tones stand as near their homes as order and spacing allow. A
    tone with no lines is centered nearer its home than any other syllable, wherever wider spacing
    can achieve that, and the syllables move no further apart than is needed.
14. An analysis with no domains, homes, `within` or `of` draws the sheet that it drew before those
    were added, even if it has a tone or a sound called `of` or `within`. But one that's called `#`
    is refused.
15. The default only adds. Every tone and link that the rules left stays, and no syllable that had a
    tone gains another.
16. After the last rule, the default gives each toneless syllable a new tone of its own, unless its
    link would cross another. No rule sees those tones.
17. Between the same linked tones, or at the same end of the tier, floating tones come before the
    default's. But in a word with domains, a new tone goes ahead of those whose homes are to the
    right of its syllable.
18. An analysis with no `default` line gives the sheet and the text that it gave before there was
    one, unless rule 13 moves its syllables apart or it has a tone or a sound called `#`.
19. `-o` never changes a file that begins like an analysis.
20. With a default, every syllable ends with a tone or is named in a warning.

## Other rules that a user would notice
- A rule picks all of its tones before it changes any, so `delete H after H` leaves one H of three.
- A rule judges syllables as they were before it, except that `link` looks again for each tone.
- `link linked H` doesn't pass over H's own syllables, so if the first that it can reach is its own,
  it gains nothing.
- Spreading passes onto a syllable that already has a tone, and makes a contour, unless the rule
  asks for toneless syllables.
- A floating tone has no link to cross, so it doesn't block spreading.
- Each sound has one syllable, for good. A geminate is written twice.
- The SVG sequence is one sheet, with the panels of each word in order.
- A rule that changes nothing still gets its panel, which says "does not apply".
- Spreading starts from a tone's outermost link, so it doesn't fill a gap between two of its links.
- A list of tones that are all missing is quoted as it's written, so `delete X, X` "needs the tone X
  or X". A list of sounds that are all missing gets the same warning as any other list of sounds.
- A rule is refused if it names what no word could have: a sound with a dot, a tone with a colon, a
  sound or a tone that's just `#`, or a domain with a colon or a comma.
- A word's syllables are evenly spaced, and they and its sounds stand still from panel to panel.
  Only tones move.
- A tone is centered over its crossed-out lines too, so it moves only in the panel after it's cut.
  One that's set afloat goes to its home then too.
- A deleted tone is struck through in its rule's panel, and isn't in later ones.
- A floating tone whose label is too long for a circle gets an oval.
- A line ends with LF or CR LF, and a lone CR is a space.
- Labels, sounds and domains' names are case-sensitive, and an accented letter matches however it's
  encoded.
- In a rule, the grammar's own words, such as `final` or `tones`, are never taken as a tone's label
  where they could be read as grammar. Whatever follows `of` or `within` is a domain's name.
- `-o` says that it would overwrite "the analysis" of the input or an exact copy of it, and "an
  analysis" of any other. A mistake in the input is reported first.
- A run that fails leaves an old sheet as it was.
- A floating tone that lacks a home, in a word with domains, is reported on the `tones` line.
- A word with no domains may give homes. They mustn't run backward, and they change nothing.
- A rule `within` a name picks its tones in all of those domains before it changes any.
- A domain that a rule names twice gets one warning.
- Warnings about look-alike sounds and domains are mixed, word by word, and both spellings may be in
  one word. A `g` counts even under an accent, so `ǵ` is compared with `ɡ́`.
- The rows of brackets are in the order that their names first appear on the `domains` line.
- Floating tones that stand together and share a home are centered on it as a group. A word's
  syllables move apart until each such group fits over one, and each domain's name under its
  bracket.
- A floating tone between two tones of a contour moves with them. If its home is another syllable,
  only some spacings put it nearest there, and a wider one that the word needs for anything else
  wins.
- `--text` writes a tab or a lone CR in a word's name as a space, so each line has just one tab. It
  ignores `--columns`.
- A default label that's longer than a word's own spaces out all of that word's panels, but only if
  the word gets such a tone.
