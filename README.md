# Tones on Separate Tiers

This program draws the steps of a tone analysis, for linguists who put tones on a row of their own,
with lines to the syllables that carry them. You give it words, their starting links and ordered
rules. It applies the rules, and writes one SVG sheet that shows what each of them did.

## A first analysis
The file examples/kulato.tiers has two rules and one word. The word has three syllables, which start
out with a high, a low and a high tone.

    title Downstep

    rule High Spread: spread H right by 1
    rule Low Delinking: detach L from contour syllables

    word kulato
      sounds k u . l a . t o
      tones  H:1 L:2 H:3

Run these commands in the project's folder, to build the program and draw the analysis.

    stet build
    tmp/main examples/kulato.tiers -o tmp/kulato.svg

Open tmp/kulato.svg in a browser, and you'll see four panels:
1. "Underlying" shows each tone linked to its own syllable.
2. "1. High Spread" has a dashed line, which is a new link, from the first H to the second syllable.
3. "2. Low Delinking" crosses out the link from L, and circles L, which now floats.
4. "Surface" shows the result.

To get just the result, as text, ask for `--text`.

    tmp/main examples/kulato.tiers --text

It prints the word's name, a tab and the surface tones. Here the first H is on syllables 1 and 2,
the L floats, and the second H is on syllable 3.

    kulato	H:1-2 L H:3

The built program is tmp/main, but it calls itself `tiers` in its messages and in `--help`. The
other files in examples/ are longer analyses to try.

## Running it
The program reads the file that you name, or standard input if you name none or `-`.
- `-o FILE` saves the output, which is otherwise printed.
- `--columns N` sets how many panels go in a row.
- `--text` gives a line for each word, in place of the sheet.

On the sheet, each word gets a panel for its underlying form, one for each rule, one for any default
tone, and one for its surface form. New links are dashed, removed links are crossed out, floating
tones are circled and deleted tones are struck through. A rule that changes nothing still gets its
panel, which says "does not apply".

The exit code is 1 for a mistake in the analysis, which is reported with its line, 2 for a bad
command line or a file that can't be read, and 3 if the output couldn't be written. A pipe that
closes early, as with `| head`, ends it quietly with 141.

## Writing an analysis
An analysis has words and rules, in any order, and may have one `title` line. A line that begins
with `#` is a comment, and indentation means nothing.

A word takes a `word` line with its name, a `sounds` line and a `tones` line, in that order. Spaces
separate sounds, so `mb` or `t͡ʃ` is one sound, and dots separate syllables.

A tone's label is any text without a space, a comma or a colon. After it come the syllables that it
starts out linked to, as in `H:2`, `H:1-3` or `H:1,3`. With none, it floats. Spaces separate tones
too, so `H:1 - 3` reads as three tones: an H on syllable 1, and two floating tones called `-` and
`3`.

### Rules
A rule's line has the word `rule`, a name, a colon and one of the commands in this table. Every rule
applies once to every word, in the order that they're written. Brackets mark what's optional, and a
rule that names no syllables accepts any.

| Rule | What each tone does |
|-|-|
| `link TONES to SYLLABLES [from left\|right]` | It links to the first such syllable that it can reach without a crossing, and gains nothing if it has that link already. Tones take turns, and look, from the left unless you say otherwise. Only floating tones link, unless you say `linked` or `shared`. |
| `spread TONES left\|right [by N] [onto SYLLABLES]` | It links to one syllable after another. It stops after N, at a syllable that isn't accepted, or where the link would cross another. |
| `detach TONES [from [[all but] its first\|last] SYLLABLES]` | It loses its links to such syllables, or just the first or last of those, or all but that one. It stays on its tier. |
| `delete TONES` | It leaves its tier, along with its links. |

**TONES** is a label, a list such as `H,M`, or the word `tones`.
- Before it can come `floating`, `linked`, `shared` (linked to several syllables), and `initial` or
  `final` (on the tone tier).
- After it can come `after` or `before` and the neighboring tone, described by its label and the
  words above. An `adjacent` neighbor is also linked to the same syllable or the next one.
- Neighbors chain, to any length. Each further `after` describes the next tone to the left again,
  and each further `before` the next to the right, so `H before L before H` is the first H of H L H.
  Each side is counted alone, so `L after H before H` is an L between two Hs. A floating tone counts
  like any other, and if the tier runs out, the tone isn't picked. In a chain, `adjacent` is about
  that neighbor and the tone next to it on the way back to the picked one.
- `first` or `last`, at the very start, picks just one of the tones that match.

**SYLLABLES** is the word `syllables` or `syllable`.
- Before it can come `any`, `toneless`, `toned`, `contour` (with several tones), `initial`,
  `noninitial`, `final`, `nonfinal` and `penultimate`.
- After it can come a position, as in `syllable 2`, then `with b,d,g` for syllables that have one of
  those sounds, and then `without b,d,g`.

Here are some familiar rules.

    rule Association: link tones to toneless syllables from left
    rule Docking: link floating tones to any syllable
    rule Attraction: link last H to penultimate syllable
    rule Doubling: spread H right by 1 onto nonfinal syllables
    rule Depressor Blocking: spread H right onto toneless syllables without b, d, g
    rule Shift: detach shared H from all but its last syllable
    rule Meeussen’s Rule: delete H after adjacent H
    rule Stray Erasure: delete floating tones

Two of these, Attraction and Docking, may not do what you expect.
- `link last H to penultimate syllable` picks the last floating H, since only floating tones link
  unless you say otherwise. So it does nothing to `H:1`. To give a linked H another link, write
  `link last linked H to penultimate syllable`.
- `link floating tones to any syllable` takes the first syllable from the left that it can reach,
  and ignores a tone's home (see "Domains"). So `H:(4)` docks on syllable 1, even if that's in
  another word of a phrase. Ending the rule with `within word` keeps the tone in its own domain
  called `word`, where it docks on the first syllable.

### Domains
A word may have a fourth line, which marks its words, stems or any other domains:

    word nyàhâ félàmà
      sounds  ny a . h a . f e . l a . m a
      tones   L:(1) H:(1) L:(1) H:(3) L:(3)
      domains noun:1-2 noun:3-5

Domains come in any order. Each has a name, spelled like a tone's label, and one syllable or a run.
Only domains of different names may overlap.

Each tone has a home syllable for good: that of its leftmost starting link or, if it starts out
floating, the one in parentheses. It belongs to the domains that hold its home, wherever its links
go later. In a word with domains, every floating tone has to give its home. Homes never run backward
along the tier.

Every panel draws each domain as a labelled bracket under its sounds, with a row for each name. In a
word with domains, floating tones stand as near their homes as order and spacing allow.
examples/phrases.tiers shows both.

Rules speak of domains in two ways, with `within` and with `of`.

**`within NAME`** may end any rule, which then applies in every domain of that name, in one panel,
as though each were the whole word.
- It picks only the domain's tones, and accepts only its syllables. Edges, positions, `first` and
  `last` count inside the domain, and a chain of neighbors runs out at its edge.
- A link passes an edge if its tone's home and its syllable are on opposite sides. It still can't be
  crossed, and still counts for `toneless`, `shared`, `adjacent` and the like. Spreading still
  starts from the outermost link. `detach` spares links to syllables outside, but `delete` takes
  them with their tone.

**`of NAME`** may follow the labels, or the word `tones`, for the picked tone or any neighbor. It
may also follow `syllables` and any position, ahead of `with`.
- It narrows that description to the tones or syllables of domains with that name. The description's
  edges and position count inside each such domain, even under `within`, but `first` and `last`
  don't.
- It doesn't stop a rule from reaching across a boundary.

These two rules use domains called `stem` and `verb`.

    rule Melody: link floating H to syllable 2 of stem within verb
    rule Stem Meeussen: delete initial H of stem after adjacent H

### A default tone
One line such as this may stand wherever a rule may. It takes exactly one label.

    default L

After the last rule, each toneless syllable gets a new tone of its own with that label, in a panel
headed "Default". examples/bantu.tiers has one.
- A syllable between two links of one tone stays toneless, as the second does in `H:1,3`, since its
  link would cross one of those. You get a warning when that happens.
- Floating tones stay afloat. Between the same linked tones, or at the same end of the tier, they
  come before the new ones. In a word with domains, though, a new tone goes ahead of those whose
  homes are to the right of its syllable.
- No rule sees the new tones. They have no homes, and warnings don't count their label as a tone
  that a word has.

## The fine print
### Saving with `-o`
`-o` exits with 2 rather than save over the input, or over any file that begins like an analysis,
however unfinished. That's one whose first word, after any blank lines and comments, is `title`,
`rule`, `word` or `default`, in UTF-8 or in UTF-16 with a byte-order mark.
- Only that word is looked at. Notes that begin "word list" are refused too. A file that has only
  comments, or that begins with `sounds`, `Title` or `rule:`, is saved over.
- A file that has something in it and can't be read is left alone, with exit code 3.
- Pipes and devices aren't looked at, and nothing can stop the shell's `>` from emptying a file.
- The file is looked at just before the save, so one that's written in between isn't safe.

### Comments and `#`
A comment needs its own line. Since `#` might also mean a boundary, a sound or a tone that's just
`#` is a mistake, even with links, as in `#:2`, or in a rule or a `default` line. Nothing else is
suspected of being a comment. `#H` and `H#` are labels, so `tones H #verb root` has three tones, and
a `#` is ordinary text in a title and in the name of a word, a rule or a domain.

### Spacing
The syllables of a word with domains move apart, evenly and in all of its panels, until each tone
with no lines is centered nearer its home than any other syllable.
- They move no further than that, in steps of two pixels. So a tone may be only just on its home's
  side of the halfway point, with its circle reaching over the next bracket.
- Order still comes first. In `H:1-3 L:(1)`, the L has to follow an H that's centered over syllable
  2, so no spacing would bring it home, and the syllables don't move for it.
- A tone with a line, even a crossed-out one, is placed by its lines and not by its home.

### Warnings
Warnings go to standard error, and none changes the sheet, the text or the exit code. There are
three kinds, which come in this order.

**The first kind is about a name that a rule has and no word does.** Each list in a rule that names
tones or sounds that no word in the file has gets one warning, in the order that the lists are
written.

    tiers: warning: the rule 'Blocking' names sounds that no word has: d, g
    tiers: warning: the rule 'Erasure' names tones that no word has: Lo
    tiers: warning: the rule 'Lowering' needs the tone M or X, which no word has

The first two give each missing name once, and the last is for a list whose tones are all missing.
A warning can be harmless: examples/downstep.tiers gets one, since none of its words has b or d.
After a rule's other warnings comes one for each domain that it names and no word has.

    tiers: warning: the rule 'Melody' needs the domain stem, which no word has

**The second kind is about spellings that look alike,** since names have to match exactly. Whatever
the rules name, it covers sounds that differ only by `g` and IPA's `ɡ` (U+0261), as `ŋg` and `ŋɡ`
do, and domains' names that differ only by case. Each later spelling gets one warning, in the file's
order, which compares it with the earliest and names the first word that has each.

    tiers: warning: the sound ɡ in 'pasted' is not the same as g in 'typed'
    tiers: warning: the domain Noun in 'second' is not the same as noun in 'first'

No other slip is looked for: not other look-alikes, such as `:` and `ː` or a Cyrillic `а`, nor a
missing accent, the case of a sound or a tone, or a missing `domains` line. Case goes by Unicode's
default rules, which pair `ß` with `ss`, but not Turkish `ı` with `I`.

**The third kind is about syllables that the default leaves toneless.** Each word that has any gets
one warning, which gives the syllables as `--text` would. The Default panel still says "does not
apply" if it adds no tone.

    tiers: warning: the default leaves syllables toneless in 'kulamato': 2-3

### Time and memory
Time grows with the square of a word's length: a word of 16,000 syllables takes about 4 seconds, and
10,000 ordinary words take under one. Rules within 8,000 domains of that word take about half as
long again, and a default adds about 2 seconds. A chain multiplies a rule's time by its length:
1,000 adjacent neighbors take about 2 seconds on a word of 2,000 tones. The sheet is built in
memory, which takes about twice its size: 10,000 words with 10 rules make a sheet of 300 MB.

## What's proved, and what's tested
The proofs hold for every word and rule, whenever the program finishes. They start after the file
has been read, and stop before the SVG or the text is written. Reading and writing are only tested,
except that no file is ever saved until it has passed the check for an analysis.

These things are proved about the rules.
- Links between tones and syllables never cross, and tones keep their order.
- A rule picks exactly the tones and syllables that it describes, and changes no other tone. That
  covers chains of neighbors, `first`, `last`, `within` and `of`.
- Each tone that it picks does just what the table of rules says:
  - It spreads onto one accepted syllable after another, up to its limit or a crossing.
  - It links to the first accepted syllable that it can reach when its turn comes. If it has that
    link already, it gains nothing.
  - It's detached from just the syllables that the rule names.
  - It's deleted along with all of its links.
- Domains of one name never overlap, and homes never run backward.
- A rule `within` a domain changes only that domain's tones. Unless it deletes them, it changes only
  their links to that domain's syllables.

These things are proved about the default.
- It only adds. Every tone and link that the rules left stays, and no syllable that had a tone gains
  another.
- Each toneless syllable gets one new tone with the default's label, unless the syllable is between
  two links of one tone.
- The new tones first appear in the Default panel, with their links marked as new. They stand among
  the floating tones in the order that "A default tone" gives.

These things are proved about the panels.
- The first shows the word's starting links, and each later one starts from what the one before it
  left.
- A rule's panel marks exactly the changes that the rule made. The first and last panels mark none.
- Every unattached tone is marked as floating or deleted, and no other tone is.
- No lines between tones and syllables cross, even counting the crossed-out ones.

These things are proved about where everything stands.
- Tones, syllables and sounds stand in order and apart, with room for their labels and for the
  circles around floating tones.
- A shared tone is midway between the first and last syllables that it has lines to, and a syllable
  is centered over its sounds.
- In a word with domains, a tone with no lines is over its home, unless another tone is in the way.
  Then it stands as close to that tone as tones may.
- A domain's bracket is wider than its name, and stops short of halfway to the syllables beside it.

The rest is only tested.
- The file is read as this page says. That includes giving each tone its home, keeping the rules in
  their written order, and having `link` pick only floating tones unless it's told otherwise.
  Generated analyses are compared, panel by panel, with a separate, plain model of the rules.
- A word is refused if its starting links cross, its homes are missing or run backward, or its
  domains of one name overlap.
- A rule `within` a domain does just what it would do to that domain as a word alone, if it has no
  `of` and no link passes the domain's edges. The program is run both ways.
- The SVG shows the panels and places above. The tests read each label and mark back from where it
  stands, and compare them with the model. Five sheets are also checked byte for byte.
- A tone with one line stands over its syllable, a contour's tones are centered together, and no
  lines cross between syllables and sounds.
- A tone with no lines is nearer its home than any other syllable wherever wider spacing can bring
  it there, and the syllables move no further apart than that needs.
- Each domain's bracket is under just its sounds, in its name's row, and no bracket or label
  overlaps another.
- Panels stand in order under their word's name with the right captions, and no panel or writing
  overlaps another or is cut off by the sheet's edge.
- `--text` lists the surface panel's tones.
- The warnings name just the tones, sounds and domains that no word has, the spellings that look
  alike, and the syllables that the default leaves toneless. They change neither the output nor the
  exit code.
- The options and exit codes are as described, and a failed or interrupted save leaves the old sheet
  or the whole new one.
- The check before a save refuses just the input and the files that begin like an analysis.

The widths of labels are estimates, since the viewer chooses the font. Wherever a label is said to
fit, that goes by the program's own estimate. It's tested against one serif font's wide Latin, IPA,
Greek and Cyrillic letters, so nothing shows that a label fits in another font or script.

## Working on the program
`stet prove` checks the proofs, and `stet test --scripts` runs the tests. NOTES.md has the rules
that must always hold, and the smaller ones that this page leaves out.

To follow a run through src/, begin with main.stet. It has analysis.stet read the file, and then
output.stet takes each word through derivation.stet and hands it to sheet.stet or listing.stet. The
helpers that tests share are in helpers.tests. The plain model in model.tests and the spec functions
may look like copies of the code, but they check it, so they have to stay apart from it.
