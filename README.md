# Tones on Separate Tiers

Draws an autosegmental analysis. You give it words, their starting links and ordered rules, and it
writes one SVG sheet. Each word gets a panel for its underlying form, one for each rule, and one for
its surface form. New links are dashed, removed links are crossed out, floating tones are circled
and deleted tones are struck through.

    stet build
    tmp/main examples/mende.tiers -o mende.svg
    tmp/main --columns 2 < examples/downstep.tiers > downstep.svg

`--columns` sets how many panels go in a row. The exit code is 1 for a mistake in the analysis,
which is reported with its line, 2 for a bad command line or a file that can't be read, and 3 if the
sheet couldn't be written.

## Writing an analysis

    # A line that begins with a hash is a comment. The title is optional.
    title Downstep

    rule High Spread: spread H right by 1
    rule Low Delinking: detach L from contour syllables

    word kúláꜜtó
      sounds k u . l a . t o
      tones  H:1 L:2 H:3

A word takes those three lines, in that order. Spaces separate sounds, so `mb` or `t͡ʃ` is one sound,
and dots separate syllables. A tone's label is any text without a space, a comma or a colon. After
it come the syllables that it starts out linked to, as in `H:2`, `H:1-3` or `H:1,3`. With none, it
floats.

## Rules
Every rule applies once to every word, in the order that they're written. Brackets mark what's
optional, and a rule that names no syllables accepts any.

| Rule | What each tone does |
|-|-|
| `link TONES to SYLLABLES [from left\|right]` | Links to the first such syllable that it can reach without a crossing. Tones take turns, and look, from the left unless you say otherwise. Only floating tones link, unless you say `linked` or `shared`. |
| `spread TONES left\|right [by N] [onto SYLLABLES]` | Links to one syllable after another. It stops after N, at a syllable that isn't accepted, or where the link would cross another. |
| `detach TONES [from [[all but] its first\|last] SYLLABLES]` | Loses its links to such syllables, or just the first or last of those, or all but that one. It stays on its tier. |
| `delete TONES` | Leaves its tier, along with its links. |

**TONES** is a label, a list such as `H,M`, or the word `tones`.
- Before it can come `floating`, `linked`, `shared` (linked to several syllables), and `initial` or
  `final` (on the tone tier).
- After it can come `after` or `before` and the neighboring tone, described in the same way. An
  `adjacent` neighbor is also linked to the same syllable or the next one.
- `first` or `last`, at the very start, picks just one of the tones that match.

**SYLLABLES** is the word `syllables` or `syllable`.
- Before it can come `any`, `toneless`, `toned`, `contour` (with several tones), `initial`,
  `noninitial`, `final`, `nonfinal` and `penultimate`.
- After it can come a position, as in `syllable 2`, then `with b,d,g` for syllables that have one of
  those sounds, and then `without b,d,g`.

Some familiar rules:

    rule Association: link tones to toneless syllables from left
    rule Docking: link floating tones to any syllable
    rule Attraction: link last H to penultimate syllable
    rule Doubling: spread H right by 1 onto nonfinal syllables
    rule Depressor Blocking: spread H right onto toneless syllables without b, d, g
    rule Shift: detach shared H from all but its last syllable
    rule Meeussen’s Rule: delete H after adjacent H
    rule Stray Erasure: delete floating tones

## What's proved, and what's tested
Proved, for every word and rule that the program finishes:
- Links between tones and syllables never cross, and nor do a panel's lines between them, counting
  the crossed-out ones. Tones keep their order.
- A spreading tone gains exactly the accepted syllables that it can reach one after another, within
  its limit and with no crossing. A linking tone gains exactly the first that it can reach.
- A rule changes only the tones that it picked. Linking and spreading only add links, and detaching
  only removes them.
- A panel's marks are exactly the difference between the tiers before and after its rule, and each
  panel starts from what the one before it left.
- In the layout, tones stand in order and apart, a shared tone is midway between the first and last
  syllables that it has lines to, and a syllable is centered over its sounds.

Only tested:
- Reading the file, which tones and syllables a rule picks, that rules and tones take their turns
  in the right order and with the direction and limit that were written, and which links `detach`
  and `delete` remove. Whole analyses are compared with a separate, plain model of the rules.
- That the SVG shows those panels and that layout, that a contour's tones are centered together,
  and that syllables and sounds keep their order with no lines crossing between them. The tests read
  the SVG back, and compare it with the model.

The widths of labels are estimates, since the viewer chooses the font. Time grows with the square of
a word's length: a word of 16,000 syllables takes about 4 seconds, and 10,000 ordinary words take
under one.
