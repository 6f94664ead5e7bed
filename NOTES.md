# Notes

## Open questions about the spec
- **Does spreading pass onto a syllable that already has a tone?** The spec only stops it at a
  crossing, so it does, and makes a contour. A rule can ask for toneless syllables alone.
- **Does a floating tone block spreading?** It has no link to cross, so it doesn't.
- **Can a sound belong to two syllables?** The spec's rules only move tones, so each sound has one
  syllable, for good. A geminate is written twice.
- **Is the "SVG sequence" one file or many?** It's one sheet, with the panels of each word in order.

## Rules that must always hold
1. Links between two tiers never cross, and starting links that cross are refused.
2. Spreading stops where it would make links cross, and goes as far as its rule allows until then.
3. Tones, syllables and sounds keep their order, and none is drawn on top of another.
4. Each panel differs from the one before by exactly what its rule did: new links are dashed, lost
   links are crossed out, and tones that are left unattached are circled.
5. A rule changes only the tones that it names.
6. A shared tone sits centered over its syllables, and a syllable over its sounds.
