# After Leben (1973). A noun has a melody of tones, and the rules fit it to any number of syllables.
title Mende tone melodies

rule Association: link tones to toneless syllables from left
rule Spreading: spread tones right onto toneless syllables
rule Docking: link tones to final syllable

word mbǎ ‘rice’
  sounds mb a
  tones  L H

word nyàhâ ‘woman’
  sounds ny a . h a
  tones  L H L

word félàmà ‘junction’
  sounds f e . l a . m a
  tones  H L

word ndàvúlá-má ‘on the sling’
  sounds nd a . v u . l a . m a
  tones  L H
