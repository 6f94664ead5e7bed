# The rules of mende.tiers, kept inside each noun so that its melody can't run onto the next.
title Mende nouns in a phrase

rule Association: link tones to toneless syllables from left within noun
rule Spreading: spread tones right onto toneless syllables within noun
rule Docking: link tones to final syllable within noun

word nyaha felama
  sounds  ny a . h a . f e . l a . m a
  tones   L:(1) H:(1) L:(1) H:(3) L:(3)
  domains noun:1-2 noun:3-5

word felama mba
  sounds  f e . l a . m a . mb a
  tones   H:(1) L:(1) L:(4) H:(4)
  domains noun:1-3 noun:4 phrase:1-4
