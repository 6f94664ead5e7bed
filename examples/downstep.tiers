# An invented language, with rules of kinds that are common in Africa. A low tone that's left
# floating between two high ones is heard as a downstep.
title Spreading and downstep

rule Meeussen’s Rule: delete H after adjacent H
rule High Spread: spread H right onto nonfinal syllables without b, d, g
rule Low Delinking: detach L after H from contour syllables
rule Stray Erasure: delete final floating L

word kúlámáꜜtó: the low tone is set afloat
  sounds k u . l a . m a . t o
  tones  H:1 L:3 H:4

word tísónágala: a voiced stop blocks spreading
  sounds t i . s o . n a . g a . l a
  tones  H:1 H:2 L

word sémílà: the low tone keeps its other link
  sounds s e . m i . l a
  tones  H:1 L:2-3
