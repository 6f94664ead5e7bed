title Downstep

rule High Spread: spread H right by 1
rule Low Delinking: detach L from contour syllables

word kulato
  sounds k u . l a . t o
  tones  H:1 L:2 H:3
