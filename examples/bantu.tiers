# An invented Bantu language, in which only H is marked. Whatever is left toneless is low.
title High tones, and low by default

rule Meeussen’s Rule: delete H after adjacent H
rule Doubling: spread H right by 1 onto toneless syllables
default L

word kúlámàtò
  sounds k u . l a . m a . t o
  tones  H:1 H:2

word kúlá: no syllable is left toneless
  sounds k u . l a
  tones  H:1

word tùkàbónérà: a floating tone stays afloat
  sounds  t u . k a . b o . n e . r a
  tones   H:(2) H:3
  domains verb:1-5 stem:3-5
