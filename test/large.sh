#!/bin/sh
# Runs inputs that are large in each way through the built program, and checks its answers: many
# words, a long word, a long chain of neighbors, thousands of domains, default tones and warnings,
# and a save over a huge file. The last lines list the checks.
#
# A run under `timeout` takes seconds if time grows with the square of a word's length, and many
# minutes if it grows with the cube.
set -eu

expect_count() {
  count=$(grep -c "class=\"$1\"" sheet.svg)
  [ "$count" = "$2" ] || { echo "expected $2 marks of class $1, but found $count"; exit 1; }
}

# Prints an analysis with $1 words. Each has $2 syllables, and tones that alternate H L.
analysis() {
  echo 'rule Association: link tones to toneless syllables'
  echo 'rule Doubling: spread H right by 1'
  echo 'rule Delinking: detach L from contour syllables'
  echo 'rule Erasure: delete floating tones'
  awk -v words="$1" -v syllables="$2" 'BEGIN {
    for (word = 1; word <= words; word++) {
      printf "word %d\nsounds t a", word
      for (i = 1; i < syllables; i++) printf " . t a"
      printf "\ntones"
      for (i = 0; i < syllables / 2; i++) printf " H L"
      print ""
    }
  }'
}

# Each pair of syllables gains three links, and loses one link and its L. The key has one more of
# each mark.
check_sheet() {
  analysis "$1" "$2" | "$PROGRAM" -o sheet.svg
  pairs=$(($1 * $2 / 2))
  expect_count panel $((6 * $1))
  expect_count added $((3 * pairs + 1))
  expect_count cross $((pairs + 1))
  expect_count deleted $((pairs + 1))
  [ "$(tail -n 1 sheet.svg)" = '</svg>' ]
}

# Draws a word of 6,000 syllables, given an awk expression for the ith of 6,000 pieces of its tones
# line.
check_time() {
  awk 'BEGIN {
    n = 6000
    print "rule A: link tones to toneless syllables"
    print "rule B: spread tones right"
    print "rule C: detach shared tones from all but its first syllable"
    print "rule D: delete tones after adjacent tones"
    printf "word w\nsounds a"
    for (i = 1; i < n; i++) printf " . a"
    printf "\ntones H:1"
    for (i = 1; i <= n; i++) printf "%s", '"$1"'
    print ""
  }' > long.tiers
  timeout 40 "$PROGRAM" long.tiers -o sheet.svg || { echo "failed or too slow: $1"; exit 1; }
}

check_long_tones_lines() {
  check_time '" L"'             # floating tones
  check_time '" L:" i'          # a tone for each syllable
  check_time '" L:" n'          # one great contour
  check_time '"," (n + 1 - i)'  # one tone, with its links written backward
  check_time '"," i "-" n'      # ranges that overlap
  check_time '",1-" n'          # ranges that repeat
}

# Of 1,500 Hs in a row, all but the first 400 and the last 300 have this chain of neighbors. The key
# has one more deleted tone.
check_long_chain() {
  awk 'BEGIN {
    printf "rule Chain: delete H"
    for (i = 0; i < 100; i++) {
      printf " after adjacent H before H after H before adjacent H after H before H after H"
    }
    printf "\nword w\nsounds a"
    for (i = 1; i < 1500; i++) printf " . a"
    printf "\ntones"
    for (i = 1; i <= 1500; i++) printf " H:%d", i
    print ""
  }' | "$PROGRAM" -o sheet.svg
  expect_count deleted 801
}

# Prints a phrase of $1 Mende nouns, each with two syllables, the melody L H L and a stem of one.
phrase() {
  echo 'rule Association: link tones to toneless syllables within noun'
  echo 'rule Docking: link final tone of noun to final syllable of stem within phrase'
  echo 'rule Spreading: spread first tone right within noun'
  echo 'rule Loss: delete H after initial L of noun before adjacent L within noun'
  awk -v nouns="$1" 'BEGIN {
    printf "word w\nsounds a"
    for (i = 1; i < 2 * nouns; i++) printf " . a"
    printf "\ntones"
    for (i = 1; i < 2 * nouns; i += 2) printf " L:(%d) H:(%d) L:(%d)", i, i, i
    printf "\ndomains phrase:1-%d", 2 * nouns
    for (i = 2 * nouns; i > 0; i -= 2) printf " noun:%d-%d stem:%d", i - 1, i, i
    print ""
  }'
}

check_many_domains() {
  phrase 2000 > phrase.tiers
  timeout 40 "$PROGRAM" phrase.tiers -o sheet.svg
  expect_count bracket $((6 * 4001))
  timeout 40 "$PROGRAM" phrase.tiers --text -o surface.txt
  awk 'BEGIN {
    printf "w"
    for (i = 1; i < 4000; i += 2) printf "%sL:%d-%d L:%d", i == 1 ? "\t" : " ", i, i + 1, i + 1
    print ""
  }' | cmp - surface.txt
}

# Each noun keeps a floating H between its two default tones.
check_many_default_tones() {
  awk 'BEGIN {
    printf "default L\nword w\nsounds a"
    for (i = 1; i < 9000; i++) printf " . a"
    printf "\ntones"
    for (i = 1; i < 9000; i += 3) printf " H:(%d) M:%d", i + 1, i + 2
    printf "\ndomains"
    for (i = 1; i < 9000; i += 3) printf " noun:%d-%d", i, i + 2
    print ""
  }' > default.tiers
  timeout 40 "$PROGRAM" default.tiers -o sheet.svg
  expect_count panel 3
  expect_count added 6001
  timeout 40 "$PROGRAM" default.tiers --text -o surface.txt
  awk 'BEGIN {
    printf "w"
    for (i = 1; i < 9000; i += 3) printf "%sL:%d H L:%d M:%d", i == 1 ? "\t" : " ", i, i + 1, i + 2
    print ""
  }' | cmp - surface.txt
}

# Each noun has a syllable that the default can't reach, a floating tone that's pushed aside, and a
# sound that's spelled both ways.
check_many_warnings() {
  awk 'BEGIN {
    printf "default L\nword w\nsounds a"
    for (i = 1; i < 9000; i += 3) printf "%s g%d . ɡ%d . a", i == 1 ? "" : " .", i, i
    printf "\ntones"
    for (i = 1; i < 9000; i += 3) printf " H:%d,%d L:(%d)", i, i + 2, i + 1
    printf "\ndomains"
    for (i = 1; i < 9000; i += 3) printf " noun:%d-%d", i, i + 2
    print ""
  }' > warned.tiers
  timeout 40 "$PROGRAM" warned.tiers -o sheet.svg 2> warnings.txt
  expect_count floating $((3 * 3000 + 1))
  awk -v q="'" 'BEGIN {
    w = q "w" q
    for (i = 1; i < 9000; i += 3) {
      printf "tiers: warning: the sound ɡ%d in %s is not the same as g%d in %s\n", i, w, i, w
    }
    printf "tiers: warning: the default leaves syllables toneless in %s: 2", w
    for (i = 5; i < 9000; i += 3) printf ",%d", i
    print ""
  }' | cmp - warnings.txt
}

# An analysis is known for one even after 20 MB of comments. The input is the file that
# check_many_default_tones leaves.
check_save_over_long_comments() {
  { yes '# Some remarks here' | head -n 1000000; echo 'word'; } > remarks.tiers
  code=0
  timeout 40 "$PROGRAM" default.tiers --text -o remarks.tiers 2> refusal.txt || code=$?
  [ "$code" = 2 ]
  [ "$(tail -n 1 remarks.tiers)" = word ]
}

check_sheet 2000 4  # many words
check_sheet 1 4000  # one long word
check_long_tones_lines
check_long_chain
check_many_domains
check_many_default_tones
check_many_warnings
check_save_over_long_comments
