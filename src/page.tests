// Checks where the panels and the writing stand on a finished sheet.
import ./helpers { page_of }
import ./model { Label, Model, PhraseSample, RuleSample, Scopes, WordSample }
import ./picture { check_panels, is_across, marks_of, read_tones }
import ./svg { Area, Frame, Page }

fn check_apart(areas: [Area]) {
  for at, area in areas { expect not areas[..at].any(other => other.overlaps(area)) }
}

// Nothing is cut off by the sheet's edge or strays from its panel, and nothing hides any writing.
fn check_room(page: Page) {
  expect page.other_marks.all(mark => page.area.holds(mark.area))
  for frame in page.frames {
    expect page.area.holds(frame.border) and frame.marks.all(mark => frame.border.holds(mark.area))
    check_apart(frame.marks.filter(mark => mark.text != "").map(mark => mark.area))
  }

  writing = page.other_marks.filter(mark => mark.text != "").map(mark => mark.area)
  check_apart(page.frames.map(frame => frame.border) + writing)
}

// Panels are read like text, and each row has the tiers' names beside it. Returns the rows' sizes.
fn read_rows(page: Page, frames: [Frame]) -> List<Int> {
  rows = frames.chunks_by(frame => frame.border.top)
  for at, row in rows {
    expect row[0].border.left == page.frames[0].border.left
    if at > 0 {
      expect rows[at - 1].all(above => above.border.bottom < row[0].border.top)
    }

    for column in 1..row.size {
      expect row[column - 1].border.right < row[column].border.left
    }

    for tier in ["tone", "syllable", "sound"] {
      item = marks_of(row[0], tier).first() else continue
      expect page.other_marks.any(name => {
        name.text == "{tier}s" and (name.start.y - item.start.y).abs() <= 1
      })
    }
  }

  rows.map(row => row.size)
}

fn caption(frame: Frame, style: Str) -> Text {
  marks_of(frame, style).sorted_by(line => line.start.y).map(line => line.text).join(" ")
}

// A long name has to wrap, and an unbroken one is wider than a panel or the whole sheet would be.
table Naming | text: Text {
  short      | "R"
  long       | "High Tone Anticipation in the Verb Stem, Second Cycle"
  unbroken   | "W".repeat(90)
}

type Words = List<WordSample> where 1 <= it.size <= 3
type Rules = List<RuleSample> where it.size <= 6
type FewColumns = Int where 1 <= it <= 9

test "each word's panels stand in order under its name, with room for everything" (
  words: Words,
  rules: Rules,
  columns: FewColumns?,
  title: Naming?,
  word_name: Naming,
  rule_name: Naming,
) {
  models = words.map(Model.of)
  var source = if title is some(name) { "title {name.text}\n" } else { "" }
  for at, model in models {
    source += model.source(if at == 0 { rules } else { [] })
      .replace("word w\n", "word {word_name.text} {at}\n")
      .replace("rule R", "rule {rule_name.text}")
  }

  page = page_of(source, columns)
  check_room(page)

  count = rules.size + 2
  names = page.other_marks.filter(mark => mark.class == "word")
  expect page.frames.size == words.size * count and names.size == words.size
  expect page.other_marks.first_where(mark => mark.class == "title")?.text == title?.text
  for at, model in models {
    frames = page.frames[at * count..(at + 1) * count]
    check_panels(frames, model, rules)
    expect names[at].text == "{word_name.text} {at}"
      and names[at].area.bottom < frames[0].border.top
    if at > 0 {
      expect page.frames[at * count - 1].border.bottom < names[at].area.top
    }

    sizes = read_rows(page, frames)
    if columns is some(most) {
      expect sizes[..sizes.size - 1].all(size => size == most) and sizes[sizes.size - 1] <= most
    }

    expect caption(frames[0], "heading") == "Underlying"
    expect caption(frames[count - 1], "heading") == "Surface"
    for number in 1..count - 1 {
      expect caption(frames[number], "heading") == "{number}. {rule_name.text}"
      is_marked = frames[number].marks.any(mark => mark.class is "added" | "cross" | "deleted")
      wording = rules[number - 1].wording().words().list().join(" ")
      expect caption(frames[number], "note") == if is_marked { wording } else { "does not apply" }
    }
  }
}

test "a word with domains has their brackets in every panel, with room for everything" (
  phrase: PhraseSample,
  samples: List<(RuleSample, Scopes)>,
) {
  model = Model.of_phrase(phrase)
  rules = samples.first_items(6).map(((rule, scopes)) => rule.scoped(scopes))
  page = page_of(model.source(rules))
  check_room(page)
  check_panels(page.frames, model, rules)
  _ = read_rows(page, page.frames)
}

test "a default has its panel before the surface, with room for everything" (
  phrase: PhraseSample,
  samples: List<(RuleSample, Scopes)>,
  label: Label,
) {
  model = Model.of_phrase(phrase)
  rules = samples.first_items(3).map(((rule, scopes)) => rule.scoped(scopes))
  page = page_of(model.source(rules, label))
  check_room(page)
  check_panels(page.frames, model, rules, label)
  _ = read_rows(page, page.frames)

  frames = page.frames[rules.size + 1..]
  expect frames.map(frame => caption(frame, "heading")) == ["Default", "Surface"]
  is_marked = not marks_of(frames[0], "added").is_empty()
  expect caption(frames[0], "note")
    == if is_marked { "default {label.name}" } else { "does not apply" }
}

test "a default's tones first appear in its panel, and a word that needs none says so" {
  source = """
    rule Doubling: spread H right by 1
    default L
    word kulamato
    sounds k u . l a . m a . t o
    tones H:1
    word kula
    sounds k u . l a
    tones H:1
    """

  frames = page_of(source).frames
  expect frames.map(
    frame => "{caption(frame, "heading")}/{caption(frame, "note")}/{read_tones(frame)}"
  )
    == [
      "Underlying//H:1",
      "1. Doubling/spread H right by 1/H:1,+2",
      "Default/default L/H:1,2 L:+3 L:+4",
      "Surface//H:1,2 L:3 L:4",
      "Underlying//H:1",
      "1. Doubling/spread H right by 1/H:1,+2",
      "Default/does not apply/H:1,2",
      "Surface//H:1,2",
    ]
}

const mende: Str = embed "../examples/mende.tiers"
const bantu: Str = embed "../examples/bantu.tiers"
const downstep: Str = embed "../examples/downstep.tiers"
const phrases: Str = embed "../examples/phrases.tiers"

// These have tones that hang far over the word's edges, and labels much wider than usual.
const crowded = """
  rule Docking: link last tone to final syllable
  rule Erasure: delete floating tones
  word overhang
  sounds a
  tones L H L H L H L H:1 L H L H
  word wide
  sounds s t r a ŋ k θ s . a . WWWWWWWW
  tones H*+L:1 !H*+LH%:1-3 L+H* 媽媽
  word bracketed
  sounds a . a . a
  tones L:(1) H:(1) L:(1) H:1 L:(1) L:(3) H:(3)
  domains WWWWWWWWWWWW:1 a:1-3 WWWWWWWWWWWW:2 媽媽媽媽:3 媽媽媽媽:1-2
  """

test "the examples and some crowded words have room for everything" {
  columns: Int? = each(none, 1, 2, 100)
  check_room(page_of(each(mende, bantu, downstep, phrases, crowded), columns))
}

test "each Mende noun has its bracket, and starts with its melody over that" {
  frames = page_of(phrases).frames[..5]
  for frame in frames {
    expect marks_of(frame, "domain").map(label => label.text) == ["noun", "noun"]
  }

  melodies = marks_of(frames[0], "bracket").map(bracket => {
    marks_of(frames[0], "tone")
      .filter(tone => is_across(bracket, tone))
      .map(tone => tone.text)
      .join(" ")
  })

  expect melodies == ["L H L", "H L"]
}

// Returns the syllables, counted from 1, that each of a panel's tones is nearest to.
fn nearest_syllables(frame: Frame) -> List<List<Int>> {
  marks_of(frame, "tone").map(tone => {
    distances = marks_of(frame, "syllable").map(syllable => (syllable.start.x - tone.start.x).abs())
    List
      .filled_by(distances.size, at => at + 1)
      .filter(number => distances[number - 1] == distances.min())
  })
}

test "a noun's floating tones stand over the noun, and not over the verb beside it" {
  source = """
    word first
    sounds b a . k u . l a
    tones H:1 L:(1) H:3
    domains noun:1 verb:2-3
    word second
    sounds b a . k u . l a
    tones H:1 L:(3) H:(3) L:3
    domains verb:1-2 Noun:3
    """

  frames = page_of(source).frames
  for frame in frames[..2] { expect nearest_syllables(frame) == [[1], [1], [3]] }
  for frame in frames[2..] { expect nearest_syllables(frame) == [[1], [3], [3], [3]] }
}

test "the key names each kind of mark, just after a sample of it" {
  page = page_of(mende)
  bottom = page.frames[page.frames.size - 1].border.bottom
  key = page.other_marks.filter(mark => mark.area.top > bottom).sorted_by(mark => mark.area.right)
  entries = key.filter(mark => mark.class is not "tone" | "cross")
  expect entries.map(mark => if mark.class == "note" { mark.text } else { mark.class }).join(", ")
    == "added, new link, removed, removed link, floating, floating tone, deleted, deleted tone"
}
