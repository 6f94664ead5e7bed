// Reads panels back from the finished SVG, going only by where its marks stand, as a reader would.
import ./helpers { page_of }
import ./layout { label_radius }
import ./model { Label, Model, RuleSample, WordSample }
import ./svg { Frame, Mark, Spot }

// A line between two tiers. Its ends are the positions, on those tiers, of the items that it meets.
data Line { upper: Size, lower: Size, sign: Text }

// Each tier is in the order that it was drawn, which `check_order` finds to be from left to right.
type Picture {
  frame: Frame,
  tones: List<Mark>,
  syllables: List<Mark>,
  sounds: List<Mark>,
  tone_lines: List<Line> = [],
  sound_lines: List<Line> = [],
}

pub fn marks_of(frame: Frame, class: Str) -> List<Mark> {
  frame.marks.filter(mark => mark.class == class)
}

// A line's end meets an item if it's straight above or below, and clear of it by a few pixels at
// most.
fn item_above(tier: [Mark], end: Spot) -> Size? {
  tier.find_where(item => item.start.x == end.x and 0 <= end.y - item.area.bottom <= 4)
}

fn item_below(tier: [Mark], end: Spot) -> Size? {
  tier.find_where(item => item.start.x == end.x and 0 <= item.area.top - end.y <= 4)
}

// The middle of a line may fall between two pixels.
fn is_halfway(spot: Spot, line: Mark) -> Bool {
  (line.start.x + line.end.x - 2 * spot.x).abs() <= 1
    and (line.start.y + line.end.y - 2 * spot.y).abs() <= 1
}

// A cross that wasn't turned with its line could have a stroke that lay along it.
fn is_cross_on(cross: Mark, line: Mark) -> Bool {
  slope = F64(line.end.y - line.start.y).atan2(F64(line.end.x - line.start.x)).to_degrees()
  is_halfway(cross.start, line) and (F64(cross.degrees) - slope).abs() <= 1.0
}

fn Picture.of(frame: Frame) -> Picture {
  var picture = Picture {
    frame,
    tones: marks_of(frame, "tone"),
    syllables: marks_of(frame, "syllable"),
    sounds: marks_of(frame, "sound"),
  }

  crosses = marks_of(frame, "cross")
  for line in frame.marks.filter(mark => mark.class is "kept" | "added" | "removed") {
    is_crossed = crosses.any(cross => is_cross_on(cross, line))
    expect is_crossed == (line.class == "removed") and line.is_dashed == (line.class == "added")
    sign = if line.is_dashed { "+" } else if is_crossed { "-" } else { "" }
    if item_above(picture.tones, line.start) is some(upper) {
      lower = item_below(picture.syllables, line.end) else panic("a line misses its syllable")
      picture.tone_lines.push(Line { upper, lower, sign })
    } else {
      upper = item_above(picture.syllables, line.start) else panic("a line starts nowhere")
      lower = item_below(picture.sounds, line.end) else panic("a line misses its sound")
      picture.sound_lines.push(Line { upper, lower, sign })
    }
  }

  picture
}

fn lines_from(lines: [Line], upper: Int) -> List<Line> {
  lines.filter(line => line.upper == upper).sorted_by(line => line.lower)
}

fn is_ring_around(ring: Mark, tone: Mark) -> Bool {
  ring.start == tone.start and ring.area.holds(tone.area)
}

fn is_strike_through(strike: Mark, tone: Mark) -> Bool {
  is_halfway(tone.start, strike) and strike.area.holds(tone.area)
}

// Writes the tones in the notation of notation.tests.
fn Picture.written(self) -> Text {
  var entries = List<Text>()
  for at, tone in @tones {
    var name = copy tone.text
    if marks_of(@frame, "floating").any(ring => is_ring_around(ring, tone)) { name = "({name})" }
    if marks_of(@frame, "deleted").any(strike => is_strike_through(strike, tone)) {
      name = "[{name}]"
    }

    places = lines_from(@tone_lines, at).map(line => "{line.sign}{line.lower + 1}")
    entries.push(if places.is_empty() { name } else { "{name}:{places.join(",")}" })
  }

  entries.join(" ")
}

// Writes the sounds that each syllable has lines to, as they're typed in an analysis.
fn Picture.written_sounds(self) -> Text {
  syllables = List.filled_by(@syllables.size, at => {
    lines_from(@sound_lines, at).map(line => "{line.sign}{@sounds[line.lower].text}").join(" ")
  })

  syllables.join(" . ")
}

fn Picture.check_order(self) {
  // A circle of this size would touch any label that came too close.
  radius = marks_of(@frame, "floating").map(ring => ring.area.right - ring.start.x).max() else 13
  for at in 1..@tones.size {
    expect @tones[at].start.x - @tones[at - 1].start.x > 2 * radius
  }

  for at in 1..@sounds.size { expect @sounds[at].start.x - @sounds[at - 1].start.x >= 18 }
  expect @tones.all(
    tone => @frame.border.left + radius < tone.start.x < @frame.border.right - radius
  )
  expect @sounds.all(sound => @frame.border.left + 9 < sound.start.x < @frame.border.right - 9)

  for tier in [@tones, @syllables, @sounds] {
    for at in 1..tier.size {
      expect tier[at - 1].area.right < tier[at].area.left
        and tier[at - 1].start.y == tier[at].start.y
    }
  }

  expect @tones.all(tone => tone.area.bottom < @syllables[0].area.top)
  expect @syllables[0].area.bottom < @sounds[0].area.top
  for lines in [@tone_lines, @sound_lines] {
    expect not lines.any(a => lines.any(b => a.upper < b.upper and a.lower > b.lower))
  }
}

fn Picture.check_centering(self) {
  var alone = List.filled(@syllables.size, List<Int>())
  for at, tone in @tones {
    below = lines_from(@tone_lines, at).map(line => line.lower)
    if below is [only] { alone[only].push(tone.start.x) }
    if below.size > 1 {
      expect @syllables[below[0]].start.x + @syllables[below[below.size - 1]].start.x
        == 2 * tone.start.x
    }
  }

  for at, syllable in @syllables {
    x = syllable.start.x
    below = lines_from(@sound_lines, at).map(line => @sounds[line.lower].start.x)
    expect below.sum() == x * below.size
    contour = alone[at]
    if not contour.is_empty() { expect contour[0] + contour[contour.size - 1] == 2 * x }
  }
}

// A tone with no lines is over its home, or else it's just a `slot` from the next tone on the way.
fn Picture.check_over_homes(self, homes: [Int], slot: Int) {
  expect homes.size == @tones.size
  for at, tone in @tones {
    if @tone_lines.any(line => line.upper == at) { continue }
    way = (@syllables[homes[at]].start.x - tone.start.x).sign()
    if way != 0 {
      expect @tones.get(at + way)?.start.x == tone.start.x + way * slot
    }
  }
}

// A tone with no lines is nearer its home than any other syllable, unless it has to stand beyond a
// tone whose lines are centered beyond that home.
fn Picture.check_nearest(self, homes: [Int]) {
  for at, tone in @tones {
    if @tone_lines.any(line => line.upper == at) { continue }
    is_cut_off = @tone_lines.any(line => {
      below = lines_from(@tone_lines, line.upper)
      way = (below[0].lower + below[below.size - 1].lower - 2 * homes[at]).sign()
      way == (at - line.upper).sign()
    })

    distances = @syllables.map(syllable => (syllable.start.x - tone.start.x).abs())
    expect is_cut_off or distances.count(distance => distance <= distances[homes[at]]) == 1
  }
}

// Each panel shows the tones that the rules before its own have left.
fn check_floating_tones(
  panels: [Picture],
  model: Model,
  rules: [RuleSample],
  default_label: Label?,
) {
  radius =
    panels.flat_map(panel => panel.tones.map(tone => label_radius(tone.text))).max() else return
  var current = copy model
  for at, panel in panels {
    if 2 <= at < rules.size + 2 { _ = current.apply(rules[at - 2]) }
    if at == rules.size + 1 and default_label is some(label) { _ = current.fill(label) }
    homes = current.tones.map(tone => tone.home)
    panel.check_over_homes(homes, 2 * radius + 4)
    panel.check_nearest(homes)
  }
}

// No ring, strike or cross is left over, once the panel has been read.
fn Picture.check_no_strays(self) {
  expect marks_of(@frame, "floating").size == @written().count("(")
  expect marks_of(@frame, "deleted").size == @written().count("[")
  expect marks_of(@frame, "cross").size == @tone_lines.count(line => line.sign == "-")
  expect @sound_lines.size == @sounds.size
}

// Reads each bracket as its label and the sounds that it's under, which are counted from 0.
fn Picture.domains(self) -> List<(Text, List<Int>)> {
  brackets = marks_of(@frame, "bracket")
  labels = marks_of(@frame, "domain")
  expect labels.size == brackets.size
  areas = (@sounds + brackets + labels).map(mark => mark.area)
  for at in @sounds.size..areas.size {
    expect not areas[..at].any(other => other.overlaps(areas[at]))
  }

  var domains = List<(Text, List<Int>)>(), rows = Map<Text, Int>()
  for bracket in brackets {
    expect @sounds[0].area.bottom < bracket.area.top
    label = labels.first_where(label => {
      is_across(bracket, label) and 0 < label.area.top - bracket.area.bottom <= 4
    }) else panic("a bracket has no label")

    expect rows.get_or_insert(label.text, bracket.area.top) == bracket.area.top
    above = List.filled_by(@sounds.size, at => at).filter(at => is_across(bracket, @sounds[at]))
    domains.push((label.text, above))
  }

  expect Set.of(rows.values()).size == rows.size and rows.values().is_sorted()
  domains
}

// Whether a bracket reaches from one side of a mark to the other.
pub fn is_across(bracket: Mark, mark: Mark) -> Bool {
  bracket.area.left <= mark.area.left and mark.area.right <= bracket.area.right
}

fn domains_by_sounds(model: Model) -> List<(Text, List<Int>)> {
  model.domains.map(((name, run)) => {
    start = model.syllables[..run.first].sum(sounds => sounds.size)
    end = model.syllables[..run.last + 1].sum(sounds => sounds.size)
    (copy name.name, List.filled_by(end - start, at => start + at))
  })
}

// Returns where the syllables and the sounds stand in their panel.
fn Picture.footing(self) -> List<(Int, Int)> {
  (@syllables + @sounds).map(
    item => (item.start.x - @frame.border.left, item.start.y - @frame.border.top)
  )
}

pub fn read_tones(frame: Frame) -> Text { Picture.of(frame).written() }

pub fn check_panels(
  frames: [Frame],
  model: Model,
  rules: [RuleSample],
  default_label: Label? = none,
) {
  panels = frames.map(Picture.of)
  expect panels.map(panel => panel.written()) == model.panels(rules, default_label)
  if not model.domains.is_empty() { check_floating_tones(panels, model, rules, default_label) }
  for panel in panels {
    expect panel.written_sounds() == model.sounds()
    expect panel.syllables.all(syllable => syllable.text == "σ")
    expect panel.domains() == domains_by_sounds(model)
    panel.check_order()
    panel.check_centering()
    panel.check_no_strays()
    expect panel.footing() == panels[0].footing()

    xs = panel.syllables.map(syllable => syllable.start.x)
    for at in 2..xs.size { expect xs[at] - xs[at - 1] == xs[1] - xs[0] }
  }
}

test "the SVG shows the model's panels, in order, centered and with no crossing" (
  sample: WordSample,
  rules: List<RuleSample>,
) {
  model = Model.of(sample)
  some_rules = rules.first_items(6)
  page = page_of(model.source(some_rules))
  check_panels(page.frames, model, some_rules)
}
