// Reads panels back from the finished SVG, going only by where its marks stand, as a reader would.
import ./analysis
import ./model { Model, RuleSample, WordSample }
import ./sheet

data Item { x: Int, text: Text }
data Line { top: Int, bottom: Int, sign: Text }

type Picture {
  width: Int = 0,
  origin: Int = 0,
  tone_level: Int = 0,
  tones: List<Item> = [],
  syllables: List<Int> = [],
  sounds: List<Int> = [],
  tone_lines: List<Line> = [],
  sound_lines: List<Line> = [],
  circles: Map<Int, Int> = Map(),  // This has each one's center and radius.
  strikes: List<Int> = [],
  crosses: List<Int> = [],
}

fn number_after(element: Str, prefix: Str) -> Int {
  (_, some(rest)) = element.cut_text(prefix) else panic("no {prefix} in {element}")
  rest.cut('"').0.cut(' ').0.to_int() else panic("no number after {prefix} in {element}")
}

fn attribute(element: Str, name: Str) -> Int { number_after(element, " {name}=\"") }

fn Picture.read(edit self, element: Str) {
  class = element.cut_text(`class="`).1?.cut('"').0 else ""
  match class {
    "" if element.starts_with("<rect") => @width = attribute(element, "width")
    "" if element.starts_with("<g") => @origin = number_after(element, "translate(")
    "tone" => {
      text = (element.cut('>').1 else "").trim_suffix("</text>")
      @tones.push(Item { x: attribute(element, "x"), text })
      @tone_level = attribute(element, "y")
    }
    "syllable" => @syllables.push(attribute(element, "x"))
    "sound" => @sounds.push(attribute(element, "x"))
    "floating" => {
      radius = attribute(element, if element.starts_with("<circle") { "r" } else { "rx" })
      @circles[attribute(element, "cx")] = radius
    }
    "deleted" => @strikes.push((attribute(element, "x1") + attribute(element, "x2")) / 2)
    "cross" => @crosses.push(number_after(element, "translate("))
    "kept" | "added" | "removed" => {
      sign = if element.contains("dasharray") { "+" } else if class == "removed" { "-" } else { "" }
      line = Line { top: attribute(element, "x1"), bottom: attribute(element, "x2"), sign }
      is_from_tone = attribute(element, "y1") < @tone_level + 20
      if is_from_tone { @tone_lines.push(line) } else { @sound_lines.push(line) }
    }
    else => {}
  }
}

fn pictures(source: Str) -> List<Picture> {
  svg = sheet.draw(analysis.parse(source), none)
  var found = List<Picture>()
  for element in svg.cut_text(`<g class="key"`).0.lines() {
    if element.starts_with(`<g class="panel"`) { found.push(Picture {}) }
    if not found.is_empty() { found[found.size - 1].read(element) }
  }

  found
}

fn Picture.lines_from(self, x: Int) -> List<Line> {
  @tone_lines.filter(line => line.top == x).sorted_by(line => line.bottom)
}

fn Picture.written(self) -> Text {
  entries = @tones.sorted_by(tone => tone.x).map(tone => {
    var name = copy tone.text
    if @circles.has(tone.x) { name = "({name})" }
    if @strikes.has(tone.x) { name = "[{name}]" }
    places = @lines_from(tone.x).map(line => {
      "{line.sign}{(@syllables.find(line.bottom) else panic("a line misses its syllable")) + 1}"
    })

    if places.is_empty() { name } else { "{name}:{places.join(",")}" }
  })

  entries.join(" ")
}

fn Picture.check_order(self) {
  // A circle of this size would touch any label that came too close.
  radius = @circles.values().max() else 13
  for at in 1..@tones.size { expect @tones[at].x - @tones[at - 1].x > 2 * radius }
  for at in 1..@sounds.size { expect @sounds[at] - @sounds[at - 1] >= 18 }
  expect @tones.all(tone => radius < @origin + tone.x < @width - radius)
  expect @sounds.all(x => 9 < @origin + x < @width - 9)
  for lines in [@tone_lines, @sound_lines] {
    expect not lines.any(a => lines.any(b => a.top < b.top and a.bottom > b.bottom))
  }
}

fn Picture.check_centering(self) {
  for x in @syllables {
    below = @sound_lines.filter(line => line.top == x).map(line => line.bottom)
    expect below.sum() == x * below.size and below.all(sound => @sounds.has(sound))
    alone = @tones.filter(tone => @lines_from(tone.x).map(line => line.bottom) == [x])
    if not alone.is_empty() { expect alone[0].x + alone[alone.size - 1].x == 2 * x }
  }

  for tone in @tones {
    lines = @lines_from(tone.x)
    if lines.size > 1 {
      expect lines[0].bottom + lines[lines.size - 1].bottom == 2 * tone.x
    }
  }
}

test "the SVG shows the model's panels, in order, centered and with no crossing" (
  sample: WordSample,
  rules: List<RuleSample>,
) {
  model = Model.of(sample)
  some_rules = rules.first_items(6)
  panels = pictures(model.source(some_rules))
  expect panels.map(panel => panel.written()) == model.panels(some_rules)
  for panel in panels {
    panel.check_order()
    panel.check_centering()
    expect panel.syllables == panels[0].syllables and panel.sounds == panels[0].sounds
    expect panel.sound_lines.size == panel.sounds.size
    lost = panel.tone_lines.filter(line => line.sign == "-")
    expect panel.crosses == lost.map(line => (line.top + line.bottom) / 2)
  }
}
