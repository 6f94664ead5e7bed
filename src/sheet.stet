// Sets the panels of every word on one SVG sheet, in rows that are read like text.
import markup
import unicode/wrapping
import ./derivation { Step }
import ./diagram { Levels }
import ./ink { Point, Style }
import ./layout { Layout, circle_radius }
import ./measure { text_width }
import ./word { Word }

pub type Columns = Int where it >= 1, "must be at least 1"

const margin = 24
const gutter = 62  // This holds the names of the tiers.
const padding = 12
const gap = 10
const line_height = 16
const least_panel_width = 176
const key_entry_width = 124
const usual_row_width = 1100

// A sheet grows downward, and as wide as it has to.
pub type Sheet { columns: Columns?, marks: List<Html> = [], width: Int = 0, bottom: Int = margin }

// Without `columns`, a row has as many panels as fit on a screen.
pub fn Sheet.new(title: Text?, columns: Columns?) -> Sheet {
  var sheet = Sheet { columns }
  if title is some(text) {
    sheet.add_heading(text, :title)
    sheet.bottom += gap
  }

  sheet
}

// Adds the key, and returns the SVG.
pub fn Sheet.finish(take self) -> Text {
  var sheet = self
  sheet.add_key()

  width = sheet.width + margin
  height = sheet.bottom + margin
  svg: Html = """
    <svg xmlns="http://www.w3.org/2000/svg" width="{width}" height="{height}" viewBox="0 0 {width} {height}" font-family="'Charis SIL', 'Doulos SIL', 'Times New Roman', 'Liberation Serif', serif" fill="#222" stroke-width="1.2">
    <rect width="{width}" height="{height}" fill="#fff"/>
    {sheet.marks}</svg>

    """

  svg.xml()
}

fn Sheet.add_heading(edit self, text: Str, style: Style) {
  @marks.push(ink.caption(Point { x: margin, y: @bottom + style.size }, text, style))
  @width = max(@width, margin + text_width(text, style.size))
  @bottom += style.size + 14
}

pub fn Sheet.add_word(edit self, word: Word, steps: [Step]) {
  @add_heading(word.name, :word)

  panels = steps.map(step => step.panel)
  layout = Layout.of(word, panels)
  levels = Levels.of(word, layout, panels)
  (left, right) = layout.extent(word.syllables.size)

  room = max(right - left, least_panel_width - 2 * padding)
  captions = steps.map(step => caption_lines(step, room))
  var inner_width = room, most_lines = 0
  for lines in captions {
    most_lines = max(most_lines, lines.size)
    for (text, style) in lines { inner_width = max(inner_width, text_width(text, style.size)) }
  }

  width = inner_width + 2 * padding
  origin = Point { x: (width - left - right) / 2, y: 2 * padding + most_lines * line_height }
  height = origin.y + levels.bottom + padding
  per_row = @columns else even_row_size(steps.size, width)
  var top = @bottom
  for at, step in steps {
    if at % per_row == 0 {
      top = @bottom
      @add_tier_names(top + origin.y, levels)
      @bottom += height + gap
    }

    x = margin + gutter + at % per_row * (width + gap)
    tiers = diagram.draw(word, step.panel, layout.tone_centers[at], layout, levels)
    @marks.push("""
      <g class="panel" transform="translate({x} {top})">
      <rect width="{width}" height="{height}" rx="5" fill="#fcfbf8" stroke="#d9d5cb"/>
      {draw_caption(captions[at])}<g transform="translate({origin.x} {origin.y})">
      {tiers}</g>
      </g>

      """)
    @width = max(@width, x + width)
  }

  @bottom += gap
}

// Uses as few rows as will fit, and evens them out, so that six panels aren't split five and one.
fn even_row_size(panel_count: Size, panel_width: Int) -> Int {
  most = max(1, usual_row_width / (panel_width + gap))
  panel_count.ceil_div(panel_count.ceil_div(most))
}

fn Sheet.add_key(edit self) {
  y = @bottom + circle_radius
  start = Point { x: -circle_radius, y: 0 }
  end = Point { x: circle_radius, y: 0 }
  center = Point { x: 0, y: 0 }
  entries = [
    (ink.line(start, end, :added), "new link"),
    (ink.line(start, end, :removed), "removed link"),
    (ink.tone(center, "T", :floating), "floating tone"),
    (ink.tone(center, "T", :deleted), "deleted tone"),
  ]

  for at, (sample, meaning) in entries {
    x = margin + gutter + circle_radius + at * key_entry_width
    label = ink.caption(Point { x: circle_radius + 7, y: 4 }, meaning, :note)
    @marks.push("""
      <g class="key" transform="translate({x} {y})">
      {sample}{label}</g>

      """)
  }

  @width = max(@width, margin + gutter + entries.size * key_entry_width)
  @bottom = y + circle_radius
}

fn Sheet.add_tier_names(edit self, top: Int, levels: Levels) {
  for (name, level) in [
    ("tones", levels.tones),
    ("syllables", levels.syllables),
    ("sounds", levels.sounds),
  ] {
    @marks.push(ink.caption(Point { x: margin, y: top + level + 5 }, name, :note))
  }
}

fn caption_lines(step: Step, room: Int) -> List<(Text, Style)> {
  wrapped(step.heading, :heading, room) + wrapped(step.note, :note, room)
}

fn wrapped(text: Str, style: Style, room: Int) -> List<(Text, Style)> {
  if text.is_empty() { return [] }
  lines = wrapping.at_spaces(text, F64(room), part => F64(text_width(part, style.size)))
  lines.map(line => (line, style))
}

fn draw_caption(lines: [(Text, Style)]) -> List<Html> {
  var marks = List<Html>()
  for at, (text, style) in lines {
    marks.push(ink.caption(Point { x: padding, y: 2 * padding + at * line_height }, text, style))
  }

  marks
}
