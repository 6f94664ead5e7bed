// The marks that a figure is made of. They're styled by attributes and not by CSS, which several of
// the programs that put an SVG in a paper ignore.
import markup
import ./layout { circle_radius, domain_font_size, font_size, label_radius }
import ./panel { LineMark, ToneMark }

pub data Point { x: Int, y: Int }

pub fn line(from: Point, to: Point, mark: LineMark) -> Html {
  match mark {
    :kept => """
      <line class="kept" x1="{from.x}" y1="{from.y}" x2="{to.x}" y2="{to.y}" stroke="#222"/>

      """
    :added => """
      <line class="added" x1="{from.x}" y1="{from.y}" x2="{to.x}" y2="{to.y}" stroke="#0b61b0" stroke-width="1.7" stroke-dasharray="5 3.5"/>

      """
    :removed => """
      <line class="removed" x1="{from.x}" y1="{from.y}" x2="{to.x}" y2="{to.y}" stroke="#777"/>
      {cross_on(from, to)}
      """
  }
}

// The cross turns with its line, so that neither of its strokes can lie along that.
fn cross_on(from: Point, to: Point) -> Html {
  degrees = F64(to.y - from.y).atan2(F64(to.x - from.x)).to_degrees().to_int_clamped(-180, 180)
  """
    <path class="cross" d="M-5 -5L5 5M-5 5L5 -5" transform="translate({(from.x + to.x) / 2} {(from.y + to.y) / 2}) rotate({degrees})" stroke="#c4261d" stroke-width="1.8"/>

    """
}

pub fn tone(center: Point, label: Str, mark: ToneMark) -> Html {
  radius = label_radius(label)
  Point { x, y } = center
  decoration: Html = match mark {
    :linked => ""
    :floating if radius == circle_radius => """
      <circle class="floating" cx="{x}" cy="{y}" r="{radius}" fill="none" stroke="#222"/>

      """
    :floating => """
      <ellipse class="floating" cx="{x}" cy="{y}" rx="{radius}" ry="{circle_radius}" fill="none" stroke="#222"/>

      """
    :deleted => """
      <line class="deleted" x1="{x - radius + 2}" y1="{y + 9}" x2="{x + radius - 2}" y2="{y - 9}" stroke="#c4261d" stroke-width="1.8"/>

      """
  }

  "{item("tone", center, label)}{decoration}"
}

// Writes a tone, a syllable or a sound, centered on a point.
pub fn item(tier: Str, center: Point, label: Str) -> Html {
  """
    <text class="{tier}" x="{center.x}" y="{center.y + font_size / 3}" font-size="{font_size}" text-anchor="middle">{label}</text>

    """
}

// Draws a bracket that opens upward, with a domain's name under it.
pub fn bracket(left: Int, right: Int, top: Int, name: Str) -> Html {
  bottom = top + 6
  """
    <polyline class="bracket" points="{left},{top} {left},{bottom} {right},{bottom} {right},{top}" fill="none" stroke="#666"/>
    <text class="domain" x="{(left + right) / 2}" y="{bottom + domain_font_size + 1}" font-size="{domain_font_size}" text-anchor="middle" fill="#666">{name}</text>

    """
}

pub table Style | size: Int | weight: Str | color: Str {
  title         | 24        | "bold"      | "#222"
  word          | 18        | "normal"    | "#222"
  heading       | 14        | "bold"      | "#222"
  note          | 12        | "normal"    | "#666"
}

// Writes text from the left end of its baseline.
pub fn caption(start: Point, text: Str, style: Style) -> Html {
  """
    <text class="{style.name}" x="{start.x}" y="{start.y}" font-size="{style.size}" font-weight="{style.weight}" fill="{style.color}">{text}</text>

    """
}

test "a label can't become markup" {
  expect item("sound", Point { x: 0, y: 0 }, "<a>&").xml().contains(">&lt;a&gt;&amp;</text>")
}
