// Reads a finished SVG into marks, each at its place on the sheet. It takes an element to a line.
import ./measure { text_width }

pub data Spot { x: Int, y: Int }
pub data Area { left: Int, top: Int, right: Int, bottom: Int }

// A line runs from `start` to `end`, which are a bracket's corners. For any other mark, they're
// both its center.
pub data Mark {
  class: Text,
  area: Area,
  start: Spot,
  end: Spot,
  text: Text = "",
  is_dashed: Bool = false,
  degrees: Int = 0,  // This is how far a cross is turned.
}

// A panel's border, and what's drawn as part of that panel.
pub data Frame { border: Area, marks: List<Mark> = [] }

pub data Page { area: Area, frames: List<Frame> = [], other_marks: List<Mark> = [] }

pub fn Area.holds(self, inner: Area) -> Bool {
  @left <= inner.left and inner.right <= @right and @top <= inner.top and inner.bottom <= @bottom
}

pub fn Area.overlaps(self, other: Area) -> Bool {
  @left < other.right and other.left < @right and @top < other.bottom and other.top < @bottom
}

fn value(element: Str, name: Str) -> Str? { element.cut_text(" {name}=\"").1?.cut('"').0 }

fn number(element: Str, name: Str) -> Int {
  value(element, name)?.to_int() else panic("no number for {name} in {element}")
}

fn Spot.plus(self, x: Int, y: Int) -> Spot { Spot { x: @x + x, y: @y + y } }

fn Spot.at(self, element: Str, x_name: Str, y_name: Str) -> Spot {
  @plus(number(element, x_name), number(element, y_name))
}

fn Spot.translated(self, element: Str) -> Spot {
  transform = value(element, "transform") else return self
  pair = transform.trim_prefix("translate(").cut(')').0
  [x, y] = pair.words().filter_map(word => word.to_int()) else panic("can't follow {transform}")
  @plus(x, y)
}

fn Spot.around(self, half_width: Int, half_height: Int) -> Area {
  Area {
    left: @x - half_width,
    top: @y - half_height,
    right: @x + half_width,
    bottom: @y + half_height,
  }
}

fn rectangle(element: Str, corner: Spot) -> Area {
  far = corner.at(element, "width", "height")
  Area { left: corner.x, top: corner.y, right: far.x, bottom: far.y }
}

// A letter's middle is about a third of an em above its baseline.
fn read_text(element: Str, origin: Spot, class: Str) -> Mark {
  text = (element.cut('>').1 else "").trim_suffix("</text>")
  size = number(element, "font-size")
  half_width = text_width(text, size) / 2
  is_centered = value(element, "text-anchor") == "middle"
  center = origin.at(element, "x", "y").plus(if is_centered { 0 } else { half_width }, -size / 3)
  Mark { class, text, area: center.around(half_width, size / 2), start: center, end: center }
}

fn is_dashed(element: Str) -> Bool {
  pattern = value(element, "stroke-dasharray") else return false
  pattern.words().all(length => length.to_float() is some(pixels) and 1.0 <= pixels <= 10.0)
}

// A bracket goes down, across and up again.
fn read_bracket(element: Str, origin: Spot, class: Str) -> Mark {
  points = (value(element, "points") else "").replace(",", " ")
  [x1, y1, x2, y2, x3, y3, x4, y4] =
    points.words().filter_map(word => word.to_int()) else panic("can't follow {element}")
  expect x1 == x2 and x2 < x3 and x3 == x4 and y1 == y4 and y4 < y3 and y3 == y2
  expect value(element, "fill") == "none"
  (start, end) = (origin.plus(x1, y1), origin.plus(x3, y3))
  Mark {
    class,
    area: Area { left: start.x, top: start.y, right: end.x, bottom: end.y },
    start,
    end,
  }
}

fn read_stroke(element: Str, origin: Spot, class: Str) -> Mark {
  // A mark with no color wouldn't be seen.
  expect value(element, "stroke") is some(color) and color.starts_with("#") and color != "#fff"

  if element.starts_with("<line") {
    start = origin.at(element, "x1", "y1")
    end = origin.at(element, "x2", "y2")
    area = Area {
      left: min(start.x, end.x),
      top: min(start.y, end.y),
      right: max(start.x, end.x),
      bottom: max(start.y, end.y),
    }

    return Mark { class, area, start, end, is_dashed: is_dashed(element) }
  }

  if element.starts_with("<polyline") { return read_bracket(element, origin, class) }
  if element.starts_with("<path") {
    expect value(element, "d") == "M-5 -5L5 5M-5 5L5 -5"
    degrees = element.cut_text("rotate(").1?.cut(')').0.to_int() else panic("no angle in {element}")
    return Mark { class, area: origin.around(5, 5), start: origin, end: origin, degrees }
  }

  // A ring that was filled would hide its tone.
  expect value(element, "fill") == "none"
  center = origin.at(element, "cx", "cy")
  (across, down) = if element.starts_with("<circle") { ("r", "r") } else { ("rx", "ry") }
  area = center.around(number(element, across), number(element, down))
  Mark { class, area, start: center, end: center }
}

pub fn read(svg: Str) -> Page {
  lines = svg.lines()
  corner = Spot { x: 0, y: 0 }
  var page = Page { area: rectangle(lines[0], corner) }
  expect value(lines[0], "viewBox") == "0 0 {page.area.right} {page.area.bottom}"
  expect rectangle(lines[1], corner) == page.area and lines.last() == "</svg>"

  // This has the origin of each group that's open, and whether it's part of a panel.
  var groups: List<(Spot, Bool)> = [(corner, false)]
  for element in lines[2..lines.size - 1] {
    (outer, is_in_panel) = groups[groups.size - 1]
    origin = outer.translated(element)
    class = value(element, "class") else ""
    match element.cut(' ').0 {
      "<g" => groups.push((origin, is_in_panel or class == "panel"))
      "</g>" => _ = groups.pop()
      "<rect" => page.frames.push(Frame { border: rectangle(element, origin) })
      "<text" => page.add(read_text(element, origin, class), is_in_panel)
      else => page.add(read_stroke(element, origin, class), is_in_panel)
    }
  }

  expect groups.size == 1
  page
}

fn Page.add(edit self, take mark: Mark, is_in_panel: Bool) {
  if is_in_panel { @frames[@frames.size - 1].marks.push(mark) } else { @other_marks.push(mark) }
}
