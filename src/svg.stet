// Writes a sheet as SVG, at its true size. Everything black will swell, so there's no print on it.
import markup
import ./braille
import ./sheet { Ink, Sheet, Stroke, Writing }

pub fn render(sheet: Sheet) -> Text {
  (width, height) = (sheet.page.x.length(), sheet.page.y.length())
  strokes = sheet.strokes.map(stroke => stroke_element(stroke))
  writing = sheet.writing.map(line => writing_element(line))
  picture: Html = """
    <svg xmlns="http://www.w3.org/2000/svg" width="{width / 10}.{width % 10}mm" height="{height / 10}.{height % 10}mm" viewBox="0 0 {width} {height}" role="img">
    <title>{sheet.title}</title>
    <rect width="{width}" height="{height}" fill="white"/>
    <g stroke="black" stroke-linecap="round">
    {strokes}</g>
    {writing}</svg>

    """
  picture.xml()
}

// The title of a sheet that `render` wrote, still escaped, or none for any other text.
pub fn title_of(text: Str) -> Text? {
  [_, title, _, `<g stroke="black" stroke-linecap="round">`, ..] = text.lines() else return none
  try (try title.strip_prefix("<title>")).strip_suffix("</title>")
}

fn class_of(ink: Ink) -> Text {
  match ink {
    :wall => "wall"
    :outline(place) => "outline place-{place + 1}"
    :arrow => "arrow"
    :texture_line | :texture_dot => "texture"
    :trail | :bead => "trail"
    :stop => "trail stop"
  }
}

fn stroke_element(stroke: Stroke) -> Html {
  (from, to) = (stroke.path.from, stroke.path.to)
  (class, radius) = (class_of(stroke.ink), stroke.ink.radius())

  // Some printer drivers leave out a line that has no length.
  if from == to {
    return "<circle class='{class}' cx='{from.x}' cy='{from.y}' r='{radius}' stroke='none'/>\n"
  }

  "<line class='{class}' x1='{from.x}' y1='{from.y}' x2='{to.x}' y2='{to.y}' stroke-width='{2 * radius}'/>\n"
}

// The title lets a sighted helper read the braille by pointing at it.
fn writing_element(writing: Writing) -> Html {
  var dots = List<Html>()
  for dot in braille.dots_of(writing.corner, writing.cells) {
    dots.push("<circle cx='{dot.x}' cy='{dot.y}' r='{braille.dot_radius}'/>")
  }

  class = if writing.is_label { "braille label" } else { "braille" }
  "<g class='{class}'><title>{writing.text}</title>{dots}</g>\n"
}
