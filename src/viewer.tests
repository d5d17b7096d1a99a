// Reads a finished SVG, for the other modules' tests. It uses none of the code that drew it.
import vectors { Vec2, vec2 }

// A place in the picture, in pixels.
pub type Spot = Vec2<F64>

// The radius takes in the letter's outline, or the ring that it has in place of one.
pub data Letter { name: Text, at: Spot, radius: F64, has_ring: Bool, tooltip: Text }

pub data Line { from: Spot, to: Spot }
pub data Disc { center: Spot, radius: F64 }
pub data Curve { from: Spot, control: Spot, to: Spot }

// A number or an end label. The tick begins at the edge of the letter that's meant. The text and
// its white edge fill a box of `half_size` around the center.
pub data Label { text: Text, center: Spot, half_size: Spot, tick: Line }

// A row of the caption or the title, which begins at the left end of its baseline.
pub data Row { text: Text, start: Spot, font_size: F64 }

pub data Picture {
  frame: Line,  // This runs from the top left corner to the bottom right.
  letters: List<Letter>,
  backbone: List<Spot>,
  rungs: List<Line>,
  arcs: List<Curve>,
  loops: List<Disc>,  // These are the tints.
  halos: List<Disc>,  // These show overlaps.
  labels: List<Label>,
  title: List<Row>,
  caption: List<Row>,
  backbone_width: F64,
  rung_width: F64,
}

pub fn view(text: Str) -> Picture {
  [backbone] = elements(text, "backbone") else panic("there isn't just one backbone")
  outline = stroke_width(text, ".letter circle")
  ring = stroke_width(text, ".interlocked circle")
  ticks = elements(text, "tick")
  labels = elements(text, "number")
  type_size = styled(text, ".number", "font-size")
  white_edge = stroke_width(text, ".number") / 2.0
  Picture {
    frame: frame(text.lines()[0]),
    letters: elements(text, "letter ").map(element => Letter {
      name: between(between(element, "<text", "/text>"), ">", "<"),
      at: spot(between(element, "translate(", ")")),
      radius: number(attribute(element, "r"))
        + if has_ring(element) { ring / 2.0 } else { outline / 2.0 },
      has_ring: has_ring(element),
      tooltip: between(element, "<title>", "<"),
    }),
    backbone: attribute(backbone, "points").words().map(point => spot(point)),
    rungs: elements(text, "rung").map(element => line(element)),
    arcs: elements(text, "arc").map(element => curve(element)),
    loops: ["hairpin", "bulge", "interior", "branching"].flat_map(kind => discs(text, kind)),
    halos: discs(text, "overlap"),
    labels: List.filled_by(labels.size, index => {
      written = between(labels[index], ">", "<")
      Label {
        text: written,
        center: spot_in(labels[index], "x", "y"),
        half_size: ems_of(written) * (type_size / 2.0) + vec2(white_edge, white_edge),
        tick: line(ticks[index]),
      }
    }),
    title: rows(text, "title"),
    caption: rows(text, "caption"),
    backbone_width: stroke_width(text, ".backbone"),
    rung_width: stroke_width(text, ".rung"),
  }
}

pub fn Curve.spot_at(self, t: F64) -> Spot {
  @from * (1.0 - t).powi(2) + @control * (2.0 * t * (1.0 - t)) + @to * t.powi(2)
}

pub fn Picture.caption_rows(self) -> List<Text> { @caption.map(row => row.text) }

// The width and height of a label's type, in Helvetica.
fn ems_of(label: Str) -> Spot {
  vec2(label.char_list().sum(glyph => if glyph == '′' { 0.188 } else { 0.556 }), 0.74)
}

// This is 0 under the text or its white edge.
pub fn Label.distance_to(self, at: Spot) -> F64 {
  ((at - @center).abs() - @half_size).max(vec2(0.0, 0.0)).length()
}

pub fn between(text: Str, before: Str, after: Str) -> Text {
  (text.cut_text(before).1 else panic("no {before} in {text}")).cut_text(after).0
}

pub fn elements(text: Str, class: Str) -> List<Str> {
  text.lines().filter(element => element.contains(" class=\"{class}"))
}

fn attribute(element: Str, name: Str) -> Text { between(element, " {name}=\"", "\"") }

fn has_ring(letter: Str) -> Bool { letter.contains(" interlocked") }

fn number(text: Str) -> F64 { text.to_float() else panic("{text} isn't a number") }

fn styled(text: Str, selector: Str, property: Str) -> F64 {
  number(between(between(text, "{selector} \{", "}"), "{property}: ", ";").trim_suffix("px"))
}

fn stroke_width(text: Str, selector: Str) -> F64 { styled(text, selector, "stroke-width") }

fn frame(element: Str) -> Line {
  [x, y, width, height] = attribute(element, "viewBox").words().map(word => number(word))
    else panic("{element} has no frame")
  Line { from: vec2(x, y), to: vec2(x + width, y + height) }
}

fn rows(text: Str, class: Str) -> List<Row> {
  transform = between(text, "<g transform=\"", "\"")
  origin = spot(between(transform, "translate(", ")"))
  zoom = number(between(transform, "scale(", ")"))
  elements(text, class).map(element => Row {
    text: unescaped(between(element, "\">", "<")),
    start: origin + spot_in(element, "x", "y") * zoom,
    font_size: styled(text, ".{class}", "font-size") * zoom,
  })
}

fn unescaped(text: Str) -> Text {
  var plain: Text = text
  for (name, character) in [("lt", "<"), ("gt", ">"), ("quot", "\""), ("#39", "'"), ("amp", "&")] {
    plain = plain.replace("&{name};", character)
  }

  plain
}

fn spot(text: Str) -> Spot {
  (x, some(y)) = text.cut(',') else panic("{text} isn't a point")
  vec2(number(x), number(y))
}

fn spot_in(element: Str, x: Str, y: Str) -> Spot {
  vec2(number(attribute(element, x)), number(attribute(element, y)))
}

fn line(element: Str) -> Line {
  Line { from: spot_in(element, "x1", "y1"), to: spot_in(element, "x2", "y2") }
}

fn discs(text: Str, class: Str) -> List<Disc> {
  elements(text, class).map(element => Disc {
    center: spot_in(element, "cx", "cy"),
    radius: number(attribute(element, "r")),
  })
}

fn curve(element: Str) -> Curve {
  path = attribute(element, "d")
  ["M", from, "Q", control, to] = path.words().list() else panic("{path} isn't one curve")
  Curve { from: spot(from), control: spot(control), to: spot(to) }
}
