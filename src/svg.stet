// Writes a Drawing as an SVG picture.
import markup
import unicode
import vectors { vec2 }
import ./arcs { Arc }
import ./caption { Row, Topic }
import ./drawing { Drawing }
import ./ink { pixels, pixels_per_step }
import ./labels { Label }
import ./layout { Vec, letter_radius }
import ./strand { Start, Strand }

const style: Html = embed "style.svg"
const margin = 24.0

// In a picture that's more pixels across than this, the caption grows, to be read at a glance.
const screen_size = 1000.0

// The part of the plane that the strand takes up, in pixels.
data Bounds { low: Vec, high: Vec }

// The caption's elements, and the room that they take.
data Caption { elements: List<Html>, size: Vec }

pub fn render(picture: Drawing, title: Str? = none) -> Text {
  Bounds { low, high } = bounds_of(picture)
  words = lay_out_caption(caption.rows(picture, title))
  zoom = max(1.0, ((high - low).max_abs_component() / screen_size).round_to(1))
  width = max(high.x - low.x, words.size.x * zoom).ceil()
  height = (high.y - low.y + words.size.y * zoom).ceil()
  left = ((low.x + high.x - width) / 2.0).floor()
  layers = loop_discs(picture)
    + halos(picture)
    + [backbone(picture)]
    + rungs(picture)
    + picture.arcs.map(arc => arc_path(arc))
    + letters(picture)
    + picture.labels.all().flat_map(label => label_elements(label))
  document: Html = """
    <svg xmlns="http://www.w3.org/2000/svg" width="{width}" height="{height}" viewBox="{left} {low.y} {width} {height}">
    {style}<rect x="{left}" y="{low.y}" width="{width}" height="{height}" fill="white"/>
    {layers}<g transform="translate({left},{high.y}) scale({zoom})">
    {words.elements}</g>
    </svg>

    """
  document.xml()
}

fn coordinates(at: Vec) -> Text { "{pixels(at.x)},{pixels(at.y)}" }

fn bounds_of(picture: Drawing) -> Bounds {
  places = picture.layout.backbone.map(point => point.at)
    + picture.arcs.flat_map(arc => arc.turning_points() + [arc.from, arc.to])
    + picture.labels.all().flat_map(label => [
      label.patch.center - label.patch.half_size,
      label.patch.center + label.patch.half_size,
    ])
  var low = places[0], high = low
  for at in places { (low, high) = (low.min(at), high.max(at)) }

  border = vec2(margin, margin)
  Bounds {
    low: (low * pixels_per_step - border).map(F64.floor),
    high: (high * pixels_per_step + border).map(F64.ceil),
  }
}

fn lay_out_caption(rows: [Row]) -> Caption {
  var elements = List<Html>(), width = 0.0, y = 0.0
  for row in rows {
    // The viewer chooses the font, so a row's width is a generous guess.
    (class, row_width, row_height) = if row.topic is :title {
      ("title", row.text.char_list().sum(glyph => width_in_title(glyph)), 26.0)
    } else {
      ("caption", 7.5 * F64(unicode.display_width(row.text)), 20.0)
    }

    y += row_height
    width = max(width, row_width)
    elements.push(key(row.topic, y - 4.5))
    elements.push("<text class=\"{class}\" x=\"{margin + 14.0}\" y=\"{y}\">{row.text}</text>\n")
  }

  Caption { elements, size: vec2(width + 2.0 * margin, y + margin) }
}

// The pixels to allow for a character in the title's bold type. Unlike the rest of the caption, a
// title may be all wide characters.
fn width_in_title(glyph: Char) -> F64 {
  match glyph {
    'M' | 'W' | 'm' | 'w' | '%' | '@' => 20.0
    'A'..='Z' | '&' => 16.0
    ' '..='~' => 13.0
    else => if unicode.display_width("{glyph}") > 1 { 26.0 } else { 22.0 }
  }
}

// Returns the sample that goes before a row of the caption.
fn key(topic: Topic, y: F64) -> Html {
  match topic {
    :title | :plain => ""
    :loops(kind) => "<circle class=\"key {kind.name}\" cx=\"{margin}\" cy=\"{y}\" r=\"7\"/>"
    :overlap => "<circle class=\"key overlap\" cx=\"{margin}\" cy=\"{y}\" r=\"7\"/>"
    :arcs => "<path class=\"key arc\" d=\"M {margin - 8.0},{y + 4.0} q 8,-14 16,0\"/>"
  }
}

// Puts a red disc behind each letter that's part of an overlap.
fn halos(picture: Drawing) -> List<Html> {
  var elements = List<Html>()
  for run in picture.overlaps.flat_map(overlap => overlap.runs) {
    for at in picture.layout.letters[run.first..run.last + 1] {
      elements.push(disc("overlap", at, 0.7))
    }
  }

  elements
}

fn disc(class: Str, center: Vec, radius: F64) -> Html {
  """
    <circle class="{class}" cx="{pixels(center.x)}" cy="{pixels(center.y)}" r="{pixels(radius)}"/>

    """
}

// Tints each loop by its kind.
fn loop_discs(picture: Drawing) -> List<Html> {
  var discs = List<Html>()
  for index, node in picture.loops {
    if node.kind() is :exterior { continue }
    circle = picture.layout.circles[index]
    discs.push(disc(node.kind().name, circle.center, circle.radius))
  }

  discs
}

fn backbone(picture: Drawing) -> Html {
  points = picture.layout.backbone.map(point => coordinates(point.at))
  "<polyline class=\"backbone\" points=\"{points.join(" ")}\"/>\n"
}

fn rungs(picture: Drawing) -> List<Html> {
  places = picture.layout.letters
  picture.rungs.map(pair => line("rung", places[pair.left], places[pair.right]))
}

fn line(class: Str, from: Vec, to: Vec) -> Html {
  """
    <line class="{class}" x1="{pixels(from.x)}" y1="{pixels(from.y)}" x2="{pixels(to.x)}" y2="{pixels(to.y)}"/>

    """
}

fn arc_path(arc: Arc) -> Html {
  """
    <path class="arc" d="M {coordinates(arc.from)} Q {coordinates(arc.control)} {coordinates(arc.to)}"/>

    """
}

fn label_elements(label: Label) -> List<Html> {
  text: Html = """
    <text class="number" x="{pixels(label.patch.center.x)}" y="{pixels(label.patch.center.y)}" dy="4">{label.text}</text>

    """
  [line("tick", label.tick.from, label.tick.to), text]
}

// An arc may pass under other letters, so the two that it joins get a ring of its color.
fn letters(picture: Drawing) -> List<Html> {
  arc_ends = Set.of(picture.arcs.flat_map(arc => [arc.pair.left, arc.pair.right]))
  var elements = List<Html>()
  for position, at in picture.layout.letters {
    name = picture.strand.letters[position..position + 1]
    ring = if arc_ends.has(position) { " interlocked" } else { "" }
    elements.push("""
      <g class="letter {name.upper_ascii()}{ring}" transform="translate({coordinates(at)})"><title>{tooltip(picture.strand, position, picture.start)}</title><circle r="{pixels(letter_radius)}"/><text y="4.6">{name}</text></g>

      """)
  }

  elements
}

fn tooltip(strand: Strand, position: Size, start: Start) -> Text {
  name = "{Char(strand.letters[position])}{start + position}"
  partner = strand.partners[position] else return name
  "{name} pairs with {Char(strand.letters[partner])}{start + partner}"
}
