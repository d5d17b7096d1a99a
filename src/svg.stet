// Writes a Drawing as an SVG picture.
import markup
import unicode
import vectors { vec2 }
import ./caption { Row, Topic }
import ./drawing { Drawing }
import ./layout { Vec, letter_radius }

const style: Html = embed "style.svg"
const pixels_per_step = 24.0
const margin = 24.0

// In a picture that's more pixels across than this, the caption grows, to be read at a glance.
const screen_size = 1000.0

// The part of the plane that the strand takes up, in pixels.
data Bounds { low: Vec, high: Vec }

// The caption's elements, and the room that they take.
data Caption { elements: List<Html>, size: Vec }

pub fn render(picture: Drawing, title: Str? = none) -> Text {
  Bounds { low, high } = bounds_of(picture)
  words = lay_out_caption(caption.rows(picture, title))
  zoom = max(1.0, ((high - low).max_abs_component() / screen_size).round_to(1))
  width = max(high.x - low.x, words.size.x * zoom).ceil()
  height = (high.y - low.y + words.size.y * zoom).ceil()
  left = ((low.x + high.x - width) / 2.0).floor()
  layers =
    loop_discs(picture) + halos(picture) + [backbone(picture)] + rungs(picture) + letters(picture)
  document: Html = """
    <svg xmlns="http://www.w3.org/2000/svg" width="{width}" height="{height}" viewBox="{left} {low.y} {width} {height}">
    {style}<rect x="{left}" y="{low.y}" width="{width}" height="{height}" fill="white"/>
    {layers}<g transform="translate({left},{high.y}) scale({zoom})">
    {words.elements}</g>
    </svg>

    """
  document.xml()
}

fn pixels(steps: F64) -> F64 { (steps * pixels_per_step).round_to(1) + 0.0 }  // Adding 0 mends -0.

fn bounds_of(picture: Drawing) -> Bounds {
  var low = picture.layout.letters[0], high = low
  for point in picture.layout.backbone { (low, high) = (low.min(point.at), high.max(point.at)) }

  border = vec2(margin, margin)
  Bounds {
    low: (low * pixels_per_step - border).map(F64.floor),
    high: (high * pixels_per_step + border).map(F64.ceil),
  }
}

fn lay_out_caption(rows: [Row]) -> Caption {
  var elements = List<Html>(), width = 0.0, y = 0.0
  for row in rows {
    // The viewer chooses the font, so a column's width is a generous guess.
    (class, column_width, row_height) = if row.topic is :title {
      ("title", 13.0, 26.0)
    } else {
      ("caption", 7.5, 20.0)
    }

    y += row_height
    width = max(width, column_width * F64(unicode.display_width(row.text)))
    if key_class(row.topic) is some(key) {
      elements.push("<circle class=\"key {key}\" cx=\"{margin}\" cy=\"{y - 4.5}\" r=\"7\"/>\n")
    }

    elements.push("<text class=\"{class}\" x=\"{margin + 14.0}\" y=\"{y}\">{row.text}</text>\n")
  }

  Caption { elements, size: vec2(width + 2.0 * margin, y + margin) }
}

fn key_class(topic: Topic) -> Str? {
  match topic {
    :title | :plain => none
    :loops(kind) => kind.name
    :overlap => "overlap"
  }
}

// Marks each letter that's part of an overlap.
fn halos(picture: Drawing) -> List<Html> {
  var marks = List<Html>()
  for run in picture.overlaps.flat_map(overlap => overlap.runs) {
    for at in picture.layout.letters[run.first..run.last + 1] {
      marks.push(disc("overlap", at, 0.7))
    }
  }

  marks
}

fn disc(class: Str, center: Vec, radius: F64) -> Html {
  """
    <circle class="{class}" cx="{pixels(center.x)}" cy="{pixels(center.y)}" r="{pixels(radius)}"/>

    """
}

// Tints each loop by its kind.
fn loop_discs(picture: Drawing) -> List<Html> {
  var discs = List<Html>()
  for index, ring in picture.loops {
    if ring.kind() is :exterior { continue }
    circle = picture.layout.circles[index]
    discs.push(disc(ring.kind().name, circle.center, circle.radius))
  }

  discs
}

fn backbone(picture: Drawing) -> Html {
  points = picture.layout.backbone.map(point => "{pixels(point.at.x)},{pixels(point.at.y)}")
  "<polyline class=\"backbone\" points=\"{points.join(" ")}\"/>\n"
}

fn rungs(picture: Drawing) -> List<Html> {
  places = picture.layout.letters
  picture.split.nested.map(pair => line("rung", places[pair.left], places[pair.right]))
}

fn line(class: Str, from: Vec, to: Vec) -> Html {
  """
    <line class="{class}" x1="{pixels(from.x)}" y1="{pixels(from.y)}" x2="{pixels(to.x)}" y2="{pixels(to.y)}"/>

    """
}

fn letters(picture: Drawing) -> List<Html> {
  var marks = List<Html>()
  for position, at in picture.layout.letters {
    name = picture.strand.letters[position..position + 1]
    marks.push("""
      <g class="letter {name.upper_ascii()}" transform="translate({pixels(at.x)},{pixels(at.y)})"><title>{name}{position + 1}</title><circle r="{pixels(letter_radius)}"/><text y="4.6">{name}</text></g>

      """)
  }

  marks
}
