// Writes a Drawing as an SVG picture.
import markup
import vectors { vec2 }
import ./drawing { Drawing }
import ./layout { Vec, letter_radius }

const style: Html = embed "style.svg"
const pixels_per_step = 24.0
const margin = 24.0

// The part of the plane that the picture shows, in pixels.
data Bounds { low: Vec, high: Vec }

pub fn render(picture: Drawing) -> Text {
  Bounds { low, high } = bounds_of(picture)
  size = high - low
  layers = loop_discs(picture) + [backbone(picture)] + rungs(picture) + letters(picture)
  document: Html = """
    <svg xmlns="http://www.w3.org/2000/svg" width="{size.x}" height="{size.y}" viewBox="{low.x} {low.y} {size.x} {size.y}">
    {style}<rect x="{low.x}" y="{low.y}" width="{size.x}" height="{size.y}" fill="white"/>
    {layers}</svg>

    """
  document.xml()
}

fn pixels(steps: F64) -> F64 { (steps * pixels_per_step).round_to(1) + 0.0 }  // Adding 0 mends -0.

fn bounds_of(picture: Drawing) -> Bounds {
  var low = picture.layout.letters[0], high = low
  for point in picture.layout.backbone { (low, high) = (low.min(point.at), high.max(point.at)) }

  border = vec2(margin, margin)
  Bounds {
    low: (low * pixels_per_step - border).map(F64.floor),
    high: (high * pixels_per_step + border).map(F64.ceil),
  }
}

// Tints each loop by its kind.
fn loop_discs(picture: Drawing) -> List<Html> {
  var discs = List<Html>()
  for index, ring in picture.loops {
    if ring.kind() is :exterior { continue }
    circle = picture.layout.circles[index]
    discs.push("""
      <circle class="{ring.kind().name}" cx="{pixels(circle.center.x)}" cy="{pixels(circle.center.y)}" r="{pixels(circle.radius)}"/>

      """)
  }

  discs
}

fn backbone(picture: Drawing) -> Html {
  points = picture.layout.backbone.map(point => "{pixels(point.at.x)},{pixels(point.at.y)}")
  "<polyline class=\"backbone\" points=\"{points.join(" ")}\"/>\n"
}

fn rungs(picture: Drawing) -> List<Html> {
  places = picture.layout.letters
  picture.split.nested.map(pair => line("rung", places[pair.left], places[pair.right]))
}

fn line(class: Str, from: Vec, to: Vec) -> Html {
  """
    <line class="{class}" x1="{pixels(from.x)}" y1="{pixels(from.y)}" x2="{pixels(to.x)}" y2="{pixels(to.y)}"/>

    """
}

fn letters(picture: Drawing) -> List<Html> {
  var marks = List<Html>()
  for position, at in picture.layout.letters {
    name = picture.strand.letters[position..position + 1]
    marks.push("""
      <g class="letter {name.upper_ascii()}" transform="translate({pixels(at.x)},{pixels(at.y)})"><title>{name}{position + 1}</title><circle r="{pixels(letter_radius)}"/><text y="4.6">{name}</text></g>

      """)
  }

  marks
}
