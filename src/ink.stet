// How large things come out in the picture.
import vectors { vec2 }
import ./layout { Circle, Layout, Vec, letter_radius }
import ./strand { Pair }

pub const pixels_per_step = 24.0

// Half the width of each stroke in style.svg, in steps.
pub const backbone_radius = 1.0 / pixels_per_step
pub const rung_radius = 1.5 / pixels_per_step
const outline_radius = 0.5 / pixels_per_step
const ring_radius = 1.1 / pixels_per_step  // This outlines the letters at an arc's ends.

// Converts a length or a coordinate to what's written in the SVG. Adding 0 mends -0.
pub fn pixels(steps: F64) -> F64 { (steps * pixels_per_step).round_to(1) + 0.0 }

// Returns each letter's ink, in steps. That takes in its outline or its ring.
pub fn letter_discs(placed: Layout, interlocked: [Pair]) -> List<Circle> {
  arc_ends = Set.of(interlocked.flat_map(pair => [pair.left, pair.right]))
  List.filled_by(placed.letters.size, letter => Circle {
    center: placed.letters[letter],
    radius: letter_radius + if arc_ends.has(letter) { ring_radius } else { outline_radius },
  })
}

// The line from a letter's edge to its label.
pub data Tick { from: Vec, to: Vec }

// The box that a label's text fills, with its white edge.
pub data Patch { center: Vec, half_size: Vec }

pub fn Patch.in_pixels(self) -> Patch {
  Patch { center: @center.map(pixels), half_size: @half_size * pixels_per_step }
}

// Returns the distance to the nearest edge. Inside the box, it's negative.
pub fn Patch.distance_to(self, at: Vec) -> F64 {
  beyond = (at - @center).abs() - @half_size
  beyond.max(vec2(0.0, 0.0)).length() + min(max(beyond.x, beyond.y), 0.0)
}

pub fn Patch.touches(self, disc: Circle) -> Bool { @distance_to(disc.center) < disc.radius }

pub fn Patch.overlaps(self, other: Patch) -> Bool {
  Patch { ..self, half_size: @half_size + other.half_size }.distance_to(other.center) < 0.0
}
