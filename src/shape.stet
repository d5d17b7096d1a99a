// The size of a loop's circle, and where its branches leave it. Lengths are in steps, where a step
// is the usual distance between neighboring letters.
import math { tau }
import ./structure { Loop }

pub const rung_length = 1.7

// A rung has to fit well inside the circle, even if the loop has no letters of its own.
const min_radius = 0.9

// A heading is the angle, clockwise from the loop's own stem, at which a branch leaves. They rise
// within one turn, so no Shape can put branches out of order.
pub data Shape { radius: F64, headings: List<F64> } where is_clockwise(headings)

fn is_clockwise(headings: [F64]) -> Bool {
  var previous = 0.0
  for heading in headings {
    if not (previous < heading < tau) { return false }
    previous = heading
  }

  true
}

// Whether two shapes of one loop differ by too little to see.
pub fn Shape.is_near(self, other: Shape) -> Bool {
  @radius.is_near(other.radius, 0.001)
    and every at, heading in @headings { heading.is_near(other.headings[at], 0.001) }
}

// Returns the angle that a chord takes up, as seen from the circle's center.
pub fn chord_angle(length: F64, radius: F64) -> F64 { 2.0 * (length / (2.0 * radius)).asin() }

// Returns the distance from a circle's center to the middle of a rung on it.
pub fn rung_distance(radius: F64) -> F64 {
  (radius * radius - rung_length * rung_length / 4.0).sqrt()
}

// For each gap, returns the least angle between the stems at its ends that leaves room for its
// letters.
pub fn least_angles(node: Loop, radius: F64) -> List<F64> {
  (rung, step) = (chord_angle(rung_length, radius), chord_angle(1.0, radius))
  node.gaps.map(letters => rung + F64(letters + 1) * step)
}

// Returns the smallest circle that holds the loop, with its letters evenly spaced.
pub fn natural(node: Loop) -> Shape {
  var too_small = min_radius, enough = F64(node.gaps.sum() + 3 * node.gaps.size)
  for _ in 0..50 {
    middle = (too_small + enough) / 2.0
    if least_angles(node, middle).sum() > tau { too_small = middle } else { enough = middle }
  }

  angles = least_angles(node, enough)
  stretch = tau / angles.sum()
  var headings = List<F64>(), heading = 0.0
  for angle in angles[..angles.size - 1] {
    heading += angle * stretch
    headings.push(heading)
  }

  Shape { radius: enough, headings }
}
