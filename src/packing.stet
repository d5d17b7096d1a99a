// Turns the branches of one loop so that they clear each other.
//
// Turning a branch doesn't change how far its points are from the loop's center. So the plane is
// cut into bands around that center, and two branches are clear if their angles are apart in each
// band.
import math { tau }
import ./layout { Vec }
import ./shape { Shape, least_angles, rung_distance, rung_length }
import ./structure { Loop }

const band_width = 0.5

// Absorbs rounding, since a loop of its natural size has no angle to spare.
const tolerance = 1e-9

// The backbone that hangs from one of a loop's stems, as an unbroken curve. Its origin is the
// middle of the rung that's on the loop, and x runs away from the loop.
pub type Limb = List<Vec>

// `behind` is whatever lies beyond the loop's own stem, which stays where it is.
pub data Limbs { behind: Limb, branches: List<Limb> }

pub data Packing { form: Shape, is_clear: Bool }

// The angles that a limb covers in one band, measured from its stem.
data Span { low: F64, high: F64 }

// A limb's spans, from the innermost band outward.
data Outline { spans: List<Span>, touches_loop: Bool }

data Crowd { behind: List<Span>, branches: List<List<Span>>, least_angles: List<F64> }

// Returns headings that are near `aims`, and keep the limbs apart. If this radius leaves no room
// for that, they share out the shortage.
pub fn pack(node: Loop, limbs: Limbs, radius: F64, aims: [F64]) -> Packing {
  outlines = limbs.branches.map(limb => outline_of(limb, radius, F64.infinity()))
  band_count = outlines.map(outline => outline.spans.size).max() else 0
  var behind = outline_of(limbs.behind, radius, F64(band_count) * band_width)

  // A ray continues from where the limb behind ends, so that branches can't meet around it.
  ray = behind.spans.last().map(span => (span.low + span.high) / 2.0) else 0.0
  behind.spans.grow_to(band_count, Span { low: ray, high: ray })

  crowd = Crowd {
    behind: behind.spans,
    branches: outlines.map(outline => outline.spans),
    least_angles: least_angles(node, radius),
  }

  mirror = crowd.mirrored()
  zeros = List.filled(aims.size, 0.0)
  earliest = crowd.sweep(zeros)
  latest = flipped(mirror.sweep(zeros))
  shortage = List.filled_by(aims.size, at => earliest[at] - latest[at]).max() else 0.0
  if shortage > tolerance {
    headings = squeezed(earliest, crowd.least_angles, tau + shortage)
    return Packing { form: Shape { radius, headings }, is_clear: false }
  }

  // Each sweep favors the branches that it places first. Any mix of the two is clear too.
  forward = crowd.sweep(List.filled_by(aims.size, at => min(aims[at], latest[at])))
  backward =
    flipped(mirror.sweep(flipped(List.filled_by(aims.size, at => max(aims[at], earliest[at])))))
  Packing {
    form: Shape {
      radius,
      headings: List.filled_by(aims.size, at => (forward[at] + backward[at]) / 2.0),
    },
    is_clear: not behind.touches_loop and not outlines.any(outline => outline.touches_loop),
  }
}

// Places the branches in order, each at its target or as soon after that as it clears those before.
fn Crowd.sweep(self, targets: [F64]) -> List<F64> {
  var taken = @behind.map(span => span.high), headings = List<F64>(), heading = 0.0
  for at, spans in @branches {
    heading = max(targets[at], heading + @least_angles[at])
    for band, span in spans { heading = max(heading, taken[band] - span.low) }
    for band, span in spans { taken[band] = max(taken[band], heading + span.high) }
    headings.push(heading)
  }

  headings
}

fn Crowd.mirrored(self) -> Crowd {
  Crowd {
    behind: mirrored_spans(@behind),
    branches: @branches.reversed().map(spans => mirrored_spans(spans)),
    least_angles: @least_angles.reversed(),
  }
}

fn mirrored_spans(spans: [Span]) -> List<Span> {
  spans.map(span => Span { low: -span.high, high: -span.low })
}

// Converts headings to or from a mirror image's.
fn flipped(headings: [F64]) -> List<F64> { headings.reversed().map(heading => tau - heading) }

// Fits headings that need an angle of `needed` into one turn, and leaves each gap its least angle.
fn squeezed(headings: [F64], least: [F64], needed: F64) -> List<F64> {
  share = (tau - least.sum()) / (needed - least.sum())
  var fitted = List<F64>(), packed = 0.0
  for at, heading in headings {
    packed += least[at]
    fitted.push(packed + (heading - packed) * share)
  }

  fitted
}

// The room to keep around a point that's this far outside the loop. Neighboring stems start just a
// step apart, but farther out there should be room for a number between them.
fn clearance(height: F64) -> F64 { (0.2 + 0.15 * height).clamp(0.47, 1.0) }

// Leaves out the points that are over `max_height` outside the loop.
fn outline_of(limb: [Vec], radius: F64, max_height: F64) -> Outline {
  var outline = Outline { spans: [], touches_loop: false }
  offset = rung_distance(radius)
  farthest = radius + max_height + 1.0
  var previous = Vec { x: 1.0, y: 0.0 }, winding = 0.0
  for point in limb {
    at = Vec { x: point.x + offset, y: point.y + 0.0 }  // Adding 0 mends -0, whose angle differs.

    // A limb that curls behind the loop has angles beyond half a turn.
    if previous.y >= 0.0 and at.y < 0.0 and previous.cross(at) > 0.0 { winding += tau }
    if previous.y < 0.0 and at.y >= 0.0 and previous.cross(at) < 0.0 { winding -= tau }
    previous = at
    if at.length_squared() > farthest * farthest { continue }

    distance = at.length_squared().sqrt()
    height = distance - radius
    if height < 0.9 and not is_in_front(point) { outline.touches_loop = true }

    room = clearance(height)
    angle = winding + at.y.atan2(at.x)
    spread = min(room / distance, 1.0).asin()
    last = band_at(height + room)
    outline.spans.grow_to(last + 1, Span { low: F64.infinity(), high: -F64.infinity() })
    for edit span in outline.spans[band_at(height - room)..last + 1] {
      span = Span { low: min(span.low, angle - spread), high: max(span.high, angle + spread) }
    }
  }

  outline
}

// Whether a limb's point is on its first rung or ahead of it, where it's meant to be near the loop.
fn is_in_front(point: Vec) -> Bool {
  point.x > 0.99 or (point.x > -0.01 and point.y.abs() < rung_length / 2.0 + 0.01)
}

// The first band takes in all that's inside the loop.
fn band_at(height: F64) -> Size { (height / band_width).to_int_clamped(0, 1 << 48) }
