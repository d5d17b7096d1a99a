// Finds the arcs that letters hide, and bows them out into sight.
import ./arcs { Arc }
import ./grid { Grid }
import ./ink { pixels, pixels_per_step }
import ./layout { Layout, Vec }

// This many pixels of an arc have to show. The limit comes from the owner.
const min_shown = 12.0

// A hidden arc's bow grows by this factor at each try.
const widening = 1.25

// An arc is measured in strides. The longest is nearly straight, and the shortest is the error at
// each letter's edge.
const max_stride = 0.5
const min_stride = 0.0001

// The letters' ink. It's in pixels, and rounded as in the SVG, because an arc that only just shows
// enough there has to stay as it is.
type Cover { centers: List<Vec>, radii: List<F64>, nearby: Grid }

// Widens each hidden arc, on the side that it bows to already. The layout must have no overlap.
// Then an arc's two letters are apart, so a wide enough bow leaves the drawing, and shows.
pub fn uncover(placed: Layout, routed: [Arc]) -> List<Arc> {
  claim result.size == routed.size
  claim every index, arc in result {
    identical(arc, Arc { ..routed[index], control: arc.control })
  }

  cover = Cover.new(placed, routed)
  routed.map(arc => cover.widened(arc))
}

fn Cover.new(placed: Layout, routed: [Arc]) -> Cover {
  centers = placed.letters.map(at => at.map(pixels))
  interlocked = routed.map(arc => arc.pair)
  radii = ink.letter_radii(placed, interlocked).map(radius => radius * pixels_per_step)
  var nearby = Grid.new(pixels_per_step)
  for letter, at in centers { nearby.add(at, letter) }
  Cover { centers, radii, nearby }
}

fn Cover.widened(self, arc: Arc) -> Arc {
  middle = arc.from.mix(arc.to, 0.5)
  var control = arc.control
  while not @shows(Arc { ..arc, control }) { control = middle.mix(control, widening) }
  Arc { ..arc, control }
}

// Whether enough of the arc's length lies outside every letter and its ring.
fn Cover.shows(self, arc: Arc) -> Bool {
  (from, control, to) = (arc.from.map(pixels), arc.control.map(pixels), arc.to.map(pixels))
  written = Arc { ..arc, from, control, to }

  // As the fraction rises by x, the point moves at most x times this far.
  top_speed = 2.0 * max((control - from).length(), (to - control).length())
  var fraction = 0.0, at = from, shown = 0.0
  while fraction < 1.0 and shown < min_shown {
    clearance = @clearance(at)
    fraction = min(fraction + max(clearance.abs(), min_stride) / top_speed, 1.0)
    next = written.point_at(fraction)
    if clearance > 0.0 { shown += (next - at).length() }
    at = next
  }

  shown >= min_shown
}

// Returns the distance to the nearest letter's edge, or `max_stride` if that's less. Under a
// letter, it's negative.
fn Cover.clearance(self, at: Vec) -> F64 {
  var least = max_stride
  _ = @nearby.find_near(at, letter => {
    least = min(least, (@centers[letter] - at).length() - @radii[letter])
    least < 0.0
  })

  least
}
