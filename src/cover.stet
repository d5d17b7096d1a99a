// Measures whether enough of an arc shows, between the things that are drawn over it. It works in
// pixels, rounded as in the SVG, so that it judges just what the reader will see.
import ./arcs { Arc }
import ./grid { Grid }
import ./ink { pixels, pixels_per_step }
import ./layout { Circle, Layout, Vec }

// This many pixels of an arc have to show. The limit comes from the owner.
const min_shown = 12.0

// An arc is measured in strides. The longest is nearly straight, and the shortest is the error at
// the edge of whatever covers it.
pub const max_stride = 0.5
const min_stride = 0.0001

// The letters, with their outlines and rings.
pub type Cover { letters: List<Circle>, nearby: Grid }

pub fn Cover.new(placed: Layout, arcs: [Arc]) -> Cover {
  letters = ink.letter_discs(placed, arcs.map(arc => arc.pair))
    .map(disc => Circle { center: disc.center.map(pixels), radius: disc.radius * pixels_per_step })

  var nearby = Grid.new(pixels_per_step)
  for index, letter in letters { nearby.add(letter.center, index) }
  Cover { letters, nearby }
}

// Returns the distance to the edge of the nearest letter, or `limit` or `max_stride` if one of
// those is less. Under a letter, it's negative.
pub fn Cover.clearance(self, at: Vec, limit: F64 = max_stride) -> F64 {
  var least = min(max_stride, limit)
  _ = @nearby.find_near(at, index => {
    least = min(least, (@letters[index].center - at).length() - @letters[index].radius)
    least < 0.0
  })

  least
}

// Whether enough of the arc's length has a `clearance` above 0.
pub fn shows_enough(arc: Arc, clearance: fn(Vec) -> F64) -> Bool {
  follow(arc, clearance, _ => {})
}

// Follows the arc until enough of it has shown, and returns false if it ends first. It tells
// `seen_at` where each stride that shows begins.
pub fn follow(arc: Arc, clearance: fn(Vec) -> F64, seen_at: fn(Vec)) -> Bool {
  (from, control, to) = (arc.from.map(pixels), arc.control.map(pixels), arc.to.map(pixels))
  written = Arc { ..arc, from, control, to }

  // As the fraction rises by x, the point moves at most x times this far.
  top_speed = 2.0 * max((control - from).length(), (to - control).length())
  var fraction = 0.0, at = from, shown = 0.0
  while fraction < 1.0 and shown < min_shown {
    room = clearance(at)
    fraction = min(fraction + max(room.abs(), min_stride) / top_speed, 1.0)
    next = written.point_at(fraction)
    if room > 0.0 {
      shown += (next - at).length()
      seen_at(at)
    }

    at = next
  }

  shown >= min_shown
}
