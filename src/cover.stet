// Keeps the arcs in sight. It bows out those that letters hide, and stops labels from hiding any.
import ./arcs { Arc }
import ./grid { Grid }
import ./ink { Patch, pixels, pixels_per_step }
import ./layout { Layout, Vec }

// This many pixels of an arc have to show. The limit comes from the owner.
const min_shown = 12.0

// A hidden arc's bow grows by this factor at each try.
const widening = 1.25

// An arc is measured in strides. The longest is nearly straight, and the shortest is the error at
// the edge of each letter or label.
const max_stride = 0.5
const min_stride = 0.0001

// Where an arc shows, a place is noted after about this many pixels.
const glimpse_spacing = 2.0

// A label's ink is well within this many pixels of its center, even with ten digits.
const label_reach = 48.0

// The ink of the letters and the labels. It's in pixels, and rounded as in the SVG, because an arc
// that only just shows enough there has to stay as it is.
type Cover {
  centers: List<Vec>,
  radii: List<F64>,
  nearby: Grid,
  labels: List<Patch> = [],
  nearby_labels: Grid = Grid.new(label_reach),
}

// A place where an arc was seen, in pixels.
data Glimpse { arc: Size, at: Vec }

// Watches the arcs as labels are added. Each has glimpses along a part of it that shows enough, so
// it's only measured again if a label comes near one of those.
pub type Watch { cover: Cover, arcs: List<Arc>, glimpses: List<Glimpse>, nearby: Grid }

// Widens each hidden arc, on the side that it bows to already. The layout must have no overlap.
// Then an arc's two letters are apart, so a wide enough bow leaves the drawing, and shows.
pub fn uncover(placed: Layout, routed: [Arc]) -> List<Arc> {
  claim result.size == routed.size
  claim every index, arc in result {
    identical(arc, Arc { ..routed[index], control: arc.control })
  }

  cover = Cover.new(placed, routed)
  routed.map(arc => cover.widened(arc))
}

// The arcs must be all that `uncover` returned, or none.
pub fn Watch.new(placed: Layout, arcs: [Arc]) -> Watch {
  cover = Cover.new(placed, arcs)
  var watch = Watch { cover, arcs, glimpses: [], nearby: Grid.new(label_reach) }
  for arc in 0..arcs.size { watch.note_glimpses(arc) }
  watch
}

// Whether enough of each arc would still show, with this label as well as those that were added.
pub fn Watch.allows(self, label: Patch) -> Bool {
  written = label.in_pixels()
  @arcs_near(written).all(arc => @cover.part_shown(@arcs[arc], written) is not none)
}

// The label must be one that it allows.
pub fn Watch.add(edit self, label: Patch) {
  written = label.in_pixels()
  @cover.nearby_labels.add(written.center, @cover.labels.size)
  @cover.labels.push(written)
  for arc in @arcs_near(written) { @note_glimpses(arc) }
}

fn Watch.note_glimpses(edit self, arc: Size) {
  places = @cover.part_shown(@arcs[arc]) else panic("an arc that's watched is hidden")
  for at in places {
    @nearby.add(at, @glimpses.size)
    @glimpses.push(Glimpse { arc, at })
  }
}

fn Watch.arcs_near(self, label: Patch) -> List<Size> {
  var near = List<Size>()
  @nearby.for_each_near(label.center, index => {
    Glimpse { arc, at } = @glimpses[index]
    if label.distance_to(at) < glimpse_spacing + max_stride { _ = near.push_unique(arc) }
  })

  near
}

fn Cover.new(placed: Layout, routed: [Arc]) -> Cover {
  centers = placed.letters.map(at => at.map(pixels))
  interlocked = routed.map(arc => arc.pair)
  radii = ink.letter_radii(placed, interlocked).map(radius => radius * pixels_per_step)
  var nearby = Grid.new(pixels_per_step)
  for letter, at in centers { nearby.add(at, letter) }
  Cover { centers, radii, nearby }
}

fn Cover.widened(self, arc: Arc) -> Arc {
  middle = arc.from.mix(arc.to, 0.5)
  var control = arc.control
  while @part_shown(Arc { ..arc, control }) is none { control = middle.mix(control, widening) }
  Arc { ..arc, control }
}

// If enough of the arc's length lies outside every letter, its ring and every label, returns places
// along the first part that's enough.
fn Cover.part_shown(self, arc: Arc, new_label: Patch? = none) -> List<Vec>? {
  (from, control, to) = (arc.from.map(pixels), arc.control.map(pixels), arc.to.map(pixels))
  written = Arc { ..arc, from, control, to }

  // As the fraction rises by x, the point moves at most x times this far.
  top_speed = 2.0 * max((control - from).length(), (to - control).length())
  var fraction = 0.0, at = from, shown = 0.0, places = List<Vec>()
  while fraction < 1.0 and shown < min_shown {
    clearance = @clearance(at, new_label)
    fraction = min(fraction + max(clearance.abs(), min_stride) / top_speed, 1.0)
    next = written.point_at(fraction)
    if clearance > 0.0 {
      shown += (next - at).length()
      is_noted = places.last() is some(last) and (at - last).length() < glimpse_spacing
      if not is_noted { places.push(at) }
    }

    at = next
  }

  if shown >= min_shown { places } else { none }
}

// Returns the distance to the edge of the nearest letter or label, or `max_stride` if that's less.
// Under one of them, it's negative.
fn Cover.clearance(self, at: Vec, new_label: Patch?) -> F64 {
  var least = max_stride
  if new_label is some(label) { least = min(least, label.distance_to(at)) }
  @nearby_labels.for_each_near(at, label => { least = min(least, @labels[label].distance_to(at)) })

  _ = @nearby.find_near(at, letter => {
    least = min(least, (@centers[letter] - at).length() - @radii[letter])
    least < 0.0
  })

  least
}
