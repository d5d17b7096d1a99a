// Watches the arcs as labels are added, so that the labels hide none. It's given patches in steps,
// and keeps everything in pixels, as cover.stet measures.
import ./arcs { Arc }
import ./cover { Cover, max_stride, shows_enough }
import ./grid { Grid }
import ./ink { Patch }
import ./layout { Layout, Vec }

// Where an arc shows, a place is noted after about this many pixels.
const glimpse_spacing = 2.0

// A label's ink is well within this many pixels of its center, even with ten digits.
const label_reach = 48.0

// A place where an arc was seen.
data Glimpse { arc: Size, at: Vec }

// Each arc has glimpses along a part of it that shows enough, so it's only measured again if a
// label comes near one of those.
pub type Watch {
  arcs: List<Arc>,
  letters: Cover,
  labels: List<Patch> = [],
  nearby_labels: Grid = Grid.new(label_reach),
  glimpses: List<Glimpse> = [],
  nearby_glimpses: Grid = Grid.new(label_reach),
}

// The arcs must be all that `widening.uncover` returned.
pub fn Watch.new(placed: Layout, arcs: [Arc]) -> Watch {
  var watch = Watch { arcs, letters: Cover.new(placed, arcs) }
  for arc in 0..arcs.size { watch.note_glimpses(arc) }
  watch
}

// Whether enough of each arc would still show, with this label as well as those that were added.
pub fn Watch.allows(self, label: Patch) -> Bool {
  written = label.in_pixels()
  @arcs_near(written).all(arc => {
    shows_enough(@arcs[arc], at => @clearance(at, limit: written.distance_to(at)))
  })
}

// The label must be one that it allows.
pub fn Watch.add(edit self, label: Patch) {
  written = label.in_pixels()
  @nearby_labels.add(written.center, @labels.size)
  @labels.push(written)
  for arc in @arcs_near(written) { @note_glimpses(arc) }
}

fn Watch.note_glimpses(edit self, arc: Size) {
  var places = List<Vec>()
  is_in_sight = cover.follow(@arcs[arc], at => @clearance(at), seen_at: at => {
    is_noted = places.last() is some(last) and (at - last).length() < glimpse_spacing
    if not is_noted { places.push(at) }
  })

  if not is_in_sight { panic("an arc that's watched is hidden") }

  for at in places {
    @nearby_glimpses.add(at, @glimpses.size)
    @glimpses.push(Glimpse { arc, at })
  }
}

fn Watch.arcs_near(self, label: Patch) -> List<Size> {
  var near = List<Size>()
  @nearby_glimpses.for_each_near(label.center, index => {
    Glimpse { arc, at } = @glimpses[index]
    if label.distance_to(at) < glimpse_spacing + max_stride { _ = near.push_unique(arc) }
  })

  near
}

// This is `Cover.clearance`, with the labels counted as well as the letters.
fn Watch.clearance(self, at: Vec, limit: F64 = max_stride) -> F64 {
  var least = limit
  @nearby_labels.for_each_near(at, label => { least = min(least, @labels[label].distance_to(at)) })
  @letters.clearance(at, limit: least)
}
