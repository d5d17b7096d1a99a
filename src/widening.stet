// Bows out the arcs that letters hide, until enough of each shows.
import ./arcs { Arc }
import ./cover { Cover, shows_enough }
import ./layout { Layout }

// A hidden arc's bow grows by this factor at each try.
const bow_growth = 1.25

// Widens each hidden arc, on the side that it bows to already. The layout must have no overlap.
// Then an arc's two letters are apart, so a wide enough bow leaves the drawing, and shows.
pub fn uncover(placed: Layout, routed: [Arc]) -> List<Arc> {
  claim result.size == routed.size
  claim every index, arc in result {
    identical(arc, Arc { ..routed[index], control: arc.control })
  }

  letters = Cover.new(placed, routed)
  routed.map(arc => widened(arc, letters))
}

fn widened(arc: Arc, letters: Cover) -> Arc {
  middle = arc.from.mix(arc.to, 0.5)
  var control = arc.control
  while not shows_enough(Arc { ..arc, control }, at => letters.clearance(at)) {
    control = middle.mix(control, bow_growth)
  }

  Arc { ..arc, control }
}
