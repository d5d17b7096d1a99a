import math { pi }
import vectors { vec2 }
import ./arcs
import ./audit
import ./drawing
import ./ink { pixels_per_step }
import ./layout { Vec }
import ./samples
import ./showing
import ./strand { Strand }
import ./svg
import ./viewer { Picture }

// Every arc shows afterward, and the only ones that have changed are those that didn't before.
fn check_widening(before: Picture, after: Picture) {
  audit.check_arcs_show(after, labels: [])
  expect after.letters == before.letters and after.arcs.size == before.arcs.size
  for index, arc in before.arcs {
    expect after.arcs[index] == arc or showing.pixels_of(arc, before) < 12.0 + showing.tolerance
  }
}

// Puts the strand's letters at these places, in pixels, and makes each of its pairs an arc.
fn check_letters_at(sample: Strand, places: [Vec]) {
  var picture = drawing.draw(sample)
  picture.layout.letters = places.map(at => at / pixels_per_step)
  picture.arcs = arcs.route(picture.layout, sample.pairs())
  before = viewer.view(svg.render(picture))
  picture.arcs = uncover(picture.layout, picture.arcs)
  check_widening(before, viewer.view(svg.render(picture)))
}

// The rings touch at first, and the arc has 12 pixels between them about halfway through.
test "as two letters move apart, their arc is widened until just when it shows enough" {
  for step in 0..500 {
    apart = layout.direction(F64(step)) * (21.4 + 0.05 * F64(step))
    check_letters_at(samples.from_brackets("()"), [vec2(0.0, 0.0), apart])
  }
}

// Letters are packed as in a honeycomb, with from 0 to 17 pixels between their rings.
test "just the hidden arcs are widened, however tightly the letters are packed" (
  gap: u8,
  turn: u8,
  pair_count: u8,
  seed: u64,
) {
  across = layout.direction(F64(turn)) * (21.4 + F64(gap) / 15.0)
  down = across.rotate(layout.direction(pi / 3.0))
  places = List.filled_by(25, letter => across * F64(letter % 5) + down * F64(letter / 5))
  check_letters_at(samples.scrambled(25, pair_count % 12 + 1, seed), places)
}

test "a drawing's arcs are only widened if they're hidden and it has no overlap" (
  size: u8,
  seed: u64,
) {
  sample = samples.huddled(Int(size) + 50, seed)
  drawn = drawing.draw(sample, each(none, 100))
  routed = arcs.route(drawn.layout, drawn.arcs.map(arc => arc.pair))
  if drawn.overlaps.is_empty() {
    before = viewer.view(svg.render(drawing.Drawing { ..drawn, arcs: routed }))
    check_widening(before, viewer.view(svg.render(drawn)))
  } else {
    expect drawn.arcs == routed
  }
}
