import vectors { vec2 }
import ./arcs
import ./audit
import ./drawing
import ./layout
import ./samples
import ./showing
import ./svg
import ./viewer { Picture }

// Every arc shows afterward, and the only ones that have changed are those that didn't before.
fn check_widening(before: Picture, after: Picture) {
  audit.check_arcs_show(after)
  expect after.letters == before.letters and after.arcs.size == before.arcs.size
  for index, arc in before.arcs {
    expect after.arcs[index] == arc or showing.pixels_of(arc, before) < 12.0 + showing.tolerance
  }
}

// Letters are packed as in a honeycomb, with from 0 to 17 pixels between their rings.
test "just the hidden arcs are widened, however tightly the letters are packed" (
  gap: u8,
  turn: u8,
  pair_count: u8,
  seed: u64,
) {
  sample = samples.scrambled(25, pair_count % 12 + 1, seed)
  spacing = (21.4 + F64(gap) / 15.0) / pixels_per_step
  var picture = drawing.draw(sample)
  picture.layout.letters = List.filled_by(25, letter => {
    (row, column) = (F64(letter / 5), F64(letter % 5))
    (vec2(column + row / 2.0, row * 0.75.sqrt()) * spacing).rotate(layout.direction(F64(turn)))
  })

  picture.arcs = arcs.route(picture.layout, sample.pairs())
  before = viewer.view(svg.render(picture))
  picture.arcs = uncover(picture.layout, picture.arcs)
  check_widening(before, viewer.view(svg.render(picture)))
}

test "a drawing's arcs are only widened if they're hidden and it has no overlap" (
  size: u8,
  seed: u64,
) {
  sample = samples.huddled(Int(size) + 50, seed)
  drawn = drawing.draw(sample, each(none, 100))
  routed = arcs.route(drawn.layout, drawn.arcs.map(arc => arc.pair))
  if drawn.overlaps.is_empty() {
    before = viewer.view(svg.render(drawing.Drawing { ..drawn, arcs: routed }))
    check_widening(before, viewer.view(svg.render(drawn)))
  } else {
    expect drawn.arcs == routed
  }
}
