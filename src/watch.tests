import vectors { vec2 }
import ./sketches
import ./strand { Pair }

// The arc is a straight line, with 29 pixels between its letters' rings.
test "labels may lie on an arc until together they would hide it" {
  placed = sketches.layout_of([(0.0, 0.0), (2.1, 0.0)])
  arc = Arc {
    pair: Pair { left: 0, right: 1 },
    from: placed.letters[0],
    control: vec2(1.05, 0.0),
    to: placed.letters[1],
  }

  (one, other) = each((0.7, 1.4), (1.4, 0.7))
  first = Patch { center: vec2(one, 0.0), half_size: vec2(0.25, 0.24) }
  second = Patch { ..first, center: vec2(other, 0.0) }
  var watch = Watch.new(placed, [arc])
  expect watch.allows(first) and watch.allows(second)
  watch.add(first)
  expect watch.allows(first) and not watch.allows(second)
}
