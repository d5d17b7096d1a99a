import vectors { vec2 }
import ./sketches { layout_of }

test "an arc bows away from a letter that's in its way" {
  side = each(1.0, -1.0)
  arcs = route(layout_of([(0.0, 0.0), (5.0, side), (10.0, 0.0)]), [Pair { left: 0, right: 2 }])
  expect arcs[0].samples().all(at => (at - vec2(5.0, side)).length() > letter_radius)
}

test "the pairs of a stem bow to the same side" {
  placed = layout_of([(0.0, 0.0), (0.0, 9.0), (5.0, 1.0), (10.0, 9.0), (10.0, 0.0)])
  arcs = route(placed, [Pair { left: 0, right: 4 }, Pair { left: 1, right: 3 }])
  expect arcs.map(arc => arc.control.y - arc.from.y) == [-2.0, -2.0]
}
