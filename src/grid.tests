import vectors { vec2 }

test "each item within reach is visited once, and can be found" (places: List<(i8, i8)>) {
  spots = places.map(((x, y)) => vec2(F64(x), F64(y)) / 16.0)
  var grid = Grid.new(2.0)
  for item, at in spots { grid.add(at, item) }

  for at in spots {
    var visited = List<Size>()
    grid.for_each_near(at, item => visited.push(item))
    for item, other in spots {
      if (other - at).length() > 2.0 { continue }
      expect visited.count(seen => seen == item) == 1
      expect grid.find_near(at, near => near == item) == item
    }
  }
}
