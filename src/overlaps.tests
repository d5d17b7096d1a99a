import ./nesting
import ./samples
import ./shape
import ./sketches
import ./structure

fn overlaps_along(places: [(F64, F64)], nested: [Pair] = [], arcs: [Pair] = []) -> List<Text> {
  find(sketches.layout_of(places), nested, arcs).map(overlap => overlap.positions(1))
}

test "a strand that only comes close has no overlap" {
  expect overlaps_along([(0.0, 0.0), (1.0, 0.0), (1.0, 0.85), (0.0, 0.85)]) == []
}

test "the ring at an arc's end can touch what a plain outline wouldn't" {
  places = [(0.0, 0.0), (1.0, 0.0), (1.0, 0.85), (0.0, 0.85), (0.0, 5.0)]
  expect overlaps_along(places, arcs: [Pair { left: 0, right: 4 }]) == ["1, 4"]
}

test "letters whose outlines touch" {
  expect overlaps_along([(0.0, 0.0), (1.0, 0.0), (1.0, 0.81), (0.0, 0.81)]) == ["1-4"]
}

test "letters that touch" {
  expect overlaps_along([(0.0, 0.0), (2.0, -2.0), (4.0, 0.0), (2.0, 2.0), (0.0, 0.79)]) == ["1, 5"]
}

test "a backbone that crosses itself far from any letter" {
  expect overlaps_along([(0.0, 0.0), (4.0, 0.0), (6.0, 3.0), (2.0, 3.0), (2.0, -3.0)])
    == ["1-2, 4-5"]
}

test "a letter that lies on a rung" {
  places = [(0.0, 0.0), (0.0, 3.0), (4.0, 3.0), (4.0, 0.0), (4.0, -3.0), (2.0, -0.45)]
  expect overlaps_along(places) == []
  expect overlaps_along(places, [Pair { left: 0, right: 3 }]) == ["1, 4, 6"]
}

test "overlaps in different places are reported apart" {
  var places: List<(F64, F64)> = [(0.0, 0.0), (0.7, 0.0), (3.0, 0.0), (6.0, 0.0), (6.7, 0.0)]
  expect overlaps_along(places) == ["1-2", "4-5"]
}

test "the grid finds all that comparing every two strokes does" (seed: u64, size: u8) {
  sample = samples.branched(size, seed)
  nested = nesting.split(sample).nested
  loops = structure.find_loops(sample.size(), nested)
  placed = layout.place(loops, loops.map(node => shape.natural(node)))
  strokes = strokes_of(placed, nested)
  var expected = Set<Size>(), found = Set<Size>()
  for stroke in strokes {
    if strokes.any(other => stroke.collides(other)) { expected.extend([stroke.one, stroke.other]) }
  }

  for overlap in find(placed, nested) {
    for run in overlap.runs {
      for letter in run.first..=run.last { _ = found.add(letter) }
    }
  }

  expect found == expected
}
