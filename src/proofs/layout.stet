// Why tracing the loops meets each letter once, in strand order.
part of layout

// The path leads down from the root, and each visit is to the branch that the one before has just
// passed.
spec fn descends(loops: [Loop], root: Int, path: [Visit]) -> Bool {
  every depth, visit in path {
    visit.index < loops.size
      and visit.gap <= loops[visit.index].branches.size
      and if depth == 0 {
        visit.index == root
      } else {
        is_under(loops, path[depth - 1], visit.index)
      }
  }
}

spec fn is_under(loops: [Loop], above: Visit, index: Int) -> Bool {
  above.index < loops.size
    and 0 < above.gap <= loops[above.index].branches.size
    and loops[above.index].branches[above.gap - 1] == index
}

// The first letter that hasn't been traced yet.
spec fn next_letter(loops: [Loop], root: Int, path: [Visit]) -> Int {
  index = path.last()?.index else root
  node = loops.get(index) else return 0
  visit = path.last() else return node.to + node.rungs
  if visit.gap == 0 { node.from - node.rungs } else { structure.gap_start(loops, node, visit.gap) }
}

proof fn stops_in_order(points: [Point], from: Int, to: Int) {
  about passes(points, from, to)
  claim if passes(points, from, to) {
    stops = points.filter(point => point.is_letter)
    stops.size == to - from and every index, stop in stops { stop.letter == from + index }
  }

  if points.last() is some(last) {
    stops_in_order(points[..points.size - 1], from, if last.is_letter { to - 1 } else { to })
  }
}
