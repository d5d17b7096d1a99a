// Turns the loops' shapes into points on a plane, where y runs downward.
import math { pi, tau }
import vectors { Vec2, vec2 }
import ./shape { Shape, chord_angle, rung_distance, rung_length }
import ./structure { Loop }

part proofs/layout

pub type Vec = Vec2<F64>

pub const letter_radius = 0.4

// Where the backbone is stretched, it gets bends at most this far apart, so that it stays round.
const max_link = 1.1

// A point on the backbone. It's the letter itself, or a bend on the way from it to the next one.
pub data Point { at: Vec, letter: Size, is_letter: Bool }

// The middle of the place where a stem leaves a loop, and the unit vector along that stem.
pub data Frame { origin: Vec, axis: Vec }

pub data Circle { center: Vec, radius: F64 }

pub fn Circle.touches(self, other: Circle) -> Bool {
  (@center - other.center).length() < @radius + other.radius
}

pub data Layout {
  backbone: List<Point>,  // These run from the 5' end to the 3' end.
  letters: List<Vec>,
  frames: List<Frame>,  // These have an item for each loop.
  circles: List<Circle>,
}

// The backbone passes each of the strand's letters once, in order, and each letter is put there.
pub spec fn Layout.shows(self, strand_size: Int) -> Bool {
  stops = @backbone.filter(point => point.is_letter)
  stops.size == strand_size and @letters.size == strand_size and every position, stop in stops {
    stop.letter == position and identical(@letters[position], stop.at)
  }
}

// The points meet the letters in `from..to` in turn, and each bend names the letter before it.
pub spec fn passes(points: [Point], from: Int, to: Int) -> Bool {
  last = points.last() else return from == to
  last.letter == to - 1
    and passes(points[..points.size - 1], from, if last.is_letter { to - 1 } else { to })
}

// A loop that's being traced, and the next of its gaps.
data Visit { index: Size, frame: Frame, gap: Size = 0 }

// The strand runs clockwise from its ends, which are at the bottom.
pub fn place(loops: [Loop], shapes: [Shape]) -> Layout {
  claim if structure.is_tree(loops) {
    result.shows(loops[0].to) and passes(result.backbone, 0, loops[0].to)
  }

  // If the exterior loop has just one stem, that stands upright.
  tilt = if shapes[0].headings is [only] { pi - only } else { 0.0 }
  upright = Frame { origin: Vec2.zero(), axis: vec2(0.0, -1.0).rotate(direction(tilt)) }
  var frames = List.filled(loops.size, upright), circles = List<Circle>()
  for index, node in loops {
    circle = circle_of(node, shapes[index], frames[index])
    circles.push(circle)
    for at, branch in node.branches {
      frames[branch] = branch_frame(circle, frames[index], shapes[index].headings[at])
    }
  }

  var backbone = trace(loops, shapes, 0, upright)
  if backbone.last() is some(last) and not last.is_letter { _ = backbone.pop() }  // A neck's stub.
  letters = backbone.filter(point => point.is_letter).map(point => point.at)
  Layout { backbone, letters, frames, circles }
}

// Returns the backbone of a loop's stem and all that it leads to, in strand order.
pub fn trace(loops: [Loop], shapes: [Shape], root: Size, root_frame: Frame) -> List<Point> {
  claim if structure.is_tree(loops) and root < loops.size {
    passes(result, loops[root].from - loops[root].rungs, loops[root].to + loops[root].rungs)
  }

  var points = List<Point>(), path: List<Visit> = [Visit { index: root, frame: root_frame }]
  while path.pop() is some(visit) {
    invariant if structure.is_tree(loops) and root < loops.size {
      descends(loops, root, path)
        and passes(points, loops[root].from - loops[root].rungs, next_letter(loops, root, path))
    }

    Visit { index, frame, gap } = visit
    node = loops[index]
    circle = circle_of(node, shapes[index], frame)
    headings = shapes[index].headings
    if gap == 0 { add_rail(edit points, node, frame, :outward) }

    after = if gap == 0 { node.from } else { loops[node.branches[gap - 1]].end() }
    add_gap(edit points, node, gap, after, headings, circle, frame)
    if node.branches.get(gap) is some(branch) {
      path.push(Visit { ..visit, gap: gap + 1 })
      path.push(Visit { index: branch, frame: branch_frame(circle, frame, headings[gap]) })
    } else {
      add_rail(edit points, node, frame, :back)
    }
  }

  points
}

// A lone pair gets a neck, or the letters of two large loops would collide beside it.
pub fn stem_length(node: Loop) -> F64 { F64(max(node.rungs - 1, 1)) }

pub fn direction(angle: F64) -> Vec { vec2(angle.cos(), angle.sin()) }

fn circle_of(node: Loop, form: Shape, frame: Frame) -> Circle {
  distance = stem_length(node) + rung_distance(form.radius)
  Circle { center: frame.origin + frame.axis * distance, radius: form.radius }
}

fn branch_frame(circle: Circle, frame: Frame, heading: F64) -> Frame {
  axis = -frame.axis.rotate(direction(heading))
  Frame { origin: circle.center + axis * rung_distance(circle.radius), axis }
}

type Rail = outward | back

// Adds one side of the loop's stem.
fn add_rail(edit points: List<Point>, node: Loop, frame: Frame, rail: Rail) {
  claim every from: Size {
    first = if rail is :outward { node.from - node.rungs } else { node.to }
    if passes(old points, from, first) { passes(points, from, first + node.rungs) }
  }

  across = frame.axis.perpendicular() * (rung_length / 2.0)
  (first, start, along) = match rail {
    :outward => (node.start(), frame.origin - across, frame.axis)
    :back => (node.to, frame.origin + frame.axis * stem_length(node) + across, -frame.axis)
  }

  if node.rungs == 1 {
    if first > 0 {
      points.push(Point { at: start, letter: first - 1, is_letter: false })
    }

    points.push(Point { at: start + along * 0.5, letter: first, is_letter: true })
    points.push(Point { at: start + along, letter: first, is_letter: false })
    return
  }

  for rung in 0..node.rungs {
    invariant every from: Size {
      if passes(old points, from, first) { passes(points, from, first + rung) }
    }

    points.push(Point { at: start + along * F64(rung), letter: first + rung, is_letter: true })
  }
}

// Adds the part of a loop's circle that lies between two stems. Its letters begin at `first`.
fn add_gap(
  edit points: List<Point>,
  node: Loop,
  gap: Size,
  first: Size,
  headings: [F64],
  circle: Circle,
  frame: Frame,
) {
  claim gap < node.gaps.size
  claim every from: Size {
    if passes(old points, from, first) { passes(points, from, first + node.gaps[gap]) }
  }

  half_rung = chord_angle(rung_length, circle.radius) / 2.0
  var start = half_rung + if gap == 0 { 0.0 } else { headings[gap - 1] }
  end = (headings.get(gap) else tau) - half_rung
  count = node.gaps[gap]
  var spacing = (end - start) / F64(count + 1)

  // The strand's loose ends aren't stretched. They stay beside the nearest stem.
  is_head = node.rungs == 0 and gap == 0
  is_tail = node.rungs == 0 and gap == headings.size
  if is_head or is_tail { spacing = min(spacing, chord_angle(1.0, circle.radius)) }
  if is_head { start = end - spacing * F64(count + 1) }

  pieces = (spacing / chord_angle(max_link, circle.radius)).ceil().to_int(1)
    else panic("a loop is finite, and has room between its stems")
  for piece in 1..(count + 1) * pieces {
    invariant every from: Size {
      if passes(old points, from, first) { passes(points, from, first + (piece - 1) / pieces) }
    }

    outward = -frame.axis.rotate(direction(start + spacing * F64(piece) / F64(pieces)))
    at = circle.center + outward * circle.radius
    points.push(Point { at, letter: first + piece / pieces - 1, is_letter: piece % pieces == 0 })
  }
}
