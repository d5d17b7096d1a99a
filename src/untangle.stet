// Enlarges loops and turns their branches, so that the parts of a drawing keep clear of each other.
import math { pi }
import vectors { Vec2, vec2 }
import ./layout { Frame, Layout }
import ./packing { Limb, Limbs, Packing, pack }
import ./shape { Shape, least_angles, rung_length }
import ./structure { Loop }

// How many times its natural size a loop may become.
pub type Growth = Int where it >= 1

// A search for a radius stops when it's within this ratio of the smallest that works.
const precision = 1.04

// A loop that settles can make room for another, but later rounds gain little.
const settling_rounds = 3

pub fn untangle(loops: [Loop], natural: [Shape], max_growth: Growth) -> List<Shape> {
  var shapes = spread(loops, natural, max_growth)
  for _ in 0..settling_rounds { settle(loops, natural, edit shapes) }
  shapes
}

// Works from the hairpins toward the exterior loop. Each loop keeps its branches apart, and ahead
// of the line where its stem begins, so they can't hit the loop before it however large that
// becomes.
fn spread(loops: [Loop], natural: [Shape], max_growth: Growth) -> List<Shape> {
  var shapes = copy natural
  for index, node in reverse loops {
    if node.branches.is_empty() { continue }

    largest = natural[index].radius * F64(max_growth)
    aim = straightened(node, natural[index], largest)
    shapes[index] = grow(node, branch_limbs(loops, shapes, node), aim, largest)
  }

  shapes
}

// Returns the smallest shape whose branches clear each other and the wall, or else the largest.
fn grow(node: Loop, take branches: List<Limb>, aim: Shape, largest: F64) -> Shape {
  var limbs = Limbs { behind: [], branches }, too_small = aim.radius, radius = aim.radius
  loop {
    limbs.behind = wall(node, limbs.branches, radius)
    Packing { form, is_clear } = pack(node, limbs, radius, aim.headings)
    if is_clear {
      return shrink(node, limbs, form, Shape { ..aim, radius: too_small })
    }

    if radius >= largest { return form }

    (too_small, radius) = (radius, min(2.0 * radius, largest))
  }
}

// Straightens a bulge or an internal loop, since a straight branch takes the least room beside
// others.
fn straightened(node: Loop, natural: Shape, largest: F64) -> Shape {
  if node.kind() is not (:bulge | :interior) { return natural }

  var radius = natural.radius
  while radius < largest and least_angles(node, radius).any(angle => angle > pi) {
    radius = min(radius * precision, largest)
  }

  Shape { radius, headings: [pi] }
}

// Spreading is cautious, since it can't see what's behind a loop. Now that everything has a place,
// each loop moves back toward its natural shape, as far as it can without causing a collision.
fn settle(loops: [Loop], natural: [Shape], edit shapes: List<Shape>) {
  var placed = layout.place(loops, shapes)
  most_enlarged_first = List<Size>
    .filled_by(loops.size, index => index)
    .sorted_by(index => natural[index].radius - shapes[index].radius)
  for index in most_enlarged_first {
    (node, aim) = (loops[index], natural[index])
    if shapes[index].is_near(aim) { continue }

    behind = limb_behind(node, placed, placed.frames[index])
    limbs = Limbs { behind, branches: branch_limbs(loops, shapes, node) }
    form = relaxed(node, limbs, shapes[index].radius, aim) else continue
    if form.is_near(shapes[index]) { continue }

    shapes[index] = form
    placed = layout.place(loops, shapes)
  }
}

// Returns the clear shape that's nearest to `aim`, and no larger than `radius`.
fn relaxed(node: Loop, limbs: Limbs, radius: F64, aim: Shape) -> Shape? {
  smallest = pack(node, limbs, aim.radius, aim.headings)
  if smallest.is_clear { return smallest.form }

  largest = pack(node, limbs, radius, aim.headings)
  if largest.is_clear { shrink(node, limbs, largest.form, aim) } else { none }
}

// All of the strand that isn't on the loop or its branches, from the loop's stem around to its
// stem.
fn limb_behind(node: Loop, placed: Layout, frame: Frame) -> Limb {
  if node.kind() is :exterior { return [] }

  before = placed.backbone.partition_point(point => point.letter < node.from - 1)
  after = placed.backbone.partition_point(point => point.letter < node.to)
  origin = frame.origin + frame.axis * layout.stem_length(node)
  turn_back = vec2(-frame.axis.x, frame.axis.y)
  points = placed.backbone[after..] + placed.backbone[..before + 1]
  points.map(point => (point.at - origin).rotate(turn_back))
}

// Returns the clear shape that's nearest to `aim`, given one that's clear and at least as large.
fn shrink(node: Loop, limbs: Limbs, clear: Shape, aim: Shape) -> Shape {
  var best = clear, too_small = aim.radius
  while best.radius > too_small * precision {
    radius = (too_small * best.radius).sqrt()
    packing = pack(node, limbs, radius, aim.headings)
    if packing.is_clear { best = packing.form } else { too_small = radius }
  }

  best
}

fn branch_limbs(loops: [Loop], shapes: [Shape], node: Loop) -> List<Limb> {
  level = Frame { origin: Vec2.zero(), axis: vec2(1.0, 0.0) }
  node.branches.map(branch => layout.trace(loops, shapes, branch, level).map(point => point.at))
}

// The loop's own stem, with a line across its far end that no branch can reach around.
fn wall(node: Loop, branches: [Limb], radius: F64) -> Limb {
  if node.kind() is :exterior { return [] }

  reach = branches.flat_map(limb => limb.map(point => point.length_squared())).max() else 0.0
  steps = (reach.sqrt() + radius).ceil().to_int() else panic("a branch is finite")
  length = layout.stem_length(node)
  var side = Limb()
  for x in 0..max(node.rungs - 1, 1) { side.push(vec2(F64(x), rung_length / 2.0)) }
  for y in 0..=steps { side.push(vec2(length, rung_length / 2.0 + F64(y))) }

  side.reversed().map(point => vec2(point.x, -point.y)) + side
}
